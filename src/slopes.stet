// Finds ground that's too steep, by working out what would have to be cut away to meet the limit.
//
// A cell needs cutting if it stands higher above any other surveyed cell than the limit allows over
// the distance between them. Unlike a test of neighbors alone, this doesn't take the rounding of
// heights on a fine grid for steepness, and it adds up the small excesses of a long face.
part proofs/slopes, proofs/whole_cuts

import ./areas { Depth }
import ./grid { Frame, Grid, Step, max_height }
import ./site { Slope }

// Heights here are in millionths of a centimeter, so that rounding doesn't build up along a face.
const scale = 1_000_000

// Distances are measured along the 32 directions of the steps that reach this far. Between two of
// those, a distance comes out up to 1.4% too long, but never too short.
const reach = 3

// How much higher a cell may be than the one that's a step away.
data Allowance { step: Step, rise: Int }

// Whether `drop` is at least `rise / run` times the straight distance of a move, in cells. Both
// sides are squared, so that this is exact.
pub spec fn falls_at_least(drop: Int, rise: Int, run: Int, east: Int, south: Int) -> Bool {
  drop >= 0 and square(drop * run) >= square(rise) * (square(east) + square(south))
}

pub spec fn square(n: Int) -> Int { n * n }

// Whether a drop from one cell to another is at the limit, or steeper.
pub spec fn reaches_limit(frame: Frame, limit: Slope, from: Size, to: Size, drop: Int) -> Bool {
  (east, south) = (frame.column(to) - frame.column(from), frame.row(to) - frame.row(from))
  falls_at_least(drop, frame.cell_size * limit.rise, limit.run, east, south)
}

// No more is cut than the limit calls for: what's left is still at the limit above some other cell.
pub spec fn is_cut_needed(ground: Grid, limit: Slope, cell: Size, depth: Int) -> Bool {
  ground.has_reading(cell) and any other in 0..ground.heights.size {
    ground.has_reading(other)
      and reaches_limit(
        ground.frame,
        limit,
        cell,
        other,
        ground.height(cell) - depth - ground.height(other),
      )
  }
}

// Whether a drop is beyond the limit by the margin, or more. To allow for rounding, the margin is
// taken on a limit that's a millionth of a centimeter higher for each cell of distance.
pub spec fn exceeds_margin(frame: Frame, limit: Slope, from: Size, to: Size, drop: Int) -> Bool {
  (east, south) = (frame.column(to) - frame.column(from), frame.row(to) - frame.row(from))
  rise = 1_000_000 * (frame.cell_size * limit.rise) + limit.run
  falls_at_least(drop, 1014 * rise, 1000 * 1_000_000 * limit.run, east, south)
}

// The cut is whole: one more centimeter leaves the cell within the margin above every other.
pub spec fn is_cut_enough(ground: Grid, limit: Slope, cell: Size, depth: Int) -> Bool {
  every other in 0..ground.heights.size {
    drop = ground.height(cell) - depth - 1 - ground.height(other)
    if ground.has_reading(cell) and ground.has_reading(other) {
      not exceeds_margin(ground.frame, limit, cell, other, drop)
    }
  }
}

// The whole centimeters to cut from each cell. Less than one could come from rounded heights.
pub fn cut_depths(ground: Grid, limit: Slope) -> List<Depth> {
  claim result.size == ground.heights.size

  // A missing reading is never called steep.
  claim every cell, depth in result { depth == 0 or ground.heights[cell] is not none }

  claim every cell, depth in result { depth == 0 or is_cut_needed(ground, limit, cell, depth) }
  claim every cell, depth in result { is_cut_enough(ground, limit, cell, depth) }

  regraded = regrade(ground, limit)
  prove every cell in 0..regraded.size {
    depth = excess(ground, regraded, cell)
    if ground.has_reading(cell) and depth > 0 { is_cut_needed(ground, limit, cell, depth) }
  } by {
    supported_cut_is_needed(ground, limit, cell, regraded[cell], excess(ground, regraded, cell))
  }

  prove every cell in 0..regraded.size {
    is_cut_enough(ground, limit, cell, excess(ground, regraded, cell))
  } by {
    low_cut_is_enough(ground, limit, cell, regraded[cell], excess(ground, regraded, cell))
  }

  List.filled_by(ground.heights.size, cell => {
    height = ground.heights[cell] else return 0
    Depth((height * scale - regraded[cell]) / scale)
  })
}

// The highest surface that keeps to the limit and is nowhere above the surveyed ground.
//
// This is a chamfer distance transform. Two sweeps are enough, because the steps between any two
// cells can be ordered so that all those which run with the first sweep come first.
fn regrade(ground: Grid, limit: Slope) -> List<Int> {
  claim is_supported(ground, limit, result)
  claim every cell in 0..result.size { is_low_enough(ground, limit, cell, result[cell]) }

  frame = ground.frame
  var surface = ground.heights.map(height => (height else max_height) * scale)
  all = allowances(frame, limit)

  behind = all.filter(allowance => is_backward(allowance.step))
  for cell in 0..surface.size {
    invariant every each in 0..cell { is_settled(frame, limit, surface, each, true) }

    spec before = surface
    lower(frame, edit surface, cell, behind)
    proof lowering_keeps_support(ground, limit, before, cell, behind, surface[cell])
  }

  spec swept_once = surface
  ahead = all.filter(allowance => not is_backward(allowance.step))
  for cell in reverse 0..surface.size {
    invariant every each in cell..surface.size { is_settled(frame, limit, surface, each, false) }

    spec before = surface
    lower(frame, edit surface, cell, ahead)
    proof lowering_keeps_support(ground, limit, before, cell, ahead, surface[cell])
  }

  proof two_sweeps_are_enough(ground, limit, swept_once, surface)
  surface
}

fn is_backward(step: Step) -> Bool { step.south < 0 or (step.south == 0 and step.east < 0) }

fn lower(frame: Frame, edit surface: [Int], cell: Size, toward: [Allowance]) {
  proved require surface.size == frame.cell_count() and cell < surface.size

  claim surface == (old surface).with_item_at(cell, surface[cell])
  claim is_lowered(frame, old surface, cell, toward, surface[cell])
  claim keeps_to(frame, old surface, cell, toward, surface[cell])

  var lowest = surface[cell]
  for allowance in toward {
    other = frame.neighbor(cell, allowance.step) else continue
    lowest = min(lowest, surface[other] + allowance.rise)
  }

  surface[cell] = lowest
}

fn allowances(frame: Frame, limit: Slope) -> List<Allowance> {
  claim every allowance in result {
    is_ample(frame, limit, allowance.step.east, allowance.step.south, allowance.rise)
  }

  claim every step: Step {
    if is_direction(step) { allows(frame, limit, result, step) }
  }

  var all = List<Allowance>()
  for south in -reach..=reach {
    for east in -reach..=reach {
      invariant every step: Step {
        if is_direction(step)
            and (step.south < south or (step.south == south and step.east < east)) {
          allows(frame, limit, all, step)
        }
      }

      if east.abs().gcd(south.abs()) != 1 { continue }
      step = Step { east: i8(east), south: i8(south) }
      all.push(Allowance { step, rise: allowed_rise(frame, limit, step) })
    }
  }

  all
}

// Rounds up, so that a face which is right at the limit passes.
fn allowed_rise(frame: Frame, limit: Slope, step: Step) -> Int {
  claim is_ample(frame, limit, step.east, step.south, result)
  claim if is_direction(step) { result <= most_rise(frame, limit, step) }

  squared_cells = Int(step.east) * step.east + Int(step.south) * step.south
  cells = (squared_cells * scale * scale - 1).isqrt() + 1
  rise = (i128(cells) * frame.cell_size * limit.rise + limit.run - 1) / limit.run
  proof rounding_up_is_ample(
    frame.cell_size * limit.rise,
    limit.run,
    step.east,
    step.south,
    cells,
    rise,
  )

  proof rise_is_at_most(frame, limit, step, cells)

  // No two heights differ by more than this, so a larger allowance would mean the same.
  Int(min(rise, 2 * max_height * scale))
}
