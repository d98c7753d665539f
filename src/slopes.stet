// Finds ground that's too steep, by working out what would have to be cut away to meet the limit.
//
// A cell needs cutting if it stands higher above any other surveyed cell than the limit allows over
// the distance between them. Unlike a test of neighbors alone, this doesn't take the rounding of
// heights on a fine grid for steepness, and it adds up the small excesses of a long face.
import ./areas { Depth }
import ./grid { Frame, Grid, Step, max_height }
import ./site { Slope }

// Heights here are in millionths of a centimeter, so that rounding doesn't build up along a face.
const scale = 1_000_000

// Distances are measured along the 32 directions of the steps that reach this far. Between two of
// those, a distance comes out up to 1.4% too long, but never too short.
const reach = 3

// How much higher a cell may be than the one that's a step away.
data Allowance { step: Step, rise: Int }

// The whole centimeters to cut from each cell. Less than one could come from rounded heights.
pub fn cut_depths(ground: Grid, limit: Slope) -> List<Depth> {
  claim result.size == ground.heights.size

  // A missing reading is never called steep.
  claim every cell, depth in result { depth == 0 or ground.heights[cell] is not none }

  regraded = regrade(ground, limit)
  List.filled_by(ground.heights.size, cell => {
    height = ground.heights[cell] else return 0
    Depth((height * scale - regraded[cell]) / scale)
  })
}

// The highest surface that keeps to the limit and is nowhere above the surveyed ground.
//
// This is a chamfer distance transform. Two sweeps are enough, because the steps between any two
// cells can be ordered so that all those which run with the first sweep come first.
fn regrade(ground: Grid, limit: Slope) -> List<Int> {
  frame = ground.frame
  var surface = ground.heights.map(height => (height else max_height) * scale)
  all = allowances(frame, limit)

  behind = all.filter(allowance => is_backward(allowance.step))
  for cell in 0..surface.size { lower(frame, edit surface, cell, behind) }

  ahead = all.filter(allowance => not is_backward(allowance.step))
  for cell in reverse 0..surface.size { lower(frame, edit surface, cell, ahead) }

  surface
}

fn is_backward(step: Step) -> Bool { step.south < 0 or (step.south == 0 and step.east < 0) }

fn lower(frame: Frame, edit surface: [Int], cell: Size, toward: [Allowance]) {
  var lowest = surface[cell]
  for allowance in toward {
    other = frame.neighbor(cell, allowance.step) else continue
    lowest = min(lowest, surface[other] + allowance.rise)
  }

  surface[cell] = lowest
}

fn allowances(frame: Frame, limit: Slope) -> List<Allowance> {
  var all = List<Allowance>()
  for south in -reach..=reach {
    for east in -reach..=reach {
      if east.abs().gcd(south.abs()) != 1 { continue }
      step = Step { east: i8(east), south: i8(south) }
      all.push(Allowance { step, rise: allowed_rise(frame, limit, east * east + south * south) })
    }
  }

  all
}

// Rounds up, so that a face which is right at the limit passes.
fn allowed_rise(frame: Frame, limit: Slope, squared_cells: Int) -> Int {
  cells = (squared_cells * scale * scale - 1).isqrt() + 1
  rise = (i128(cells) * frame.cell_size * limit.rise + limit.run - 1) / limit.run

  // No two heights differ by more than this, so a larger allowance would mean the same.
  Int(min(rise, 2 * max_height * scale))
}
