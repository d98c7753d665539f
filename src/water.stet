// Works out where rain would pool, and where it would spill over.
//
// Water moves between cells that touch, and leaves at the edge of the grid. A cell with no reading
// could be at any height, so water is let through it as if it had no bottom. Whatever still pools
// would pool however those cells turn out.
part proofs/water

import ./areas { Depth }
import ./grid { Frame, Grid, Height, max_height, touching }

pub data Hollow { cells: List<Size>, measurement: areas.Measurement, spill: Spill }

pub data Spill {
  cell: Size,  // The point on the rim where the water leaves.
  level: Height,
  covers_gap: Bool,  // Whether the water reaches cells with no reading, which aren't measured.
}

data Drained {
  levels: List<Int>,  // The top of the water, or the ground where there's none.
  turns: List<Size>,  // The order in which the cells drained. Water leaves through earlier ones.
}

const bottomless = -max_height - 1
const above_all_ground = max_height + 1

// A walk over touching cells that ends at the edge of the grid.
pub spec fn is_way_out(frame: Frame, route: [Size]) -> Bool {
  route.size > 0
    and every cell in route { cell < frame.cell_count() }
    and every i in 1..route.size { frame.are_touching(route[i], route[i - 1]) }
    and frame.is_edge(route[route.size - 1])
}

// Whether the route crosses a surveyed cell that's at least this high.
pub spec fn climbs_to(ground: Grid, route: [Size], level: Int) -> Bool {
  any cell in route {
    cell < ground.heights.size and ground.heights[cell] is some(height) and height >= level
  }
}

// The cell has a reading, and every way out of it rises by at least `rise` on surveyed ground.
pub spec fn is_trapped(ground: Grid, cell: Size, rise: Int) -> Bool {
  cell < ground.heights.size and ground.heights[cell] is some(height) and every route: List<Size> {
    if is_way_out(ground.frame, route) and route[0] == cell {
      climbs_to(ground, route, height + rise)
    }
  }
}

pub spec fn holds_water(ground: Grid, hollow: Hollow) -> Bool {
  is_trapped(ground, hollow.measurement.deepest_cell, hollow.measurement.depth)
    and every cell in hollow.cells { is_trapped(ground, cell, 1) }
}

pub fn hollows(ground: Grid) -> List<Hollow> {
  // Water can't leave any cell of a hollow without rising, and from the deepest it has to rise by
  // the whole depth.
  claim every hollow in result { holds_water(ground, hollow) }

  frame = ground.frame
  drained = drain(ground)
  depths = water_depths(ground, drained.levels)
  submerged =
    List.filled_by(depths.size, cell => drained.levels[cell] > floor(ground.heights[cell]))
  var found = List<Hollow>()
  for pool in areas.connected(frame, submerged) {
    cells = pool.filter(cell => depths[cell] > 0)
    if cells.is_empty() { continue }  // It's only a gap.
    prove every cell in cells {
      is_trapped(ground, cell, 1) and is_trapped(ground, cell, depths[cell])
    } by {
      resting_water_is_trapped(ground, drained.levels, cell, 1)
    }

    spill = Spill {
      cell: spill_cell(frame, pool, drained.turns),
      level: drained.levels[cells[0]],
      covers_gap: cells.size < pool.size,
    }

    found.push(Hollow { measurement: areas.measure(frame, cells, depths), cells, spill })
  }

  found
}

fn floor(height: Height?) -> Int {
  if height is some(known) { known } else { bottomless }
}

fn water_depths(ground: Grid, levels: [Int]) -> List<Depth> {
  require levels.size == ground.heights.size

  claim result.size == levels.size
  claim every cell, depth in result {
    if ground.heights[cell] is some(height) { depth == levels[cell] - height } else { depth == 0 }
  }

  List.filled_by(levels.size, cell => {
    if ground.heights[cell] is some(height) { Depth(levels[cell] - height) } else { 0 }
  })
}

data Pending { level: Int, cell: Size }

fn is_lower(a: Pending, b: Pending) -> Bool { a.level < b.level }

// Floods the whole grid, and lets it drain from the edges inward. Taking the lowest cell first
// means that each level is only lowered once (the Priority-Flood algorithm).
fn drain(ground: Grid) -> Drained {
  claim is_at_rest(ground, result.levels)

  (frame, heights) = (ground.frame, ground.heights[..])
  var levels = List.filled(heights.size, above_all_ground), pending = Heap<Pending>()
  for cell, height in heights {
    invariant every each in 0..levels.size { levels[each] <= above_all_ground }
    invariant every each in 0..levels.size {
      levels[each] == above_all_ground or is_pending(pending.items(), each)
    }

    if frame.is_edge(cell) {
      levels[cell] = floor(height)
      pending.push(Pending { level: levels[cell], cell }, is_lower)
    }
  }

  var turns = List.filled(heights.size, Size(0)), turn: Size = 0
  while pending.pop(is_lower) is some(lowest) {
    invariant every each in 0..levels.size { is_dry_if_edge(ground, levels, each) }
    invariant every each in 0..levels.size {
      is_pending(pending.items(), each) or has_drained_around(ground, levels, each)
    }

    turns[lowest.cell] = turn
    turn += 1
    for done, step in touching {
      invariant every each in 0..levels.size {
        each == lowest.cell
          or is_pending(pending.items(), each)
          or has_drained_around(ground, levels, each)
      }

      invariant every i in 0..done { has_drained(ground, levels, lowest.cell, touching[i]) }

      other = frame.neighbor(lowest.cell, step) else continue
      level = max(floor(heights[other]), levels[lowest.cell])
      if level < levels[other] {
        levels[other] = level
        pending.push(Pending { level, cell: other }, is_lower)
      }
    }
  }

  Drained { levels, turns }
}

// The first cell around the pool to have drained. Other cells of the rim may be as low, but they
// can be shelves that lead nowhere.
fn spill_cell(frame: Frame, pool: [Size], turns: [Size]) -> Size {
  var first = pool[0]
  for cell in pool {
    for step in touching {
      if frame.neighbor(cell, step) is some(other) and turns[other] < turns[first] { first = other }
    }
  }

  first
}
