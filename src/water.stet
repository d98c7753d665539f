// Works out where rain would pool, and where it would spill over.
//
// Water moves between cells that touch, and leaves at the edge of the grid. A cell with no reading
// could be at any height, so water is let through it as if it had no bottom. Whatever still pools
// would pool however those cells turn out.
import ./areas { Depth }
import ./grid { Frame, Grid, Height, max_height, touching }

pub data Hollow { cells: List<Size>, measurement: areas.Measurement, spill: Spill }

pub data Spill {
  cell: Size,  // The point on the rim where the water leaves.
  level: Height,
  covers_gap: Bool,  // Whether the water reaches cells with no reading, which aren't measured.
}

data Drained {
  levels: List<Int>,  // The top of the water, or the ground where there's none.
  turns: List<Size>,  // The order in which the cells drained. Water leaves through earlier ones.
}

const bottomless = -max_height - 1
const above_all_ground = max_height + 1

pub fn hollows(ground: Grid) -> List<Hollow> {
  frame = ground.frame
  drained = drain(ground)
  depths = water_depths(ground, drained.levels)
  submerged =
    List.filled_by(depths.size, cell => drained.levels[cell] > floor(ground.heights[cell]))
  areas.connected(frame, submerged).filter_map(pool => {
    cells = pool.filter(cell => depths[cell] > 0)
    if cells.is_empty() { return none }
    spill = Spill {
      cell: spill_cell(frame, pool, drained.turns),
      level: drained.levels[pool[0]],
      covers_gap: cells.size < pool.size,
    }

    some(Hollow { measurement: areas.measure(frame, cells, depths), cells, spill })
  })
}

fn floor(height: Height?) -> Int {
  if height is some(known) { known } else { bottomless }
}

fn water_depths(ground: Grid, levels: [Int]) -> List<Depth> {
  List.filled_by(levels.size, cell => {
    if ground.heights[cell] is some(height) { Depth(levels[cell] - height) } else { 0 }
  })
}

data Pending { level: Int, cell: Size }

fn is_lower(a: Pending, b: Pending) -> Bool { a.level < b.level }

// Floods the whole grid, and lets it drain from the edges inward. Taking the lowest cell first
// means that each level is only lowered once (the Priority-Flood algorithm).
fn drain(ground: Grid) -> Drained {
  (frame, heights) = (ground.frame, ground.heights[..])
  var levels = List.filled(heights.size, above_all_ground), pending = Heap<Pending>()
  for cell, height in heights {
    if frame.is_edge(cell) {
      levels[cell] = floor(height)
      pending.push(Pending { level: levels[cell], cell }, is_lower)
    }
  }

  var turns = List.filled(heights.size, Size(0)), turn: Size = 0
  while pending.pop(is_lower) is some(lowest) {
    turns[lowest.cell] = turn
    turn += 1
    for step in touching {
      other = frame.neighbor(lowest.cell, step) else continue
      level = max(floor(heights[other]), levels[lowest.cell])
      if level < levels[other] {
        levels[other] = level
        pending.push(Pending { level, cell: other }, is_lower)
      }
    }
  }

  Drained { levels, turns }
}

// The first cell around the pool to have drained. Other cells of the rim may be as low, but they
// can be shelves that lead nowhere.
fn spill_cell(frame: Frame, pool: [Size], turns: [Size]) -> Size {
  var first = pool[0]
  for cell in pool {
    for step in touching {
      if frame.neighbor(cell, step) is some(other) and turns[other] < turns[first] { first = other }
    }
  }

  first
}
