// Works out where rain would pool, and where it would spill over.
//
// Water moves between cells that touch, and leaves at the edge of the grid. A cell with no reading
// could be at any height, so water is let through it as if it had no bottom. Whatever still pools
// would pool however those cells turn out.
part proofs/water, proofs/drain_order, proofs/spills

import ./areas { Area, Depth, appearances }
import ./grid { Frame, Grid, Height, max_height, touching }

// Water that stands at one level over these cells, which all have readings. A possible hollow has
// no spill point, since its level rests on heights that are only supposed.
pub data Hollow { cells: List<Size>, measurement: areas.Measurement, level: Height, spill: Spill? }

pub Hollow is Area {
  fn members(self) -> [Size] { @cells }
}

pub data Spill {
  cell: Size,        // The point on the rim where the water leaves.
  covers_gap: Bool,  // Whether the water reaches cells with no reading, which aren't measured.
}

data Drained {
  levels: List<Int>,  // The top of the water, or the ground where there's none.
  turns: List<Size>,  // The order in which the cells drained. Water leaves through earlier ones.
}

const bottomless = -max_height - 1
const above_all_ground = max_height + 1

// A walk over touching cells that ends at the edge of the grid.
pub spec fn is_way_out(frame: Frame, route: [Size]) -> Bool {
  route.size > 0
    and every cell in route { cell < frame.cell_count() }
    and every i in 1..route.size { frame.are_touching(route[i], route[i - 1]) }
    and frame.is_edge(route[route.size - 1])
}

// Whether the route crosses a surveyed cell that's at least this high.
pub spec fn climbs_to(ground: Grid, route: [Size], level: Int) -> Bool {
  any cell in route {
    cell < ground.heights.size and ground.heights[cell] is some(height) and height >= level
  }
}

// The cell has a reading, and every way out of it rises by at least `rise` on surveyed ground.
pub spec fn is_trapped(ground: Grid, cell: Size, rise: Int) -> Bool {
  cell < ground.heights.size and ground.heights[cell] is some(height) and every route: Route {
    if is_way_out(ground.frame, route.cells) and route.cells[0] == cell {
      climbs_to(ground, route.cells, height + rise)
    }
  }
}

pub spec fn holds_water(ground: Grid, hollow: Hollow) -> Bool {
  is_trapped(ground, hollow.measurement.deepest_cell, hollow.measurement.depth)
    and every cell in hollow.cells { is_trapped(ground, cell, 1) }
}

pub spec data Route { cells: List<Size> }

// Some way out of the cell never rises above `level`.
pub spec fn can_leave(ground: Grid, cell: Size, level: Int) -> Bool {
  any route: Route { leads_out(ground, route.cells, cell, level) }
}

pub spec fn leads_out(ground: Grid, route: [Size], cell: Size, level: Int) -> Bool {
  is_way_out(ground.frame, route) and route[0] == cell and not climbs_to(ground, route, level + 1)
}

// Water over the cell has to rise to `level` to leave, and no higher.
pub spec fn fills_to(ground: Grid, cell: Size, level: Int) -> Bool {
  ground.height(cell) < level
    and is_trapped(ground, cell, level - ground.height(cell))
    and can_leave(ground, cell, level)
}

// The hollow is under its level, is measured up to there, and leaves out no ground beside it that's
// under that level too.
pub spec fn is_sheet(ground: Grid, hollow: Hollow) -> Bool {
  (cells, level) = (hollow.cells, hollow.level)
  areas.is_exact(ground.frame, cells, hollow.measurement, cell => level - ground.height(cell))
    and every cell in cells {
      ground.height(cell) < level and has_shore(ground, cells, level, cell)
    }
}

// Any surveyed ground beside the cell is one of `cells`, or isn't under their water.
pub spec fn has_shore(ground: Grid, cells: [Size], level: Int, cell: Size) -> Bool {
  every other in 0..ground.heights.size {
    if ground.frame.are_touching(cell, other) and ground.has_reading(other) {
      cells.has(other) or ground.height(other) >= level
    }
  }
}

// The hollow is one sheet of water, at the level where it spills.
pub spec fn is_full(ground: Grid, hollow: Hollow) -> Bool {
  is_sheet(ground, hollow)
    and hollow.spill is some(spill)
    and (spill.covers_gap or areas.is_one_piece(ground.frame, hollow.cells))
    and every cell in hollow.cells { fills_to(ground, cell, hollow.level) }
}

// The spill point is on the rim at the water's level, and the overflow gets away from there without
// rising or passing back through the hollow.
pub spec fn spills_at_rim(ground: Grid, hollow: Hollow) -> Bool {
  hollow.spill is some(spill)
    and ground.has_reading(spill.cell)
    and ground.height(spill.cell) == hollow.level
    and spill.covers_gap == any cell in hollow.cells { touches_gap(ground, cell) }
    and (any cell in hollow.cells { ground.frame.are_touching(cell, spill.cell) }
      or (spill.covers_gap and touches_gap(ground, spill.cell)))
    and any route: Route {
      leads_out(ground, route.cells, spill.cell, hollow.level)
        and every cell in route.cells { not hollow.cells.has(cell) }
    }
}

pub spec fn touches_gap(ground: Grid, cell: Size) -> Bool {
  any other in 0..ground.heights.size {
    ground.frame.are_touching(cell, other) and not ground.has_reading(other)
  }
}

// The part of the claims of `hollows` that says how deep the water is on each cell.
pub spec fn are_all_hollows(ground: Grid, found: [Hollow]) -> Bool {
  every hollow in found { is_full(ground, hollow) } and every cell in 0..ground.heights.size {
    appearances(found, cell) <= 1
      and if ground.has_reading(cell) and appearances(found, cell) == 0 {
        can_leave(ground, cell, ground.height(cell))
      }
  }
}

pub fn hollows(ground: Grid) -> List<Hollow> {
  // Water can't leave any cell of a hollow without rising, and from the deepest it has to rise by
  // the whole depth.
  claim every hollow in result { holds_water(ground, hollow) }

  claim every hollow in result { is_full(ground, hollow) }
  claim every hollow in result { spills_at_rim(ground, hollow) }

  // No hollow is missed: water can leave any other surveyed cell without rising.
  claim every cell in 0..ground.heights.size { appearances(result, cell) <= 1 }
  claim every cell in 0..ground.heights.size {
    if ground.has_reading(cell) and appearances(result, cell) == 0 {
      can_leave(ground, cell, ground.height(cell))
    }
  }

  frame = ground.frame
  drained = drain(ground)
  depths = water_depths(ground, drained.levels)
  submerged =
    List.filled_by(depths.size, cell => drained.levels[cell] > floor(ground.heights[cell]))
  var found = List<Hollow>()
  pools = areas.connected(frame, submerged)
  prove every cell in 0..depths.size { can_leave(ground, cell, drained.levels[cell]) } by {
    water_leaves_at_its_level(ground, drained, cell)
  }

  for done, pool in pools {
    invariant every hollow in found { spills_at_rim(ground, hollow) }
    invariant every hollow in found { holds_water(ground, hollow) }
    invariant every hollow in found { is_full(ground, hollow) }
    invariant every cell in 0..depths.size {
      appearances(found, cell)
        == if depths[cell] > 0 { appearances(pools[..done], cell) } else { 0 }
    }

    cells = pool.filter(cell => depths[cell] > 0)
    prove every cell in 0..depths.size {
      cells.count(member => member == cell)
        == if depths[cell] > 0 { pool.count(member => member == cell) } else { 0 }
    }

    if cells.is_empty() { continue }  // It's only a gap.
    prove every cell in cells {
      is_trapped(ground, cell, 1) and is_trapped(ground, cell, depths[cell])
    } by {
      resting_water_is_trapped(ground, drained.levels, cell, 1)
    }

    spill = Spill {
      cell: spill_cell(frame, pool, drained.turns),
      covers_gap: cells.size < pool.size,
    }

    level = Height(drained.levels[cells[0]])
    hollow = Hollow { measurement: areas.measure(frame, cells, depths), cells, level, spill }
    proof pool_is_a_hollow(ground, drained, submerged, depths, pool, hollow, spill)
    found.push(hollow)
  }

  found
}

fn floor(height: Height?) -> Int {
  if height is some(known) { known } else { bottomless }
}

fn water_depths(ground: Grid, levels: [Int]) -> List<Depth> {
  require levels.size == ground.heights.size

  claim result.size == levels.size
  claim every cell, depth in result {
    if ground.heights[cell] is some(height) { depth == levels[cell] - height } else { depth == 0 }
  }

  List.filled_by(levels.size, cell => {
    if ground.heights[cell] is some(height) { Depth(levels[cell] - height) } else { 0 }
  })
}

data Pending { level: Int, cell: Size }

fn is_lower(a: Pending, b: Pending) -> Bool { a.level < b.level }

// Floods the whole grid, and lets it drain from the edges inward. Taking the lowest cell first
// means that each level is only lowered once (the Priority-Flood algorithm).
fn drain(ground: Grid) -> Drained {
  claim is_at_rest(ground, result.levels)
  claim is_in_order(ground, result)

  (frame, heights) = (ground.frame, ground.heights[..])
  var levels = List.filled(heights.size, above_all_ground), pending = Heap<Pending>()
  for cell, height in heights {
    invariant is_heap(pending.items(), is_lower)
    invariant every item in pending.items() { item.cell < cell and item.level == levels[item.cell] }
    invariant every each in 0..levels.size {
      levels[each]
        == if each < cell and frame.is_edge(each) { floor(heights[each]) } else { above_all_ground }
    }

    invariant every each in 0..levels.size {
      times_pending(pending.items(), each) == Int(levels[each] < above_all_ground)
    }

    invariant every each in 0..levels.size { levels[each] <= above_all_ground }
    invariant every each in 0..levels.size {
      levels[each] == above_all_ground or is_pending(pending.items(), each)
    }

    if frame.is_edge(cell) {
      levels[cell] = floor(height)
      pending.push(Pending { level: levels[cell], cell }, is_lower)
    }
  }

  var turns = List.filled(heights.size, Size(0)), turn: Size = 0
  spec var is_done = List.filled(heights.size, false), tide = bottomless
  while pending.pop(is_lower) is some(lowest) {
    invariant is_heap(pending.items(), is_lower)
    invariant is_done.size == levels.size and bottomless <= tide <= max_height
    invariant is_queue(pending.items(), levels, is_done, tide)
    invariant has_turns(levels, turns, is_done, tide, turn)
    invariant has_outlets(frame, levels, turns, is_done)
    invariant every each in 0..levels.size { is_dry_if_edge(ground, levels, each) }
    invariant every each in 0..levels.size {
      is_pending(pending.items(), each) or has_drained_around(ground, levels, each)
    }

    prove lowest.cell < levels.size
      and not is_done[lowest.cell]
      and tide <= lowest.level <= max_height
      and lowest.level == levels[lowest.cell]
    spec is_done[lowest.cell] = true
    spec tide = lowest.level
    turns[lowest.cell] = turn
    turn += 1
    for done, step in touching {
      invariant levels[lowest.cell] == tide
      invariant is_queue(pending.items(), levels, is_done, tide)
      invariant is_lowered_once(ground, levels, is_done, tide)
      invariant every each in 0..levels.size {
        each == lowest.cell
          or is_pending(pending.items(), each)
          or has_drained_around(ground, levels, each)
      }

      invariant every i in 0..done { has_drained(ground, levels, lowest.cell, touching[i]) }

      other = frame.neighbor(lowest.cell, step) else continue
      level = max(floor(heights[other]), levels[lowest.cell])
      if level < levels[other] {
        prove levels[other] == above_all_ground
          and not is_done[other]
          and frame.are_touching(other, lowest.cell)
        levels[other] = level
        pending.push(Pending { level, cell: other }, is_lower)
      }
    }
  }

  prove every cell in 0..levels.size { levels[cell] <= max_height } by {
    no_cell_stays_flooded(ground, levels, cell)
  }

  Drained { levels, turns }
}

// The first cell around the pool to have drained. Other cells of the rim may be as low, but they
// can be shelves that lead nowhere.
fn spill_cell(frame: Frame, pool: [Size], turns: [Size]) -> Size {
  proved require turns.size == frame.cell_count() and every cell in pool { cell < turns.size }

  claim is_in_or_beside(frame, pool, result)
  claim every cell in pool { precedes_neighbors(frame, turns, result, cell) }

  var first = pool[0]
  for cell in pool {
    for done, step in touching {
      invariant every i in 0..done {
        if frame.neighbor(cell, touching[i]) is some(other) { turns[first] <= turns[other] }
      }

      if frame.neighbor(cell, step) is some(other) and turns[other] < turns[first] { first = other }
    }

    prove every other in 0..turns.size {
      if frame.are_touching(cell, other) { turns[first] <= turns[other] }
    } by {
      grid.touching_is_complete(frame, cell, other)
    }
  }

  first
}
