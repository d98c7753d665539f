// Works out where water might be held behind ground that wasn't seen.
//
// A patch is a connected group of cells with no reading. `water` lets water through them all, which
// is the least that they could hold back. Here they're closed, at a height that's only supposed.
part proofs/patches

import ./areas { Depth, appearances }
import ./grid { Grid, Height, touching }
import ./water { Hollow }

pub spec data Patch { cells: List<Size> }

pub spec fn is_patch(ground: Grid, cells: [Size]) -> Bool {
  areas.is_one_piece(ground.frame, cells) and every cell in cells {
    cell < ground.heights.size
      and not ground.has_reading(cell)
      and every other in 0..ground.heights.size {
        if ground.frame.are_touching(cell, other) { ground.has_reading(other) or cells.has(other) }
      }
  }
}

pub spec fn is_highest_around(ground: Grid, patch: [Size], top: Height?) -> Bool {
  every cell in patch { is_above_neighbors(ground, cell, top) }
    and (top is none or any other in 0..ground.heights.size {
      ground.heights[other] == top and any cell in patch { ground.frame.are_touching(cell, other) }
    })
}

pub spec fn is_above_neighbors(ground: Grid, cell: Size, top: Height?) -> Bool {
  every other in 0..ground.heights.size {
    if ground.frame.are_touching(cell, other) and ground.has_reading(other) {
      top is some(height) and height >= ground.height(other)
    }
  }
}

// The rule for the height that's supposed for a cell with no reading.
pub spec fn is_supposed(ground: Grid, cell: Size, height: Height?) -> Bool {
  any patch: Patch {
    patch.cells.has(cell) and stands_at(ground, patch.cells, height)
  }
}

pub spec fn stands_at(ground: Grid, patch: [Size], height: Height?) -> Bool {
  is_patch(ground, patch)
    and if any cell in patch { ground.frame.is_edge(cell) } {
      height is none
    } else {
      is_highest_around(ground, patch, height)
    }
}

pub spec fn keeps_readings(ground: Grid, closed: Grid) -> Bool {
  closed.frame == ground.frame and every cell, height in closed.heights {
    if ground.has_reading(cell) { height == ground.heights[cell] }
  }
}

// Water stands at this level with the patches closed, and lower with them open. It's measured
// whole, from surveyed heights alone.
pub spec fn is_possible(ground: Grid, closed: Grid, hollow: Hollow) -> Bool {
  water.is_sheet(ground, hollow)
    and hollow.spill is none
    and every cell in hollow.cells {
      ground.has_reading(cell) and water.fills_to(closed, cell, hollow.level)
    }
    and any cell in hollow.cells { water.can_leave(ground, cell, hollow.level - 1) }
}

// Closing the patches doesn't raise the water over this cell.
pub spec fn holds_no_more(ground: Grid, closed: Grid, cell: Size) -> Bool {
  every level: Int {
    if level >= ground.height(cell) and water.can_leave(ground, cell, level) {
      water.can_leave(closed, cell, level)
    }
  }
}

// The water that stands higher with the patches closed than it does in the `open` hollows.
pub fn possible_hollows(ground: Grid, open: [Hollow]) -> List<Hollow> {
  proved require water.are_all_hollows(ground, open)

  claim close(ground) returns _
  claim every hollow in result { is_possible(ground, close(ground), hollow) }

  // None is missed, and no cell is in two.
  claim every cell in 0..ground.heights.size { appearances(result, cell) <= 1 }
  claim every cell in 0..ground.heights.size {
    if ground.has_reading(cell) and appearances(result, cell) == 0 {
      holds_no_more(ground, close(ground), cell)
    }
  }

  closed = close(ground)
  if closed == ground { return [] }  // It would only drain the same way again.

  held = water.hollows(closed)
  (before, after) = (depths_on(ground, open), depths_on(ground, held))
  proof depths_are_rises(ground, ground, open, before)
  proof depths_are_rises(ground, closed, held, after)
  var found = List<Hollow>()
  for done, hollow in held {
    invariant every each in found { is_possible(ground, closed, each) }
    invariant every cell in 0..ground.heights.size {
      appearances(found, cell) <= appearances(held[..done], cell)
    }

    invariant every cell in 0..ground.heights.size {
      if ground.has_reading(cell) and after[cell] > before[cell] {
        appearances(found, cell) == appearances(held[..done], cell)
      }
    }

    cells = hollow.cells.filter(cell => ground.heights[cell] is not none)
    prove every cell in 0..ground.heights.size {
      cells.count(member => member == cell)
        == if ground.has_reading(cell) { hollow.cells.count(member => member == cell) } else { 0 }
    }

    if cells.all(cell => after[cell] <= before[cell]) { continue }
    measurement = areas.measure(ground.frame, cells, after)
    possible = Hollow { cells, measurement, level: hollow.level, spill: none }
    proof higher_water_is_possible(ground, closed, before, after, hollow, possible)
    found.push(possible)
  }

  prove every cell in 0..ground.heights.size {
    if ground.has_reading(cell) and appearances(found, cell) == 0 {
      holds_no_more(ground, closed, cell)
    }
  } by {
    no_deeper_is_no_more(ground, closed, cell, before[cell], after[cell])
  }

  found
}

// The ground with each patch as high as the highest cell that touches it. One that reaches the edge
// of the grid is left open.
pub fn close(ground: Grid) -> Grid {
  claim keeps_readings(ground, result)
  claim every cell, height in result.heights {
    ground.has_reading(cell) or is_supposed(ground, cell, height)
  }

  var heights = copy ground.heights
  patches = areas.connected(ground.frame, ground.heights.map(height => height is none))
  for done, patch in patches {
    invariant every cell in 0..heights.size {
      if appearances(patches[..done], cell) > 0 {
        not ground.has_reading(cell) and is_supposed(ground, cell, heights[cell])
      } else {
        heights[cell] == ground.heights[cell]
      }
    }

    prove is_patch(ground, patch)
    is_open = patch.any(cell => ground.frame.is_edge(cell))
    top = if is_open { none } else { highest_around(ground, patch) }
    proof patch_is_supposed(ground, patch, top)
    spec before = heights
    for at, cell in patch {
      invariant every each in 0..heights.size {
        heights[each] == if patch[..at].has(each) { top } else { before[each] }
      }

      heights[cell] = top
    }
  }

  Grid { frame: ground.frame, heights }
}

fn highest_around(ground: Grid, patch: [Size]) -> Height? {
  claim is_highest_around(ground, patch, result)

  var top: Height? = none
  for cell in patch {
    spec before = top
    for done, step in touching {
      invariant before is none or (before is some(low) and top is some(high) and low <= high)
      invariant top == before or any other in 0..ground.heights.size {
        ground.heights[other] == top and ground.frame.are_touching(cell, other)
      }

      invariant every i in 0..done {
        if ground.frame.neighbor(cell, touching[i]) is some(other) and ground.has_reading(other) {
          top is some(height) and height >= ground.height(other)
        }
      }

      if ground.frame.neighbor(cell, step) is some(other)
          and ground.heights[other] is some(height) {
        top = max(height, top else height)
      }
    }

    prove every other in 0..ground.heights.size {
      if ground.frame.are_touching(cell, other) and ground.has_reading(other) {
        top is some(height) and height >= ground.height(other)
      }
    } by {
      grid.touching_is_complete(ground.frame, cell, other)
    }
  }

  top
}

// The depth of the hollows' water over each cell that has a reading.
fn depths_on(ground: Grid, hollows: [Hollow]) -> List<Depth> {
  claim has_depths(ground, hollows, result)

  var depths = List.filled(ground.heights.size, Depth(0))
  for hollow in hollows {
    spec before = depths
    for at, cell in hollow.cells {
      invariant depths.size == before.size and every each in 0..depths.size {
        is_covered = ground.has_reading(each) and hollow.cells[..at].has(each)
        depths[each] == if is_covered { hollow.level - ground.height(each) } else { before[each] }
      }

      if ground.heights[cell] is some(height) { depths[cell] = Depth(hollow.level - height) }
    }
  }

  depths
}
