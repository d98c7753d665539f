// Finds lone spikes, which may be vehicles or survey noise.
//
// An island is a small group of cells that a wall parts from the ground around it. It's a spike if
// all of that ground is surveyed and it stands above it, or if it's one cell and lies below it.
// Anything in doubt stays in the survey, since setting it aside could hide a violation.
part proofs/spikes

import ./areas { Area, Measurement, Splitter, appearances }
import ./banks
import ./grid { Frame, Grid, Height, touching }
import ./site { Limits }

pub type Direction = up | down

pub data Spike {
  cells: List<Size>,
  direction: Direction,
  base: Height,              // The median height of the ground around it.
  measurement: Measurement,  // From the base.
}

pub Spike is Area {
  fn members(self) -> [Size] { @cells }
}

// The rule for what may be set aside.
pub spec fn is_lone(survey: Grid, limits: Limits, cells: [Size], direction: Direction) -> Bool {
  areas.is_one_piece(survey.frame, cells)
    and is_vehicle_sized(survey.frame, limits, cells)
    and (cells.size == 1 or direction is :up)
    and every cell in cells { is_walled_in(survey, limits, cells, cell, direction) }
    and (direction is :down or banks.is_no_bank(survey, limits, cells))
}

pub spec fn is_vehicle_sized(frame: Frame, limits: Limits, cells: [Size]) -> Bool {
  cells.size * frame.cell_size * frame.cell_size <= limits.max_spike_area_m2 * 10_000
}

// Each of the cell's eight neighbors is in the island, or is surveyed ground beyond a wall.
pub spec fn is_walled_in(
  survey: Grid,
  limits: Limits,
  island: [Size],
  cell: Size,
  direction: Direction,
) -> Bool {
  frame = survey.frame
  survey.has_reading(cell) and not frame.is_edge(cell) and every other in 0..survey.heights.size {
    if frame.are_touching(cell, other) and not island.has(other) {
      survey.has_reading(other)
        and is_wall(frame, limits, stands_out(survey, cell, other, direction))
    }
  }
}

// A step of the spike height, and steeper than the slope limit even across a cell and a half.
pub spec fn is_wall(frame: Frame, limits: Limits, step: Int) -> Bool {
  step >= limits.min_spike_height_cm
    and 2 * step * limits.max_slope.run > 3 * frame.cell_size * limits.max_slope.rise
}

pub spec fn stands_out(survey: Grid, cell: Int, other: Int, direction: Direction) -> Int {
  rise = survey.height(cell) - survey.height(other)
  if direction is :up { rise } else { -rise }
}

// Whether `other` is surveyed ground that touches the island.
pub spec fn is_around(survey: Grid, island: [Size], other: Int) -> Bool {
  survey.has_reading(other)
    and not island.has(other)
    and any cell in island { survey.frame.are_touching(cell, other) }
}

// The spike is measured exactly, from the height of some of the ground around it.
pub spec fn is_measured_from(
  survey: Grid,
  cells: [Size],
  base: Int,
  measurement: Measurement,
) -> Bool {
  (any other in 0..survey.heights.size {
    is_around(survey, cells, other) and survey.height(other) == base
  })
    and areas.is_exact(survey.frame, cells, measurement, cell => (survey.height(cell) - base).abs())
}

pub fn find(survey: Grid, limits: Limits) -> List<Spike> {
  claim every spike in result { is_lone(survey, limits, spike.cells, spike.direction) }
  claim every spike in result {
    is_measured_from(survey, spike.cells, spike.base, spike.measurement)
  }

  claim every cell in 0..survey.heights.size { appearances(result, cell) <= 1 }

  var found = List<Spike>()
  islands = walled_islands(survey, limits)
  var splitter = Splitter(survey.frame)
  for done, cells in islands {
    invariant every cell in 0..survey.heights.size {
      appearances(found, cell) <= appearances(islands[..done], cell)
    }

    members = Set.of(cells)
    (direction, base) = surroundings(survey, cells, members) else continue

    // A vehicle doesn't make a hole, and noise doesn't make a wide one.
    if direction is :down and cells.size > 1 { continue }
    if direction is :up and banks.may_be_bank(edit splitter, survey, limits, cells, members) {
      continue
    }

    proof walled_island_is_lone(survey, limits, cells, direction)
    measurement = areas.measure_by(survey.frame, cells, cell => (survey.reading(cell) - base).abs())
    found.push(Spike { cells, direction, base, measurement })
  }

  found
}

// Each cell of a raised spike is above the lowest ground around it, and a pit is below the highest.
// That takes no check of its own, since the ground lines and the walls see to it.
pub proof fn spike_stands_out(
  survey: Grid,
  limits: Limits,
  cells: [Size],
  direction: Direction,
  cell: Size,
) {
  require is_lone(survey, limits, cells, direction) and cells.has(cell)

  claim any other in 0..survey.heights.size {
    is_around(survey, cells, other) and stands_out(survey, cell, other, direction) > 0
  }

  if direction is :up {
    banks.clear_cell_is_above_ground(survey, limits, cells, cell)
  } else {
    prove survey.frame.are_touching(cell, cell - 1) and not cells.has(cell - 1)
  }
}

// On any even slope, a whole closed bank with untouched ground inside is never set aside.
pub proof fn no_bank_is_set_aside(
  survey: Grid,
  limits: Limits,
  slope: banks.EvenSlope,
  bank: [Size],
  floor: [Size],
) {
  require banks.is_banked_slope(survey, slope, bank, floor)

  claim every spike in find(survey, limits) {
    any cell in bank { not spike.cells.has(cell) }
  } by {
    if every cell in bank { spike.cells.has(cell) } {
      banks.whole_bank_is_told(survey, limits, slope, bank, floor, spike.cells)
      banks.bank_has_two_cells(survey.frame, bank, floor)
    }
  }
}

// The survey with no readings at its spikes, since the ground there wasn't seen.
pub fn set_aside(survey: Grid, found: [Spike]) -> Grid {
  claim result.frame == survey.frame
  claim every cell, height in result.heights {
    if appearances(found, cell) > 0 { height is none } else { height == survey.heights[cell] }
  }

  var heights = copy survey.heights
  for done, spike in found {
    invariant every cell in 0..heights.size {
      heights[cell]
        == if appearances(found[..done], cell) > 0 { none } else { survey.heights[cell] }
    }

    spec before = heights
    for at, cell in spike.cells {
      invariant every each in 0..heights.size {
        heights[each] == if spike.cells[..at].has(each) { none } else { before[each] }
      }

      heights[cell] = none
    }
  }

  Grid { frame: survey.frame, heights }
}

// Splits the survey at its walls, and merges small pieces that touch, like a truck's cab and bed.
fn walled_islands(survey: Grid, limits: Limits) -> List<List<Size>> {
  claim every island in result { is_walled_island(survey, limits, island) }
  claim every cell in 0..survey.heights.size { appearances(result, cell) <= 1 }

  frame = survey.frame
  wall = wall_height(frame, limits)
  pieces = areas.joined(frame, survey.heights.map(height => height is not none), (a, b) => {
    (survey.reading(a) - survey.reading(b)).abs() < wall
  })

  var is_loose = List.filled(survey.heights.size, false)
  for piece in pieces {
    invariant every cell in 0..is_loose.size {
      if is_loose[cell] { is_walled_off(survey, wall, cell, is_loose) }
    }

    // A piece that reaches the edge may go on beyond it.
    if not is_small(frame, piece, limits) or piece.any(cell => frame.is_edge(cell)) { continue }
    spec before = is_loose
    for at, cell in piece {
      invariant every each in 0..is_loose.size {
        is_loose[each] == (before[each] or piece[..at].has(each))
      }

      is_loose[cell] = true
    }
  }

  islands = areas.connected(frame, is_loose)
  small = islands.filter(island => is_small(frame, island, limits))
  prove every cell in 0..is_loose.size { appearances(small, cell) <= appearances(islands, cell) }
  small
}

// The least step that's a wall. On a coarse grid, a permitted slope may climb more than the spike
// height between two cells, whose centers are up to 1.5 cells apart.
fn wall_height(frame: Frame, limits: Limits) -> Int {
  slope = limits.max_slope
  permitted = (3 * frame.cell_size * slope.rise).ceil_div(2 * slope.run)
  max(limits.min_spike_height_cm, permitted + 1)
}

fn is_small(frame: Frame, cells: [Size], limits: Limits) -> Bool {
  i128(cells.size) * frame.cell_area() <= i128(limits.max_spike_area_m2) * 10_000
}

// Returns which way an island sticks out, and its base. Returns none if it's beside a gap or the
// edge, or if it's a ledge between higher and lower ground.
fn surroundings(survey: Grid, island: [Size], members: Set<Size>) -> (Direction, Height)? {
  proved require every cell: Size { members.has(cell) == island.has(cell) }
  proved require every cell in island { survey.has_reading(cell) }

  claim if result is some((side, _)) {
    every cell in island { faces_one_way(survey, island, cell, side) }
  }

  claim if result is some((_, base)) {
    any other in 0..survey.heights.size {
      is_around(survey, island, other) and survey.height(other) == base
    }
  }

  var ring = Map<Size, Height>(), direction: Direction? = none
  for at, cell in island {
    invariant every other, height in ring {
      is_around(survey, island, other) and survey.height(other) == height
    }

    for done, step in touching {
      invariant every other, height in ring {
        is_around(survey, island, other) and survey.height(other) == height
      }

      invariant every i in 0..at { faces_one_way(survey, island, island[i], direction) }
      invariant every i in 0..done {
        if survey.frame.neighbor(cell, touching[i]) is some(other) {
          island.has(other) or faces(survey, cell, other, direction)
        }
      }

      other = try survey.frame.neighbor(cell, step)
      if members.has(other) { continue }
      beside = try survey.heights[other]
      here: Direction = if survey.reading(cell) > beside { :up } else { :down }
      if direction is some(elsewhere) and elsewhere != here { return none }
      direction = here
      ring[other] = beside
    }

    prove every other in 0..survey.heights.size {
      if survey.frame.are_touching(cell, other) {
        island.has(other) or faces(survey, cell, other, direction)
      }
    } by {
      grid.touching_is_complete(survey.frame, cell, other)
    }
  }

  side = try direction
  around = ring.values().sorted()
  (side, around[around.size / 2])
}
