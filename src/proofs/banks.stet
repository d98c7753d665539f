// Why an island with a whole ring around it encloses nothing, and why no bank on an even slope
// passes.
part of banks

// The ring has each cell that touches the island, and none of the island's own.
spec fn is_ring(frame: Frame, island: [Size], ring: [Size]) -> Bool {
  every cell in ring { cell < frame.cell_count() and not island.has(cell) }
    and every cell in island {
      every other in 0..frame.cell_count() {
        if frame.are_touching(cell, other) { island.has(other) or ring.has(other) }
      }
    }
}

proof fn whole_ring_leaves_no_yard(
  frame: Frame,
  island: [Size],
  ring: [Size],
  pieces: [List<Size>],
) {
  require every cell in island { cell < frame.cell_count() and not frame.is_edge(cell) }
  require is_ring(frame, island, ring) and pieces.size <= 1
  require every cell: Size { appearances(pieces, cell) == Int(ring.has(cell)) }
  require every piece in pieces { areas.is_piece_of(frame, piece, ring) }

  claim every yard: Yard { not encloses(frame, island, yard.cells) } by {
    if encloses(frame, island, yard.cells) {
      if pieces.size == 1 {
        areas.piece_is_on_one_side(frame, pieces[0], yard.cells, pieces[0].size)
      }

      no_way_north(frame, island, ring, yard.cells, yard.cells[0])
    }
  }
}

// If the ring were all in the yard, or all outside it, a walk north from the yard would never reach
// the grid's edge.
proof fn no_way_north(frame: Frame, island: [Size], ring: [Size], yard: [Size], cell: Size) {
  require every each in island { each < frame.cell_count() and not frame.is_edge(each) }
  require is_ring(frame, island, ring) and encloses(frame, island, yard)
  require every a in ring {
    every b in ring { yard.has(a) == yard.has(b) }
  }

  require yard.has(cell) or (island.has(cell) and any each in ring { yard.has(each) })

  decreases cell

  claim false

  north = cell - frame.columns
  no_way_north(frame, island, ring, yard, north)
}

// A plane, whose height in centimeters is `(base + east * column + south * row) / scale`.
pub spec data EvenSlope { base: Int, east: Int, south: Int, scale: Int }

// The cell has the slope's height, rounded to a centimeter. `base` can make that the nearest one.
pub spec fn is_untouched(survey: Grid, slope: EvenSlope, cell: Size) -> Bool {
  exact = slope.base + slope.east * survey.frame.column(cell) + slope.south * survey.frame.row(cell)
  0 <= exact - slope.scale * survey.height(cell) < slope.scale
}

// The bank is closed, and all the other ground, inside it and out, is one even slope.
pub spec fn is_banked_slope(survey: Grid, slope: EvenSlope, bank: [Size], floor: [Size]) -> Bool {
  encloses(survey.frame, bank, floor)
    and every cell in 0..survey.heights.size { bank.has(cell) or is_untouched(survey, slope, cell) }
}

pub proof fn whole_bank_is_told(
  survey: Grid,
  limits: Limits,
  slope: EvenSlope,
  bank: [Size],
  floor: [Size],
  island: [Size],
) {
  require is_banked_slope(survey, slope, bank, floor) and every cell in bank { island.has(cell) }
  require every cell in island {
    cell < survey.heights.size and not survey.frame.is_edge(cell)
  }

  claim not is_no_bank(survey, limits, island)

  if floor.find_where(cell => island.has(cell)) is some(found) {
    cell = floor[found]
    run_exists(survey.frame, island, cell, cell, 1)
    prove every first in island {
      every length: Size {
        if is_row_run(survey.frame, island, cell, first, length) {
          not is_clear(survey, limits, first, 1, length, cell - first)
        }
      }
    } by {
      if is_row_run(survey.frame, island, cell, first, length) {
        untouched_is_low(survey, limits, slope, first, length, cell - first)
      }
    }
  } else {
    // The floor is all left out of the island, which encloses it as the bank does.
    prove encloses(survey.frame, island, floor)
  }
}

// A cell that's clear of its row's ground line is above the ground at one end of that line.
pub proof fn clear_cell_is_above_ground(survey: Grid, limits: Limits, island: [Size], cell: Size) {
  frame = survey.frame

  require stands_clear(survey, limits, island, 1) and island.has(cell)
  require every each in island { each < survey.heights.size and not frame.is_edge(each) }

  claim is_above_ground(survey, island, cell)

  run_exists(frame, island, cell, cell, 1)
  prove every first in island {
    every length: Size {
      if is_row_run(frame, island, cell, first, length) { is_above_ground(survey, island, cell) }
    }
  } by {
    if is_row_run(frame, island, cell, first, length) {
      clear_cell_is_above_an_end(survey, limits, island, cell, first, length)
    }
  }
}

pub spec fn is_above_ground(survey: Grid, island: [Size], cell: Size) -> Bool {
  any other in 0..survey.heights.size {
    not island.has(other)
      and survey.height(cell) > survey.height(other)
      and any member in island { survey.frame.are_touching(member, other) }
  }
}

proof fn clear_cell_is_above_an_end(
  survey: Grid,
  limits: Limits,
  island: [Size],
  cell: Size,
  first: Size,
  length: Size,
) {
  (frame, last) = (survey.frame, first + length - 1)

  require is_row_run(frame, island, cell, first, length)
  require is_clear(survey, limits, first, 1, length, cell - first)

  claim is_above_ground(survey, island, cell)

  // The line is nowhere below its lower end, and the ground at each end touches the run.
  prove survey.height(cell) > min(survey.height(first - 1), survey.height(first + length))
  prove is_in(island, first + 0 * 1) and is_in(island, first + (length - 1) * 1)
  prove island.has(first) and island.has(last)
}

// The run takes in `cell`, and the ground at both of its ends is in the same row.
spec fn is_row_run(frame: Frame, island: [Size], cell: Int, first: Size, length: Size) -> Bool {
  is_run(island, first, 1, length)
    and first <= cell < first + length
    and first + length < frame.cell_count()
    and 0 < frame.column(first) < frame.columns - length
}

// Grows a stretch of a row until it crosses the island.
proof fn run_exists(frame: Frame, island: [Size], cell: Int, start: Size, count: Size) {
  require every each in island { each < frame.cell_count() and not frame.is_edge(each) }
  require start <= cell < start + count and every at in 0..count { is_in(island, start + at) }
  require frame.column(start) + count <= frame.columns

  decreases frame.columns - count

  claim any first in island {
    any length: Size { is_row_run(frame, island, cell, first, length) }
  }

  prove is_in(island, start + 0) and is_in(island, start + (count - 1))

  if is_in(island, start - 1) {
    run_exists(frame, island, cell, start - 1, count + 1)
  } else if is_in(island, start + count) {
    run_exists(frame, island, cell, start, count + 1)
  }
}

proof fn untouched_is_low(
  survey: Grid,
  limits: Limits,
  slope: EvenSlope,
  first: Size,
  length: Size,
  at: Size,
) {
  frame = survey.frame

  require at < length and first + length < frame.cell_count()
  require 0 < frame.column(first) < frame.columns - length
  require is_untouched(survey, slope, first - 1) and is_untouched(survey, slope, first + length)
  require is_untouched(survey, slope, first + at)

  claim not is_clear(survey, limits, first, 1, length, at)

  prove frame.row(first + at) == frame.row(first)
    and frame.column(first + at) == frame.column(first) + at
  prove frame.row(first + length) == frame.row(first)
    and frame.column(first + length) == frame.column(first) + length
  start = slope.base + slope.east * (frame.column(first) - 1) + slope.south * frame.row(first)
  rounding_lifts_little(
    start,
    slope.east,
    slope.scale,
    at + 1,
    length - at,
    survey.height(first - 1),
    survey.height(first + at),
    survey.height(first + length),
  )
}

// Of three rounded heights on a straight line, the middle one is less than 1 above the others'
// line.
proof fn rounding_lifts_little(
  start: Int,
  rise: Int,
  scale: Int,
  back: Int,
  ahead: Int,
  before: Int,
  here: Int,
  after: Int,
) {
  require back > 0 and ahead > 0
  require 0 <= start - scale * before < scale
  require 0 <= start + back * rise - scale * here
  require 0 <= start + (back + ahead) * rise - scale * after < scale

  claim (back + ahead) * here - ahead * before - back * after < back + ahead

  prove ahead * (start - scale * before) < ahead * scale
  prove back * (start + (back + ahead) * rise - scale * after) < back * scale
}

// A closed bank has a cell to the north of its floor and another to the south, so it's not a pit.
pub proof fn bank_has_two_cells(frame: Frame, bank: [Size], floor: [Size]) {
  require encloses(frame, bank, floor)

  claim any a in bank {
    any b in bank { a != b }
  }

  (some(first), some(last)) = (floor.min(), floor.max()) else return
  prove first >= frame.columns and frame.are_touching(first, first - frame.columns)
  prove last + frame.columns < frame.cell_count() and frame.are_touching(last, last + frame.columns)
}
