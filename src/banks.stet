// Tells a bank around a pond from a vehicle. A wide floor is left out of the bank's island, which
// then encloses it. A small floor joins the island, and is a low part of it.
part proofs/banks

import ./areas { Splitter, appearances }
import ./grid { Frame, Grid, Height, touching }
import ./site { Limits }

pub spec fn is_no_bank(survey: Grid, limits: Limits, island: [Size]) -> Bool {
  every yard: Yard { not encloses(survey.frame, island, yard.cells) }
    and stands_clear(survey, limits, island, 1)
    and stands_clear(survey, limits, island, survey.frame.columns)
}

pub spec data Yard { cells: List<Size> }

// No route leads from the yard to the grid's edge without crossing the island.
pub spec fn encloses(frame: Frame, island: [Size], yard: [Size]) -> Bool {
  yard.size > 0 and every cell in yard {
    cell < frame.cell_count()
      and not island.has(cell)
      and not frame.is_edge(cell)
      and every other in 0..frame.cell_count() {
        if frame.are_touching(cell, other) { yard.has(other) or island.has(other) }
      }
  }
}

// Each cell stands clear of its ground line. Here and below, `stride` is the step from one cell's
// number to the next along that line: 1 for a row, and the grid's width for a column.
pub spec fn stands_clear(survey: Grid, limits: Limits, island: [Size], stride: Int) -> Bool {
  every first in island { starts_no_low_run(survey, limits, island, first, stride) }
}

pub spec fn starts_no_low_run(
  survey: Grid,
  limits: Limits,
  island: [Size],
  first: Int,
  stride: Int,
) -> Bool {
  every length: Size {
    if is_run(island, first, stride, length) {
      every at in 0..length { is_clear(survey, limits, first, stride, length, at) }
    }
  }
}

// These cells cross the island in a straight line, from one side to the other.
pub spec fn is_run(island: [Size], first: Int, stride: Int, length: Int) -> Bool {
  not is_in(island, first - stride)
    and not is_in(island, first + length * stride)
    and every at in 0..length { is_in(island, first + at * stride) }
}

pub spec fn is_in(island: [Size], cell: Int) -> Bool {
  any member in island { member == cell }
}

// This cell of the run is half the spike height above the line between the ground at the run's
// ends. It's a centimeter above it too, since rounding can lift an even slope by nearly that much.
pub spec fn is_clear(
  survey: Grid,
  limits: Limits,
  first: Int,
  stride: Int,
  length: Int,
  at: Int,
) -> Bool {
  (before, after) = (survey.height(first - stride), survey.height(first + length * stride))
  line = (length - at) * before + (at + 1) * after
  lift = (length + 1) * survey.height(first + at * stride) - line
  2 * lift >= (length + 1) * max(limits.min_spike_height_cm, 2)
}

// The island has to be in one piece, with surveyed ground all around it.
pub fn may_be_bank(
  edit splitter: Splitter,
  survey: Grid,
  limits: Limits,
  island: [Size],
  members: Set<Size>,
) -> Bool {
  proved require splitter.frame == survey.frame
  proved require every cell: Size { members.has(cell) == island.has(cell) }
  proved require every cell in island {
    cell < survey.heights.size and not survey.frame.is_edge(cell)
  }

  claim splitter.frame == survey.frame
  claim result or is_no_bank(survey, limits, island)

  has_low_cell(survey, limits, island, members, 1)
    or has_low_cell(survey, limits, island, members, survey.frame.columns)
    or has_yard(edit splitter, island, members)
}

fn has_low_cell(
  survey: Grid,
  limits: Limits,
  island: [Size],
  members: Set<Size>,
  stride: Size,
) -> Bool {
  proved require every cell: Size { members.has(cell) == island.has(cell) }

  claim result or stands_clear(survey, limits, island, stride)

  for done, first in island {
    invariant every i in 0..done { starts_no_low_run(survey, limits, island, island[i], stride) }

    if members.has(first - stride) { continue }
    var length: Size = 1
    while members.has(first + length * stride) {
      invariant every at in 0..length { is_in(island, first + at * stride) }

      length += 1
    }

    prove every other: Size {
      if is_run(island, first, stride, other) { other == length }
    } by {
      prove is_in(island, first + 0 * stride) and not is_in(island, first + length * stride)
    }

    if dips(survey, limits, first, stride, length) { return true }
  }

  false
}

// Heights are multiplied by the line's length, so that nothing is rounded.
fn dips(survey: Grid, limits: Limits, first: Size, stride: Size, length: Size) -> Bool {
  claim result == any at in 0..length { not is_clear(survey, limits, first, stride, length, at) }

  (before, after) = (survey.reading(first - stride), survey.reading(first + length * stride))
  least = i128(length + 1) * max(limits.min_spike_height_cm, 2)
  for at in 0..length {
    line = (length + 1) * before + (at + 1) * (after - before)
    if 2 * ((length + 1) * survey.reading(first + at * stride) - line) < least { return true }
  }

  false
}

// The cells that touch an island are in one piece, unless it cuts some of them off from the rest.
fn has_yard(edit splitter: Splitter, island: [Size], members: Set<Size>) -> Bool {
  proved require every cell: Size { members.has(cell) == island.has(cell) }
  proved require every cell in island {
    cell < splitter.frame.cell_count() and not splitter.frame.is_edge(cell)
  }

  claim splitter.frame == old splitter.frame
  claim result or every yard: Yard { not encloses(splitter.frame, island, yard.cells) }

  frame = splitter.frame
  ring = ring_around(frame, island, members)
  pieces = splitter.split(ring)
  prove if pieces.size <= 1 {
    every yard: Yard { not encloses(frame, island, yard.cells) }
  } by {
    whole_ring_leaves_no_yard(frame, island, ring, pieces)
  }

  pieces.size > 1
}

// A cell may be listed more than once.
fn ring_around(frame: Frame, island: [Size], members: Set<Size>) -> List<Size> {
  proved require every cell: Size { members.has(cell) == island.has(cell) }

  claim is_ring(frame, island, result)

  var ring = List<Size>()
  for cell in island {
    for done, step in touching {
      invariant every i in 0..done {
        if frame.neighbor(cell, touching[i]) is some(other) { island.has(other) or ring.has(other) }
      }

      if frame.neighbor(cell, step) is some(other) and not members.has(other) { ring.push(other) }
    }

    prove every other in 0..frame.cell_count() {
      if frame.are_touching(cell, other) { island.has(other) or ring.has(other) }
    } by {
      grid.touching_is_complete(frame, cell, other)
    }
  }

  ring
}
