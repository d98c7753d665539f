// Tells a bank around a pond from a vehicle. A wide floor is left out of the bank's patch, which
// then encloses it. A small floor joins the patch, and is a low part of it.
part proofs/banks

import ./grid { Frame, Grid }
import ./site { Limits }

pub spec fn is_no_bank(survey: Grid, limits: Limits, patch: [Size]) -> Bool {
  every yard: Yard { not encloses(survey.frame, patch, yard.cells) }
    and stands_clear(survey, limits, patch, 1)
    and stands_clear(survey, limits, patch, survey.frame.columns)
}

pub spec data Yard { cells: List<Size> }

// No route leads from the yard to the grid's edge without crossing the patch.
pub spec fn encloses(frame: Frame, patch: [Size], yard: [Size]) -> Bool {
  yard.size > 0 and every cell in yard {
    cell < frame.cell_count()
      and not patch.has(cell)
      and not frame.is_edge(cell)
      and every other in 0..frame.cell_count() {
        if frame.are_touching(cell, other) { yard.has(other) or patch.has(other) }
      }
  }
}

// Each cell stands clear of its ground line. Here and below, `stride` is the step from one cell's
// number to the next along that line: 1 for a row, and the grid's width for a column.
pub spec fn stands_clear(survey: Grid, limits: Limits, patch: [Size], stride: Int) -> Bool {
  every first in patch { starts_no_low_run(survey, limits, patch, first, stride) }
}

pub spec fn starts_no_low_run(
  survey: Grid,
  limits: Limits,
  patch: [Size],
  first: Int,
  stride: Int,
) -> Bool {
  every length: Size {
    if is_run(patch, first, stride, length) {
      every at in 0..length { is_clear(survey, limits, first, stride, length, at) }
    }
  }
}

// These cells cross the patch in a straight line, from one side to the other.
pub spec fn is_run(patch: [Size], first: Int, stride: Int, length: Int) -> Bool {
  not is_in(patch, first - stride)
    and not is_in(patch, first + length * stride)
    and every at in 0..length { is_in(patch, first + at * stride) }
}

pub spec fn is_in(patch: [Size], cell: Int) -> Bool {
  any member in patch { member == cell }
}

// This cell of the run is half the spike height above the line between the ground at the run's
// ends. It's a centimeter above it too, since rounding can lift an even slope by nearly that much.
pub spec fn is_clear(
  survey: Grid,
  limits: Limits,
  first: Int,
  stride: Int,
  length: Int,
  at: Int,
) -> Bool {
  (before, after) = (survey.height(first - stride), survey.height(first + length * stride))
  line = (length - at) * before + (at + 1) * after
  lift = (length + 1) * survey.height(first + at * stride) - line
  2 * lift >= (length + 1) * max(limits.min_spike_height_cm, 2)
}
