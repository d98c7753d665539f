// Compares the surveyed ground with another surface, cell by cell.
import ./alignment
import ./areas { Depth }
import ./grid { Frame, Grid, Height }

// The ground with no readings beyond the footprint. What it still has is judged.
pub fn clip(ground: Grid, footprint: [Bool]) -> Grid {
  require footprint.size == ground.heights.size

  claim result.frame == ground.frame
  claim every cell, is_inside in footprint {
    if is_inside {
      result.heights[cell] == ground.heights[cell]
    } else {
      result.heights[cell] is none
    }
  }

  heights = List.filled_by(footprint.size, cell => {
    if footprint[cell] { ground.heights[cell] } else { none }
  })

  Grid { frame: ground.frame, heights }
}

// How far each cell stands above its permitted height.
pub fn overfill(ground: [Height?], permit: [Height?]) -> List<Depth> {
  require ground.size == permit.size

  claim result.size == ground.size

  // A missing reading is never overfill.
  claim every cell, depth in result {
    if ground[cell] is none or permit[cell] is none { depth == 0 }
  }

  // Digging out the overfill brings a cell within its permit, and never wastes permitted space.
  claim every cell, depth in result {
    if ground[cell] is some(height) and permit[cell] is some(top) {
      height - depth <= top and (depth == 0 or height - depth == top)
    }
  }

  List.filled_by(ground.size, cell => match (ground[cell], permit[cell]) {
    (some(height), some(top)) if height > top => Depth(height - top)
    else => 0
  })
}

// Each of the survey's readings has one in `top` that's at the same place, and is no lower.
pub spec fn is_nowhere_above(survey: Grid, frame: Frame, top: [Height?]) -> Bool {
  every cell, reading in survey.heights {
    if reading is some(height) { is_under(survey.frame, cell, height, frame, top) }
  }
}

pub spec fn is_under(
  from: Frame,
  cell: Size,
  height: Height,
  frame: Frame,
  top: [Height?],
) -> Bool {
  any other in 0..top.size {
    alignment.is_same_place(from, cell, frame, other)
      and top[other] is some(highest)
      and height <= highest
  }
}

// The survey has this reading at the place of this cell of the frame.
pub spec fn has_reading_at(survey: Grid, frame: Frame, cell: Size, reading: Height?) -> Bool {
  any other in 0..survey.heights.size {
    alignment.is_same_place(survey.frame, other, frame, cell) and survey.heights[other] == reading
  }
}

// Raises `top` to a survey's readings, wherever they're higher or it has none. `top` has an entry
// for each cell of the frame, and the survey may cover just a part of that.
pub fn keep_highest(edit top: [Height?], frame: Frame, survey: Grid) {
  require top.size == frame.cell_count() and alignment.is_within(survey.frame, frame)

  claim is_nowhere_above(survey, frame, top)
  claim every cell, was in old top {
    if was is some(height) { top[cell] is some(highest) and height <= highest }
  }

  claim every cell, was in old top {
    top[cell] == was or has_reading_at(survey, frame, cell, top[cell])
  }

  for cell, reading in survey.heights {
    height = reading else continue
    other = alignment.same_cell(survey.frame, cell, frame)
    top[other] = max(height, top[other] else height)
  }
}

// How much soil each cell lacks. Ground that has sunk below the surveyed waste counts as bare.
pub fn missing_cover(ground: [Height?], waste: [Height?], required: Depth) -> List<Depth> {
  require ground.size == waste.size

  claim result.size == ground.size

  // A missing reading is never called thin cover, and no cell needs more than the full cover.
  claim every cell, depth in result {
    if ground[cell] is none or waste[cell] is none { depth == 0 } else { depth <= required }
  }

  // A cell passes exactly if it has enough cover, and adding what's missing gives it just enough.
  claim every cell, depth in result {
    if ground[cell] is some(height) and waste[cell] is some(top) {
      max(height - top, 0) + depth == max(height - top, required)
    }
  }

  List.filled_by(ground.size, cell => match (ground[cell], waste[cell]) {
    (some(height), some(top)) if height - top < required => Depth(required - max(height - top, 0))
    else => 0
  })
}

// Counts the cells where both surfaces have a reading.
pub fn count_shared(a: [Height?], b: [Height?]) -> Size {
  var count: Size = 0
  for cell, height in a {
    if height is not none and b[cell] is not none { count += 1 }
  }

  count
}
