// Finds the cells that the survey has no reading for.
import ./alignment
import ./areas { appearances }
import ./findings { Finding }
import ./grid { Grid }

// Each cell of the footprint that has no reading is listed once, and no other is.
pub spec fn lists_gaps(found: [Finding], survey: Grid, permit: Grid) -> Bool {
  every finding in found {
    every cell in finding.cells { cell < permit.heights.size }
  }
    and every cell, top in permit.heights {
      appearances(found, cell) == Int(top is not none and not was_surveyed(survey, permit, cell))
    }
}

// The survey has a reading at the place of this cell of the permit.
pub spec fn was_surveyed(survey: Grid, permit: Grid, cell: Size) -> Bool {
  any other in 0..survey.heights.size {
    alignment.is_same_place(permit.frame, cell, survey.frame, other) and survey.has_reading(other)
  }
}

pub spec fn gaps_outside(survey: Grid, footprint: [Bool], count: Int) -> Int {
  range_list(0, count).count(cell => footprint.get(cell) == false and not survey.has_reading(cell))
}

// Returns the unsurveyed areas of the whole footprint, as cells of the permit.
pub fn in_footprint(survey: Grid, permit: Grid) -> List<Finding> {
  claim every finding in result { finding.kind is :unsurveyed }
  claim lists_gaps(result, survey, permit)

  seen = alignment.fit(survey, permit.frame)
  is_gap = List.filled_by(permit.heights.size, cell => {
    permit.heights[cell] is not none and seen.heights[cell] is none
  })

  gaps = areas.connected(permit.frame, is_gap)
  gaps.map(cells => Finding { kind: :unsurveyed, cells, measurement: none })
}

pub fn count_outside(survey: Grid, footprint: [Bool]) -> Size {
  require footprint.size == survey.heights.size

  claim result == gaps_outside(survey, footprint, footprint.size)

  var count: Size = 0
  for cell, height in survey.heights {
    if height is none and not footprint[cell] { count += 1 }
  }

  count
}
