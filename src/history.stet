// Compares the ground with an earlier survey.
import ./grid { Grid, Height }

// The volumes are in cubic centimeters, over the cells that both surveys have.
pub data Change {
  compared_cells: Size,  // In the footprint.
  raised: i128,
  lowered: i128,
  raised_outside: i128,  // A stockpile, or waste beyond the footprint.
}

pub fn change(earlier: Grid, ground: Grid, footprint: [Bool]) -> Change {
  require earlier.heights.size == footprint.size and ground.heights.size == footprint.size

  // Each volume is the exact sum, to which a missing reading adds nothing.
  spec cell_area = ground.frame.cell_size * ground.frame.cell_size
  claim result.raised == rise(earlier, ground, footprint, true, footprint.size) * cell_area
  claim result.lowered == rise(ground, earlier, footprint, true, footprint.size) * cell_area
  claim result.raised_outside == rise(earlier, ground, footprint, false, footprint.size) * cell_area

  var compared_cells: Size = 0, raised = 0, lowered = 0, raised_outside = 0
  for cell, is_inside in footprint {
    invariant raised == rise(earlier, ground, footprint, true, cell)
    invariant lowered == rise(ground, earlier, footprint, true, cell)
    invariant raised_outside == rise(earlier, ground, footprint, false, cell)

    (some(before), some(now)) = (earlier.heights[cell], ground.heights[cell]) else continue
    if is_inside {
      compared_cells += 1
      if now > before { raised += now - before } else { lowered += before - now }
    } else if now > before {
      raised_outside += now - before
    }
  }

  area = i128(ground.frame.cell_area())
  Change {
    compared_cells,
    raised: raised * area,
    lowered: lowered * area,
    raised_outside: raised_outside * area,
  }
}

// How far `to` stands above `from`, over the first `count` cells on one side of the boundary.
spec fn rise(from: Grid, to: Grid, footprint: [Bool], is_inside: Bool, count: Int) -> Int {
  range_list(0, count).sum(cell => {
    is_compared =
      footprint.get(cell) == is_inside and from.has_reading(cell) and to.has_reading(cell)
    if is_compared { max(to.height(cell) - from.height(cell), 0) } else { 0 }
  })
}
