// Why water that `drain` leaves behind has no way out.
part of water

// No water stands at the edge, or above the water or ground beside it.
spec fn is_at_rest(ground: Grid, levels: [Int]) -> Bool {
  levels.size == ground.heights.size and every cell in 0..levels.size {
    is_dry_if_edge(ground, levels, cell) and has_drained_around(ground, levels, cell)
  }
}

spec fn is_dry_if_edge(ground: Grid, levels: [Int], cell: Int) -> Bool {
  if 0 <= cell < levels.size and levels.size == ground.heights.size and ground.frame.is_edge(cell) {
    levels[cell] <= floor(ground.heights[cell])
  }
}

spec fn has_drained_around(ground: Grid, levels: [Int], cell: Int) -> Bool {
  every i in 0..touching.size { has_drained(ground, levels, cell, touching[i]) }
}

// The neighbor has no water that could run into this cell.
spec fn has_drained(ground: Grid, levels: [Int], cell: Int, step: grid.Step) -> Bool {
  if 0 <= cell < levels.size
      and levels.size == ground.heights.size
      and ground.frame.neighbor(cell, step) is some(other) {
    levels[other] <= max(floor(ground.heights[other]), levels[cell])
  }
}

spec fn is_pending(pending: [Pending], cell: Int) -> Bool {
  pending.count(item => item.cell == cell) > 0
}

proof fn way_out_climbs(ground: Grid, levels: [Int], route: [Size], from: Int) {
  require is_at_rest(ground, levels) and is_way_out(ground.frame, route) and 0 <= from < route.size
  decreases route.size - from

  claim any cell in route { floor(ground.heights[cell]) >= levels[route[from]] }

  if from + 1 < route.size {
    way_out_climbs(ground, levels, route, from + 1)
    grid.touching_is_complete(ground.frame, route[from + 1], route[from])

    // Either this cell's own ground holds the level up, or the next cell's level is as high.
    prove levels[route[from]] <= max(floor(ground.heights[route[from]]), levels[route[from + 1]])
  }
}

proof fn resting_water_is_trapped(ground: Grid, levels: [Int], cell: Size, rise: Int) {
  require is_at_rest(ground, levels) and cell < levels.size
  require ground.heights[cell] is some(height) and 0 < rise <= levels[cell] - height

  claim is_trapped(ground, cell, rise)

  prove every route: Route {
    if is_way_out(ground.frame, route.cells) and route.cells[0] == cell {
      climbs_to(ground, route.cells, floor(ground.heights[cell]) + rise)
    }
  } by {
    way_out_climbs(ground, levels, route.cells, 0)
  }
}

pub proof fn leaves_at_a_higher_level(ground: Grid, cell: Size, low: Int, high: Int) {
  require can_leave(ground, cell, low) and low <= high

  claim can_leave(ground, cell, high)
}
