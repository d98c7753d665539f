// Why each island that `find` keeps is a lone spike.
part of spikes

// The cell is inland, and a wall parts it from any surveyed neighbor that isn't loose.
spec fn is_walled_off(survey: Grid, wall: Int, cell: Size, is_loose: [Bool]) -> Bool {
  survey.has_reading(cell) and not survey.frame.is_edge(cell) and every other in 0..is_loose.size {
    if survey.has_reading(other)
        and survey.frame.are_touching(cell, other)
        and not is_loose[other] {
      (survey.height(cell) - survey.height(other)).abs() >= wall
    }
  }
}

spec fn is_walled_island(survey: Grid, limits: Limits, island: [Size]) -> Bool {
  frame = survey.frame
  areas.is_one_piece(frame, island)
    and is_vehicle_sized(frame, limits, island)
    and every cell in island { survey.has_reading(cell) and not frame.is_edge(cell) }
    and every cell in island {
      every other in 0..survey.heights.size {
        if survey.has_reading(other) and frame.are_touching(cell, other) and not island.has(other) {
          (survey.height(cell) - survey.height(other)).abs() >= wall_height(frame, limits)
        }
      }
    }
}

spec fn faces(survey: Grid, cell: Size, other: Int, direction: Direction?) -> Bool {
  survey.has_reading(other)
    and direction is some(side)
    and stands_out(survey, cell, other, side) >= 0
}

spec fn faces_one_way(survey: Grid, island: [Size], cell: Size, direction: Direction?) -> Bool {
  every other in 0..survey.heights.size {
    if survey.frame.are_touching(cell, other) {
      island.has(other) or faces(survey, cell, other, direction)
    }
  }
}

proof fn walled_island_is_lone(survey: Grid, limits: Limits, island: [Size], direction: Direction) {
  require is_walled_island(survey, limits, island) and (island.size == 1 or direction is :up)
  require every cell in island { faces_one_way(survey, island, cell, direction) }
  require direction is :down or banks.is_no_bank(survey, limits, island)

  claim is_lone(survey, limits, island, direction)
}
