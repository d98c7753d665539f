// Why each patch that `find` keeps is a lone spike.
part of spikes

// The cell is inland, and a wall parts it from any surveyed neighbor that isn't loose.
spec fn is_walled_off(survey: Grid, wall: Int, cell: Size, is_loose: [Bool]) -> Bool {
  survey.has_reading(cell) and not survey.frame.is_edge(cell) and every other in 0..is_loose.size {
    if survey.has_reading(other)
        and survey.frame.are_touching(cell, other)
        and not is_loose[other] {
      (survey.height(cell) - survey.height(other)).abs() >= wall
    }
  }
}

spec fn is_walled_patch(survey: Grid, limits: Limits, patch: [Size]) -> Bool {
  frame = survey.frame
  areas.is_one_piece(frame, patch)
    and is_vehicle_sized(frame, limits, patch)
    and every cell in patch { survey.has_reading(cell) and not frame.is_edge(cell) }
    and every cell in patch {
      every other in 0..survey.heights.size {
        if survey.has_reading(other) and frame.are_touching(cell, other) and not patch.has(other) {
          (survey.height(cell) - survey.height(other)).abs() >= wall_height(frame, limits)
        }
      }
    }
}

spec fn faces(survey: Grid, cell: Size, other: Int, direction: Direction?) -> Bool {
  survey.has_reading(other)
    and direction is some(side)
    and stands_out(survey, cell, other, side) >= 0
}

spec fn faces_one_way(survey: Grid, patch: [Size], cell: Size, direction: Direction?) -> Bool {
  every other in 0..survey.heights.size {
    if survey.frame.are_touching(cell, other) {
      patch.has(other) or faces(survey, cell, other, direction)
    }
  }
}

proof fn high_step_is_wall(frame: Frame, limits: Limits, step: Int) {
  require step >= wall_height(frame, limits)

  claim step > 0 and is_wall(frame, limits, step)
}

proof fn walled_patch_is_lone(survey: Grid, limits: Limits, patch: [Size], direction: Direction) {
  require is_walled_patch(survey, limits, patch) and (patch.size == 1 or direction is :up)
  require every cell in patch { faces_one_way(survey, patch, cell, direction) }
  require direction is :down or banks.is_no_bank(survey, limits, patch)
  require any other in 0..survey.heights.size {
    is_around(survey, patch, other)
      and (direction is :down or every cell in patch { survey.height(cell) > survey.height(other) })
  }

  claim is_lone(survey, limits, patch, direction)

  prove every cell in patch {
    every other in 0..survey.heights.size {
      if survey.frame.are_touching(cell, other) and not patch.has(other) {
        step = stands_out(survey, cell, other, direction)
        step > 0 and is_wall(survey.frame, limits, step)
      }
    }
  } by {
    high_step_is_wall(survey.frame, limits, stands_out(survey, cell, other, direction))
  }
}
