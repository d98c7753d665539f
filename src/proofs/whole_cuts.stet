// Why no cut is too shallow: any two cells are linked by a path of two straight legs, which the two
// sweeps follow, and which is less than 1.4% longer than a line.
part of slopes

// In millionths of a cell, rounded up. It's 0 for a step that isn't one of the 32 directions.
spec fn length(step: Step) -> Int {
  (east, south) = (Int(step.east).abs(), Int(step.south).abs())
  match (max(east, south), min(east, south)) {
    (1, 0) => 1_000_000
    (3, 1) => 3_162_278
    (2, 1) => 2_236_068
    (3, 2) => 3_605_552
    (1, 1) => 1_414_214
    else => 0
  }
}

spec fn is_direction(step: Step) -> Bool { length(step) > 0 }

spec fn most_rise(frame: Frame, limit: Slope, step: Step) -> Int {
  (length(step) * (frame.cell_size * limit.rise) + limit.run - 1) / limit.run
}

spec fn allows(frame: Frame, limit: Slope, all: [Allowance], step: Step) -> Bool {
  any allowance in all {
    allowance.step == step and allowance.rise <= most_rise(frame, limit, step)
  }
}

proof fn rise_is_at_most(frame: Frame, limit: Slope, step: Step, cells: Int) {
  require cells > 0 and square(cells - 1) < (square(step.east) + square(step.south)) * scale * scale

  claim if is_direction(step) {
    (cells * (frame.cell_size * limit.rise) + limit.run - 1) / limit.run
      <= most_rise(frame, limit, step)
  }
}

spec fn is_under(ground: Grid, surface: [Int]) -> Bool {
  every cell in 0..surface.size {
    if ground.has_reading(cell) { surface[cell] <= ground.height(cell) * scale }
  }
}

spec fn keeps_to(
  frame: Frame,
  surface: [Int],
  cell: Size,
  toward: [Allowance],
  level: Int,
) -> Bool {
  surface.size == frame.cell_count() and every allowance in toward {
    if frame.neighbor(cell, allowance.step) is some(other) {
      level <= surface[other] + allowance.rise
    }
  }
}

// The cell keeps to the limit in all the backward directions, or in all the others.
spec fn is_settled(frame: Frame, limit: Slope, surface: [Int], cell: Size, backward: Bool) -> Bool {
  cell < surface.size and surface.size == frame.cell_count() and every step: Step {
    if is_direction(step)
        and is_backward(step) == backward
        and frame.neighbor(cell, step) is some(other) {
      surface[cell] <= surface[other] + most_rise(frame, limit, step)
    }
  }
}

proof fn steps_keep_order(frame: Frame, cell: Size, step: Step) {
  about frame.neighbor(cell, step), is_direction(step)

  claim if is_direction(step) and frame.neighbor(cell, step) is some(other) {
    if is_backward(step) { other < cell } else { other > cell }
  }
}

// Some steps in one direction.
spec data Leg { step: Step, count: Int }

spec fn Leg.east(self) -> Int { @count * @step.east }
spec fn Leg.south(self) -> Int { @count * @step.south }

// A path of two legs, along the nearest directions on either side of a move.
spec fn legs(east: Int, south: Int) -> (Leg, Leg) {
  (long, short) = (max(east.abs(), south.abs()), min(east.abs(), south.abs()))
  if long >= 3 * short {
    (leg(east, south, 1, 0, long - 3 * short), leg(east, south, 3, 1, short))
  } else if long >= 2 * short {
    (leg(east, south, 3, 1, long - 2 * short), leg(east, south, 2, 1, 3 * short - long))
  } else if 2 * long >= 3 * short {
    (leg(east, south, 2, 1, 2 * long - 3 * short), leg(east, south, 3, 2, 2 * short - long))
  } else {
    (leg(east, south, 3, 2, long - short), leg(east, south, 1, 1, 3 * short - 2 * long))
  }
}

// Turns a step of `long` by `short` cells into the same eighth of the compass as the move.
spec fn leg(east: Int, south: Int, long: i8, short: i8, count: Int) -> Leg {
  require 0 <= short <= long

  (across, down) = if east.abs() >= south.abs() { (long, short) } else { (short, long) }
  step = Step {
    east: if east < 0 { -across } else { across },
    south: if south < 0 { -down } else { down },
  }

  Leg { step, count }
}

// The legs add up to the move without turning back, so they never leave the grid.
spec fn is_path(first: Leg, second: Leg, east: Int, south: Int) -> Bool {
  first.count >= 0
    and second.count >= 0
    and is_direction(first.step)
    and is_direction(second.step)
    and first.east() + second.east() == east
    and first.south() + second.south() == south
    and min(east, 0) <= first.east() <= max(east, 0)
    and min(south, 0) <= first.south() <= max(south, 0)
}

spec fn path_length(east: Int, south: Int) -> Int {
  (first, second) = legs(east, south)
  first.count * length(first.step) + second.count * length(second.step)
}

spec fn Leg.rise(self, frame: Frame, limit: Slope) -> Int {
  @count * most_rise(frame, limit, @step)
}

spec fn path_rise(frame: Frame, limit: Slope, east: Int, south: Int) -> Int {
  (first, second) = legs(east, south)
  first.rise(frame, limit) + second.rise(frame, limit)
}

proof fn legs_make_a_path(east: Int, south: Int) {
  claim is_path(legs(east, south).0, legs(east, south).1, east, south)
}

proof fn path_is_nearly_straight(east: Int, south: Int) {
  claim square(path_length(east, south)) <= square(1_014_000) * (square(east) + square(south))

  (long, short) = (max(east.abs(), south.abs()), min(east.abs(), south.abs()))
  (a, b) = if long >= 3 * short {
    (1_000_000, 162_278)
  } else if long >= 2 * short {
    (926_210, 383_648)
  } else if 2 * long >= 3 * short {
    (866_584, 502_900)
  } else {
    (777_124, 637_090)
  }

  prove path_length(east, south) == a * long + b * short
  cauchy_schwarz(a, b, long, short)
  mul_monotonic(square(a) + square(b), square(1_014_000), square(long) + square(short))
}

spec fn is_inside(frame: Frame, row: Int, column: Int) -> Bool {
  0 <= row < frame.rows and 0 <= column < frame.columns
}

spec fn level_at(frame: Frame, surface: [Int], row: Int, column: Int) -> Int {
  cell = row * frame.columns + column
  if 0 <= cell < surface.size { surface[cell] } else { 0 }
}

spec fn is_swept(frame: Frame, limit: Slope, surface: [Int], backward: Bool) -> Bool {
  surface.size == frame.cell_count()
    and every cell in 0..surface.size { is_settled(frame, limit, surface, cell, backward) }
}

proof fn sweep_follows_step(
  frame: Frame,
  limit: Slope,
  surface: [Int],
  row: Int,
  column: Int,
  step: Step,
) {
  require is_direction(step) and is_swept(frame, limit, surface, is_backward(step))
  require is_inside(frame, row, column) and is_inside(frame, row + step.south, column + step.east)

  claim level_at(frame, surface, row, column)
    <= level_at(frame, surface, row + step.south, column + step.east)
      + most_rise(frame, limit, step)
}

proof fn sweep_follows_leg(
  frame: Frame,
  limit: Slope,
  surface: [Int],
  row: Int,
  column: Int,
  along: Leg,
) {
  require along.count >= 0
    and is_direction(along.step)
    and is_swept(frame, limit, surface, is_backward(along.step))
  require is_inside(frame, row, column)
    and is_inside(frame, row + along.south(), column + along.east())
  decreases along.count

  claim level_at(frame, surface, row, column)
    <= level_at(frame, surface, row + along.south(), column + along.east())
      + along.rise(frame, limit)

  if along.count > 0 {
    step = along.step
    sweep_follows_step(frame, limit, surface, row, column, step)
    sweep_follows_leg(frame, limit, surface, row + step.south, column + step.east, Leg {
      step,
      count: along.count - 1,
    })
  }
}

spec fn are_swept(frame: Frame, limit: Slope, once: [Int], twice: [Int]) -> Bool {
  is_swept(frame, limit, once, true)
    and is_swept(frame, limit, twice, false)
    and every cell in 0..twice.size { twice[cell] <= once[cell] }
}

// Any leg that the second sweep follows has to come first.
proof fn sweeps_follow_path(
  frame: Frame,
  limit: Slope,
  once: [Int],
  twice: [Int],
  row: Int,
  column: Int,
  first: Leg,
  second: Leg,
  east: Int,
  south: Int,
) {
  require are_swept(frame, limit, once, twice) and is_path(first, second, east, south)
  require is_inside(frame, row, column) and is_inside(frame, row + south, column + east)
  require is_backward(second.step) or not is_backward(first.step)

  claim level_at(frame, twice, row, column)
    <= level_at(frame, once, row + south, column + east)
      + first.rise(frame, limit)
      + second.rise(frame, limit)

  (turn_row, turn_column) = (row + first.south(), column + first.east())
  if is_backward(first.step) {
    sweep_follows_leg(frame, limit, once, row, column, first)
  } else {
    sweep_follows_leg(frame, limit, twice, row, column, first)
  }

  if is_backward(second.step) {
    sweep_follows_leg(frame, limit, once, turn_row, turn_column, second)
  } else {
    sweep_follows_leg(frame, limit, twice, turn_row, turn_column, second)
  }
}

spec fn is_low_enough(ground: Grid, limit: Slope, cell: Size, level: Int) -> Bool {
  every other in 0..ground.heights.size { is_low_above(ground, limit, cell, level, other) }
}

spec fn is_low_above(ground: Grid, limit: Slope, cell: Size, level: Int, other: Size) -> Bool {
  frame = ground.frame
  (east, south) = (frame.column(other) - frame.column(cell), frame.row(other) - frame.row(cell))
  if ground.has_reading(other) {
    level <= ground.height(other) * scale + path_rise(frame, limit, east, south)
  }
}

proof fn sweeps_link_cells(
  ground: Grid,
  limit: Slope,
  once: [Int],
  twice: [Int],
  cell: Size,
  other: Size,
) {
  frame = ground.frame

  require are_swept(frame, limit, once, twice) and is_under(ground, once)
  require cell < twice.size and other < twice.size

  claim is_low_above(ground, limit, cell, twice[cell], other)

  (row, column) = (frame.row(cell), frame.column(cell))
  (east, south) = (frame.column(other) - column, frame.row(other) - row)
  (first, second) = legs(east, south)
  legs_make_a_path(east, south)
  if is_backward(second.step) {
    sweeps_follow_path(frame, limit, once, twice, row, column, first, second, east, south)
  } else {
    sweeps_follow_path(frame, limit, once, twice, row, column, second, first, east, south)
  }
}

proof fn two_sweeps_are_enough(ground: Grid, limit: Slope, once: [Int], twice: [Int]) {
  require are_swept(ground.frame, limit, once, twice) and is_under(ground, once)

  claim every cell in 0..twice.size { is_low_enough(ground, limit, cell, twice[cell]) }

  prove every cell in 0..twice.size {
    every other in 0..twice.size { is_low_above(ground, limit, cell, twice[cell], other) }
  } by {
    sweeps_link_cells(ground, limit, once, twice, cell, other)
  }
}

// Rounding a step's rise up adds less than a millionth of a centimeter for each cell of its length.
proof fn rounding_is_slight(frame: Frame, limit: Slope, along: Leg) {
  require is_direction(along.step) and along.count >= 0

  per_cell = scale * (frame.cell_size * limit.rise) + limit.run

  claim along.rise(frame, limit) * limit.run * scale <= along.count * length(along.step) * per_cell
}

proof fn path_is_within_margin(frame: Frame, limit: Slope, east: Int, south: Int, drop: Int) {
  require drop * scale < path_rise(frame, limit, east, south)

  per_cell = scale * (frame.cell_size * limit.rise) + limit.run

  claim not falls_at_least(drop, 1014 * per_cell, 1000 * scale * limit.run, east, south)

  if drop >= 0 {
    rounding_is_slight(frame, limit, legs(east, south).0)
    rounding_is_slight(frame, limit, legs(east, south).1)
    scaling_keeps_order(drop * scale, path_rise(frame, limit, east, south), limit.run)
    path_is_nearly_straight(east, south)
    shorter_line_falls_less(drop, per_cell, limit.run, path_length(east, south), east, south)
  }
}

proof fn shorter_line_falls_less(
  drop: Int,
  per_cell: Int,
  run: Int,
  path: Int,
  east: Int,
  south: Int,
) {
  require drop >= 0 and run > 0 and drop * run * scale * scale < path * per_cell
  require square(path) <= square(1_014_000) * (square(east) + square(south))

  claim not falls_at_least(drop, 1014 * per_cell, 1000 * scale * run, east, south)

  squares_keep_order(drop * run * scale * scale, path * per_cell)
  mul_monotonic(square(path), square(1_014_000) * (square(east) + square(south)), square(per_cell))
}

proof fn low_cut_is_enough(ground: Grid, limit: Slope, cell: Size, level: Int, depth: Int) {
  frame = ground.frame

  require is_low_enough(ground, limit, cell, level)
    and (ground.height(cell) - depth - 1) * scale < level

  claim is_cut_enough(ground, limit, cell, depth)

  prove every other in 0..ground.heights.size {
    if ground.has_reading(other) {
      not exceeds_margin(
        frame,
        limit,
        cell,
        other,
        ground.height(cell) - depth - 1 - ground.height(other),
      )
    }
  } by {
    (east, south) = (frame.column(other) - frame.column(cell), frame.row(other) - frame.row(cell))
    path_is_within_margin(
      frame,
      limit,
      east,
      south,
      ground.height(cell) - depth - 1 - ground.height(other),
    )
  }
}

pub proof fn deeper_cut_is_enough(
  ground: Grid,
  limit: Slope,
  cell: Size,
  other: Size,
  depth: Int,
  deeper: Int,
) {
  require is_cut_enough(ground, limit, cell, depth) and depth <= deeper
  require ground.has_reading(cell) and ground.has_reading(other)

  claim not exceeds_margin(
    ground.frame,
    limit,
    cell,
    other,
    ground.height(cell) - deeper - 1 - ground.height(other),
  )
}
