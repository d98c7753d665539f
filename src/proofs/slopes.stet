// Why no cut is deeper than the limit calls for: each height of the regraded surface is reached
// from some surveyed cell by steps that climb at the limit, and no path is shorter than a line.
part of slopes

const highest = max_height * scale

// The rise is at least what the limit allows over the move, or is too large ever to matter.
spec fn is_ample(frame: Frame, limit: Slope, east: Int, south: Int, rise: Int) -> Bool {
  rise >= 2 * highest
    or falls_at_least(rise, scale * (frame.cell_size * limit.rise), limit.run, east, south)
}

spec fn is_supported(ground: Grid, limit: Slope, surface: [Int]) -> Bool {
  surface.size == ground.heights.size
    and every cell in 0..surface.size { is_supported_at(ground, limit, cell, surface[cell]) }
}

spec fn is_supported_at(ground: Grid, limit: Slope, cell: Size, level: Int) -> Bool {
  -highest <= level <= highest
    and (level == highest
      or any foot in 0..ground.heights.size { rests_on(ground, limit, cell, level, foot) })
}

// The level is at least as high as the limit allows above the ground at `foot`.
spec fn rests_on(ground: Grid, limit: Slope, cell: Size, level: Int, foot: Size) -> Bool {
  frame = ground.frame
  (east, south) = (frame.column(foot) - frame.column(cell), frame.row(foot) - frame.row(cell))
  ground.has_reading(foot)
    and falls_at_least(
      level - ground.height(foot) * scale,
      scale * (frame.cell_size * limit.rise),
      limit.run,
      east,
      south,
    )
}

// The level is the cell's own, or a lower one that one of the allowances gives.
spec fn is_lowered(
  frame: Frame,
  surface: [Int],
  cell: Size,
  toward: [Allowance],
  level: Int,
) -> Bool {
  require cell < surface.size and surface.size == frame.cell_count()

  level == surface[cell]
    or (level < surface[cell] and any allowance in toward {
      frame.neighbor(cell, allowance.step) is some(other)
        and level == surface[other] + allowance.rise
    })
}

proof fn lowering_keeps_support(
  ground: Grid,
  limit: Slope,
  surface: [Int],
  cell: Size,
  toward: [Allowance],
  level: Int,
) {
  frame = ground.frame

  require is_supported(ground, limit, surface) and cell < surface.size
  require every allowance in toward {
    is_ample(ground.frame, limit, allowance.step.east, allowance.step.south, allowance.rise)
  }

  require is_lowered(ground.frame, surface, cell, toward, level)

  claim is_supported_at(ground, limit, cell, level)

  prove every allowance in toward {
    if frame.neighbor(cell, allowance.step) is some(other)
        and level == surface[other] + allowance.rise
        and level < highest {
      is_supported_at(ground, limit, cell, level)
    }
  } by {
    if frame.neighbor(cell, allowance.step) is some(other) {
      step_keeps_support(ground, limit, cell, other, surface[other], allowance.rise)
    }
  }
}

proof fn step_keeps_support(
  ground: Grid,
  limit: Slope,
  cell: Size,
  other: Size,
  level: Int,
  rise: Int,
) {
  frame = ground.frame
  (east, south) = (frame.column(other) - frame.column(cell), frame.row(other) - frame.row(cell))

  require is_supported_at(ground, limit, other, level) and level + rise < highest
  require is_ample(frame, limit, east, south, rise)

  claim is_supported_at(ground, limit, cell, level + rise)

  prove every foot in 0..ground.heights.size {
    if rests_on(ground, limit, other, level, foot) {
      rests_on(ground, limit, cell, level + rise, foot)
    }
  } by {
    drops_add_up(
      rise,
      level - ground.height(foot) * scale,
      scale * (frame.cell_size * limit.rise),
      limit.run,
      east,
      south,
      frame.column(foot) - frame.column(other),
      frame.row(foot) - frame.row(other),
    )
  }
}

proof fn supported_cut_is_needed(ground: Grid, limit: Slope, cell: Size, level: Int, depth: Int) {
  frame = ground.frame

  require ground.has_reading(cell) and is_supported_at(ground, limit, cell, level)
  require depth > 0 and level <= (ground.height(cell) - depth) * scale

  claim is_cut_needed(ground, limit, cell, depth)

  prove every foot in 0..ground.heights.size {
    if rests_on(ground, limit, cell, level, foot) {
      reaches_limit(frame, limit, cell, foot, ground.height(cell) - depth - ground.height(foot))
    }
  } by {
    larger_drop_falls_too(
      level - ground.height(foot) * scale,
      (ground.height(cell) - depth - ground.height(foot)) * scale,
      scale * (frame.cell_size * limit.rise),
      limit.run,
      frame.column(foot) - frame.column(cell),
      frame.row(foot) - frame.row(cell),
    )
  }
}

proof fn rounding_up_is_ample(
  per_cell: Int,
  run: Int,
  east: Int,
  south: Int,
  cells: Int,
  rise: Int,
) {
  require per_cell > 0 and run > 0 and cells >= 0
  require square(cells) >= (square(east) + square(south)) * scale * scale
  require rise * run >= cells * per_cell

  claim falls_at_least(rise, scale * per_cell, run, east, south)

  squares_keep_order(cells * per_cell, rise * run)
}

proof fn larger_drop_falls_too(drop: Int, larger: Int, rise: Int, run: Int, east: Int, south: Int) {
  require falls_at_least(drop, rise, run, east, south) and drop <= larger and run > 0

  claim falls_at_least(larger, rise, run, east, south)
}

// The triangle inequality.
proof fn drops_add_up(
  a: Int,
  b: Int,
  rise: Int,
  run: Int,
  a_east: Int,
  a_south: Int,
  b_east: Int,
  b_south: Int,
) {
  require run > 0
  require falls_at_least(a, rise, run, a_east, a_south)
    and falls_at_least(b, rise, run, b_east, b_south)

  claim falls_at_least(a + b, rise, run, a_east + b_east, a_south + b_south)

  (p, q, r, s) = (rise * a_east, rise * a_south, rise * b_east, rise * b_south)
  dot_product_is_bounded(p, q, r, s, a * run, b * run)
}

// The Cauchy-Schwarz inequality, for vectors whose lengths are at most `a` and `b`.
proof fn dot_product_is_bounded(p: Int, q: Int, r: Int, s: Int, a: Int, b: Int) {
  require a >= 0 and b >= 0
  require square(p) + square(q) <= square(a) and square(r) + square(s) <= square(b)

  claim p * r + q * s <= a * b

  cauchy_schwarz(p, q, r, s)
  product_grows(square(p) + square(q), square(r) + square(s), square(a), square(b))
  if p * r + q * s > a * b { squares_keep_order(a * b, p * r + q * s) }
}

proof fn cauchy_schwarz(p: Int, q: Int, r: Int, s: Int) {
  claim square(p * r + q * s) <= (square(p) + square(q)) * (square(r) + square(s))

  square_is_nonnegative(p * s - q * r)
}

proof fn square_is_nonnegative(n: Int) { claim square(n) >= 0 }

proof fn squares_keep_order(a: Int, b: Int) {
  require 0 <= a <= b

  claim square(a) <= square(b)
  claim if a < b { square(a) < square(b) }
}

spec fn excess(ground: Grid, surface: [Int], cell: Size) -> Int {
  require cell < surface.size

  (ground.height(cell) * scale - surface[cell]) / scale
}

pub proof fn cut_shows_steep_ground(ground: Grid, limit: Slope, cell: Size, depth: Int) {
  require depth > 0 and is_cut_needed(ground, limit, cell, depth)

  claim is_cut_needed(ground, limit, cell, 1)
}
