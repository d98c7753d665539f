// Why comparing two depths of water tells whether closing the patches has raised it.
part of patches

proof fn patch_is_supposed(ground: Grid, cells: [Size], height: Height?) {
  require stands_at(ground, cells, height)

  claim every cell in cells { is_supposed(ground, cell, height) }
}

spec fn has_depths(ground: Grid, hollows: [Hollow], depths: [Depth]) -> Bool {
  depths.size == ground.heights.size and every cell in 0..depths.size {
    if ground.has_reading(cell) {
      (depths[cell] == 0 and appearances(hollows, cell) == 0) or any hollow in hollows {
        hollow.cells.has(cell) and depths[cell] == hollow.level - ground.height(cell)
      }
    }
  }
}

// Water has to rise by just this much to leave the cell.
spec fn is_rise(surface: Grid, cell: Size, rise: Int) -> Bool {
  water.can_leave(surface, cell, surface.height(cell) + rise)
    and (rise == 0 or water.is_trapped(surface, cell, rise))
}

spec fn are_rises(ground: Grid, surface: Grid, depths: [Depth]) -> Bool {
  depths.size == ground.heights.size and every cell in 0..depths.size {
    if ground.has_reading(cell) { is_rise(surface, cell, depths[cell]) }
  }
}

proof fn depths_are_rises(ground: Grid, surface: Grid, hollows: [Hollow], depths: [Depth]) {
  require keeps_readings(ground, surface) and water.are_all_hollows(surface, hollows)
  require has_depths(ground, hollows, depths)

  claim are_rises(ground, surface, depths)
}

proof fn leaves_from_its_rise_on(surface: Grid, cell: Size, rise: Depth, level: Int) {
  require is_rise(surface, cell, rise) and level >= surface.height(cell)

  claim water.can_leave(surface, cell, level) == (level >= surface.height(cell) + rise)
}

proof fn no_deeper_is_no_more(ground: Grid, closed: Grid, cell: Size, before: Depth, after: Depth) {
  require keeps_readings(ground, closed) and ground.has_reading(cell)
  require is_rise(ground, cell, before) and is_rise(closed, cell, after) and after <= before

  claim holds_no_more(ground, closed, cell)
}

proof fn higher_water_is_possible(
  ground: Grid,
  closed: Grid,
  before: [Depth],
  after: [Depth],
  hollow: Hollow,
  possible: Hollow,
) {
  (cells, level) = (possible.cells, possible.level)

  require keeps_readings(ground, closed) and water.is_full(closed, hollow)
  require are_rises(ground, ground, before) and are_rises(ground, closed, after)
  require level == hollow.level and possible.spill is none
  require every cell in cells { hollow.cells.has(cell) and ground.has_reading(cell) }
  require every cell in hollow.cells {
    if ground.has_reading(cell) { cells.has(cell) }
  }

  require any cell in cells { after[cell] > before[cell] }
  require areas.is_exact(ground.frame, cells, possible.measurement, cell => after[cell])

  claim is_possible(ground, closed, possible)

  prove every cell in cells { water.fills_to(closed, cell, level) }
  prove every cell in cells { after[cell] == level - ground.height(cell) } by {
    leaves_from_its_rise_on(closed, cell, after[cell], level - 1)
  }

  prove every cell in cells { water.has_shore(ground, cells, level, cell) } by {
    prove water.has_shore(closed, hollow.cells, level, cell)
  }
}

pub proof fn shallow_water_leaves(
  ground: Grid,
  closed: Grid,
  found: [Hollow],
  cell: Size,
  rise: Depth,
) {
  level = ground.height(cell) + rise

  require every hollow in found {
    is_possible(ground, closed, hollow) and if hollow.cells.has(cell) { hollow.level <= level }
  }

  require if appearances(found, cell) == 0 { holds_no_more(ground, closed, cell) }
  require water.can_leave(ground, cell, level)

  claim water.can_leave(closed, cell, level)

  prove every hollow in found {
    if hollow.cells.has(cell) { water.can_leave(closed, cell, level) }
  } by {
    water.leaves_at_a_higher_level(closed, cell, hollow.level, level)
  }
}
