// Why a pool spills at the first cell around it to have drained.
part of water

spec fn is_in_or_beside(frame: Frame, pool: [Size], cell: Size) -> Bool {
  cell < frame.cell_count()
    and (pool.has(cell) or any member in pool { frame.are_touching(member, cell) })
}

spec fn precedes_neighbors(frame: Frame, turns: [Size], first: Size, cell: Size) -> Bool {
  first < turns.size and every other in 0..turns.size {
    if frame.are_touching(cell, other) { turns[first] <= turns[other] }
  }
}

// A pool is in one piece, so if it has both gaps and surveyed cells, they meet somewhere.
proof fn gaps_meet_ground(ground: Grid, pool: [Size], count: Int) {
  require areas.is_one_piece(ground.frame, pool) and 0 <= count <= pool.size
  require every cell in pool {
    cell < ground.heights.size and not (ground.has_reading(cell) and touches_gap(ground, cell))
  }

  decreases count

  claim every i in 0..count { ground.has_reading(pool[i]) == ground.has_reading(pool[0]) }

  if count > 1 { gaps_meet_ground(ground, pool, count - 1) }
}

proof fn covered_gap_is_touched(
  ground: Grid,
  levels: [Int],
  submerged: [Bool],
  pool: [Size],
  cells: [Size],
) {
  require is_pool(ground, levels, submerged, pool)
  require cells == pool.filter(cell => ground.has_reading(cell)) and cells.size > 0

  claim (cells.size < pool.size) == any cell in cells { touches_gap(ground, cell) }

  if any cell in cells { touches_gap(ground, cell) } {
    prove every cell in cells {
      if touches_gap(ground, cell) {
        any gap in pool { not ground.has_reading(gap) }
      }
    } by {
      pool_has_shore(ground, levels, submerged, pool, cell)
    }
  } else {
    gaps_meet_ground(ground, pool, pool.size)
  }
}

proof fn first_to_drain_is_the_spill(
  ground: Grid,
  drained: Drained,
  submerged: [Bool],
  pool: [Size],
  hollow: Hollow,
  spill: Spill,
) {
  (frame, levels, turns, level) = (ground.frame, drained.levels, drained.turns, hollow.level)

  require is_in_order(ground, drained) and is_pool(ground, levels, submerged, pool)
  require hollow.cells == pool.filter(cell => ground.has_reading(cell)) and hollow.cells.size > 0
  require spill.covers_gap == (hollow.cells.size < pool.size)
  require hollow.spill == spill and is_in_or_beside(frame, pool, spill.cell)
  require every cell in pool {
    levels[cell] == level and precedes_neighbors(frame, turns, spill.cell, cell)
  }

  claim spills_at_rim(ground, hollow)

  // Each cell of the pool drained through a neighbor, so the spill point drained before them all.
  prove every cell in pool { not frame.is_edge(cell) and turns[spill.cell] < turns[cell] }
  prove not pool.has(spill.cell) and not submerged[spill.cell]
  prove every cell in pool {
    if frame.are_touching(cell, spill.cell) { levels[spill.cell] == level }
  } by {
    water_runs_between(ground, levels, cell, spill.cell)
  }

  covered_gap_is_touched(ground, levels, submerged, pool, hollow.cells)

  route = Route { cells: way_down(frame, turns, spill.cell) }
  prove leads_out(ground, route.cells, spill.cell, level)
  prove every cell in route.cells { not hollow.cells.has(cell) }
}

// Gathers what `hollows` knows of one pool.
proof fn pool_is_a_hollow(
  ground: Grid,
  drained: Drained,
  submerged: [Bool],
  depths: [Depth],
  pool: [Size],
  hollow: Hollow,
  spill: Spill,
) {
  (frame, levels, cells, level) = (ground.frame, drained.levels, hollow.cells, hollow.level)

  require is_in_order(ground, drained) and is_pool(ground, levels, submerged, pool)
  require depths.size == levels.size and every cell, depth in depths {
    depth == if ground.has_reading(cell) { levels[cell] - ground.height(cell) } else { 0 }
  }

  require cells == pool.filter(cell => depths[cell] > 0) and cells.size > 0
  require areas.is_exact(frame, cells, hollow.measurement, cell => depths[cell])
  require level == levels[cells[0]] and spill.covers_gap == (cells.size < pool.size)
  require hollow.spill == spill and is_in_or_beside(frame, pool, spill.cell)
  require every cell in pool { precedes_neighbors(frame, drained.turns, spill.cell, cell) }

  claim is_full(ground, hollow) and spills_at_rim(ground, hollow)

  filter_same(pool, cell => depths[cell] > 0, cell => ground.has_reading(cell))
  pool_is_level(ground, levels, submerged, pool, pool.size)
  prove every cell in cells {
    pool.has(cell) and ground.has_reading(cell) and depths[cell] == level - ground.height(cell)
  }

  prove every cell in cells { fills_to(ground, cell, level) } by {
    resting_water_is_trapped(ground, levels, cell, depths[cell])
    water_leaves_at_its_level(ground, drained, cell)
  }

  prove every cell in cells { has_shore(ground, cells, level, cell) } by {
    pool_has_shore(ground, levels, submerged, pool, cell)
  }

  first_to_drain_is_the_spill(ground, drained, submerged, pool, hollow, spill)
}
