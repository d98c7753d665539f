// Why `drain` leaves no level too low: cells drain from the lowest level up, each through an
// earlier one, so following the turns backward leads off the grid without rising.
part of water

spec fn is_in_order(ground: Grid, drained: Drained) -> Bool {
  (levels, turns) = (drained.levels, drained.turns)
  levels.size == ground.heights.size
    and turns.size == levels.size
    and every cell in 0..levels.size { floor(ground.heights[cell]) <= levels[cell] }
    and every a in 0..levels.size {
      every b in 0..levels.size {
        if turns[a] <= turns[b] { levels[a] <= levels[b] }
      }
    }
    and every cell in 0..levels.size { has_earlier_neighbor(ground.frame, turns, cell) }
}

spec fn has_earlier_neighbor(frame: Frame, turns: [Size], cell: Size) -> Bool {
  cell < turns.size
    and (frame.is_edge(cell) or any other in 0..turns.size {
      frame.are_touching(cell, other) and turns[other] < turns[cell]
    })
}

spec fn times_pending(pending: [Pending], cell: Int) -> Int {
  pending.count(item => item.cell == cell)
}

// In these four, `tide` is the level of the last cell to have had its turn.
spec fn is_queue(pending: [Pending], levels: [Int], is_done: [Bool], tide: Int) -> Bool {
  is_done.size == levels.size
    and every item in pending {
      item.cell < levels.size and tide <= item.level and item.level == levels[item.cell]
    }
    and every cell in 0..levels.size {
      times_pending(pending, cell) == Int(levels[cell] < above_all_ground and not is_done[cell])
    }
}

spec fn is_lowered_once(ground: Grid, levels: [Int], is_done: [Bool], tide: Int) -> Bool {
  levels.size == ground.heights.size
    and is_done.size == levels.size
    and every cell in 0..levels.size {
      bed = floor(ground.heights[cell])
      if levels[cell] == above_all_ground {
        not is_done[cell]
      } else {
        bed <= levels[cell] <= max(bed, tide)
      }
    }
}

spec fn has_turns(levels: [Int], turns: [Size], is_done: [Bool], tide: Int, turn: Int) -> Bool {
  turns.size == levels.size
    and is_done.size == levels.size
    and every cell in 0..levels.size {
      if is_done[cell] { levels[cell] <= tide and turns[cell] < turn }
    }
    and every a in 0..levels.size {
      every b in 0..levels.size {
        if is_done[a] and is_done[b] and turns[a] <= turns[b] { levels[a] <= levels[b] }
      }
    }
}

spec fn has_outlets(frame: Frame, levels: [Int], turns: [Size], is_done: [Bool]) -> Bool {
  turns.size == levels.size and is_done.size == levels.size and every cell in 0..levels.size {
    levels[cell] == above_all_ground or frame.is_edge(cell) or any other in 0..levels.size {
      frame.are_touching(cell, other)
        and is_done[other]
        and (not is_done[cell] or turns[other] < turns[cell])
    }
  }
}

proof fn no_cell_stays_flooded(ground: Grid, levels: [Int], cell: Size) {
  require is_at_rest(ground, levels) and cell < levels.size
  decreases cell

  claim levels[cell] <= max_height

  if not ground.frame.is_edge(cell) { no_cell_stays_flooded(ground, levels, cell - 1) }
}

// A way out over cells that drained ever earlier.
spec fn way_down(frame: Frame, turns: [Size], cell: Size) -> [Size] {
  require turns.size == frame.cell_count() and cell < turns.size
  require every each in 0..turns.size { has_earlier_neighbor(frame, turns, each) }
  decreases turns[cell]

  claim is_way_out(frame, result) and result[0] == cell
  claim every each in result { each < turns.size and turns[each] <= turns[cell] }

  if frame.is_edge(cell) { return [cell] }
  next = range_list(0, turns.size)
      .first_where(other => frame.are_touching(cell, other) and turns[other] < turns[cell])
    else return [cell]
  [cell] + way_down(frame, turns, next)
}

proof fn water_leaves_at_its_level(ground: Grid, drained: Drained, cell: Size) {
  require is_in_order(ground, drained) and cell < ground.heights.size

  claim can_leave(ground, cell, drained.levels[cell])

  route = Route { cells: way_down(ground.frame, drained.turns, cell) }
  prove leads_out(ground, route.cells, cell, drained.levels[cell])
}

spec fn is_pool(ground: Grid, levels: [Int], submerged: [Bool], pool: [Size]) -> Bool {
  is_at_rest(ground, levels)
    and submerged.size == levels.size
    and every cell in 0..levels.size {
      submerged[cell] == (levels[cell] > floor(ground.heights[cell]))
    }
    and areas.is_marked_piece(ground.frame, pool, submerged)
    and areas.is_whole(ground.frame, pool, submerged)
}

proof fn water_runs_between(ground: Grid, levels: [Int], a: Size, b: Size) {
  require is_at_rest(ground, levels)
    and a < levels.size
    and b < levels.size
    and ground.frame.are_touching(a, b)

  claim levels[a] <= max(floor(ground.heights[a]), levels[b])
  claim levels[b] <= max(floor(ground.heights[b]), levels[a])

  grid.touching_is_complete(ground.frame, b, a)
}

proof fn pool_is_level(ground: Grid, levels: [Int], submerged: [Bool], pool: [Size], count: Int) {
  require is_pool(ground, levels, submerged, pool) and 0 <= count <= pool.size
  decreases count

  claim every i in 0..count { levels[pool[i]] == levels[pool[0]] }

  if count > 1 {
    pool_is_level(ground, levels, submerged, pool, count - 1)
    prove every j in 0..count - 1 {
      if ground.frame.are_touching(pool[j], pool[count - 1]) {
        levels[pool[count - 1]] == levels[pool[j]]
      }
    } by {
      water_runs_between(ground, levels, pool[j], pool[count - 1])
    }
  }
}

proof fn pool_has_shore(ground: Grid, levels: [Int], submerged: [Bool], pool: [Size], cell: Size) {
  require is_pool(ground, levels, submerged, pool) and pool.has(cell)

  claim every other in 0..levels.size {
    if ground.frame.are_touching(cell, other) {
      pool.has(other) or floor(ground.heights[other]) >= levels[cell]
    }
  } by {
    water_runs_between(ground, levels, cell, other)
  }
}

pub proof fn shallow_water_leaves(ground: Grid, found: [Hollow], cell: Size, rise: Depth) {
  require every hollow in found {
    is_full(ground, hollow)
      and if hollow.cells.has(cell) { hollow.level <= ground.height(cell) + rise }
  }

  require if appearances(found, cell) == 0 { can_leave(ground, cell, ground.height(cell)) }

  claim can_leave(ground, cell, ground.height(cell) + rise)
}
