// Why splitting a finding's deep cells, and dropping the noise, leaves just its real cores.
part of cores

spec fn lists_all(
  found: [Core],
  frame: Frame,
  limits: Limits,
  cells: [Size],
  depths: Depths,
) -> Bool {
  every core in found { is_core(frame, limits, cells, depths, core) } and every cell in cells {
    appearances(found, cell) == Int(depths.of(cell) > limits.tolerance_cm)
  }
}

proof fn pieces_are_cores(
  found: [Core],
  pieces: [List<Size>],
  deep: [Size],
  frame: Frame,
  limits: Limits,
  cells: [Size],
  depths: Depths,
) {
  require every cell: Size {
    deep.has(cell) == (cells.has(cell) and depths.of(cell) > limits.tolerance_cm)
  }

  require every cell: Size { appearances(pieces, cell) == Int(deep.has(cell)) }
  require every piece in pieces { areas.is_piece_of(frame, piece, deep) }
  require found.size == pieces.size and every i, core in found {
    core.cells == pieces[i]
      and areas.is_exact(frame, core.cells, core.measurement, cell => depths.of(cell))
  }

  claim lists_all(found, frame, limits, cells, depths)

  prove every core in found {
    every cell in core.cells { core.cells.count(each => each == cell) == 1 }
  }
}

proof fn real_cores_are_kept(
  found: [Core],
  all: [Core],
  frame: Frame,
  limits: Limits,
  kind: Kind,
  cells: [Size],
  depths: Depths,
) {
  require limits.max_noise_area_m2 is not none and lists_all(all, frame, limits, cells, depths)
  require is_permutation(found, all.filter(core => not core.is_noise(frame, limits, kind)))

  claim lists_real(found, frame, limits, kind, cells, depths)

  prove every core in all {
    core.is_noise(frame, limits, kind) == not is_real(frame, limits, kind, depths, core.cells)
  }

  prove every core in found {
    all.has(core) and is_real(frame, limits, kind, depths, core.cells)
  }

  prove every core in all {
    found.has(core) or not is_real(frame, limits, kind, depths, core.cells)
  }

  prove every cell in cells { appearances(found, cell) <= appearances(all, cell) }
  prove every cell in cells {
    if depths.of(cell) > limits.tolerance_cm {
      any core in all { core.cells.has(cell) }
    }
  }
}

// A deep group that's over the noise limits lies in a real core, which is at least as large and
// deep.
pub proof fn real_group_is_in_a_core(
  found: [Core],
  frame: Frame,
  limits: Limits,
  kind: Kind,
  cells: [Size],
  depths: Depths,
  group: [Size],
) {
  require limits.max_noise_area_m2 is not none
    and lists_real(found, frame, limits, kind, cells, depths)
  require is_deep_group(frame, limits, cells, depths, group)
    and is_real(frame, limits, kind, depths, group)

  claim any core in found {
    every cell in group { core.cells.has(cell) }
  }

  prove every core: Core {
    if core.cells.has(group[0]) and is_core(frame, limits, cells, depths, core) {
      is_real(frame, limits, kind, depths, core.cells)
        and every cell in group { core.cells.has(cell) }
    }
  } by {
    core_holds_group(core, frame, limits, kind, cells, depths, group)
  }
}

proof fn core_holds_group(
  core: Core,
  frame: Frame,
  limits: Limits,
  kind: Kind,
  cells: [Size],
  depths: Depths,
  group: [Size],
) {
  require is_deep_group(frame, limits, cells, depths, group)
    and is_real(frame, limits, kind, depths, group)
  require core.cells.has(group[0]) and is_core(frame, limits, cells, depths, core)

  claim every cell in group { core.cells.has(cell) }
  claim is_real(frame, limits, kind, depths, core.cells)

  areas.piece_is_on_one_side(frame, group, core.cells, group.size)
  pigeonhole(group, cell => cell, core.cells)
}
