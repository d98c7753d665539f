// Why a fault that isn't listed is within the tolerance or the noise limits.
part of inspection

// No finding of this kind is listed, and those that are taken for noise have no real core.
spec fn lists_none(outcome: Outcome, kind: Kind) -> Bool {
  outcome.listed(kind).size == 0
    and every finding in outcome.noise { is_noise(finding, outcome.limits) }
}

proof fn unlisted_is_noise(outcome: Outcome, kind: Kind) {
  require lists_none(outcome, kind)

  claim outcome.found(kind) == outcome.taken_for_noise(kind)
  claim every finding in outcome.found(kind) {
    finding.kind == kind and is_noise(finding, outcome.limits)
  }
}

proof fn some_finding_has(found: [Finding], cell: Size) {
  claim (appearances(found, cell) > 0) == any finding in found { finding.cells.has(cell) }
}

proof fn noise_is_shallow(
  finding: Finding,
  frame: Frame,
  limits: Limits,
  depths: Depths,
  cell: Size,
) {
  require is_noise(finding, limits) and finding.cells.has(cell)
  require has_cores(finding, frame, limits, depths)

  claim depths.of(cell) <= limits.tolerance_cm
    or not cores.is_too_deep(limits, finding.kind, depths.of(cell))
}

proof fn unlisted_area_is_shallow(outcome: Outcome, kind: Kind, depths: [Depth], cell: Size) {
  (frame, limits) = (outcome.frame, outcome.limits)

  require lists_none(outcome, kind) and cell < depths.size
  require outcome.finds_areas(kind, depths)

  claim depths[cell] <= outcome.allowance(kind, cell)
  claim if kind is :thin_cover {
    depths[cell] <= limits.tolerance_cm or depths[cell] < limits.min_cover_cm
  }

  if depths[cell] > limits.tolerance_cm {
    some_finding_has(outcome.found(kind), cell)
    prove every finding in outcome.found(kind) {
      if finding.cells.has(cell) { not cores.is_too_deep(limits, kind, depths[cell]) }
    } by {
      if finding.cells.has(cell) {
        noise_is_shallow(finding, frame, limits, :by_cell(depths), cell)
      }
    }
  }
}

proof fn unlisted_hollow_is_shallow(
  outcome: Outcome,
  kind: Kind,
  ground: Grid,
  pools: [Hollow],
  cell: Size,
) {
  (found, limits) = (outcome.found(kind), outcome.limits)
  highest = ground.height(cell) + outcome.allowance(kind, cell)

  require lists_none(outcome, kind) and every hollow in pools { water.is_sheet(ground, hollow) }
  require outcome.finds_hollows(kind, ground, pools) and outcome.footprint.get(cell) == true

  claim every hollow in pools {
    if hollow.cells.has(cell) { hollow.level <= highest }
  }

  prove every finding in found {
    if finding.cells.has(cell) { finding.water_level() <= highest }
  } by {
    unlisted_is_noise(outcome, kind)
    if finding.cells.has(cell) {
      noise_is_shallow(
        finding,
        ground.frame,
        limits,
        :under_water(ground, finding.water_level()),
        cell,
      )
    }
  }
}

proof fn unlisted_area_is_small(
  outcome: Outcome,
  kind: Kind,
  ground: Grid,
  depths: [Depth],
  cells: [Size],
) {
  (frame, limits) = (outcome.frame, outcome.limits)

  require lists_none(outcome, kind) and ground.frame == frame and depths.size == ground.heights.size
  require outcome.finds_areas(kind, depths)
  require is_stretch(ground, cells) and cores.is_too_large(frame, limits, cells)

  claim any cell in cells { depths[cell] <= limits.tolerance_cm }

  unlisted_is_noise(outcome, kind)
  if every cell in cells { depths[cell] > limits.tolerance_cm } {
    some_finding_has(outcome.found(kind), cells[0])
    prove every finding in outcome.found(kind) { not finding.cells.has(cells[0]) } by {
      if finding.cells.has(cells[0]) {
        large_area_has_a_core(finding, ground, limits, depths, cells)
      }
    }
  }
}

proof fn large_area_has_a_core(
  finding: Finding,
  ground: Grid,
  limits: Limits,
  depths: [Depth],
  cells: [Size],
) {
  frame = ground.frame

  require findings.is_area(finding, frame, depths)
    and has_cores(finding, frame, limits, :by_cell(depths))
  require is_stretch(ground, cells) and cores.is_too_large(frame, limits, cells)
  require depths.size == ground.heights.size
    and every cell in cells { depths[cell] > limits.tolerance_cm }
  require finding.cells.has(cells[0])

  claim finding.cores.size > 0

  areas.piece_is_on_one_side(frame, cells, finding.cells, cells.size)
  cores.real_group_is_in_a_core(
    finding.cores,
    frame,
    limits,
    finding.kind,
    finding.cells,
    :by_cell(depths),
    cells,
  )
}

proof fn real_pond_has_a_core(
  finding: Finding,
  ground: Grid,
  limits: Limits,
  cells: [Size],
  level: Height,
  cell: Size,
) {
  (frame, top) = (ground.frame, finding.water_level())

  require has_cores(finding, frame, limits, :under_water(ground, top))
  require every each in finding.cells { water.has_shore(ground, finding.cells, top, each) }
  require is_real_pond(ground, limits, cells, level) and level <= top
  require cells.has(cell) and finding.cells.has(cell)

  claim finding.cores.size > 0

  areas.piece_is_on_one_side(frame, cells, finding.cells, cells.size)
  cores.real_group_is_in_a_core(
    finding.cores,
    frame,
    limits,
    finding.kind,
    finding.cells,
    :under_water(ground, top),
    cells,
  )
}

proof fn real_pond_is_over_unlisted_hollows(
  outcome: Outcome,
  kind: Kind,
  ground: Grid,
  pools: [Hollow],
  cells: [Size],
  level: Height,
  cell: Size,
) {
  (found, limits) = (outcome.found(kind), outcome.limits)

  require lists_none(outcome, kind) and every hollow in pools { water.is_sheet(ground, hollow) }
  require outcome.finds_hollows(kind, ground, pools) and is_real_pond(ground, limits, cells, level)
  require cells.has(cell) and outcome.footprint.get(cell) == true

  claim every hollow in pools {
    if hollow.cells.has(cell) { hollow.level < level }
  }

  unlisted_is_noise(outcome, kind)
  prove every finding in found {
    if finding.cells.has(cell) { finding.water_level() < level }
  } by {
    if finding.water_level() >= level {
      real_pond_has_a_core(finding, ground, limits, cells, level, cell)
    }
  }
}
