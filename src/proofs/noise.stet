// Why a fault that isn't listed is within the tolerance or the noise limits.
part of inspection

// No finding of this kind is listed, and those that are taken for noise have no real core.
spec fn lists_none(outcome: Outcome, kind: Kind) -> Bool {
  outcome.listed(kind).size == 0
    and every finding in outcome.noise { is_noise(finding, outcome.limits) }
}

proof fn unlisted_is_noise(outcome: Outcome, kind: Kind) {
  require lists_none(outcome, kind)

  claim outcome.found(kind) == outcome.taken_for_noise(kind)
  claim every finding in outcome.found(kind) {
    finding.kind == kind and is_noise(finding, outcome.limits)
  }
}

proof fn some_finding_has(found: [Finding], cell: Size) {
  claim (times_listed(found, cell) > 0) == any finding in found { finding.cells.has(cell) }
}

proof fn noise_is_shallow(
  finding: Finding,
  frame: Frame,
  limits: Limits,
  depths: Depths,
  cell: Size,
) {
  require is_noise(finding, limits) and finding.cells.has(cell)
  require has_cores(finding, frame, limits, depths)

  claim depths.of(cell) <= limits.tolerance_cm
    or not cores.is_too_deep(limits, finding.kind, depths.of(cell))
}

proof fn unlisted_area_is_shallow(outcome: Outcome, kind: Kind, depths: [Depth], cell: Size) {
  (frame, limits) = (outcome.frame, outcome.limits)

  require lists_none(outcome, kind) and cell < depths.size
  require lists_areas(outcome.found(kind), frame, depths, limits.tolerance_cm)
  require has_area_cores(outcome.found(kind), frame, limits, depths)

  claim depths[cell] <= outcome.allowance(kind, cell)
  claim if kind is :thin_cover {
    depths[cell] <= limits.tolerance_cm or depths[cell] < limits.min_cover_cm
  }

  unlisted_is_noise(outcome, kind)
  if depths[cell] > limits.tolerance_cm {
    prove times_listed(outcome.found(kind), cell) > 0
    some_finding_has(outcome.found(kind), cell)
    prove every finding in outcome.found(kind) {
      if finding.cells.has(cell) { not cores.is_too_deep(limits, kind, depths[cell]) }
    } by {
      if finding.cells.has(cell) {
        noise_is_shallow(finding, frame, limits, :by_cell(depths), cell)
      }
    }
  }
}

proof fn unlisted_water_is_shallow(outcome: Outcome, kind: Kind, ground: Grid, cell: Size) {
  require lists_none(outcome, kind)
  require has_water_cores(outcome.found(kind), ground, outcome.limits)

  claim every finding in outcome.found(kind) {
    if finding.cells.has(cell) {
      finding.water_level() <= ground.height(cell) + outcome.allowance(kind, cell)
    }
  } by {
    unlisted_is_noise(outcome, kind)
    if finding.cells.has(cell) {
      prove times_listed(outcome.found(kind), cell) > 0
      noise_is_shallow(
        finding,
        ground.frame,
        outcome.limits,
        :under_water(ground, finding.water_level()),
        cell,
      )
    }
  }
}

proof fn unlisted_hollow_is_shallow(
  outcome: Outcome,
  ground: Grid,
  pools: [water.Hollow],
  cell: Size,
) {
  level = ground.height(cell) + outcome.allowance(:hollow, cell)

  require lists_none(outcome, :hollow) and water.are_all_hollows(ground, pools)
  require ground.has_reading(cell) and outcome.footprint.get(cell) == true
  require lists_hollows(
    outcome.found(:hollow),
    pools,
    outcome.footprint,
    outcome.limits.tolerance_cm,
  )
  require has_water_cores(outcome.found(:hollow), ground, outcome.limits)

  claim water.can_leave(ground, cell, level)

  unlisted_water_is_shallow(outcome, :hollow, ground, cell)
  prove every hollow in pools {
    if hollow.cells.has(cell) { hollow.spill.level <= level }
  }

  water.shallow_water_leaves(ground, pools, cell, outcome.allowance(:hollow, cell))
}

proof fn unlisted_possible_is_shallow(
  outcome: Outcome,
  ground: Grid,
  held: [PossibleHollow],
  cell: Size,
) {
  require lists_none(outcome, :possible_hollow) and outcome.footprint.get(cell) == true
  require every hollow in held {
    areas.is_exact(
      ground.frame,
      hollow.cells,
      hollow.measurement,
      each => hollow.level - ground.height(each),
    )
  }

  require lists_possible(
    outcome.found(:possible_hollow),
    held,
    outcome.footprint,
    outcome.limits.tolerance_cm,
  )
  require has_water_cores(outcome.found(:possible_hollow), ground, outcome.limits)

  claim every hollow in held {
    if hollow.cells.has(cell) {
      hollow.level <= ground.height(cell) + outcome.allowance(:possible_hollow, cell)
    }
  }

  unlisted_water_is_shallow(outcome, :possible_hollow, ground, cell)
}
