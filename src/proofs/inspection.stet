// Why joining the checks' findings, applying the tolerance and sorting loses nothing that counts.
part of inspection

spec fn with_kind(found: [Finding], kind: Kind) -> [Finding] {
  found.filter(finding => finding.kind == kind)
}

spec fn are_all(found: [Finding], kind: Kind) -> Bool {
  every finding in found { finding.kind == kind }
}

proof fn kind_is_kept(found: [Finding], kind: Kind, wanted: Kind) {
  require are_all(found, kind)

  claim with_kind(found, wanted) == if wanted == kind { found } else { [] }
}

proof fn kinds_stay_apart(
  set_aside: [Finding],
  overfilled: [Finding],
  steep: [Finding],
  thin: [Finding],
  pooled: [Finding],
  possible: [Finding],
  unsurveyed: [Finding],
) {
  require are_all(set_aside, :spike)
    and are_all(overfilled, :overfill)
    and are_all(steep, :steep_face)
  require are_all(thin, :thin_cover)
    and are_all(pooled, :hollow)
    and are_all(unsurveyed, :unsurveyed)
  require are_all(possible, :possible_hollow)

  all = set_aside + overfilled + steep + thin + pooled + possible + unsurveyed

  claim every kind: Kind {
    with_kind(all, kind) == match kind {
      :spike => set_aside
      :overfill => overfilled
      :steep_face => steep
      :thin_cover => thin
      :hollow => pooled
      :possible_hollow => possible
      :unsurveyed => unsurveyed
    }
  } by {
    kind_is_kept(set_aside, :spike, kind)
    kind_is_kept(overfilled, :overfill, kind)
    kind_is_kept(steep, :steep_face, kind)
    kind_is_kept(thin, :thin_cover, kind)
    kind_is_kept(pooled, :hollow, kind)
    kind_is_kept(possible, :possible_hollow, kind)
    kind_is_kept(unsurveyed, :unsurveyed, kind)
  }
}

spec fn is_listing(listed: [Finding], all: [Finding], tolerance: Int) -> Bool {
  is_permutation(listed, all.filter(finding => not finding.is_tolerated(tolerance)))
}

proof fn sifting_loses_nothing(
  listed: [Finding],
  noise: [Finding],
  sorted: [Finding],
  all: [Finding],
  limits: Limits,
) {
  require is_listing(sorted, all, limits.tolerance_cm)
  require noise == sorted.filter(finding => finding.is_noise(limits))
  require listed == sorted.filter(finding => not finding.is_noise(limits))

  claim is_listing(listed + noise, all, limits.tolerance_cm)
  claim every finding in listed { not is_noise(finding, limits) }
  claim every finding in noise { is_noise(finding, limits) }
  claim with_kind(listed + noise, :spike) == with_kind(listed, :spike)
  claim with_kind(listed + noise, :unsurveyed) == with_kind(listed, :unsurveyed)
  claim every kind: Kind {
    every finding in with_kind(listed + noise, kind) { with_kind(all, kind).has(finding) }
  }
}

// A cell is listed as often as it was found, unless it's in an area that's within the tolerance.
proof fn listing_keeps_cell(
  listed: [Finding],
  all: [Finding],
  kind: Kind,
  tolerance: Depth,
  cell: Int,
) {
  require is_listing(listed, all, tolerance)

  (before, after) =
    (appearances(with_kind(all, kind), cell), appearances(with_kind(listed, kind), cell))

  claim 0 <= after <= before
  claim after == before or any finding in with_kind(all, kind) {
    finding.cells.has(cell) and finding.is_tolerated(tolerance)
  }

  prove after == listed.sum(finding => share(finding, kind, cell))
  prove before == all.sum(finding => share(finding, kind, cell))
  prove after == all
    .filter(finding => not finding.is_tolerated(tolerance))
    .sum(finding => share(finding, kind, cell))
}

spec fn share(finding: Finding, kind: Kind, cell: Int) -> Int {
  if finding.kind == kind { finding.cells.count(member => member == cell) } else { 0 }
}

proof fn listing_keeps_areas(
  listed: [Finding],
  all: [Finding],
  kind: Kind,
  frame: Frame,
  depths: [Depth],
  tolerance: Depth,
) {
  require is_listing(listed, all, tolerance) and kind.is_fault
  require lists_areas(with_kind(all, kind), frame, depths, 0)

  claim lists_areas(with_kind(listed, kind), frame, depths, tolerance)

  prove every cell, depth in depths {
    Int(depth > tolerance) <= appearances(with_kind(listed, kind), cell) <= Int(depth > 0)
  } by {
    listing_keeps_cell(listed, all, kind, tolerance, cell)
  }
}

proof fn listing_keeps_hollows(
  listed: [Finding],
  all: [Finding],
  kind: Kind,
  pools: [water.Hollow],
  footprint: [Bool],
  tolerance: Depth,
) {
  require is_listing(listed, all, tolerance) and kind.is_fault
  require lists_hollows(with_kind(all, kind), pools, footprint, 0)

  claim lists_hollows(with_kind(listed, kind), pools, footprint, tolerance)

  prove every finding in with_kind(all, kind) {
    finding.is_tolerated(tolerance) or with_kind(listed, kind).has(finding)
  }

  prove every cell in 0..footprint.size { appearances(with_kind(listed, kind), cell) <= 1 } by {
    listing_keeps_cell(listed, all, kind, tolerance, cell)
  }
}

// The tolerance only leaves out faults.
proof fn listing_keeps_others(
  listed: [Finding],
  all: [Finding],
  kind: Kind,
  tolerance: Depth,
  count: Int,
) {
  require is_listing(listed, all, tolerance) and not kind.is_fault

  claim every finding in with_kind(listed, kind) { with_kind(all, kind).has(finding) }
  claim every cell in 0..count {
    appearances(with_kind(listed, kind), cell) == appearances(with_kind(all, kind), cell)
  }
}

proof fn spikes_become_findings(
  found: [Finding],
  lone: [spikes.Spike],
  survey: Grid,
  limits: Limits,
  ground: Grid,
) {
  require found.size == lone.size and every i, spike in lone {
    found[i].cells == spike.cells
      and found[i].measurement == spike.measurement
      and spikes.is_lone(survey, limits, spike.cells, spike.direction)
      and spikes.is_measured_from(survey, spike.cells, spike.base, spike.measurement)
  }

  require ground.frame == survey.frame and every cell, height in ground.heights {
    times = appearances(lone, cell)
    times <= 1 and if times > 0 { height is none } else { height == survey.heights[cell] }
  }

  claim lists_spikes(found, survey, limits, ground)
}

proof fn no_depth_is_no_area(found: [Finding], frame: Frame, depths: [Depth], tolerance: Depth) {
  require lists_areas(found, frame, depths, tolerance) and every depth in depths { depth == 0 }

  claim found.size == 0
}

proof fn sound_ground_needs_no_cut(
  limits: Limits,
  permit: Grid,
  ground: Grid,
  waste: [Height?],
  inside: Grid,
  cuts: [Depth],
) {
  limit = limits.max_slope

  require is_sound_site(limits, permit, ground, waste) and inside.frame == ground.frame
  require every cell, height in inside.heights {
    height is none or (is_judged(permit, ground, cell) and height == ground.heights[cell])
  }

  require every cell, depth in cuts {
    depth == 0 or slopes.is_cut_needed(inside, limit, cell, depth)
  }

  claim every cell in 0..cuts.size { cuts[cell] == 0 } by {
    if cuts[cell] > 0 {
      slopes.cut_shows_steep_ground(inside, limit, cell, cuts[cell])
    }
  }
}

proof fn sound_ground_holds_no_water(
  limits: Limits,
  permit: Grid,
  ground: Grid,
  waste: [Height?],
  outcome: Outcome,
  pools: [water.Hollow],
) {
  require is_sound_site(limits, permit, ground, waste)
  require outcome.footprint == permit.heights.map(top => top is not none)
  require every hollow in pools { water.holds_water(ground, hollow) }
  require lists_hollows(outcome.found(:hollow), pools, outcome.footprint, limits.tolerance_cm)

  claim outcome.found(:hollow).size == 0

  prove every hollow in pools {
    every cell in hollow.cells {
      water.is_trapped(ground, cell, 1) and not is_judged(permit, ground, cell)
    }
  }
}

proof fn warning_is_of_water(
  outcome: Outcome,
  permit: Grid,
  ground: Grid,
  closed: Grid,
  held: [water.Hollow],
) {
  found = outcome.found(:possible_hollow)

  require outcome.footprint == permit.heights.map(top => top is not none)
  require every hollow in held { patches.is_possible(ground, closed, hollow) }
  require lists_hollows(found, held, outcome.footprint, outcome.limits.tolerance_cm)
    and found.size > 0

  claim any cell in 0..ground.heights.size {
    is_judged(permit, ground, cell) and water.is_trapped(closed, cell, 1)
  }

  prove any hollow in held {
    findings.counts(hollow, outcome.footprint, outcome.limits.tolerance_cm)
  }

  prove every hollow in held {
    every cell in hollow.cells {
      ground.has_reading(cell) and water.is_trapped(closed, cell, 1)
    }
  }
}
