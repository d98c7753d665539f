// Why joining the checks' findings, applying the tolerance and sorting loses nothing that counts.
part of listing

pub spec fn are_all(found: [Finding], kind: Kind) -> Bool {
  every finding in found { finding.kind == kind }
}

proof fn kind_is_kept(found: [Finding], kind: Kind, wanted: Kind) {
  require are_all(found, kind)

  claim with_kind(found, wanted) == if wanted == kind { found } else { [] }
}

pub proof fn kinds_stay_apart(
  set_aside: [Finding],
  overfilled: [Finding],
  steep: [Finding],
  thin: [Finding],
  pooled: [Finding],
  possible: [Finding],
  unsurveyed: [Finding],
) {
  require are_all(set_aside, :spike)
    and are_all(overfilled, :overfill)
    and are_all(steep, :steep_face)
  require are_all(thin, :thin_cover)
    and are_all(pooled, :hollow)
    and are_all(unsurveyed, :unsurveyed)
  require are_all(possible, :possible_hollow)

  all = set_aside + overfilled + steep + thin + pooled + possible + unsurveyed

  claim every kind: Kind {
    with_kind(all, kind) == match kind {
      :spike => set_aside
      :overfill => overfilled
      :steep_face => steep
      :thin_cover => thin
      :hollow => pooled
      :possible_hollow => possible
      :unsurveyed => unsurveyed
    }
  } by {
    kind_is_kept(set_aside, :spike, kind)
    kind_is_kept(overfilled, :overfill, kind)
    kind_is_kept(steep, :steep_face, kind)
    kind_is_kept(thin, :thin_cover, kind)
    kind_is_kept(pooled, :hollow, kind)
    kind_is_kept(possible, :possible_hollow, kind)
    kind_is_kept(unsurveyed, :unsurveyed, kind)
  }
}

proof fn sifting_loses_nothing(
  listed: [Finding],
  noise: [Finding],
  sorted: [Finding],
  all: [Finding],
  limits: Limits,
) {
  require is_listing(sorted, all, limits.tolerance_cm)
  require noise == sorted.filter(finding => finding.is_noise(limits))
  require listed == sorted.filter(finding => not finding.is_noise(limits))

  claim is_listing(listed + noise, all, limits.tolerance_cm)
  claim every finding in listed { not is_noise(finding, limits) }
  claim every finding in noise { is_noise(finding, limits) }
  claim with_kind(listed + noise, :spike) == with_kind(listed, :spike)
  claim with_kind(listed + noise, :unsurveyed) == with_kind(listed, :unsurveyed)
}

// A cell is listed as often as it was found, unless it's in an area that's within the tolerance.
proof fn keeps_cell(listed: [Finding], all: [Finding], kind: Kind, tolerance: Depth, cell: Int) {
  require is_listing(listed, all, tolerance)

  (before, after) =
    (appearances(with_kind(all, kind), cell), appearances(with_kind(listed, kind), cell))

  claim 0 <= after <= before
  claim after == before or any finding in with_kind(all, kind) {
    finding.cells.has(cell) and finding.is_tolerated(tolerance)
  }

  prove after == listed.sum(finding => share(finding, kind, cell))
  prove before == all.sum(finding => share(finding, kind, cell))
  prove after == all
    .filter(finding => not finding.is_tolerated(tolerance))
    .sum(finding => share(finding, kind, cell))
}

spec fn share(finding: Finding, kind: Kind, cell: Int) -> Int {
  if finding.kind == kind { finding.cells.count(member => member == cell) } else { 0 }
}

pub proof fn keeps_areas(
  listed: [Finding],
  all: [Finding],
  kind: Kind,
  frame: Frame,
  depths: [Depth],
  limits: Limits,
) {
  tolerance = limits.tolerance_cm

  require is_listing(listed, all, tolerance) and kind.is_fault
  require lists_areas(with_kind(all, kind), frame, depths, 0)
  require has_area_cores(with_kind(all, kind), frame, limits, depths)

  claim lists_areas(with_kind(listed, kind), frame, depths, tolerance)
  claim has_area_cores(with_kind(listed, kind), frame, limits, depths)

  prove every cell, depth in depths {
    Int(depth > tolerance) <= appearances(with_kind(listed, kind), cell) <= Int(depth > 0)
  } by {
    keeps_cell(listed, all, kind, tolerance, cell)
  }
}

pub proof fn keeps_hollows(
  listed: [Finding],
  all: [Finding],
  kind: Kind,
  ground: Grid,
  pools: [water.Hollow],
  footprint: [Bool],
  limits: Limits,
) {
  tolerance = limits.tolerance_cm

  require is_listing(listed, all, tolerance) and kind.is_fault
  require lists_hollows(with_kind(all, kind), pools, footprint, 0)
  require has_water_cores(with_kind(all, kind), ground, limits)

  claim lists_hollows(with_kind(listed, kind), pools, footprint, tolerance)
  claim has_water_cores(with_kind(listed, kind), ground, limits)

  prove every finding in with_kind(all, kind) {
    finding.is_tolerated(tolerance) or with_kind(listed, kind).has(finding)
  }

  prove every cell in 0..footprint.size { appearances(with_kind(listed, kind), cell) <= 1 } by {
    keeps_cell(listed, all, kind, tolerance, cell)
  }
}

// The tolerance only leaves out faults.
pub proof fn keeps_others(
  listed: [Finding],
  all: [Finding],
  kind: Kind,
  limits: Limits,
  count: Int,
) {
  tolerance = limits.tolerance_cm

  require is_listing(listed, all, tolerance) and not kind.is_fault

  claim every finding in with_kind(listed, kind) { with_kind(all, kind).has(finding) }
  claim every cell in 0..count {
    appearances(with_kind(listed, kind), cell) == appearances(with_kind(all, kind), cell)
  }
}
