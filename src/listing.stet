// Decides which findings the report lists, and in what order.
part proofs/listing

import ./areas { Depth, appearances }
import ./findings { Finding, Kind, has_area_cores, has_water_cores, lists_areas, lists_hollows }
import ./grid { Frame, Grid }
import ./site { Limits }
import ./water

pub data Listing { listed: List<Finding>, noise: List<Finding>, areas_within_tolerance: Size }

pub spec fn with_kind(found: [Finding], kind: Kind) -> [Finding] {
  found.filter(finding => finding.kind == kind)
}

// `listed` has the findings that aren't tolerated, in any order.
pub spec fn is_listing(listed: [Finding], all: [Finding], tolerance: Int) -> Bool {
  is_permutation(listed, all.filter(finding => not finding.is_tolerated(tolerance)))
}

// With noise limits, a finding is taken for noise exactly if it has no real core. A spike or a gap
// never is, and nor is anything without them.
pub spec fn is_noise(finding: Finding, limits: Limits) -> Bool {
  limits.max_noise_area_m2 is not none
    and finding.kind is not :spike | :unsurveyed
    and finding.cores.size == 0
}

pub fn sift(take found: List<Finding>, limits: Limits) -> Listing {
  spec kept = result.listed + result.noise

  // Only the tolerance drops a finding, and the noise limits part the rest.
  claim is_listing(kept, old found, limits.tolerance_cm)
  claim every finding in result.listed { not is_noise(finding, limits) }
  claim every finding in result.noise { is_noise(finding, limits) }

  // Every spike and gap that's kept is listed.
  claim with_kind(kept, :spike) == with_kind(result.listed, :spike)
  claim with_kind(kept, :unsurveyed) == with_kind(result.listed, :unsurveyed)

  // A possible hollow would be no violation if it were deeper, so it isn't counted.
  tolerance = limits.tolerance_cm
  areas_within_tolerance =
    found.count(finding => finding.kind.is_violation and finding.is_tolerated(tolerance))
  found.retain(finding => not finding.is_tolerated(tolerance))
  sort(edit found)
  spec sorted = found
  noise = found.filter(finding => finding.is_noise(limits))
  found.retain(finding => not finding.is_noise(limits))
  proof sifting_loses_nothing(found, noise, sorted, old found, limits)
  Listing { listed: found, noise, areas_within_tolerance }
}

// Orders findings by kind, and then with the largest first.
fn sort(edit found: List<Finding>) {
  found.sort_by(finding => {
    (Int(finding.kind), -(finding.measurement?.volume else 0), -finding.cells.size)
  })
}
