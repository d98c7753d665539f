// The terms of the claims on `run` and on its verdict. `run` calls none of them, but works out the
// same things for itself, so that one slip can't be in both.
part of inspection

// The survey without its spikes.
pub spec fn Inputs.ground(self) -> Grid { spikes.set_aside(@survey, spikes.find(@survey, @limits)) }

// The permit, trimmed and padded to the survey.
pub spec fn Inputs.permitted(self) -> Grid { alignment.fit(@permit, @survey.frame) }

pub spec fn Inputs.footprint(self) -> [Bool] { @permitted().heights.map(top => top is not none) }

// The ground within the footprint.
pub spec fn Inputs.judged(self) -> Grid { clip(@ground(), @footprint()) }

// The top of the waste at each cell of the survey.
pub spec fn Inputs.waste_top(self) -> [Height?] {
  history.review(@waste, @earlier, @ground(), @footprint(), @limits).waste
}

// These three give each cell's depth, for overfill, steep faces and thin cover.
pub spec fn Inputs.overfill(self) -> [Depth] {
  layers.overfill(@ground().heights, @permitted().heights)
}

pub spec fn Inputs.cuts(self) -> [Depth] { slopes.cut_depths(@judged(), @limits.max_slope) }

pub spec fn Inputs.missing_cover(self) -> [Depth] {
  layers.missing_cover(@judged().heights, @waste_top(), @limits.min_cover_cm)
}

// These two take in the whole grid, beyond the footprint too.
pub spec fn Inputs.hollows(self) -> [Hollow] { water.hollows(@ground()) }

pub spec fn Inputs.possible_hollows(self) -> [Hollow] {
  patches.possible_hollows(@ground(), @hollows())
}

pub spec fn Outcome.listed(self, kind: Kind) -> [Finding] {
  @findings.filter(finding => finding.kind == kind)
}

pub spec fn Outcome.taken_for_noise(self, kind: Kind) -> [Finding] {
  @noise.filter(finding => finding.kind == kind)
}

// The findings that are listed, together with those that are taken for noise.
pub spec fn Outcome.found(self, kind: Kind) -> [Finding] {
  (@findings + @noise).filter(finding => finding.kind == kind)
}

// Each area that's somewhere deeper than the tolerance is found once, whole, with the exact sum
// over its cells and with its real cores. No other is.
pub spec fn Outcome.finds_areas(self, kind: Kind, depths: [Depth]) -> Bool {
  lists_areas(@found(kind), @frame, depths, @limits.tolerance_cm)
    and has_area_cores(@found(kind), @frame, @limits, depths)
}

// The same, for those of these hollows that reach into the footprint.
pub spec fn Outcome.finds_hollows(self, kind: Kind, ground: Grid, all: [Hollow]) -> Bool {
  lists_hollows(@found(kind), all, @footprint, @limits.tolerance_cm)
    and has_water_cores(@found(kind), ground, @limits)
}
