// Runs every check on one survey.
part verdicts, proofs/inspection, proofs/noise

import ./alignment
import ./areas { Depth, Splitter, appearances }
import ./cores { Depths }
import ./findings {
  Finding, Kind, has_area_cores, has_cores, has_water_cores, lists_areas, lists_hollows,
  lists_spikes,
}
import ./gaps { gaps_outside, lists_gaps, was_surveyed }
import ./grid { Frame, Grid, Height }
import ./history { Earlier }
import ./layers { clip }
import ./listing { is_noise }
import ./patches
import ./site { Limits }
import ./slopes
import ./spikes
import ./water

// The permit keeps its own extent, since trimming it would hide footprint that the survey missed.
// A waste or earlier survey may cover any part of the survey's grid.
pub data Inputs {
  survey: Grid,
  permit: Grid,
  limits: Limits,
  waste: List<Grid> = [],  // Earlier surveys of waste that was yet to be covered.
  earlier: List<Earlier> = [],
}
  where alignment.lines_up(survey.frame, permit.frame)
    and waste.all(other => alignment.is_within(other.frame, survey.frame))
    and earlier.all(other => alignment.is_within(other.survey.frame, survey.frame))
    and (waste.is_empty() or limits.can_check_cover())

pub data Outcome {
  frame: Frame,  // The survey's.
  permit_frame: Frame,
  limits: Limits,
  footprint: List<Bool>,                  // Whether each cell of the survey has a permitted height.
  footprint_cell_count: Size,             // Including any that lie past the survey's grid.
  findings: List<Finding>,                // The ones that are listed.
  noise: List<Finding>,                   // The ones that are taken for noise.
  changes: List<(Text, history.Change)>,  // Since each earlier survey, by its name.
  cells_checked_for_cover: Size,
  areas_within_tolerance: Size,
  unsurveyed_cells_outside: Size,
}

pub type Verdict = passed | violations | incomplete | may_hold_water

// The grid whose cells a finding names. An unsurveyed area may run past the survey's, but it's
// always within the permit's.
pub fn Outcome.frame_of(self, kind: Kind) -> Frame {
  if kind is :unsurveyed { @permit_frame } else { @frame }
}

pub spec fn Outcome.listed(self, kind: Kind) -> [Finding] {
  @findings.filter(finding => finding.kind == kind)
}

pub spec fn Outcome.taken_for_noise(self, kind: Kind) -> [Finding] {
  @noise.filter(finding => finding.kind == kind)
}

// The findings that are listed, together with those that are taken for noise.
pub spec fn Outcome.found(self, kind: Kind) -> [Finding] {
  (@findings + @noise).filter(finding => finding.kind == kind)
}

// The survey without its spikes.
pub spec fn Inputs.ground(self) -> Grid { spikes.set_aside(@survey, spikes.find(@survey, @limits)) }

// The top of the waste at each cell of the survey.
pub spec fn Inputs.waste_top(self) -> [Height?] {
  footprint = alignment.fit(@permit, @survey.frame).heights.map(top => top is not none)
  history.review(@waste, @earlier, @ground(), footprint, @limits).waste
}

pub fn run(inputs: Inputs) -> Outcome {
  spec permitted = alignment.fit(inputs.permit, inputs.survey.frame)
  spec tolerance = inputs.limits.tolerance_cm

  claim result.frame == inputs.survey.frame and result.limits == inputs.limits
  claim result.permit_frame == inputs.permit.frame
  claim result.footprint == permitted.heights.map(top => top is not none)
  claim result.footprint_cell_count == inputs.permit.heights.count(top => top is not none)

  // Only lone spikes are left out of the checks, and each is listed.
  claim lists_spikes(result.listed(:spike), inputs.survey, inputs.limits, inputs.ground())

  // Each gap is listed, or is counted if it's beyond the footprint.
  claim lists_gaps(result.listed(:unsurveyed), inputs.survey, inputs.permit)
  claim result.unsurveyed_cells_outside
    == gaps_outside(inputs.survey, result.footprint, result.footprint.size)

  // Each area in violation is found once, whole, with the exact sum over its cells.
  claim lists_areas(
    result.found(:overfill),
    result.frame,
    layers.overfill(inputs.ground().heights, permitted.heights),
    tolerance,
  )
  claim lists_areas(
    result.found(:steep_face),
    result.frame,
    slopes.cut_depths(clip(inputs.ground(), result.footprint), inputs.limits.max_slope),
    tolerance,
  )
  claim lists_areas(
    result.found(:thin_cover),
    result.frame,
    layers.missing_cover(
      clip(inputs.ground(), result.footprint).heights,
      inputs.waste_top(),
      inputs.limits.min_cover_cm,
    ),
    tolerance,
  )
  claim lists_hollows(
    result.found(:hollow),
    water.hollows(inputs.ground()),
    result.footprint,
    tolerance,
  )
  claim lists_hollows(
    result.found(:possible_hollow),
    patches.possible_hollows(inputs.ground(), water.hollows(inputs.ground())),
    result.footprint,
    tolerance,
  )

  // Each has its real cores, and those decide whether it's listed.
  claim has_area_cores(
    result.found(:overfill),
    result.frame,
    inputs.limits,
    layers.overfill(inputs.ground().heights, permitted.heights),
  )
  claim has_area_cores(
    result.found(:steep_face),
    result.frame,
    inputs.limits,
    slopes.cut_depths(clip(inputs.ground(), result.footprint), inputs.limits.max_slope),
  )
  claim has_area_cores(
    result.found(:thin_cover),
    result.frame,
    inputs.limits,
    layers.missing_cover(
      clip(inputs.ground(), result.footprint).heights,
      inputs.waste_top(),
      inputs.limits.min_cover_cm,
    ),
  )
  claim has_water_cores(result.found(:hollow), inputs.ground(), inputs.limits)
  claim has_water_cores(result.found(:possible_hollow), inputs.ground(), inputs.limits)
  claim every finding in result.findings { not is_noise(finding, inputs.limits) }
  claim every finding in result.noise { is_noise(finding, inputs.limits) }

  frame = inputs.survey.frame
  limits = inputs.limits
  permit = alignment.fit(inputs.permit, frame)
  footprint = permit.heights.map(top => top is not none)

  lone = spikes.find(inputs.survey, limits)
  ground = spikes.set_aside(inputs.survey, lone)
  judged = clip(ground, footprint)
  past = history.review(inputs.waste, inputs.earlier, ground, footprint, limits)

  overfill = layers.overfill(ground.heights, permit.heights)
  overfilled = findings.from_depths(:overfill, frame, overfill, limits)

  steep = steep_faces(judged, limits)

  missing = layers.missing_cover(judged.heights, past.waste, limits.min_cover_cm)
  thin = findings.from_depths(:thin_cover, frame, missing, limits)
  cells_checked_for_cover = layers.count_shared(judged.heights, past.waste)

  set_aside = lone.map(spike => findings.from_spike(spike, past.has_seen(spike)))

  prove lists_spikes(set_aside, inputs.survey, limits, ground) by {
    spikes_become_findings(set_aside, lone, inputs.survey, limits, ground)
  }

  open = water.hollows(ground)
  pooled = findings.from_hollows(:hollow, ground, open, footprint, limits)
  held = patches.possible_hollows(ground, open)
  possible = findings.from_hollows(:possible_hollow, ground, held, footprint, limits)
  unsurveyed = gaps.in_footprint(inputs.survey, inputs.permit)

  proof listing.kinds_stay_apart(set_aside, overfilled, steep, thin, pooled, possible, unsurveyed)
  found = set_aside + overfilled + steep + thin + pooled + possible + unsurveyed
  spec all = found
  sifted = listing.sift(found, limits)
  spec both = sifted.listed + sifted.noise
  proof listing.keeps_areas(both, all, :overfill, frame, overfill, limits.tolerance_cm)
  proof listing.keeps_areas(
    both,
    all,
    :steep_face,
    frame,
    slopes.cut_depths(clip(ground, footprint), limits.max_slope),
    limits.tolerance_cm,
  )
  proof listing.keeps_areas(both, all, :thin_cover, frame, missing, limits.tolerance_cm)
  proof listing.keeps_hollows(both, all, :hollow, open, footprint, limits.tolerance_cm)
  proof listing.keeps_hollows(both, all, :possible_hollow, held, footprint, limits.tolerance_cm)
  proof listing.keeps_others(both, all, :spike, limits.tolerance_cm, footprint.size)
  proof listing.keeps_others(
    both, all, :unsurveyed, limits.tolerance_cm, inputs.permit.heights.size,
  )
  Outcome {
    frame,
    permit_frame: inputs.permit.frame,
    limits,
    footprint_cell_count: inputs.permit.heights.count(top => top is not none),
    unsurveyed_cells_outside: gaps.count_outside(inputs.survey, footprint),
    footprint,
    findings: sifted.listed,
    noise: sifted.noise,
    changes: past.changes,
    cells_checked_for_cover,
    areas_within_tolerance: sifted.areas_within_tolerance,
  }
}

// The limit applies only between judged cells, so the ground beyond the footprint counts as a gap.
fn steep_faces(judged: Grid, limits: Limits) -> List<Finding> {
  findings.from_depths(
    :steep_face,
    judged.frame,
    slopes.cut_depths(judged, limits.max_slope),
    limits,
  )
}

// No height beyond the footprint makes, enlarges or hides a steep face.
pub proof fn steep_faces_ignore_outside_ground(
  a: Grid,
  b: Grid,
  footprint: [Bool],
  limits: Limits,
) {
  require a.frame == b.frame and footprint.size == a.heights.size
  require every cell, is_inside in footprint {
    if is_inside { a.heights[cell] == b.heights[cell] }
  }

  claim steep_faces(clip(a, footprint), limits) == steep_faces(clip(b, footprint), limits)
}

pub fn Outcome.verdict(self) -> Verdict {
  claim (result is :violations)
    == any kind in [Kind.overfill, :steep_face, :thin_cover, :hollow] { @listed(kind).size > 0 }
  claim if result is not :violations { (result is :incomplete) == (@listed(:unsurveyed).size > 0) }
  claim if result is :passed | :may_hold_water {
    (result is :may_hold_water) == (@listed(:possible_hollow).size > 0)
  }

  if @findings.any(finding => finding.kind.is_violation) { return :violations }
  if @findings.any(finding => finding.kind is :unsurveyed) { return :incomplete }
  if @findings.any(finding => finding.kind is :possible_hollow) { :may_hold_water } else { :passed }
}

// The kinds that get a section of the report and a key on the plan.
pub fn Outcome.kinds_shown(self) -> List<Kind> {
  Kind.all.filter(
    kind => kind is not :possible_hollow or @findings.any(finding => finding.kind == kind)
  )
}
