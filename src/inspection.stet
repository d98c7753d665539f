// Runs every check on one survey.
part terms, verdicts, proofs/inspection, proofs/noise

import ./alignment
import ./areas { Depth, appearances }
import ./cores { Depths }
import ./findings {
  Finding, Kind, has_area_cores, has_cores, has_water_cores, lists_areas, lists_hollows,
  lists_spikes,
}
import ./gaps { gaps_outside, lists_gaps, was_surveyed }
import ./grid { Frame, Grid, Height }
import ./history { Earlier }
import ./layers { clip }
import ./listing { is_noise }
import ./patches
import ./site { Limits }
import ./slopes
import ./spikes
import ./water { Hollow }

// The permit keeps its own extent, since trimming it would hide footprint that the survey missed.
// A waste or earlier survey may cover any part of the survey's grid.
pub data Inputs {
  survey: Grid,
  permit: Grid,
  limits: Limits,
  waste: List<Grid> = [],  // Earlier surveys of waste that was yet to be covered.
  earlier: List<Earlier> = [],
}
  where alignment.lines_up(survey.frame, permit.frame)
    and waste.all(other => alignment.is_within(other.frame, survey.frame))
    and earlier.all(other => alignment.is_within(other.survey.frame, survey.frame))
    and (waste.is_empty() or limits.can_check_cover())

pub data Outcome {
  frame: Frame,  // The survey's.
  permit_frame: Frame,
  limits: Limits,
  footprint: List<Bool>,                  // Whether each cell of the survey has a permitted height.
  footprint_cell_count: Size,             // Including any that lie past the survey's grid.
  findings: List<Finding>,                // The ones that are listed.
  noise: List<Finding>,                   // The ones that are taken for noise.
  changes: List<(Text, history.Change)>,  // Since each earlier survey, by its name.
  cells_checked_for_cover: Size,
  areas_within_tolerance: Size,
  unsurveyed_cells_outside: Size,
}

pub type Verdict = passed | violations | incomplete | may_hold_water

// The grid whose cells a finding names. An unsurveyed area may run past the survey's, but it's
// always within the permit's.
pub fn Outcome.frame_of(self, kind: Kind) -> Frame {
  if kind is :unsurveyed { @permit_frame } else { @frame }
}

pub fn run(inputs: Inputs) -> Outcome {
  claim result.frame == inputs.survey.frame and result.limits == inputs.limits
  claim result.permit_frame == inputs.permit.frame and result.footprint == inputs.footprint()
  claim result.footprint_cell_count == inputs.permit.heights.count(top => top is not none)

  // Only lone spikes are left out of the checks, and each is listed.
  claim lists_spikes(result.listed(:spike), inputs.survey, inputs.limits, inputs.ground())

  // Each gap is listed, or is counted if it's beyond the footprint.
  claim lists_gaps(result.listed(:unsurveyed), inputs.survey, inputs.permit)
  claim result.unsurveyed_cells_outside
    == gaps_outside(inputs.survey, result.footprint, result.footprint.size)

  // Each fault is found, and its real cores decide whether it's listed.
  claim result.finds_areas(:overfill, inputs.overfill())
  claim result.finds_areas(:steep_face, inputs.cuts())
  claim result.finds_areas(:thin_cover, inputs.missing_cover())
  claim result.finds_hollows(:hollow, inputs.ground(), inputs.hollows())
  claim result.finds_hollows(:possible_hollow, inputs.ground(), inputs.possible_hollows())
  claim every finding in result.findings { not is_noise(finding, inputs.limits) }
  claim every finding in result.noise { is_noise(finding, inputs.limits) }

  (frame, limits) = (inputs.survey.frame, inputs.limits)
  permit = alignment.fit(inputs.permit, frame)
  footprint = permit.heights.map(top => top is not none)
  lone = spikes.find(inputs.survey, limits)
  ground = spikes.set_aside(inputs.survey, lone)
  overfilled = overfilled_areas(ground, permit, limits)

  // Water takes the most memory, so it's worked out before the grids below are made.
  open = water.hollows(ground)
  pooled = findings.from_hollows(:hollow, ground, open, footprint, limits)
  held = patches.possible_hollows(ground, open)
  possible = findings.from_hollows(:possible_hollow, ground, held, footprint, limits)

  judged = clip(ground, footprint)
  steep = steep_faces(judged, limits)
  past = history.review(inputs.waste, inputs.earlier, ground, footprint, limits)
  thin = thin_cover(judged, past.waste, limits)
  set_aside = lone.map(spike => findings.from_spike(spike, past.has_seen(spike)))
  unsurveyed = gaps.in_footprint(inputs.survey, inputs.permit)

  proof spikes_become_findings(set_aside, lone, inputs.survey, limits, ground)
  proof listing.kinds_stay_apart(set_aside, overfilled, steep, thin, pooled, possible, unsurveyed)
  found = set_aside + overfilled + steep + thin + pooled + possible + unsurveyed
  spec all = found
  sifted = listing.sift(found, limits)

  spec kept = sifted.listed + sifted.noise
  proof listing.keeps_areas(kept, all, :overfill, frame, inputs.overfill(), limits)
  proof listing.keeps_areas(kept, all, :steep_face, frame, inputs.cuts(), limits)
  proof listing.keeps_areas(kept, all, :thin_cover, frame, inputs.missing_cover(), limits)
  proof listing.keeps_hollows(kept, all, :hollow, ground, open, footprint, limits)
  proof listing.keeps_hollows(kept, all, :possible_hollow, ground, held, footprint, limits)
  proof listing.keeps_others(kept, all, :spike, limits, footprint.size)
  proof listing.keeps_others(kept, all, :unsurveyed, limits, inputs.permit.heights.size)
  Outcome {
    frame,
    permit_frame: inputs.permit.frame,
    limits,
    footprint_cell_count: inputs.permit.heights.count(top => top is not none),
    unsurveyed_cells_outside: gaps.count_outside(inputs.survey, footprint),
    footprint,
    findings: sifted.listed,
    noise: sifted.noise,
    areas_within_tolerance: sifted.areas_within_tolerance,
    cells_checked_for_cover: layers.count_shared(judged.heights, past.waste),
    changes: past.changes,
  }
}

fn overfilled_areas(ground: Grid, permit: Grid, limits: Limits) -> List<Finding> {
  overfill = layers.overfill(ground.heights, permit.heights)
  findings.from_depths(:overfill, ground.frame, overfill, limits)
}

fn thin_cover(judged: Grid, waste: [Height?], limits: Limits) -> List<Finding> {
  missing = layers.missing_cover(judged.heights, waste, limits.min_cover_cm)
  findings.from_depths(:thin_cover, judged.frame, missing, limits)
}

// The limit applies only between judged cells, so the ground beyond the footprint counts as a gap.
fn steep_faces(judged: Grid, limits: Limits) -> List<Finding> {
  cuts = slopes.cut_depths(judged, limits.max_slope)
  findings.from_depths(:steep_face, judged.frame, cuts, limits)
}

// No height beyond the footprint makes, enlarges or hides a steep face.
pub proof fn steep_faces_ignore_outside_ground(
  a: Grid,
  b: Grid,
  footprint: [Bool],
  limits: Limits,
) {
  require a.frame == b.frame and footprint.size == a.heights.size
  require every cell, is_inside in footprint {
    if is_inside { a.heights[cell] == b.heights[cell] }
  }

  claim steep_faces(clip(a, footprint), limits) == steep_faces(clip(b, footprint), limits)
}

pub fn Outcome.verdict(self) -> Verdict {
  claim (result is :violations)
    == any kind in [Kind.overfill, :steep_face, :thin_cover, :hollow] { @listed(kind).size > 0 }
  claim if result is not :violations { (result is :incomplete) == (@listed(:unsurveyed).size > 0) }
  claim if result is :passed | :may_hold_water {
    (result is :may_hold_water) == (@listed(:possible_hollow).size > 0)
  }

  if @findings.any(finding => finding.kind.is_violation) { return :violations }
  if @findings.any(finding => finding.kind is :unsurveyed) { return :incomplete }
  if @findings.any(finding => finding.kind is :possible_hollow) { :may_hold_water } else { :passed }
}

// The kinds that get a section of the report and a key on the plan.
pub fn Outcome.kinds_shown(self) -> List<Kind> {
  Kind.all.filter(
    kind => kind is not :possible_hollow or @findings.any(finding => finding.kind == kind)
  )
}
