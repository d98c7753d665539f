// Runs every check on one survey.
import ./areas { Depth }
import ./findings { Finding }
import ./grid { Frame, Grid }
import ./layers
import ./site { Limits }
import ./slopes
import ./water

pub data Inputs { survey: Grid, permit: Grid, limits: Limits } where permit.frame == survey.frame

pub data Outcome {
  frame: Frame,
  limits: Limits,
  footprint: List<Bool>,  // Whether each cell has a permitted height.
  findings: List<Finding>,
  areas_within_tolerance: Size,
  unsurveyed_cells_outside: Size,
}

pub type Verdict = passed | violations | incomplete

pub fn run(inputs: Inputs) -> Outcome {
  frame = inputs.survey.frame
  limits = inputs.limits
  footprint = inputs.permit.heights.map(top => top is not none)
  ground = inputs.survey

  overfill = layers.overfill(ground.heights, inputs.permit.heights)
  var found = findings.from_depths(:overfill, frame, overfill)

  cuts = slopes.cut_depths(ground, limits.max_slope)
  found.append(findings.from_depths(:steep_face, frame, within(footprint, cuts)))

  // A hollow that reaches into the footprint is reported whole.
  for hollow in water.hollows(ground) {
    if hollow.cells.any(cell => footprint[cell]) { found.push(findings.from_hollow(hollow)) }
  }

  (gaps, unsurveyed_cells_outside) = unsurveyed(inputs.survey, footprint)
  found.append(gaps)

  areas_within_tolerance = found.count(finding => finding.is_within(limits.tolerance_cm))
  found.retain(finding => not finding.is_within(limits.tolerance_cm))
  findings.sort(edit found)
  Outcome {
    frame,
    limits,
    footprint,
    findings: found,
    areas_within_tolerance,
    unsurveyed_cells_outside,
  }
}

fn within(footprint: [Bool], take depths: List<Depth>) -> List<Depth> {
  for cell, is_inside in footprint {
    if not is_inside { depths[cell] = 0 }
  }

  depths
}

// Returns the unsurveyed areas of the footprint, and the number of unsurveyed cells beyond it.
fn unsurveyed(survey: Grid, footprint: [Bool]) -> (List<Finding>, Size) {
  var inside = List<Bool>(), outside: Size = 0
  for cell, height in survey.heights {
    inside.push(height is none and footprint[cell])
    if height is none and not footprint[cell] { outside += 1 }
  }

  gaps = areas.connected(survey.frame, inside)
  (gaps.map(cells => Finding { kind: :unsurveyed, cells, measurement: none }), outside)
}

pub fn Outcome.verdict(self) -> Verdict {
  if @findings.any(finding => finding.kind.is_violation) { return :violations }
  if @findings.any(finding => finding.kind is :unsurveyed) { :incomplete } else { :passed }
}
