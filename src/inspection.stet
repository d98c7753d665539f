// Runs every check on one survey.
import ./areas { Depth }
import ./findings { Finding }
import ./grid { Frame, Grid, Height }
import ./history
import ./layers
import ./site { Limits, Slope }
import ./slopes
import ./spikes
import ./water

pub data Earlier { name: Text, survey: Grid }

pub data Inputs {
  survey: Grid,
  permit: Grid,
  limits: Limits,
  waste: List<Grid> = [],  // Earlier surveys of waste that was yet to be covered.
  earlier: List<Earlier> = [],
}
  where permit.frame == survey.frame
    and waste.all(other => other.frame == survey.frame)
    and earlier.all(other => other.survey.frame == survey.frame)

pub data Outcome {
  frame: Frame,
  limits: Limits,
  footprint: List<Bool>,  // Whether each cell has a permitted height.
  findings: List<Finding>,
  changes: List<(Text, history.Change)>,  // Since each earlier survey, by its name.
  cells_checked_for_cover: Size,
  areas_within_tolerance: Size,
  unsurveyed_cells_outside: Size,
}

pub type Verdict = passed | violations | incomplete

pub fn run(inputs: Inputs) -> Outcome {
  frame = inputs.survey.frame
  limits = inputs.limits
  footprint = inputs.permit.heights.map(top => top is not none)

  lone = spikes.find(inputs.survey, limits)
  ground = spikes.set_aside(inputs.survey, lone)
  (changes, earlier_spikes) = look_back(inputs, ground, footprint)
  var found =
    lone.map(spike => findings.from_spike(spike, spike.cells.any(cell => earlier_spikes.has(cell))))

  overfill = layers.overfill(ground.heights, inputs.permit.heights)
  found.append(findings.from_depths(:overfill, frame, overfill))

  found.append(steep_faces(ground, footprint, limits.max_slope))

  waste = top_of_waste(inputs)
  missing = layers.missing_cover(ground.heights, waste, limits.min_cover_cm)
  found.append(findings.from_depths(:thin_cover, frame, within(footprint, missing)))
  cells_checked_for_cover = count_shared(footprint, ground.heights, waste)

  // A hollow that reaches into the footprint is reported whole.
  for hollow in water.hollows(ground) {
    if hollow.cells.any(cell => footprint[cell]) { found.push(findings.from_hollow(hollow)) }
  }

  (gaps, unsurveyed_cells_outside) = unsurveyed(inputs.survey, footprint)
  found.append(gaps)

  areas_within_tolerance = found.count(finding => finding.is_within(limits.tolerance_cm))
  found.retain(finding => not finding.is_within(limits.tolerance_cm))
  findings.sort(edit found)
  Outcome {
    frame,
    limits,
    footprint,
    findings: found,
    changes,
    cells_checked_for_cover,
    areas_within_tolerance,
    unsurveyed_cells_outside,
  }
}

// The limit applies only between cells of the footprint, so the ground beyond it counts as a gap.
fn steep_faces(ground: Grid, footprint: [Bool], limit: Slope) -> List<Finding> {
  cuts = slopes.cut_depths(clip(ground, footprint), limit)
  findings.from_depths(:steep_face, ground.frame, cuts)
}

// No height beyond the footprint makes, enlarges or hides a steep face.
pub proof fn steep_faces_ignore_outside_ground(a: Grid, b: Grid, footprint: [Bool], limit: Slope) {
  require a.frame == b.frame and footprint.size == a.heights.size
  require every cell, is_inside in footprint {
    if is_inside { a.heights[cell] == b.heights[cell] }
  }

  claim steep_faces(a, footprint, limit) == steep_faces(b, footprint, limit)
}

// The ground with no readings beyond the footprint.
fn clip(ground: Grid, footprint: [Bool]) -> Grid {
  require footprint.size == ground.heights.size

  heights = List.filled_by(footprint.size, cell => {
    if footprint[cell] { ground.heights[cell] } else { none }
  })

  Grid { frame: ground.frame, heights }
}

// Returns the change since each earlier survey, and the cells where any of them had a spike.
fn look_back(
  inputs: Inputs,
  ground: Grid,
  footprint: [Bool],
) -> (List<(Text, history.Change)>, Set<Size>) {
  var changes = List<(Text, history.Change)>(), spike_cells = Set<Size>()
  for earlier in inputs.earlier {
    lone = spikes.find(earlier.survey, inputs.limits)
    for spike in lone { spike_cells.extend(spike.cells) }
    change = history.change(spikes.set_aside(earlier.survey, lone), ground, footprint)
    changes.push((earlier.name, change))
  }

  (changes, spike_cells)
}

fn top_of_waste(inputs: Inputs) -> List<Height?> {
  var top: List<Height?> = List.filled(inputs.survey.heights.size, none)
  for survey in inputs.waste {
    // A vehicle that was parked on the waste would look like thin cover. It's leveled, since a gap
    // in its place would let older and lower waste show through.
    leveled = spikes.level_off(survey, spikes.find(survey, inputs.limits))
    layers.keep_highest(edit top, leveled.heights)
  }

  top
}

// Counts the cells of the footprint where both surfaces have a reading.
fn count_shared(footprint: [Bool], a: [Height?], b: [Height?]) -> Size {
  var count: Size = 0
  for cell, is_inside in footprint {
    if is_inside and a[cell] is not none and b[cell] is not none { count += 1 }
  }

  count
}

fn within(footprint: [Bool], take depths: List<Depth>) -> List<Depth> {
  for cell, is_inside in footprint {
    if not is_inside { depths[cell] = 0 }
  }

  depths
}

// Returns the unsurveyed areas of the footprint, and the number of unsurveyed cells beyond it.
fn unsurveyed(survey: Grid, footprint: [Bool]) -> (List<Finding>, Size) {
  var inside = List<Bool>(), outside: Size = 0
  for cell, height in survey.heights {
    inside.push(height is none and footprint[cell])
    if height is none and not footprint[cell] { outside += 1 }
  }

  gaps = areas.connected(survey.frame, inside)
  (gaps.map(cells => Finding { kind: :unsurveyed, cells, measurement: none }), outside)
}

pub fn Outcome.verdict(self) -> Verdict {
  if @findings.any(finding => finding.kind.is_violation) { return :violations }
  if @findings.any(finding => finding.kind is :unsurveyed) { :incomplete } else { :passed }
}
