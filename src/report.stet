// Writes an outcome for the engineer to read.
import unicode
import ./findings { Finding, Kind }
import ./grid { Frame }
import ./inspection { Outcome }
import ./units

pub fn text(outcome: Outcome) -> Text {
  var sections: List<Text> = [summary(outcome)]
  for kind in outcome.kinds_shown() { sections.push(section(outcome, kind)) }
  if not outcome.noise.is_empty() { sections.push(taken_for_noise(outcome)) }
  if not outcome.changes.is_empty() { sections.push(changes(outcome)) }
  sections.push(conclusion(outcome))
  sections.join("\n")
}

fn area(frame: Frame, cell_count: Int) -> Text {
  units.square_meters(frame, cell_count).with_commas()
}

fn volume(frame: Frame, amount: i128) -> Text { units.cubic_meters(frame, amount).with_commas() }

fn summary(outcome: Outcome) -> Text {
  frame = outcome.frame
  limits = outcome.limits
  footprint = area(frame, outcome.footprint_cell_count)
  noise =
    limits.noise().map(most => ", noise up to {most.area_m2} m² and {most.depth_cm} cm") else ""
  """
    Survey     {units.describe(frame)}
    Footprint  {footprint} m², with cover checked on {area(frame, outcome.cells_checked_for_cover)} m²
    Limits     slope {limits.max_slope}, cover {limits.min_cover_cm} cm, tolerance {limits.tolerance_cm} cm{noise}

    """
}

fn section(outcome: Outcome, kind: Kind) -> Text {
  frame = outcome.frame_of(kind)
  found = outcome.findings.filter(finding => finding.kind == kind)
  if kind is :thin_cover and outcome.cells_checked_for_cover == 0 {
    return "{kind.heading}: not checked, with no surveyed waste to measure from\n"
  }

  if found.is_empty() { return "{kind.heading}: none\n" }

  total_area = area(frame, found.sum(finding => finding.cells.size))
  var heading = "{kind.heading}: {found.size.with_noun("area")}, {total_area} m²"
  var rows: List<List<Text>> = [["", "Easting", "Northing", "Area m²"]]
  if kind is not :unsurveyed {
    heading.add(", {volume(frame, found.sum(finding => finding.measurement?.volume else 0))} m³")
    rows[0].append(["Depth m", "Volume m³"])
  }

  for index, finding in found {
    rows.push(row(frame, kind.label(index), finding))
    for (label, core) in finding.core_rows(kind.label(index)) { rows.push(row(frame, label, core)) }
  }

  "{heading}\n{unicode.format_table(rows, [:left, :right, :right, :right, :right, :right])}"
}

fn row(frame: Frame, label: Str, finding: Finding) -> List<Text> {
  location = finding.location()
  var cells: List<Text> = [
    label,
    units.easting(frame, location),
    units.northing(frame, location),
    area(frame, finding.cells.size),
  ]

  if finding.measurement is some(measured) {
    cells.append([units.meters(measured.depth), volume(frame, measured.volume)])
  }

  if finding.detail is some(detail) { cells.push(remark(frame, detail)) }
  cells
}

pub fn remark(frame: Frame, detail: findings.Detail) -> Text {
  match detail {
    :spike(:up) => "possibly a vehicle or noise"
    :spike(:down) => "a pit, possibly noise"
    :lasting_spike => "also in an earlier survey, so it may be real"
    :fills_to(level, none) => "may fill to {units.meters(level)} m"
    :fills_to(level, some(spill)) => {
      place = "{units.easting(frame, spill.cell)} E, {units.northing(frame, spill.cell)} N"
      caveat = if spill.covers_gap { "; part of its floor isn't measured" } else { "" }
      "spills at {units.meters(level)} m over {place}{caveat}"
    }
  }
}

fn taken_for_noise(outcome: Outcome) -> Text {
  frame = outcome.frame
  var rows: List<List<Text>> = [["Taken for noise", "Areas", "Area m²", "Deepest m", "Volume m³"]]
  for kind in Kind.all {
    found = outcome.noise.filter(finding => finding.kind == kind)
    measurements = found.filter_map(finding => finding.measurement)
    deepest = measurements.map(measured => measured.depth).max() else continue
    rows.push([
      kind.heading,
      found.size.with_commas(),
      area(frame, found.sum(finding => finding.cells.size)),
      units.meters(deepest),
      volume(frame, measurements.sum(measured => measured.volume)),
    ])
  }

  unicode.format_table(rows, [:left, :right, :right, :right, :right])
}

fn changes(outcome: Outcome) -> Text {
  frame = outcome.frame
  var rows: List<List<Text>> = [
    ["Change since", "Compared m²", "Raised m³", "Lowered m³", "Raised beyond footprint m³"],
  ]
  for (name, change) in outcome.changes {
    volumes =
      [change.raised, change.lowered, change.raised_outside].map(amount => volume(frame, amount))
    rows.push([name, area(frame, change.compared_cells)] + volumes)
  }

  unicode.format_table(rows, [:left, :right, :right, :right, :right])
}

fn conclusion(outcome: Outcome) -> Text {
  var lines = ""
  if outcome.areas_within_tolerance > 0 {
    lines.add(
      "Not listed: {outcome.areas_within_tolerance.with_noun("area")} within the tolerance.\n"
    )
  }

  if outcome.unsurveyed_cells_outside > 0 {
    outside = area(outcome.frame, outcome.unsurveyed_cells_outside)
    lines.add("Also unsurveyed: {outside} m² beyond the footprint.\n")
  }

  verdict = match outcome.verdict() {
    :passed if outcome.cells_checked_for_cover == 0 => "no violations, but cover wasn't checked"
    :passed => "no violations"
    :violations =>
      outcome.findings.count(finding => finding.kind.is_violation).with_noun("violation")
    :incomplete => "no violations found, but part of the footprint is unsurveyed"
    :may_hold_water => "no violations found, but water may be held behind a spike or a gap"
  }

  "{lines}Result: {verdict}.\n"
}
