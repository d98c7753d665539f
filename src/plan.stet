// Draws the findings on a plan of the site, as SVG. North is up, and higher ground is lighter.
part marks

import markup
import ./alignment
import ./findings { Finding, Kind }
import ./grid { Frame, Grid }
import ./inspection { Outcome }
import ./units

// In pixels. The plan's longer side fills `plan_size`.
const plan_size = 1000
const margin = 30
const legend_top = 28
const legend_gap = 17  // The blank space above its first row.
const legend_row_height = 26

const keys_per_row = 7

const shade_count = 16

// More labels than this would hide the plan. The largest findings of each kind get them, and so
// do its first cores.
const labels_per_kind = 20

const spill_color = "navy"

table color(kind: Kind) -> Str {
  :overfill        => "#d7301f"
  :steep_face      => "#f29e0c"
  :thin_cover      => "#1a9850"
  :hollow          => "#1f78d1"
  :possible_hollow => "#2ed3dc"
  :spike           => "#b52cc4"
  :unsurveyed      => "#222222"
}

pub fn svg(survey: Grid, outcome: Outcome) -> Text {
  frame = sheet(outcome)
  var shapes = backdrop(survey, outcome.footprint, frame)
  var marks = Marks { frame }

  // Possible hollows go underneath, since they may cover listed hollows and other findings.
  for kind in Kind.all.sorted_by(kind => kind is not :possible_hollow) {
    var cores_drawn = 0
    var found = outcome.findings.filter(finding => finding.kind == kind)
    for edit finding in found { renumber(edit finding, outcome.frame_of(kind), frame) }
    for index, finding in found {
      rows = finding.core_rows(kind.label(index))
      shapes.push(shape(frame, finding, kind.label(index), is_pale: not rows.is_empty()))
      mark = if index < labels_per_kind {
        some(marks.add_finding(finding, kind.label(index)))
      } else {
        none
      }

      for (name, core) in rows {
        shapes.push(shape(frame, core, name, is_pale: false))
        if cores_drawn < labels_per_kind { marks.add_core(finding, mark, core, name) }
        cores_drawn += 1
      }
    }
  }

  plan_height = frame.rows * plan_size / max(frame.columns, frame.rows)
  legend_y = max(plan_height, marks.bottom() - legend_gap)
  (legend_parts, legend_height) = legend(outcome, frame)
  (width, height) = (plan_size + 2 * margin, margin + legend_y + legend_height)
  page: Html = """
    <svg xmlns="http://www.w3.org/2000/svg" width="{width}" height="{height}" font-family="sans-serif" font-size="{font_size}">
    <rect width="100%" height="100%" fill="white"/>
    <g transform="translate({margin} {margin})">
    <g transform="scale({cell_pixels(frame)})" shape-rendering="crispEdges">{shapes}</g>
    <g stroke="white" stroke-width="3" paint-order="stroke" font-weight="bold">{marks.draw()}</g>
    <g transform="translate(0 {legend_y})">{legend_parts}</g>
    </g>
    </svg>

    """
  page.text()
}

// The cells that the plan covers: the survey's grid, and any of the footprint that lies past it.
fn sheet(outcome: Outcome) -> Frame {
  (survey, permit) = (outcome.frame, outcome.permit_frame)
  (first_column, first_row) = alignment.origin(permit, survey)
  var left = 0, top = 0, right: Int = survey.columns, bottom: Int = survey.rows
  for finding in outcome.findings {
    if finding.kind is not :unsurveyed { continue }
    for cell in finding.cells {
      (column, row) = (first_column + permit.column(cell), first_row + permit.row(cell))
      (left, right) = (min(left, column), max(right, column + 1))
      (top, bottom) = (min(top, row), max(bottom, row + 1))
    }
  }

  alignment.block(survey, left, top, right, bottom)
}

// Gives a finding's cells the numbers that they have in another frame, which has to cover them.
fn renumber(edit finding: Finding, from: Frame, to: Frame) {
  if from == to { return }
  finding.cells = finding.cells.map(cell => alignment.same_cell(from, cell, to))
  if edit finding.measurement is some(measured) {
    measured.deepest_cell = alignment.same_cell(from, measured.deepest_cell, to)
  }

  if edit finding.detail is some(:fills_to(_, some(spill))) {
    spill.cell = alignment.same_cell(from, spill.cell, to)
  }

  for edit core in finding.cores {
    core.cells = core.cells.map(cell => alignment.same_cell(from, cell, to))
    core.measurement.deepest_cell = alignment.same_cell(from, core.measurement.deepest_cell, to)
  }
}

// The surveyed ground at its place on the plan, veiled where it's beyond the footprint.
fn backdrop(survey: Grid, footprint: [Bool], frame: Frame) -> List<Html> {
  var shapes = terrain(survey)
  outside = outline(survey.frame, cells_where(survey.frame, cell => not footprint[cell]))
  shapes.push("<path d='{outside}' fill='#e4eedb' opacity='0.8'/>\n")
  if survey.frame == frame { return shapes }

  (column, row) = alignment.origin(survey.frame, frame)
  ["<g transform='translate({column} {row})'>{shapes}</g>\n"]
}

// A shape for each band of height. It's only a backdrop, so a large survey is thinned out to keep
// the file small.
fn terrain(survey: Grid) -> List<Html> {
  stride = max(survey.frame.columns, survey.frame.rows).ceil_div(plan_size)
  sample = thinned(survey, stride)
  readings = sample.heights.filter_map(height => height)
  (some(low), some(high)) = (readings.min(), readings.max()) else return []
  List.filled_by(shade_count, band => {
    cells = cells_where(sample.frame, cell => {
      sample.heights[cell] is some(height)
        and (height - low) * shade_count / (high - low + 1) == band
    })

    path = outline(sample.frame, cells)
    "<path d='{path}' transform='scale({stride})' fill='hsl(40, 15%, {62 + 2 * band}%)'/>\n"
  })
}

// Keeps the northwest cell of each block of `stride` by `stride` cells.
fn thinned(survey: Grid, stride: Int) -> Grid {
  full = survey.frame
  frame = Frame { ..full, columns: full.columns.ceil_div(stride), rows: full.rows.ceil_div(stride) }
  heights = List.filled_by(frame.cell_count(), cell => {
    survey.heights[(frame.row(cell) * full.columns + frame.column(cell)) * stride]
  })

  Grid { frame, heights }
}

fn cells_where(frame: Frame, is_wanted: fn(Size) -> Bool) -> List<Size> {
  var cells = List<Size>()
  for cell in 0..frame.cell_count() {
    if is_wanted(cell) { cells.push(cell) }
  }

  cells
}

// A path with a rectangle for each run of cells along a row. The cells have to be in order.
fn outline(frame: Frame, cells: [Size]) -> Text {
  var path = "", length = 0
  for at, cell in cells {
    length += 1
    end = frame.column(cell) + 1
    if end < frame.columns and cells.get(at + 1) == cell + 1 { continue }
    path.add("M{end} {frame.row(cell)}v1h-{length}v-1z")
    length = 0
  }

  path
}

fn shape(frame: Frame, finding: Finding, name: Str, is_pale: Bool) -> Html {
  path = outline(frame, finding.cells.sorted())
  opacity = if is_pale { 0.25 } else { 0.75 }
  "<path d='{path}' fill='{color(finding.kind)}' opacity='{opacity}'><title>{name}</title></path>\n"
}

// Returns the legend and its height. It has rows of keys, and then a caption.
fn legend(outcome: Outcome, frame: Frame) -> (List<Html>, Int) {
  keys =
    outcome.kinds_shown().map(kind => (color(kind), kind.heading)) + [(spill_color, "Spill point")]
  caption_y = legend_top + keys.size.ceil_div(keys_per_row) * legend_row_height
  var parts: List<Html> = [
    "<text y='{caption_y}'>{units.describe(frame)}. North is up, and higher ground is lighter.</text>",
  ]
  for at, (fill, name) in keys {
    (x, y) = (at % keys_per_row * 148, legend_top + at / keys_per_row * legend_row_height)
    parts.push(
      "<circle cx='{x + 6}' cy='{y - 5}' r='6' fill='{fill}'/><text x='{x + 17}' y='{y}'>{name}</text>"
    )
  }

  if outcome.limits.noise() is none { return (parts, caption_y + 16) }

  note_y = caption_y + legend_row_height
  parts.push(
    "<text y='{note_y}'>A finding's real cores are in full color, and the rest of it is paler. Findings taken for noise aren't drawn.</text>"
  )
  (parts, note_y + 16)
}

fn cell_pixels(frame: Frame) -> F64 { F64(plan_size) / F64(max(frame.columns, frame.rows)) }
