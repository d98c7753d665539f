// Lays out the plan's dots and labels, so that none hides another at the same location, and each is
// on the page. Lengths are in pixels.
part of plan

const label_height = 16
const core_label_width = 80  // Enough for a long one, such as O12.345.
const letter_width = 14      // None is wider than the font's size.
const label_gap = 6          // From the center of its dot.
const outline_width = 2      // The white around a label or a dot, rounded up.
const ring_width = 4         // How much wider a dot is than the one that's drawn on it.

data Mark { cell: Size, fill: Text, radius: Int, role: Role }

// A spill point has no label, but has a line from its hollow's location.
type Role = finding(Label) | core(Label) | spill(Size)

// `drop` is how far its baseline is below the dot.
data Label { name: Text, drop: F64 }

fn Mark.label(self) -> Label? {
  if @role is :finding(label) | :core(label) { label } else { none }
}

// The cores are drawn first.
type Marks { frame: Frame, cores: List<Mark> = [], findings: List<Mark> = [] }

// The radius of a finding's dot, and its label's drop, where nothing is in their way.
fn usual_mark(kind: Kind) -> (Int, F64) {
  if kind is :possible_hollow { (7, 20.0) } else { (3, -6.0) }
}

fn Marks.add_finding(edit self, finding: Finding, name: Str) {
  (cell, (radius, usual)) = (finding.location(), usual_mark(finding.kind))
  if finding.detail is some(:fills_to(_, some(spill))) {
    @findings.push(Mark { cell: spill.cell, fill: "navy", radius: 3, role: :spill(cell) })
  }

  label = Label { name, drop: @free_line(cell, usual, name) }
  @findings.push(Mark { cell, fill: color(finding.kind), radius, role: :finding(label) })
}

// A label that would share a line with its finding's moves to the next line, on its own side. If
// they're level, it moves away from the dot.
fn Marks.add_core(edit self, finding: Finding, core: Finding, name: Str) {
  (cell, usual) = (core.location(), usual_mark(core.kind).1)
  below = @distance_south(finding.location(), cell)
  side = if below > 0.0 or (below == 0.0 and usual > 0.0) { 1.0 } else { -1.0 }
  wanted = usual + side * max(F64(label_height) - below.abs(), 0.0)
  label = Label { name, drop: @free_line(cell, wanted, name) }
  @cores.push(Mark { cell, fill: color(core.kind), radius: 3, role: :core(label) })
}

fn Marks.distance_south(self, from: Size, to: Size) -> F64 {
  F64(@frame.row(to) - @frame.row(from)) * cell_pixels(@frame)
}

// The first drop, from the wanted one down, that's on the page and a line clear of the other labels
// at this cell. A core's is also clear of its finding's, whose name it starts with.
fn Marks.free_line(self, cell: Size, wanted: F64, name: Str) -> F64 {
  taken = (@cores + @findings).filter_map(mark => {
    label = try mark.label()
    if mark.cell != cell and not name.starts_with("{label.name}.") { return none }
    some(@distance_south(cell, mark.cell) + label.drop)
  })

  var drop = max(wanted, F64(label_height - margin) - center(@frame, cell).1)
  for line in taken.sorted_by(line => line) {
    // Two that are just a line apart may come out a hair closer, as floats.
    if (drop - line).abs() < F64(label_height) - 0.001 { drop = line + F64(label_height) }
  }

  drop
}

// How far down the plan the lowest label reaches.
fn Marks.bottom(self) -> Int {
  baselines = (@cores + @findings).filter_map(mark => {
    mark.label().map(label => (center(@frame, mark.cell).1 + label.drop).ceil())
  })

  lowest = baselines.max_by(baseline => baseline) else return 0
  (lowest.to_int() else panic("a label is near the plan")) + outline_width
}

// A dot that later ones would hide grows to a ring around them, unless one of them has its color.
// The labels there then stand back from it.
fn Marks.draw(self) -> List<Html> {
  var marks = @cores + @findings, gaps = Map<Size, Int>()
  for at in reverse 0..marks.size {
    (cell, fill) = (marks[at].cell, marks[at].fill)
    above = marks[at + 1..].filter(other => other.cell == cell)
    widest = above.map(other => other.radius).max() else continue
    if marks[at].radius >= widest + ring_width or above.any(other => other.fill == fill) {
      continue
    }

    marks[at].radius = widest + ring_width
    gaps[cell] = marks[at].radius + 3
  }

  marks.map(mark => draw_mark(@frame, mark, gaps.get(mark.cell) else label_gap))
}

fn draw_mark(frame: Frame, mark: Mark, gap: Int) -> Html {
  (x, y) = center_text(frame, mark.cell)
  dot: Html = "<circle cx='{x}' cy='{y}' r='{mark.radius}' fill='{mark.fill}'/>"
  room = F64(plan_size + margin) - center(frame, mark.cell).0
  match mark.role {
    :spill(hollow) => {
      (from_x, from_y) = center_text(frame, hollow)
      "<path d='M{from_x} {from_y}L{x} {y}' stroke='navy' stroke-width='1'/>{dot}"
    }
    :finding(label) => {
      dy = label.drop.to_fixed(1).without_trailing_zeros()
      if label.width(gap) > room {
        "{dot}<text x='{x}' y='{y}' dx='{-gap}' dy='{dy}' text-anchor='end'>{label.name}</text>\n"
      } else {
        "{dot}<text x='{x}' y='{y}' dx='{gap}' dy='{dy}'>{label.name}</text>\n"
      }
    }
    :core(label) => {
      is_at_edge = max(label.width(gap), F64(core_label_width)) > room
      (anchor, dx) = if is_at_edge { ("end", -gap) } else { ("start", gap) }
      "{dot}<text x='{x}' y='{y}' dx='{dx}' dy='{label.drop.to_fixed(1)}' text-anchor='{anchor}'>{label.name}</text>\n"
    }
  }
}

// The room that it needs to the east of its dot. With less, it goes to the west.
fn Label.width(self, gap: Int) -> F64 { F64(gap + @name.size * letter_width + outline_width) }

fn center(frame: Frame, cell: Size) -> (F64, F64) {
  (x, y) = (F64(frame.column(cell)) + 0.5, F64(frame.row(cell)) + 0.5)
  (x * cell_pixels(frame), y * cell_pixels(frame))
}

fn center_text(frame: Frame, cell: Size) -> (Text, Text) {
  (x, y) = center(frame, cell)
  (x.to_fixed(1), y.to_fixed(1))
}
