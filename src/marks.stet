// Lays out the plan's dots and labels, so that none hides another at the same location, and each is
// on the page. Lengths are in pixels.
part of plan

const font_size = 14  // No letter is wider or taller than this.
const label_height = 16
const label_gap = 6      // From the center of its dot.
const outline_width = 2  // The white around a label or a dot, rounded up.
const dot_radius = 3
const ring_width = 4  // How much wider a dot is than the one that's drawn on it.

data Mark { cell: Size, fill: Text, radius: Int, role: Role }

// A spill point has no label, but has a line from its hollow's location.
type Role = labeled(Label) | spill_from(Size)

// `drop` is how far its baseline is below the dot.
data Label { name: Text, drop: F64, style: Style }

// Findings and cores could share one style, but that would change the bytes of every plan that has
// a core. A core's label turns west where a long one such as O12.345 would have to, and a finding's
// only where it has to itself. A terse label leaves out the default anchor and a trailing ".0".
table Style | least_width: Int | is_terse: Bool {
  finding   | 0                | true
  core      | 80               | false
}

fn Mark.label(self) -> Label? {
  if @role is :labeled(label) { label } else { none }
}

// The cores are drawn first.
type Marks { frame: Frame, cores: List<Mark> = [], findings: List<Mark> = [] }

// The radius of a finding's dot, and its label's drop, where nothing is in their way. A possible
// hollow often has the location of a hollow that it takes in. So its dot is always wide enough to
// be a ring around that one's, and its label is as far below the dot as others are above it.
fn usual_mark(kind: Kind) -> (Int, F64) {
  if kind is :possible_hollow {
    (dot_radius + ring_width, F64(label_gap + font_size))
  } else {
    (dot_radius, F64(-label_gap))
  }
}

// Returns the finding's mark, for its cores to keep clear of.
fn Marks.add_finding(edit self, finding: Finding, name: Str) -> Mark {
  (cell, (radius, usual)) = (finding.location(), usual_mark(finding.kind))
  if finding.detail is some(:fills_to(_, some(spill))) {
    @findings.push(Mark {
      cell: spill.cell,
      fill: spill_color,
      radius: dot_radius,
      role: :spill_from(cell),
    })
  }

  label = Label { name, drop: @free_line(cell, usual), style: :finding }
  mark = Mark { cell, fill: color(finding.kind), radius, role: :labeled(label) }
  @findings.push(mark)
  mark
}

// A label that would share a line with its finding's moves to the next line, on its own side. If
// they're level, it moves away from the dot. `parent` is the finding's mark, if it has one.
fn Marks.add_core(edit self, finding: Finding, parent: Mark?, core: Finding, name: Str) {
  (cell, usual) = (core.location(), usual_mark(core.kind).1)
  below = @distance_south(finding.location(), cell)
  side = if below > 0.0 or (below == 0.0 and usual > 0.0) { 1.0 } else { -1.0 }
  wanted = usual + side * max(F64(label_height) - below.abs(), 0.0)
  label = Label { name, drop: @free_line(cell, wanted, parent), style: :core }
  @cores.push(Mark { cell, fill: color(core.kind), radius: dot_radius, role: :labeled(label) })
}

fn Marks.distance_south(self, from: Size, to: Size) -> F64 {
  F64(@frame.row(to) - @frame.row(from)) * cell_pixels(@frame)
}

// The first drop, from the wanted one down, that's on the page and a line clear of the other labels
// at this cell, and of the parent's wherever that is.
fn Marks.free_line(self, cell: Size, wanted: F64, parent: Mark? = none) -> F64 {
  var in_the_way = (@cores + @findings).filter(mark => mark.cell == cell)
  if parent is some(mark) { in_the_way.push(mark) }
  taken = in_the_way.filter_map(mark => {
    mark.label().map(label => @distance_south(cell, mark.cell) + label.drop)
  })

  var drop = max(wanted, F64(label_height - margin) - center(@frame, cell).1)
  for line in taken.sorted_by(line => line) {
    // Two that are just a line apart may come out a hair closer, as floats.
    if (drop - line).abs() < F64(label_height) - 0.001 { drop = line + F64(label_height) }
  }

  drop
}

// How far down the plan the lowest label reaches.
fn Marks.bottom(self) -> Int {
  baselines = (@cores + @findings).filter_map(mark => {
    mark.label().map(label => (center(@frame, mark.cell).1 + label.drop).ceil())
  })

  lowest = baselines.max_by(baseline => baseline) else return 0
  (lowest.to_int() else panic("a label is near the plan")) + outline_width
}

// A dot that later ones would hide grows to a ring around them, unless one of them has its color.
// The labels there then stand back from it.
fn Marks.draw(self) -> List<Html> {
  var marks = @cores + @findings, gaps = Map<Size, Int>()
  for at in reverse 0..marks.size {
    (cell, fill) = (marks[at].cell, marks[at].fill)
    above = marks[at + 1..].filter(other => other.cell == cell)
    widest = above.map(other => other.radius).max() else continue
    if marks[at].radius >= widest + ring_width or above.any(other => other.fill == fill) {
      continue
    }

    marks[at].radius = widest + ring_width
    gaps[cell] = label_gap + marks[at].radius - dot_radius
  }

  marks.map(mark => draw_mark(@frame, mark, gaps.get(mark.cell) else label_gap))
}

fn draw_mark(frame: Frame, mark: Mark, gap: Int) -> Html {
  (x, y) = center_text(frame, mark.cell)
  dot: Html = "<circle cx='{x}' cy='{y}' r='{mark.radius}' fill='{mark.fill}'/>"
  match mark.role {
    :labeled(label) => "{dot}{draw_label(frame, mark.cell, label, gap)}\n"
    :spill_from(hollow) => {
      (from_x, from_y) = center_text(frame, hollow)
      "<path d='M{from_x} {from_y}L{x} {y}' stroke='{spill_color}' stroke-width='1'/>{dot}"
    }
  }
}

// A label goes to the east of its dot if the page has room for it there, and otherwise to the west.
fn draw_label(frame: Frame, cell: Size, label: Label, gap: Int) -> Html {
  width = max(gap + label.name.size * font_size + outline_width, label.style.least_width)
  is_west = F64(width) > F64(plan_size + margin) - center(frame, cell).0
  (dx, side) = if is_west { (-gap, "end") } else { (gap, "start") }

  (x, y) = center_text(frame, cell)
  drop = label.drop.to_fixed(1)
  dy = if label.style.is_terse { drop.without_trailing_zeros() } else { drop }
  anchor = if label.style.is_terse and not is_west { none } else { some(side) }
  "<text x='{x}' y='{y}' dx='{dx}' dy='{dy}' text-anchor='{anchor}'>{label.name}</text>"
}

fn center(frame: Frame, cell: Size) -> (F64, F64) {
  (x, y) = (F64(frame.column(cell)) + 0.5, F64(frame.row(cell)) + 0.5)
  (x * cell_pixels(frame), y * cell_pixels(frame))
}

fn center_text(frame: Frame, cell: Size) -> (Text, Text) {
  (x, y) = center(frame, cell)
  (x.to_fixed(1), y.to_fixed(1))
}
