import random
import ./inspection { Inputs }
import ./sketches { flat, moved, sketch }

test "a run of cells ends at a break, and at the end of its row" {
  frame = Frame { columns: 3, rows: 2, cell_size: 100 }
  expect outline(frame, [1, 2, 3, 5]) == "M3 0v1h-2v-1zM1 1v1h-1v-1zM3 1v1h-1v-1z"
}

test "thinning keeps a cell of each block, even of one that's cut off" {
  expect thinned(sketch(["1 2 3", "4 5 6", ". 8 9"]), 2) == sketch(["1 3", ". 9"])
}

fn draw(inputs: Inputs) -> Text { svg(inputs.survey, inspection.run(inputs)) }

// The plan's elements that hold `mark`, in the order that they're drawn, without their brackets.
fn elements(plan: Str, mark: Str) -> List<Text> {
  plan.replace("><title>", " title=")
    .split('<')
    .filter(element => element.contains(mark))
    .map(element => "{element.trim().trim_suffix("/>")}")
}

// Ten columns, so that a cell is 100 pixels wide. It has one finding of each kind.
fn faulty_site() -> Inputs {
  survey = sketch([
    "50 50 50 50 50  50 50 50 50 90",
    "50 48 45 49 50  50 50 50 50 60",
    "50 50 50 49 50  50 50 50 50 50",
    "50 50 50 49 50 300 50 50 50 50",
    ".  50 50 49 50  50 50 50 50 50",
  ])
  var waste = flat(survey, 0)
  waste.heights[7] = 30
  Inputs { survey, permit: flat(survey, 55), limits: sketches.limits, waste: [waste] }
}

test "each finding is drawn over its own cells, in its kind's color" {
  expect elements(draw(faulty_site()), "title=") == [
    "path d='M10 0v1h-1v-1zM10 1v1h-1v-1z' fill='#d7301f' opacity='0.75' title=O1",
    "path d='M10 0v1h-1v-1z' fill='#f29e0c' opacity='0.75' title=S1",
    "path d='M8 0v1h-1v-1z' fill='#1a9850' opacity='0.75' title=C1",
    "path d='M3 1v1h-2v-1z' fill='#1f78d1' opacity='0.75' title=H1",
    "path d='M6 3v1h-1v-1z' fill='#b52cc4' opacity='0.75' title=X1",
    "path d='M1 4v1h-1v-1z' fill='#222222' opacity='0.75' title=U1",
  ]
}

test "each label is at the center of its finding's deepest cell" {
  plan = draw(faulty_site())
  expect elements(plan, "dx=") == [
    "text x='950.0' y='50.0' dx='10' dy='-6'>O1",
    "text x='950.0' y='50.0' dx='10' dy='10'>S1",
    "text x='750.0' y='50.0' dx='6' dy='-6'>C1",
    "text x='250.0' y='150.0' dx='6' dy='-6'>H1",
    "text x='550.0' y='350.0' dx='6' dy='-6'>X1",
    "text x='50.0' y='450.0' dx='6' dy='-6'>U1",
  ]

  expect elements(plan, "0.0' r=").filter(dot => not dot.contains("navy")) == [
    "circle cx='950.0' cy='50.0' r='7' fill='#d7301f'",
    "circle cx='950.0' cy='50.0' r='3' fill='#f29e0c'",
    "circle cx='750.0' cy='50.0' r='3' fill='#1a9850'",
    "circle cx='250.0' cy='150.0' r='3' fill='#1f78d1'",
    "circle cx='550.0' cy='350.0' r='3' fill='#b52cc4'",
    "circle cx='50.0' cy='450.0' r='3' fill='#222222'",
  ]
}

test "each hollow has a line from its deepest cell to where it spills, on a tall site too" {
  // Five rows, so that a cell is 200 pixels wide. The southern hollow is the larger.
  survey = sketch(["9 9 9 9", "5 3 9 9", "9 9 9 9", "9 2 1 9", "9 9 9 6"])
  plan = draw(Inputs { survey, permit: flat(survey, 9), limits: sketches.limits })
  expect elements(plan, "stroke='navy'") == [
    "path d='M500.0 700.0L700.0 900.0' stroke='navy' stroke-width='1'",
    "path d='M300.0 300.0L100.0 300.0' stroke='navy' stroke-width='1'",
  ]

  expect elements(plan, "r='3' fill='navy'") == [
    "circle cx='700.0' cy='900.0' r='3' fill='navy'",
    "circle cx='100.0' cy='300.0' r='3' fill='navy'",
  ]

  expect elements(plan, "dx=")
    == ["text x='500.0' y='700.0' dx='6' dy='-6'>H1", "text x='300.0' y='300.0' dx='6' dy='-6'>H2"]
  expect plan.contains(`width="1060" height="1100"`) and plan.contains(`"scale(200)"`)
}

test "all findings are drawn, and the 20 largest of each kind are labeled" {
  // There are 25 heaps that grow toward the east, and a gap. A cell is 20 pixels wide.
  survey = sketch(["{List.filled_by(25, heap => "{heap + 1}").join(" 0 ")} ."])
  plan = draw(Inputs { survey, permit: flat(survey, 0), limits: sketches.limits })
  expect elements(plan, "title=O").size == 25
  heaps = List.filled_by(20, at => "text x='{970 - 40 * at}.0' y='10.0' dx='6' dy='-6'>O{at + 1}")
  expect elements(plan, "dx=") == heaps + ["text x='990.0' y='10.0' dx='6' dy='-6'>U1"]
}

test "the legend names each color" {
  plan = draw(faulty_site())
  fills = elements(plan, "r='6'").map(key => "{key.cut_text("fill=").1 else ""}".replace("'", ""))
  names = elements(plan, "y='28'").map(name => "{name.cut('>').1 else ""}")
  expect List.filled_by(fills.size, at => "{fills[at]} {names[at]}") == [
    "#d7301f Overfill",
    "#f29e0c Steep faces",
    "#1a9850 Thin cover",
    "#1f78d1 Hollows",
    "#b52cc4 Spikes set aside",
    "#222222 Unsurveyed",
    "navy Spill point",
  ]
}

// A hollow that spills under a truck, which may hold it back. A cell is 200 pixels wide.
fn dammed_site() -> Inputs {
  rim = "30 30 30 30 30"
  survey = sketch([rim, "30 20 30 30 30", "30 0 200 10 5", "30 20 30 30 30", rim])
  Inputs { survey, permit: flat(survey, 30), limits: sketches.limits }
}

test "a possible hollow is drawn under the hollow that it takes in, and both labels show" {
  plan = draw(dammed_site())
  expect elements(plan, "title=") == [
    "path d='M2 1v1h-1v-1zM2 2v1h-1v-1zM2 3v1h-1v-1z' fill='#2ed3dc' opacity='0.75' title=P1",
    "path d='M2 2v1h-1v-1z' fill='#1f78d1' opacity='0.75' title=H1",
    "path d='M3 2v1h-1v-1z' fill='#b52cc4' opacity='0.75' title=X1",
  ]

  expect elements(plan, "x='300.0' ") == [
    "circle cx='300.0' cy='500.0' r='7' fill='#2ed3dc'",
    "text x='300.0' y='500.0' dx='6' dy='20'>P1",
    "circle cx='300.0' cy='500.0' r='3' fill='#1f78d1'",
    "text x='300.0' y='500.0' dx='6' dy='-6'>H1",
  ]
}

test "the legend has a key for possible hollows when there are any, and still fits the page" {
  plan = draw(dammed_site())
  expect elements(plan, "r='6' fill='#2ed3dc'") == ["circle cx='598' cy='23' r='6' fill='#2ed3dc'"]
  expect elements(plan, "y='28'")[4..] == [
    "text x='609' y='28'>Possible hollows",
    "text x='757' y='28'>Spikes set aside",
    "text x='905' y='28'>Unsurveyed",
  ]

  expect elements(plan, "y='54'") == ["text x='17' y='54'>Spill point"]
  expect elements(plan, "y='80'").size == 1 and plan.contains(`width="1060" height="1126"`)
}

test "the backdrop is lighter on higher ground, bare at a gap, and veiled beyond the footprint" {
  plan =
    draw(Inputs { survey: sketch(["0 . 15"]), permit: sketch(["0 0 ."]), limits: sketches.limits })
  expect elements(plan, "hsl").filter(band => not band.contains("d=''")) == [
    "path d='M1 0v1h-1v-1z' transform='scale(1)' fill='hsl(40, 15%, 62%)'",
    "path d='M3 0v1h-1v-1z' transform='scale(1)' fill='hsl(40, 15%, 92%)'",
  ]

  expect elements(plan, "#e4eedb") == ["path d='M3 0v1h-1v-1z' fill='#e4eedb' opacity='0.8'"]
}

test "a thinned backdrop is scaled back up to fill the site" {
  survey = sketch(["0 ".repeat(2000)])
  expect elements(draw(Inputs { survey, permit: survey, limits: sketches.limits }), "62%")
    == ["path d='M1000 0v1h-1000v-1z' transform='scale(2)' fill='hsl(40, 15%, 62%)'"]
}

fn draw_noisy(survey: Grid, top: grid.Height) -> Text {
  draw(Inputs { survey, permit: flat(survey, top), limits: sketches.noisy_limits })
}

test "real cores are drawn in full color over their paler finding, and noise is left out" {
  plan = draw_noisy(sketch(["20 1 9 1 16 0 9 0 17 ."]), 0)
  expect elements(plan, "title=") == [
    "path d='M5 0v1h-5v-1z' fill='#d7301f' opacity='0.25' title=O1",
    "path d='M1 0v1h-1v-1z' fill='#d7301f' opacity='0.75' title=O1.1",
    "path d='M5 0v1h-1v-1z' fill='#d7301f' opacity='0.75' title=O1.2",
    "path d='M9 0v1h-1v-1z' fill='#d7301f' opacity='0.75' title=O2",
    "path d='M10 0v1h-1v-1z' fill='#222222' opacity='0.75' title=U1",
  ]

  expect elements(plan, "dx=") == [
    "text x='50.0' y='50.0' dx='6' dy='-22.0' text-anchor='start'>O1.1",
    "text x='450.0' y='50.0' dx='6' dy='-22.0' text-anchor='start'>O1.2",
    "text x='50.0' y='50.0' dx='6' dy='-6'>O1",
    "text x='850.0' y='50.0' dx='6' dy='-6'>O2",
    "text x='950.0' y='50.0' dx='6' dy='-6'>U1",
  ]
}

test "the legend only explains the paler color with noise limits, and still fits the page" {
  plan = draw_noisy(sketch(["20 1"]), 0)
  expect elements(plan, "paler").size == 1 and elements(plan, "y='80'") == elements(plan, "paler")
  expect plan.contains(`width="1060" height="626"`) and not draw(faulty_site()).contains("paler")
}

test "the first 20 cores of each kind that have rows are labeled" {
  // The largest overfill is all one core. Two more have 15 cores each, and there's a hollow.
  (whole, joined) = ("20 ".repeat(20), "16 1 ".repeat(15))
  rim = "0 ".repeat(82)
  plan =
    draw_noisy(sketch(["{whole} 0 {joined} 0 {joined}", rim, "0 -16 -1 {"0 ".repeat(79)}", rim]), 0)
  expect elements(plan, "title=O").size == 33
  names = elements(plan, "text-anchor").map(text => "{text.cut('>').1 else ""}")
  expect names
    == List.filled_by(15, at => "O2.{at + 1}") + List.filled_by(5, at => "O3.{at + 1}") + ["H1.1"]
}

// How far down the plan the label with this name stands.
fn baseline(plan: Str, name: Str) -> F64 {
  [text] =
    elements(plan, "dx=").filter(text => text.ends_with(">{name}")) else panic("expected one")
  values = text.split('\'').list()
  (values[3].to_float() else panic("no y")) + (values[7].to_float() else panic("no dy"))
}

test "a core's label is a line clear of its finding's, however near the core is" {
  // A cell is 4 pixels wide. The finding's deepest cell is in the middle, and is a core too.
  var heights = List.filled(250, "1")
  heights[125] = "30"
  heights[125 + each(-5, -4, -3, -2, 2, 3, 4, 5)] = "20"
  plan = draw_noisy(sketch(heights), 0)
  expect (baseline(plan, each("O1.1", "O1.2")) - baseline(plan, "O1")).abs() >= 16.0
}

test "a hollow, a possible hollow and their cores have four lines at one point" {
  rim = "30 30 30 30 30"
  plan = draw_noisy(sketch([rim, "30 28 30 30 30", "30 0 200 20 5", "30 18 30 30 30", rim]), 30)
  expect ["H1.1", "H1", "P1", "P1.1"].map(name => baseline(plan, name))
    == [478.0, 494.0, 520.0, 536.0]
}

test "a core's label at the eastern edge goes to the west of its dot" {
  expect elements(draw_noisy(sketch(["{"1 ".repeat(49)} 20"]), 0), "text-anchor")
    == ["text x='990.0' y='10.0' dx='-6' dy='-22.0' text-anchor='end'>O1.1"]
}

test "the plan grows to show footprint past the survey, with each finding at its own place" {
  // The footprint reaches a cell past the north and two past the west, so a cell is 200 pixels
  // wide.
  survey = sketch(["30 30 30", "30 0 20", "30 18 30", "30 30 30"])
  permit = moved(sketch(["30 . . .", ". . . 30", ". . . 30", ". . . 30"]), -2, 1)
  plan = draw(Inputs { survey, permit, limits: sketches.noisy_limits })
  expect elements(plan, "title=") == [
    "path d='M4 2v1h-1v-1zM4 3v1h-1v-1z' fill='#1f78d1' opacity='0.25' title=H1",
    "path d='M4 2v1h-1v-1z' fill='#1f78d1' opacity='0.75' title=H1.1",
    "path d='M1 0v1h-1v-1z' fill='#222222' opacity='0.75' title=U1",
  ]

  expect elements(plan, "dx=") == [
    "text x='700.0' y='500.0' dx='6' dy='-22.0' text-anchor='start'>H1.1",
    "text x='700.0' y='500.0' dx='6' dy='-6'>H1",
    "text x='100.0' y='100.0' dx='6' dy='-6'>U1",
  ]

  expect elements(plan, "r='3' fill='navy'") == ["circle cx='900.0' cy='500.0' r='3' fill='navy'"]
  expect elements(plan, "translate(2 1)").size == 1 and plan.contains(`"scale(200)"`)
  expect plan.contains(">5 x 5 cells of 1.00 m from -2.000 E, 0.000 N. North is up")
}

test "the plan grows to the south and east too, but not for a permit's blank margin" {
  survey = sketch(["0 0", "0 0"])
  permit = moved(sketch([". . . . .", ". 0 0 . .", ". 0 0 . .", ". . . 0 .", ". . . . ."]), -1, -2)
  plan = draw(Inputs { survey, permit, limits: sketches.limits })
  expect elements(plan, "title=")
    == ["path d='M3 2v1h-1v-1z' fill='#222222' opacity='0.75' title=U1"]
  expect plan.contains(">3 x 3 cells of 1.00 m from 0.000 E, -1.000 N. North is up")
}

test "a heap that's too high and too steep has two dots, and two labels on their own lines" {
  // A cone that's 5 m high and 10 m in radius.
  heights = List.filled_by(41 * 41, cell => {
    (east, south) = (cell % 41 - 20, cell / 41 - 20)
    some(grid.Height(max(500 - (2500 * (east * east + south * south)).isqrt(), 0)))
  })

  survey = Grid { frame: Frame { columns: 41, rows: 41, cell_size: 100 }, heights }
  plan = draw(Inputs { survey, permit: flat(survey, 200), limits: sketches.limits })
  expect elements(plan, "x='500.0' ") == [
    "circle cx='500.0' cy='500.0' r='7' fill='#d7301f'",
    "text x='500.0' y='500.0' dx='10' dy='-6'>O1",
    "circle cx='500.0' cy='500.0' r='3' fill='#f29e0c'",
    "text x='500.0' y='500.0' dx='10' dy='10'>S1",
  ]
}

test "a finding's label at the eastern edge goes to the west of its dot" {
  survey = sketch(["{"9 0 ".repeat(11)} {"0 ".repeat(277)} 1"])
  plan = draw(Inputs { survey, permit: flat(survey, 0), limits: sketches.limits })
  expect elements(plan, "text-anchor")
    == ["text x='998.3' y='1.7' dx='-6' dy='-6' text-anchor='end'>O12"]
}

fn attribute(element: Str, name: Str) -> Str {
  (element.cut_text(" {name}='").1 else panic("no {name}")).cut('\'').0
}

fn number(element: Str, name: Str) -> F64 {
  attribute(element, name).to_float() else panic("not a number")
}

// A label as it's read back, with its outline, in pixels from the plan's northwest corner. Its
// letters are taken to be as large as those of DejaVu Sans Bold, which is a wide font.
data Printed { name: Text, place: (F64, F64), baseline: F64, left: F64, right: F64 }

fn printed_labels(plan: Str) -> List<Printed> {
  elements(plan, "dx=").map(text => {
    name = text.cut('>').1 else panic("no name")
    (x, y) = (number(text, "x"), number(text, "y"))
    width = 12.0 + 9.8 * F64(name.size - 1)
    left = x + number(text, "dx") - if text.contains("'end'") { width } else { 0.0 }
    baseline = y + number(text, "dy")
    Printed { name, place: (x, y), baseline, left: left - 1.5, right: left + width + 1.5 }
  })
}

// The colors that can be seen at a place. A dot's white outline hides 1.5 pixels around it.
fn colors_showing(plan: Str, place: (F64, F64)) -> List<Text> {
  dots = elements(plan, "circle").filter(dot => (number(dot, "cx"), number(dot, "cy")) == place)
  var colors = List<Text>(), hidden = 0.0
  for dot in reverse dots {
    if number(dot, "r") >= hidden + 2.0 { colors.push(attribute(dot, "fill")) }
    hidden = max(hidden, number(dot, "r") + 1.5)
  }

  colors
}

// A strip of small cells, lying east or south, with faults of every kind crowded at both its ends.
fn crowded_site(seed: Int) -> Inputs {
  var rng = random.new(u64(seed))
  (long, short) = ([8, 60, 300][seed % 3], 1 + rng.below(6))
  (columns, rows) = if seed % 2 == 0 { (long, short) } else { (short, long) }
  frame = Frame { columns, rows, cell_size: 100 }
  var survey = List<grid.Height?>(), permit = List<grid.Height?>(), waste = List<grid.Height?>()
  for cell in 0..frame.cell_count() {
    along = if seed % 2 == 0 { frame.column(cell) } else { frame.row(cell) }
    is_rough = along < 7 or along >= long - 7
    roll = if is_rough { rng.below(25) } else { 24 }
    height = grid.Height(if roll == 0 { 400 } else if roll < 24 { rng.below(90) } else { 0 })
    survey.push(if roll == 1 { none } else { height })
    permit.push(grid.Height(height - if is_rough { rng.below(40) - 10 } else { 0 }))
    waste.push(grid.Height(height - if is_rough { rng.below(45) } else { 30 }))
  }

  Inputs {
    survey: Grid { frame, heights: survey },
    permit: Grid { frame, heights: permit },
    limits: if seed % 5 == 0 { sketches.limits } else { sketches.noisy_limits },
    waste: [Grid { frame, heights: waste }],
  }
}

test "on any plan, each label is on the page, and each label and kind at one place shows" {
  var crowded = 0
  for seed in 0..500 {
    plan = draw(crowded_site(seed))
    labels = printed_labels(plan)

    // The legend is always the last group, and the page ends below it.
    legend = elements(plan, "translate(0 ").last() else panic("no legend")
    legend_y = legend.trim_suffix(")\">").cut_last(' ').1?.to_float() else panic("no height")
    for label in labels {
      expect -30.0 <= label.left and label.right <= 1030.0
      expect -30.0 <= label.baseline - 14.5 and label.baseline + 1.5 <= legend_y + 17.0

      others = labels.filter(other => other.place == label.place and other.name != label.name)
      expect others.all(other => (other.baseline - label.baseline).abs() > 15.8)
      if others.size >= 3 { crowded += 1 }

      kind = Kind.all.first_where(kind => label.name.starts_with(kind.letter)) else panic("no kind")
      expect colors_showing(plan, label.place).has(color(kind))

      // A core is also a line clear of its finding, wherever that is.
      if label.name.cut('.') is (parent, some(_)) {
        expect labels.all(
          other => other.name != parent or (other.baseline - label.baseline).abs() > 15.8
        )
      }
    }

    for spill in elements(plan, "r='")
        .filter(dot => dot.ends_with("'navy'") and not dot.contains("r='6'")) {
      expect colors_showing(plan, (number(spill, "cx"), number(spill, "cy"))).has("navy")
    }
  }

  expect crowded > 200
}
