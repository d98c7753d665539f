import random
import ./models { around, can_escape }
import ./sketches { limits, rough, sketch }

fn spike_cells(survey: Grid) -> List<List<Size>> {
  find(survey, limits).map(spike => spike.cells.sorted())
}

test "a lone cell is a spike from the spike height on, up or down" {
  expect spike_cells(sketch(["0 0 0", "0 {each(100, -100)} 0", "0 0 0"])) == [[4]]
  expect spike_cells(sketch(["0 0 0", "0 {each(99, -99)} 0", "0 0 0"])).is_empty()
}

test "a truck on a ramp is one spike, measured from the ground around it" {
  expect find(sketch(["0 10 20 30", "0 320 170 30", "0 10 20 30"]), limits) == [
    Spike {
      cells: [5, 6],
      direction: :up,
      base: 20,
      measurement: Measurement { deepest_cell: 5, depth: 300, volume: 4_500_000 },
    },
  ]
}

test "an island over the spike area is ground, even if it's a single cell" {
  pair = sketch(["0 0 0 0", "0 900 900 0", "0 0 0 0"], cell_size: 400)
  expect find(pair, Limits { ..limits, max_spike_area_m2: 32 }).size == 1
  expect find(pair, Limits { ..limits, max_spike_area_m2: 31 }).is_empty()
  expect spike_cells(sketch(["0 0 0", "0 900 0", "0 0 0"], cell_size: 1000)).is_empty()
}

test "a wide hole, a ledge and a summit on a coarse grid are all ground" {
  expect spike_cells(sketch(["0 0 0 0", "0 -300 -300 0", "0 0 0 0"])).is_empty()
  ledge = sketch(["0 0 0", "0 300 600", "600 600 600"])
  expect find(ledge, Limits { ..limits, max_spike_area_m2: 1 }).is_empty()
  summit = sketch(["0 0 0", "0 300 0", "0 0 0"], cell_size: 1000)
  expect find(summit, Limits { ..limits, max_spike_area_m2: 100 }).is_empty()
}

// A bank that's 1 m high, around a floor of two cells.
fn banked(floor: Int) -> Grid {
  (ground, bank) = ("0 0 0 0 0 0", "0 100 100 100 100 0")
  sketch([ground, bank, "0 100 {floor} {floor} 100 0", bank, ground])
}

test "a hole with a bank around it is ground, but a truck's open bed is part of the truck" {
  expect spike_cells(banked(each(-300, -1, 0, 1, 49))).is_empty()
  expect spike_cells(banked(each(50, 99))).map(cells => cells.size) == [12]
}

test "a long truck on a slope is a spike, though its low end is below the ground at its high end" {
  ramp = "0 30 60 90 120 150 180 210 240 270"
  truck = "0 160 190 220 250 280 310 340 370 270"
  expect spike_cells(sketch([ramp, truck, ramp])) == [[11, 12, 13, 14, 15, 16, 17, 18]]
}

test "a peak beside a gap or the edge isn't known to be lone" {
  expect spike_cells(sketch(["0 0 0", "0 300 .", "0 0 0"])).is_empty()
  expect spike_cells(sketch(["0 0 0", "0 0 300", "0 0 0"])).is_empty()
}

test "whatever is set aside is small and walled in, and the rest is untouched" {
  var seen = 0
  for seed in 0..4000 {
    survey = rough(u64(seed), 300)
    found = find(survey, Limits { ..limits, max_spike_area_m2: 3 })
    seen += found.size
    for spike in found {
      expect spike.cells.size <= 3
      sign = if spike.direction is :up { 1 } else { -1 }
      for cell in spike.cells {
        walled = around(survey.frame, cell).count(other => {
          spike.cells.has(other)
            or ((survey.heights[cell], survey.heights[other]) is (some(a), some(b))
              and sign * (a - b) >= 100)
        })

        expect walled == 8
      }
    }

    for cell, height in set_aside(survey, found).heights {
      is_listed = found.any(spike => spike.cells.has(cell))
      expect height == if is_listed { none } else { survey.heights[cell] }
    }
  }

  expect seen > 50
}

test "every vehicle that's parked alone on a rough slope is found, and nothing else is" {
  frame = Frame { columns: 40, rows: 30, cell_size: 100 }
  for seed in 0..50 {
    var rng = random.new(u64(seed))
    var heights: List<Height?> = List.filled_by(frame.cell_count(), cell => {
      some(Height(10 * (cell / 40) - 7 * (cell % 40) + rng.below(10)))
    })

    // Each lot of 10 by 10 cells gets one vehicle, of up to 8 by 5.
    var parked = List<List<Size>>()
    for lot in 0..12 {
      corner = (lot / 4 * 10 + 1) * 40 + lot % 4 * 10 + 1
      (length, width, tall) = (1 + rng.below(8), 1 + rng.below(5), 130 + rng.below(300))
      cells = List.filled_by(length * width, at => Size(corner + at / length * 40 + at % length))
      for cell in cells {
        heights[cell] = heights[cell].map(height => Height(height + tall))
      }

      parked.push(cells)
    }

    expect spike_cells(Grid { frame, heights }) == parked
  }
}

// An even slope in any direction, with a closed bank of any size, thickness and height on it.
// Returns the survey and the bank's cells.
fn banked_slope(edit rng: random.Rng) -> (Grid, List<Size>) {
  (thickness, tall) = (1 + rng.below(2), 1 + rng.below(400))
  (wide, long) = (2 * thickness + 1 + rng.below(8), 2 * thickness + 1 + rng.below(8))
  frame = Frame { columns: wide + 4, rows: long + 4, cell_size: 100 }

  // In millimeters for each cell, so that the heights are rounded.
  steepest = [0, 30, 300, 1500][rng.below(4)]
  (east, south) = (rng.below(2 * steepest + 1) - steepest, rng.below(2 * steepest + 1) - steepest)
  var heights = List<Height?>(), bank = List<Size>()
  for cell in 0..frame.cell_count() {
    (x, y) = (cell % frame.columns - 2, cell / frame.columns - 2)
    is_bank = 0 <= min(min(x, wide - 1 - x), min(y, long - 1 - y)) < thickness
    heights.push(Height((east * x + south * y).floor_div(10) + if is_bank { tall } else { 0 }))
    if is_bank { bank.push(cell) }
  }

  (Grid { frame, heights }, bank)
}

test "no part of a closed bank on an even slope is set aside, whatever the limits" {
  min_spike_height_cm = each(0, 1, 2, 100, 101)
  for seed in 0..600 {
    var rng = random.new(u64(seed))
    (survey, bank) = banked_slope(edit rng)
    site = Limits { ..limits, min_spike_height_cm, max_spike_area_m2: rng.below(120) }
    expect not find(survey, site).any(spike => spike.cells.any(cell => bank.has(cell)))
  }
}

// Walls the island up, and searches for a way off the grid from each other cell.
fn model_encloses(frame: Frame, island: [Size]) -> Bool {
  heights = List.filled_by(frame.cell_count(), cell => some(Height(Int(island.has(cell)))))
  walled = Grid { frame, heights }
  var beside = island.flat_map(cell => around(frame, cell)).sorted()
  beside.dedup()
  beside.any(cell => not island.has(cell) and not can_escape(walled, cell, 0))
}

// Whether the cell is less than half of `spike_height` above its ground line in this direction.
fn model_is_low(survey: Grid, island: [Size], cell: Size, stride: Int, spike_height: Int) -> Bool {
  var back = 1, ahead = 1
  while island.has(cell - back * stride) { back += 1 }
  while island.has(cell + ahead * stride) { ahead += 1 }
  (from, to) = (survey.reading(cell - back * stride), survey.reading(cell + ahead * stride))
  2 * (survey.reading(cell) - from) * (back + ahead) - 2 * (to - from) * back
    < spike_height * (back + ahead)
}

test "a raised island of any shape is a spike unless it encloses a cell or has a low one" {
  frame = Frame { columns: 9, rows: 8, cell_size: 100 }
  var enclosing = 0, low = 0, lone = 0
  for seed in 0..1000 {
    var rng = random.new(u64(seed))
    is_raised = List.filled_by(frame.cell_count(), cell => {
      not frame.is_edge(cell) and rng.below(10) < 5 + seed % 5
    })

    island = areas.connected(frame, is_raised).max_by(cells => cells.size)?.sorted() else continue

    // Uneven ground, and an island that may have beds at about half the spike height.
    var heights = List.filled_by(frame.cell_count(), _ => some(Height(rng.below(4))))
    for cell in island {
      is_inner = around(frame, cell).all(other => island.has(other))
      heights[cell] = Height(if is_inner and rng.below(2) == 0 { 50 + rng.below(6) } else { 200 })
    }

    // A yard that's small enough would join the island, so the area limit leaves it no room.
    survey = Grid { frame, heights }
    spike_height = 100 + seed % 2
    site = Limits { ..limits, min_spike_height_cm: spike_height, max_spike_area_m2: island.size }
    found = find(survey, site).map(spike => spike.cells.sorted())
    if model_encloses(frame, island) {
      enclosing += 1
      expect found.is_empty()
    } else if island.any(cell => {
      [1, frame.columns].any(stride => model_is_low(survey, island, cell, stride, spike_height))
    }) {
      low += 1
      expect found.is_empty()
    } else {
      lone += 1
      expect found == [island]
    }
  }

  expect enclosing > 50 and low > 50 and lone > 50
}

test "a ring around a large yard is a spike only if a route leaves the yard, even by a corner" {
  var survey = sketch(["0 ".repeat(11)[..]; 11])
  for cell in 0..121 {
    if max((cell % 11 - 5).abs(), (cell / 11 - 5).abs()) == 4 { survey.heights[cell] = 150 }
  }

  expect spike_cells(survey).is_empty()
  survey.heights[each(12, 16, 20, 56, 64, 100, 104, 108)] = 0
  expect spike_cells(survey).map(cells => cells.size) == [31]
}
