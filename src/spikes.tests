import random
import ./sketches { around, limits, rough, sketch }

fn spike_cells(survey: Grid) -> List<List<Size>> {
  find(survey, limits).map(spike => spike.cells.sorted())
}

test "a lone cell is a spike from the spike height on, up or down" {
  expect spike_cells(sketch(["0 0 0", "0 {each(100, -100)} 0", "0 0 0"])) == [[4]]
  expect spike_cells(sketch(["0 0 0", "0 {each(99, -99)} 0", "0 0 0"])).is_empty()
}

test "a truck on a ramp is one spike, measured from the ground around it" {
  expect find(sketch(["0 10 20 30", "0 320 170 30", "0 10 20 30"]), limits) == [
    Spike {
      cells: [5, 6],
      direction: :up,
      base: 20,
      measurement: Measurement { deepest_cell: 5, depth: 300, volume: 4_500_000 },
    },
  ]
}

test "a patch over the spike area is ground, even if it's a single cell" {
  pair = sketch(["0 0 0 0", "0 900 900 0", "0 0 0 0"], cell_size: 400)
  expect find(pair, Limits { ..limits, max_spike_area_m2: 32 }).size == 1
  expect find(pair, Limits { ..limits, max_spike_area_m2: 31 }).is_empty()
  expect spike_cells(sketch(["0 0 0", "0 900 0", "0 0 0"], cell_size: 1000)).is_empty()
}

test "a wide hole, a ledge and a summit on a coarse grid are all ground" {
  expect spike_cells(sketch(["0 0 0 0", "0 -300 -300 0", "0 0 0 0"])).is_empty()
  ledge = sketch(["0 0 0", "0 300 600", "600 600 600"])
  expect find(ledge, Limits { ..limits, max_spike_area_m2: 1 }).is_empty()
  summit = sketch(["0 0 0", "0 300 0", "0 0 0"], cell_size: 1000)
  expect find(summit, Limits { ..limits, max_spike_area_m2: 100 }).is_empty()
}

// A bank that's 1 m high, around a floor of two cells.
fn banked(floor: Int) -> Grid {
  (ground, bank) = ("0 0 0 0 0 0", "0 100 100 100 100 0")
  sketch([ground, bank, "0 100 {floor} {floor} 100 0", bank, ground])
}

test "a hole with a bank around it is ground, but a truck's open bed is part of the truck" {
  expect spike_cells(banked(each(-300, -1, 0))).is_empty()
  expect spike_cells(banked(each(1, 50))).map(cells => cells.size) == [12]
}

test "a long truck on a slope is a spike, though its low end is below the ground at its high end" {
  ramp = "0 30 60 90 120 150 180 210 240 270"
  truck = "0 160 190 220 250 280 310 340 370 270"
  expect spike_cells(sketch([ramp, truck, ramp])) == [[11, 12, 13, 14, 15, 16, 17, 18]]
}

test "a peak beside a gap or the edge isn't known to be lone" {
  expect spike_cells(sketch(["0 0 0", "0 300 .", "0 0 0"])).is_empty()
  expect spike_cells(sketch(["0 0 0", "0 0 300", "0 0 0"])).is_empty()
}

test "whatever is set aside is small and walled in, and the rest is untouched" {
  var seen = 0
  for seed in 0..4000 {
    survey = rough(u64(seed), 300)
    found = find(survey, Limits { ..limits, max_spike_area_m2: 3 })
    seen += found.size
    for spike in found {
      expect spike.cells.size <= 3
      sign = if spike.direction is :up { 1 } else { -1 }
      for cell in spike.cells {
        walled = around(survey.frame, cell).count(other => {
          spike.cells.has(other)
            or ((survey.heights[cell], survey.heights[other]) is (some(a), some(b))
              and sign * (a - b) >= 100)
        })

        expect walled == 8
      }
    }

    for cell, height in set_aside(survey, found).heights {
      is_listed = found.any(spike => spike.cells.has(cell))
      expect height == if is_listed { none } else { survey.heights[cell] }
    }
  }

  expect seen > 50
}

test "every vehicle that's parked alone on a rough slope is found, and nothing else is" {
  frame = Frame { columns: 40, rows: 30, cell_size: 100 }
  for seed in 0..50 {
    var rng = random.new(u64(seed))
    var heights: List<Height?> = List.filled_by(frame.cell_count(), cell => {
      some(Height(10 * (cell / 40) - 7 * (cell % 40) + rng.below(10)))
    })

    // Each lot of 10 by 10 cells gets one vehicle, of up to 8 by 5.
    var parked = List<List<Size>>()
    for lot in 0..12 {
      corner = (lot / 4 * 10 + 1) * 40 + lot % 4 * 10 + 1
      (length, width, tall) = (1 + rng.below(8), 1 + rng.below(5), 130 + rng.below(300))
      cells = List.filled_by(length * width, at => Size(corner + at / length * 40 + at % length))
      for cell in cells {
        heights[cell] = heights[cell].map(height => Height(height + tall))
      }

      parked.push(cells)
    }

    expect spike_cells(Grid { frame, heights }) == parked
  }
}
