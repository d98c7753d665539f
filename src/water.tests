import ./areas { Measurement }
import ./models { can_escape, model_water_depth }
import ./sketches { rough, sketch }

test "hollows are exactly where a search finds no way out" {
  var seen = 0
  for seed in 0..2000 {
    ground = rough(u64(seed), 3 + seed % 12)
    depths = List.filled_by(ground.heights.size, cell => model_water_depth(ground, cell))
    found = hollows(ground)
    seen += found.size
    for cell, depth in depths {
      expect found.count(hollow => hollow.cells.has(cell)) == Int(depth > 0)
    }

    for hollow in found {
      expect hollow.measurement.volume == hollow.cells.sum(cell => depths[cell]) * 10_000
      spill = hollow.spill else panic("a hollow spills")
      expect ground.heights[spill.cell] == hollow.level

      // The overflow gets away without passing back through the hollow.
      var heights = copy ground.heights
      for cell in hollow.cells { heights[cell] = 99 }
      expect can_escape(Grid { ..ground, heights }, spill.cell, hollow.level)
    }
  }

  expect seen > 200
}

test "a hollow spills at its notch, and not at a shelf of the same height" {
  expect hollows(sketch(["9 9 9 9 9", "9 5 1 3 5", "9 9 9 9 9"])) == [
    Hollow {
      cells: [7, 8],
      measurement: Measurement { deepest_cell: 7, depth: 4, volume: 60_000 },
      level: 5,
      spill: Spill { cell: 9, covers_gap: false },
    },
  ]
}

test "water leaves over level ground, and through a corner" {
  expect hollows(sketch(["9 9 9 9", "9 1 1 1", "9 9 9 9"])).is_empty()
  expect hollows(sketch(["9 9 9", "9 1 9", "9 9 0"])).is_empty()
}

test "a gap isn't a hollow, and a gap in the rim may be a way out" {
  expect hollows(sketch(["9 9 9", "9 . 9", "9 9 9"])).is_empty()
  expect hollows(sketch(["-1 -1 -1", "-1 -9 .", "-1 -1 -1"])).is_empty()
}

test "a gap in the floor, as standing water leaves, doesn't hide or split a hollow" {
  [hollow] = hollows(sketch(["9 9 9 9 9", "9 7 . 8 9", "9 9 9 9 9"])) else panic("expected one")
  expect hollow.cells == [6, 8]
    and hollow.measurement.volume == 30_000
    and hollow.spill?.covers_gap == true
}

test "the deepest possible hollow is measured" {
  rim = "900000 900000 900000"
  expect hollows(sketch([rim, "900000 -900000 900000", rim]))[0].measurement.depth == 1_800_000
}
