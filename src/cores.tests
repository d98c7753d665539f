import ./sketches { sketch }

// Takes the sketch for the depths of one finding, whose cells come in no useful order.
fn real_in(
  rows: [Str],
  limits: Limits = sketches.noisy_limits,
  kind: Kind = :overfill,
  cell_size: grid.Extent = 100,
) -> List<List<Size>> {
  depths = sketch(rows, cell_size)
  cells = List
    .filled_by(depths.heights.size, cell => Size(cell))
    .filter(cell => depths.heights[cell] is not none)
    .reversed()

  var splitter = Splitter(depths.frame)
  by_cell = depths.heights.map(depth => Depth(depth else 99))  // No gap may be looked at.
  find_real(edit splitter, limits, kind, cells, :by_cell(by_cell)).map(core => core.cells.sorted())
}

test "a core is noise at both limits, and real just over either" {
  expect real_in(["15 15 5 6 6 6 5 16"]) == [[3, 4, 5], [7]]
}

test "corners connect a core, and a gap or the end of a row splits one" {
  expect real_in(["6 1 6", "1 6 1"]) == [[0, 2, 4]]
  expect real_in(["6 6 . 6 6"]).is_empty() and real_in(["1 6 6", "1 1 1", "6 1 1"]).is_empty()
  expect real_in(["1 1 6 6", "6 1 1 1"]).is_empty()
}

test "the area limit is in square meters, whatever the size of a cell" {
  expect real_in(["6 ".repeat(8)], cell_size: 50).is_empty()
  expect real_in(["6 ".repeat(9)], cell_size: 50).size == 1
  expect real_in(["6"], cell_size: 142) == [[0]] and real_in(["6"], cell_size: 141).is_empty()
}

test "cores go by volume, then by area, and then from the northwest" {
  expect real_in(["18 1 18 1 6 6 6 1 19"]) == [[8], [4, 5, 6], [0], [2]]
  expect real_in(["6 1 6 6 6", "6 1 1 1 1", "6 1 1 1 1"]) == [[0, 5, 10], [2, 3, 4]]
}

test "a core of thin cover is real if it lacks all of its cover, however large the limits" {
  most = Int.max_value()
  limits = Limits { ..sketches.noisy_limits, max_noise_area_m2: most, max_noise_depth_cm: most }
  expect real_in(["29 1 30 6"], limits, :thin_cover) == [[2, 3]]
  expect real_in(["29 1 30 6"], limits, :overfill).is_empty()
}

test "with either limit at 0, every core is real" {
  (area, depth) = each((0, 15), (2, 0))
  limits = Limits { ..sketches.noisy_limits, max_noise_area_m2: area, max_noise_depth_cm: depth }
  expect real_in(["6 5"], limits) == [[0]]
}
