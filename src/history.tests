import ./sketches { sketch }

test "adds up what was raised and lowered, and skips a gap in either survey" {
  earlier = sketch(["10 10 .  10 10 10"], cell_size: 50)
  ground = sketch(["17 8  50 .  13 1"], cell_size: 50)
  expect change(earlier, ground, [true, true, true, true, false, false])
    == Change { compared_cells: 2, raised: 7 * 2500, lowered: 2 * 2500, raised_outside: 3 * 2500 }
}
