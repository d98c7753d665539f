test "a printed volume is exact" (cell_size: grid.Extent, depth: u8) {
  frame = Frame { columns: 1, rows: 1, cell_size }
  volume = cell_size * cell_size * depth
  expect decimal.read(cubic_meters(frame, volume), 6) == volume
  expect decimal.read(square_meters(frame, 3), 4) == 3 * cell_size * cell_size
}

test "the first row of cells is the northernmost" {
  frame = Frame { columns: 3, rows: 2, cell_size: 25, west: -500, south: 7000 }
  expect (easting(frame, 0), northing(frame, 0)) == ("-0.375", "7.375")
  expect (easting(frame, 5), northing(frame, 5)) == ("0.125", "7.125")
}
