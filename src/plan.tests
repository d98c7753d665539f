import ./sketches { sketch }

test "a run of cells ends at a break, and at the end of its row" {
  frame = Frame { columns: 3, rows: 2, cell_size: 100 }
  expect outline(frame, [1, 2, 3, 5]) == "M3 0v1h-2v-1zM1 1v1h-1v-1zM3 1v1h-1v-1z"
}

test "thinning keeps a cell of each block, even of one that's cut off" {
  expect thinned(sketch(["1 2 3", "4 5 6", ". 8 9"]), 2) == sketch(["1 3", ". 9"])
}
