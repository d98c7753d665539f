// Why cells that are matched by their rows and columns are at the same place on the map.
part of alignment

proof fn places_match(a: Frame, cell: Size, b: Frame, other: Size, column: Int, row: Int) {
  require is_origin(a, b, column, row) and cell < a.cell_count() and other < b.cell_count()

  claim is_same_place(a, cell, b, other)
    == (b.column(other) == column + a.column(cell) and b.row(other) == row + a.row(cell))
}

proof fn shared_cells_need_alignment(a: Frame, b: Frame) {
  claim every cell in 0..a.cell_count() {
    every other in 0..b.cell_count() {
      if is_same_place(a, cell, b, other) { lines_up(a, b) }
    }
  }
}

proof fn shared_cells_need_overlap(a: Frame, b: Frame, column: Int, row: Int) {
  require is_origin(a, b, column, row)

  claim (-a.columns < column < b.columns and -a.rows < row < b.rows)
    == any cell in 0..a.cell_count() {
      any other in 0..b.cell_count() { is_same_place(a, cell, b, other) }
    }

  if -a.columns < column < b.columns and -a.rows < row < b.rows {
    // The northwest cell of their overlap.
    cell = max(-row, 0) * a.columns + max(-column, 0)
    other = max(row, 0) * b.columns + max(column, 0)
    places_match(a, cell, b, other, column, row)
  }
}

proof fn height_is_in_place(
  frame: Frame,
  cell: Size,
  source: Grid,
  first_column: Int,
  first_row: Int,
  height: Height?,
) {
  from = source.frame
  (column, row) = (first_column + frame.column(cell), first_row + frame.row(cell))
  is_covered = 0 <= column < from.columns and 0 <= row < from.rows

  require is_origin(frame, from, first_column, first_row) and cell < frame.cell_count()
  require if is_covered {
    height == source.heights[row * from.columns + column]
  } else {
    height is none
  }

  claim is_height_at(frame, cell, source, height)

  prove every other in 0..source.heights.size {
    is_same_place(frame, cell, from, other) == (is_covered and other == row * from.columns + column)
  } by {
    places_match(frame, cell, from, other, first_column, first_row)
  }

  if is_covered {
    prove is_same_place(frame, cell, from, row * from.columns + column)
  }
}
