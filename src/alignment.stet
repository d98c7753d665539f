// Matches the cells of two grids by their places on the map. Nothing is shifted or resampled.
part proofs/alignment

import ./grid { Frame, Grid, Height }

pub table Misfit | reason: Str {
  cell_size      | "their cells differ in size"
  offset         | "their cells don't line up"
  no_shared_cell | "they share no cell"
}

// The two cells are the same square of ground.
pub spec fn is_same_place(a: Frame, cell: Size, b: Frame, other: Size) -> Bool {
  cell < a.cell_count()
    and other < b.cell_count()
    and a.cell_size == b.cell_size
    and west_side(a, cell) == west_side(b, other)
    and north_side(a, cell) == north_side(b, other)
}

pub spec fn west_side(frame: Frame, cell: Size) -> Int {
  frame.west + frame.column(cell) * 10 * frame.cell_size
}

pub spec fn north_side(frame: Frame, cell: Size) -> Int {
  frame.south + (frame.rows - frame.row(cell)) * 10 * frame.cell_size
}

// Returns why two grids can't be used together, or none if they can.
pub fn misfit(a: Frame, b: Frame) -> Misfit? {
  claim (result is none) == any cell in 0..a.cell_count() {
    any other in 0..b.cell_count() { is_same_place(a, cell, b, other) }
  }

  proof shared_cells_need_alignment(a, b)
  if a.cell_size != b.cell_size { return :cell_size }
  if not lines_up(a, b) { return :offset }
  (column, row) = origin(a, b)
  proof shared_cells_need_overlap(a, b, column, row)
  if -a.columns < column < b.columns and -a.rows < row < b.rows { none } else { :no_shared_cell }
}

pub fn lines_up(a: Frame, b: Frame) -> Bool {
  width = 10 * a.cell_size
  a.cell_size == b.cell_size and (a.west - b.west) % width == 0 and (a.south - b.south) % width == 0
}

pub spec fn is_origin(frame: Frame, base: Frame, column: Int, row: Int) -> Bool {
  width = 10 * frame.cell_size
  frame.cell_size == base.cell_size
    and frame.west == base.west + column * width
    and frame.south == base.south + (base.rows - frame.rows - row) * width
}

// The column and row of `base` at which `frame` has its northwest cell. They may be outside `base`.
pub fn origin(frame: Frame, base: Frame) -> (Int, Int) {
  require lines_up(frame, base)

  claim is_origin(frame, base, result.0, result.1)

  width = 10 * frame.cell_size
  ((frame.west - base.west) / width, base.rows - frame.rows - (frame.south - base.south) / width)
}

// Each cell of `inner` is a cell of `outer`.
pub fn is_within(inner: Frame, outer: Frame) -> Bool {
  if not lines_up(inner, outer) { return false }
  (column, row) = origin(inner, outer)
  0 <= column <= outer.columns - inner.columns and 0 <= row <= outer.rows - inner.rows
}

// The cells of `base` that `frame` covers or touches. They have to share one.
pub fn window(frame: Frame, base: Frame) -> Frame {
  (column, row) = origin(frame, base)
  (left, right) = (max(column - 1, 0), min(column + frame.columns + 1, base.columns))
  (top, bottom) = (max(row - 1, 0), min(row + frame.rows + 1, base.rows))
  block(base, left, top, right, bottom)
}

// The cells of `base` from `left` and `top` up to `right` and `bottom`. They may be outside it.
pub fn block(base: Frame, left: Int, top: Int, right: Int, bottom: Int) -> Frame {
  width = 10 * base.cell_size
  Frame {
    columns: right - left,
    rows: bottom - top,
    cell_size: base.cell_size,
    west: base.west + left * width,
    south: base.south + (base.rows - bottom) * width,
  }
}

// The cell of `to` that's at the same place as this cell of `from`, which `to` has to cover.
pub fn same_cell(from: Frame, cell: Size, to: Frame) -> Size {
  claim if is_within(from, to) and cell < from.cell_count() {
    is_same_place(from, cell, to, result)
  }

  (first_column, first_row) = origin(from, to)
  other = (first_row + from.row(cell)) * to.columns + first_column + from.column(cell)
  prove if is_within(from, to) and cell < from.cell_count() {
    is_same_place(from, cell, to, other)
  } by {
    places_match(from, cell, to, other, first_column, first_row)
  }

  other
}

// Takes the values of `inner`'s cells from a list that has one for each cell of `outer`.
pub fn crop<T: Copy>(values: [T], outer: Frame, inner: Frame) -> List<T> {
  require is_within(inner, outer) and values.size == outer.cell_count()

  List.filled_by(inner.cell_count(), cell => values[same_cell(inner, cell, outer)])
}

// `fitted` has each height of `source` whose place it covers, at that place, and no other height.
pub spec fn is_fitted(fitted: Grid, source: Grid) -> Bool {
  every cell, height in fitted.heights { is_height_at(fitted.frame, cell, source, height) }
}

// `height` is what `source` has at the place of this cell, or none if it doesn't reach there.
pub spec fn is_height_at(frame: Frame, cell: Size, source: Grid, height: Height?) -> Bool {
  (height is none
      or any other in 0..source.heights.size { is_same_place(frame, cell, source.frame, other) })
    and every other, reading in source.heights {
      if is_same_place(frame, cell, source.frame, other) { height == reading }
    }
}

// Trims a grid to the frame, and pads it with missing readings where it stops short.
pub fn fit(take source: Grid, frame: Frame) -> Grid {
  require lines_up(frame, source.frame)

  claim result.frame == frame and is_fitted(result, old source)

  if source.frame == frame { return source }

  from = source.frame
  (first_column, first_row) = origin(frame, from)
  heights = List.filled_by(frame.cell_count(), cell => {
    (column, row) = (first_column + frame.column(cell), first_row + frame.row(cell))
    if 0 <= column < from.columns and 0 <= row < from.rows {
      source.heights[row * from.columns + column]
    } else {
      none
    }
  })

  prove every cell, height in heights { is_height_at(frame, cell, source, height) } by {
    height_is_in_place(frame, cell, source, first_column, first_row, height)
  }

  Grid { frame, heights }
}

// The grids have the same heights at the same places, so they differ only by missing readings.
pub spec fn has_same_heights(a: Grid, b: Grid) -> Bool { is_fitted(a, b) and is_fitted(b, a) }

// A margin of missing readings makes no difference to a grid once it's fitted.
pub proof fn margin_changes_nothing(plain: Grid, padded: Grid, frame: Frame) {
  require lines_up(frame, plain.frame) and lines_up(frame, padded.frame)
  require has_same_heights(plain, padded)

  claim fit(plain, frame) == fit(padded, frame)
}
