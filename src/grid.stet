// Grids of ground heights, and where their cells lie on the map.
//
// Cells are numbered row by row from the northwest corner. Lengths are in centimeters, apart from
// map coordinates, which are in millimeters so that the center of every cell is exact.

// No ground on Earth is 9 km from sea level, so a number beyond that, such as 9999 or -32768, is
// some program's mark for a missing reading.
pub const max_height = 900_000

pub type Height = Int where -max_height <= it <= max_height

// These ranges are only here to keep areas and coordinates from overflowing.
pub type Extent = Int where 1 <= it <= 100_000_000
pub type Span = Int where 1 <= it <= 200_000_000  // A plan may cover two grids, end to end.
pub type Coordinate = Int where -(1 << 60) <= it <= 1 << 60

// The cells that a grid covers. `west` and `south` are its outer edges.
pub data Frame {
  columns: Span,
  rows: Span,
  cell_size: Extent,
  west: Coordinate = 0,
  south: Coordinate = 0,
}

// A cell that has no reading is none.
pub data Grid { frame: Frame, heights: List<Height?> }
  where heights.size == frame.columns * frame.rows

// For a cell that's known to have one.
pub fn Grid.reading(self, cell: Size) -> Height {
  @heights[cell] else panic("the cell was known to have a reading")
}

pub spec fn Grid.has_reading(self, cell: Int) -> Bool {
  0 <= cell < @heights.size and @heights[cell] is not none
}

// Claims only use this for a cell that has a reading.
pub spec fn Grid.height(self, cell: Int) -> Int {
  if 0 <= cell < @heights.size and @heights[cell] is some(height) { height } else { 0 }
}

pub fn Frame.cell_count(self) -> Int { @columns * @rows }

// In square centimeters.
pub fn Frame.cell_area(self) -> Int { @cell_size * @cell_size }

pub fn Frame.row(self, cell: Size) -> Size { cell / @columns }
pub fn Frame.column(self, cell: Size) -> Size { cell % @columns }

pub fn Frame.is_edge(self, cell: Size) -> Bool {
  (row, column) = (@row(cell), @column(cell))
  row == 0 or row == @rows - 1 or column == 0 or column == @columns - 1
}

// A move from one cell to another, in cells.
pub data Step { east: i8, south: i8 }

// Cells touch if they share a side or a corner.
pub const touching: [Step; 8] = [
  Step { east: 0, south: -1 },
  Step { east: -1, south: 0 },
  Step { east: 1, south: 0 },
  Step { east: 0, south: 1 },
  Step { east: -1, south: -1 },
  Step { east: 1, south: -1 },
  Step { east: -1, south: 1 },
  Step { east: 1, south: 1 },
]

// Returns none if the step leaves the grid.
pub fn Frame.neighbor(self, cell: Size, step: Step) -> Size? {
  claim if result is some(other) { other < @cell_count() }
  claim if result is some(other) {
    @row(other) == @row(cell) + step.south and @column(other) == @column(cell) + step.east
  }

  (row, column) = (@row(cell) + step.south, @column(cell) + step.east)
  if 0 <= row < @rows and 0 <= column < @columns { row * @columns + column } else { none }
}

pub spec fn Frame.are_touching(self, a: Size, b: Size) -> Bool {
  a != b and -1 <= @row(a) - @row(b) <= 1 and -1 <= @column(a) - @column(b) <= 1
}

// The steps in `touching` leave no direction out.
pub proof fn touching_is_complete(frame: Frame, a: Size, b: Size) {
  require b < frame.cell_count() and frame.are_touching(a, b)

  claim any step in touching { frame.neighbor(a, step) == b }
}
