// Slow, plain models that the tests compare the program with. They call none of its code, so that
// one slip can't be in both.
import ./grid { Frame, Grid, Height }

// The center of a cell on the map, worked out without the program's help.
fn place(frame: Frame, cell: Int) -> (Int, Int) {
  (east, north) = (cell % frame.columns, frame.rows - 1 - cell / frame.columns)
  (frame.west + (10 * east + 5) * frame.cell_size, frame.south + (10 * north + 5) * frame.cell_size)
}

// Trims and pads a grid by searching it for each of the frame's cells.
pub fn model_fit(source: Grid, frame: Frame) -> Grid {
  heights = List.filled_by(frame.cell_count(), cell => {
    for other, height in source.heights {
      if place(source.frame, other) == place(frame, cell) { return height }
    }

    none
  })

  Grid { frame, heights }
}

// The cells that touch this one, worked out without the program's help.
pub fn around(frame: Frame, cell: Int) -> List<Size> {
  columns = frame.columns
  List.filled_by(columns * frame.rows, other => Size(other)).filter(other => {
    max((other / columns - cell / columns).abs(), (other % columns - cell % columns).abs()) == 1
  })
}

// Compares a cell with every other, along the straight line between them.
pub fn model_cut(ground: Grid, cell: Size, grade: F64) -> F64 {
  height = ground.heights[cell] else return 0.0
  columns = ground.frame.columns
  var cut = 0.0
  for other, reading in ground.heights {
    (east, south) = (other % columns - cell % columns, other / columns - cell / columns)
    distance = F64(east * east + south * south).sqrt() * F64(ground.frame.cell_size)
    cut = max(cut, F64(height - (reading else continue)) - grade * distance)
  }

  cut
}

// Searches for a way off the grid that never climbs above `level`.
pub fn can_escape(ground: Grid, start: Size, level: Int) -> Bool {
  var reached: List<Size> = [start], at = 0
  while at < reached.size {
    neighbors = around(ground.frame, reached[at])
    if neighbors.size < 8 { return true }
    for other in neighbors {
      if (ground.heights[other] else level) <= level { reached.push_unique(other) }
    }

    at += 1
  }

  false
}

// How far water has to rise to leave the cell.
pub fn model_water_depth(ground: Grid, cell: Size) -> Int {
  height = ground.heights[cell] else return 0
  var depth = 0
  while not can_escape(ground, cell, height + depth) { depth += 1 }
  depth
}

// The cells under the same water as `start`, including any gaps.
pub fn model_pool(ground: Grid, start: Size, level: Int) -> List<Size> {
  var reached: List<Size> = [start], at = 0
  while at < reached.size {
    for other in around(ground.frame, reached[at]) {
      if (ground.heights[other] else level - 1) < level { reached.push_unique(other) }
    }

    at += 1
  }

  reached.sorted()
}

// The ground with each gap as high as the highest cell that touches its patch, unless that patch
// reaches the edge.
pub fn model_closed(ground: Grid) -> Grid {
  heights = List.filled_by(ground.heights.size, start => {
    if ground.heights[start] is not none { return ground.heights[start] }
    var patch: List<Size> = [start], rim = List<Height>(), at = 0
    while at < patch.size {
      neighbors = around(ground.frame, patch[at])
      if neighbors.size < 8 { return none }
      for other in neighbors {
        if ground.heights[other] is some(height) {
          rim.push(height)
        } else {
          patch.push_unique(other)
        }
      }

      at += 1
    }

    rim.max()
  })

  Grid { ..ground, heights }
}
