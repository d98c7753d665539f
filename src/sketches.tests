// Small grids for tests.
import random
import ./grid { Extent, Frame, Grid, Height }
import ./site { Limits, Slope }

pub const limits = Limits { max_slope: Slope { run: 300, rise: 100 }, min_cover_cm: 30 }

pub const noisy_limits = Limits {
  ..limits,
  tolerance_cm: 5,
  max_noise_area_m2: 2,
  max_noise_depth_cm: 15,
}

// Reads rows of heights in centimeters, in which "." is a missing reading.
pub fn sketch(rows: [Str], cell_size: Extent = 100) -> Grid {
  var heights = List<Height?>()
  for row in rows {
    for word in row.words() {
      heights.push(
        if word == "." { none } else { Height(word.to_int() else panic("not a height")) }
      )
    }
  }

  Grid { frame: Frame { columns: heights.size / rows.size, rows: rows.size, cell_size }, heights }
}

// The grid with its southwest corner moved by this many cells.
pub fn moved(source: Grid, east: Int, north: Int) -> Grid {
  (frame, width) = (source.frame, 10 * source.frame.cell_size)
  Grid {
    ..source,
    frame: Frame { ..frame, west: frame.west + east * width, south: frame.south + north * width },
  }
}

// The center of a cell on the map, worked out without the program's help.
pub fn place(frame: Frame, cell: Int) -> (Int, Int) {
  (east, north) = (cell % frame.columns, frame.rows - 1 - cell / frame.columns)
  (frame.west + (10 * east + 5) * frame.cell_size, frame.south + (10 * north + 5) * frame.cell_size)
}

// Trims and pads a grid by searching it for each of the frame's cells.
pub fn model_fit(source: Grid, frame: Frame) -> Grid {
  heights = List.filled_by(frame.cell_count(), cell => {
    for other, height in source.heights {
      if place(source.frame, other) == place(frame, cell) { return height }
    }

    none
  })

  Grid { frame, heights }
}

// A grid of the same cells, all at one height.
pub fn flat(like: Grid, height: Height) -> Grid {
  Grid { frame: like.frame, heights: List.filled(like.heights.size, some(height)) }
}

// Rough ground of up to 8 by 8 cells, with heights on both sides of zero. Half of these have gaps.
pub fn rough(seed: u64, relief: Int) -> Grid {
  var rng = random.new(seed)
  frame = Frame { columns: 1 + rng.below(8), rows: 1 + rng.below(8), cell_size: 100 }
  has_gaps = rng.below(2) == 0
  var heights = List<Height?>()
  for _ in 0..frame.cell_count() {
    heights.push(
      if has_gaps and rng.below(8) == 0 { none } else { Height(rng.below(relief) - relief / 2) }
    )
  }

  Grid { frame, heights }
}

// The cells that touch this one, worked out without the program's help.
pub fn around(frame: Frame, cell: Int) -> List<Size> {
  columns = frame.columns
  List.filled_by(columns * frame.rows, other => Size(other)).filter(other => {
    max((other / columns - cell / columns).abs(), (other % columns - cell % columns).abs()) == 1
  })
}

// Compares a cell with every other, along the straight line between them.
pub fn model_cut(ground: Grid, cell: Size, grade: F64) -> F64 {
  height = ground.heights[cell] else return 0.0
  columns = ground.frame.columns
  var cut = 0.0
  for other, reading in ground.heights {
    (east, south) = (other % columns - cell % columns, other / columns - cell / columns)
    distance = F64(east * east + south * south).sqrt() * F64(ground.frame.cell_size)
    cut = max(cut, F64(height - (reading else continue)) - grade * distance)
  }

  cut
}

// Searches for a way off the grid that never climbs above `level`.
pub fn can_escape(ground: Grid, start: Size, level: Int) -> Bool {
  var reached: List<Size> = [start], at = 0
  while at < reached.size {
    neighbors = around(ground.frame, reached[at])
    if neighbors.size < 8 { return true }
    for other in neighbors {
      if (ground.heights[other] else level) <= level { reached.push_unique(other) }
    }

    at += 1
  }

  false
}

// How far water has to rise to leave the cell.
pub fn model_water_depth(ground: Grid, cell: Size) -> Int {
  height = ground.heights[cell] else return 0
  var depth = 0
  while not can_escape(ground, cell, height + depth) { depth += 1 }
  depth
}

// The ground with each gap as high as the highest cell that touches its patch, unless that patch
// reaches the edge.
pub fn model_closed(ground: Grid) -> Grid {
  heights = List.filled_by(ground.heights.size, start => {
    if ground.heights[start] is not none { return ground.heights[start] }
    var patch: List<Size> = [start], rim = List<Height>(), at = 0
    while at < patch.size {
      neighbors = around(ground.frame, patch[at])
      if neighbors.size < 8 { return none }
      for other in neighbors {
        if ground.heights[other] is some(height) {
          rim.push(height)
        } else {
          patch.push_unique(other)
        }
      }

      at += 1
    }

    rim.max()
  })

  Grid { ..ground, heights }
}
