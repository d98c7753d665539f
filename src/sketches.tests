// Small grids, and limits to check them by, for tests.
import random
import ./grid { Extent, Frame, Grid, Height }
import ./site { Limits, Slope }

pub const limits = Limits { max_slope: Slope { run: 300, rise: 100 }, min_cover_cm: 30 }

pub const noisy_limits = Limits {
  ..limits,
  tolerance_cm: 5,
  max_noise_area_m2: 2,
  max_noise_depth_cm: 15,
}

// Reads rows of heights in centimeters, in which "." is a missing reading.
pub fn sketch(rows: [Str], cell_size: Extent = 100) -> Grid {
  var heights = List<Height?>()
  for row in rows {
    for word in row.words() {
      heights.push(
        if word == "." { none } else { Height(word.to_int() else panic("not a height")) }
      )
    }
  }

  Grid { frame: Frame { columns: heights.size / rows.size, rows: rows.size, cell_size }, heights }
}

// A grid of 1 m cells, given the height in centimeters at each column and row.
pub fn shaped(columns: Int, rows: Int, height: fn(Int, Int) -> Int) -> Grid {
  heights =
    List.filled_by(columns * rows, cell => some(Height(height(cell % columns, cell / columns))))
  Grid { frame: Frame { columns, rows, cell_size: 100 }, heights }
}

// The grid with its southwest corner moved by this many cells.
pub fn moved(source: Grid, east: Int, north: Int) -> Grid {
  (frame, width) = (source.frame, 10 * source.frame.cell_size)
  Grid {
    ..source,
    frame: Frame { ..frame, west: frame.west + east * width, south: frame.south + north * width },
  }
}

// A grid of the same cells, all at one height.
pub fn flat(like: Grid, height: Height) -> Grid {
  Grid { frame: like.frame, heights: List.filled(like.heights.size, some(height)) }
}

// Rough ground of up to 8 by 8 cells, with heights on both sides of zero. Half of these have gaps.
pub fn rough(seed: u64, relief: Int) -> Grid {
  var rng = random.new(seed)
  frame = Frame { columns: 1 + rng.below(8), rows: 1 + rng.below(8), cell_size: 100 }
  has_gaps = rng.below(2) == 0
  var heights = List<Height?>()
  for _ in 0..frame.cell_count() {
    heights.push(
      if has_gaps and rng.below(8) == 0 { none } else { Height(rng.below(relief) - relief / 2) }
    )
  }

  Grid { frame, heights }
}
