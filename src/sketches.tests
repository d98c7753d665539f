// Small grids for tests.
import ./grid { Extent, Frame, Grid, Height }
import ./site { Limits, Slope }

pub const limits = Limits { max_slope: Slope { run: 300, rise: 100 }, min_cover_cm: 30 }

// Reads rows of heights in centimeters, in which "." is a missing reading.
pub fn sketch(rows: [Str], cell_size: Extent = 100) -> Grid {
  var heights = List<Height?>()
  for row in rows {
    for word in row.words() {
      heights.push(
        if word == "." { none } else { Height(word.to_int() else panic("not a height")) }
      )
    }
  }

  Grid { frame: Frame { columns: heights.size / rows.size, rows: rows.size, cell_size }, heights }
}

// A grid of the same cells, all at one height.
pub fn flat(like: Grid, height: Height) -> Grid {
  Grid { frame: like.frame, heights: List.filled(like.heights.size, some(height)) }
}
