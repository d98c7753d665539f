import ./models { model_fit }
import ./sketches { moved, sketch }

const survey = Frame { columns: 4, rows: 3, cell_size: 50, west: -1250, south: 700 }

test "a grid is trimmed where it runs past the frame, and padded where it stops short" {
  source = moved(sketch(["1 2 3", "4 5 6", "7 . 9"]), -1, 1)
  fitted = sketch(["5 6 .", ". 9 .", ". . ."])
  expect fit(source, fitted.frame) == fitted
}

test "a grid fits exactly if it shares a cell, and its heights keep their places" {
  for columns in 1..=6 {
    for rows in 1..=5 {
      heights = List.filled_by(columns * rows, cell => some(grid.Height(cell)))
      source = Grid { frame: Frame { ..survey, columns, rows }, heights }
      for east in -7..=5 {
        for north in -6..=4 {
          other = moved(source, east, north)
          expected = model_fit(other, survey)
          is_shared = expected.heights.any(height => height is not none)
          expect misfit(other.frame, survey) == if is_shared { none } else { :no_shared_cell }
          expect fit(other, survey) == expected
        }
      }
    }
  }
}

test "a grid that's off by part of a cell, or has another cell size, doesn't fit" {
  part = each(-499, -250, -50, -1, 1, 50, 250, 501)
  expect misfit(Frame { ..survey, west: survey.west + part }, survey) == :offset
  expect misfit(Frame { ..survey, south: survey.south + part }, survey) == :offset
  expect misfit(Frame { ..survey, cell_size: each(25, 49, 100) }, survey) == :cell_size
}

test "grids at opposite ends of the map share no cell" {
  (low, high) = (-(1 << 60), -(1 << 60) + (1 << 61) / 10 * 10)
  far = Frame { columns: 100_000_000, rows: 100_000_000, cell_size: 1, west: low, south: high }
  opposite = Frame { ..far, west: high, south: low }
  expect misfit(far, opposite) == :no_shared_cell and misfit(opposite, far) == :no_shared_cell
}
