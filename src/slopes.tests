import random
import ./grid { Height }
import ./models { model_cut }
import ./sketches { rough, sketch }

const three_to_one = Slope { run: 300, rise: 100 }

test "the cut is never more than straight lines call for, and less only by the stated margin" {
  for seed in 0..300 {
    ground = rough(u64(seed), 20 + 2 * seed)
    for cell, depth in cut_depths(ground, three_to_one) {
      expect F64(depth) <= model_cut(ground, cell, 1.0 / 3.0) + 1e-9
      expect F64(depth + 1) > model_cut(ground, cell, 1.014 / 3.0)
    }
  }
}

// A plateau with a few deep pits and many gaps, so that cuts reach far and in every direction.
fn pitted_plateau(seed: Int, frame: Frame, pit_depth: Int) -> Grid {
  var rng = random.new(u64(seed))
  var heights: List<Height?> = List.filled_by(frame.cell_count(), _ => {
    if rng.below(4) == 0 { none } else { some(Height(rng.below(3))) }
  })

  for _ in 0..1 + seed % 3 {
    heights[rng.below(heights.size)] = -pit_depth - rng.below(50)
  }

  Grid { frame, heights }
}

test "cuts that reach across a wide or a narrow grid match straight lines too" {
  (columns, rows) = each((45, 40), (400, 2), (3, 300))
  (limit, cell_size) = each((three_to_one, 100), (Slope { run: 10_000, rise: 3750 }, 25))
  grade = F64(limit.rise) / F64(limit.run)
  pit_depth = max(columns, rows) * cell_size * limit.rise / limit.run
  for seed in 0..3 {
    ground = pitted_plateau(seed, Frame { columns, rows, cell_size }, pit_depth)
    depths = cut_depths(ground, limit)
    expect depths.count(depth => depth > 0) > depths.size / 2
    for cell, depth in depths {
      expect F64(depth) <= model_cut(ground, cell, grade) + 1e-9
      expect F64(depth + 1) > model_cut(ground, cell, 1.014 * grade)
    }
  }
}

// A square pyramid that's turned by `degrees`, with its heights rounded as a survey's are.
fn pyramid(grade: F64, degrees: Int, cell_size: grid.Extent) -> Grid {
  angle = F64(degrees).to_radians()
  heights: List<Height?> = List.filled_by(41 * 41, cell => {
    (x, y) = (F64((cell % 41 - 20) * cell_size), F64((cell / 41 - 20) * cell_size))
    run = max((x * angle.cos() + y * angle.sin()).abs(), (y * angle.cos() - x * angle.sin()).abs())
    some(Height((5000.3 - grade * run).round().to_int() else panic("it's a small number")))
  })

  Grid { frame: Frame { columns: 41, rows: 41, cell_size }, heights }
}

test "faces and ridges right at the limit pass, whichever way they're turned" {
  ground = pyramid(1.0 / 3.0, 5 * each(0..18), each(10, 100))
  expect cut_depths(ground, three_to_one).all(depth => depth == 0)
}

test "a face of 2.9H:1V is found, even where no two neighbors show it" {
  ground = pyramid(1.0 / 2.9, 5 * each(0..18), each(10, 100))
  expect cut_depths(ground, three_to_one).any(depth => depth > 0)
}

test "a cliff is cut back until it meets the limit" {
  expect cut_depths(sketch(["0 0 100 100 100 100"]), three_to_one) == [0, 0, 66, 33, 0, 0]
}

test "a gap is no cliff, but a cliff is seen across a gap" {
  expect cut_depths(sketch(["900 . 900"]), three_to_one) == [0, 0, 0]
  expect cut_depths(sketch(["900 . 800"]), three_to_one) == [33, 0, 0]
}

test "no heights, limit or cell size overflow" (limit: Slope, cell_size: grid.Extent) {
  expect cut_depths(sketch(["-900000 900000"], cell_size), limit)
    == [0, max(1_800_000 - (cell_size * limit.rise).ceil_div(limit.run), 0)]
}
