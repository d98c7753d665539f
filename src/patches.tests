import ./areas { Measurement }
import ./models { model_closed }
import ./sketches { rough, sketch }

fn possible(rows: [Str]) -> List<Hollow> {
  ground = sketch(rows)
  possible_hollows(ground, water.hollows(ground))
}

test "a patch is joined at corners, and stays open if it reaches the edge" {
  expect close(sketch([
    "-9 -9 -9 -9 -9 -9", "-9 . -9 -9 -9 .", "-9 -9 . -9 . -9", "-9 -9 -9 -2 -9 -9",
  ])) == sketch(["-9 -9 -9 -9 -9 -9", "-9 -2 -9 -9 -9 .", "-9 -9 -2 -9 . -9", "-9 -9 -9 -2 -9 -9"])
}

test "patches close as a plain search closes them" {
  for seed in 0..1000 {
    ground = rough(u64(seed), 20)
    expect close(ground) == model_closed(ground)
  }
}

test "a gap in a hollow's floor or on level ground holds no more water" {
  expect possible(["9 9 9 9 9", "9 1 1 1 9", "9 1 . 1 5", "9 1 1 1 9", "9 9 9 9 9"]).is_empty()
  expect possible(["9 9 9", "9 . 9", "9 9 9"]).is_empty()
}

test "a patch under the water adds no area or volume" {
  floor = "9 1 1 1 9 9"
  [pond] = possible(["9 9 9 9 9 9", floor, "9 1 . 1 9 9", floor, "9 9 9 9 . 9", "9 9 9 9 9 0"])
    else panic("expected one")
  expect pond.cells.size == 8 and pond.level == 9 and pond.measurement.volume == 8 * 8 * 10_000
}

test "a gap across a hollow may hold back the side that's away from its spill point" {
  expect possible(["9 9 9 9 9", "9 1 . 1 5", "9 9 9 9 9"]) == [
    Hollow {
      cells: [6],
      measurement: Measurement { deepest_cell: 6, depth: 8, volume: 80_000 },
      level: 9,
      spill: none,
    },
  ]
}
