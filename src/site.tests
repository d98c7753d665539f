test "reads a site's limits" {
  expect parse(`{"max_slope": "2.5H:1V", "min_cover_cm": 30}`)
    == Limits { max_slope: Slope { run: 250, rise: 100 }, min_cover_cm: 30, tolerance_cm: 0 }
}

test "a limit that's missing, misspelled or negative is refused" {
  rest = each("", `, "min_cover_cm": -1`, `, "min_cover_cm": 30, "tolerence_cm": 5`)
  expect parse(`{"max_slope": "3H:1V"` + rest + "}") fails json.Error { .. }
}

test "a slope may be a percentage" {
  expect Slope.read("33.33%") == Slope { run: 10_000, rise: 3333 }
}

test "a slope that's ambiguous, flat or vertical is refused" {
  expect Slope.read(each("3:1", "1V:3H", "3", "0%", "0H:1V", "-3H:1V", "H:V", "")) is none
}

test "a slope reads back as it's printed" (slope: Slope) { expect Slope.read("{slope}") == slope }

fn with_noise(area: Str, depth: Str) -> Limits {
  noise = "\"max_noise_area_m2\": {area}, \"max_noise_depth_cm\": {depth}"
  parse(`{"max_slope": "3H:1V", "min_cover_cm": 30, ` + noise + "}")
}

test "the noise limits are whole numbers from 0 up" {
  expect with_noise("0", "{Int.max_value()}").noise()
    == Noise { area_m2: 0, depth_cm: Int.max_value() }
  expect with_noise("2", "0").noise() == Noise { area_m2: 2, depth_cm: 0 }

  bad = each("-1", "1.5", "null", `"2"`)
  expect with_noise(bad, "15") fails json.Error { path: "max_noise_area_m2", .. }
  expect with_noise("2", bad) fails json.Error { path: "max_noise_depth_cm", .. }
}
