// Tests of grids that have other extents than the survey's.
import random
import server/scenarios { run_command }
import ../grid { Frame }
import ../main { arguments, with_tool }
import ../models { model_fit }
import ../sketches { moved, sketch }
import ./files { level, write_grid, write_limits, write_sketch }
import ./random_sites { Site, check_site, random_site, with_margin }
import ./results { refused, reported }

// The report without the lines that describe the survey's own grid, or the points where hollows
// spill, which may be any of several at one level.
fn without_extent(stdout: Str) -> List<Text> {
  stdout.lines()
    .filter(line => not line.starts_with("Survey") and not line.starts_with("Also unsurveyed"))
    .map(line => "{line.cut_text(" m over ").0}")
}

test "a grid that doesn't fit the survey is refused, with its name and the reason" with scenarios {
  with_tool(() => {
    for name in ["survey", "permit"] { write_grid(name, level(4, 4, "10")) }
    (size, east, north, reason) = each(
      ("1.00", "1.000", "1.001", "their cells don't line up"),
      ("1.00", "-0.500", "0.000", "their cells don't line up"),
      ("2.00", "0.000", "0.000", "their cells differ in size"),
      ("1.00", "4.000", "1.000", "they share no cell"),
      ("1.00", "-2.000", "-2.000", "they share no cell"),
    )
    write_grid("other", level(2, 2, "9"), size, (east, north))
    command = each(
      "survey --permit other --site site",
      "survey --permit permit --site site --waste other",
      "survey --permit permit --site site --earlier other",
    )
    expect run_command(command) == refused(
      "other: it has 2 x 2 cells of {size} m from {east} E, {north} N, "
        + "but the survey has 4 x 4 cells of 1.00 m from 0.000 E, 0.000 N, and {reason}"
    )
  })
}

test "a corner is rounded to the millimeter, and a shared cell needs no reading" with scenarios {
  with_tool(() => {
    write_grid("other", ["nan 9.9"], corner: ("2.0004", "-0.0004"))
    expect run_command("{arguments} --waste other") == run_command(arguments)
  })
}

test "a permit that stops short of the survey leaves the rest beyond the footprint" with scenarios {
  with_tool(() => {
    write_limits()
    write_grid(
      "survey",
      [
        "10.2 10.2 10.2 10.2 10.2 10.2",
        "10.2 10.2 10.2 10.2 10.2 10.2",
        "10.2 10.4 10.2 10.0 10.05 10.1",
        "10.2 10.2 10.2 10.2 10.2 10.2",
        "10.2 10.2 10.2 10.2 10.2 10.2",
        "10.2 10.2 10.2 10.2 10.2 10.2",
      ],
      corner: ("100", "200"),
    )
    write_grid("permit", ["10.5 10.5 10.15", "10.3 10.5 10.5"], corner: ("101", "203"))
    brief = """
      Survey     6 x 6 cells of 1.00 m from 100.000 E, 200.000 N
      Footprint  6 m², with cover checked on 0 m²
      Limits     slope 3H:1V, cover 30 cm, tolerance 0 cm

      Overfill: 2 areas, 2 m², 0.15 m³
          Easting  Northing  Area m²  Depth m  Volume m³
      O1  101.500   203.500        1     0.10       0.10
      O2  103.500   204.500        1     0.05       0.05

      Hollows: 1 area, 2 m², 0.15 m³
          Easting  Northing  Area m²  Depth m  Volume m³
      H1  103.500   203.500        2     0.10       0.15  spills at 10.10 m over 105.500 E, 203.500 N

      Result: 3 violations.
      """
    expect run_command(arguments) == reported(1, brief)
  })
}

test "a permit's blank margin past the survey isn't unsurveyed" with scenarios {
  with_tool(() => {
    write_limits()
    write_grid(
      "survey",
      ["10 10 10 -9999", "10 10 10 10", "10 10 10 10"],
      cell_size: "2",
      corner: ("-4", "-2"),
    )
    write_grid(
      "permit",
      [
        "-9999 -9999 -9999 -9999 -9999 -9999 -9999",
        "-9999 -9999 -9999 -9999 -9999 -9999 -9999",
        "-9999 -9999 -9999 -9999 -9999 -9999 -9999",
        "-9999 -9999 -9999 10 10 -9999 -9999",
        "-9999 -9999 10 10 10 -9999 -9999",
        "-9999 -9999 -9999 -9999 -9999 -9999 -9999",
      ],
      cell_size: "2",
      corner: ("-8", "-4"),
    )
    brief = """
      Survey     4 x 3 cells of 2.00 m from -4.000 E, -2.000 N
      Footprint  20 m², with cover checked on 0 m²
      Limits     slope 3H:1V, cover 30 cm, tolerance 0 cm

      Also unsurveyed: 4 m² beyond the footprint.
      Result: no violations, but cover wasn't checked.
      """
    expect run_command(arguments) == reported(0, brief)
  })
}

test "a flight that misses part of the footprint doesn't pass" with scenarios {
  with_tool(() => {
    write_grid("permit", level(5, 1, "10"))
    brief = """
      Survey     3 x 1 cells of 1.00 m from 0.000 E, 0.000 N
      Footprint  5 m², with cover checked on 0 m²
      Limits     slope 3H:1V, cover 30 cm, tolerance 2 cm

      Unsurveyed: 1 area, 2 m²
          Easting  Northing  Area m²
      U1    4.500     0.500        2

      Result: no violations found, but part of the footprint is unsurveyed.
      """
    expect run_command(arguments) == reported(3, brief)
  })
}

test "footprint past the survey is one area with a gap that it touches" with scenarios {
  with_tool(() => {
    write_limits()
    write_grid("survey", ["10 10 10", "10 10 -9999", "10 10 10"])
    write_grid("permit", level(5, 3, "10"))
    brief = """
      Survey     3 x 3 cells of 1.00 m from 0.000 E, 0.000 N
      Footprint  15 m², with cover checked on 0 m²
      Limits     slope 3H:1V, cover 30 cm, tolerance 0 cm

      Unsurveyed: 1 area, 7 m²
          Easting  Northing  Area m²
      U1    3.500     1.500        7

      Result: no violations found, but part of the footprint is unsurveyed.
      """
    expect run_command(arguments) == reported(3, brief)
  })
}

test "a permit whose heights all lie past the survey is all unsurveyed" with scenarios {
  with_tool(() => {
    write_grid("permit", ["10 10 nan"], corner: ("-2", "0"))
    ran = run_command(arguments)
    expect ran.exit_code == 3 and ran.stdout.contains("Unsurveyed: 1 area, 2 m²")
  })
}

test "footprint past the survey is reported as if the survey had gaps there" with scenarios {
  with_tool(() => {
    // Padding the survey would move its edge, on which its spikes depend.
    write_limits(tolerance: 5, spike_area: 0)
    for seed in 0..150 {
      var rng = random.new(u64(seed))
      given = random_site(edit rng)
      survey = with_margin(given.survey, () => 8)
      padded = Site {
        permit: model_fit(given.permit, survey.frame),
        waste: model_fit(given.waste, survey.frame),
        earlier: model_fit(given.earlier, survey.frame),
        survey,
      }

      (ran, expected) = (check_site(given), check_site(padded))
      expect ran.exit_code == expected.exit_code
      expect without_extent(ran.stdout) == without_extent(expected.stdout)
    }
  })
}

test "an earlier survey is compared, and marks spikes, where it lies on the map" with scenarios {
  with_tool(() => {
    write_limits()
    write_grid("survey", [
      "10 10 10 10 10 10 10",
      "10 10 10 10 13 10 10",
      "10 10 10 10 10 10 10",
      "10 12 10 10 10 10 10",
      "10 10 10 10 10 10 10",
    ])
    write_grid("permit", level(5, 3, "11"), corner: ("1", "1"))
    write_grid(
      "earlier.asc",
      [
        "9.7 9.7 9.7 9.7 9.7",
        "9.9 9.9 9.9 9.9 9.7",
        "9.8 12.8 9.8 9.9 9.7",
        "9.8 9.8 10.1 9.9 9.7",
      ],
      corner: ("3", "2"),
    )
    brief = """
      Survey     7 x 5 cells of 1.00 m from 0.000 E, 0.000 N
      Footprint  15 m², with cover checked on 0 m²
      Limits     slope 3H:1V, cover 30 cm, tolerance 0 cm

      Spikes set aside: 2 areas, 2 m², 5.00 m³
          Easting  Northing  Area m²  Depth m  Volume m³
      X1    4.500     3.500        1     3.00       3.00  also in an earlier survey, so it may be real
      X2    1.500     1.500        1     2.00       2.00  possibly a vehicle or noise

      Change since  Compared m²  Raised m³  Lowered m³  Raised beyond footprint m³
      earlier.asc             5       0.80        0.10                        0.60

      Result: no violations, but cover wasn't checked.
      """
    expect run_command("{arguments} --earlier earlier.asc") == reported(0, brief)
  })
}

test "an earlier survey is trimmed before its spikes are found" with scenarios {
  with_tool(() => {
    write_limits()
    write_grid("survey", level(3, 3, "10"), corner: ("10", "10"))
    write_grid("permit", level(3, 3, "11"), corner: ("10", "10"))
    write_grid(
      "earlier.asc",
      [
        "9.5 9.5 9.5 9.5 9.5 9.5",
        "9.5 9.5 9.5 9.5 9.5 9.5",
        "9.5 9.5 12 9.5 9.5 9.5",
        "9.5 9.5 9.5 9.5 9.5 9.5",
        "9.5 9.5 9.5 9.5 9.5 9.5",
      ],
      corner: ("8", "9"),
    )
    brief = """
      Survey     3 x 3 cells of 1.00 m from 10.000 E, 10.000 N
      Footprint  9 m², with cover checked on 0 m²
      Limits     slope 3H:1V, cover 30 cm, tolerance 0 cm

      Change since  Compared m²  Raised m³  Lowered m³  Raised beyond footprint m³
      earlier.asc             9       4.00        2.00                        0.00

      Result: no violations, but cover wasn't checked.
      """
    expect run_command("{arguments} --earlier earlier.asc") == reported(0, brief)
  })
}

test "a waste survey's spikes are found as if it had been trimmed and padded" with scenarios {
  with_tool(() => {
    for name in ["survey", "permit"] { write_grid(name, level(5, 3, "10")) }

    // The western block is on the survey's edge, so it's ground, and the eastern one is a spike.
    side = "9 9 9 9 9 9"
    write_grid("waste", [side, "9 12 9 9 12 9", side], corner: ("-1", "0"))
    stdout = run_command("{arguments} --waste waste").stdout
    expect stdout.contains("cover checked on 14 m²")
    expect stdout.contains("C1    0.500     1.500        1     0.30       0.30\n\n")
  })
}

test "a past survey's edge inside the survey is a gap, beside which nothing is a spike"
    with scenarios {
  with_tool(() => {
    for name in ["survey", "permit"] { write_grid(name, level(5, 5, "10")) }

    // Its ground is small enough to be one island with the peak, and that island is beside the gap.
    peak = sketch(["900 900 900", "900 1200 900", "900 900 900"])
    (east, north) = each((0, 0), (1, 1), (2, 2), (0, 2), (2, 0), (1, 0), (0, 1))
    past = moved(peak, east, north)
    write_sketch("small", past)
    write_sketch("padded", model_fit(past, Frame { columns: 5, rows: 5, cell_size: 100 }))
    expect run_command("{arguments} --waste small") == run_command("{arguments} --waste padded")
  })
}

test "a blank margin around a permit, waste or earlier survey changes nothing" with scenarios {
  with_tool(() => {
    option = each("", "--svg")
    for seed in 0..150 {
      var rng = random.new(u64(seed))
      given = random_site(edit rng)
      padded = Site {
        survey: given.survey,
        permit: with_margin(given.permit, () => rng.below(3)),
        waste: with_margin(given.waste, () => rng.below(3)),
        earlier: with_margin(given.earlier, () => rng.below(3)),
      }

      expect check_site(padded, option) == check_site(given, option)
    }
  })
}

test "the report and the plan are those of grids that were fitted by hand" with scenarios {
  with_tool(() => {
    option = each("", "--svg")
    for seed in 0..150 {
      var rng = random.new(u64(seed))
      var given = random_site(edit rng)
      frame = given.survey.frame
      permit = model_fit(given.permit, frame)
      if permit.heights.all(top => top is none) { continue }

      // The permit keeps its extent, but has no heights past the survey.
      given.permit = model_fit(permit, given.permit.frame)
      (waste, earlier) = (model_fit(given.waste, frame), model_fit(given.earlier, frame))
      expect check_site(given, option)
        == check_site(Site { survey: given.survey, permit, waste, earlier }, option)
    }
  })
}
