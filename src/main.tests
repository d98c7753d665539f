// These tests run the real main on a simulated machine. Those in command/ do the same, each file
// for one subject.
import random
import server/scenarios { CommandResult, run_command, write_file }
import ./models { model_fit }
import ./sketches { flat, moved, sketch }
import ./command/files { level, write_grid, write_limits, write_sketch }
import ./command/random_sites {
  Site, check_site, overlapping_grid, random_grid, random_site, with_margin,
}
import ./command/results { refused, reported }

pub const arguments = "survey --permit permit --site site"

// The scene starts with the files of a level site that passes.
pub fn with_tool(scene: fn()) {
  scenarios.run(main, autostart: false, () => {
    write_limits(tolerance: 2)
    write_grid("permit", ["10 10 10"])
    write_grid("survey", ["10 10 10"])
    scene()
  })
}

// This is the one report that's written out whole. `reported` fills in the others' empty sections.
test "reports each finding's location, area, depth and volume" with scenarios {
  with_tool(() => {
    write_grid("survey", ["10.25 -9999 10.02"])
    stdout = """
      Survey     3 x 1 cells of 1.00 m from 0.000 E, 0.000 N
      Footprint  3 m², with cover checked on 0 m²
      Limits     slope 3H:1V, cover 30 cm, tolerance 2 cm

      Overfill: 1 area, 1 m², 0.25 m³
          Easting  Northing  Area m²  Depth m  Volume m³
      O1    0.500     0.500        1     0.25       0.25

      Steep faces: none

      Thin cover: not checked, with no surveyed waste to measure from

      Hollows: none

      Spikes set aside: none

      Unsurveyed: 1 area, 1 m²
          Easting  Northing  Area m²
      U1    1.500     0.500        1

      Not listed: 1 area within the tolerance.
      Result: 1 violation.

      """
    expect run_command(arguments) == CommandResult { exit_code: 1, stdout }
  })
}

test "a clean survey exits with 0, and a blank one doesn't" with scenarios {
  with_tool(() => {
    clean = run_command(arguments)
    expect clean.exit_code == 0 and clean.stdout.contains("no violations, but cover wasn't checked")
    write_grid("survey", ["nan nan nan"])
    blank = run_command(arguments)
    expect blank.exit_code == 3 and blank.stdout.contains("part of the footprint is unsurveyed")
  })
}

test "bad input is refused, with the file's name and the reason" with scenarios {
  with_tool(() => {
    expect run_command("missing --permit permit --site site")
      == refused("missing: no such file or folder")

    write_file("permit", "ncols 3\nnrows 1\nxllcorner 0\nyllcorner 0\ncellsize 1\n1 2")
    expect run_command(arguments)
      == refused("permit: the header calls for 3 cells, but the file has 2")

    write_grid("permit", ["nan nan nan"])
    expect run_command(arguments) == refused("permit: no cell has a permitted height")

    write_grid("permit", ["1 2 3"], corner: ("3", "0"))
    size = "3 x 1 cells of 1.00 m"
    expect run_command(arguments) == refused(
      "permit: it has {size} from 3.000 E, 0.000 N, but the survey has {size} from 0.000 E, 0.000 N"
        + ", and they share no cell"
    )

    write_limits(slope: "3:1")
    expect run_command(arguments)
      == refused("site: \"max_slope\": must be a slope such as 3H:1V or 25%")
  })
}

test "an earlier survey of other cells is refused, and so is a missing option" with scenarios {
  with_tool(() => {
    write_grid("moved", ["1 2 3"], corner: ("0", "1"))
    size = "3 x 1 cells of 1.00 m"
    expect run_command("{arguments} {each("--waste", "--earlier")} moved") == refused(
      "moved: it has {size} from 0.000 E, 1.000 N, but the survey has {size} from 0.000 E, 0.000 N"
        + ", and they share no cell"
    )

    expect run_command("survey --site site").exit_code == 2
  })
}

test "a second permit or site file is refused, and doesn't replace the first" with scenarios {
  with_tool(() => {
    write_grid("low", ["9 nan nan"])
    write_limits(slope: "5H:1V", cover: 60, name: "strict")
    (option, file) = each(("--permit", "low"), ("--site", "strict"))
    expect run_command("{option} {file} {arguments}")
      == refused("{option} was given twice (see --help)")
  })
}

test "the plan has the report's labels and exit code, even with no ground to draw" with scenarios {
  with_tool(() => {
    write_grid("survey", ["nan nan nan"])
    drawn = run_command("{arguments} --svg")
    expect drawn.exit_code == 3 and drawn.stdout.starts_with("<svg ")
    expect drawn.stdout.contains("M3 0v1h-3v-1z") and drawn.stdout.contains(">U1</text>")
  })
}

test "an earlier survey is trimmed before its spikes are found" with scenarios {
  with_tool(() => {
    write_limits()
    write_grid("survey", level(3, 3, "10"), corner: ("10", "10"))
    write_grid("permit", level(3, 3, "11"), corner: ("10", "10"))
    write_grid(
      "earlier.asc",
      [
        "9.5 9.5 9.5 9.5 9.5 9.5",
        "9.5 9.5 9.5 9.5 9.5 9.5",
        "9.5 9.5 12 9.5 9.5 9.5",
        "9.5 9.5 9.5 9.5 9.5 9.5",
        "9.5 9.5 9.5 9.5 9.5 9.5",
      ],
      corner: ("8", "9"),
    )
    brief = """
      Survey     3 x 3 cells of 1.00 m from 10.000 E, 10.000 N
      Footprint  9 m², with cover checked on 0 m²
      Limits     slope 3H:1V, cover 30 cm, tolerance 0 cm

      Change since  Compared m²  Raised m³  Lowered m³  Raised beyond footprint m³
      earlier.asc             9       4.00        2.00                        0.00

      Result: no violations, but cover wasn't checked.
      """
    expect run_command("{arguments} --earlier earlier.asc") == reported(0, brief)
  })
}

test "a waste survey's spikes are found as if it had been trimmed and padded" with scenarios {
  with_tool(() => {
    for name in ["survey", "permit"] { write_grid(name, level(5, 3, "10")) }

    // The western block is on the survey's edge, so it's ground, and the eastern one is a spike.
    side = "9 9 9 9 9 9"
    write_grid("waste", [side, "9 12 9 9 12 9", side], corner: ("-1", "0"))
    stdout = run_command("{arguments} --waste waste").stdout
    expect stdout.contains("cover checked on 14 m²")
    expect stdout.contains("C1    0.500     1.500        1     0.30       0.30\n\n")
  })
}

test "a grid that doesn't fit the survey is refused, with its name and the reason" with scenarios {
  with_tool(() => {
    for name in ["survey", "permit"] { write_grid(name, level(4, 4, "10")) }
    (size, east, north, reason) = each(
      ("1.00", "1.000", "1.001", "their cells don't line up"),
      ("1.00", "-0.500", "0.000", "their cells don't line up"),
      ("2.00", "0.000", "0.000", "their cells differ in size"),
      ("1.00", "4.000", "1.000", "they share no cell"),
      ("1.00", "-2.000", "-2.000", "they share no cell"),
    )
    write_grid("other", level(2, 2, "9"), size, (east, north))
    command = each(
      "survey --permit other --site site",
      "survey --permit permit --site site --waste other",
      "survey --permit permit --site site --earlier other",
    )
    expect run_command(command) == refused(
      "other: it has 2 x 2 cells of {size} m from {east} E, {north} N, "
        + "but the survey has 4 x 4 cells of 1.00 m from 0.000 E, 0.000 N, and {reason}"
    )
  })
}

test "a corner is rounded to the millimeter, and a shared cell needs no reading" with scenarios {
  with_tool(() => {
    write_grid("other", ["nan 9.9"], corner: ("2.0004", "-0.0004"))
    expect run_command("{arguments} --waste other") == run_command(arguments)
  })
}

test "a permit that stops short of the survey leaves the rest beyond the footprint" with scenarios {
  with_tool(() => {
    write_limits()
    write_grid(
      "survey",
      [
        "10.2 10.2 10.2 10.2 10.2 10.2",
        "10.2 10.2 10.2 10.2 10.2 10.2",
        "10.2 10.4 10.2 10.0 10.05 10.1",
        "10.2 10.2 10.2 10.2 10.2 10.2",
        "10.2 10.2 10.2 10.2 10.2 10.2",
        "10.2 10.2 10.2 10.2 10.2 10.2",
      ],
      corner: ("100", "200"),
    )
    write_grid("permit", ["10.5 10.5 10.15", "10.3 10.5 10.5"], corner: ("101", "203"))
    brief = """
      Survey     6 x 6 cells of 1.00 m from 100.000 E, 200.000 N
      Footprint  6 m², with cover checked on 0 m²
      Limits     slope 3H:1V, cover 30 cm, tolerance 0 cm

      Overfill: 2 areas, 2 m², 0.15 m³
          Easting  Northing  Area m²  Depth m  Volume m³
      O1  101.500   203.500        1     0.10       0.10
      O2  103.500   204.500        1     0.05       0.05

      Hollows: 1 area, 2 m², 0.15 m³
          Easting  Northing  Area m²  Depth m  Volume m³
      H1  103.500   203.500        2     0.10       0.15  spills at 10.10 m over 105.500 E, 203.500 N

      Result: 3 violations.
      """
    expect run_command(arguments) == reported(1, brief)
  })
}

test "a permit's blank margin past the survey isn't unsurveyed" with scenarios {
  with_tool(() => {
    write_limits()
    write_grid(
      "survey",
      ["10 10 10 -9999", "10 10 10 10", "10 10 10 10"],
      cell_size: "2",
      corner: ("-4", "-2"),
    )
    write_grid(
      "permit",
      [
        "-9999 -9999 -9999 -9999 -9999 -9999 -9999",
        "-9999 -9999 -9999 -9999 -9999 -9999 -9999",
        "-9999 -9999 -9999 -9999 -9999 -9999 -9999",
        "-9999 -9999 -9999 10 10 -9999 -9999",
        "-9999 -9999 10 10 10 -9999 -9999",
        "-9999 -9999 -9999 -9999 -9999 -9999 -9999",
      ],
      cell_size: "2",
      corner: ("-8", "-4"),
    )
    brief = """
      Survey     4 x 3 cells of 2.00 m from -4.000 E, -2.000 N
      Footprint  20 m², with cover checked on 0 m²
      Limits     slope 3H:1V, cover 30 cm, tolerance 0 cm

      Also unsurveyed: 4 m² beyond the footprint.
      Result: no violations, but cover wasn't checked.
      """
    expect run_command(arguments) == reported(0, brief)
  })
}

test "an earlier survey is compared, and marks spikes, where it lies on the map" with scenarios {
  with_tool(() => {
    write_limits()
    write_grid("survey", [
      "10 10 10 10 10 10 10",
      "10 10 10 10 13 10 10",
      "10 10 10 10 10 10 10",
      "10 12 10 10 10 10 10",
      "10 10 10 10 10 10 10",
    ])
    write_grid("permit", level(5, 3, "11"), corner: ("1", "1"))
    write_grid(
      "earlier.asc",
      [
        "9.7 9.7 9.7 9.7 9.7",
        "9.9 9.9 9.9 9.9 9.7",
        "9.8 12.8 9.8 9.9 9.7",
        "9.8 9.8 10.1 9.9 9.7",
      ],
      corner: ("3", "2"),
    )
    brief = """
      Survey     7 x 5 cells of 1.00 m from 0.000 E, 0.000 N
      Footprint  15 m², with cover checked on 0 m²
      Limits     slope 3H:1V, cover 30 cm, tolerance 0 cm

      Spikes set aside: 2 areas, 2 m², 5.00 m³
          Easting  Northing  Area m²  Depth m  Volume m³
      X1    4.500     3.500        1     3.00       3.00  also in an earlier survey, so it may be real
      X2    1.500     1.500        1     2.00       2.00  possibly a vehicle or noise

      Change since  Compared m²  Raised m³  Lowered m³  Raised beyond footprint m³
      earlier.asc             5       0.80        0.10                        0.60

      Result: no violations, but cover wasn't checked.
      """
    expect run_command("{arguments} --earlier earlier.asc") == reported(0, brief)
  })
}

test "a flight that misses part of the footprint doesn't pass" with scenarios {
  with_tool(() => {
    write_grid("permit", level(5, 1, "10"))
    brief = """
      Survey     3 x 1 cells of 1.00 m from 0.000 E, 0.000 N
      Footprint  5 m², with cover checked on 0 m²
      Limits     slope 3H:1V, cover 30 cm, tolerance 2 cm

      Unsurveyed: 1 area, 2 m²
          Easting  Northing  Area m²
      U1    4.500     0.500        2

      Result: no violations found, but part of the footprint is unsurveyed.
      """
    expect run_command(arguments) == reported(3, brief)
  })
}

test "a permit whose heights all lie past the survey is all unsurveyed" with scenarios {
  with_tool(() => {
    write_grid("permit", ["10 10 nan"], corner: ("-2", "0"))
    ran = run_command(arguments)
    expect ran.exit_code == 3 and ran.stdout.contains("Unsurveyed: 1 area, 2 m²")
  })
}

test "a blank margin around a permit, waste or earlier survey changes nothing" with scenarios {
  with_tool(() => {
    option = each("", "--svg")
    for seed in 0..150 {
      var rng = random.new(u64(seed))
      given = random_site(edit rng)
      padded = Site {
        survey: given.survey,
        permit: with_margin(given.permit, () => rng.below(3)),
        waste: with_margin(given.waste, () => rng.below(3)),
        earlier: with_margin(given.earlier, () => rng.below(3)),
      }

      expect check_site(padded, option) == check_site(given, option)
    }
  })
}

test "the report and the plan are those of grids that were fitted by hand" with scenarios {
  with_tool(() => {
    option = each("", "--svg")
    for seed in 0..150 {
      var rng = random.new(u64(seed))
      var given = random_site(edit rng)
      frame = given.survey.frame
      permit = model_fit(given.permit, frame)
      if permit.heights.all(top => top is none) { continue }

      // The permit keeps its extent, but has no heights past the survey.
      given.permit = model_fit(permit, given.permit.frame)
      (waste, earlier) = (model_fit(given.waste, frame), model_fit(given.earlier, frame))
      expect check_site(given, option)
        == check_site(Site { survey: given.survey, permit, waste, earlier }, option)
    }
  })
}

// The report without the lines that describe the survey's own grid, or the points where hollows
// spill, which may be any of several at one level.
fn without_extent(stdout: Str) -> List<Text> {
  stdout.lines()
    .filter(line => not line.starts_with("Survey") and not line.starts_with("Also unsurveyed"))
    .map(line => "{line.cut_text(" m over ").0}")
}

test "footprint past the survey is reported as if the survey had gaps there" with scenarios {
  with_tool(() => {
    // Padding the survey would move its edge, on which its spikes depend.
    write_limits(tolerance: 5, spike_area: 0)
    for seed in 0..150 {
      var rng = random.new(u64(seed))
      given = random_site(edit rng)
      survey = with_margin(given.survey, () => 8)
      padded = Site {
        permit: model_fit(given.permit, survey.frame),
        waste: model_fit(given.waste, survey.frame),
        earlier: model_fit(given.earlier, survey.frame),
        survey,
      }

      (ran, expected) = (check_site(given), check_site(padded))
      expect ran.exit_code == expected.exit_code
      expect without_extent(ran.stdout) == without_extent(expected.stdout)
    }
  })
}

// Stands in for main, and prints how many cells are held for each waste and earlier survey.
fn print_cells_held() -> u8 {
  options = cli.read<Options>("cells-held") catch e { return cli.report(e) }
  inputs = read_inputs(options) catch e { return report_error(e.message) }
  for past in inputs.waste + inputs.earlier.map(earlier => earlier.survey) {
    Console.print("{past.heights.size}")
  }

  0
}

fn cells_held(options: Str) -> List<Int> {
  ran = run_command("{arguments} {options}")
  expect ran.exit_code == 0
  ran.stdout.lines().map(line => line.to_int() else panic("not a count"))
}

test "50 small surveys take at most 1.5 times the cells of one for the same ground" with scenarios {
  scenarios.run(print_cells_held, autostart: false, () => {
    write_limits()
    for name in ["survey", "permit"] { write_grid(name, level(200, 200, "10")) }
    write_grid("whole", level(200, 100, "9"))
    option = each("--waste", "--earlier")
    parts = List.filled_by(50, at => {
      corner = ("{at % 10 * 20}", "{at / 10 * 20}")
      write_grid("part{at}", level(20, 20, "9"), corner: (corner.0, corner.1))
      "{option} part{at}"
    })

    expect 2 * cells_held(parts.join(" ")).sum() <= 3 * cells_held("{option} whole").sum()
  })
}

test "a past survey is held as no more than the ground that it shares, and a cell around that"
    with scenarios {
  scenarios.run(print_cells_held, autostart: false, () => {
    write_limits()
    for seed in 0..150 {
      var rng = random.new(u64(seed))
      middle = random_grid(edit rng, 0)
      past = overlapping_grid(edit rng, 0, middle.frame)
      survey = with_margin(middle, () => rng.below(4))
      for name in ["survey", "permit"] { write_sketch(name, survey) }
      write_sketch("past", past)

      grown = with_margin(past, () => 1)
      near = model_fit(flat(grown, 0), survey.frame).heights.count(height => height is not none)
      held = cells_held("--waste past --earlier past")
      expect held.size == 2 and held.all(count => count <= near)
    }
  })
}

test "a past survey's edge inside the survey is a gap, beside which nothing is a spike"
    with scenarios {
  with_tool(() => {
    for name in ["survey", "permit"] { write_grid(name, level(5, 5, "10")) }

    // Its ground is small enough to be one patch with the peak, and that patch is beside the gap.
    peak = sketch(["900 900 900", "900 1200 900", "900 900 900"])
    (east, north) = each((0, 0), (1, 1), (2, 2), (0, 2), (2, 0), (1, 0), (0, 1))
    past = moved(peak, east, north)
    write_sketch("small", past)
    write_sketch("padded", model_fit(past, Frame { columns: 5, rows: 5, cell_size: 100 }))
    expect run_command("{arguments} --waste small") == run_command("{arguments} --waste padded")
  })
}
