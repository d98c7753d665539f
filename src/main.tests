// These tests run the real main on a simulated machine. Those in command/ do the same, each file
// for one subject.
import random
import server/scenarios { CommandResult, run_command, write_file }
import ./models { model_fit }
import ./sketches { flat }
import ./command/files { level, write_grid, write_limits, write_sketch }
import ./command/random_sites { overlapping_grid, random_grid, with_margin }
import ./command/results { refused, reported }

pub const arguments = "survey --permit permit --site site"

// The scene starts with the files of a level site that passes.
pub fn with_tool(scene: fn()) {
  scenarios.run(main, autostart: false, () => {
    write_limits(tolerance: 2)
    write_grid("permit", ["10 10 10"])
    write_grid("survey", ["10 10 10"])
    scene()
  })
}

// Stands in for main, and prints how many cells are held for each waste and earlier survey.
fn print_cells_held() -> u8 {
  options = cli.read<Options>("cells-held") catch e { return cli.report(e) }
  inputs = read_inputs(options) catch e { return report_error(e.message) }
  for past in inputs.waste + inputs.earlier.map(earlier => earlier.survey) {
    Console.print("{past.heights.size}")
  }

  0
}

fn cells_held(options: Str) -> List<Int> {
  ran = run_command("{arguments} {options}")
  expect ran.exit_code == 0
  ran.stdout.lines().map(line => line.to_int() else panic("not a count"))
}

// This is the one report that's written out whole. `reported` fills in the others' empty sections.
test "reports each finding's location, area, depth and volume" with scenarios {
  with_tool(() => {
    write_grid("survey", ["10.25 -9999 10.02"])
    stdout = """
      Survey     3 x 1 cells of 1.00 m from 0.000 E, 0.000 N
      Footprint  3 m², with cover checked on 0 m²
      Limits     slope 3H:1V, cover 30 cm, tolerance 2 cm

      Overfill: 1 area, 1 m², 0.25 m³
          Easting  Northing  Area m²  Depth m  Volume m³
      O1    0.500     0.500        1     0.25       0.25

      Steep faces: none

      Thin cover: not checked, with no surveyed waste to measure from

      Hollows: none

      Spikes set aside: none

      Unsurveyed: 1 area, 1 m²
          Easting  Northing  Area m²
      U1    1.500     0.500        1

      Not listed: 1 area within the tolerance.
      Result: 1 violation.

      """
    expect run_command(arguments) == CommandResult { exit_code: 1, stdout }
  })
}

test "a clean survey exits with 0, and a blank one doesn't" with scenarios {
  with_tool(() => {
    clean = run_command(arguments)
    expect clean.exit_code == 0 and clean.stdout.contains("no violations, but cover wasn't checked")
    write_grid("survey", ["nan nan nan"])
    blank = run_command(arguments)
    expect blank.exit_code == 3 and blank.stdout.contains("part of the footprint is unsurveyed")
  })
}

test "a slope limit may be a percentage, which the report gives as a ratio" with scenarios {
  with_tool(() => {
    write_limits(slope: "25%")
    write_grid("survey", ["10 11.1 11.1 11.1"], cell_size: "2")
    write_grid("permit", level(4, 1, "12"), cell_size: "2")
    brief = """
      Survey     4 x 1 cells of 2.00 m from 0.000 E, 0.000 N
      Footprint  16 m², with cover checked on 0 m²
      Limits     slope 100H:25V, cover 30 cm, tolerance 0 cm

      Steep faces: 1 area, 8 m², 2.80 m³
          Easting  Northing  Area m²  Depth m  Volume m³
      S1    3.000     1.000        8     0.60       2.80

      Result: 1 violation.
      """
    expect run_command(arguments) == reported(1, brief)
  })
}

test "the plan has the report's labels and exit code, even with no ground to draw" with scenarios {
  with_tool(() => {
    write_grid("survey", ["nan nan nan"])
    drawn = run_command("{arguments} --svg")
    expect drawn.exit_code == 3 and drawn.stdout.starts_with("<svg ")
    expect drawn.stdout.contains("M3 0v1h-3v-1z") and drawn.stdout.contains(">U1</text>")
  })
}

test "bad input is refused, with the file's name and the reason" with scenarios {
  with_tool(() => {
    expect run_command("missing --permit permit --site site")
      == refused("missing: no such file or folder")

    write_file("permit", "ncols 3\nnrows 1\nxllcorner 0\nyllcorner 0\ncellsize 1\n1 2")
    expect run_command(arguments)
      == refused("permit: the header calls for 3 cells, but the file has 2")

    write_grid("permit", ["nan nan nan"])
    expect run_command(arguments) == refused("permit: no cell has a permitted height")

    write_grid("permit", ["1 2 3"], corner: ("3", "0"))
    size = "3 x 1 cells of 1.00 m"
    expect run_command(arguments) == refused(
      "permit: it has {size} from 3.000 E, 0.000 N, but the survey has {size} from 0.000 E, 0.000 N"
        + ", and they share no cell"
    )

    write_limits(slope: "3:1")
    expect run_command(arguments)
      == refused("site: \"max_slope\": must be a slope such as 3H:1V or 25%")
  })
}

test "a mark for a missing reading that the header doesn't declare is refused" with scenarios {
  with_tool(() => {
    write_limits()
    write_grid("survey", ["10 10", "10 -32768"])
    write_grid("permit", level(2, 2, "10"))
    expect run_command(arguments) == refused(
      `survey: row 2, column 2: "-32768" is neither a height on Earth in meters nor the NODATA_value`
    )
  })
}

test "an earlier survey of other cells is refused, and so is a missing option" with scenarios {
  with_tool(() => {
    write_grid("moved", ["1 2 3"], corner: ("0", "1"))
    size = "3 x 1 cells of 1.00 m"
    expect run_command("{arguments} {each("--waste", "--earlier")} moved") == refused(
      "moved: it has {size} from 0.000 E, 1.000 N, but the survey has {size} from 0.000 E, 0.000 N"
        + ", and they share no cell"
    )

    expect run_command("survey --site site").exit_code == 2
  })
}

test "a second permit or site file is refused, and doesn't replace the first" with scenarios {
  with_tool(() => {
    write_grid("low", ["9 nan nan"])
    write_limits(slope: "5H:1V", cover: 60, name: "strict")
    (option, file) = each(("--permit", "low"), ("--site", "strict"))
    expect run_command("{option} {file} {arguments}")
      == refused("{option} was given twice (see --help)")
  })
}

test "50 small surveys take at most 1.5 times the cells of one for the same ground" with scenarios {
  scenarios.run(print_cells_held, autostart: false, () => {
    write_limits()
    for name in ["survey", "permit"] { write_grid(name, level(200, 200, "10")) }
    write_grid("whole", level(200, 100, "9"))
    option = each("--waste", "--earlier")
    parts = List.filled_by(50, at => {
      corner = ("{at % 10 * 20}", "{at / 10 * 20}")
      write_grid("part{at}", level(20, 20, "9"), corner: (corner.0, corner.1))
      "{option} part{at}"
    })

    expect 2 * cells_held(parts.join(" ")).sum() <= 3 * cells_held("{option} whole").sum()
  })
}

test "a past survey is held as no more than the ground that it shares, and a cell around that"
    with scenarios {
  scenarios.run(print_cells_held, autostart: false, () => {
    write_limits()
    for seed in 0..150 {
      var rng = random.new(u64(seed))
      middle = random_grid(edit rng, 0)
      past = overlapping_grid(edit rng, 0, middle.frame)
      survey = with_margin(middle, () => rng.below(4))
      for name in ["survey", "permit"] { write_sketch(name, survey) }
      write_sketch("past", past)

      grown = with_margin(past, () => 1)
      near = model_fit(flat(grown, 0), survey.frame).heights.count(height => height is not none)
      held = cells_held("--waste past --earlier past")
      expect held.size == 2 and held.all(count => count <= near)
    }
  })
}
