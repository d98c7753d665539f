// Tests of how heights are rounded, which mustn't depend on the datum.
import decimal
import random
import server/scenarios { run_command }
import ../main { arguments, with_tool }
import ./files { level, write_grid, write_limits }
import ./random_sites { Site, check_site, random_site }
import ./results { reported }

// Gives each height a digit for millimeters, which is mostly a 5, and raises it by `lift` cm.
// Returns the exit code, and the report without the levels of its water.
fn check_raised(given: Site, lift: Int) -> (Int, List<Text>) {
  ran = check_site(given, spell: (cell, height) => {
    decimal.text(10 * (height + lift) + if cell % 3 == 0 { cell % 10 } else { 5 }, 3)
  })

  lines = ran.stdout.lines().map(line => line.cut_text("spills at").0.cut_text("may fill to").0)
  (ran.exit_code, lines.map(line => "{line}"))
}

test "a height rounds from its written digits, with a half upward" with scenarios {
  with_tool(() => {
    write_limits()
    write_grid("survey", ["10.0049999999999998934 10 10.005 9.995 1000.5e-2"])
    write_grid("permit", level(5, 1, "10"))
    brief = """
      Survey     5 x 1 cells of 1.00 m from 0.000 E, 0.000 N
      Footprint  5 m², with cover checked on 0 m²
      Limits     slope 3H:1V, cover 30 cm, tolerance 0 cm

      Overfill: 2 areas, 2 m², 0.02 m³
          Easting  Northing  Area m²  Depth m  Volume m³
      O1    2.500     0.500        1     0.01       0.01
      O2    4.500     0.500        1     0.01       0.01

      Result: 2 violations.
      """
    expect run_command(arguments) == reported(1, brief)
  })
}

test "a face at the slope limit passes where it crosses a height of zero" with scenarios {
  with_tool(() => {
    write_limits(slope: "4H:1V")
    for name in ["survey", "permit"] { write_grid(name, List.filled(3, "-0.125 0.125 0.375")) }
    brief = """
      Survey     3 x 3 cells of 1.00 m from 0.000 E, 0.000 N
      Footprint  9 m², with cover checked on 0 m²
      Limits     slope 4H:1V, cover 30 cm, tolerance 0 cm

      Result: no violations, but cover wasn't checked.
      """
    expect run_command(arguments) == reported(0, brief)
  })
}

test "29 cm of cover is thin where it crosses a height of zero" with scenarios {
  with_tool(() => {
    write_limits()
    write_grid("survey", level(3, 3, "0.125"))
    write_grid("permit", level(3, 3, "1"))
    write_grid("waste", level(3, 3, "-0.165"))
    brief = """
      Survey     3 x 3 cells of 1.00 m from 0.000 E, 0.000 N
      Footprint  9 m², with cover checked on 9 m²
      Limits     slope 3H:1V, cover 30 cm, tolerance 0 cm

      Thin cover: 1 area, 9 m², 0.09 m³
          Easting  Northing  Area m²  Depth m  Volume m³
      C1    0.500     2.500        9     0.01       0.09

      Result: 1 violation.
      """
    expect run_command("{arguments} --waste waste") == reported(1, brief)
  })
}

test "raising every height in the files by whole centimeters changes no finding" with scenarios {
  with_tool(() => {
    write_limits()
    for seed in 0..150 {
      var rng = random.new(u64(seed))
      given = random_site(edit rng)
      expected = check_raised(given, 10_000)
      for lift in [-rng.below(25), -rng.below(800_000)] {
        expect check_raised(given, lift) == expected
      }
    }
  })
}
