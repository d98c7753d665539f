// Tests of the command with noise limits.
import server/scenarios { CommandResult, run_command }
import ../main { arguments, with_tool }
import ./files { level, write_grid, write_limits }
import ./results { refused, reported }

const crowded_plan: Str = embed "crowded_plan.svg"

test "the report gives the noise limits" with scenarios {
  with_tool(() => {
    write_limits(tolerance: 5, noise_area: 2, noise_depth: 15)
    expect run_command(arguments).stdout.lines()[2]
      == "Limits     slope 3H:1V, cover 30 cm, tolerance 5 cm, noise up to 2 m² and 15 cm"
  })
}

test "one noise limit without the other is refused" with scenarios {
  with_tool(() => {
    reason = "is missing, and the other noise limit needs it"
    given = each(0, 2)
    write_limits(tolerance: 5, noise_area: given)
    expect run_command(arguments) == refused("site: max_noise_depth_cm {reason}")
    write_limits(tolerance: 5, noise_depth: given)
    expect run_command(arguments) == refused("site: max_noise_area_m2 {reason}")
  })
}

test "a core at both noise limits is noise, and one that's just over either is real"
    with scenarios {
  with_tool(() => {
    write_limits(tolerance: 5, noise_area: 1, noise_depth: 15)
    write_grid("survey", level(10, 4, "10.00"), cell_size: "0.5")
    write_grid(
      "permit",
      [
        "9.85 9.85 10.00 9.94 9.94 10.00 10.00 10.00 10.00 9.84",
        "9.94 9.94 10.00 9.94 9.94 10.00 10.00 10.00 10.00 10.00",
        "9.95 10.00 10.00 10.00 10.00 9.94 10.00 10.00 10.00 10.00",
        "10.00 10.00 10.00 10.00 10.00 10.00 10.00 10.00 10.00 10.00",
      ],
      cell_size: "0.5",
    )
    brief = """
      Survey     10 x 4 cells of 0.50 m from 0.000 E, 0.000 N
      Footprint  10.00 m², with cover checked on 0.00 m²
      Limits     slope 3H:1V, cover 30 cm, tolerance 5 cm, noise up to 1 m² and 15 cm

      Overfill: 2 areas, 1.50 m², 0.1150 m³
          Easting  Northing  Area m²  Depth m  Volume m³
      O1    1.750     1.750     1.25     0.06     0.0750
      O2    4.750     1.750     0.25     0.16     0.0400

      Taken for noise  Areas  Area m²  Deepest m  Volume m³
      Overfill             1     1.25       0.15     0.1175

      Result: 2 violations.
      """
    expect run_command(arguments) == reported(1, brief)
  })
}

test "two real overfills that noise has joined each get a row" with scenarios {
  with_tool(() => {
    write_limits(tolerance: 5, noise_area: 2, noise_depth: 15)
    write_grid("survey", [
      "10.00 10.00 10.00 10.00 10.00 10.00 10.00 10.00 10.00 10.00",
      "10.00 10.20 10.25 10.02 10.03 10.01 10.10 10.10 10.00 10.00",
      "10.00 10.18 10.00 10.00 10.05 10.00 10.10 10.12 10.00 10.00",
      "10.00 10.00 10.00 10.00 10.08 10.00 10.00 10.00 10.00 10.00",
      "10.00 10.00 10.00 10.00 10.00 10.00 10.00 10.00 10.03 10.07",
    ])
    write_grid("permit", level(10, 5, "10.00"))
    brief = """
      Survey     10 x 5 cells of 1.00 m from 0.000 E, 0.000 N
      Footprint  50 m², with cover checked on 0 m²
      Limits     slope 3H:1V, cover 30 cm, tolerance 5 cm, noise up to 2 m² and 15 cm

      Overfill: 1 area, 12 m², 1.24 m³
            Easting  Northing  Area m²  Depth m  Volume m³
      O1      2.500     3.500       12     0.25       1.24
      O1.1    2.500     3.500        3     0.25       0.63
      O1.2    7.500     2.500        4     0.12       0.42

      Taken for noise  Areas  Area m²  Deepest m  Volume m³
      Overfill             1        2       0.07       0.10

      Result: 1 violation.
      """
    expect run_command(arguments) == reported(1, brief)
  })
}

test "steep faces and hollows have cores too" with scenarios {
  with_tool(() => {
    write_limits(tolerance: 5, noise_area: 2, noise_depth: 15)
    write_grid("survey", [
      "10.00 10.00 10.00 10.00 10.00 10.00 10.00 10.00 10.00 10.00 10.00 10.00",
      "10.00 9.80 9.97 9.92 9.92 9.92 10.00 10.00 10.00 10.00 10.00 10.00",
      "10.00 10.00 10.00 10.00 10.00 10.00 10.00 10.00 10.00 10.00 10.00 10.00",
      "10.00 10.00 10.00 10.00 10.00 10.00 10.00 10.00 10.00 10.00 10.00 10.00",
      "10.00 10.42 10.00 10.00 10.00 10.00 10.00 10.00 10.55 10.36 10.00 10.00",
    ])
    write_grid("permit", level(12, 5, "11.00"))
    brief = """
      Survey     12 x 5 cells of 1.00 m from 0.000 E, 0.000 N
      Footprint  60 m², with cover checked on 0 m²
      Limits     slope 3H:1V, cover 30 cm, tolerance 5 cm, noise up to 2 m² and 15 cm

      Steep faces: 1 area, 2 m², 0.23 m³
            Easting  Northing  Area m²  Depth m  Volume m³
      S1      8.500     0.500        2     0.21       0.23
      S1.1    8.500     0.500        1     0.21       0.21

      Hollows: 1 area, 5 m², 0.47 m³
            Easting  Northing  Area m²  Depth m  Volume m³
      H1      1.500     3.500        5     0.20       0.47  spills at 10.00 m over 0.500 E, 4.500 N
      H1.1    3.500     3.500        3     0.08       0.24
      H1.2    1.500     3.500        1     0.20       0.20

      Taken for noise  Areas  Area m²  Deepest m  Volume m³
      Steep faces          1        1       0.08       0.08

      Result: 2 violations.
      """
    expect run_command(arguments) == reported(1, brief)
  })
}

test "a possible hollow's real core gets a row, and the warning stands" with scenarios {
  with_tool(() => {
    write_limits(tolerance: 5, noise_area: 2, noise_depth: 15)
    write_grid("survey", [
      "10.08 10.08 10.08 10.08 10.08",
      "10.08 10.00 10.08 10.08 10.08",
      "10.08 10.00 12.00 10.00 10.00",
      "10.08 10.00 10.08 10.08 10.08",
      "10.08 10.05 10.08 10.08 10.08",
      "10.08 10.08 10.08 10.08 10.08",
    ])
    write_grid("permit", level(5, 6, "11.00"))
    brief = """
      Survey     5 x 6 cells of 1.00 m from 0.000 E, 0.000 N
      Footprint  30 m², with cover checked on 0 m²
      Limits     slope 3H:1V, cover 30 cm, tolerance 5 cm, noise up to 2 m² and 15 cm

      Possible hollows: 1 area, 4 m², 0.27 m³
            Easting  Northing  Area m²  Depth m  Volume m³
      P1      1.500     4.500        4     0.08       0.27  may fill to 10.08 m
      P1.1    1.500     4.500        3     0.08       0.24

      Spikes set aside: 1 area, 1 m², 1.92 m³
          Easting  Northing  Area m²  Depth m  Volume m³
      X1    2.500     3.500        1     1.92       1.92  possibly a vehicle or noise

      Result: no violations found, but water may be held behind a spike or a gap.
      """
    expect run_command(arguments) == reported(3, brief)
  })
}

test "a site whose findings are all taken for noise passes" with scenarios {
  with_tool(() => {
    write_limits(tolerance: 5, noise_area: 2, noise_depth: 15)
    write_grid("survey", [
      "10.00 10.00 10.00 10.00 10.00 10.00 10.00",
      "10.00 10.07 10.02 10.00 10.00 9.92 10.00",
      "10.00 10.00 10.00 10.00 10.00 9.98 10.00",
      "10.00 10.00 10.00 10.03 10.00 10.00 10.00",
      "10.09 10.00 10.00 10.00 10.00 10.00 10.00",
    ])
    write_grid("permit", level(7, 5, "10.00"))
    write_grid("waste", level(7, 5, "9.55"))
    write_grid("earlier.asc", level(7, 5, "9.90"))
    brief = """
      Survey     7 x 5 cells of 1.00 m from 0.000 E, 0.000 N
      Footprint  35 m², with cover checked on 35 m²
      Limits     slope 3H:1V, cover 30 cm, tolerance 5 cm, noise up to 2 m² and 15 cm

      Taken for noise  Areas  Area m²  Deepest m  Volume m³
      Overfill             2        3       0.09       0.18
      Hollows              1        2       0.08       0.10

      Change since  Compared m²  Raised m³  Lowered m³  Raised beyond footprint m³
      earlier.asc            35       3.61        0.00                        0.00

      Not listed: 1 area within the tolerance.
      Result: no violations.
      """
    expect run_command("{arguments} --waste waste --earlier earlier.asc") == reported(0, brief)
  })
}

test "a possible hollow that's taken for noise has no section, and gives no warning"
    with scenarios {
  with_tool(() => {
    write_limits(tolerance: 5, noise_area: 2, noise_depth: 15)
    write_grid("survey", [
      "10.08 10.08 10.08 10.08 10.08",
      "10.08 10.08 10.08 10.08 10.08",
      "10.08 10.00 12.00 10.00 10.00",
      "10.08 10.08 10.08 10.08 10.08",
      "10.08 10.08 10.08 10.08 10.08",
    ])
    write_grid("permit", level(5, 5, "11.00"))
    brief = """
      Survey     5 x 5 cells of 1.00 m from 0.000 E, 0.000 N
      Footprint  25 m², with cover checked on 0 m²
      Limits     slope 3H:1V, cover 30 cm, tolerance 5 cm, noise up to 2 m² and 15 cm

      Spikes set aside: 1 area, 1 m², 1.92 m³
          Easting  Northing  Area m²  Depth m  Volume m³
      X1    2.500     2.500        1     1.92       1.92  possibly a vehicle or noise

      Taken for noise   Areas  Area m²  Deepest m  Volume m³
      Possible hollows      1        1       0.08       0.08

      Result: no violations, but cover wasn't checked.
      """
    expect run_command(arguments) == reported(0, brief)
  })
}

test "bare waste is never taken for noise" with scenarios {
  with_tool(() => {
    write_limits(cover: 15, tolerance: 5, noise_area: 2, noise_depth: 20)
    write_grid("survey", level(7, 3, "10.00"))
    write_grid("permit", level(7, 3, "10.50"))
    write_grid("waste", [
      "9.80 9.80 9.80 9.80 9.80 9.80 9.80",
      "9.80 10.00 9.88 9.80 9.80 9.99 9.80",
      "9.80 9.80 9.80 9.80 9.80 9.80 9.80",
    ])
    brief = """
      Survey     7 x 3 cells of 1.00 m from 0.000 E, 0.000 N
      Footprint  21 m², with cover checked on 21 m²
      Limits     slope 3H:1V, cover 15 cm, tolerance 5 cm, noise up to 2 m² and 20 cm

      Thin cover: 1 area, 2 m², 0.18 m³
            Easting  Northing  Area m²  Depth m  Volume m³
      C1      1.500     1.500        2     0.15       0.18
      C1.1    1.500     1.500        1     0.15       0.15

      Taken for noise  Areas  Area m²  Deepest m  Volume m³
      Thin cover           1        1       0.14       0.14

      Result: 1 violation.
      """
    expect run_command("{arguments} --waste waste") == reported(1, brief)
  })
}

test "the plan is drawn exactly, with findings and cores crowded at two places" with scenarios {
  with_tool(() => {
    write_limits(tolerance: 5, noise_area: 2, noise_depth: 15)
    write_grid("survey", [
      "10.30 10.30 10.30 10.30 10.30 10.30 10.30 10.90",
      "10.30 10.28 10.30 10.30 10.30 10.30 10.30 10.32",
      "10.30 10.00 12.00 10.20 10.15 10.15 10.15 10.15",
      "10.30 10.18 10.30 10.30 10.30 10.30 10.30 10.30",
      "10.30 10.30 10.30 10.30 10.30 10.30 10.30 10.30",
    ])
    write_grid("permit", level(8, 5, "10.30"))
    expect run_command("{arguments} --svg") == CommandResult { exit_code: 1, stdout: crowded_plan }
  })
}
