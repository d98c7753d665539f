// Tests of the hollows and possible hollows that the command reports.
import server/scenarios { CommandResult, run_command }
import ../main { arguments, with_tool }
import ./files { level, write_grid, write_limits }
import ./results { reported }

// Checks a pond whose only way out is along its middle row. The footprint is the whole grid, or
// just its two western columns.
fn check_pond(middle_row: Str, is_all_inside: Bool = true, tolerance: Int = 0) -> CommandResult {
  (rim, pond) = ("10.3 10.3 10.3 10.3 10.3", "10.3 10.0 10.3 10.3 10.3")
  top = if is_all_inside { "11 11 11 11 11" } else { "11 11 nan nan nan" }
  write_grid("survey", [rim, pond, middle_row, pond, rim])
  write_grid("permit", [top, top, top, top, top])
  write_limits(tolerance: tolerance)
  run_command(arguments)
}

test "says where a hollow spills, and that a gap in it isn't measured" with scenarios {
  with_tool(() => {
    for name in ["survey", "permit"] {
      write_grid(name, ["9 8.95 9", "9 8.8 9", "9 nan 9", "9 9 9"])
    }

    expect run_command(arguments).stdout.lines().first_where(line => line.starts_with("H1"))
      == "H1    1.500     2.500        1     0.15       0.15  "
        + "spills at 8.95 m over 1.500 E, 3.500 N; part of its floor isn't measured"
  })
}

test "a sinkhole of one large cell is a hollow with steep sides, and not noise" with scenarios {
  with_tool(() => {
    write_limits()
    write_grid("survey", ["10 10 10", "10 4 9.9", "10 10 10"], cell_size: "10")
    write_grid("permit", level(3, 3, "11"), cell_size: "10")
    brief = """
      Survey     3 x 3 cells of 10.00 m from 0.000 E, 0.000 N
      Footprint  900 m², with cover checked on 0 m²
      Limits     slope 3H:1V, cover 30 cm, tolerance 0 cm

      Steep faces: 1 area, 800 m², 1,566.00 m³
          Easting  Northing  Area m²  Depth m  Volume m³
      S1   15.000    25.000      800     2.66   1,566.00

      Hollows: 1 area, 100 m², 590.00 m³
          Easting  Northing  Area m²  Depth m  Volume m³
      H1   15.000    15.000      100     5.90     590.00  spills at 9.90 m over 25.000 E, 15.000 N

      Result: 2 violations.
      """
    expect run_command(arguments) == reported(1, brief)
  })
}

test "a truck in the middle of a hollow makes no possible hollow" with scenarios {
  with_tool(() => {
    (rim, floor) = ("10.3 10.3 10.3 10.3 10.3", "10.3 10.0 10.0 10.0 10.3")
    write_grid("survey", [rim, floor, "10.3 10.0 11.7 10.0 10.2", floor, rim])
    write_grid("permit", [rim, rim, rim, rim, rim])
    ran = run_command(arguments)
    expect ran.exit_code == 1 and ran.stdout.contains("Hollows: 1 area, 8 m², 1.60 m³")
    expect not ran.stdout.contains("Possible")
  })
}

test "water behind a truck on a berm is a possible hollow" with scenarios {
  with_tool(() => {
    brief = """
      Survey     5 x 5 cells of 1.00 m from 0.000 E, 0.000 N
      Footprint  25 m², with cover checked on 0 m²
      Limits     slope 3H:1V, cover 30 cm, tolerance 0 cm

      Possible hollows: 1 area, 3 m², 0.90 m³
          Easting  Northing  Area m²  Depth m  Volume m³
      P1    1.500     3.500        3     0.30       0.90  may fill to 10.30 m

      Spikes set aside: 1 area, 1 m², 1.70 m³
          Easting  Northing  Area m²  Depth m  Volume m³
      X1    2.500     2.500        1     1.70       1.70  possibly a vehicle or noise

      Result: no violations found, but water may be held behind a spike or a gap.
      """
    expect check_pond("10.3 10.0 12 10.0 10.0") == reported(3, brief)
  })
}

test "water behind a gap beyond the footprint is a possible hollow" with scenarios {
  with_tool(() => {
    ran = check_pond("10.3 10.0 nan 10.0 10.0", is_all_inside: false)
    ending = """
      Hollows: none

      Possible hollows: 1 area, 3 m², 0.90 m³
          Easting  Northing  Area m²  Depth m  Volume m³
      P1    1.500     3.500        3     0.30       0.90  may fill to 10.30 m

      Spikes set aside: none

      Unsurveyed: none

      Also unsurveyed: 1 m² beyond the footprint.
      Result: no violations found, but water may be held behind a spike or a gap.

      """
    expect ran.exit_code == 3 and ran.stdout.ends_with(ending)
  })
}

test "a gap that reaches the edge, or water within the tolerance, isn't mentioned" with scenarios {
  with_tool(() => {
    passed = "Result: no violations, but cover wasn't checked.\n"
    open = check_pond("10.3 10.0 nan nan nan", is_all_inside: false)
    expect open.exit_code == 0 and open.stdout.contains("Hollows: none\n\nSpikes set aside: none")
    expect open.stdout.ends_with("none\n\nAlso unsurveyed: 3 m² beyond the footprint.\n{passed}")

    shallow = check_pond("10.3 10.0 12 10.0 10.0", tolerance: 30)
    expect shallow.exit_code == 0
      and shallow.stdout.contains("Hollows: none\n\nSpikes set aside: 1")
    expect shallow.stdout.ends_with("Unsurveyed: none\n\n{passed}")
    expect check_pond("10.3 10.0 12 10.0 10.0", tolerance: 29).exit_code == 3
  })
}

test "a possible hollow may take in a listed one, and changes no other result" with scenarios {
  with_tool(() => {
    both = """
      Hollows: 1 area, 3 m², 0.30 m³
          Easting  Northing  Area m²  Depth m  Volume m³
      H1    1.500     3.500        3     0.10       0.30  spills at 10.10 m over 3.500 E, 2.500 N; part of its floor isn't measured

      Possible hollows: 1 area, 3 m², 0.90 m³
          Easting  Northing  Area m²  Depth m  Volume m³
      P1    1.500     3.500        3     0.30       0.90  may fill to 10.30 m
      """
    listed = check_pond("10.3 10.0 12 10.1 10.05")
    expect listed.exit_code == 1 and listed.stdout.contains(both)
    expect listed.stdout.ends_with("Result: 1 violation.\n")

    gap = check_pond("10.3 10.0 nan 10.0 10.0")
    expect gap.exit_code == 3 and gap.stdout.contains("may fill to 10.30 m")
    expect gap.stdout.ends_with("but part of the footprint is unsurveyed.\n")
  })
}
