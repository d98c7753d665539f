// Tests of what the command makes of the footprint's boundary, and of the ground beyond it.
import server/scenarios { run_command }
import ../main { arguments, with_tool }
import ./files { write_grid, write_limits }

// Returns the exit code, and each section of the report that lists a finding.
fn check_at_four_to_one(survey: [Text], permit: [Text]) -> (Int, List<Text>) {
  write_limits(slope: "4H:1V")
  write_grid("survey", survey)
  write_grid("permit", permit)
  ran = run_command(arguments)
  sections = ran.stdout.split_text("\n\n").filter(section => section.contains("Easting"))
  (ran.exit_code, sections.map(section => "{section}"))
}

test "a drop to the ground beyond the footprint is no steep face" with scenarios {
  with_tool(() => {
    slope = "10.00 10.25 10.50 10.75 11.00 11.25"
    expect check_at_four_to_one(["9.00 9.50 {slope}"], ["nan nan {slope}"]) == (0, [])
    expect check_at_four_to_one(
      ["10 10 10", "10 10 10", "8 8 8"],
      ["10 10 10", "10 10 10", "nan nan nan"],
    ) == (0, [])
  })
}

test "a face that crosses the boundary is measured on its inside part" with scenarios {
  with_tool(() => {
    face = """
      Steep faces: 1 area, 3 m², 1.00 m³
          Easting  Northing  Area m²  Depth m  Volume m³
      S1    4.500     0.500        3     0.50       1.00
      """
    expect check_at_four_to_one(["9 9.5 10 10.5 11 11 11"], ["nan nan 11 11 11 11 11"])
      == (1, [face])
  })
}

test "cells of the footprint are compared across outside ground" with scenarios {
  with_tool(() => {
    face = """
      Steep faces: 1 area, 2 m², 0.75 m³
          Easting  Northing  Area m²  Depth m  Volume m³
      S1    2.500     0.500        2     0.50       0.75
      """
    expect check_at_four_to_one(["10 5 11 11"], ["11 nan 11 11"]) == (1, [face])
  })
}

test "a gap at the boundary doesn't bring in the ground beyond it" with scenarios {
  with_tool(() => {
    gap = """
      Unsurveyed: 1 area, 1 m²
          Easting  Northing  Area m²
      U1    1.500     0.500        1
      """
    expect check_at_four_to_one(["9 nan 10 10.25"], ["nan 10 10 10.25"]) == (3, [gap])
  })
}

test "ground beyond the footprint holds water, and carries it away" with scenarios {
  with_tool(() => {
    hollow = """
      Hollows: 1 area, 2 m², 0.70 m³
          Easting  Northing  Area m²  Depth m  Volume m³
      H1    2.500     1.500        2     0.60       0.70  spills at 10.10 m over 3.500 E, 1.500 N
      """
    (rim, top) = ("10.2 10.2 10.2 10.2", "10.2 10.2 nan nan")
    expect check_at_four_to_one([rim, "10.2 10.0 9.5 10.1", rim], [top, top, top]) == (1, [hollow])
  })
}

test "ground beyond the footprint surrounds a spike" with scenarios {
  with_tool(() => {
    spike = """
      Spikes set aside: 1 area, 1 m², 3.00 m³
          Easting  Northing  Area m²  Depth m  Volume m³
      X1    1.500     1.500        1     3.00       3.00  possibly a vehicle or noise
      """
    (side, top) = ("10 10 9.5", "10 10 nan")
    expect check_at_four_to_one([side, "10 13 9.5", side], [top, top, top]) == (0, [spike])
  })
}

test "gaps beyond the footprint are reported as a total" with scenarios {
  with_tool(() => {
    for name in ["survey", "permit"] { write_grid(name, ["10 nan nan"]) }
    expect run_command(arguments).stdout.contains("Also unsurveyed: 2 m² beyond the footprint.")
  })
}
