// Tests of how the command checks cover.
import server/scenarios { run_command, write_file }
import ../main { arguments, with_tool }
import ./files { level, write_grid, write_limits }
import ./results { refused, reported }

test "cover is checked against a survey of the waste" with scenarios {
  with_tool(() => {
    write_grid("deep", ["9.7 9.7 nan"])
    write_grid("shallow", ["nan 9.8 nan"])
    expect run_command("{arguments} --waste deep").stdout.ends_with("Result: no violations.\n")
    thin = run_command("{arguments} --waste deep --waste shallow")
    expect thin.exit_code == 1 and thin.stdout.contains("Thin cover: 1 area, 1 m², 0.10 m³")
  })
}

test "a tolerance that's as large as the cover is refused" with scenarios {
  with_tool(() => {
    write_limits(cover: 15, tolerance: 15)
    expect run_command("{arguments} --waste survey") == refused(
      "site: with --waste, tolerance_cm must be less than min_cover_cm, or bare waste would pass"
    )
  })
}

test "bare waste only passes if no cover is required, whatever the tolerance" with scenarios {
  with_tool(() => {
    (cover, tolerance) = (each(0, 1, 15), each(0, 14, 15, 16))
    write_limits(cover: cover, tolerance: tolerance)
    expect run_command("{arguments} --waste survey").exit_code
      == if cover == 0 { 0 } else if tolerance < cover { 1 } else { 2 }

    // With no waste to check, any tolerance will do.
    expect run_command(arguments).exit_code == 0
  })
}

test "cover is measured where each waste survey lies on the map" with scenarios {
  with_tool(() => {
    write_limits()
    write_grid("survey", level(5, 4, "20"), cell_size: "0.5", corner: ("512000", "4180000"))
    write_grid("permit", level(5, 4, "21"), cell_size: "0.5", corner: ("512000", "4180000"))
    write_grid(
      "waste1.asc",
      ["19.95 19.95 19.95 19.95", "19.95 19.6 19.6 19.6", "19.95 19.6 19.8 19.75"],
      cell_size: "0.5",
      corner: ("511999.5", "4180001"),
    )
    write_file(
      "waste2.asc",
      """
        ncols 2
        nrows 2
        xllcenter 512001.25
        yllcenter 4180000.75
        cellsize 0.5
        NODATA_value -9999
        19.85 19.6
        19.6 19.7
        """,
    )
    brief = """
      Survey     5 x 4 cells of 0.50 m from 512000.000 E, 4180000.000 N
      Footprint  5.00 m², with cover checked on 2.25 m²
      Limits     slope 3H:1V, cover 30 cm, tolerance 0 cm

      Thin cover: 1 area, 0.50 m², 0.0625 m³
             Easting     Northing  Area m²  Depth m  Volume m³
      C1  512001.250  4180001.250     0.50     0.15     0.0625

      Result: 1 violation.
      """
    expect run_command("{arguments} --waste waste1.asc --waste waste2.asc") == reported(1, brief)
  })
}

test "where a vehicle hid the waste, cover is measured from another survey" with scenarios {
  with_tool(() => {
    write_limits()
    write_grid("survey", level(3, 3, "10"))
    write_grid("permit", level(3, 3, "11"))
    write_grid("june", ["9.65 9.6 9.65", "9.6 12.6 9.6", "9.65 9.6 9.65"])
    write_grid("may", ["9.5 9.5 9.5", "9.5 9.75 9.5", "9.5 9.5 9.5"])
    brief = """
      Survey     3 x 3 cells of 1.00 m from 0.000 E, 0.000 N
      Footprint  9 m², with cover checked on 9 m²
      Limits     slope 3H:1V, cover 30 cm, tolerance 0 cm

      Thin cover: 1 area, 1 m², 0.05 m³
          Easting  Northing  Area m²  Depth m  Volume m³
      C1    1.500     1.500        1     0.05       0.05

      Result: 1 violation.
      """
    expect run_command("{arguments} --waste june --waste may") == reported(1, brief)
  })
}
