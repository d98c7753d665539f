// Tests of what the command sets aside as a spike, and what it says of one.
import random
import server/scenarios { CommandResult, run_command }
import ../grid { Grid, Height }
import ../main { arguments, with_tool }
import ../sketches { shaped }
import ./files { level, write_grid, write_limits, write_sketch }
import ./random_sites { random_grid, with_margin }
import ./results { reported }

// The height of a square bank that's 1.5 m high, at this far from its middle.
fn bank(east: Int, south: Int, radius: Int) -> Int {
  if max(east.abs(), south.abs()) == radius { 150 } else { 0 }
}

// A truck on a slope of 10%, with a bed that's this far above the ground.
fn check_open_truck(bed: Int) -> CommandResult {
  write_limits(tolerance: 5)
  write_sketch("survey", shaped(9, 7, (x, y) => {
    1200 - 10 * x + if (x, y) == (4, 3) { bed } else { bank(x - 4, y - 3, 1) }
  }))

  write_sketch("permit", shaped(9, 7, (x, _) => 1250 - 10 * x))
  run_command(arguments)
}

fn spike_rows(stdout: Str) -> List<Text> {
  stdout.lines().filter(line => line.starts_with("X")).map(line => "{line}")
}

test "a banked pond on a slope isn't a vehicle" with scenarios {
  with_tool(() => {
    write_limits(tolerance: 5)
    write_sketch("survey", shaped(11, 11, (x, y) => 10_000 - 2 * x + bank(x - 5, y - 5, 2)))
    write_grid("permit", level(11, 11, "100.5"))
    brief = """
      Survey     11 x 11 cells of 1.00 m from 0.000 E, 0.000 N
      Footprint  121 m², with cover checked on 0 m²
      Limits     slope 3H:1V, cover 30 cm, tolerance 5 cm

      Overfill: 1 area, 16 m², 14.40 m³
          Easting  Northing  Area m²  Depth m  Volume m³
      O1    3.500     7.500       16     0.94      14.40

      Steep faces: 1 area, 16 m², 18.72 m³
          Easting  Northing  Area m²  Depth m  Volume m³
      S1    7.500     7.500       16     1.18      18.72

      Hollows: 1 area, 9 m², 13.14 m³
          Easting  Northing  Area m²  Depth m  Volume m³
      H1    6.500     6.500        9     1.48      13.14  spills at 101.36 m over 7.500 E, 4.500 N

      Result: 3 violations.
      """
    expect run_command(arguments) == reported(1, brief)
  })
}

test "a banked pond on a ridge isn't a vehicle" with scenarios {
  with_tool(() => {
    write_limits(tolerance: 5)
    write_sketch(
      "survey",
      shaped(7, 7, (x, y) => 1000 - 30 * (y - 3).abs() + bank(x - 3, y - 3, 1)),
    )
    write_sketch("permit", shaped(7, 7, (_, y) => 1050 - 30 * (y - 3).abs()))
    brief = """
      Survey     7 x 7 cells of 1.00 m from 0.000 E, 0.000 N
      Footprint  49 m², with cover checked on 0 m²
      Limits     slope 3H:1V, cover 30 cm, tolerance 5 cm

      Overfill: 1 area, 8 m², 8.00 m³
          Easting  Northing  Area m²  Depth m  Volume m³
      O1    2.500     4.500        8     1.00       8.00

      Steep faces: 1 area, 8 m², 11.62 m³
          Easting  Northing  Area m²  Depth m  Volume m³
      S1    2.500     4.500        8     1.46      11.62

      Hollows: 1 area, 1 m², 1.20 m³
          Easting  Northing  Area m²  Depth m  Volume m³
      H1    3.500     3.500        1     1.20       1.20  spills at 11.20 m over 2.500 E, 2.500 N

      Result: 3 violations.
      """
    expect run_command(arguments) == reported(1, brief)
  })
}

test "a bank isn't a vehicle because its pond is larger than one" with scenarios {
  with_tool(() => {
    write_limits(tolerance: 5)
    write_sketch("survey", shaped(11, 11, (x, y) => 10_000 + bank(x - 5, y - 5, 4)))
    write_grid("permit", level(11, 11, "100.5"))
    brief = """
      Survey     11 x 11 cells of 1.00 m from 0.000 E, 0.000 N
      Footprint  121 m², with cover checked on 0 m²
      Limits     slope 3H:1V, cover 30 cm, tolerance 5 cm

      Overfill: 1 area, 32 m², 32.00 m³
          Easting  Northing  Area m²  Depth m  Volume m³
      O1    1.500     9.500       32     1.00      32.00

      Steep faces: 1 area, 32 m², 37.12 m³
          Easting  Northing  Area m²  Depth m  Volume m³
      S1    1.500     9.500       32     1.16      37.12

      Hollows: 1 area, 49 m², 73.50 m³
          Easting  Northing  Area m²  Depth m  Volume m³
      H1    2.500     8.500       49     1.50      73.50  spills at 101.50 m over 1.500 E, 9.500 N

      Result: 3 violations.
      """
    expect run_command(arguments) == reported(1, brief)
  })
}

test "a banked pond isn't a vehicle even with a spike height of 0" with scenarios {
  with_tool(() => {
    write_limits(spike_height: 0)
    write_sketch("survey", shaped(5, 5, (x, y) => 1000 - 10 * x + bank(x - 2, y - 2, 1)))
    write_sketch("permit", shaped(5, 5, (x, _) => 1050 - 10 * x))
    brief = """
      Survey     5 x 5 cells of 1.00 m from 0.000 E, 0.000 N
      Footprint  25 m², with cover checked on 0 m²
      Limits     slope 3H:1V, cover 30 cm, tolerance 0 cm

      Overfill: 1 area, 8 m², 8.00 m³
          Easting  Northing  Area m²  Depth m  Volume m³
      O1    1.500     3.500        8     1.00       8.00

      Steep faces: 1 area, 8 m², 9.68 m³
          Easting  Northing  Area m²  Depth m  Volume m³
      S1    3.500     3.500        8     1.26       9.68

      Hollows: 1 area, 1 m², 1.40 m³
          Easting  Northing  Area m²  Depth m  Volume m³
      H1    2.500     2.500        1     1.40       1.40  spills at 11.20 m over 3.500 E, 2.500 N

      Result: 3 violations.
      """
    expect run_command(arguments) == reported(1, brief)
  })
}

test "an open bed at half the spike height is part of its truck" with scenarios {
  with_tool(() => {
    brief = """
      Survey     9 x 7 cells of 1.00 m from 0.000 E, 0.000 N
      Footprint  63 m², with cover checked on 0 m²
      Limits     slope 3H:1V, cover 30 cm, tolerance 5 cm

      Spikes set aside: 1 area, 9 m², 12.50 m³
          Easting  Northing  Area m²  Depth m  Volume m³
      X1    3.500     4.500        9     1.60      12.50  possibly a vehicle or noise

      Result: no violations, but cover wasn't checked.
      """
    expect check_open_truck(50) == reported(0, brief)
  })
}

test "an open bed that's any lower is a banked pond" with scenarios {
  with_tool(() => {
    brief = """
      Survey     9 x 7 cells of 1.00 m from 0.000 E, 0.000 N
      Footprint  63 m², with cover checked on 0 m²
      Limits     slope 3H:1V, cover 30 cm, tolerance 5 cm

      Overfill: 1 area, 8 m², 8.00 m³
          Easting  Northing  Area m²  Depth m  Volume m³
      O1    3.500     4.500        8     1.00       8.00

      Steep faces: 1 area, 9 m², 9.50 m³
          Easting  Northing  Area m²  Depth m  Volume m³
      S1    5.500     4.500        9     1.26       9.50

      Hollows: 1 area, 1 m², 0.91 m³
          Easting  Northing  Area m²  Depth m  Volume m³
      H1    4.500     3.500        1     0.91       0.91  spills at 13.00 m over 5.500 E, 3.500 N

      Result: 3 violations.
      """
    expect check_open_truck(49) == reported(1, brief)
  })
}

test "an earlier survey shows what has changed, and which spikes have stayed" with scenarios {
  with_tool(() => {
    for name in ["survey", "permit"] {
      write_grid(name, ["1 1 1", "1 4 1", "1 1 1", "1 4 1", "1 1 1"])
    }

    write_grid("may", ["0 0 0", "0 4 0", "0 0 0", "0 0 0", "0 0 nan"])
    lines = run_command("{arguments} --earlier may").stdout
      .lines()
      .map(line => line.words().list().join(" "))
    expect lines.has("X1 1.500 3.500 1 3.00 3.00 also in an earlier survey, so it may be real")
    expect lines.has("X2 1.500 1.500 1 3.00 3.00 possibly a vehicle or noise")
    expect lines.has("may 12 12.00 0.00 0.00")
  })
}

test "a pit where a vehicle once stood isn't marked, and neither is a volume moved" with scenarios {
  with_tool(() => {
    write_limits()
    write_grid("survey", ["10 10 10", "10 8.5 10", "10 10 10"])
    write_grid("permit", level(3, 3, "11"))
    write_grid("may.asc", ["9.9 9.9 9.9", "9.9 12.9 9.9", "9.9 9.9 9.9"])
    brief = """
      Survey     3 x 3 cells of 1.00 m from 0.000 E, 0.000 N
      Footprint  9 m², with cover checked on 0 m²
      Limits     slope 3H:1V, cover 30 cm, tolerance 0 cm

      Spikes set aside: 1 area, 1 m², 1.50 m³
          Easting  Northing  Area m²  Depth m  Volume m³
      X1    1.500     1.500        1     1.50       1.50  a pit, possibly noise

      Change since  Compared m²  Raised m³  Lowered m³  Raised beyond footprint m³
      may.asc                 8       0.80        0.00                        0.00

      Result: no violations, but cover wasn't checked.
      """
    expect run_command("{arguments} --earlier may.asc") == reported(0, brief)
  })
}

test "a spike that's in a waste survey too may be real" with scenarios {
  with_tool(() => {
    write_limits(tolerance: 5)
    write_grid("permit", level(9, 6, "10.5"))

    // Both have the block. Where the survey has a vehicle, the waste has a pit.
    for (name, ground, odd) in [("survey", 1040, 1240), ("waste", 1000, 800)] {
      write_sketch(name, shaped(9, 6, (x, y) => {
        if 2 <= x <= 3 and 2 <= y <= 3 { 1150 } else if (x, y) == (6, 3) { odd } else { ground }
      }))
    }

    brief = """
      Survey     9 x 6 cells of 1.00 m from 0.000 E, 0.000 N
      Footprint  54 m², with cover checked on 49 m²
      Limits     slope 3H:1V, cover 30 cm, tolerance 5 cm

      Spikes set aside: 2 areas, 5 m², 6.40 m³
          Easting  Northing  Area m²  Depth m  Volume m³
      X1    2.500     3.500        4     1.10       4.40  also in an earlier survey, so it may be real
      X2    6.500     2.500        1     2.00       2.00  possibly a vehicle or noise

      Result: no violations.
      """
    expect run_command("{arguments} --waste waste") == reported(0, brief)
  })
}

test "spikes get the same remarks whichever option a past survey is given by" with scenarios {
  with_tool(() => {
    write_limits(tolerance: 5, spike_area: 1)
    var marked = 0, unmarked = 0
    for seed in 0..300 {
      var rng = random.new(u64(seed))
      survey = random_grid(edit rng, 0)
      for name in ["survey", "permit"] { write_sketch(name, survey) }

      // Each has the survey's shape, but some of its bumps have gone, or were pits.
      for name in ["may", "june"] {
        heights = survey.heights.map(reading => {
          reading.map(
            height => Height(if height < 300 { height } else { 300 * rng.below(3) - 300 })
          )
        })

        write_sketch(name, with_margin(Grid { ..survey, heights }, () => rng.below(2)))
      }

      rows = spike_rows(run_command("{arguments} --earlier may --earlier june").stdout)
      for past in ["--waste may --waste june", "--earlier may --waste june"] {
        expect spike_rows(run_command("{arguments} {past}").stdout) == rows
      }

      marked += rows.count(row => row.ends_with("may be real"))
      unmarked += rows.count(row => row.ends_with("noise"))
    }

    expect marked > 20 and unmarked > 20
  })
}
