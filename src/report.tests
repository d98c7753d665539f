import decimal
import ./history { Earlier }
import ./inspection { Inputs }
import ./site { Limits }
import ./sites { rough_site }
import ./sketches { flat, sketch }

// Reads a printed number, in units of its last place.
fn number(word: Str, places: Int) -> Int {
  Int(decimal.read(word.replace(",", ""), places) else panic("not a number"))
}

fn report_lines(inputs: Inputs) -> List<Text> {
  text(inspection.run(inputs)).lines().map(line => "{line}")
}

// The number, area and volume in a kind's heading.
fn totals(lines: [Text], kind: Kind) -> (Int, Int, Int) {
  heading = lines.first_where(line => line.starts_with("{kind.heading}:")) else return (0, 0, 0)
  words = heading.trim_prefix("{kind.heading}:").words().list()
  if words[0] == "none" or words[0] == "not" { return (0, 0, 0) }
  (number(words[0], 0), number(words[2], 0), number(words[4], 6))
}

test "each finding has one row, with its own place, area, depth and volume, and the totals add up" {
  var kinds_seen = Set<Kind>()
  for seed in 0..500 {
    outcome = inspection.run(rough_site(seed))
    (columns, rows) = (outcome.frame.columns, outcome.frame.rows)
    lines = text(outcome).lines().map(line => "{line}")
    for kind in Kind.all {
      found = outcome.findings.filter(finding => finding.kind == kind)
      printed = lines.filter(line => line.starts_with(kind.letter) and line.bytes[1].is_digit())
      expect printed.size == found.size
      if found.is_empty() { continue }
      kinds_seen.add(kind)

      var total_area = 0, total_volume = 0
      for at, finding in found {
        words = printed[at].words().list()
        cell = (rows - 1 - number(words[2], 3) / 1000) * columns + number(words[1], 3) / 1000
        expect words[0] == "{kind.letter}{at + 1}" and finding.cells.has(cell)
        expect number(words[3], 0) == finding.cells.size
        total_area += number(words[3], 0)
        measured = finding.measurement else continue
        expect cell == measured.deepest_cell and number(words[4], 2) == measured.depth
        expect number(words[5], 6) == measured.volume
        total_volume += number(words[5], 6)
      }

      heading =
        lines.first_where(line => line.starts_with("{kind.heading}:")) else panic("no heading")
      totals = heading.trim_prefix("{kind.heading}:").words().list()
      expect number(totals[0], 0) == found.size and number(totals[2], 0) == total_area
      if kind is not :unsurveyed { expect number(totals[4], 6) == total_volume }
    }
  }

  expect kinds_seen.size == Kind.all.size
}

test "a pit isn't called a vehicle" {
  survey = sketch(["0 0 0", "0 -300 0", "0 0 0"])
  outcome = inspection.run(Inputs { survey, permit: flat(survey, 0), limits: sketches.limits })
  expect text(outcome).contains("3.00  a pit, possibly noise\n")
}

test "each volume moved is in its own column" {
  outcome = inspection.run(Inputs {
    survey: sketch(["17 8 13"]),
    permit: sketch(["20 20 ."]),
    limits: sketches.limits,
    earlier: [Earlier { name: "may", survey: sketch(["10 10 10"]) }],
  })

  expect changes(outcome).lines().map(line => line.words().list().join(" ")) == [
    "Change since Compared m² Raised m³ Lowered m³ Raised beyond footprint m³",
    "may 2 0.07 0.02 0.03",
  ]
}

test "the footprint's area leaves out the ground beyond it" {
  outcome = inspection.run(Inputs {
    survey: sketch(["30 30 30"]),
    permit: sketch(["30 30 ."]),
    limits: sketches.limits,
    waste: [sketch(["0 . 0"])],
  })

  expect text(outcome).lines()[1] == "Footprint  2 m², with cover checked on 1 m²"
}

test "real cores follow their finding, unless one is all of it, and add nothing to the totals" {
  survey = sketch(["16 1 6 6 6 1 9 0 20 20"])
  outcome =
    inspection.run(Inputs { survey, permit: flat(survey, 0), limits: sketches.noisy_limits })
  expect section(outcome, :overfill) == """
    Overfill: 2 areas, 9 m², 0.85 m³
          Easting  Northing  Area m²  Depth m  Volume m³
    O1      0.500     0.500        7     0.16       0.45
    O1.1    2.500     0.500        3     0.06       0.18
    O1.2    0.500     0.500        1     0.16       0.16
    O2      8.500     0.500        2     0.20       0.40

    """
  expect conclusion(outcome) == "Result: 2 violations.\n"
}

test "the rows for noise and the headings add up to the headings without noise limits" {
  var kinds_seen = Set<Kind>()
  for seed in 0..500 {
    (inputs, most) = (rough_site(seed), seed % 200)
    limits = Limits { ..inputs.limits, max_noise_area_m2: most, max_noise_depth_cm: most }
    (plain, sifted) = (report_lines(inputs), report_lines(Inputs { ..inputs, limits }))
    for kind in Kind.all.filter(kind => kind.is_fault) {
      var (count, total_area, total_volume) = totals(sifted, kind)
      if sifted.first_where(line => line.starts_with("{kind.heading}  ")) is some(line) {
        words = line.trim_prefix(kind.heading).words().list()
        count += number(words[0], 0)
        total_area += number(words[1], 0)
        total_volume += number(words[3], 6)
        kinds_seen.add(kind)
      }

      expect (count, total_area, total_volume) == totals(plain, kind)
    }
  }

  expect kinds_seen.size == 5
}

test "footprint past the survey is counted, and is one area with a gap that it touches" {
  outcome = inspection.run(Inputs {
    survey: sketch([". 9 .", "9 9 9"]),
    permit: sketches.moved(sketch(["9 . . . .", ". . 9 9 .", ". . 9 9 9"]), -3, 1),
    limits: sketches.limits,
  })

  expect text(outcome).lines()[..2].join("\n") == """
    Survey     3 x 2 cells of 1.00 m from 0.000 E, 0.000 N
    Footprint  6 m², with cover checked on 0 m²
    """
  expect section(outcome, :unsurveyed) == """
    Unsurveyed: 2 areas, 5 m²
        Easting  Northing  Area m²
    U1   -0.500     1.500        4
    U2   -2.500     3.500        1

    """
  expect conclusion(outcome).starts_with("Also unsurveyed: 1 m² beyond the footprint.\n")
}
