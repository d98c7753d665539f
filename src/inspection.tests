import random
import ./areas { Measurement }
import ./cores
import ./models { around, model_closed, model_cut, model_fit, model_pool, model_water_depth }
import ./sites { littered_site, noisy_site, ragged_site, rough_site, under_permit }
import ./sketches { flat, moved, sketch }

fn of_kind(outcome: Outcome, kind: Kind) -> List<Finding> {
  outcome.findings.filter(finding => finding.kind == kind)
}

fn cells_of(outcome: Outcome, kind: Kind) -> List<List<Size>> {
  of_kind(outcome, kind).map(finding => finding.cells.sorted())
}

// The survey with no readings at the spikes that the outcome lists.
fn without_listed_spikes(survey: Grid, outcome: Outcome) -> Grid {
  var ground = copy survey
  for cell in cells_of(outcome, :spike).flat_map(cells => cells) { ground.heights[cell] = none }
  ground
}

fn without_noise_limits(inputs: Inputs) -> Inputs {
  limits = Limits { ..inputs.limits, max_noise_area_m2: none, max_noise_depth_cm: none }
  Inputs { ..inputs, limits }
}

fn whole_centimeters(cut: F64) -> Int { (cut + 1e-9).floor().to_int() else panic("a cut is small") }

// The depth of one of the finding's cells, and whether it's bare waste in thin cover.
fn model_depth(inputs: Inputs, cuts: [Depth], finding: Finding, cell: Size) -> (Int, Bool) {
  height = inputs.survey.heights[cell] else panic("a gap is in no such finding")
  match (finding.kind, finding.detail) {
    (:overfill, _) => (height - (inputs.permit.heights[cell] else panic("it's inside")), false)
    (:steep_face, _) => (cuts[cell], false)
    (:thin_cover, _) => {
      waste = inputs.waste[0].heights[cell] else panic("its waste was seen")
      (30 - max(height - waste, 0), height <= waste)
    }
    (_, some(:fills_to(level, _))) => (level - height, false)
    else => panic("it has no cores")
  }
}

// Searches outward from each cell that's deeper than the tolerance.
fn model_real_cores(inputs: Inputs, cuts: [Depth], finding: Finding) -> List<cores.Core> {
  most = inputs.limits.noise() else panic("the site has noise limits")
  deep = finding.cells.sorted().filter(cell => {
    model_depth(inputs, cuts, finding, cell).0 > inputs.limits.tolerance_cm
  })

  var real = List<cores.Core>()
  for start in deep {
    var cells: List<Size> = [start], at = 0
    while at < cells.size {
      for other in around(inputs.survey.frame, cells[at]) {
        if deep.has(other) { cells.push_unique(other) }
      }

      at += 1
    }

    cells.sort()
    if cells[0] != start { continue }
    depths = cells.map(cell => model_depth(inputs, cuts, finding, cell).0)
    depth = depths.max() else panic("a core has a cell")
    is_bare = cells.any(cell => model_depth(inputs, cuts, finding, cell).1)
    if cells.size <= most.area_m2 and depth <= most.depth_cm and not is_bare { continue }
    deepest_cell = cells[depths.find(depth) else panic("some cell is the deepest")]
    measurement = Measurement { deepest_cell, depth, volume: depths.sum() * 10_000 }
    real.push(cores.Core { cells, measurement })
  }

  real.sorted_by(core => (-core.measurement.volume, -core.cells.size))
}

// Overfill, gaps and the footprint

test "ground at its permitted height passes" {
  outcome = run(under_permit(sketch(["10 10 9"]), 10))
  expect outcome.findings.is_empty() and outcome.verdict() == :passed
}

test "overfilled areas are listed with the largest first" {
  outcome = run(under_permit(sketch(["11 10 12 15"]), 10))
  expect cells_of(outcome, :overfill) == [[2, 3], [0]]
  expect outcome.findings[0].measurement
    == Measurement { deepest_cell: 3, depth: 5, volume: 70_000 }
  expect outcome.verdict() == :violations
}

test "the tolerance leaves out shallow areas, but not the shallow edges of deep ones" {
  inputs = under_permit(sketch(["15 10 11 16"]), 10)
  outcome = run(Inputs { ..inputs, limits: Limits { ..sketches.limits, tolerance_cm: 5 } })
  expect cells_of(outcome, :overfill) == [[2, 3]] and outcome.areas_within_tolerance == 1
}

test "a gap is unsurveyed, and isn't overfill where the permit is below zero" {
  outcome = run(under_permit(sketch(["-20 . . -20"]), -10))
  expect outcome.findings == [Finding { kind: :unsurveyed, cells: [1, 2], measurement: none }]
  expect outcome.verdict() == :incomplete
}

test "gaps are listed with the largest first, each located halfway down" {
  outcome = run(under_permit(sketch([". 0 .", "0 0 .", "0 0 ."]), 0))
  expect cells_of(outcome, :unsurveyed) == [[2, 5, 8], [0]]
  expect outcome.findings.map(finding => finding.location()) == [5, 0]
}

test "beyond the footprint nothing is overfill, and gaps are only counted" {
  outcome =
    run(Inputs { survey: sketch(["5 9 ."]), permit: sketch(["5 . ."]), limits: sketches.limits })
  expect outcome.findings.is_empty() and outcome.unsurveyed_cells_outside == 1
}

test "the permit is judged at its own place, and ground that it stops short of is beyond it" {
  survey = sketch(["9 9 9 9", "9 9 9 ."])
  outcome = run(Inputs { survey, permit: moved(sketch([". 9 5"]), -1, 1), limits: sketches.limits })
  expect cells_of(outcome, :overfill) == [[1]] and outcome.findings.size == 1
  expect outcome.footprint_cell_count == 2 and outcome.unsurveyed_cells_outside == 1
}

test "footprint that lies past the survey on any side is unsurveyed, and the site doesn't pass" {
  survey = sketch(["9 9", "9 9"])
  (east, north, missed) = each((-1, 0, [0, 2]), (1, 0, [1, 3]), (0, 1, [0, 1]), (0, -1, [2, 3]))
  outcome = run(Inputs { survey, permit: moved(survey, east, north), limits: sketches.limits })
  expect cells_of(outcome, :unsurveyed) == [missed.map(cell => Size(cell))]
  expect outcome.verdict() == :incomplete and outcome.unsurveyed_cells_outside == 0
}

test "a long survey across a long permit needs no grid that covers them both" {
  survey = Grid {
    frame: Frame { columns: 50_000, rows: 1, cell_size: 100 },
    heights: List.filled(50_000, some(Height(0))),
  }

  permit = Grid { ..survey, frame: Frame { columns: 1, rows: 50_000, cell_size: 100 } }
  outcome = run(Inputs { survey, permit, limits: sketches.limits })
  expect outcome.findings.map(finding => finding.cells.size) == [49_999]
}

// A gap that was taken for ground at any fixed height would break this.
test "lifting or sinking a whole site changes no finding's cells, depth or volume" {
  lift = each(-5000, 5000)
  for seed in 0..300 {
    (before, after) = (run(rough_site(seed)), run(rough_site(seed, lift)))
    expect before.findings.map(finding => Finding { ..finding, detail: none })
      == after.findings.map(finding => Finding { ..finding, detail: none })
  }
}

test "each cell that's overfilled, thinly covered or unsurveyed is reported once" {
  for seed in 0..500 {
    inputs = rough_site(seed)
    found = run(inputs).findings
    waste_spikes = spikes.find(inputs.waste[0], inputs.limits)
    for cell, reading in inputs.survey.heights {
      kinds = found.filter(finding => finding.cells.has(cell)).map(finding => finding.kind)
      is_hidden = waste_spikes.any(spike => spike.cells.has(cell))
      under = if is_hidden { none } else { inputs.waste[0].heights[cell] }
      var expected = List<Kind>()
      if inputs.permit.heights[cell] is some(top) and not kinds.has(:spike) {
        if reading is some(height) {
          if height > top { expected.push(:overfill) }
          if under is some(waste) and height < waste + 30 { expected.push(:thin_cover) }
        } else {
          expected.push(:unsurveyed)
        }
      }

      expect kinds.filter(kind => kind is :overfill | :thin_cover | :unsurveyed) == expected
      if reading is none or kinds.has(:spike) { expect not kinds.any(kind => kind.is_violation) }
    }
  }
}

// Steep faces

test "a steep face counts only if its top and its toe are both in the footprint" {
  survey = sketch(["500 0 50 50"])
  outcome = run(Inputs { survey, permit: sketch([". 50 50 50"]), limits: sketches.limits })
  expect cells_of(outcome, :steep_face) == [[2]] and outcome.verdict() == :violations

  toe_outside = run(Inputs { survey, permit: sketch([". . 50 50"]), limits: sketches.limits })
  expect toe_outside.findings.is_empty() and toe_outside.verdict() == :passed
}

test "steep faces have the whole cut that pairs of the footprint's cells call for, and no more" {
  for seed in 0..500 {
    inputs = ragged_site(seed)
    outcome = run(inputs)
    set_aside = cells_of(outcome, :spike).flat_map(cells => cells)
    var judged = copy inputs.survey
    for cell, top in inputs.permit.heights {
      if top is none or set_aside.has(cell) { judged.heights[cell] = none }
    }

    // These differ by the margin that README.md states.
    size = judged.heights.size
    least = List.filled_by(size, cell => whole_centimeters(model_cut(judged, cell, 1.014 / 3.0)))
    most = List.filled_by(size, cell => whole_centimeters(model_cut(judged, cell, 1.0 / 3.0)))

    steep = cells_of(outcome, :steep_face).flat_map(cells => cells)
    for cell in 0..size {
      expect min(least[cell], 1) <= steep.count(other => other == cell) <= min(most[cell], 1)
    }

    for face in of_kind(outcome, :steep_face) {
      measured = face.measurement else panic("a face is measured")
      expect face.cells.all(cell => least[cell] <= measured.depth)
      expect measured.depth <= most[measured.deepest_cell]
      expect face.cells.sum(cell => least[cell]) * 10_000 <= measured.volume
      expect measured.volume <= face.cells.sum(cell => most[cell]) * 10_000
    }
  }
}

test "with the same spikes set aside, reshaping the outside ground changes no steep face" {
  var faces_compared = 0
  for seed in 0..500 {
    var rng = random.new(u64(seed))
    inputs = ragged_site(seed)
    var survey = copy inputs.survey
    for cell, top in inputs.permit.heights {
      if top is not none { continue }
      survey.heights[cell] = if rng.below(8) == 0 { none } else { Height(rng.below(601) - 300) }
    }

    (before, after) = (run(inputs), run(Inputs { ..inputs, survey }))
    if cells_of(before, :spike).sorted() != cells_of(after, :spike).sorted() { continue }
    expect of_kind(before, :steep_face) == of_kind(after, :steep_face)
    faces_compared += of_kind(before, :steep_face).size
  }

  expect faces_compared > 200
}

test "a mound that's built to its permit at the limit passes, with a ditch along its toe" {
  // The footprint is 140 m by 100 m. The ditch is 1 m deep, with banks of 2H:1V.
  frame = Frame { columns: 150, rows: 110, cell_size: 100 }
  var survey = List<Height?>(), permit = List<Height?>()
  for cell in 0..frame.cell_count() {
    (row, column) = (frame.row(cell), frame.column(cell))
    inset = min(min(row, 109 - row), min(column, 149 - column)) - 5
    height = Height(if inset >= 0 { inset * 100 / 3 } else { min(50 * (inset + 2).abs() - 100, 0) })
    survey.push(height)
    permit.push(if inset >= 0 { height } else { none })
  }

  outcome = run(Inputs {
    survey: Grid { frame, heights: survey },
    permit: Grid { frame, heights: permit },
    limits: sketches.limits,
  })

  expect outcome.findings.is_empty() and outcome.areas_within_tolerance == 0
}

// Hollows and possible hollows

test "a hollow counts if it reaches into the footprint" {
  survey = sketch(["9 9 9 9 9 9", "9 1 1 9 1 9", "9 9 9 9 9 9"])
  permit = sketch(["9 9 . . . .", "9 9 . . . .", "9 9 . . . ."])
  outcome = run(Inputs { survey, permit, limits: sketches.limits })
  expect cells_of(outcome, :hollow) == [[7, 8]] and outcome.verdict() == :violations
}

test "each hollow that reaches the footprint and is over the tolerance is reported once, whole" {
  var listed = 0, outside = 0, shallow = 0
  for seed in 0..2000 {
    site = ragged_site(seed)
    inputs = Inputs { ..site, limits: Limits { ..site.limits, tolerance_cm: seed % 3 * 5 } }
    outcome = run(inputs)
    ground = without_listed_spikes(inputs.survey, outcome)
    depths = List.filled_by(ground.heights.size, cell => model_water_depth(ground, cell))

    var expected = List<(List<Size>, Int, Int, Int)>()
    for cell, depth in depths {
      level = (ground.heights[cell] else continue) + depth
      if depth == 0 { continue }
      pool = model_pool(ground, cell, level).filter(member => ground.heights[member] is not none)
      if pool[0] != cell { continue }
      deepest = pool.map(member => depths[member]).max() else panic("a pool has a cell")
      if pool.all(member => inputs.permit.heights[member] is none) {
        outside += 1
      } else if deepest <= inputs.limits.tolerance_cm {
        shallow += 1
      } else {
        expected.push((pool, deepest, pool.sum(member => depths[member]) * 10_000, level))
      }
    }

    reported = of_kind(outcome, :hollow).map(hollow => {
      (some(measured), some(:fills_to(level, some(_)))) =
        (hollow.measurement, hollow.detail) else panic("a hollow is measured, and spills")
      (hollow.cells.sorted(), Int(measured.depth), Int(measured.volume), Int(level))
    })

    expect reported.sorted() == expected
    listed += reported.size
  }

  expect listed > 200 and outside > 20 and shallow > 20
}

test "possible hollows are the pools that a search finds to stand higher, with the largest first" {
  var listed = 0, no_higher = 0, outside = 0, shallow = 0
  for seed in 0..3000 {
    inputs = littered_site(seed)
    outcome = run(inputs)
    ground = without_listed_spikes(inputs.survey, outcome)
    closed = model_closed(ground)

    var expected = List<(List<Size>, Int, Int, Int)>()
    for cell, reading in ground.heights {
      height = reading else continue
      level = height + model_water_depth(closed, cell)
      if level == height { continue }
      pool = model_pool(closed, cell, level).filter(member => ground.heights[member] is not none)
      if pool[0] != cell { continue }
      depths = pool.filter_map(member => ground.heights[member]).map(floor => level - floor)
      deepest = depths.max() else panic("a pool has a cell")
      if level == height + model_water_depth(ground, cell) {
        no_higher += 1
      } else if pool.all(member => inputs.permit.heights[member] is none) {
        outside += 1
      } else if deepest <= inputs.limits.tolerance_cm {
        shallow += 1
      } else {
        expected.push((pool, deepest, depths.sum() * 10_000, level))
      }
    }

    reported = of_kind(outcome, :possible_hollow).map(hollow => {
      (some(measured), some(:fills_to(level, none))) =
        (hollow.measurement, hollow.detail) else panic("a possible hollow is measured, to a level")
      (hollow.cells.sorted(), Int(measured.depth), Int(measured.volume), Int(level))
    })

    expect reported.sorted() == expected and reported.map(row => -row.2).is_sorted()
    listed += reported.size
  }

  expect listed > 200 and no_higher > 20 and outside > 20 and shallow > 20
}

test "no site passes if water would stand in its footprint, with its spikes and gaps closed" {
  var passed = 0
  for seed in 0..3000 {
    inputs = littered_site(seed)
    outcome = run(inputs)
    if outcome.verdict() is not :passed { continue }
    passed += 1
    ground = without_listed_spikes(inputs.survey, outcome)
    closed = model_closed(ground)
    for cell, is_inside in outcome.footprint {
      if is_inside and ground.heights[cell] is not none {
        expect model_water_depth(closed, cell) <= inputs.limits.tolerance_cm
      }
    }
  }

  expect passed > 200
}

// Spikes

test "a spike is listed, and is no violation of any kind, nor a gap" {
  inputs = under_permit(sketch(["0 0 0", "0 {each(300, -300)} 0", "0 0 0"]), 0)
  outcome = run(Inputs { ..inputs, waste: [flat(inputs.survey, -30)] })
  expect outcome.findings.map(finding => finding.kind) == [:spike] and outcome.verdict() == :passed
}

test "a vehicle doesn't hide the hollow or the overfill that it stands in" {
  survey = sketch(["9 9 9 9 9", "9 1 300 1 9", "9 9 9 9 9"])
  outcome = run(under_permit(survey, 0))
  expect cells_of(outcome, :hollow) == [[6, 8]]
  expect outcome.findings[0].measurement?.volume == (12 * 9 + 2) * 10_000
}

test "a pit with its spoil heaped around it is checked like any other ground" {
  (ground, bank) = ("0 0 0 0 0 0", "0 100 100 100 100 0")
  outcome = run(under_permit(sketch([ground, bank, "0 100 -300 -300 100 0", bank, ground]), 100))
  expect cells_of(outcome, :spike).is_empty() and cells_of(outcome, :hollow) == [[14, 15]]
  expect outcome.verdict() == :violations
}

test "in every survey, a cell is only set aside if it's within the spike area" {
  (meters, largest) = (each(1, 2, 10), each(0, 1, 3, 4, 99, 100))
  spiked = sketch(["0 0 0", "0 {each(900, -900)} 0", "0 0 0"], cell_size: 100 * meters)
  limits = Limits { ..sketches.limits, max_spike_area_m2: largest }
  set_aside = Int(meters * meters <= largest)
  expect cells_of(run(Inputs { ..under_permit(spiked, 0), limits }), :spike).size == set_aside

  later = run(Inputs {
    ..under_permit(flat(spiked, 30), 30),
    limits,
    waste: [spiked],
    earlier: [Earlier { name: "may", survey: spiked }],
  })

  expect later.cells_checked_for_cover == 9 - set_aside
  expect later.changes[0].1.compared_cells == 9 - set_aside
}

// Cover

test "cover is measured from the highest waste, whatever the order of its surveys" {
  surveys = [sketch(["70 60 .  95 150 ."]), sketch(["50 71 .  .  10  ."])]
  inputs = under_permit(sketch(["100 100 100 100 100 100"]), 100)
  first = each(0, 1)
  outcome = run(Inputs { ..inputs, waste: [surveys[first], surveys[1 - first]] })
  expect cells_of(outcome, :thin_cover) == [[3, 4], [1]] and outcome.cells_checked_for_cover == 4
  expect outcome.findings[0].measurement
    == Measurement { deepest_cell: 4, depth: 30, volume: 550_000 }
}

test "cover isn't judged at a gap in either survey, or beyond the footprint" {
  outcome = run(Inputs {
    survey: sketch(["5 . 5"]),
    permit: sketch(["5 5 ."]),
    limits: sketches.limits,
    waste: [sketch([". 0 0"])],
  })

  expect cells_of(outcome, :thin_cover).is_empty() and outcome.cells_checked_for_cover == 0
}

test "cover isn't counted as checked under a spike" {
  inputs = under_permit(sketch(["0 0 0", "0 300 0", "0 0 0"]), 0)
  expect run(Inputs { ..inputs, waste: [flat(inputs.survey, -30)] }).cells_checked_for_cover == 8
}

test "cover isn't called checked where a waste survey's spike hid the waste" {
  // The block may be a vehicle, or baled waste that's still bare.
  waste = sketch(["0 0 0 0", "0 100 100 0", "0 0 0 0"])
  outcome = run(Inputs { ..under_permit(flat(waste, 100), 100), waste: [waste] })
  expect outcome.cells_checked_for_cover == 10
}

test "a vehicle that stood on the waste isn't thin cover" {
  waste = sketch(["0 0 0", "0 300 0", "0 0 0"])
  outcome = run(Inputs { ..under_permit(flat(waste, 30), 30), waste: [waste] })
  expect outcome.findings.is_empty() and outcome.cells_checked_for_cover == 8
}

test "a vehicle that stood on sloping waste isn't thin cover at its low end" {
  (slope, covered) = ("0 10 20 30 40 50", "35 45 55 65 75 85")
  waste = sketch([slope, "0 310 320 330 340 50", slope])
  outcome = run(Inputs { ..under_permit(sketch([covered, covered, covered]), 100), waste: [waste] })
  expect outcome.findings.is_empty() and outcome.verdict() == :passed
}

test "a spike on waste of any slope makes no thin cover, and hides none beyond its own cells" {
  frame = Frame { columns: 10, rows: 7, cell_size: 100 }
  cover = each(29, 30)
  for seed in 0..200 {
    var rng = random.new(u64(seed))
    (east, south) = (rng.below(41) - 20, rng.below(41) - 20)
    bare = List.filled_by(70, cell => east * (cell % 10) + south * (cell / 10) + rng.below(5))

    // A vehicle of up to 8 by 5 cells, or a pit of one.
    (length, width, tall) = if seed % 4 == 0 {
      (1, 1, -300)
    } else {
      (1 + rng.below(8), 1 + rng.below(5), 300)
    }

    var waste: List<Height?> = bare.map(height => some(Height(height))), seen = List<Size>()
    for cell, height in bare {
      is_hidden = 1 <= cell % 10 <= length and 1 <= cell / 10 <= width
      if is_hidden { waste[cell] = Height(height + tall) } else { seen.push(cell) }
    }

    survey = Grid { frame, heights: bare.map(height => some(Height(height + cover))) }
    outcome = run(Inputs { ..under_permit(survey, 999), waste: [Grid { frame, heights: waste }] })
    expect cells_of(outcome, :thin_cover) == if cover < 30 { [seen] } else { [] }
    expect outcome.cells_checked_for_cover == seen.size
  }
}

test "waste that a vehicle hid in one survey is taken from another that saw it" {
  surveys = [sketch(["0 0 0", "0 300 0", "0 0 0"]), sketch([". . .", ". 5 .", ". . ."])]
  first = each(0, 1)
  inputs = under_permit(flat(surveys[0], 30), 30)
  outcome = run(Inputs { ..inputs, waste: [surveys[first], surveys[1 - first]] })
  expect cells_of(outcome, :thin_cover) == [[4]] and outcome.cells_checked_for_cover == 9
}

// Past surveys

test "a vehicle in an earlier survey is no volume moved, and marks a spike that it overlaps" {
  inputs = under_permit(sketch(["1 1 1 1 1", "1 300 300 1 1", "1 1 1 1 1"]), 1)
  may = Earlier { name: "may", survey: sketch(["0 0 0 0 0", "0 0 300 300 0", "0 0 0 0 0"]) }
  outcome = run(Inputs { ..inputs, earlier: [may] })
  expect outcome.changes == [
    ("may", history.Change { compared_cells: 12, raised: 120_000, lowered: 0, raised_outside: 0 }),
  ]
  expect outcome.findings.map(finding => finding.detail) == [some(:lasting_spike)]
}

test "a pit isn't marked as seen before because a vehicle once stood there" {
  inputs = under_permit(sketch(["0 0 0 0", "0 -300 0 0", "0 0 0 0"]), 0)
  may = Earlier { name: "may", survey: sketch(["0 0 0 0", "0 300 300 0", "0 0 0 0"]) }
  expect run(Inputs { ..inputs, earlier: [may] }).findings.map(finding => finding.detail)
    == [some(:spike(:down))]
}

test "a spike is marked exactly if an earlier survey stuck out the same way in that place" {
  now = each(300, -300)
  (may, june) = (each(300, 0, -300), each(300, 0, -300))

  // Each earlier survey also has a spike like today's in another place.
  earlier = [may, june].map(height => {
    Earlier { name: "then", survey: sketch(["0 0 0 0 0", "0 {height} 0 {now} 0", "0 0 0 0 0"]) }
  })

  inputs = under_permit(sketch(["0 0 0 0 0", "0 {now} 0 0 0", "0 0 0 0 0"]), 0)
  [spike] = run(Inputs { ..inputs, earlier }).findings else panic("expected one")
  expect (spike.detail is some(:lasting_spike)) == (may == now or june == now)
}

test "past surveys give the same outcome in their windows as when they're padded to the survey" {
  var compared = 0
  for seed in 0..3000 {
    var rng = random.new(u64(seed))
    inputs = littered_site(seed)
    frame = inputs.survey.frame
    past = List.filled_by(3, _ => {
      moved(littered_site(rng.below(3000)).survey, rng.below(7) - 3, rng.below(7) - 3)
    })

    padded = past.map(other => model_fit(other, frame))
    small = past.map(other => alignment.fit(other, alignment.window(other.frame, frame)))
    [expected, outcome] = [padded, small].map(waste => {
      run(Inputs {
        ..inputs,
        waste,
        earlier: waste.map(survey => Earlier { name: "then", survey }),
      })
    }) else panic("there are two")

    expect outcome == expected
    compared += small.count(other => other.frame != frame)
  }

  expect compared > 3000
}

// This would run out of time if each of them took a pass over the survey.
test "a great many tiny past surveys cost no more than their own cells" {
  survey = Grid {
    frame: Frame { columns: 400, rows: 400, cell_size: 100 },
    heights: List.filled(160_000, some(Height(30))),
  }

  waste = List.filled_by(160_000, cell => moved(sketch(["0"]), cell % 400, cell / 400))
  earlier = waste.map(other => Earlier { name: "then", survey: other })
  outcome = run(Inputs { ..under_permit(survey, 30), waste, earlier })
  expect outcome.verdict() == :passed and outcome.cells_checked_for_cover == 160_000
  expect outcome.changes.sum(change => change.1.raised) == 160_000 * 300_000
}

// Noise

test "noise limits only part the findings into those with a real core and those without" {
  var noisy = Map<Kind, Int>(), with_several = Map<Kind, Int>()
  for seed in 0..8000 {
    inputs = noisy_site(seed)
    (plain, sifted) = (run(without_noise_limits(inputs)), run(inputs))
    ground = clip(without_listed_spikes(inputs.survey, plain), plain.footprint)
    cuts = slopes.cut_depths(ground, inputs.limits.max_slope)

    var listed = List<Finding>(), noise = List<Finding>()
    for finding in plain.findings {
      if finding.kind is :spike | :unsurveyed {
        listed.push(finding)
        continue
      }

      real = model_real_cores(inputs, cuts, finding)
      if real.size > 1 { with_several.increment(finding.kind) }
      if real.is_empty() {
        noisy.increment(finding.kind)
        noise.push(finding)
      } else {
        listed.push(Finding { ..finding, cores: real })
      }
    }

    var reported = copy sifted
    for edit finding in reported.findings {
      for edit core in finding.cores { core.cells.sort() }
    }

    expect plain.noise.is_empty()
    expect reported == Outcome { ..plain, limits: inputs.limits, findings: listed, noise }
  }

  for kind in [Kind.overfill, :steep_face, :thin_cover, :hollow, :possible_hollow] {
    expect (noisy.get(kind) else 0) > 20 and (with_several.get(kind) else 0) > 2
  }
}

test "no site passes with a pond that's larger or deeper than the noise limits" {
  var excused = 0
  for seed in 0..5000 {
    site = littered_site(seed)
    (area, depth) = (seed % 11, 9 + seed % 6)
    limits = Limits { ..site.limits, max_noise_area_m2: area, max_noise_depth_cm: depth }
    outcome = run(Inputs { ..site, limits })
    if outcome.verdict() is not :passed { continue }
    ground = without_listed_spikes(site.survey, outcome)
    closed = model_closed(ground)
    depths = List.filled_by(ground.heights.size, cell => {
      if ground.heights[cell] is none { 0 } else { model_water_depth(closed, cell) }
    })

    for pond in areas.connected(ground.frame, depths.map(water => water > limits.tolerance_cm)) {
      if not pond.any(cell => outcome.footprint[cell]) { continue }
      expect pond.size <= area and pond.all(cell => depths[cell] <= depth)
      excused += 1
    }
  }

  expect excused > 100
}

test "a hollow is listed for a real core that lies beyond the footprint" {
  survey = sketch(["20 20 20 20 20", "20 19 18 0 20", "20 20 20 20 20"])
  permit = sketch(["20 20 . . .", "20 20 . . .", "20 20 . . ."])
  [hollow] = run(Inputs { survey, permit, limits: sketches.noisy_limits }).findings
    else panic("expected one")
  expect hollow.cells.sorted() == [6, 7, 8] and hollow.cores.map(core => core.cells) == [[8]]
}

test "ground that has sunk below the waste is never noise, however large the limits" {
  limits = Limits { ..sketches.noisy_limits, max_noise_area_m2: 1000, max_noise_depth_cm: 1000 }
  waste = each(-1, 0, 1, 50)
  inputs = under_permit(sketch(["0 0"]), 0)
  outcome = run(Inputs { ..inputs, limits, waste: [sketch(["-30 {waste}"])] })
  expect outcome.verdict() == if waste < 0 { :passed } else { :violations }
}
