// What a check finds, and the rule for which areas count as violations.
import ./areas { Area, Depth, Measurement, Splitter, appearances }
import ./cores { Core, Depths }
import ./grid { Frame, Grid, Height }
import ./site { Limits }
import ./spikes
import ./water { Hollow }

// The tolerance and the noise limits apply to faults. A possible hollow is the one fault that
// isn't a violation.
pub table Kind    | heading: Str       | letter: Str | is_violation: Bool | is_fault: Bool {
  overfill        | "Overfill"         | "O"         | true               | true
  steep_face      | "Steep faces"      | "S"         | true               | true
  thin_cover      | "Thin cover"       | "C"         | true               | true
  hollow          | "Hollows"          | "H"         | true               | true
  possible_hollow | "Possible hollows" | "P"         | false              | true
  spike           | "Spikes set aside" | "X"         | false              | false
  unsurveyed      | "Unsurveyed"       | "U"         | false              | false
}

// Names the finding at this position among those of its kind, the same way in every format.
pub fn Kind.label(self, index: Size) -> Text { "{@letter}{index + 1}" }

pub type Detail = fills_to(Height, water.Spill?) | spike(spikes.Direction) | lasting_spike

// Its cells are numbered in the grid that `Outcome.frame_of` gives for its kind.
pub data Finding {
  kind: Kind,
  cells: List<Size>,
  measurement: Measurement?,  // An unsurveyed area has no depth or volume.
  detail: Detail? = none,
  cores: List<Core> = [],  // The real ones, if the site has noise limits.
} where not cells.is_empty()

pub Finding is Area {
  fn members(self) -> [Size] { @cells }
}

// The deepest cell, or else one halfway down the area.
pub fn Finding.location(self) -> Size {
  @measurement?.deepest_cell else @cells.sorted()[@cells.size / 2]
}

// The real cores that get rows of their own, each with its label. `name` is the finding's.
pub fn Finding.core_rows(self, name: Str) -> List<(Text, Finding)> {
  if @cores.any(core => core.cells.size == @cells.size) { return [] }

  List.filled_by(@cores.size, at => {
    core = @cores[at]
    ("{name}.{at + 1}", Finding { kind: @kind, cells: core.cells, measurement: core.measurement })
  })
}

// The finding is one whole connected area of the cells that have a depth, and is measured exactly.
pub spec fn is_area(finding: Finding, frame: Frame, depths: [Depth]) -> Bool {
  marked = depths.map(depth => depth > 0)
  areas.is_marked_piece(frame, finding.cells, marked)
    and areas.is_whole(frame, finding.cells, marked)
    and finding.measurement is some(measured)
    and areas.is_exact(frame, finding.cells, measured, cell => depths.get(cell) else 0)
}

pub spec fn is_deeper(finding: Finding, tolerance: Int) -> Bool {
  finding.measurement is some(measured) and measured.depth > tolerance
}

// The findings are the areas that are somewhere deeper than the tolerance: all of them, once each.
pub spec fn lists_areas(found: [Finding], frame: Frame, depths: [Depth], tolerance: Int) -> Bool {
  every finding in found {
    is_area(finding, frame, depths) and is_deeper(finding, tolerance)
  }
    and every cell, depth in depths {
      Int(depth > tolerance) <= appearances(found, cell) <= Int(depth > 0)
    }
}

// The findings are the hollows that reach into the footprint and are deeper than the tolerance: all
// of them, once each.
pub spec fn lists_hollows(
  found: [Finding],
  all: [Hollow],
  footprint: [Bool],
  tolerance: Int,
) -> Bool {
  every finding in found {
    any hollow in all {
      counts(hollow, footprint, tolerance) and describes(finding, hollow)
    }
  }
    and every hollow in all {
      if counts(hollow, footprint, tolerance) {
        any finding in found { describes(finding, hollow) }
      }
    }
    and every cell in 0..footprint.size { appearances(found, cell) <= 1 }
}

pub spec fn counts(hollow: Hollow, footprint: [Bool], tolerance: Int) -> Bool {
  hollow.measurement.depth > tolerance and any cell in hollow.cells { footprint.get(cell) == true }
}

pub spec fn describes(finding: Finding, hollow: Hollow) -> Bool {
  finding.cells == hollow.cells
    and finding.measurement == hollow.measurement
    and finding.detail is some(:fills_to(level, spill))
    and level == hollow.level
    and spill == hollow.spill
}

// The findings are lone spikes, and `ground` is the survey with just those cells left out.
pub spec fn lists_spikes(found: [Finding], survey: Grid, limits: Limits, ground: Grid) -> Bool {
  ground.frame == survey.frame
    and every finding in found { is_spike(finding, survey, limits) }
    and every cell, height in ground.heights {
      times = appearances(found, cell)
      (times == 0 and height == survey.heights[cell]) or (times == 1 and height is none)
    }
}

pub spec fn is_spike(finding: Finding, survey: Grid, limits: Limits) -> Bool {
  finding.measurement is some(measured)
    and any direction: spikes.Direction { spikes.is_lone(survey, limits, finding.cells, direction) }
    and any base: Height {
      spikes.is_measured_from(survey, finding.cells, base, measured)
    }
}

// The finding has all of its real cores, and nothing else as one.
pub spec fn has_cores(finding: Finding, frame: Frame, limits: Limits, depths: Depths) -> Bool {
  cores.lists_real(finding.cores, frame, limits, finding.kind, finding.cells, depths)
}

pub spec fn has_area_cores(
  found: [Finding],
  frame: Frame,
  limits: Limits,
  depths: [Depth],
) -> Bool {
  every finding in found { has_cores(finding, frame, limits, :by_cell(depths)) }
}

pub spec fn has_water_cores(found: [Finding], ground: Grid, limits: Limits) -> Bool {
  every finding in found {
    has_cores(finding, ground.frame, limits, :under_water(ground, finding.water_level()))
  }
}

// Claims only use this for a hollow or a possible hollow.
pub spec fn Finding.water_level(self) -> Height {
  if @detail is some(:fills_to(level, _)) { level } else { 0 }
}

// The connected areas of the cells that have a depth.
pub fn from_depths(kind: Kind, frame: Frame, depths: [Depth], limits: Limits) -> List<Finding> {
  require depths.size == frame.cell_count()

  claim every finding in result { finding.kind == kind }
  claim lists_areas(result, frame, depths, 0)
  claim has_area_cores(result, frame, limits, depths)

  var splitter = Splitter(frame)
  areas.connected(frame, depths.map(depth => depth > 0)).map(cells => {
    real = cores.find_real(edit splitter, limits, kind, cells, :by_cell(depths))
    Finding { kind, cells, measurement: areas.measure(frame, cells, depths), cores: real }
  })
}

// The hollows, or the possible ones, that reach into the footprint. Each is reported whole.
pub fn from_hollows(
  kind: Kind,
  ground: Grid,
  all: [Hollow],
  footprint: [Bool],
  limits: Limits,
) -> List<Finding> {
  require footprint.size == ground.heights.size
  proved require every hollow in all { water.is_sheet(ground, hollow) }
  proved require every cell in 0..footprint.size { appearances(all, cell) <= 1 }

  claim every finding in result { finding.kind == kind }
  claim lists_hollows(result, all, footprint, 0)
  claim has_water_cores(result, ground, limits)

  var found = List<Finding>(), splitter = Splitter(ground.frame)
  for done, hollow in all {
    invariant every cell in 0..footprint.size {
      appearances(found, cell) <= appearances(all[..done], cell)
    }

    if hollow.cells.any(cell => footprint[cell]) {
      found.push(from_hollow(edit splitter, kind, ground, hollow, limits))
    }
  }

  found
}

fn from_hollow(
  edit splitter: Splitter,
  kind: Kind,
  ground: Grid,
  hollow: Hollow,
  limits: Limits,
) -> Finding {
  proved require splitter.frame == ground.frame

  claim splitter.frame == ground.frame
  claim has_cores(result, ground.frame, limits, :under_water(ground, result.water_level()))

  Finding {
    kind,
    cells: hollow.cells,
    measurement: hollow.measurement,
    detail: :fills_to(hollow.level, hollow.spill),
    cores: cores.find_real(
      edit splitter,
      limits,
      kind,
      hollow.cells,
      :under_water(ground, hollow.level),
    ),
  }
}

pub fn from_spike(spike: spikes.Spike, was_there_before: Bool) -> Finding {
  Finding {
    kind: :spike,
    cells: spike.cells,
    measurement: spike.measurement,
    detail: if was_there_before { :lasting_spike } else { :spike(spike.direction) },
  }
}

// Whether a fault is too shallow to tell from survey error. It goes by the deepest cell, so that an
// area which is listed keeps its shallow edges and its whole volume.
pub fn Finding.is_tolerated(self, tolerance: Int) -> Bool {
  @kind.is_fault and @measurement is some(measured) and measured.depth <= tolerance
}

// Whether a finding that's deeper than the tolerance is taken for noise.
pub fn Finding.is_noise(self, limits: Limits) -> Bool {
  @kind.is_fault and limits.noise() is not none and @cores.is_empty()
}
