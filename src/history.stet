// Reads what the past surveys tell: where the waste is, what has been moved, and which spikes were
// there before. Each of them may cover any part of the survey's grid.
import ./alignment
import ./grid { Frame, Grid, Height }
import ./layers
import ./site { Limits }
import ./spikes { Spike }

pub data Earlier { name: Text, survey: Grid }

pub data History {
  waste: List<Height?>,           // The top of the waste at each cell of the survey.
  changes: List<(Text, Change)>,  // Since each earlier survey, by its name.
  spike_cells: Set<SpikeCell>,    // From the past surveys of both kinds.
}

// A cell of the survey where a past one had a spike, and the way that it pointed.
pub type SpikeCell = (Size, spikes.Direction)

// The volumes are in cubic centimeters, over the cells that both surveys have.
pub data Change {
  compared_cells: Size,  // In the footprint.
  raised: i128,
  lowered: i128,
  raised_outside: i128,  // A stockpile, or waste beyond the footprint.
}

// A past survey with no readings at its spikes, and those spikes.
data Cleared { ground: Grid, lone: List<Spike> }

pub fn review(
  waste: [Grid],
  earlier: [Earlier],
  ground: Grid,
  footprint: [Bool],
  limits: Limits,
) -> History {
  spec frame = ground.frame

  claim result.waste.size == ground.heights.size

  // Cover is only measured from a height that was surveyed at that cell.
  claim every cell, top in result.waste {
    top is none or any survey in waste { layers.has_reading_at(survey, frame, cell, top) }
  }

  // A cell has the highest of the waste surveys' readings, and has none only if they all lack one.
  claim every survey in waste {
    if without_spikes(survey, limits) returns cleared {
      layers.is_nowhere_above(cleared.ground, frame, result.waste)
    }
  }

  claim every cell, top in result.waste {
    top is none or any survey in waste {
      without_spikes(survey, limits) returns _
        and layers.has_reading_at(without_spikes(survey, limits).ground, frame, cell, top)
    }
  }

  var changes = List<(Text, Change)>(), spike_cells = Set<SpikeCell>()
  for past in earlier {
    cleared = without_spikes(past.survey, limits)
    spike_cells.extend(cleared.spike_cells(ground.frame))
    changes.push((past.name, change_since(cleared.ground, ground, footprint)))
  }

  var top: List<Height?> = List.filled(ground.heights.size, none)
  for survey in waste {
    cleared = without_spikes(survey, limits)
    spike_cells.extend(cleared.spike_cells(ground.frame))
    layers.keep_highest(edit top, ground.frame, cleared.ground)
  }

  History { waste: top, changes, spike_cells }
}

// Whether this spike of the survey overlaps a past one that pointed the same way.
pub fn History.has_seen(self, spike: Spike) -> Bool {
  spike.cells.any(cell => @spike_cells.has((cell, spike.direction)))
}

// A vehicle in a past survey would look like thin cover, or like a volume that was moved. Its cells
// become a gap, since any height that was put in their place would be a guess.
fn without_spikes(past: Grid, limits: Limits) -> Cleared {
  claim result.ground.frame == past.frame

  // A reading is only lost if it's in a lone spike, and none is changed.
  claim every cell, height in result.ground.heights {
    height == past.heights[cell]
      or (height is none and any spike in spikes.find(past, limits) {
        spike.cells.has(cell) and spikes.is_lone(past, limits, spike.cells, spike.direction)
      })
  }

  lone = spikes.find(past, limits)
  Cleared { ground: spikes.set_aside(past, lone), lone }
}

fn Cleared.spike_cells(self, survey: Frame) -> List<SpikeCell> {
  @lone.flat_map(spike => {
    spike.cells.map(cell => (alignment.same_cell(@ground.frame, cell, survey), spike.direction))
  })
}

// Only looks at the part of the ground that the earlier survey covers.
fn change_since(earlier: Grid, ground: Grid, footprint: [Bool]) -> Change {
  frame = earlier.frame
  now = Grid { frame, heights: alignment.crop(ground.heights, ground.frame, frame) }
  change(earlier, now, alignment.crop(footprint, ground.frame, frame))
}

fn change(earlier: Grid, ground: Grid, footprint: [Bool]) -> Change {
  require earlier.heights.size == footprint.size and ground.heights.size == footprint.size

  // Each volume is the exact sum, to which a missing reading adds nothing.
  spec cell_area = ground.frame.cell_size * ground.frame.cell_size
  claim result.raised == rise(earlier, ground, footprint, true, footprint.size) * cell_area
  claim result.lowered == rise(ground, earlier, footprint, true, footprint.size) * cell_area
  claim result.raised_outside == rise(earlier, ground, footprint, false, footprint.size) * cell_area

  var compared_cells: Size = 0, raised = 0, lowered = 0, raised_outside = 0
  for cell, is_inside in footprint {
    invariant raised == rise(earlier, ground, footprint, true, cell)
    invariant lowered == rise(ground, earlier, footprint, true, cell)
    invariant raised_outside == rise(earlier, ground, footprint, false, cell)

    (some(before), some(now)) = (earlier.heights[cell], ground.heights[cell]) else continue
    if is_inside {
      compared_cells += 1
      if now > before { raised += now - before } else { lowered += before - now }
    } else if now > before {
      raised_outside += now - before
    }
  }

  area = i128(ground.frame.cell_area())
  Change {
    compared_cells,
    raised: raised * area,
    lowered: lowered * area,
    raised_outside: raised_outside * area,
  }
}

// How far `to` stands above `from`, over the first `count` cells on one side of the boundary.
spec fn rise(from: Grid, to: Grid, footprint: [Bool], is_inside: Bool, count: Int) -> Int {
  range_list(0, count).sum(cell => {
    is_compared =
      footprint.get(cell) == is_inside and from.has_reading(cell) and to.has_reading(cell)
    if is_compared { max(to.height(cell) - from.height(cell), 0) } else { 0 }
  })
}
