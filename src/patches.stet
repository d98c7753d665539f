// Works out where water might be held behind ground that wasn't seen.
//
// A patch is a connected group of cells with no reading. `water` lets water through them all, which
// is the least that they could hold back. Here they're closed, at a height that's only supposed.
import ./areas { Depth, Measurement }
import ./grid { Grid, Height, touching }
import ./water { Hollow }

// Water that stands higher with the patches closed. Its cells are the ones that have a reading.
pub data PossibleHollow { cells: List<Size>, measurement: Measurement, level: Height }

// `open` has all the hollows of the ground as it is.
pub fn possible_hollows(ground: Grid, open: [Hollow]) -> List<PossibleHollow> {
  closed = close(ground)
  if closed == ground { return [] }  // It would only drain the same way again.

  held = water.hollows(closed)
  (before, after) = (depths_on(ground, open), depths_on(ground, held))
  var found = List<PossibleHollow>()
  for hollow in held {
    cells = hollow.cells.filter(cell => ground.heights[cell] is not none)
    if cells.all(cell => after[cell] <= before[cell]) { continue }
    measurement = areas.measure(ground.frame, cells, after)
    found.push(PossibleHollow { cells, measurement, level: hollow.spill.level })
  }

  found
}

// The ground with each patch as high as the highest cell that touches it. One that reaches the edge
// of the grid is left open.
pub fn close(ground: Grid) -> Grid {
  var heights = copy ground.heights
  for patch in areas.connected(ground.frame, ground.heights.map(height => height is none)) {
    if patch.any(cell => ground.frame.is_edge(cell)) { continue }
    top = highest_around(ground, patch)
    for cell in patch { heights[cell] = top }
  }

  Grid { frame: ground.frame, heights }
}

fn highest_around(ground: Grid, patch: [Size]) -> Height? {
  var top: Height? = none
  for cell in patch {
    for step in touching {
      if ground.frame.neighbor(cell, step) is some(other)
          and ground.heights[other] is some(height) {
        top = max(height, top else height)
      }
    }
  }

  top
}

// The depth of the hollows' water over each cell that has a reading.
fn depths_on(ground: Grid, hollows: [Hollow]) -> List<Depth> {
  var depths = List.filled(ground.heights.size, Depth(0))
  for hollow in hollows {
    for cell in hollow.cells {
      if ground.heights[cell] is some(height) { depths[cell] = Depth(hollow.spill.level - height) }
    }
  }

  depths
}
