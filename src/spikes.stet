// Finds lone spikes, which may be vehicles or survey noise.
//
// A spike is a small patch that's parted by a wall from surveyed ground on every side, and stands
// above all of it. A single cell that's walled in below it counts too. Anything in doubt stays in
// the survey, since setting it aside could hide a violation.
import ./areas { Depth, Measurement }
import ./grid { Frame, Grid, Height, touching }
import ./site { Limits }

pub type Direction = up | down

pub data Spike {
  cells: List<Size>,
  direction: Direction,
  base: Height,              // The median height of the ground around it.
  measurement: Measurement,  // From the base.
}

pub fn find(survey: Grid, limits: Limits) -> List<Spike> {
  var found = List<Spike>(), depths = List.filled(survey.heights.size, Depth(0))
  for cells in walled_patches(survey, limits) {
    (direction, base) = surroundings(survey, cells) else continue

    // A vehicle doesn't make a hole, and noise doesn't make a wide one.
    if direction is :down and cells.size > 1 { continue }
    for cell in cells { depths[cell] = (reading(survey, cell) - base).abs() }
    found.push(Spike {
      measurement: areas.measure(survey.frame, cells, depths),
      cells,
      direction,
      base,
    })
  }

  found
}

// The survey with no readings at its spikes, since the ground there wasn't seen.
pub fn set_aside(survey: Grid, found: [Spike]) -> Grid { overwrite(survey, found, _ => none) }

// The survey with each spike at the height of the ground around it.
pub fn level_off(survey: Grid, found: [Spike]) -> Grid {
  overwrite(survey, found, spike => spike.base)
}

fn overwrite(survey: Grid, found: [Spike], height: fn(Spike) -> Height?) -> Grid {
  var heights = copy survey.heights
  for spike in found {
    for cell in spike.cells { heights[cell] = height(spike) }
  }

  Grid { frame: survey.frame, heights }
}

// Splits the survey at its walls, and merges small pieces that touch, like a truck's cab and bed.
fn walled_patches(survey: Grid, limits: Limits) -> List<List<Size>> {
  frame = survey.frame
  wall = wall_height(frame, limits)
  pieces = areas.joined(frame, survey.heights.map(height => height is not none), (a, b) => {
    (reading(survey, a) - reading(survey, b)).abs() < wall
  })

  var is_loose = List.filled(survey.heights.size, false)
  for piece in pieces {
    // A piece that reaches the edge may go on beyond it.
    if not is_small(frame, piece, limits) or piece.any(cell => frame.is_edge(cell)) { continue }
    for cell in piece { is_loose[cell] = true }
  }

  areas.connected(frame, is_loose).filter(patch => is_small(frame, patch, limits))
}

// The least step that's a wall. On a coarse grid, a permitted slope may climb more than the spike
// height between two cells, whose centers are up to 1.5 cells apart.
fn wall_height(frame: Frame, limits: Limits) -> Int {
  slope = limits.max_slope
  permitted = (3 * frame.cell_size * slope.rise).ceil_div(2 * slope.run)
  max(limits.min_spike_height_cm, permitted + 1)
}

fn is_small(frame: Frame, cells: [Size], limits: Limits) -> Bool {
  cells.size == 1 or i128(cells.size) * frame.cell_area() <= i128(limits.max_spike_area_m2) * 10_000
}

// Returns which way a patch sticks out, and its base. Returns none if it's beside a gap or the
// edge, if it's a ledge between higher and lower ground, or if it's a bank around a hole.
fn surroundings(survey: Grid, patch: [Size]) -> (Direction, Height)? {
  members = Set.of(patch)
  var ring = Map<Size, Height>(), direction: Direction? = none
  for cell in patch {
    for step in touching {
      other = try survey.frame.neighbor(cell, step)
      if members.has(other) { continue }
      beside = try survey.heights[other]
      here: Direction = if reading(survey, cell) > beside { :up } else { :down }
      if direction is some(elsewhere) and elsewhere != here { return none }
      direction = here
      ring[other] = beside
    }
  }

  side = try direction
  around = ring.values().sorted()
  if side is :up and patch.any(cell => reading(survey, cell) <= around[0]) { return none }
  (side, around[around.size / 2])
}

fn reading(survey: Grid, cell: Size) -> Height {
  survey.heights[cell] else panic("pieces are made of surveyed cells")
}
