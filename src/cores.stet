// Tells the real faults within a finding from survey noise.
//
// A core is a whole connected group of a finding's cells that are each deeper than the tolerance.
import ./areas { Depth, Measurement, Splitter }
import ./findings { Kind }
import ./grid { Frame }
import ./site { Limits }

pub data Core { cells: List<Size>, measurement: Measurement }

// The real cores of a finding with these cells, largest first. With no noise limits, none is
// sought.
pub fn find_real(
  edit splitter: Splitter,
  limits: Limits,
  kind: Kind,
  cells: [Size],
  depth: fn(Size) -> Depth,
) -> List<Core> {
  if limits.noise() is none { return [] }

  frame = splitter.frame
  var found = splitter.split(cells.filter(cell => depth(cell) > limits.tolerance_cm)).map(piece => {
    Core { cells: piece, measurement: areas.measure_by(frame, piece, depth) }
  })

  found.retain(core => not core.is_noise(frame, limits, kind))
  found.sort_by(core => (-core.measurement.volume, -core.cells.size, core.cells.min() else 0))
  found
}

fn Core.is_noise(self, frame: Frame, limits: Limits, kind: Kind) -> Bool {
  most = limits.noise() else return false

  // Only bare waste lacks the whole of its cover.
  if kind is :thin_cover and @measurement.depth >= limits.min_cover_cm { return false }

  i128(@cells.size) * frame.cell_area() <= i128(most.area_m2) * 10_000
    and @measurement.depth <= most.depth_cm
}
