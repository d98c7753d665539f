// Tells the real faults within a finding from survey noise.
//
// A core is a whole connected group of a finding's cells that are each deeper than the tolerance.
part proofs/cores

import ./areas { Area, Depth, Measurement, Splitter, appearances }
import ./findings { Kind }
import ./grid { Frame, Grid, Height }
import ./site { Limits }

pub data Core { cells: List<Size>, measurement: Measurement }

pub Core is Area {
  fn members(self) -> [Size] { @cells }
}

// Where a finding's depths come from: a list for the whole grid, or water up to a level.
pub type Depths = by_cell([Depth]) | under_water(read Grid, Height)

fn Depths.at(self, cell: Size) -> Depth {
  claim result == @of(cell)

  match self {
    :by_cell(depths) => depths[cell]
    :under_water(ground, level) => Depth(level - ground.reading(cell))
  }
}

// Claims only use this for a cell of the finding.
pub spec fn Depths.of(self, cell: Size) -> Int {
  match self {
    :by_cell(depths) => depths.get(cell) else 0
    :under_water(ground, level) => level - ground.height(cell)
  }
}

// The group is connected, and is made of distinct cells of the finding that are each deeper than
// the tolerance.
pub spec fn is_deep_group(
  frame: Frame,
  limits: Limits,
  cells: [Size],
  depths: Depths,
  group: [Size],
) -> Bool {
  areas.is_one_piece(frame, group) and every cell in group {
    cells.has(cell)
      and depths.of(cell) > limits.tolerance_cm
      and group.count(each => each == cell) == 1
  }
}

pub spec fn is_core(
  frame: Frame,
  limits: Limits,
  cells: [Size],
  depths: Depths,
  core: Core,
) -> Bool {
  is_deep_group(frame, limits, cells, depths, core.cells)
    and areas.is_exact(frame, core.cells, core.measurement, cell => depths.of(cell))
    and every cell in core.cells {
      every other in cells {
        if depths.of(other) > limits.tolerance_cm and frame.are_touching(cell, other) {
          core.cells.has(other)
        }
      }
    }
}

pub spec fn is_too_large(frame: Frame, limits: Limits, group: [Size]) -> Bool {
  limits.max_noise_area_m2 is some(most)
    and group.size * frame.cell_size * frame.cell_size > most * 10_000
}

pub spec fn is_too_deep(limits: Limits, kind: Kind, depth: Int) -> Bool {
  (limits.max_noise_depth_cm is some(most) and depth > most)
    or (kind is :thin_cover and depth >= limits.min_cover_cm)
}

pub spec fn is_real(
  frame: Frame,
  limits: Limits,
  kind: Kind,
  depths: Depths,
  group: [Size],
) -> Bool {
  is_too_large(frame, limits, group)
    or any cell in group { is_too_deep(limits, kind, depths.of(cell)) }
}

// These are the real cores of a finding with these cells: all of them, once each.
pub spec fn lists_real(
  found: [Core],
  frame: Frame,
  limits: Limits,
  kind: Kind,
  cells: [Size],
  depths: Depths,
) -> Bool {
  if limits.max_noise_area_m2 is none { return found.size == 0 }

  every core in found {
    is_core(frame, limits, cells, depths, core) and is_real(frame, limits, kind, depths, core.cells)
  }
    and every cell in cells { appearances(found, cell) <= 1 }
    and every cell in cells {
      if depths.of(cell) > limits.tolerance_cm {
        any core: Core {
          core.cells.has(cell)
            and is_core(frame, limits, cells, depths, core)
            and (found.has(core) or not is_real(frame, limits, kind, depths, core.cells))
        }
      }
    }
}

// The real cores of a finding with these cells, largest first. With no noise limits, none is
// sought.
pub fn find_real(
  edit splitter: Splitter,
  limits: Limits,
  kind: Kind,
  cells: [Size],
  depths: Depths,
) -> List<Core> {
  claim splitter.frame == (old splitter).frame
  claim lists_real(result, splitter.frame, limits, kind, cells, depths)

  if limits.noise() is none { return [] }

  frame = splitter.frame
  var found = find_all(edit splitter, limits, cells, depths)
  spec all = found
  found.retain(core => not core.is_noise(frame, limits, kind))
  found.sort_by(core => (-core.measurement.volume, -core.cells.size, core.cells.min() else 0))
  proof real_cores_are_kept(found, all, frame, limits, kind, cells, depths)
  found
}

fn find_all(edit splitter: Splitter, limits: Limits, cells: [Size], depths: Depths) -> List<Core> {
  claim splitter.frame == (old splitter).frame
  claim lists_all(result, splitter.frame, limits, cells, depths)

  frame = splitter.frame
  deep = cells.filter(cell => depths.at(cell) > limits.tolerance_cm)
  pieces = splitter.split(deep)
  found = pieces.map(piece => Core {
    cells: piece,
    measurement: areas.measure_by(frame, piece, cell => depths.at(cell)),
  })

  proof pieces_are_cores(found, pieces, deep, frame, limits, cells, depths)
  found
}

fn Core.is_noise(self, frame: Frame, limits: Limits, kind: Kind) -> Bool {
  most = limits.noise() else return false

  // Only bare waste lacks the whole of its cover.
  if kind is :thin_cover and @measurement.depth >= limits.min_cover_cm { return false }

  i128(@cells.size) * frame.cell_area() <= i128(most.area_m2) * 10_000
    and @measurement.depth <= most.depth_cm
}
