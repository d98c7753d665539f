// Tells the real faults within a finding from survey noise.
//
// A core is a whole connected group of a finding's cells that are each deeper than the tolerance.
part proofs/cores

import ./areas { Depth, Measurement, Splitter }
import ./findings { Kind }
import ./grid { Frame }
import ./site { Limits }

pub data Core { cells: List<Size>, measurement: Measurement }

// The group is connected, and is made of distinct cells of the finding that are each deeper than
// the tolerance.
pub spec fn is_deep_group(
  frame: Frame,
  limits: Limits,
  cells: [Size],
  depth: fn(Size) -> Int,
  group: [Size],
) -> Bool {
  areas.is_one_piece(frame, group) and every cell in group {
    cells.has(cell) and depth(cell) > limits.tolerance_cm and group.count(each => each == cell) == 1
  }
}

pub spec fn is_core(
  frame: Frame,
  limits: Limits,
  cells: [Size],
  depth: fn(Size) -> Int,
  core: Core,
) -> Bool {
  is_deep_group(frame, limits, cells, depth, core.cells)
    and areas.is_exact(frame, core.cells, core.measurement, depth)
    and every cell in core.cells {
      every other in cells {
        if depth(other) > limits.tolerance_cm and frame.are_touching(cell, other) {
          core.cells.has(other)
        }
      }
    }
}

pub spec fn is_too_large(frame: Frame, limits: Limits, group: [Size]) -> Bool {
  limits.max_noise_area_m2 is some(most)
    and group.size * frame.cell_size * frame.cell_size > most * 10_000
}

pub spec fn is_too_deep(limits: Limits, kind: Kind, depth: Int) -> Bool {
  (limits.max_noise_depth_cm is some(most) and depth > most)
    or (kind is :thin_cover and depth >= limits.min_cover_cm)
}

pub spec fn is_real(
  frame: Frame,
  limits: Limits,
  kind: Kind,
  depth: fn(Size) -> Int,
  group: [Size],
) -> Bool {
  is_too_large(frame, limits, group) or any cell in group { is_too_deep(limits, kind, depth(cell)) }
}

pub spec fn times_found(found: [Core], cell: Int) -> Int {
  found.sum(core => core.cells.count(member => member == cell))
}

// These are the real cores of a finding with these cells: all of them, once each.
pub spec fn lists_real(
  found: [Core],
  frame: Frame,
  limits: Limits,
  kind: Kind,
  cells: [Size],
  depth: fn(Size) -> Int,
) -> Bool {
  if limits.max_noise_area_m2 is none { return found.size == 0 }

  every core in found {
    is_core(frame, limits, cells, depth, core) and is_real(frame, limits, kind, depth, core.cells)
  }
    and every cell in cells { times_found(found, cell) <= 1 }
    and every cell in cells {
      if depth(cell) > limits.tolerance_cm {
        any core: Core {
          core.cells.has(cell)
            and is_core(frame, limits, cells, depth, core)
            and (found.has(core) or not is_real(frame, limits, kind, depth, core.cells))
        }
      }
    }
}

// The real cores of a finding with these cells, largest first. With no noise limits, none is
// sought.
pub fn find_real(
  edit splitter: Splitter,
  limits: Limits,
  kind: Kind,
  cells: [Size],
  depth: fn(Size) -> Depth,
) -> List<Core> {
  claim splitter.frame == (old splitter).frame
  claim lists_real(result, splitter.frame, limits, kind, cells, cell => depth(cell))

  if limits.noise() is none { return [] }

  frame = splitter.frame
  var found = find_all(edit splitter, limits, cells, depth)
  spec all = found
  found.retain(core => not core.is_noise(frame, limits, kind))
  found.sort_by(core => (-core.measurement.volume, -core.cells.size, core.cells.min() else 0))
  proof real_cores_are_kept(found, all, frame, limits, kind, cells, cell => depth(cell))
  found
}

fn find_all(
  edit splitter: Splitter,
  limits: Limits,
  cells: [Size],
  depth: fn(Size) -> Depth,
) -> List<Core> {
  claim splitter.frame == (old splitter).frame
  claim lists_all(result, splitter.frame, limits, cells, cell => depth(cell))

  frame = splitter.frame
  deep = cells.filter(cell => depth(cell) > limits.tolerance_cm)
  pieces = splitter.split(deep)
  found =
    pieces.map(piece => Core { cells: piece, measurement: areas.measure_by(frame, piece, depth) })
  proof pieces_are_cores(found, pieces, deep, frame, limits, cells, cell => depth(cell))
  found
}

fn Core.is_noise(self, frame: Frame, limits: Limits, kind: Kind) -> Bool {
  most = limits.noise() else return false

  // Only bare waste lacks the whole of its cover.
  if kind is :thin_cover and @measurement.depth >= limits.min_cover_cm { return false }

  i128(@cells.size) * frame.cell_area() <= i128(most.area_m2) * 10_000
    and @measurement.depth <= most.depth_cm
}
