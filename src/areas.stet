// Groups cells into connected areas, and measures them.
import ./grid { Frame, touching }

// How far a cell is from where it should be, in centimeters. It's 0 where nothing is wrong.
pub type Depth = Int where 0 <= it <= 2 * grid.max_height

pub data Measurement {
  deepest_cell: Size,
  depth: Depth,
  volume: i128,  // In cubic centimeters.
}

// Anything that's made of cells, such as a hollow, a spike or a finding. Only claims use this.
// `Cell` is always Size, but a plain list can only be given a line for every type of item.
pub trait Area {
  type Cell
  members(self) -> [Self.Cell]
}

pub List<T> is Area {
  fn members(self) -> [T] { self }
}

// How many times the cell is in these areas.
pub spec fn appearances<T: Area of Size>(found: [T], cell: Int) -> Int {
  found.sum(area => area.members().count(member => member == cell))
}

// Each cell but the first touches an earlier one, so the area is in one piece.
pub spec fn is_one_piece(frame: Frame, area: [Size]) -> Bool {
  area.size > 0 and every i in 1..area.size {
    any j in 0..i { frame.are_touching(area[j], area[i]) }
  }
}

pub spec fn is_marked_piece(frame: Frame, area: [Size], marked: [Bool]) -> Bool {
  is_one_piece(frame, area) and every cell in area { cell < marked.size and marked[cell] }
}

// No marked cell that touches the area is left out of it.
pub spec fn is_whole(frame: Frame, area: [Size], marked: [Bool]) -> Bool {
  every cell in area {
    every other in 0..marked.size {
      if marked[other] and frame.are_touching(cell, other) { area.has(other) }
    }
  }
}

// Groups the marked cells, so that two which touch are in the same area.
pub fn connected(frame: Frame, marked: [Bool]) -> List<List<Size>> {
  require marked.size == frame.cell_count()

  // Each marked cell is in exactly one area, once, and no other cell is in any.
  claim every cell in 0..marked.size { appearances(result, cell) == Int(marked[cell]) }

  // Areas are neither merged nor split.
  claim every area in result { is_marked_piece(frame, area, marked) }
  claim every area in result { is_whole(frame, area, marked) }

  joined(frame, marked, (_, _) => true)
}

// Like `connected`, but two cells that touch are only linked if `joins` says so. It has to give the
// same answer in both directions.
pub fn joined(frame: Frame, marked: [Bool], joins: fn(Size, Size) -> Bool) -> List<List<Size>> {
  require marked.size == frame.cell_count()

  claim every cell in 0..marked.size { appearances(result, cell) == Int(marked[cell]) }
  claim every area in result { is_marked_piece(frame, area, marked) }
  claim every area in result { has_all_it_joins(frame, area, marked, joins) }

  var found = List<List<Size>>(), waiting = copy marked
  for start in 0..marked.size {
    invariant every cell in 0..marked.size {
      appearances(found, cell) + Int(waiting[cell]) == Int(marked[cell])
    }

    invariant every cell in 0..marked.size {
      if marked[cell] and not waiting[cell] { is_finished(frame, cell, waiting, joins) }
    }

    if waiting[start] { found.push(gather(frame, start, edit waiting, joins)) }
  }

  found
}

// Groups a few cells at a time, where `connected` would go over the whole grid for each few.
pub type Splitter { pub readonly frame: Frame, waiting: List<Bool> }
  claim @waiting.size == @frame.cell_count() and every is_waiting in @waiting { not is_waiting }

pub fn Splitter.new(frame: Frame) -> Splitter {
  Splitter { frame, waiting: List.filled(frame.cell_count(), false) }
}

// The piece is a whole connected group of the cells.
pub spec fn is_piece_of(frame: Frame, piece: [Size], cells: [Size]) -> Bool {
  is_one_piece(frame, piece) and every cell in piece {
    cells.has(cell) and every other in cells {
      if frame.are_touching(cell, other) { piece.has(other) }
    }
  }
}

// Groups the cells, so that two which touch are in the same piece.
pub fn Splitter.split(edit self, cells: [Size]) -> List<List<Size>> {
  claim @frame == old @frame
  claim every cell: Size { appearances(result, cell) == Int(cells.has(cell)) }
  claim every piece in result { is_piece_of(@frame, piece, cells) }

  for done, cell in cells {
    invariant every each in cells[..done] { each < @waiting.size }

    @waiting[cell] = true
  }

  var found = List<List<Size>>()
  for done, start in cells {
    invariant every cell in 0..@waiting.size {
      appearances(found, cell) + Int(@waiting[cell]) == Int(cells.has(cell))
    }

    invariant every cell in cells[..done] { not @waiting[cell] }
    invariant every cell in cells {
      if not @waiting[cell] { is_finished(@frame, cell, @waiting, (_, _) => true) }
    }

    if @waiting[start] {
      found.push(gather(@frame, start, edit @waiting, (_, _) => true))
    }
  }

  found
}

pub spec fn has_all_it_joins(
  frame: Frame,
  area: [Size],
  marked: [Bool],
  joins: fn(Size, Size) -> Bool,
) -> Bool {
  every cell in area {
    every other in 0..marked.size {
      if marked[other]
          and frame.are_touching(cell, other)
          and joins(cell, other)
          and joins(other, cell) {
        area.has(other)
      }
    }
  }
}

// No cell that this one joins is still waiting.
spec fn is_finished(
  frame: Frame,
  cell: Int,
  waiting: [Bool],
  joins: fn(Size, Size) -> Bool,
) -> Bool {
  every other in 0..waiting.size {
    if waiting[other] and frame.are_touching(cell, other) { not joins(cell, other) }
  }
}

// Takes all the waiting cells that are linked to `start`.
fn gather(
  frame: Frame,
  start: Size,
  edit waiting: [Bool],
  joins: fn(Size, Size) -> Bool,
) -> List<Size> {
  require start < waiting.size and waiting[start]
  proved require waiting.size == frame.cell_count()

  claim not waiting[start]
  claim every cell in 0..waiting.size {
    result.count(member => member == cell) + Int(waiting[cell]) == Int((old waiting)[cell])
  }

  claim every cell in 0..waiting.size {
    waiting[cell] == ((old waiting)[cell] and not result.has(cell))
  }

  claim is_marked_piece(frame, result, old waiting)
  claim every cell in result { is_finished(frame, cell, waiting, joins) }

  var area: List<Size> = [start], visited = 0
  waiting[start] = false
  while visited < area.size {
    invariant every cell in 0..waiting.size {
      area.count(member => member == cell) + Int(waiting[cell]) == Int((old waiting)[cell])
    }

    invariant every cell in area { cell < waiting.size }
    invariant is_one_piece(frame, area)

    cell = area[visited]
    visited += 1
    for done, step in touching {
      invariant every i in 0..done {
        if frame.neighbor(cell, touching[i]) is some(other) and waiting[other] {
          not joins(cell, other)
        }
      }

      if frame.neighbor(cell, step) is some(other) and waiting[other] and joins(cell, other) {
        waiting[other] = false
        area.push(other)
      }
    }

    prove every other in 0..waiting.size {
      if waiting[other] and frame.are_touching(cell, other) { not joins(cell, other) }
    } by {
      grid.touching_is_complete(frame, cell, other)
    }
  }

  area
}

// The volume is the exact sum over the cells, and the depth is the greatest, at the cell that's
// named.
pub spec fn is_exact(
  frame: Frame,
  cells: [Size],
  measured: Measurement,
  depth: fn(Size) -> Int,
) -> Bool {
  measured.volume == cells.sum(cell => depth(cell)) * frame.cell_size * frame.cell_size
    and cells.has(measured.deepest_cell)
    and measured.depth == depth(measured.deepest_cell)
    and every cell in cells { depth(cell) <= measured.depth }
}

// `depths` has an entry for each cell of the frame.
pub fn measure(frame: Frame, cells: [Size], depths: [Depth]) -> Measurement {
  require not cells.is_empty() and cells.all(cell => cell < depths.size)

  claim is_exact(frame, cells, result, cell => depths.get(cell) else 0)

  measure_by(frame, cells, cell => depths[cell])
}

pub fn measure_by(frame: Frame, cells: [Size], depth: fn(Size) -> Depth) -> Measurement {
  claim is_exact(frame, cells, result, cell => depth(cell))

  deepest_cell = cells.min_by(cell => (-depth(cell), cell)) else panic("an area has a cell")
  volume = i128(cells.sum(cell => depth(cell))) * frame.cell_area()
  Measurement { deepest_cell, depth: depth(deepest_cell), volume }
}

// A piece lies wholly in an area or wholly outside it, if no two of its cells touch across the
// edge.
pub proof fn piece_is_on_one_side(frame: Frame, piece: [Size], area: [Size], count: Int) {
  require is_one_piece(frame, piece) and 1 <= count <= piece.size
  require every cell in piece {
    every other in piece {
      if area.has(cell) and frame.are_touching(cell, other) { area.has(other) }
    }
  }

  decreases count

  claim every i in 0..count { area.has(piece[i]) == area.has(piece[0]) }

  if count > 1 { piece_is_on_one_side(frame, piece, area, count - 1) }
}
