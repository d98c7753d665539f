// Groups cells into connected areas, and measures them.
import ./grid { Frame, touching }

// How far a cell is from where it should be, in centimeters. It's 0 where nothing is wrong.
pub type Depth = Int where 0 <= it <= 2 * grid.max_height

pub data Measurement {
  deepest_cell: Size,
  depth: Depth,
  volume: i128,  // In cubic centimeters.
}

// Groups the marked cells, so that two which touch are in the same area.
pub fn connected(frame: Frame, marked: [Bool]) -> List<List<Size>> {
  require marked.size == frame.cell_count()

  // Each marked cell is in exactly one area, once, and no other cell is in any.
  claim every cell in 0..marked.size { appearances(result, cell) == Int(marked[cell]) }

  joined(frame, marked, (_, _) => true)
}

// Like `connected`, but two cells that touch are only linked if `joins` says so. It has to give the
// same answer in both directions.
pub fn joined(frame: Frame, marked: [Bool], joins: fn(Size, Size) -> Bool) -> List<List<Size>> {
  require marked.size == frame.cell_count()

  var found = List<List<Size>>(), waiting = copy marked
  for start in 0..marked.size {
    invariant every cell in 0..marked.size {
      appearances(found, cell) + Int(waiting[cell]) == Int(marked[cell])
    }

    invariant every cell in 0..start { not waiting[cell] }

    if waiting[start] { found.push(gather(frame, start, edit waiting, joins)) }
  }

  found
}

spec fn appearances(found: [List<Size>], cell: Int) -> Int {
  found.sum(area => area.count(member => member == cell))
}

// Takes all the waiting cells that are linked to `start`.
fn gather(
  frame: Frame,
  start: Size,
  edit waiting: [Bool],
  joins: fn(Size, Size) -> Bool,
) -> List<Size> {
  require start < waiting.size and waiting[start]

  var area: List<Size> = [start], visited = 0
  waiting[start] = false
  while visited < area.size {
    invariant every cell in 0..waiting.size {
      area.count(member => member == cell) + Int(waiting[cell]) == Int((old waiting)[cell])
    }

    cell = area[visited]
    visited += 1
    for step in touching {
      invariant not waiting[start]

      if frame.neighbor(cell, step) is some(other) and waiting[other] and joins(cell, other) {
        waiting[other] = false
        area.push(other)
      }
    }
  }

  area
}

// `depths` has an entry for each cell of the frame.
pub fn measure(frame: Frame, cells: [Size], depths: [Depth]) -> Measurement {
  require not cells.is_empty() and cells.all(cell => cell < depths.size)

  // The volume is the exact sum over the cells.
  claim result.volume == cells.sum(cell => depths[cell]) * frame.cell_size * frame.cell_size

  // The depth is the area's greatest, and is found at the cell that's named.
  claim cells.has(result.deepest_cell) and result.depth == depths[result.deepest_cell]
  claim every cell in cells { depths[cell] <= result.depth }

  deepest_cell = cells.min_by(cell => (-depths[cell], cell)) else panic("an area has a cell")
  volume = i128(cells.sum(cell => depths[cell])) * frame.cell_area()
  Measurement { deepest_cell, depth: depths[deepest_cell], volume }
}
