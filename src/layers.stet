// Compares the surveyed ground with another surface, cell by cell.
import ./areas { Depth }
import ./grid { Height }

// How far each cell stands above its permitted height.
pub fn overfill(ground: [Height?], permit: [Height?]) -> List<Depth> {
  require ground.size == permit.size

  claim result.size == ground.size

  // A missing reading is never overfill.
  claim every cell, depth in result {
    if ground[cell] is none or permit[cell] is none { depth == 0 }
  }

  // Digging out the overfill brings a cell within its permit, and never wastes permitted space.
  claim every cell, depth in result {
    if ground[cell] is some(height) and permit[cell] is some(top) {
      height - depth <= top and (depth == 0 or height - depth == top)
    }
  }

  List.filled_by(ground.size, cell => match (ground[cell], permit[cell]) {
    (some(height), some(top)) if height > top => Depth(height - top)
    else => 0
  })
}

pub spec fn higher(a: Height?, b: Height?) -> Height? {
  if a is none or (a is some(first) and b is some(second) and second > first) { b } else { a }
}

// Raises `top` to a survey's readings, wherever they're higher or it has none.
pub fn keep_highest(edit top: [Height?], survey: [Height?]) {
  require top.size == survey.size

  claim every cell, reading in survey { top[cell] == higher((old top)[cell], reading) }

  for cell, reading in survey {
    if reading is some(height) { top[cell] = max(height, top[cell] else height) }
  }
}

// How much soil each cell lacks. Ground that has sunk below the surveyed waste counts as bare.
pub fn missing_cover(ground: [Height?], waste: [Height?], required: Depth) -> List<Depth> {
  require ground.size == waste.size

  claim result.size == ground.size

  // A missing reading is never called thin cover, and no cell needs more than the full cover.
  claim every cell, depth in result {
    if ground[cell] is none or waste[cell] is none { depth == 0 } else { depth <= required }
  }

  // A cell passes exactly if it has enough cover, and adding what's missing gives it just enough.
  claim every cell, depth in result {
    if ground[cell] is some(height) and waste[cell] is some(top) {
      max(height - top, 0) + depth == max(height - top, required)
    }
  }

  List.filled_by(ground.size, cell => match (ground[cell], waste[cell]) {
    (some(height), some(top)) if height - top < required => Depth(required - max(height - top, 0))
    else => 0
  })
}
