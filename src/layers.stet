// Compares the surveyed ground with another surface, cell by cell.
import ./areas { Depth }
import ./grid { Height }

// How far each cell stands above its permitted height.
pub fn overfill(ground: [Height?], permit: [Height?]) -> List<Depth> {
  require ground.size == permit.size

  claim result.size == ground.size

  // A missing reading is never overfill.
  claim every cell, depth in result {
    if ground[cell] is none or permit[cell] is none { depth == 0 }
  }

  // Digging out the overfill brings a cell within its permit, and never wastes permitted space.
  claim every cell, depth in result {
    if ground[cell] is some(height) and permit[cell] is some(top) {
      height - depth <= top and (depth == 0 or height - depth == top)
    }
  }

  List.filled_by(ground.size, cell => match (ground[cell], permit[cell]) {
    (some(height), some(top)) if height > top => Depth(height - top)
    else => 0
  })
}
