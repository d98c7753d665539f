import ./sketches

const frame = Frame { columns: 4, rows: 3, cell_size: 50 }

// Gives each marked cell the least cell number that it's connected to.
fn model_labels(marked: [Bool]) -> List<Int> {
  var labels = List.filled_by(12, cell => Int(cell))
  for _ in 0..12 {
    for a in 0..12 {
      for b in 0..12 {
        touch = (a / 4 - b / 4).abs() <= 1 and (a % 4 - b % 4).abs() <= 1
        if touch and marked[a] and marked[b] { labels[a] = min(labels[a], labels[b]) }
      }
    }
  }

  labels
}

test "every marking of a small grid is grouped as a plain model groups it" {
  cells = List.filled_by(12, cell => Size(cell))
  for bits in 0..1 << 12 {
    marked = cells.map(cell => ((bits >> cell) & 1) == 1)
    labels = model_labels(marked)
    expected = cells.filter(cell => marked[cell]).group_by(cell => labels[cell]).values()
    expect connected(frame, marked).map(area => area.sorted()) == expected
  }
}

test "cells that touch stay apart unless they're joined" {
  halves = joined(frame, List.filled(12, true), (a, b) => (a < 4) == (b < 4))
  expect halves.map(area => area.sorted()) == [[0, 1, 2, 3], [4, 5, 6, 7, 8, 9, 10, 11]]
}

test "an area is measured over its own cells, and a tie goes to the northwest" {
  expect measure(frame, [2, 0, 1], [3, 7, 7, 99])
    == Measurement { deepest_cell: 1, depth: 7, volume: 17 * 2500 }
}

test "the largest cells and depths don't overflow" {
  huge = Frame { columns: 2, rows: 1, cell_size: 100_000_000 }
  expect "{measure(huge, [0, 1], [1_800_000, 1]).volume}" == "18000010000000000000000"
}

test "a splitter finds the same areas as a pass over the grid, each time that it's used" {
  for seed in 0..300 {
    ground = sketches.rough(u64(seed), 20)
    var splitter = Splitter(ground.frame)
    for level in [-5, 5, 0] {
      marked = ground.heights.map(reading => reading is some(height) and height > level)
      cells = List.filled_by(marked.size, cell => Size(cell)).filter(cell => marked[cell])
      expect splitter.split(cells) == connected(ground.frame, marked)
    }
  }
}
