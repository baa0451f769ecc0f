// What the table of contrasts holds.
part of chart

spec fn cell(size: Int, row: Int, column: Int) -> Int {
  opaque

  claim if 0 <= row < size and 0 <= column < size { 0 <= result < size * size }

  row * size + column
}

proof fn cells_differ(size: Int, row: Int, column: Int, other_row: Int, other_column: Int) {
  about cell(size, row, column), cell(size, other_row, other_column)

  require 0 <= column < size, 0 <= other_column < size

  claim if cell(size, row, column) == cell(size, other_row, other_column) {
    row == other_row and column == other_column
  }
}

spec fn has_cell(threads: [Thread], contrasts: [u16], row: Int, column: Int) -> Bool {
  0 <= row < threads.size
    and 0 <= column < threads.size
    and contrasts.size == threads.size * threads.size
    and color.known_difference(threads[row].color, threads[column].color) is some(contrast)
    and contrasts[cell(threads.size, row, column)] == contrast.units
}

spec fn has_pair(threads: [Thread], contrasts: [u16], one: Int, other: Int) -> Bool {
  has_cell(threads, contrasts, one, other) and has_cell(threads, contrasts, other, one)
}

// The table is right for every two of the first `count` threads.
spec fn has_rows(threads: [Thread], contrasts: [u16], count: Int) -> Bool {
  contrasts.size == threads.size * threads.size and every row in 0..count {
    every column in 0..row { has_pair(threads, contrasts, row, column) }
  }
}
