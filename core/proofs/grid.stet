// Where a grid keeps each cell's bits, and why no two cells share any.

part of grid

// Which of a grid's words has a cell.
spec fn word_of(columns: Int, x: Int, y: Int) -> Int {
  (y / side * columns + x / side) * side + y % side
}

// Where in its word the lower bit of one of a block's columns is.
spec fn shift_of(x: Int) -> Int { x / 2 * 2 + x % 2 * 32 }

spec fn row_has(word: u64, x: Int, is_twos: Bool) -> Bool {
  has_bit(word, shift_of(x) + Int(is_twos))
}

spec fn row_cell(word: u64, x: Int) -> Int {
  Int(row_has(word, x, false)) + 2 * Int(row_has(word, x, true))
}

// The chips on the 32 cells of a word.
spec fn row_total(word: u64) -> Int {
  opaque

  claim result >= 0

  range_list(0, side).sum(x => row_cell(word, x))
}

// A cell's word and shift are in range, and lead back to its x and its y.
pub proof fn place_leads_back(columns: Int, rows: Int, x: Int, y: Int) {
  spec word = word_of(columns, x, y)
  spec shift = shift_of(x % side)
  spec is_inside = 0 <= x < columns * side and 0 <= y < rows * side

  claim if is_inside {
    0 <= word < columns * rows * side and 0 <= shift <= 62 and shift % 2 == 0
  }

  claim if is_inside { word / side % columns * side + shift % 32 + shift / 32 == x }
  claim if is_inside { word / side / columns * side + word % side == y }
}

// The cells that share a word are those in the same row of the same block.
proof fn places_differ(columns: Int, rows: Int, x: Int, y: Int) {
  require 0 <= x < columns * side, 0 <= y < rows * side
  claim every bit: Bit {
    if 0 <= bit.x < columns * side and 0 <= bit.y < rows * side {
      (word_of(columns, bit.x, bit.y) == word_of(columns, x, y))
        == (bit.x / side == x / side and bit.y == y)
    }
  }
}

proof fn lift_reads_a_cell(word: u64, x: Int) {
  require 0 <= x < side
  claim (word *% lifts[x]) >> 62 == row_cell(word, x)
}

proof fn sets_one_cell(word: u64, x: Int, before: Int, chips: Int) {
  spec after = word ^ (u64(before ^ chips) <<% shift_of(x))

  require 0 <= x < side, 0 <= chips <= 3, 0 <= before <= 3, before == row_cell(word, x)

  claim row_cell(after, x) == chips
  claim every k in 0..side {
    k == x or row_has(after, k, false) == row_has(word, k, false)
  }

  claim every k in 0..side { k == x or row_has(after, k, true) == row_has(word, k, true) }
  claim row_total(after) == row_total(word) + chips - before by {
    sum_differs_at(range_list(0, side), x, k => row_cell(after, k), k => row_cell(word, k))
  }
}

// A block's words are for its own cells, a row at a time, and for no others.
proof fn block_has_its_own_words(columns: Int, rows: Int, column: Int, row: Int) {
  spec start = (row * columns + column) * side

  claim every bit: Bit {
    if 0 <= column < columns
        and 0 <= row < rows
        and 0 <= bit.x < columns * side
        and 0 <= bit.y < rows * side {
      word = word_of(columns, bit.x, bit.y)
      0 <= word < columns * rows * side
        and if bit.x / side == column and bit.y / side == row {
          word == start + bit.y % side
        } else {
          word < start or word >= start + side
        }
    }
  }
}

// Two grids that have the same chips in each cell are equal, so a grid has no spare bits.
pub proof fn cells_decide(a: Grid, b: Grid) {
  require a.has_size_of(b), every bit: Bit { a.has(bit) == b.has(bit) }
  claim identical(a, b)

  prove every at in 0..a.words.size { a.words[at] == b.words[at] } by { word_is_decided(a, b, at) }
}

proof fn word_is_decided(a: Grid, b: Grid, at: Int) {
  require a.has_size_of(b), every bit: Bit { a.has(bit) == b.has(bit) }, 0 <= at < a.words.size
  claim a.words[at] == b.words[at]

  (column, row) = (at / side % a.columns, at / side / a.columns)
  (left, y) = (column * side, row * side + at % side)
  prove every x in 0..side { row_cell(a.words[at], x) == row_cell(b.words[at], x) } by {
    prove a.cell(left + x, y) == row_cell(a.words[at], x)
  }
}

spec fn strip_has(strips: [Strip; 2], left: Int, top: Int, bit: Bit) -> Bool {
  strip = if bit.is_twos { strips[1] } else { strips[0] }
  0 <= bit.y - top < 2 * side and has_bit32(strip[bit.y - top], bit.x - left)
}

// Whether a row has the cells that start `across` columns into two rows side by side.
spec fn is_window(cells: u32, west: u32, east: u32, across: Int) -> Bool {
  every x in 0..side {
    has_bit32(cells, x) == (has_bit32(west, x + across) or has_bit32(east, x + across - side))
  }
}

// Whether a row is another one, moved to the right.
spec fn is_shifted(moved: u32, cells: u32, distance: Int) -> Bool {
  every x in 0..side { has_bit32(moved, x) == has_bit32(cells, x - distance) }
}
