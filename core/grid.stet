// Stores the chips of a settled board, at two bits for each cell, in blocks of 32 by 32.

pub const side = 32

// A bit for each cell of a block. It has a word for each row, whose lowest bit is on the left.
pub type Bitmap = [u32; side]

// Two bits for each cell. In a grid they're the ones and the twos of its chips.
pub type Block = [Bitmap; 2]

pub const no_cells: Bitmap = [0; side]
pub const empty: Block = [no_cells, no_cells]

pub type Grid {
  pub readonly columns: Size,
  pub readonly rows: Size,

  // How many chips there are. It's counted from the bits that change.
  pub readonly chips: Int,

  // A word for each row of each block. A cell's two bits are side by side, so that it's quick to
  // read. The even columns are in the low half, and the odd ones in the high half.
  words: List<u64>,
}

Grid is Equal

// An empty grid that has room for this many cells.
pub fn Grid.new(width: Size, height: Size) -> Grid {
  (columns, rows) = (width.ceil_div(side), height.ceil_div(side))
  Grid { columns, rows, chips: 0, words: List.filled(columns * rows * side, u64(0)) }
}

inline fn Grid.start_of(self, column: Size, row: Size) -> Int { (row * @columns + column) * side }

const even_columns: u32 = 0x5555_5555

inline fn packed(ones: u32, twos: u32) -> u64 {
  even = (ones & even_columns) | ((twos <<% 1) & ~even_columns)
  odd = ((ones >> 1) & even_columns) | (twos & ~even_columns)
  u64(even) | (u64(odd) << 32)
}

// Where the lower of a column's two bits is in a word.
inline fn position_of(x: Size) -> Int { x % side / 2 * 2 + x % 2 * 32 }

// Multiplying by one of these moves a column's bits to the top of a word. That's quicker than a
// shift by a variable, in a caller that's built for any x86-64.
const lifts = all_lifts()

fn all_lifts() -> [u64; side] {
  var factors = [u64(0); side]
  for x, edit factor in factors { factor = u64(1) << (62 - position_of(x)) }
  factors
}

pub inline fn Grid.block(self, column: Size, row: Size) -> Block {
  start = @start_of(column, row)
  words = @words[start..start + side]
  var even = no_cells, odd = no_cells, ones = no_cells, twos = no_cells
  for y in 0..side {
    (even[y], odd[y]) = (u32.wrap(words[y]), u32(words[y] >> 32))
  }

  for y in 0..side {
    ones[y] = (even[y] & even_columns) | ((odd[y] <<% 1) & ~even_columns)
    twos[y] = ((even[y] >> 1) & even_columns) | (odd[y] & ~even_columns)
  }

  [ones, twos]
}

pub inline fn Grid.chips_at(self, x: Size, y: Size) -> Int {
  claim 0 <= result <= 3

  // The first line doesn't depend on x, so a caller's loop along a row does it once.
  line = @words[@start_of(0, y / side) + y % side..]
  Int((line[x & -side] *% lifts[x % side]) >> 62)
}

pub fn Grid.set(edit self, x: Size, y: Size, chips: Int) {
  require 0 <= chips <= 3

  before = @chips_at(x, y)
  @words[@start_of(x / side, y / side) + y % side] ^= u64(before ^ chips) << position_of(x)
  @chips += chips - before
}

// Flips the given bits of one block. Doing that again takes it back.
pub inline fn Grid.flip(edit self, column: Size, row: Size, flips: Block) {
  start = @start_of(column, row)
  edit words = @words[start..start + side]
  var gain: u64 = 0
  for y in 0..side {
    before = words[y]
    words[y] = before ^ packed(flips[0][y], flips[1][y])
    gain = gain +% chips_in_word(words[y]) -% chips_in_word(before)
  }

  @chips += Int.wrap(gain)
}

inline fn chips_in_word(word: u64) -> u64 {
  u64(word.count_ones()) + u64((word & 0xaaaa_aaaa_aaaa_aaaa).count_ones())
}

pub simd fn Grid.chips_in(self, column: Size, row: Size) -> Int {
  start = @start_of(column, row)
  Int(@words[start..start + side].sum(word => chips_in_word(word)))
}

// The bits that differ between two blocks.
pub inline fn difference(a: Block, b: Block) -> Block {
  var ones = no_cells, twos = no_cells
  for y in 0..side { (ones[y], twos[y]) = (a[0][y] ^ b[0][y], a[1][y] ^ b[1][y]) }
  [ones, twos]
}

pub inline fn is_empty(block: Block) -> Bool {
  var rows: u32 = 0
  for y in 0..side {
    rows |= if block[0][y] | block[1][y] != 0 { u32(1) << y } else { 0 }
  }

  rows == 0
}

pub inline fn Grid.has_block(self, column: Int, row: Int) -> Bool {
  0 <= column < @columns and 0 <= row < @rows
}

// The chips of the 32 by 32 cells that start at any x and y. There are none off the grid.
pub simd fn Grid.block_from(self, x: Int, y: Int) -> Block {
  (column, row) = (x.floor_div(side), y.floor_div(side))
  (across, down) = (x.floor_mod(side), y.floor_mod(side))
  var strip = [[u32(0); 2 * side]; 2], block = copy empty
  for lower in 0..2 {
    west = if @has_block(column, row + lower) { @block(column, row + lower) } else { empty }
    east = if @has_block(column + 1, row + lower) { @block(column + 1, row + lower) } else { empty }
    for bit in 0..2 {
      for k in 0..side {
        strip[bit][lower * side + k] =
          (west[bit][k] >> across) | ((east[bit][k] <<% 1) <<% (31 - across))
      }
    }
  }

  for bit in 0..2 { block[bit][..].copy_from(strip[bit][down..down + side]) }
  block
}

// Flips bits of the 32 by 32 cells that start at any x and y. None of them may be off the grid.
pub simd fn Grid.flip_from(edit self, x: Int, y: Int, flips: Block) {
  (column, row) = (x.floor_div(side), y.floor_div(side))
  (across, down) = (x.floor_mod(side), y.floor_mod(side))
  var strip = [[u32(0); 2 * side]; 2]
  for bit in 0..2 { strip[bit][down..down + side].copy_from(flips[bit]) }
  for lower in 0..2 {
    var west = copy empty, east = copy empty
    for bit in 0..2 {
      for k in 0..side {
        west[bit][k] = strip[bit][lower * side + k] <<% across
        east[bit][k] = (strip[bit][lower * side + k] >> 1) >> (31 - across)
      }
    }

    if not is_empty(west) { @flip(column, row + lower, west) }
    if not is_empty(east) { @flip(column + 1, row + lower, east) }
  }
}

// Swaps a block's left and right.
pub simd fn mirror(edit block: Block) {
  for edit cells in block {
    for y in 0..side { cells[y] = cells[y].reverse_bits() }
  }
}

// Swaps a block's top and bottom.
pub simd fn upend(edit block: Block) {
  for edit cells in block {
    var rows = no_cells
    for y in 0..side { rows[y] = cells[side - 1 - y] }
    cells = rows
  }
}

// Swaps a block's rows and columns.
pub simd fn transpose(edit block: Block) {
  for edit cells in block {
    var columns = no_cells
    for x in 0..side {
      var column: u32 = 0
      for y in 0..side {
        column |= if cells[y] & (u32(1) << x) != 0 { u32(1) << y } else { 0 }
      }

      columns[x] = column
    }

    cells = columns
  }
}
