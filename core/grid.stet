// Stores the chips of a settled board, at two bits for each cell, in blocks of 32 by 32.

part proofs/grid

pub const side = 32

// A bit for each cell of a block. It has a word for each row, whose lowest bit is on the left.
pub type Bitmap = [u32; side]

// Two bits for each cell. In a grid they're the ones and the twos of its chips.
pub type Block = [Bitmap; 2]

pub const no_cells: Bitmap = [0; side]
pub const empty: Block = [no_cells, no_cells]

// One of a cell's two bits.
pub spec data Bit { x: Int, y: Int, is_twos: Bool }

pub spec fn Bit.is_in_tile(self) -> Bool { 0 <= @x < side and 0 <= @y < side }

// Whether a bitmap has a cell. It has none outside its 32 by 32.
pub spec fn is_set(cells: Bitmap, x: Int, y: Int) -> Bool {
  0 <= y < side and has_bit32(cells[y], x)
}

// Whether a block has a bit, if its first cell is at `left` and `top`.
pub spec fn block_has(block: Block, left: Int, top: Int, bit: Bit) -> Bool {
  is_set(if bit.is_twos { block[1] } else { block[0] }, bit.x - left, bit.y - top)
}

pub type Grid {
  pub readonly columns: Size,
  pub readonly rows: Size,

  // How many chips there are. It's counted from the bits that change.
  pub readonly chips: Int,

  // A word for each row of each block. A cell's two bits are side by side, so that it's quick to
  // read. The even columns are in the low half, and the odd ones in the high half.
  words: List<u64>,
}
  claim @words.size == @columns * @rows * side
  claim @chips == @words.sum(word => row_total(word))

Grid is Equal

pub spec fn Grid.has_cell(self, x: Int, y: Int) -> Bool {
  0 <= x < @columns * side and 0 <= y < @rows * side
}

pub spec fn Grid.has(self, bit: Bit) -> Bool {
  @has_cell(bit.x, bit.y)
    and row_has(@words.get(word_of(@columns, bit.x, bit.y)) else 0, bit.x % side, bit.is_twos)
}

// How many chips a cell has.
pub spec fn Grid.cell(self, x: Int, y: Int) -> Int {
  Int(@has(Bit { x, y, is_twos: false })) + 2 * Int(@has(Bit { x, y, is_twos: true }))
}

// Whether a block is a copy of the cells from `left` and `top` on.
pub spec fn Grid.shows(self, block: Block, left: Int, top: Int) -> Bool {
  every bit: Bit {
    if 0 <= bit.x - left < side and 0 <= bit.y - top < side {
      block_has(block, left, top, bit) == @has(bit)
    }
  }
}

pub spec fn Grid.has_size_of(self, other: Grid) -> Bool {
  @columns == other.columns and @rows == other.rows
}

// An empty grid that has room for this many cells.
pub fn Grid.new(width: Size, height: Size) -> Grid {
  claim result.columns == width.ceil_div(side) and result.rows == height.ceil_div(side)
  claim result.chips == 0 and every bit: Bit { not result.has(bit) }

  (columns, rows) = (width.ceil_div(side), height.ceil_div(side))
  Grid { columns, rows, chips: 0, words: List.filled(columns * rows * side, u64(0)) }
}

inline fn Grid.start_of(self, column: Size, row: Size) -> Int { (row * @columns + column) * side }

const even_columns: u32 = 0x5555_5555

inline fn packed(ones: u32, twos: u32) -> u64 {
  claim every x in 0..side { row_has(result, x, false) == has_bit32(ones, x) }
  claim every x in 0..side { row_has(result, x, true) == has_bit32(twos, x) }

  even = (ones & even_columns) | ((twos <<% 1) & ~even_columns)
  odd = ((ones >> 1) & even_columns) | (twos & ~even_columns)
  u64(even) | (u64(odd) << 32)
}

// Where the lower of a column's two bits is in a word.
inline fn position_of(x: Size) -> Int { x % side / 2 * 2 + x % 2 * 32 }

// Multiplying by one of these moves a column's bits to the top of a word. That's quicker than a
// shift by a variable, in a caller that's built for any x86-64.
const lifts = all_lifts()

fn all_lifts() -> [u64; side] {
  var factors = [u64(0); side]
  for x, edit factor in factors { factor = u64(1) << (62 - position_of(x)) }
  factors
}

pub inline fn Grid.block(self, column: Size, row: Size) -> Block {
  claim if @has_block(column, row) { @shows(result, column * side, row * side) }

  start = @start_of(column, row)
  words = @words[start..start + side]
  var even = no_cells, odd = no_cells, ones = no_cells, twos = no_cells
  for y in 0..side {
    (even[y], odd[y]) = (u32.wrap(words[y]), u32(words[y] >> 32))
  }

  for y in 0..side {
    ones[y] = (even[y] & even_columns) | ((odd[y] <<% 1) & ~even_columns)
    twos[y] = ((even[y] >> 1) & even_columns) | (odd[y] & ~even_columns)
  }

  prove every y in 0..side { packed(ones[y], twos[y]) == words[y] }
  [ones, twos]
}

pub inline fn Grid.chips_at(self, x: Size, y: Size) -> Int {
  claim 0 <= result <= 3
  claim if @has_cell(x, y) { result == @cell(x, y) }

  proof lift_reads_a_cell(@words.get(word_of(@columns, x, y)) else 0, x % side)

  // The first line doesn't depend on x, so a caller's loop along a row does it once.
  line = @words[@start_of(0, y / side) + y % side..]
  Int((line[x & -side] *% lifts[x % side]) >> 62)
}

pub fn Grid.set(edit self, x: Size, y: Size, chips: Int) {
  require 0 <= chips <= 3, @has_block(x / side, y / side)
  claim @has_size_of(old self) and @chips == old @chips + chips - (old self).cell(x, y)

  // It sets that cell, and no other.
  claim @cell(x, y) == chips
  claim every bit: Bit {
    (bit.x == x and bit.y == y) or @has(bit) == (old self).has(bit)
  }

  before = @chips_at(x, y)
  proof place_leads_back(@columns, @rows, x, y)
  proof places_differ(@columns, @rows, x, y)
  proof sets_one_cell(@words[word_of(@columns, x, y)], x % side, before, chips)
  @words[@start_of(x / side, y / side) + y % side] ^= u64(before ^ chips) << position_of(x)
  @chips += chips - before
}

// Flips the given bits of one block. Doing that again takes it back.
pub inline fn Grid.flip(edit self, column: Size, row: Size, flips: Block) {
  require @has_block(column, row)
  claim @has_size_of(old self)
  claim every bit: Bit {
    @has(bit) == ((old self).has(bit) != block_has(flips, column * side, row * side, bit))
  }

  proof block_has_its_own_words(@columns, @rows, column, row)
  start = @start_of(column, row)
  edit words = @words[start..start + side]
  spec was = (old @words)[start..start + side]
  var gain: u64 = 0
  for y in 0..side {
    invariant every k in 0..y { words[k] == was[k] ^ packed(flips[0][k], flips[1][k]) }
    invariant -128 * y <= Int.wrap(gain) <= 128 * y

    before = words[y]
    words[y] = before ^ packed(flips[0][y], flips[1][y])
    gain = gain +% chips_in_word(words[y]) -% chips_in_word(before)
  }

  @chips += Int.wrap(gain)
}

inline fn chips_in_word(word: u64) -> u64 {
  claim result == row_total(word)

  u64(word.count_ones()) + u64((word & 0xaaaa_aaaa_aaaa_aaaa).count_ones())
}

pub simd fn Grid.chips_in(self, column: Size, row: Size) -> Int {
  start = @start_of(column, row)
  Int(@words[start..start + side].sum(word => chips_in_word(word)))
}

pub inline fn Grid.has_chips_in(self, column: Size, row: Size) -> Bool {
  start = @start_of(column, row)
  words = @words[start..start + side]
  if words[0] != 0 { return true }  // On a busy board, that's nearly always so.
  var bits: u64 = 0
  for y in 0..side { bits |= words[y] }
  bits != 0
}

// The bits that differ between two blocks.
pub inline fn difference(a: Block, b: Block) -> Block {
  claim every bit: Bit {
    block_has(result, 0, 0, bit) == (block_has(a, 0, 0, bit) != block_has(b, 0, 0, bit))
  }

  var ones = no_cells, twos = no_cells
  for y in 0..side { (ones[y], twos[y]) = (a[0][y] ^ b[0][y], a[1][y] ^ b[1][y]) }
  [ones, twos]
}

pub inline fn is_empty(block: Block) -> Bool {
  claim result == every y in 0..side { block[0][y] == 0 and block[1][y] == 0 }

  var rows: u32 = 0
  for y in 0..side {
    invariant (rows == 0) == every k in 0..y { block[0][k] == 0 and block[1][k] == 0 }

    rows |= if block[0][y] | block[1][y] != 0 { u32(1) << y } else { 0 }
  }

  rows == 0
}

pub inline fn Grid.has_block(self, column: Int, row: Int) -> Bool {
  0 <= column < @columns and 0 <= row < @rows
}

// The chips of the 32 by 32 cells that start at any x and y. There are none off the grid.
pub simd fn Grid.block_from(self, x: Int, y: Int) -> Block {
  claim @shows(result, x, y)

  (column, row) = (x.floor_div(side), y.floor_div(side))
  (across, down) = (x.floor_mod(side), y.floor_mod(side))
  var strip = [[u32(0); 2 * side]; 2], block = copy empty
  for lower in 0..2 {
    invariant every bit: Bit {
      if 0 <= bit.x - x < side and 0 <= bit.y - row * side < lower * side {
        strip_has(strip, x, row * side, bit) == @has(bit)
      }
    }

    west = if @has_block(column, row + lower) { @block(column, row + lower) } else { empty }
    east = if @has_block(column + 1, row + lower) { @block(column + 1, row + lower) } else { empty }
    prove @shows(west, column * side, (row + lower) * side)
    prove @shows(east, (column + 1) * side, (row + lower) * side)
    for bit in 0..2 {
      splice(edit strip[bit], lower * side, west[bit], east[bit], across)
    }
  }

  for bit in 0..2 { block[bit][..].copy_from(strip[bit][down..down + side]) }
  block
}

// One bit of each cell of two blocks, one above the other.
type Strip = [u32; 2 * side]

// Fills half of a strip with the cells that start `across` columns into two bitmaps side by side.
inline fn splice(edit strip: Strip, top: Int, west: Bitmap, east: Bitmap, across: Int) {
  require 0 <= top <= side, 0 <= across < side
  claim every y in 0..2 * side {
    if top <= y < top + side {
      is_window(strip[y], west[y - top], east[y - top], across)
    } else {
      strip[y] == (old strip)[y]
    }
  }

  for k in 0..side { strip[top + k] = window(west[k], east[k], across) }
}

inline fn window(west: u32, east: u32, across: Int) -> u32 {
  require 0 <= across < side
  claim is_window(result, west, east, across)

  (west >> across) | ((east <<% 1) <<% (31 - across))
}

// Flips bits of the 32 by 32 cells that start at any x and y. None of them may be off the grid.
pub simd fn Grid.flip_from(edit self, x: Int, y: Int, flips: Block) {
  claim @has_size_of(old self)
  claim every bit: Bit {
    @has(bit) == ((old self).has(bit) != block_has(flips, x, y, bit))
  }

  (column, row) = (x.floor_div(side), y.floor_div(side))
  (across, down) = (x.floor_mod(side), y.floor_mod(side))
  var strip = [[u32(0); 2 * side]; 2]
  for bit in 0..2 { strip[bit][down..down + side].copy_from(flips[bit]) }

  for lower in 0..2 {
    invariant every bit: Bit {
      is_done = bit.y < (row + lower) * side
      @has(bit) == ((old self).has(bit) != (is_done and block_has(flips, x, y, bit)))
    }

    var west = copy empty, east = copy empty
    for bit in 0..2 {
      cut(strip[bit], lower * side, edit west[bit], edit east[bit], across)
    }

    spec top = (row + lower) * side
    prove every bit: Bit {
      block_has(west, column * side, top, bit)
        == (top <= bit.y < top + side
          and bit.x < (column + 1) * side
          and strip_has(strip, x, row * side, bit))
    }

    prove every bit: Bit {
      block_has(east, (column + 1) * side, top, bit)
        == (top <= bit.y < top + side
          and bit.x >= (column + 1) * side
          and strip_has(strip, x, row * side, bit))
    }

    if not is_empty(west) { @flip(column, row + lower, west) }
    if not is_empty(east) { @flip(column + 1, row + lower, east) }
  }
}

// The opposite of `splice`. The cells on either side of the strip are left clear.
pub inline fn cut(strip: Strip, top: Int, edit west: Bitmap, edit east: Bitmap, across: Int) {
  require 0 <= top <= side, 0 <= across < side
  claim every y in 0..side {
    is_shifted(west[y], strip[top + y], across)
      and is_shifted(east[y], strip[top + y], across - side)
  }

  for k in 0..side { (west[k], east[k]) = straddle(strip[top + k], across) }
}

inline fn straddle(cells: u32, across: Int) -> (u32, u32) {
  require 0 <= across < side
  claim is_shifted(result.0, cells, across) and is_shifted(result.1, cells, across - side)

  (cells <<% across, (cells >> 1) >> (31 - across))
}

// Swaps a block's left and right.
pub simd fn mirror(edit block: Block) {
  claim every bit: Bit {
    block_has(block, 0, 0, bit) == block_has(old block, 0, 0, Bit { ..bit, x: side - 1 - bit.x })
  }

  for edit cells in block { cells = reversed_rows(cells) }
}

inline fn reversed_rows(cells: Bitmap) -> Bitmap {
  claim every y in 0..side {
    every x in 0..side { is_set(result, x, y) == is_set(cells, side - 1 - x, y) }
  }

  var rows = no_cells
  for y in 0..side { rows[y] = cells[y].reverse_bits() }
  rows
}

// Swaps a block's top and bottom.
pub simd fn upend(edit block: Block) {
  claim every bit: Bit {
    block_has(block, 0, 0, bit) == block_has(old block, 0, 0, Bit { ..bit, y: side - 1 - bit.y })
  }

  for edit cells in block {
    var rows = no_cells
    for y in 0..side { rows[y] = cells[side - 1 - y] }
    cells = rows
  }
}

// Swaps a block's rows and columns.
pub simd fn transpose(edit block: Block) {
  claim every bit: Bit {
    block_has(block, 0, 0, bit) == block_has(old block, 0, 0, Bit { ..bit, x: bit.y, y: bit.x })
  }

  for edit cells in block { cells = columns_of(cells) }
}

inline fn columns_of(cells: Bitmap) -> Bitmap {
  claim every y in 0..side {
    every x in 0..side { is_set(result, x, y) == is_set(cells, y, x) }
  }

  var columns = no_cells
  for x in 0..side { columns[x] = column_of(cells, x) }

  columns
}

inline fn column_of(cells: Bitmap, x: Int) -> u32 {
  require 0 <= x < side
  claim every y in 0..side { has_bit32(result, y) == is_set(cells, x, y) }

  var column: u32 = 0
  for y in 0..side {
    column |= if cells[y] & (u32(1) << x) != 0 { u32(1) << y } else { 0 }
  }

  column
}
