// Stores the chips of a settled board, at two bits for each cell, in blocks of 32 by 32.

pub const side = 32

// A bit for each cell of a block. It has a word for each row, whose lowest bit is on the left.
pub type Bitmap = [u32; side]

// Two bits for each cell. In a grid they're the ones and the twos of its chips.
pub type Block = [Bitmap; 2]

pub const no_cells: Bitmap = [0; side]
pub const empty: Block = [no_cells, no_cells]

pub type Grid {
  pub readonly columns: Size,
  pub readonly rows: Size,

  // How many chips there are. It's counted from the bits that change.
  pub readonly chips: Int,
  blocks: List<Block>,
}

Grid is Equal

// An empty grid that has room for this many cells.
pub fn Grid.new(width: Size, height: Size) -> Grid {
  (columns, rows) = (width.ceil_div(side), height.ceil_div(side))
  Grid { columns, rows, chips: 0, blocks: List.filled(columns * rows, empty) }
}

pub inline fn Grid.block(self, column: Size, row: Size) -> read Block {
  @blocks[row * @columns + column]
}

pub inline fn Grid.chips_at(self, x: Size, y: Size) -> Int {
  claim 0 <= result <= 3

  block = @block(x / side, y / side)
  (ones, twos) = (block[0][y % side], block[1][y % side])
  Int((ones >> (x % side)) & 1) + 2 * Int((twos >> (x % side)) & 1)
}

pub fn Grid.set(edit self, x: Size, y: Size, chips: Int) {
  require 0 <= chips <= 3

  before = @chips_at(x, y)
  edit block = @blocks[y / side * @columns + x / side]
  for bit in 0..2 {
    block[bit][y % side] ^= u32(((before ^ chips) >> bit) & 1) << (x % side)
  }

  @chips += chips - before
}

// Flips the given bits of one block. Doing that again takes it back.
pub inline fn Grid.flip(edit self, column: Size, row: Size, flips: Block) {
  edit block = @blocks[row * @columns + column]
  var gain: i32 = 0
  for y in 0..side {
    before = chips_in(block[0][y], block[1][y])
    block[0][y] ^= flips[0][y]
    block[1][y] ^= flips[1][y]
    gain = gain +% (chips_in(block[0][y], block[1][y]) - before)
  }

  @chips += gain
}

inline fn chips_in(ones: u32, twos: u32) -> i32 {
  i32(ones.count_ones()) + 2 * i32(twos.count_ones())
}

// The bits that differ between two blocks.
pub inline fn difference(a: Block, b: Block) -> Block {
  var ones = no_cells, twos = no_cells
  for y in 0..side { (ones[y], twos[y]) = (a[0][y] ^ b[0][y], a[1][y] ^ b[1][y]) }
  [ones, twos]
}

pub inline fn is_empty(block: Block) -> Bool {
  var rows: u32 = 0
  for y in 0..side {
    rows |= if block[0][y] | block[1][y] != 0 { u32(1) << y } else { 0 }
  }

  rows == 0
}
