test "a cell is set by itself, and its chips are counted" {
  var grid = Grid.new(65, 33)
  (x, y, chips) = (each(0, 31, 32, 64), each(0, 31, 32), each(0..4))
  grid.set(5, 5, 2)
  grid.set(x, y, 3)
  grid.set(x, y, chips)
  expect grid.chips_at(x, y) == chips and grid.chips_at(5, 5) == 2 and grid.chips == chips + 2
}

test "flipping a block twice takes it back" (first: Block, second: Block) {
  var grid = Grid.new(64, 32)
  grid.flip(1, 0, first)
  before = grid
  grid.flip(1, 0, second)
  expect grid.chips == List.filled_by(64 * 32, at => grid.chips_at(at % 64, at / 64)).sum()
  grid.flip(1, 0, second)
  expect grid == before
}

fn cell(block: Block, x: Int, y: Int) -> Int {
  Int((block[0][y] >> x) & 1) + 2 * Int((block[1][y] >> x) & 1)
}

type Offset = Int where 0 <= it < side

test "a block is flipped and read at any x and y" (
  flips: Block,
  left: Offset,
  top: Offset,
  x: Offset,
  y: Offset,
) {
  var grid = Grid.new(64, 64)
  grid.flip_from(left, top, flips)
  expect grid.block_from(left, top) == flips
    and grid.chips_at(left + x, top + y) == cell(flips, x, y)
  expect cell(grid.block_from(left + x - 31, top + y - 31), 31, 31) == cell(flips, x, y)
  expect is_empty(grid.block_from(-side, top)) and is_empty(grid.block_from(left, 64))
}

test "a block is turned over in each of three ways" (block: Block, x: Offset, y: Offset) {
  var mirrored = copy block, upended = copy block, transposed = copy block
  mirror(edit mirrored)
  upend(edit upended)
  transpose(edit transposed)
  expect cell(mirrored, 31 - x, y) == cell(block, x, y) == cell(upended, x, 31 - y)
  expect cell(transposed, y, x) == cell(block, x, y)
}
