test "a cell is set by itself, and its chips are counted" {
  var grid = Grid.new(65, 33)
  (x, y, chips) = (each(0, 31, 32, 64), each(0, 31, 32), each(0..4))
  grid.set(5, 5, 2)
  grid.set(x, y, 3)
  grid.set(x, y, chips)
  expect grid.chips_at(x, y) == chips and grid.chips_at(5, 5) == 2 and grid.chips == chips + 2
}

test "flipping a block twice takes it back" (first: Block, second: Block) {
  var grid = Grid.new(64, 32)
  grid.flip(1, 0, first)
  before = grid
  grid.flip(1, 0, second)
  expect grid.chips == List.filled_by(64 * 32, at => grid.chips_at(at % 64, at / 64)).sum()
  grid.flip(1, 0, second)
  expect grid == before
}
