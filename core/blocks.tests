type Corner = Int where -40 <= it < 100

test "a copy reads as its grid does, from any x and y" (a: Block, b: Block, x: Corner, y: Corner) {
  var board = Grid.new(96, 64)
  board.flip(0, 1, a)
  board.flip(1, 0, b)
  blocks = Blocks.of(board, [Place { column: 0, row: 1 }, Place { column: 1, row: 0 }])
  expect blocks.block_from(x, y) == board.block_from(x, y)
}
