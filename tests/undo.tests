import random
import sandpile { Avalanche, Board, Layout }
import ./helpers { rows_of, totals_of }
import ./model { Model, cells_of, expect_same }
import ./worlds { World }

test "undo takes back a whole avalanche, with the chips that drained" {
  var board = Board.new(Layout.rectangle(3, 1))
  expect not board.undo()
  board.drop(0, 0, 3)
  expect board.drop(1, 0, 100).drained > 0
  expect board.undo()
  expect cells_of(board) == [3, 0, 0]
  expect totals_of(board) == (3, 0, 3)
}

test "a refused move isn't one to undo" {
  var board = Board.new(Layout.rectangle(3, 1))
  board.drop(0, 0)
  expect board.drop(9, 9) fails :off_board(9, 9)
  expect board.undo_count() == 1
}

test "a limit forgets the oldest moves" {
  var board = Board.new(Layout.rectangle(4, 1))
  for x in 0..3 { board.drop(x, 0) }
  board.set_undo_limit(2)
  expect board.undo_count() == 2
  board.drop(3, 0)
  expect board.undo() and board.undo() and not board.undo()
  expect cells_of(board) == [1, 1, 0, 0]

  board.set_undo_limit(0)
  board.drop(3, 0)
  expect not board.undo()
}

test "lifting the limit keeps later moves, and brings back none that were forgotten" {
  var board = Board.new(Layout.rectangle(4, 1))
  board.set_undo_limit(1)
  for x in 0..2 { board.drop(x, 0) }
  board.set_undo_limit(none)
  for x in 2..4 { board.drop(x, 0) }
  expect board.undo() and board.undo() and board.undo() and not board.undo()
  expect rows_of(board) == "1000"
}

test "an empty list of drops is a move to undo" {
  var board = Board.new(Layout.rectangle(3, 3))
  board.drop(1, 1, 2)
  expect board.drop_all([]) == Avalanche {} and board.undo_count() == 2
  expect board.undo() and board.chips_at(1, 1) == 2
}

test "a copy of a board plays and undoes by itself" {
  var board = Board.new(Layout.rectangle(2, 1))
  board.drop(0, 0, 5)
  var other = copy board
  expect other.undo()
  expect cells_of(board) == [1, 1] and cells_of(other) == [0, 0]
}

test "any mix of moves and undos matches a stack of models" (seed: u32, is_undo: [Bool; 8]) {
  var rng = random.new(seed)
  world = World.new(edit rng)
  var board = Board.new(world.layout), model = Model.new(world.layout), past = List<Model>()
  for undoes in is_undo {
    if undoes {
      expect board.undo() == not past.is_empty()
      if past.pop() is some(earlier) { model = earlier }
      expect_same(board, model)
    } else {
      past.push(model)
      drops = world.drops(edit rng, 9)
      expect board.drop_all(drops) == model.drop_all(drops, seed)
    }
  }

  expect_same(board, model)
}
