import random
import sandpile { Avalanche, Board, Drop, Layout }
import ./helpers { filled, measures, refusal_of, totals_of }
import ./model { Model, cells_of, drops_by_cell, expect_same }
import ./worlds { World }

test "four chips topple once" {
  var board = Board.new(Layout.rectangle(3, 3))
  expect board.drop(1, 1, 3) == Avalanche {}
  expect board.drop(1, 1).topplings == 1
  expect cells_of(board) == [0, 1, 0, 1, 0, 1, 0, 1, 0]
}

test "an avalanche is measured, and its board drawn" {
  var board = Board.new(Layout.parse("....\n....\n#..o"))
  board.drop(2, 1, 3)
  expect board.drop(1, 1, 7) == measures(3, 2, 0, (1, 1, 2, 1))
  expect board.drawing() == "0210\n2011\n#21o\n"
}

test "a chip bounces off a wall and falls down a drain" {
  var board = Board.new(Layout.parse("..o", :wall))
  expect board.drop(1, 0, 4).drained == 1
  expect cells_of(board) == [1, 2, 0]
  expect board.drop(2, 0, 9) == Avalanche { drained: 9 }
}

test "a heap spreads across the corner of four tiles" {
  layout = Layout.rectangle(140, 76)
  var board = Board.new(layout), model = Model.new(layout)
  drops = [Drop { x: each(127, 128), y: each(63, 64), chips: 1500 }]
  expect board.drop_all(drops) == model.drop_all(drops, 1)
  expect_same(board, model)
}

test "heaps that touch, on both sides of a tile's border, lose no chips" {
  layout = Layout.rectangle(34, 3)
  var board = Board.new(layout), model = Model.new(layout)
  drops = drops_by_cell(layout, (x, _) => if x < 31 { 0 } else if x == 31 { 33 } else { 63 })
  expect board.drop_all(drops) == model.drop_all(drops, 1)
  expect_same(board, model)
}

test "two heaps that meet and a distant chip are one move" {
  set_time_limit(120s)
  var board = Board.new(Layout.rectangle(400, 300))
  avalanche = board.drop_all([
    Drop { x: 130, y: 150, chips: 40_000 },
    Drop { x: 250, y: 150, chips: 40_000 },
    Drop { x: 399, y: 0, chips: 1 },
  ])

  expect avalanche == measures(65_251_267, 35_103, 0, (56, 76, 324, 224))
  expect board.chips_at(399, 0) == 1
  expect board.undo() and board.has_same_pattern(Board.new(board.layout))
  expect board.undo_count() == 0
}

test "a heap lands beside a stray chip, which is back in its place after an undo" {
  set_time_limit(120s)
  var board = filled(Layout.rectangle(301, 301), 1)
  board.drop(140, 120)
  expect board.drop(150, 150, 40_000) == measures(50_235_546, 29_473, 0, (56, 56, 244, 244))
  expect totals_of(board) == (130_602, 0, 130_602)
  expect board.chips_at(140, 120) == 2 and board.chips_at(160, 120) == 3

  expect board.undo()
  expect board.chips_at(140, 120) == 2 and board.chips_at(160, 120) == 1
  expect totals_of(board) == (90_602, 0, 90_602) and board.undo_count() == 2
}

test "the tallest heap that an Int can count settles" {
  layout = Layout.parse("....\n.#..\n...o", :wall)
  var board = Board.new(layout), model = Model.new(layout)
  drops = [Drop { x: 0, y: 0, chips: Int.max_value() }]
  avalanche = board.drop_all(drops)
  expect avalanche == model.drop_all(drops, 1) and avalanche.topplings > Int.max_value()
  expect_same(board, model)
  expect board.drop(0, 0) fails :too_many_chips
}

test "a move that's refused changes nothing" {
  var board = Board.new(Layout.parse("..#"))
  good = Drop { x: 0, y: 0, chips: 7 }
  expect board.drop_all([good, Drop { x: 3, y: 0, chips: 1 }]) fails :off_board(3, 0)
  expect board.drop_all([good, Drop { x: 0, y: -1, chips: 1 }]) fails :off_board(0, -1)
  expect board.drop_all([good, Drop { x: 2, y: 0, chips: 1 }]) fails :on_wall(2, 0)
  expect board.drop_all([good, Drop { x: 1, y: 0, chips: -1 }]) fails :negative_chips
  expect board.drop_all([good, Drop { x: 1, y: 0, chips: Int.max_value() }]) fails :too_many_chips
  expect_same(board, Model.new(board.layout))
}

test "a drop with several faults is refused for the first, in plain words" {
  var board = Board.new(Layout.parse("..#"))
  board.drop(0, 0)
  (x, chips, words) = each(
    (2, Int.max_value(), "a board can't be given more than 2^63 - 1 chips in all"),
    (2, 1, "(2, 0) is a wall"),
    (2, -1, "a number of chips can't be negative"),
    (3, -1, "(3, 0) is off the board"),
  )

  expect refusal_of(() => board.drop(x, 0, chips)) == words
  expect totals_of(board) == (1, 0, 1)
}

test "it settles as the model does, in whatever order the model topples" (seed: u32, order: u32) {
  var rng = random.new(seed)
  world = World.new(edit rng)
  var board = Board.new(world.layout), model = Model.new(world.layout)
  for max_bits in [12, 3, 3, 6] {
    drops = world.drops(edit rng, max_bits)
    expect board.drop_all(drops) == model.drop_all(drops, order)
  }

  expect_same(board, model)
}

test "tall heaps settle the same together as one by one, last first" (seed: u32) {
  var rng = random.new(seed)
  world = World.new(edit rng)
  drops = world.drops(edit rng, 40)
  var together = Board.new(world.layout), apart = Board.new(world.layout), topplings: i128 = 0
  for drop in reverse drops {
    topplings += apart.drop(drop.x, drop.y, drop.chips).topplings
  }

  expect together.drop_all(drops).topplings == topplings
  expect cells_of(together) == cells_of(apart) and together.drained == apart.drained
}

// Lanes are likeliest to overflow where counts that nearly fill them lie side by side.
test "plateaus of any height settle as the model does" (seed: u32) {
  var rng = random.new(seed)
  world = World.new(edit rng)
  var board = Board.new(world.layout), model = Model.new(world.layout)
  tallest = (4 << rng.below(12)) - 1
  heights = List.filled_by(4, _ => [tallest, rng.below(tallest)][rng.below(2)])
  drops = drops_by_cell(world.layout, (x, y) => heights[x / 32 % 2 + y / 32 % 2 * 2])
  expect board.drop_all(drops) == model.drop_all(drops, seed)
  expect_same(board, model)
}
