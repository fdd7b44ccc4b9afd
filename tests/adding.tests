import random
import sandpile { Board, Layout }
import ./helpers { refusal_of, totals_of }
import ./model { Model, cells_of, drops_by_cell, expect_same }
import ./worlds { World }

test "adding a board drops its chips cell by cell, and can be undone" (seed: u32) {
  var rng = random.new(seed)
  world = World.new(edit rng)
  var board = Board.new(world.layout)
  var other = Board.new(world.layout)
  var model = Model.new(world.layout)
  chips = rng.below(10)
  expect board.drop_everywhere(chips)
    == model.drop_all(drops_by_cell(world.layout, (_, _) => chips), seed)
  other.drop_all(world.drops(edit rng, 12))

  before = board
  drops = drops_by_cell(world.layout, (x, y) => other.chips_at(x, y))
  expect board.add(other) == model.drop_all(drops, seed)
  expect_same(board, model)

  other.add(before)
  expect other.has_same_pattern(board)
  expect board.undo() and board.has_same_pattern(before)
}

test "a board can be added to itself" {
  var board = Board.new(Layout.rectangle(2, 1))
  board.drop(0, 0, 3)
  board.add(board)
  expect cells_of(board) == [2, 1] and board.added == 6
}

test "boards that differ by a chip or a wall don't have the same pattern" {
  var board = Board.new(Layout.rectangle(2, 1))
  expect not board.has_same_pattern(Board.new(Layout.parse(".#")))
  board.drop(1, 0)
  expect not board.has_same_pattern(Board.new(board.layout))
}

test "layouts whose edges differ aren't the same, even where walls hide the edge" {
  drawing = "####\n#.o#\n####"
  var board = Board.new(Layout.parse(drawing, :wall))
  other = Board.new(Layout.parse(drawing, :drain))
  expect not board.has_same_pattern(other)
  expect refusal_of(() => board.add(other))
    == "boards can only be added if they have the same layout"
}

test "a whole-board move that's refused changes nothing" {
  var board = Board.new(Layout.parse("..o")), other = Board.new(board.layout)
  other.drop(0, 0, 2)
  board.drop(2, 0, Int.max_value() - 1)
  expect board.add(Board.new(Layout.parse("..#"))) fails :different_layout
  expect board.add(Board.new(Layout.parse("..o", :wall))) fails :different_layout
  expect board.add(other) fails :too_many_chips
  expect board.drop_everywhere(1) fails :too_many_chips
  expect board.drop_everywhere(-1) fails :negative_chips
  expect cells_of(board) == [0, 0, 0] and board.undo_count() == 1
}

test "a board that was added is refused while its ground is different" {
  var board = Board.new(Layout.rectangle(3, 3)), other = Board.new(Layout.rectangle(3, 3))
  board.set_ground(1, 1, :wall)
  other.set_ground(1, 1, :wall)
  other.drop(0, 0)
  board.add(other)
  other.set_ground(2, 2, :wall)
  expect board.add(other) fails :different_layout
  expect other.undo()
  board.add(other)
  expect board.drawing() == "200\n0#0\n000\n"
  expect totals_of(board) == (2, 0, 2)
}

// These boards are tried in a fold first, which has to find each of the added chips.
test "a few chips are added to a large board, whether or not they're symmetric" (seed: u32) {
  var rng = random.new(seed)
  layout = Layout.rectangle([128, 129, 150][rng.below(3)], [128, 129, 150][rng.below(3)])
  var other = Board.new(layout)
  (x, y) = (rng.below(128), rng.below(128))
  for (a, b) in [(x, y), (y, x)].first_items(1 + rng.below(2)) {
    (far_a, far_b) = (layout.width - 1 - a, layout.height - 1 - b)
    for (at_x, at_y) in [(a, b), (far_a, b), (a, far_b), (far_a, far_b)] {
      other.drop(at_x, at_y, 3)
    }
  }

  var board = copy other
  if rng.below(2) == 0 { other.drop(rng.below(128), rng.below(128)) }
  var by_hand = copy board, watched = copy board
  drops = drops_by_cell(layout, (a, b) => other.chips_at(a, b)).filter(drop => drop.chips > 0)
  avalanche = by_hand.drop_all(drops)
  expect board.add(other) == avalanche and board.has_same_pattern(by_hand)
  watched.watch_add(other)
  expect watched.finish().avalanche == avalanche and watched.has_same_pattern(by_hand)
}
