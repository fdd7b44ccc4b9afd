import random
import sandpile { Board, Drop, Layout }
import ./helpers { filled, totals_of }
import ./model { cells_of, drops_by_cell }
import ./worlds { World }

fn identity_cells(width: Int, height: Int) -> List<Int> {
  cells_of(Board.identity(Layout.rectangle(width, height)))
}

fn drops_of(board: Board) -> List<Drop> {
  drops_by_cell(board.layout, (x, y) => board.chips_at(x, y))
}

// These are the published identities of the smallest squares.
expect identity_cells(2, 2) == [2, 2, 2, 2]
expect identity_cells(3, 3) == [2, 1, 2, 1, 0, 1, 2, 1, 2]
expect identity_cells(4, 4) == [2, 3, 3, 2, 3, 2, 2, 3, 3, 2, 2, 3, 2, 3, 3, 2]

test "the identity starts with its own chips, and nothing to undo" {
  var identity = Board.identity(Layout.rectangle(3, 3))
  expect totals_of(identity) == (12, 0, 12)
  expect not identity.undo()
}

test "the identity leaves a recurring board unchanged" (seed: u32) {
  var rng = random.new(seed)
  world = World.new(edit rng)
  identity = Board.identity(world.layout)
  expect identity.is_recurring() and identity.chips() == cells_of(identity).sum()

  // Whatever is dropped on a full board settles to a recurring one.
  var board = filled(world.layout, 3)
  board.drop_all(world.drops(edit rng, 8))
  expect board.is_recurring()
  before = board
  var by_hand = copy board
  avalanche = board.add(identity)
  expect avalanche.drained == identity.chips() and board.has_same_pattern(before)

  // `add` knows the answer without toppling, so the chips are dropped too.
  expect by_hand.drop_all(drops_of(identity)) == avalanche and by_hand.has_same_pattern(before)
  expect board.undo() and board.has_same_pattern(before) and board.added == before.added
}

test "an identity that has been played on is added like any other board" {
  var played = Board.identity(Layout.rectangle(40, 40)), board = filled(played.layout, 3)
  played.drop(1, 1)
  var by_hand = copy board
  expect board.add(played) == by_hand.drop_all(drops_of(played))
  expect board.has_same_pattern(by_hand)
}

test "the identity is toppled in full on a board that isn't recurring" {
  identity = Board.identity(Layout.rectangle(40, 40))
  var board = Board.new(identity.layout)
  expect board.add(identity).topplings == 0 and board.has_same_pattern(identity)
}

// Counts the recurring boards among all the settled ones, which is the number of ways to join every
// cell to a drain without a loop (the layout's spanning trees).
fn count_recurring(layout: Layout) -> Int {
  identity = Board.identity(layout)
  var drops = drops_by_cell(layout, (_, _) => 0), count = 0
  for code in 0..1 << (2 * drops.size) {
    for at, edit drop in drops { drop.chips = (code >> (2 * at)) & 3 }
    var board = Board.new(layout)
    board.drop_all(drops)
    before = board
    var by_hand = copy board
    expect board.add(identity) == by_hand.drop_all(drops_of(identity))
    expect board.has_same_pattern(before) == before.is_recurring()
    expect by_hand.has_same_pattern(board)
    if before.is_recurring() { count += 1 }
  }

  count
}

expect count_recurring(Layout.rectangle(2, 2)) == 192
expect count_recurring(Layout.parse("...o", :wall)) == 1
expect count_recurring(Layout.parse("o..\n#..", :wall)) == 4
expect count_recurring(Layout.parse("#o")) == 1
