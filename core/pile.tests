import random
import ./identity
import ./load { Drop }
import ./routes

fn Pile.drop(edit self, drop: Drop) -> (Avalanche, Undo) {
  var field = @new_field()
  routes.drop_all(edit self, edit field, [drop])
}

fn Pile.pour(edit self, cover: Cover) -> (Avalanche, Undo) {
  var field = @new_field()
  routes.pour(edit self, edit field, cover)
}

test "a move saves only the blocks that it changed" {
  var pile = Pile.new(Layout.rectangle(512, 256))
  expect pile.drop(Drop { x: 64, y: 40, chips: 1 }).1 == :one_chip(64, 40)
  expect pile.drop(Drop { x: 64, y: 40, chips: 3 }).1
    is :flips(Patch { changes: [_, _], folded: [] })

  // The chips from the drains topple every cell of a full board, and leave it as it was.
  pile = Pile.new(Layout.rectangle(128, 128))
  _ = pile.pour(:everywhere(3))
  expect pile.pour(:from_drains).1 is :flips(Patch { changes: [], folded: [] })
}

test "a tall heap settles the same in two halves" {
  set_time_limit(120s)
  layout = Layout.new(40, 3, :wall, (x, y) => if x + y == 0 { :drain } else { :floor })
  var whole = Pile.new(layout), parts = Pile.new(layout)
  (avalanche, _) = whole.drop(Drop { x: 39, y: 1, chips: 1 << 26 })
  (all, _) = parts.drop(Drop { x: 39, y: 1, chips: 1 << 27 })
  expect whole.drop(Drop { x: 39, y: 1, chips: 1 << 26 }).0.topplings + avalanche.topplings
    == all.topplings
  expect whole.grid == parts.grid
}

fn Pile.expect_tiles_are_listed(self) {
  var holding = List<(Int, Int)>()
  for column in 0..@grid.columns {
    for row in 0..@grid.rows {
      if @grid.chips_in(column, row) > 0 { holding.push((column, row)) }
    }
  }

  expect @occupied.places.map(place => (place.column, place.row)).sorted() == holding
}

test "just the tiles that hold chips are listed, after any moves and undos" (seed: u32) {
  var rng = random.new(seed)
  var pile = Pile.new(Layout.rectangle(97 + rng.below(40), 97 + rng.below(40)))
  var field = pile.new_field(), past = List<(Undo, ProofOnly<Position>)>()
  for _ in 0..6 {
    // The tallest heap is folded, so its images lie across the board's tiles.
    chips = [1, 1, 4, 30, 2048][rng.below(5)]
    drop = Drop { x: [0, 31, 32, 50, 96][rng.below(5)], y: rng.below(97), chips }
    before: ProofOnly<Position> = proof_only(pile.position())
    past.push((routes.drop_all(edit pile, edit field, [drop]).1, before))
    pile.expect_tiles_are_listed()
    while rng.below(3) == 0 and past.pop() is some((undo, earlier)) {
      pile.restore(undo, earlier)
      pile.expect_tiles_are_listed()
    }
  }
}

test "a tile whose last chip is walled up leaves the list, until that's undone" {
  var pile = Pile.new(Layout.rectangle(40, 3))
  _ = pile.drop(Drop { x: 35, y: 1, chips: 2 })
  before: ProofOnly<Position> = proof_only(pile.position())
  (_, undo) = pile.change_ground(layout.with_ground(pile.layout, 35, 1, :wall), 35, 1)
  pile.expect_tiles_are_listed()
  pile.restore(undo, before)
  pile.expect_tiles_are_listed()
}

test "the identity's tiles are listed, whether it's guessed or not" {
  identity.find(Layout.rectangle(70, each(3, 40))).expect_tiles_are_listed()
}
