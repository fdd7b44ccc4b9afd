import random

test "a move saves only the blocks that it changed" {
  var pile = Pile.new(Layout.rectangle(512, 256))
  expect pile.settle(Load { drops: [Drop { x: 64, y: 40, chips: 1 }] }).1 == :one_chip(64, 40)
  expect pile.settle(Load { drops: [Drop { x: 64, y: 40, chips: 3 }] }).1
    is :flips([Patch { changes: [_, _], .. }])

  // The chips from the drains topple every cell of a full board, and leave it as it was.
  pile = Pile.new(Layout.rectangle(128, 128))
  _ = pile.settle(Load { cover: :everywhere(3) })
  expect pile.settle(Load { cover: :from_drains }).1 is :flips([Patch { changes: [], .. }])
}

// A layout of up to 3 by 2 tiles. Its thin walls are the kind that a halved sketch loses.
fn any_layout(edit rng: random.Rng) -> Layout {
  (width, height) = (30 + rng.below(40), 30 + rng.below(20))
  (wall_x, door_y, drain_x) = (rng.below(2 * width), rng.below(height), rng.below(2 * width))
  Layout.new(width, height, :drain, (x, y) => {
    if x == wall_x and y != door_y {
      :wall
    } else if x == drain_x and y % 5 == 0 {
      :drain
    } else {
      :floor
    }
  })
}

test "the guessed identity is the plain one" (seed: u32) {
  set_time_limit(120s)
  var rng = random.new(seed)
  layout = any_layout(edit rng)
  var plain = Pile.new(layout)
  plain.settle_twice_to_identity()
  expect Pile.identity(layout).grid == plain.grid
}

test "a tall heap settles the same in two halves" {
  set_time_limit(120s)
  layout = Layout.new(40, 3, :wall, (x, y) => if x + y == 0 { :drain } else { :floor })
  var whole = Pile.new(layout), parts = Pile.new(layout)
  (avalanche, _) = whole.settle(Load { drops: [Drop { x: 39, y: 1, chips: 1 << 26 }] })
  (all, _) = parts.settle(Load { drops: [Drop { x: 39, y: 1, chips: 1 << 27 }] })
  expect whole.settle(Load { drops: [Drop { x: 39, y: 1, chips: 1 << 26 }] }).0.topplings
      + avalanche.topplings
    == all.topplings
  expect whole.grid == parts.grid
}

fn Pile.expect_tiles_are_listed(self) {
  var holding = List<(Int, Int)>()
  for column in 0..@grid.columns {
    for row in 0..@grid.rows {
      if @grid.chips_in(column, row) > 0 { holding.push((column, row)) }
    }
  }

  expect @occupied.places.map(place => (place.column, place.row)).sorted() == holding
}

test "just the tiles that hold chips are listed, after any moves and undos" (seed: u32) {
  var rng = random.new(seed)
  var pile = Pile.new(Layout.rectangle(97 + rng.below(40), 97 + rng.below(40)))
  var past = List<(Undo, ProofOnly<Position>)>()
  for _ in 0..6 {
    // The tallest heap is folded, so its images lie across the board's tiles.
    chips = [1, 1, 4, 30, 2048][rng.below(5)]
    drop = Drop { x: [0, 31, 32, 50, 96][rng.below(5)], y: rng.below(97), chips }
    before: ProofOnly<Position> = proof_only(pile.position())
    past.push((pile.settle(Load { drops: [drop] }).1, before))
    pile.expect_tiles_are_listed()
    while rng.below(3) == 0 and past.pop() is some((undo, earlier)) {
      pile.restore(undo, earlier)
      pile.expect_tiles_are_listed()
    }
  }
}

test "a tile whose last chip is walled up leaves the list, until that's undone" {
  var pile = Pile.new(Layout.rectangle(40, 3))
  _ = pile.settle(Load { drops: [Drop { x: 35, y: 1, chips: 2 }] })
  before: ProofOnly<Position> = proof_only(pile.position())
  (_, undo) = pile.change_ground(layout.with_ground(pile.layout, 35, 1, :wall), 35, 1)
  pile.expect_tiles_are_listed()
  pile.restore(undo, before)
  pile.expect_tiles_are_listed()
}

test "the identity's tiles are listed, whether it's guessed or not" {
  Pile.identity(Layout.rectangle(70, each(3, 40))).expect_tiles_are_listed()
}
