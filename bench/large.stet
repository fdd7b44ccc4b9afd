// Checks the optimized code on boards that are too large for the other tests, and prints its times.
// test/large.sh runs it.

import random
import sandpile { Board, Drop, Layout }
import ./helpers { check, timed }
import ./plain { Plain }

// Walls and drains are scattered over this board's right, and its left is open.
fn matches_plain_version(edge: sandpile.Edge) {
  var rng = random.new(7)
  layout = Layout.new(400, 200, edge, (x, y) => {
    if x < 270 or (x + y) % 2 == 0 or y % 3 == 0 { return :floor }
    match rng.below(100) {
      0 => :drain
      1..=20 => :wall
      else => :floor
    }
  })

  var board = Board.new(layout), model = Plain.of(board)
  for round in 0..3 {
    var drops: List<Drop> = [Drop { x: 127 + round * 100, y: 63, chips: 20_000 }]
    for at in 0..400 * 200 {
      (x, y) = (at % 400, at / 400)
      if layout.ground_at(x, y) == :floor { drops.push(Drop { x, y, chips: rng.below(3 - round) }) }
    }

    model.play_with(edit board, drops)
  }
}

// Heaps in the middle of a round yard with four pillars, which are folded, and guessed if they're
// tall. Then single chips break the symmetry, and there's one more heap.
fn folds_and_guesses() {
  layout = Layout.new(161, 161, :drain, (x, y) => {
    (dx, dy) = ((x - 80).abs(), (y - 80).abs())
    is_pillar = dx / 8 == 4 and dy / 8 == 4
    if is_pillar { :wall } else if dx * dx + dy * dy > 80 * 80 { :drain } else { :floor }
  })

  var board = Board.new(layout), model = Plain.of(board), rng = random.new(5)
  for chips in [3000, 40_000, 5000, 5000] {
    model.play_with(edit board, [Drop { x: 80, y: 80, chips }])
  }

  for _ in 0..300 {
    (x, y) = (rng.below(161), rng.below(161))
    if layout.ground_at(x, y) == :floor { model.play_with(edit board, [Drop { x, y, chips: 1 }]) }
  }

  model.play_with(edit board, [Drop { x: 80, y: 80, chips: 40_000 }])
  while board.undo() {}
  check(board.has_same_pattern(Board.new(layout)), "undo clears the board")
}

// Heaps on an open board, whose folds end in the first tile, beside the diagonal, and on it.
fn folds_of_each_size() {
  for chips in [2048, 11_000, 30_000] {
    var board = Board.new(Layout.rectangle(150, 140)), model = Plain.of(board)
    model.play_with(edit board, [Drop { x: 80, y: 70, chips }])
  }
}

// A corridor carries a heap far beyond the area that's guessed.
fn outruns_its_guess() {
  layout = Layout.new(601, 41, :drain, (_, y) => if y % 40 == 0 { :wall } else { :floor })
  for (x, y) in [(300, 20), (290, 7)] {
    var board = Board.new(layout), model = Plain.of(board)
    model.play_with(edit board, [Drop { x, y, chips: 40_000 }])
  }
}

// A fold of this room leaves out its only drain, unless that's in the bottom right.
fn drains_in_one_corner() {
  for drain in [(0, 0), (66, 66)] {
    layout = Layout.new(67, 67, :wall, (x, y) => if (x, y) == drain { :drain } else { :floor })
    var board = Board.new(layout), model = Plain.of(board)
    model.play_with(edit board, [Drop { x: 33, y: 33, chips: 32_768 }])
  }
}

// Few of this board's tiles have floor, so a board that's added is only guessed around them.
fn adds_on_an_island() {
  for left in [964, 100] {
    layout = Layout.new(2048, 2048, :drain, (x, y) => {
      if left <= x < left + 120 and 964 <= y < 1084 { :floor } else { :drain }
    })

    var board = Board.new(layout)
    board.drop_everywhere(3)
    var by_hand = copy board
    check(board.add(board) == by_hand.drop_everywhere(3), "adding is like dropping")
    check(board.has_same_pattern(by_hand), "the cells match")
  }
}

fn settles_billions() {
  var board = Board.new(Layout.rectangle(1024, 1024))
  avalanche = board.drop(512, 512, 1 << 20)
  check(avalanche.drained == 0 and board.chips() == 1 << 20, "the heap stays on the board")

  // Each toppling adds exactly 4 to the chips' total squared distance from the middle.
  var spread = 0
  for y in 1..1024 {
    for x in 1..1024 {
      chips = board.chips_at(x, y)
      check(chips == board.chips_at(y, x) == board.chips_at(1024 - x, y), "it's symmetric")
      spread += chips * ((x - 512).pow(2) + (y - 512).pow(2))
    }
  }

  check(
    avalanche.topplings > 19_000_000_000 and 4 * avalanche.topplings == spread,
    "all are counted",
  )
  check(board.undo() and board.has_same_pattern(Board.new(board.layout)), "undo clears the board")
}

fn finds_identity() {
  identity = Board.identity(Layout.rectangle(512, 512))
  var board = copy identity
  var by_hand = copy identity, drops = List<Drop>()
  for at in 0..512 * 512 {
    drops.push(Drop { x: at % 512, y: at / 512, chips: identity.chips_at(at % 512, at / 512) })
  }

  check(board.add(identity) == by_hand.drop_all(drops), "adding it is like dropping its chips")
  check(by_hand.has_same_pattern(identity), "its chips change nothing")
  check(identity.is_recurring() and board.has_same_pattern(identity), "it's the identity")
}

// A move that so much as looked at each of these million tiles would show in the time.
fn skips_quiet_tiles() {
  var board = Board.new(Layout.rectangle(32_768, 32_768)), rng = random.new(1)
  for _ in 0..100_000 { board.drop(rng.below(32_768), rng.below(32_768), 20) }
  check(board.chips() + board.drained == 2_000_000, "every chip is somewhere")
  while board.undo() {}
  check(board.has_same_pattern(Board.new(board.layout)), "undo clears the board")
  check(not board.is_recurring(), "an empty board isn't recurring")
}

// The wall is where four tiles meet, and the heap beside it reaches them all.
fn builds_a_wall() {
  layout = Layout.rectangle(8192, 8192)
  var board = Board.new(layout)
  board.drop(4096, 4096, 3)
  check(board.set_ground(4096, 4096, :wall).drained == 3, "the cell's chips drain")
  var drawn = Board.new(Layout.new(8192, 8192, :drain, (x, y) => {
    if x == 4096 and y == 4096 { :wall } else { :floor }
  }))

  check(board.drop(4095, 4096, 5000) == drawn.drop(4095, 4096, 5000), "it plays as if drawn")
  check(board.has_same_pattern(drawn), "the cells match")
  check(board.undo() and board.undo() and board.layout == layout, "undo takes the wall away")
  check(board.chips_at(4096, 4096) == 3 and board.drained == 0, "undo puts the chips back")
}

fn main() {
  timed(
    "400 by 200 with an open edge, beside the plain version",
    () => matches_plain_version(:drain),
  )
  timed(
    "400 by 200 with a walled edge, beside the plain version",
    () => matches_plain_version(:wall),
  )
  timed("a round yard, beside the plain version", () => folds_and_guesses())
  timed("folds of each size, beside the plain version", () => folds_of_each_size())
  timed("a corridor, beside the plain version", () => outruns_its_guess())
  timed("a room with one drain, beside the plain version", () => drains_in_one_corner())
  timed("adding on an island", () => adds_on_an_island())
  timed("2^20 chips on one cell", () => settles_billions())
  timed("the 512 by 512 identity", () => finds_identity())
  timed("100,000 small moves on a billion cells", () => skips_quiet_tiles())
  timed("a new wall among 67 million cells", () => builds_a_wall())
}
