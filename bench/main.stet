// Runs the optimized code on boards that are too large for the other tests, and prints its times.

import random
import sandpile { Board, Drop, Layout }

fn check(holds: Bool, what: Str) {
  if not holds { panic("it isn't so that {what}") }
}

// The plain version. It sweeps the board in reading order until nothing topples, and returns how
// many topplings there were.
fn sweep(layout: Layout, edit cells: [Int]) -> Int {
  var topplings = 0
  loop {
    before = topplings
    for at in 0..cells.size {
      times = cells[at] / 4
      if times == 0 { continue }
      cells[at] -= 4 * times
      topplings += times
      (x, y) = (at % layout.width, at / layout.width)
      for (dx, dy) in [(-1, 0), (1, 0), (0, -1), (0, 1)] {
        match layout.ground_at(x + dx, y + dy) {
          :floor => cells[at + dy * layout.width + dx] += times
          :wall => cells[at] += times
          :drain => {}
        }
      }
    }

    if topplings == before { return topplings }
  }
}

// Walls and drains are scattered over this board's right, and its left is open.
fn matches_plain_version(edge: sandpile.Edge) {
  var rng = random.new(7)
  layout = Layout.new(400, 200, edge, (x, y) => {
    if x < 270 or (x + y) % 2 == 0 or y % 3 == 0 { return :floor }
    match rng.below(100) {
      0 => :drain
      1..=20 => :wall
      else => :floor
    }
  })

  var board = Board.new(layout), cells = List.filled(400 * 200, 0)
  for round in 0..3 {
    var drops: List<Drop> = [Drop { x: 127 + round * 100, y: 63, chips: 20_000 }]
    for at in 0..cells.size {
      (x, y) = (at % 400, at / 400)
      if layout.ground_at(x, y) == :floor { drops.push(Drop { x, y, chips: rng.below(3 - round) }) }
    }

    play_both(edit board, edit cells, drops)
  }
}

// Makes a move on a board and on the plain version of its cells, and compares them.
fn play_both(edit board: Board, edit cells: [Int], drops: [Drop]) {
  width = board.layout.width
  for drop in drops { cells[drop.y * width + drop.x] += drop.chips }
  check(board.drop_all(drops).topplings == sweep(board.layout, edit cells), "the topplings match")
  for at, chips in cells {
    check(board.chips_at(at % width, at / width) == chips, "the cells match")
  }
}

// Heaps in the middle of a round yard with four pillars, which are folded, and guessed if they're
// tall. Then single chips break the symmetry, and there's one more heap.
fn folds_and_guesses() {
  layout = Layout.new(161, 161, :drain, (x, y) => {
    (dx, dy) = ((x - 80).abs(), (y - 80).abs())
    is_pillar = dx / 8 == 4 and dy / 8 == 4
    if is_pillar { :wall } else if dx * dx + dy * dy > 80 * 80 { :drain } else { :floor }
  })

  var board = Board.new(layout), cells = List.filled(161 * 161, 0), rng = random.new(5)
  for chips in [3000, 40_000, 5000, 5000] {
    play_both(edit board, edit cells, [Drop { x: 80, y: 80, chips }])
  }

  for _ in 0..300 {
    (x, y) = (rng.below(161), rng.below(161))
    if layout.ground_at(x, y) == :floor {
      play_both(edit board, edit cells, [Drop { x, y, chips: 1 }])
    }
  }

  play_both(edit board, edit cells, [Drop { x: 80, y: 80, chips: 40_000 }])
  while board.undo() {}
  check(board.has_same_pattern(Board.new(layout)), "undo clears the board")
}

fn settles_billions() {
  var board = Board.new(Layout.rectangle(1024, 1024))
  avalanche = board.drop(512, 512, 1 << 20)
  check(avalanche.drained == 0 and board.chips() == 1 << 20, "the heap stays on the board")

  // Each toppling adds exactly 4 to the chips' total squared distance from the middle.
  var spread = 0
  for y in 1..1024 {
    for x in 1..1024 {
      chips = board.chips_at(x, y)
      check(chips == board.chips_at(y, x) == board.chips_at(1024 - x, y), "it's symmetric")
      spread += chips * ((x - 512).pow(2) + (y - 512).pow(2))
    }
  }

  check(
    avalanche.topplings > 19_000_000_000 and 4 * avalanche.topplings == spread,
    "all are counted",
  )
  check(board.undo() and board.has_same_pattern(Board.new(board.layout)), "undo clears the board")
}

fn finds_identity() {
  identity = Board.identity(Layout.rectangle(512, 512))
  var board = copy identity
  var by_hand = copy identity, drops = List<Drop>()
  for at in 0..512 * 512 {
    drops.push(Drop { x: at % 512, y: at / 512, chips: identity.chips_at(at % 512, at / 512) })
  }

  check(board.add(identity) == by_hand.drop_all(drops), "adding it is like dropping its chips")
  check(by_hand.has_same_pattern(identity), "its chips change nothing")
  check(identity.is_recurring() and board.has_same_pattern(identity), "it's the identity")
}

// A move that so much as looked at each of these million tiles would show in the time.
fn skips_quiet_tiles() {
  var board = Board.new(Layout.rectangle(32_768, 32_768)), rng = random.new(1)
  for _ in 0..100_000 { board.drop(rng.below(32_768), rng.below(32_768), 20) }
  check(board.chips() + board.drained == 2_000_000, "every chip is somewhere")
  while board.undo() {}
  check(board.has_same_pattern(Board.new(board.layout)), "undo clears the board")
  check(not board.is_recurring(), "an empty board isn't recurring")
}

fn timed<E>(name: Str, run: fn() fails E) fails E {
  start = Clock.monotonic()
  run()
  Console.print("{name}: {Clock.monotonic() - start}")
}

fn main() {
  timed(
    "400 by 200 with an open edge, beside the plain version",
    () => matches_plain_version(:drain),
  )
  timed(
    "400 by 200 with a walled edge, beside the plain version",
    () => matches_plain_version(:wall),
  )
  timed("a round yard, beside the plain version", () => folds_and_guesses())
  timed("2^20 chips on one cell", () => settles_billions())
  timed("the 512 by 512 identity", () => finds_identity())
  timed("100,000 small moves on a billion cells", () => skips_quiet_tiles())
}
