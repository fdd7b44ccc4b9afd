// Watches avalanches that are too large for the other tests, and prints its times.

import random
import sandpile { Avalanche, Board, Bounds, Layout }
import ./helpers { check, timed, watch_of }

// These numbers were worked out by a plain loop, and not by this engine.
fn finishes_at_any_time() {
  bounds = Bounds { left: 35, top: 35, right: 221, bottom: 221 }
  for advances in 0..3 {
    var board = Board.new(Layout.rectangle(256, 256))
    board.watch_drop(128, 128, 65_536)
    if advances > 0 {
      check(board.advance(1000).topplings == 14_364_845, "1,000 rounds are measured")
      watch = watch_of(board)
      check(watch.chips_at(128, 128) == 40 and watch.topplings_at(128, 128) == 49_561, "it's read")
    }

    if advances > 1 {
      board.advance(Int.max_value())
      check(watch_of(board).is_settled and watch_of(board).rounds == 12_837, "rounds are counted")
    }

    finished = board.finish()
    check(
      finished.avalanche == Avalanche { topplings: 77_107_818, area: 28_653, bounds },
      "it ends",
    )
    check(finished.topplings_at(128, 128) == 59_410, "the middle's topplings are counted")
  }
}

// Runs all the rounds of a heap, `step` at a time, and compares their end with the finish.
fn runs_to_the_end(size: Int, chips: Int, step: Int) {
  var board = Board.new(Layout.rectangle(size, size)), topplings: i128 = 0
  board.watch_drop(size / 2, size / 2, chips)
  while not watch_of(board).is_settled { topplings += board.advance(step).topplings }

  var plain = copy board
  finished = plain.finish()
  watch = watch_of(board)
  check(finished.avalanche.topplings == topplings and watch.drained == plain.drained, "they agree")
  for y in 0..size {
    for x in 0..size {
      check(watch.chips_at(x, y) == plain.chips_at(x, y), "the cells match")
      check(watch.topplings_at(x, y) == finished.topplings_at(x, y), "the topplings match")
    }
  }

  Console.print("{watch.rounds} rounds, and {topplings} topplings")
}

// A game's moves, each watched a round at a time.
fn plays_single_chips() {
  var board = Board.new(Layout.rectangle(256, 256)), rng = random.new(3)
  board.set_undo_limit(100)
  board.drop_everywhere(4)
  timed("10,000 single chips on a busy 256 by 256 board, a round at a time", () => {
    var rounds = 0
    for _ in 0..10_000 {
      board.watch_drop(rng.below(256), rng.below(256))
      while not watch_of(board).is_settled { board.advance() }
      rounds += watch_of(board).rounds
      board.finish()
    }

    Console.print("{rounds} rounds")
  })
}

fn reads_every_cell() {
  var board = Board.new(Layout.rectangle(1000, 1000))
  board.watch_drop_everywhere(6)
  board.advance(100)
  watch = watch_of(board)
  timed("reading a million cells' chips", () => {
    var chips = 0
    for y in 0..1000 {
      for x in 0..1000 { chips += watch.chips_at(x, y) }
    }

    check(chips + watch.drained == 6_000_000, "every chip is somewhere")
  })

  timed("reading a million cells' topplings", () => {
    var topplings: i128 = 0
    for y in 0..1000 {
      for x in 0..1000 { topplings += watch.topplings_at(x, y) }
    }

    check(topplings > 0, "some toppled")
  })
}

fn main() {
  timed("2^16 chips, finished at three times", () => finishes_at_any_time())
  timed("2^20 chips, in one advance", () => runs_to_the_end(1024, 1 << 20, Int.max_value()))
  timed("2^18 chips, a round at a time", () => runs_to_the_end(512, 1 << 18, 1))
  timed("2^63 - 1 chips on 64 by 64", () => runs_to_the_end(64, Int.max_value(), 1000))
  plays_single_chips()
  reads_every_cell()
}
