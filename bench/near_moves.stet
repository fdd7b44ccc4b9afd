// Fails if a big move takes much longer than nearly the same move does. Its arguments choose the
// jobs to run, as `chosen_jobs` says.

import random { Rng }
import sandpile { Avalanche, Board, Bounds, Drop, Layout }
import ./helpers { check, chosen_jobs }
import ./moves { Move, heap }

// Each time is the best of a few, to leave out noise.
const most_slowdown = 5
const tries = 6

// `last` is the last move's avalanche.
data Game { board: Board, last: Avalanche = Avalanche {}, topplings: i128 = 0, time: Duration = 0s }

fn play(before: Board, moves: [Move]) -> Game {
  var game = Game { board: before }
  start = Clock.monotonic()
  for move in moves {
    game.last = move.make(edit game.board)
    game.topplings += game.last.topplings
  }

  game.time = Clock.monotonic() - start
  game
}

// Plays some moves, and the same chips in a way that's quick. Returns the first of those games.
fn compare(name: Str, before: Board, moves: [Move], quick_way: [Move]) -> Game {
  var time = 1h, quick_time = 1h
  for _ in 0..tries {
    (game, quick) = (play(before, moves), play(before, quick_way))
    check(game.board.has_same_pattern(quick.board), "the cells match")
    check(game.topplings == quick.topplings, "the topplings match")
    (time, quick_time) = (min(time, game.time), min(quick_time, quick.time))
    Console.print("{name}: {time}, and {quick_time} the quick way")
    if time < quick_time * most_slowdown { return game }
  }

  panic("a move is far slower than nearly the same move")
}

fn check_measures(found: Avalanche, topplings: i128, area: Int, drained: Int, sides: [Int; 4]) {
  bounds = Bounds { left: sides[0], top: sides[1], right: sides[2], bottom: sides[3] }
  check(found == Avalanche { topplings, area, drained, bounds }, "the measures are right")
}

fn check_totals(board: Board, totals: [Int; 3]) {
  check([board.chips(), board.drained, board.added] == totals, "the totals are right")
}

fn distant_chip() {
  empty = Board.new(Layout.rectangle(4096, 4096))
  for (chips, topplings, area, end) in [
    (1, 303_512_942_214, 1_798_201, 1767),
    (1 << 22, 607_025_884_428, 3_596_402, 3815),
  ] {
    (near, far) = (heap(1024, 1024, 1 << 22), heap(3072, 3072, chips))
    game = compare(
      "A heap, and {chips} far away",
      empty,
      [:drops(near + far)],
      [:drops(near), :drops(far)],
    )
    check_measures(game.last, topplings, area, 0, [281, 281, end, end])
    check(game.board.undo_count() == 1, "it's one move to undo")
  }
}

// An empty rectangle, or one with the same few chips on each cell.
fn level_board(width: Int, height: Int, level: Int) -> Board {
  var board = Board.new(Layout.rectangle(width, height))
  board.drop_everywhere(level)
  board
}

// About this many chips, as one drop, as many on one cell, or spread over a square.
fn any_clump(edit rng: Rng, x: Int, y: Int, chips: Int) -> List<Drop> {
  side = [1, 1, 60][rng.below(3)]
  count = if side == 1 { [1, 1, 50][rng.below(3)] } else { side * side }
  List.filled_by(count, at => Drop {
    x: x + at % side,
    y: y + at / side % side,
    chips: chips / count,
  })
}

// Single chips, up to some distance from a cell.
fn any_strays(edit rng: Rng, x: Int, y: Int, distance: Int) -> List<Drop> {
  List.filled_by([1, 3, 300][rng.below(3)], _ => Drop {
    x: x - distance + rng.below(2 * distance),
    y: y - distance + rng.below(2 * distance),
    chips: 1,
  })
}

// However a picture's heaps lie, one move of them all is never much slower than a move for each.
fn drawn_pictures() {
  for seed in 0..24 {
    var rng = random.new(seed), parts = List<List<Drop>>()
    level = rng.below(3)
    spread = [500, 1500][rng.below(2)]
    for _ in 0..[1, 1, 2, 3, 5][rng.below(5)] {
      (x, y) = (2048 - spread + rng.below(2 * spread), 2048 - spread + rng.below(2 * spread))
      chips = ((1 << 19) + rng.below(1 << 19)) >> [0, 0, 4][level]
      parts.push(any_clump(edit rng, x, y, chips))
    }

    parts.push(any_strays(edit rng, 2048, 2048, spread))
    before = level_board(4096, 4096, level)
    whole = parts.flat_map(part => part)
    _ = compare("Picture {seed}", before, [:drops(whole)], parts.map(part => Move.drops(part)))
  }
}

fn taller_heap() {
  (empty, half) = (level_board(1024, 1024, 0), Move.drops(heap(512, 512, 6_000_000)))
  game = compare("A taller heap", empty, [:drops(heap(512, 512, 12_000_000))], [half, half])
  check_measures(game.last, 842_525_305_976, 1_048_576, 9_624_536, [0, 0, 1023, 1023])
  check_totals(game.board, [2_375_464, 9_624_536, 12_000_000])
}

// However many chips a move has for each cell, it's never much slower than its two halves. Each
// move here is a half of the next, so no height at which moves become slow can lie between them.
fn drawn_heights() {
  for seed in 0..4 {
    var rng = random.new(seed)
    is_heap = seed % 2 == 0
    least_side = if is_heap { 800 } else { 1400 }
    (width, height) = (least_side + rng.below(50) * 2, least_side + rng.below(50) * 2)
    (x, y) = (width / 3 + rng.below(width / 3), height / 3 + rng.below(height / 3))
    empty = level_board(width, height, 0)
    var level = 4 + seed
    while level < if is_heap { 30 } else { 60 } {
      (half, whole) = if is_heap {
        chips = level * width * height
        (Move.drops(heap(x, y, chips)), Move.drops(heap(x, y, 2 * chips)))
      } else {
        (Move.everywhere(level), Move.everywhere(2 * level))
      }

      level *= 2
      _ = compare("Height {seed}, with {level} chips for each cell", empty, [whole], [half, half])
    }
  }
}

fn chip_already_there() {
  (chip, tall) = (Move.drops(heap(2000, 1900, 1)), Move.drops(heap(2048, 2048, 1 << 21)))
  _ = compare("A chip that's already there", level_board(4097, 4097, 2), [chip, tall], [tall, chip])

  smaller = [Move.drops(heap(1000, 900, 1)), :drops(heap(1024, 1024, 1 << 19))]
  game = play(level_board(2049, 2049, 2), smaller)
  check_measures(game.last, 28_808_500_261, 1_221_025, 0, [472, 472, 1576, 1576])
  check_totals(game.board, [8_921_091, 0, 8_921_091])
}

// A few chips cost a heap little, whether they land before it or after.
fn drawn_specks() {
  for seed in 0..12 {
    var rng = random.new(seed)
    level = 2 - seed % 3
    (x, y) = (1100 + rng.below(800), 1100 + rng.below(800))
    tall = Move.drops(heap(x, y, ((1 << 21) + rng.below(1 << 21)) >> level))
    specks = Move.drops(any_strays(edit rng, x, y, [1, 100, 1000][rng.below(3)]))
    _ = compare("Specks {seed}", level_board(3000, 3000, level), [specks, tall], [tall, specks])
  }
}

fn joined_identity() {
  full = level_board(2048, 2048, 3)
  (add, chip) = (Move.add(Board.identity(full.layout)), heap(5, 5, 1))
  game = compare("The identity, and a chip", full, [:joined(add, chip)], [add, :drops(chip)])
  check_measures(game.last, 1_445_549_310_928, 4_194_304, 9_766_224, [0, 0, 2047, 2047])
  check_totals(game.board, [12_574_721, 9_766_224, 22_340_945])
  check(game.board.undo_count() == 2, "finishing is one move to undo")

  tall = heap(5, 5, 12_000)
  _ = compare("The identity, and a heap", full, [:joined(add, tall)], [add, :drops(tall)])
}

// A few chips cost any watched move little more if they join it than if they follow it.
fn drawn_joins() {
  for seed in 0..12 {
    var rng = random.new(seed)
    (width, height) = (900 + rng.below(200), 900 + rng.below(200))
    identity = Board.identity(Layout.rectangle(width, height))
    before = [identity, level_board(width, height, 3), level_board(width, height, 1)][seed % 3]
    move = [
      Move.add(identity),
      :add(level_board(width, height, 1 + rng.below(3))),
      :everywhere(1 + rng.below(8)),
      :drops(heap(width / 2, height / 2, 1 << 20)),
    ][seed / 3]

    more = any_strays(edit rng, 450, 450, 450)
    _ = compare("Join {seed}", before, [:joined(move, more)], [move, :drops(more)])
  }
}

type Job =
  | distant_chip
  | drawn_pictures
  | taller_heap
  | drawn_heights
  | chip_already_there
  | drawn_specks
  | joined_identity
  | drawn_joins

fn main() {
  for job in chosen_jobs(Job.all, job => job.name) {
    match job {
      :distant_chip => distant_chip()
      :drawn_pictures => drawn_pictures()
      :taller_heap => taller_heap()
      :drawn_heights => drawn_heights()
      :chip_already_there => chip_already_there()
      :drawn_specks => drawn_specks()
      :joined_identity => joined_identity()
      :drawn_joins => drawn_joins()
    }
  }
}
