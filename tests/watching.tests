import random
import sandpile { Avalanche, Board, Drop, Layout }
import ./helpers { filled, measures, totals_of, watch_of }
import ./model { Model, drops_by_cell, expect_same }
import ./rounds { Rounds }
import ./worlds { World }

// A digit for each cell, with a slash between rows.
fn digits_of(layout: Layout, digit_at: fn(Int, Int) -> i128) -> Text {
  var rows = ""
  for y in 0..layout.height {
    if y > 0 { rows.push('/') }
    for x in 0..layout.width { rows.add("{digit_at(x, y)}") }
  }

  rows
}

fn chips_of(board: Board) -> Text {
  digits_of(board.layout, (x, y) => watch_of(board).chips_at(x, y))
}

fn watched_totals_of(board: Board) -> (Int, Int, Int) {
  watch = watch_of(board)
  (watch.chips(), watch.drained, watch.added)
}

test "a heap spreads round by round, and only rounds that topple count" {
  var board = Board.new(Layout.rectangle(5, 5))
  board.watch_drop(2, 2, 16)
  expect board.advance(0) == Avalanche {}
  expect watch_of(board).chips_at(2, 2) == 16
  expect watch_of(board).rounds == 0 and not watch_of(board).is_settled
  expect board.advance(1) == measures(4, 1, 0, (2, 2, 2, 2))
  expect chips_of(board) == "00000/00400/04040/00400/00000"
  expect board.advance(1) == measures(4, 4, 0, (1, 1, 3, 3))
  expect chips_of(board) == "00100/02020/10401/02020/00100"
  expect board.advance(100) == measures(1, 1, 0, (2, 2, 2, 2))
  expect watch_of(board).rounds == 3 and watch_of(board).is_settled
  expect board.advance(each(1, Int.max_value())) == Avalanche {} and watch_of(board).rounds == 3

  finished = board.finish()
  expect finished.avalanche == measures(9, 5, 0, (1, 1, 3, 3))
  expect digits_of(board.layout, (x, y) => finished.topplings_at(x, y))
    == "00000/00100/01510/00100/00000"
  expect board.watched() is none and board.chips() == 16 and board.undo_count() == 1
}

test "the totals balance after each round, and a cell counts once in an advance's area" {
  var board = filled(Layout.rectangle(3, 3), 3)
  board.watch_drop(1, 1)
  for (chips, totals) in [
    ("343/404/343", (28, 0, 28)),
    ("505/040/505", (24, 4, 28)),
    ("131/303/131", (16, 12, 28)),
  ] {
    board.advance()
    expect chips_of(board) == chips and watched_totals_of(board) == totals
  }

  board.cancel()
  board.watch_drop(1, 1)
  expect board.advance(3) == measures(10, 9, 12, (0, 0, 2, 2))
}

test "more chips join the move, and those on a drain are drained at once" {
  var board = Board.new(Layout.parse("..o", :wall))
  board.watch_drop(0, 0, 9)
  board.advance()
  expect chips_of(board) == "720"
  board.advance()
  expect chips_of(board) == "630"
  board.drop_more(1, 0, 2)
  board.drop_more(2, 0, 5)
  expect chips_of(board) == "650" and watched_totals_of(board) == (11, 5, 16)

  finished = board.finish()
  expect finished.avalanche == measures(16, 2, 10, (0, 0, 1, 0)) and board.drawing() == "33o\n"
  expect finished.topplings_at(0, 0) == 11 and finished.topplings_at(1, 0) == 5
  expect board.undo() and board.drawing() == "00o\n" and totals_of(board) == (0, 0, 0)
}

test "the tallest heap is watched, and its topplings are counted exactly" {
  var board = Board.new(Layout.parse("..o", :wall))
  board.watch_drop(0, 0, Int.max_value())
  board.advance()
  expect watch_of(board).chips_at(0, 0) == 6917529027641081856
  expect watch_of(board).chips_at(1, 0) == 2305843009213693951
  expect board.drop_more(each(0, 2), 0) fails :too_many_chips

  var to_the_end = copy board
  to_the_end.advance(Int.max_value())
  finished = board.finish()
  expect finished.avalanche == measures(27670116110564327406, 2, 9223372036854775801, (0, 0, 1, 0))
  expect finished.topplings_at(0, 0)
    == 18446744073709551605
    == watch_of(to_the_end).topplings_at(0, 0)
  expect finished.topplings_at(1, 0)
    == 9223372036854775801
    == watch_of(to_the_end).topplings_at(1, 0)
}

test "the tallest heap is counted as it spreads into other tiles" {
  var board = Board.new(Layout.rectangle(64, 64))
  board.watch_drop(32, 32, Int.max_value())
  board.advance(each(1, 2))
  expect watched_totals_of(board) == (Int.max_value(), 0, Int.max_value())
}

test "more chips that are refused leave the move as it was, and others wake it once it has settled" {
  var board = Board.new(Layout.parse("..#"))
  board.watch_drop(0, 0, 7)
  board.advance(9)
  expect board.drop_more(2, 0, 0) fails :on_wall(2, 0)
  expect board.drop_more(0, 0, -1) fails :negative_chips
  expect chips_of(board) == "310" and watched_totals_of(board) == (4, 3, 7)
  expect watch_of(board).is_settled
  board.drop_more(0, 0)
  expect board.advance(9) == measures(1, 1, 3, (0, 0, 0, 0)) and watch_of(board).rounds == 2
}

test "a cancel leaves the moves to undo, even at their limit" {
  var board = Board.new(Layout.rectangle(3, 3))
  board.set_undo_limit(1)
  board.drop_everywhere(3)
  board.watch_drop(1, 1)
  board.advance(2)
  expect board.advance(-1) fails :negative_rounds
  expect board.drop_more(3, 0) fails :off_board(3, 0)
  expect chips_of(board) == "505/040/505"
  board.cancel()
  expect board.drawing() == "333\n333\n333\n" and totals_of(board) == (27, 0, 27)
  expect board.undo() and board.has_same_pattern(Board.new(board.layout))
}

test "the identity is watched as it's added" {
  var board = filled(Layout.rectangle(5, 5), 3)
  board.watch_add(Board.identity(board.layout))
  expect chips_of(board) == "56565/65456/54345/65456/56565"
  board.advance(1)
  finished = board.finish()
  expect finished.avalanche == measures(80, 25, 52, (0, 0, 4, 4))
  expect board.has_same_pattern(filled(board.layout, 3))
  expect digits_of(board.layout, (x, y) => finished.topplings_at(x, y))
    == "23332/34443/34443/34443/23332"
}

test "a board that's added may be played on before the move is finished" {
  var board = Board.new(Layout.rectangle(3, 3)), other = filled(board.layout, 3)
  board.watch_add(other)
  other.drop(1, 1)
  expect board.finish().avalanche == Avalanche {}
    and board.has_same_pattern(filled(board.layout, 3))
}

test "a watched move over the whole board is refused as a plain one is" {
  var board = Board.new(Layout.parse("..o")), other = Board.new(board.layout)
  other.drop(0, 0, 2)
  board.drop(2, 0, Int.max_value() - 1)
  expect board.watch_add(Board.new(Layout.parse("..#"))) fails :different_layout
  expect board.watch_add(other) fails :too_many_chips
  expect board.watch_drop_everywhere(1) fails :too_many_chips
  expect board.watch_drop_everywhere(-1) fails :negative_chips
  expect board.watched() is none and board.undo_count() == 1
}

test "a watched drop is refused as a plain one is" {
  var board = Board.new(Layout.parse("..#"))
  good = Drop { x: 0, y: 0, chips: 7 }
  expect board.watch_drop(3, 0, -1) fails :off_board(3, 0)
  expect board.watch_drop(2, 0, -1) fails :negative_chips
  expect board.watch_drop(2, 0, 0) fails :on_wall(2, 0)
  expect board.watch_drop_all([good, Drop { ..good, chips: Int.max_value() }]) fails :too_many_chips
  expect board.watched() is none
  expect board.advance(-1) fails :not_watched
  expect board.drop_more(9, 9) fails :not_watched
  expect board.finish() fails :not_watched
  expect board.cancel() fails :not_watched
  expect_same(board, Model.new(board.layout))
}

test "no other move or undo is made while one is watched, even once it has settled" {
  var board = filled(Layout.rectangle(3, 3), 3)
  other = filled(board.layout, 3)
  board.watch_drop(1, 1)
  board.advance(each(0, 2, 9))
  chips = chips_of(board)
  expect board.drop(9, 9) fails :being_watched
  expect board.drop_all([]) fails :being_watched
  expect board.drop_everywhere(1) fails :being_watched
  expect board.add(other) fails :being_watched
  expect board.set_ground(9, 9, :wall) fails :being_watched
  expect board.set_ground(1, 1, :wall) fails :being_watched
  expect board.set_ground(1, 1, :floor) fails :being_watched
  expect board.undo() fails :being_watched
  expect board.set_undo_limit(0) fails :being_watched
  expect board.watch_drop(0, 0) fails :being_watched
  expect board.watch_drop_everywhere(1) fails :being_watched
  expect board.watch_add(other) fails :being_watched
  expect chips_of(board) == chips and board.undo_count() == 1
}

test "a half-settled pattern is never taken for the board's" {
  var board = filled(Layout.rectangle(3, 3), 3), other = Board.new(board.layout)
  board.watch_drop(1, 1)
  board.advance(2)
  expect board.has_same_pattern(filled(board.layout, 3)) and board.is_recurring()
  expect board.drawing() == "333\n333\n333\n" and board.chips() + board.drained == board.added
  other.add(board)
  expect other.has_same_pattern(filled(board.layout, 3)) and other.added == 27
}

test "a copy of a board is watched by itself" {
  var board = filled(Layout.rectangle(3, 3), 3)
  board.watch_drop(1, 1)
  var other = copy board
  other.advance(2)
  board.cancel()
  expect chips_of(other) == "505/040/505" and board.drop(1, 1).topplings == 10
}

// Begins a move of any kind, and returns its chips as drops.
fn watch_any_move(
  edit board: Board,
  world: World,
  edit rng: random.Rng,
  max_bits: Int,
) -> List<Drop> {
  drops = world.drops(edit rng, max_bits)
  match rng.below(4) {
    0 => {
      chips = rng.below(1 << max(max_bits - 8, 3))
      board.watch_drop_everywhere(chips)
      drops_by_cell(world.layout, (_, _) => chips)
    }
    1 => {
      var other = Board.new(world.layout)
      other.drop_all(drops)
      board.watch_add(other)
      drops_by_cell(world.layout, (x, y) => other.chips_at(x, y))
    }
    else => {
      board.watch_drop_all(drops)
      drops
    }
  }
}

fn drop_more(edit board: Board, drops: [Drop]) -> List<Drop> {
  for drop in drops { board.drop_more(drop.x, drop.y, drop.chips) }
  drops
}

test "its rounds are the model's, and a cancel leaves no trace" (seed: u32) {
  set_time_limit(120s)
  var rng = random.new(seed)
  world = World.new(edit rng)
  var board = Board.new(world.layout), model = Model.new(world.layout)
  earlier = world.drops(edit rng, 9)
  expect board.drop_all(earlier) == model.drop_all(earlier, seed)

  var rounds = Rounds.new(model)
  max_bits = [4, 10, 60][rng.below(3)]
  rounds.drop_all(watch_any_move(edit board, world, edit rng, max_bits))
  for most in [1, 3, 3, 70] {
    count = rng.below(most)
    expect board.advance(count) == rounds.advance(count)
    rounds.drop_all(
      drop_more(edit board, world.drops(edit rng, [2, 50][rng.below(2)]).first_items(rng.below(3)))
    )
    rounds.expect_same(board, world.left, world.top)
  }

  board.cancel()
  expect_same(board, model)
  expect board.undo_count() == 1 and board.drop_all(earlier) == model.drop_all(earlier, seed)
  expect_same(board, model)
}

test "however it's advanced, finishing is one plain move" (seed: u32) {
  set_time_limit(120s)
  var rng = random.new(seed)
  world = World.new(edit rng)
  var board = Board.new(world.layout), model = Model.new(world.layout)
  earlier = drops_by_cell(world.layout, (_, _) => 2 + rng.below(2))
  expect board.drop_all(earlier) == model.drop_all(earlier, seed)

  before = model
  max_bits = [1, 4, 9][rng.below(3)]
  var drops = watch_any_move(edit board, world, edit rng, max_bits)
  for _ in 0..rng.below(3) {
    board.advance(rng.below(20))
    drops += drop_more(edit board, world.drops(edit rng, 5).first_items(rng.below(3)))
  }

  finished = board.finish()
  expect finished.avalanche == model.drop_all(drops, seed)
  expect_same(board, model)
  expect board.undo()
  expect_same(board, before)

  var rounds = Rounds.new(before)
  rounds.drop_all(drops)
  _ = rounds.advance(Int.max_value())
  rounds.expect_topplings(world.left, world.top, (x, y) => finished.topplings_at(x, y))
}

test "a second heap and a few chips join a watched heap, as one move" {
  set_time_limit(120s)
  var board = Board.new(Layout.rectangle(400, 200))
  board.watch_drop(100, 100, 40_000)
  board.advance(10)
  board.drop_more(300, 100, 33_000)
  board.drop_more(100, 100)
  board.drop_more(399, 199, 4)

  finished = board.finish()
  expect finished.avalanche == measures(48_374_080, 31_987, 2, (27, 27, 399, 199))
  expect [(100, 100), (300, 100), (399, 199), (200, 100)].map(
    ((x, y)) => finished.topplings_at(x, y)
  ) == [34_692, 28_127, 1, 0]
  expect board.undo() and board.has_same_pattern(Board.new(board.layout))
  expect board.undo_count() == 0
}

test "a heap joins chips that are watched everywhere" {
  set_time_limit(120s)
  var board = Board.new(Layout.rectangle(129, 129))
  board.watch_drop_everywhere(3)
  board.drop_more(20, 30, 5000)

  finished = board.finish()
  expect finished.avalanche == measures(8_052_327, 16_641, 13_748, (0, 0, 128, 128))
  expect totals_of(board) == (41_175, 13_748, 54_923)
  expect finished.topplings_at(20, 30) == 4505 and finished.topplings_at(64, 64) == 875
}

test "a chip joins the identity on a board that isn't recurring" {
  set_time_limit(120s)
  var board = filled(Layout.rectangle(129, 129), 1)
  board.watch_add(Board.identity(board.layout))
  board.drop_more(5, 5)
  expect board.finish().avalanche == measures(7_373_626, 16_641, 14_556, (0, 0, 128, 128))
  expect totals_of(board) == (40_142, 14_556, 54_698)
}

// This identity is large enough to remember what it sets off, which only holds in the first case.
test "a watched identity topples each cell as its chips do" {
  set_time_limit(120s)
  identity = Board.identity(Layout.rectangle(40, each(40, 41)))
  (chips, more) = each((3, 0), (3, 1), (1, 0))
  var board = filled(identity.layout, chips)
  var by_hand = copy board
  board.watch_add(identity)
  by_hand.watch_drop_all(drops_by_cell(board.layout, (x, y) => identity.chips_at(x, y)))
  board.drop_more(5, 9, more)
  by_hand.drop_more(5, 9, more)

  (found, expected) = (board.finish(), by_hand.finish())
  expect found.avalanche == expected.avalanche and board.has_same_pattern(by_hand)
  expect drops_by_cell(board.layout, (x, y) => Int(found.topplings_at(x, y)))
    == drops_by_cell(board.layout, (x, y) => Int(expected.topplings_at(x, y)))
  expect board.undo() and board.chips() == chips * 40 * board.layout.height
}
