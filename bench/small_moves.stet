// Fails if a small move costs much more on a huge board than on a small one. The huge ones have up
// to four million tiles, so a move that so much as looked at each of them would show.

import random
import sandpile { Avalanche, Board, Bounds, Drop, Layout, MoveProblem }
import ./helpers { check }

// The two take about as long as each other. Each time is the best of many, to leave out noise.
const most_slowdown = 4
const tries = 25

// One for each way that a move can be worked out.
table Kind       | repeats: Int {
  quiet_chip     | 2000
  spark          | 500
  small_heap     | 100
  far_apart      | 50
  folded_heap    | 10
  broken_fold    | 5
  guessed_heap   | 1
  heaps_apart    | 1
  drained_heap   | 1
  added_chips    | 100
  watched_heap   | 50
  cancelled_heap | 50
  watched_add    | 50
  cancelled_add  | 50
}

const one_toppling = Avalanche {
  topplings: 1,
  area: 1,
  bounds: Bounds { left: 9, top: 9, right: 9, bottom: 9 },
}

// Makes a move, and any that it needs first, and takes them back.
fn play(edit board: Board, other: Board, kind: Kind) {
  (middle, last) = (board.layout.width / 2, board.layout.width - 1)
  match kind {
    :quiet_chip => board.drop(middle, middle)
    :spark => for _ in 0..4 { board.drop(middle, middle) }
    :small_heap => board.drop(middle, middle, 20)
    :far_apart => board.drop_all(in_corners(last, 20))
    :folded_heap => board.drop(middle, middle, 2048)
    :broken_fold => {
      board.drop(middle - 1, middle)
      board.drop(middle, middle, 2048)
    }
    :guessed_heap => board.drop(middle, middle, 32_768)
    :heaps_apart => board.drop_all(in_corners(last, 16_384))
    :drained_heap => board.drop(0, last, 1 << 26)
    :added_chips => {
      board.drop(9, 9, 3)
      check(board.add(other) == one_toppling, "one cell topples")
    }
    :watched_heap | :cancelled_heap => {
      board.watch_drop(middle, middle, 20)
      board.advance(2)
      board.drop_more(last, 0, 20)
      board.advance(100)
      if kind == :watched_heap { board.finish() } else { board.cancel() }
    }
    :watched_add | :cancelled_add => {
      board.drop(9, 9, 3)
      board.watch_add(other)
      check(board.advance(9) == one_toppling, "one cell topples")
      if kind == :watched_add {
        check(board.finish().avalanche == one_toppling, "one cell topples")
      } else {
        board.cancel()
      }
    }
  }

  while board.undo() {}
}

fn in_corners(last: Int, chips: Int) -> List<Drop> {
  [Drop { x: 0, y: 0, chips }, Drop { x: last, y: last, chips }]
}

fn time_of(edit board: Board, other: Board, kind: Kind) -> Duration {
  start = Clock.monotonic()
  for _ in 0..kind.repeats { play(edit board, other, kind) }
  Clock.monotonic() - start
}

// A board to add. It has held chips all down its diagonal, and has just three now.
fn three_chips(layout: Layout) -> Board {
  var board = Board.new(layout)
  for at in 0..layout.width by 32 { board.drop(at, at) }
  while board.undo() {}
  board.drop(9, 9, 3)
  board
}

fn compare<E>(name: Str, huge_size: Int, layout_of: fn(Int) -> Layout fails E)
    fails E | MoveProblem {
  var small = Board.new(layout_of(512)), huge = Board.new(layout_of(huge_size))
  (small_other, huge_other) = (three_chips(layout_of(512)), three_chips(layout_of(huge_size)))
  for kind in Kind.all {
    var on_small = 1h, on_huge = 1h
    for _ in 0..tries {
      on_small = min(on_small, time_of(edit small, small_other, kind))
      on_huge = min(on_huge, time_of(edit huge, huge_other, kind))
    }

    Console.print("{name}, {kind}: {on_small} if it's small, and {on_huge} if it's huge")
    check(on_huge < on_small * most_slowdown, "a small move costs only the tiles that it reaches")
  }
}

// Unlike a rectangle, it keeps the ground of each cell. A gutter cuts off its bottom left corner.
fn room(size: Int) -> Layout {
  Layout.new(size, size, :wall, (x, y) => {
    is_gutter = max(x, size - 1 - y) == 20
    if is_gutter or (x == y and (x == 1 or x == size - 2)) { :drain } else { :floor }
  })
}

// Its floor is the same few tiles, however large it is.
fn island(size: Int) -> Layout {
  Layout.new(size, size, :drain, (x, y) => if x < 150 and y < 150 { :floor } else { :drain })
}

// Nothing topples when the identity is added to an empty board.
fn time_of_identity(layout: Layout) -> Duration {
  var board = Board.new(layout), best = 1h
  identity = Board.identity(layout)
  for _ in 0..tries {
    start = Clock.monotonic()
    board.add(identity)
    best = min(best, Clock.monotonic() - start)
    _ = board.undo()
  }

  best
}

// The best time for adding each of some boards once, after they've all been added before.
fn time_of_adding(edit board: Board, others: [Board]) -> Duration {
  var best = 1h
  for other in others { board.add(other) }
  for _ in 0..100 {
    start = Clock.monotonic()
    for other in others { board.add(other) }
    best = min(best, Clock.monotonic() - start)
  }

  best
}

fn two_boards_in_turn() {
  empty = Board.new(Layout.rectangle(8192, 8192))
  var board = copy empty, second = copy empty, third = copy empty
  board.set_ground(5, 5, :wall)
  second.set_ground(5, 5, :wall)
  third.set_ground(5, 5, :wall)
  second.drop(100, 100)
  third.drop(200, 200)
  time = time_of_adding(edit board, [second, third])
  check((board.chips(), board.drained, board.added) == (202, 0, 202), "the totals are right")
  Console.print("Two boards in turn: {time}")
  check(time < 100us, "adding two boards in turn takes microseconds")
}

// The ways that boards come to have the same ground without sharing a layout.
type Origin = drawn_rooms | drawn_islands | changed_rectangle | changed_maze

// Its walls are too many for any short description of them.
fn maze(size: Int) -> Layout {
  var rng = random.new(1)
  Layout.new(size, size, :drain, (x, y) => {
    if x % 2 == 1 and y % 3 == 1 and rng.below(2) == 0 { :wall } else { :floor }
  })
}

// Several boards with the same ground and one chip each. Each makes its changes in another order.
fn boards_from(origin: Origin, size: Int) -> List<Board> {
  first = if origin == :changed_maze { maze(size) } else { Layout.rectangle(size, size) }
  var boards = List<Board>()
  for at in 0..4 {
    var board = Board.new(match origin {
      :drawn_rooms => room(size)
      :drawn_islands => island(size)
      :changed_rectangle | :changed_maze => first
    })

    if origin is :changed_rectangle | :changed_maze {
      for turn in at..at + 2 { board.set_ground(6 + turn % 2 * 90, 6, :drain) }
    }

    board.drop(60, 60 + 3 * at)
    boards.push(board)
  }

  boards
}

// However boards came by their ground, adding them in turn costs only the tiles that they reach.
fn many_boards_in_turn() {
  for origin in Origin.all {
    var small = boards_from(origin, 512), huge = boards_from(origin, 4096)
    on_small = time_of_adding(edit small[0], small[1..])
    on_huge = time_of_adding(edit huge[0], huge[1..])
    Console.print("Boards in turn, {origin}: {on_small} if they're small, and {on_huge} if huge")
    check(on_huge < on_small * most_slowdown, "a small add costs only the tiles that it reaches")
  }
}

fn main() {
  many_boards_in_turn()
  two_boards_in_turn()
  compare("A rectangle", 65_536, size => Layout.rectangle(size, size))
  compare("A room", 8192, size => room(size))
  (on_small, on_huge) = (time_of_identity(island(512)), time_of_identity(island(4096)))
  Console.print("An island's identity: {on_small} if it's small, and {on_huge} if it's huge")
  check(on_huge < on_small * most_slowdown, "a small add costs only the tiles that it reaches")
}
