// Fails if finishing a big watched move takes much longer than making all its chips one plain move.

import sandpile { Board, Drop, Layout }
import ./helpers { check }
import ./moves { Move, heap }

// The two take about as long as each other. Each time is the best of a few, to leave out noise.
const most_slowdown = 3
const tries = 5

// The one plain move that has the chips of another, and some more.
fn all_at_once(move: Move, layout: Layout, more: [Drop]) -> Move {
  if more.is_empty() { return move }
  :drops(match move {
    :drops(drops) => drops + more
    :everywhere(chips) => cover(layout, (_, _) => chips) + more
    :add(other) => cover(layout, (x, y) => other.chips_at(x, y)) + more
    :joined(_, _) => panic("that move is watched already")
  })
}

fn cover(layout: Layout, chips_at: fn(Int, Int) -> Int) -> List<Drop> {
  List.filled_by(layout.width * layout.height, at => {
    (x, y) = (at % layout.width, at / layout.width)
    Drop { x, y, chips: chips_at(x, y) }
  })
}

// `reference` is the move to time it against, if that isn't the one with all its chips.
fn compare(name: Str, before: Board, move: Move, more: [Drop] = [], reference: Move? = none) {
  var plainly = 1h, finishing = 1h
  whole = reference else all_at_once(move, before.layout, more)
  for _ in 0..tries {
    var plain = copy before, board = copy before
    var start = Clock.monotonic()
    avalanche = whole.make(edit plain)
    plainly = min(plainly, Clock.monotonic() - start)

    move.watch(edit board)
    board.advance(10)
    for drop in more { board.drop_more(drop.x, drop.y, drop.chips) }
    start = Clock.monotonic()
    finished = board.finish()
    finishing = min(finishing, Clock.monotonic() - start)
    if reference is none {
      check(finished.avalanche == avalanche and board.has_same_pattern(plain), "they match")
    }
  }

  Console.print("{name}: {plainly} plainly, and {finishing} to finish")
  check(finishing < plainly * most_slowdown, "finishing takes about as long as the plain move")
}

fn after(take board: Board, move: Move) -> Board {
  _ = move.make(edit board)
  board
}

fn main() {
  (empty, huge) = (Board.new(Layout.rectangle(1025, 1025)), Board.new(Layout.rectangle(4097, 4097)))
  (full, identity) = (after(empty, :everywhere(3)), Board.identity(empty.layout))
  (middle, chip) = (heap(512, 512, 1 << 20), heap(300, 200, 1))
  pile = after(huge, :drops(heap(2048, 2048, 1 << 18)))
  compare("A heap", empty, :drops(middle))
  compare("A heap, and as much again", empty, :drops(middle), middle)
  compare("A heap, and a chip", empty, :drops(middle), chip)
  compare("A chip, and a heap", empty, :drops(chip), middle)
  near = heap(1000, 1000, 1 << 20)
  compare(
    "A heap, and a chip far away",
    huge,
    :drops(near),
    heap(4000, 4000, 1),
    :drops(near + chip),
  )
  compare("A chip on a full board", full, :drops(chip))
  compare("Chips everywhere", empty, :everywhere(6))
  compare("Chips everywhere, and a chip", empty, :everywhere(6), chip)
  compare("Chips everywhere, and a heap", empty, :everywhere(1), middle)
  compare("More everywhere, and a small heap", empty, :everywhere(2), heap(512, 512, 1 << 17))
  compare("Chips everywhere that topple nothing", huge, :everywhere(2))
  compare("A board that topples nothing", huge, :add(after(huge, :everywhere(2))))
  compare("A full board", full, :add(full))
  compare("A pile on itself", pile, :add(pile))
  compare("The identity", full, :add(identity))
}
