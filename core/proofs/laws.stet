// Lemmas for the laws, which all come down to this: a legal run does no more than it has to.

part of laws

// Whether one run topples no cell more than `excess` times more often than another does.
spec fn is_within(layout: Layout, run: [Cell], other: [Cell], excess: Int) -> Bool {
  every cell: Cell {
    if is_floor(layout, cell) { run.count_of(cell) <= other.count_of(cell) + excess }
  }
}

// Legal topplings never get further ahead of a run that leaves the board settled. The first to do
// so would be of a cell that has no more chips than that run leaves on it.
proof fn stays_within(
  layout: Layout,
  chips: [Cell],
  run: [Cell],
  settled: [Cell],
  excess: Int,
  forced: Int,
  end: Int,
) {
  require 0 <= forced <= end <= run.size, excess >= 0
  require is_legal(layout, chips, run, forced), leaves_settled(layout, chips, settled)
  require is_within(layout, run[..forced], settled, excess)
  decreases end
  claim is_within(layout, run[..end], settled, excess)

  if end > forced {
    stays_within(layout, chips, run, settled, excess, forced, end - 1)
  }
}

// If each guessed cell topples again, the guess is less far ahead than the whole run is. But the
// rest gets no further ahead, so the run isn't ahead at all.
proof fn has_no_excess(
  layout: Layout,
  chips: [Cell],
  guess: [Cell],
  rest: [Cell],
  settled: [Cell],
  excess: Int,
) {
  spec run = guess + rest

  require is_legal(layout, chips, run, guess.size), leaves_settled(layout, chips, settled)
  require every cell in guess { rest.has(cell) }
  require is_within(layout, run, settled, excess), excess >= 0
  decreases excess

  claim is_within(layout, run, settled, 0)

  if excess > 0 {
    // This is where the test of the guess is used.
    prove every cell: Cell {
      guess.count_of(cell) == 0 or guess.count_of(cell) < run.count_of(cell)
    }

    stays_within(layout, chips, run, settled, excess - 1, guess.size, run.size)
    has_no_excess(layout, chips, guess, rest, settled, excess - 1)
  }
}

proof fn each_within_the_other(layout: Layout, chips: [Cell], a: [Cell], b: [Cell]) {
  require is_within(layout, a, b, 0), is_within(layout, b, a, 0)
  claim end_alike(layout, chips, a, b)
}

proof fn adds_up(
  layout: Layout,
  chips: [Cell],
  run: [Cell],
  more_chips: [Cell],
  more_run: [Cell],
  cell: Cell,
) {
  claim chips_after(layout, chips + more_chips, run + more_run, cell)
    == chips_after(layout, chips, run, cell) + chips_after(layout, more_chips, more_run, cell)
}

proof fn burns_after_clearing(
  layout: Layout,
  identity: [Cell],
  clearing: [Cell],
  board: [Cell],
  given: [Cell],
  burning: [Cell],
) {
  spec (all, run) = (board + identity + given, clearing + burning)

  require every cell: Cell {
    if is_floor(layout, cell) { chips_after(layout, identity, clearing, cell) == 0 }
  }

  require is_legal(layout, board + given, burning, 0)

  claim is_legal(layout, all, run, clearing.size)

  prove every at in clearing.size..run.size {
    is_floor(layout, run[at]) and chips_after(layout, all, run[..at], run[at]) >= 4
  } by {
    burnt = burning[..at - clearing.size]
    prove run[..at] == clearing + burnt and run[at] == burning[at - clearing.size]
    adds_up(layout, identity, clearing, board + given, burnt, run[at])
  }
}
