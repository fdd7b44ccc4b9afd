// The toppling rule, one cell at a time, and the theorems about it that the engine rests on. None
// of this is built. That the engine as a whole follows the rule is only tested.
//
// Chips are a list with a cell for each chip, and a run is a list with a cell for each toppling.

part proofs/laws

import ./layout { Cell, Layout }

spec fn is_floor(layout: Layout, cell: Cell) -> Bool { layout.ground(cell.x, cell.y) == :floor }

// How many chips a floor cell has after a run.
spec fn chips_after(layout: Layout, chips: [Cell], run: [Cell], cell: Cell) -> Int {
  Cell { x, y } = cell
  chips.count_of(cell)
    - 4 * run.count_of(cell)
    + received(layout, run, cell, Cell { x: x - 1, y })
    + received(layout, run, cell, Cell { x: x + 1, y })
    + received(layout, run, cell, Cell { x, y: y - 1 })
    + received(layout, run, cell, Cell { x, y: y + 1 })
}

spec fn received(layout: Layout, run: [Cell], cell: Cell, neighbor: Cell) -> Int {
  match layout.ground(neighbor.x, neighbor.y) {
    :floor => run.count_of(neighbor)
    :wall => run.count_of(cell)
    :drain => 0
  }
}

// Whether each cell has four chips when it topples, apart from the first `forced` of a run.
spec fn is_legal(layout: Layout, chips: [Cell], run: [Cell], forced: Int) -> Bool {
  every at in max(forced, 0)..run.size {
    is_floor(layout, run[at]) and chips_after(layout, chips, run[..at], run[at]) >= 4
  }
}

spec fn leaves_settled(layout: Layout, chips: [Cell], run: [Cell]) -> Bool {
  every cell: Cell {
    if is_floor(layout, cell) { chips_after(layout, chips, run, cell) <= 3 }
  }
}

// Whether a run is one way to play out an avalanche.
spec fn settles(layout: Layout, chips: [Cell], run: [Cell]) -> Bool {
  is_legal(layout, chips, run, 0) and leaves_settled(layout, chips, run)
}

// Whether two runs topple each cell equally often, and leave it with the same chips.
spec fn end_alike(layout: Layout, chips: [Cell], a: [Cell], b: [Cell]) -> Bool {
  every cell: Cell {
    if is_floor(layout, cell) {
      a.count_of(cell) == b.count_of(cell)
        and chips_after(layout, chips, a, cell) == chips_after(layout, chips, b, cell)
    }
  }
}

pub proof fn order_does_not_matter(layout: Layout, chips: [Cell], a: [Cell], b: [Cell]) {
  require settles(layout, chips, a), settles(layout, chips, b)
  claim end_alike(layout, chips, a, b)

  stays_within(layout, chips, a, b, 0, 0, a.size)
  stays_within(layout, chips, b, a, 0, 0, b.size)
}

// Force any topplings at all, and settle what they leave. If each cell that was forced topples
// again, the result is the true one.
pub proof fn a_guess_that_passes_is_exact(
  layout: Layout,
  chips: [Cell],
  guess: [Cell],
  rest: [Cell],
  truth: [Cell],
) {
  require settles(layout, chips, truth)
  require is_legal(layout, chips, guess + rest, guess.size),
    leaves_settled(layout, chips, guess + rest)
  require every cell in guess { rest.has(cell) }
  claim end_alike(layout, chips, guess + rest, truth)

  stays_within(layout, chips, truth, guess + rest, 0, 0, truth.size)
  has_no_excess(layout, chips, guess, rest, truth, guess.size + rest.size)
}

// Whether a settled board passes the burning test. `given` has a chip from each drain for each cell
// beside it, which is what every cell toppling once takes away, and `burning` then does just that.
spec fn is_recurring(layout: Layout, board: [Cell], given: [Cell], burning: [Cell]) -> Bool {
  is_legal(layout, board + given, burning, 0) and every cell: Cell {
    if is_floor(layout, cell) {
      board.count_of(cell) <= 3
        and burning.count_of(cell) == 1
        and chips_after(layout, given, burning, cell) == 0
    }
  }
}

// The identity is a pattern that some forced topplings clear away. Adding it to any recurring board
// sets off just those topplings, and leaves that board unchanged.
pub proof fn the_identity_changes_nothing(
  layout: Layout,
  identity: [Cell],
  clearing: [Cell],
  board: [Cell],
  given: [Cell],
  burning: [Cell],
  run: [Cell],
) {
  require every cell in clearing { is_floor(layout, cell) }
  require every cell: Cell {
    if is_floor(layout, cell) { chips_after(layout, identity, clearing, cell) == 0 }
  }

  require is_recurring(layout, board, given, burning), settles(layout, board + identity, run)
  claim every cell: Cell {
    if is_floor(layout, cell) {
      run.count_of(cell) == clearing.count_of(cell)
        and chips_after(layout, board + identity, run, cell) == board.count_of(cell)
    }
  }

  // The clearing is a guess that passes, once the drains have given their chips. So the run
  // topples no cell less often than the clearing does.
  all = board + identity + given
  burns_after_clearing(layout, identity, clearing, board, given, burning)
  has_no_excess(layout, all, clearing, burning, run + burning, clearing.size + burning.size)

  // Nor more often, since the clearing leaves the board settled.
  stays_within(layout, board + identity, run, clearing, 0, 0, run.size)
  each_within_the_other(layout, board + identity, run, clearing)
}
