// The plain version of a watched move. In a round, every floor cell topples once for each four
// chips that it began the round with. It shares no code with the engine.

import sandpile { Avalanche, Board, Drop }
import ./model { Model, bounds_of, drops_by_cell }

// `model` has the cells and the totals, and isn't settled.
pub data Rounds { model: Model, topplings: List<i128>, rounds: Int = 0, floor: List<(Int, Int)> }

pub fn Rounds.new(take model: Model) -> Rounds {
  floor = drops_by_cell(model.layout, (_, _) => 0).map(drop => (drop.x, drop.y))
  Rounds { topplings: List.filled(model.cells.size, i128(0)), floor, model }
}

fn Rounds.index(self, x: Int, y: Int) -> Int { y * @model.layout.width + x }

pub fn Rounds.drop_all(edit self, drops: [Drop]) {
  for drop in drops {
    @model.added += drop.chips
    @land(drop.x, drop.y, drop.chips)
  }
}

fn Rounds.land(edit self, x: Int, y: Int, chips: Int) {
  if @model.layout.ground_at(x, y) == :drain {
    @model.drained += chips
  } else {
    @model.cells[@index(x, y)] += chips
  }
}

// The cells that have four chips, each with how many whole fours.
fn Rounds.due(self) -> List<(Int, Int, Int)> {
  @floor.map(((x, y)) => (x, y, @model.cells[@index(x, y)] / 4)).filter(cell => cell.2 > 0)
}

pub fn Rounds.advance(edit self, rounds: Int) -> Avalanche {
  var topplings: i128 = 0, toppled = Set<(Int, Int)>()
  drained = @model.drained
  for _ in 0..rounds {
    due = @due()
    if due.is_empty() { break }
    @rounds += 1
    for (x, y, times) in due {
      @model.cells[@index(x, y)] -= 4 * times
      @topplings[@index(x, y)] += times
      topplings += times
      toppled.add((x, y))
      for (a, b) in [(x - 1, y), (x + 1, y), (x, y - 1), (x, y + 1)] {
        if @model.layout.ground_at(a, b) == :wall { @land(x, y, times) } else { @land(a, b, times) }
      }
    }
  }

  bounds = bounds_of(toppled.keys())
  Avalanche { topplings, area: toppled.size, drained: @model.drained - drained, bounds }
}

// Compares all that can be read of a watched move, in the cells from `left` and `top` on and in
// those just off the board.
pub fn Rounds.expect_same(self, board: Board, left: Int, top: Int) {
  watch = board.watched() else panic("no move is watched")
  expect watch.rounds == @rounds and watch.is_settled == @due().is_empty()
  expect watch.added == @model.added and watch.drained == @model.drained
  expect watch.chips() == @model.cells.sum() and watch.chips() + watch.drained == watch.added
  @expect_cells(left, top, (x, y) => watch.chips_at(x, y), at => @model.cells[at])
  @expect_topplings(left, top, (x, y) => watch.topplings_at(x, y))
}

pub fn Rounds.expect_topplings(self, left: Int, top: Int, found: fn(Int, Int) -> i128) {
  @expect_cells(left, top, found, at => @topplings[at])
}

fn Rounds.expect_cells(
  self,
  left: Int,
  top: Int,
  found: fn(Int, Int) -> i128,
  expected: fn(Int) -> i128,
) {
  layout = @model.layout
  for y in top - 1..=layout.height {
    for x in left - 1..=layout.width {
      expect found(x, y) == if layout.has_cell(x, y) { expected(@index(x, y)) } else { 0 }
    }
  }
}
