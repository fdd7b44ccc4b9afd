// Sandpile boards. A cell that holds four or more chips topples, and gives one to each neighbor.
// Chips fall off at drains.

pub module

import ./core/avalanche
import ./core/layout
import ./core/move
import ./core/pile { Pile, Undo }
import ./core/plan

pub type Ground = plan.Ground
pub type Edge = layout.Edge
pub type Layout = layout.Layout
pub type LayoutProblem = layout.LayoutProblem
pub type Avalanche = avalanche.Avalanche
pub type Bounds = avalanche.Bounds
pub type Drop = move.Drop

// Why a move was refused. The board is left as it was.
pub type MoveProblem =
  | off_board(Int, Int)
  | on_wall(Int, Int)
  | negative_chips
  | different_layout
  | too_many_chips  // The chips that were ever added to a board have to fit in an Int.

MoveProblem is Shown {
  fn text(self) -> Text {
    match self {
      :off_board(x, y) => "({x}, {y}) is off the board"
      :on_wall(x, y) => "({x}, {y}) is a wall"
      :negative_chips => "a number of chips can't be negative"
      :different_layout => "boards can only be added if they have the same layout"
      :too_many_chips => "a board can't be given more than 2^63 - 1 chips in all"
    }
  }
}

// A board is always settled, since each move runs its avalanche to the end.
pub type Board {
  pub readonly layout: Layout,
  pile: Pile,
  pub readonly added: Int,
  pub readonly drained: Int,
  history: Deque<PastMove> = Deque(),
  undo_limit: Size? = none,
}

// What it takes to undo a move. The totals are those from before it.
type PastMove { undo: Undo, added: Int, drained: Int }

// A board with no chips.
pub fn Board.new(take layout: Layout) -> Board {
  pile = Pile.new(layout)
  Board { layout, pile, added: 0, drained: 0 }
}

// The identity: the one recurring board that leaves every recurring board unchanged when it's added
// to it. Its own chips count as added, and it has no moves to undo.
pub fn Board.identity(take layout: Layout) -> Board {
  pile = Pile.identity(layout)
  added = pile.grid.chips
  Board { layout, pile, added, drained: 0 }
}

// Whether this pattern can come back after more chips are dropped on every cell. The recurring
// boards are the ones that turn up again and again in a long game of random drops.
pub fn Board.is_recurring(self) -> Bool { @pile.is_recurring() }

// How many chips are on the board now.
pub fn Board.chips(self) -> Int { @pile.grid.chips }

// From 0 to 3. A wall, a drain or a place off the board has none.
pub fn Board.chips_at(self, x: Int, y: Int) -> Int {
  claim 0 <= result <= 3

  if @layout.has_cell(x, y) { @pile.grid.chips_at(x, y) } else { 0 }
}

// Draws a line for each row, with a digit for a floor cell's chips, o for a drain and # for a wall.
pub fn Board.drawing(self) -> Text {
  var drawing = ""
  for y in 0..@layout.height {
    for x in 0..@layout.width {
      match @layout.ground_at(x, y) {
        :floor => drawing.add_int(@chips_at(x, y))
        :drain => drawing.push('o')
        :wall => drawing.push('#')
      }
    }

    drawing.push('\n')
  }

  drawing
}

// Whether two boards have the same layout and the same chips in each cell, however they got there.
pub fn Board.has_same_pattern(self, other: Board) -> Bool {
  @layout == other.layout and @pile.grid == other.pile.grid
}

// Drops chips on one cell. Any that are dropped on a drain fall straight through.
pub fn Board.drop(edit self, x: Int, y: Int, chips: Int = 1) -> ignorable Avalanche
    fails MoveProblem {
  claim if fails { identical(self, old self) } else { @is_balanced() }

  @drop_all([Drop { x, y, chips }])
}

// Makes several drops as one move, which is faster than making them in turn.
pub fn Board.drop_all(edit self, drops: [Drop]) -> ignorable Avalanche fails MoveProblem {
  claim if fails { identical(self, old self) } else { @is_balanced() }

  var added = @added, fallen = 0, hits_drain = false
  for drop in drops {
    Drop { x, y, chips } = drop
    if not @layout.has_cell(x, y) { fail :off_board(x, y) }
    if chips < 0 { fail :negative_chips }
    added = added.checked_add(chips) else fail :too_many_chips
    match @layout.ground_at(x, y) {
      :wall => fail :on_wall(x, y)
      :drain => (fallen, hits_drain) = (fallen + chips, true)
      :floor => {}
    }
  }

  if not hits_drain { return @record(@pile.settle(:drops(drops)), added, 0) }
  landing = drops.filter(drop => @layout.ground_at(drop.x, drop.y) == :floor)
  @record(@pile.settle(:drops(landing)), added, fallen)
}

// Drops the same number of chips on every floor cell, as one move.
pub fn Board.drop_everywhere(edit self, chips: Int) -> ignorable Avalanche fails MoveProblem {
  claim if fails { identical(self, old self) } else { @is_balanced() }

  if chips < 0 { fail :negative_chips }
  added = Int.of(i128(chips) * @pile.tiling.floor_cells + @added) else fail :too_many_chips
  @record(@pile.settle(:everywhere(chips)), added, 0)
}

// Adds the chips that are on another board, cell by cell, as one move.
pub fn Board.add(edit self, other: Board) -> ignorable Avalanche fails MoveProblem {
  claim if fails { identical(self, old self) } else { @is_balanced() }

  if other.layout != @layout { fail :different_layout }
  added = @added.checked_add(other.chips()) else fail :too_many_chips
  @record(@pile.add(other.pile), added, 0)
}

// Records a move that brings the chips added up to `added`, of which `fallen` went straight down
// drains.
fn Board.record(edit self, take made: (Avalanche, Undo), added: Int, fallen: Int) -> Avalanche {
  claim @is_balanced()
  claim @added == added and @drained == old @drained + result.drained

  (settled, undo) = take made
  avalanche = Avalanche { ..settled, drained: settled.drained + fallen }
  @history.push_back(PastMove { undo, added: @added, drained: @drained })
  @forget_old_moves()
  @added = added
  @drained += avalanche.drained

  // The three are counted apart: on the cells, at the drains and from the caller's numbers.
  if @pile.grid.chips + @drained != @added { panic("an avalanche lost or made chips") }
  avalanche
}

spec fn Board.is_balanced(self) -> Bool { @pile.grid.chips + @drained == @added }

// Takes back the last move and its whole avalanche. Returns false if there's none to take back.
pub fn Board.undo(edit self) -> Bool {
  last = @history.pop_back() else return false
  @pile.restore(last.undo)
  @added = last.added
  @drained = last.drained
  true
}

// How many moves can be undone.
pub fn Board.undo_count(self) -> Size { @history.size }

// Keeps only this many moves for undo, from now on. A new board has no limit. A move is kept as the
// blocks of 32 by 32 cells that it changed, so a long simulation should set a limit.
pub fn Board.set_undo_limit(edit self, moves: Size?) {
  @undo_limit = moves
  @forget_old_moves()
}

fn Board.forget_old_moves(edit self) {
  limit = @undo_limit else return
  while @history.size > limit { @history.pop_front() }
}
