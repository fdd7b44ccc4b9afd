// Sandpile boards. A cell that holds four or more chips topples, and gives one to each neighbor.
// Chips fall off at drains.

pub module

part watching

import ./core/avalanche
import ./core/field { Field }
import ./core/history { History, PastMove, Snapshot, latest }
import ./core/identity
import ./core/layout { floor_count, is_changed, with_ground, would_cut_off }
import ./core/load { KeptCover, Load }
import ./core/move { Start }
import ./core/pile { Pile, Position, Undo, agree_but_for }
import ./core/plan
import ./core/progress { Progress }
import ./core/routes
import ./core/tally { Tally }

pub type Ground = plan.Ground
pub type Edge = layout.Edge
pub type Layout = layout.Layout
pub type LayoutProblem = layout.LayoutProblem
pub type Avalanche = avalanche.Avalanche
pub type Bounds = avalanche.Bounds
pub type Drop = load.Drop

// Why a call was refused. The board, and any move that it's watching, are left as they were.
pub type MoveProblem =
  | off_board(Int, Int)
  | on_wall(Int, Int)
  | negative_chips
  | different_layout
  | too_many_chips  // The chips that were ever added to a board have to fit in an Int.
  | being_watched   // A watched move has to be finished or cancelled first.
  | not_watched     // The call is for a watched move, and there's none.
  | negative_rounds
  | would_trap(Int, Int)  // With that ground, chips at this x and y could never reach a drain.

MoveProblem is Shown {
  fn text(self) -> Text {
    match self {
      :off_board(x, y) => "({x}, {y}) is off the board"
      :on_wall(x, y) => "({x}, {y}) is a wall"
      :negative_chips => "a number of chips can't be negative"
      :different_layout => "boards can only be added if they have the same layout"
      :too_many_chips => "a board can't be given more than 2^63 - 1 chips in all"
      :being_watched => "the watched move has to be finished or cancelled first"
      :not_watched => "no move is being watched"
      :negative_rounds => "a number of rounds can't be negative"
      :would_trap(x, y) => "chips at ({x}, {y}) could no longer reach a drain"
    }
  }
}

// A board is always settled. A plain move runs its avalanche to the end, and a watched one doesn't
// show on it until it's finished.
pub type Board {
  pub readonly layout: Layout,
  pile: Pile,
  field: Field,  // Where its moves are worked out. A watched move has it until that ends.
  pub readonly added: Int,
  pub readonly drained: Int,
  history: History,

  // The layout of the last board that was added. Copies of one layout are compared at a glance, and
  // intricate ones that were drawn apart cell by cell, so this saves doing that each time.
  twin: Layout,
  watching: Box<Watching>? = none,
}
  // Chips on the board plus chips drained equal chips added. After a move, that's only known
  // because `play` checks it.
  claim @pile.grid.chips + @drained == @added
  claim @history.ends_with(@pile.position())
  claim identical(@pile.layout, @layout) and @twin == @layout
  claim every pub method except [set_ground, undo] { identical(@layout, old @layout) }

  // They balance between a watched move's rounds too, which `check_totals` makes sure of.
  claim if @watching is some(move) { move.is_balanced() }

  // Only finishing lets a watched move change the cells, the totals or the moves to undo. So a
  // cancelled one leaves no trace, whatever was called while it was watched.
  claim every pub method except [finish] {
    if old @watching is not none or @watching is not none {
      identical(@now(), (old self).now()) and identical(@history, old @history)
    }
  }

spec fn Board.now(self) -> Snapshot {
  Snapshot { position: @pile.position(), added: @added, drained: @drained }
}

// Whether this is another board after a move that added these chips, and set off this avalanche.
spec fn Board.follows(self, before: Board, chips: Int, avalanche: Avalanche) -> Bool {
  @added == before.added + chips
    and @drained == before.drained + avalanche.drained
    and @history.follows(before.history, before.now())
}

// A board with no chips.
pub fn Board.new(take layout: Layout) -> Board {
  claim identical(result.layout, layout)
  claim result.chips() == 0
    and result.added == 0
    and result.drained == 0
    and result.undo_count() == 0
  claim every x: Int {
    every y: Int { result.chips_at(x, y) == 0 }
  }

  pile = Pile.new(layout)
  field = pile.new_field()
  Board { twin: layout, layout, pile, field, added: 0, drained: 0, history: History.new() }
}

// The identity: the one recurring board that leaves every recurring board unchanged when it's added
// to it. Its own chips count as added, and it has no moves to undo.
pub fn Board.identity(take layout: Layout) -> Board {
  claim identical(result.layout, layout)
  claim result.added == result.chips() and result.drained == 0 and result.undo_count() == 0

  pile = identity.find(layout)
  added = pile.grid.chips
  field = pile.new_field()
  Board { twin: layout, layout, pile, field, added, drained: 0, history: History.new() }
}

// Whether this pattern can come back after more chips are dropped on every cell. The recurring
// boards are the ones that turn up again and again in a long game of random drops.
pub fn Board.is_recurring(self) -> Bool { identity.is_recurring(@pile) }

// How many chips are on the board now.
pub fn Board.chips(self) -> Int {
  claim result >= 0 and result == @pile.grid.chips and result + @drained == @added

  @pile.grid.chips
}

// From 0 to 3. A wall, a drain or a place off the board has none.
pub fn Board.chips_at(self, x: Int, y: Int) -> Int {
  claim 0 <= result <= 3
  claim result == if @layout.has_cell(x, y) { @pile.grid.cell(x, y) } else { 0 }

  if @layout.has_cell(x, y) { @pile.grid.chips_at(x, y) } else { 0 }
}

// Draws a line for each row, with a digit for a floor cell's chips, o for a drain and # for a wall.
pub fn Board.drawing(self) -> Text {
  var drawing = ""
  for y in 0..@layout.height {
    for x in 0..@layout.width {
      match @layout.ground_at(x, y) {
        :floor => drawing.add_int(@chips_at(x, y))
        :drain => drawing.push('o')
        :wall => drawing.push('#')
      }
    }

    drawing.push('\n')
  }

  drawing
}

// Whether two boards have the same layout and the same chips in each cell, however they got there.
pub fn Board.has_same_pattern(self, other: Board) -> Bool {
  @layout == other.layout and @pile.grid == other.pile.grid
}

// Drops chips on one cell. Any that are dropped on a drain fall straight through.
pub fn Board.drop(edit self, x: Int, y: Int, chips: Int = 1) -> ignorable Avalanche
    fails MoveProblem {
  claim if fails { identical(self, old self) } else { @follows(old self, chips, result) }
  claim if old @watching is not none {
    fails :being_watched
  } else if not @layout.has_cell(x, y) {
    fails :off_board(x, y)
  } else if chips < 0 {
    fails :negative_chips
  } else if old @added + chips > Int.max_value() {
    fails :too_many_chips
  } else if @layout.ground_at(x, y) == :wall {
    fails :on_wall(x, y)
  } else {
    succeeds
  }

  @drop_all([Drop { x, y, chips }])
}

// Makes several drops as one move. Heaps whose piles merge settle faster this way than in turn.
pub fn Board.drop_all(edit self, drops: [Drop]) -> ignorable Avalanche fails MoveProblem {
  spec total = drops.sum(drop => drop.chips)

  claim if fails { identical(self, old self) } else { @follows(old self, total, result) }
  claim if old @watching is not none { fails :being_watched }
  claim succeeds == (old @watching is none and can_drop(drops, @layout, old @added))

  @check_unwatched()
  (added, fallen, hits_drain) = check_drops(@layout, @added, drops)
  if not hits_drain {
    return @play(added, 0, (edit pile, edit field) => routes.drop_all(edit pile, edit field, drops))
  }

  landing = on_floor(@layout, drops)
  @play(added, fallen, (edit pile, edit field) => routes.drop_all(edit pile, edit field, landing))
}

inline fn Board.check_unwatched(self) fails MoveProblem {
  if @watching is not none { fail :being_watched }
}

// Returns what the chips added come to with these drops, how many of them go straight down drains,
// and whether any drop is on a drain.
inline fn check_drops(layout: Layout, so_far: Int, drops: [Drop]) -> (Int, Int, Bool)
    fails MoveProblem {
  var added = so_far, fallen = 0, hits_drain = false
  for drop in drops {
    Drop { x, y, chips } = drop
    if not layout.has_cell(x, y) { fail :off_board(x, y) }
    if chips < 0 { fail :negative_chips }
    added = added.checked_add(chips) else fail :too_many_chips
    match layout.ground_at(x, y) {
      :wall => fail :on_wall(x, y)
      :drain => (fallen, hits_drain) = (fallen + chips, true)
      :floor => {}
    }
  }

  (added, fallen, hits_drain)
}

fn on_floor(layout: Layout, drops: [Drop]) -> List<Drop> {
  drops.filter(drop => layout.ground_at(drop.x, drop.y) == :floor)
}

spec fn can_drop(drops: [Drop], layout: Layout, added: Int) -> Bool {
  added + drops.sum(drop => drop.chips) <= Int.max_value()
    and every drop in drops { can_land(drop, layout) }
}

spec fn can_land(drop: Drop, layout: Layout) -> Bool {
  layout.has_cell(drop.x, drop.y) and layout.ground_at(drop.x, drop.y) != :wall and drop.chips >= 0
}

// Drops the same number of chips on every floor cell, as one move.
pub fn Board.drop_everywhere(edit self, chips: Int) -> ignorable Avalanche fails MoveProblem {
  spec total = chips * floor_count(old @layout)

  claim if fails { identical(self, old self) } else { @follows(old self, total, result) }
  claim if old @watching is not none {
    fails :being_watched
  } else if chips < 0 {
    fails :negative_chips
  } else if old @added + total > Int.max_value() {
    fails :too_many_chips
  } else {
    succeeds
  }

  added = @check_everywhere(chips)
  @play(added, 0, (edit pile, edit field) => routes.pour(edit pile, edit field, :everywhere(chips)))
}

// Returns what the chips added come to with this many more on each floor cell.
fn Board.check_everywhere(self, chips: Int) -> Int fails MoveProblem {
  @check_unwatched()
  if chips < 0 { fail :negative_chips }
  Int.of(i128(chips) * @pile.tiling.floor_cells + @added) else fail :too_many_chips
}

// Adds the chips that are on another board, cell by cell, as one move.
pub fn Board.add(edit self, other: Board) -> ignorable Avalanche fails MoveProblem {
  claim if fails { identical(self, old self) } else { @follows(old self, other.chips(), result) }
  claim if old @watching is not none {
    fails :being_watched
  } else if other.layout != @layout {
    fails :different_layout
  } else if old @added + other.chips() > Int.max_value() {
    fails :too_many_chips
  } else {
    succeeds
  }

  added = @check_add(other)
  @twin = other.layout
  @play(
    added,
    0,
    (edit pile, edit field) => routes.pour(edit pile, edit field, other.pile.as_cover()),
  )
}

// Returns what the chips added come to with those of another board.
fn Board.check_add(self, other: Board) -> Int fails MoveProblem {
  @check_unwatched()
  if other.layout != @twin { fail :different_layout }
  @added.checked_add(other.chips()) else fail :too_many_chips
}

// Makes one cell floor, a drain or a wall, as one move. If that's a change, any chips that it held
// count as drained, and it takes as long as making the layout and the board anew.
pub fn Board.set_ground(edit self, x: Int, y: Int, ground: Ground) -> ignorable Avalanche
    fails MoveProblem {
  claim if fails { identical(self, old self) } else { @follows(old self, 0, result) }
  claim if old @watching is not none {
    fails :being_watched
  } else if not (old @layout).has_cell(x, y) {
    fails :off_board(x, y)
  } else {
    succeeds or (fails :would_trap(a, b) and would_cut_off(old @layout, x, y, ground, a, b))
  }

  // Only that cell changes, and any chips that it loses are the ones that drained.
  claim if succeeds {
    had = (old self).chips_at(x, y)
    left = if (old @layout).ground_at(x, y) == ground { had } else { 0 }
    is_changed(@layout, old @layout, x, y, ground)
      and agree_but_for(@pile.grid, old @pile.grid, x, y)
      and @chips_at(x, y) == left
      and result == Avalanche { drained: had - left }
  }

  @check_unwatched()
  if not @layout.has_cell(x, y) { fail :off_board(x, y) }
  if @layout.ground_at(x, y) == ground {
    return @play(@added, 0, (edit _, edit _) => (Avalanche {}, Undo.nothing()))
  }

  changed = with_ground(@layout, x, y, ground) catch problem {
    :no_way_out(a, b) = problem else panic("a board's own size is good")
    fail :would_trap(a, b)
  }

  @play(@added, 0, (edit pile, edit _) => pile.change_ground(changed, x, y))
}

// Makes a move that brings the chips added up to `added`, of which `fallen` go straight down
// drains.
inline fn Board.play(
  edit self,
  added: Int,
  fallen: Int,
  make: fn(edit Pile, edit Field) -> (Avalanche, Undo),
) -> Avalanche {
  before: ProofOnly<Position> = proof_only(@pile.position())
  (settled, undo) = make(edit @pile, edit @field)
  if undo is :ground(_) { (@layout, @twin) = (@pile.layout, @pile.layout) }
  avalanche = Avalanche { ..settled, drained: settled.drained + fallen }
  @history.push(PastMove {
    undo,
    added: @added,
    drained: @drained,
    before,
    after: proof_only(@pile.position()),
  })

  @added = added
  @drained += avalanche.drained

  // The three are counted apart: on the cells, at the drains and from the caller's numbers.
  if @pile.grid.chips + @drained != @added { panic("an avalanche lost or made chips") }
  avalanche
}

// Takes back the last move, with its whole avalanche or its change of ground. Returns false if
// there's none to take back.
pub fn Board.undo(edit self) -> Bool fails MoveProblem {
  claim if old @watching is none { succeeds } else { fails :being_watched }

  // The ground, each cell and both totals are as they were before that move.
  claim if succeeds { result == ((old self).undo_count() > 0) }
  claim if succeeds and result {
    identical((old @history).past(), @history.past() + [@now()])
  } else {
    identical(self, old self)
  }

  @check_unwatched()
  last = @history.pop() else return false
  @pile.restore(last.undo, last.before)
  if last.undo is :ground(_) { (@layout, @twin) = (@pile.layout, @pile.layout) }
  @added = last.added
  @drained = last.drained
  true
}

// How many moves can be undone.
pub fn Board.undo_count(self) -> Size {
  claim result == @history.past().size

  @history.size()
}

// Keeps only this many moves for undo, from now on. A new board has no limit. A move is kept as the
// blocks of 32 by 32 cells that it changed, so a long simulation should set a limit.
pub fn Board.set_undo_limit(edit self, moves: Size?) fails MoveProblem {
  claim if old @watching is none { succeeds } else { fails :being_watched }
  claim identical(@now(), (old self).now())
  claim if succeeds {
    @history.limit == moves and identical(@history.past(), latest((old @history).past(), moves))
  } else {
    identical(self, old self)
  }

  // A lower limit would forget moves that a cancel has to leave.
  @check_unwatched()
  @history.set_limit(moves)
}
