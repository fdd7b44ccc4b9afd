// Watching a move, round by round.
//
// The move is worked out beside the board, whose cells, totals and history aren't touched until
// it's finished. So a Board only ever shows a settled pattern, and a cancel has nothing to take
// back.

part of sandpile

// The move that a board is watching, with the board's totals as they now stand. Of its chips,
// `fallen` were dropped straight down drains.
data Watching { progress: Progress, added: Int, drained: Int, fallen: Int = 0 }

spec fn Watching.is_balanced(self) -> Bool { @progress.chips + @drained == @added }

// Whether a move has just begun, and has added these chips to those of another board.
spec fn Board.has_begun(self, before: Board, chips: Int) -> Bool {
  @watching is some(move) and move.added == before.added + chips and move.progress.rounds == 0
}

// As after a plain move, the three totals are counted apart.
fn Watching.check_totals(self) {
  claim @is_balanced()

  if @progress.chips + @drained != @added { panic("an avalanche lost or made chips") }
}

// Lands drops that bring the chips added up to `added`, of which `fallen` go straight down drains.
fn Watching.land(edit self, start: Start, drops: [Drop], added: Int, fallen: Int) {
  @progress.drop_all(start, on_floor(start.layout, drops))
  (@added, @drained, @fallen) = (added, @drained + fallen, @fallen + fallen)
  @check_totals()
}

// Hands the board's field to a watched move. `stop_watching` takes it back.
inline fn Board.begin(edit self, take cover: KeptCover?) -> Progress {
  field = replace(edit @field, Field.new(0, 0))
  Progress.new(@pile.start(), field, cover)
}

// Begins to watch `drop`. The chips land, and nothing topples yet.
pub fn Board.watch_drop(edit self, x: Int, y: Int, chips: Int = 1) fails MoveProblem {
  claim if fails { identical(self, old self) } else { @has_begun(old self, chips) }
  claim if old @watching is not none {
    fails :being_watched
  } else if not @layout.has_cell(x, y) {
    fails :off_board(x, y)
  } else if chips < 0 {
    fails :negative_chips
  } else if old @added + chips > Int.max_value() {
    fails :too_many_chips
  } else if @layout.ground_at(x, y) == :wall {
    fails :on_wall(x, y)
  } else {
    succeeds
  }

  @watch_drop_all([Drop { x, y, chips }])
}

// Begins to watch `drop_all`.
pub fn Board.watch_drop_all(edit self, drops: [Drop]) fails MoveProblem {
  spec total = drops.sum(drop => drop.chips)

  claim if fails { identical(self, old self) } else { @has_begun(old self, total) }
  claim if old @watching is not none { fails :being_watched }
  claim succeeds == (old @watching is none and can_drop(drops, @layout, old @added))

  @check_unwatched()
  (added, fallen, _) = check_drops(@layout, @added, drops)
  var watching = Watching { progress: @begin(none), added: @added, drained: @drained }
  watching.land(@pile.start(), drops, added, fallen)
  @watching = Box.of(watching)
}

// Begins to watch `drop_everywhere`.
pub fn Board.watch_drop_everywhere(edit self, chips: Int) fails MoveProblem {
  spec total = chips * floor_count(old @layout)

  claim if fails { identical(self, old self) } else { @has_begun(old self, total) }
  claim if old @watching is not none {
    fails :being_watched
  } else if chips < 0 {
    fails :negative_chips
  } else if old @added + total > Int.max_value() {
    fails :too_many_chips
  } else {
    succeeds
  }

  added = @check_everywhere(chips)
  @watch_cover(:everywhere(chips), added)
}

// Begins to watch `add`. The other board is free to be played on.
pub fn Board.watch_add(edit self, other: Board) fails MoveProblem {
  claim if fails { identical(self, old self) } else { @has_begun(old self, other.chips()) }
  claim if old @watching is not none {
    fails :being_watched
  } else if other.layout != @layout {
    fails :different_layout
  } else if old @added + other.chips() > Int.max_value() {
    fails :too_many_chips
  } else {
    succeeds
  }

  added = @check_add(other)
  @twin = other.layout
  @watch_cover(other.pile.as_kept_cover(), added)
}

inline fn Board.watch_cover(edit self, take cover: KeptCover, added: Int) {
  watching = Watching { progress: @begin(cover), added, drained: @drained }
  watching.check_totals()
  @watching = Box.of(watching)
}

// Drops more chips on a cell, as part of the watched move, even if that has settled.
pub fn Board.drop_more(edit self, x: Int, y: Int, chips: Int = 1) fails MoveProblem {
  claim if fails { identical(self, old self) }
  claim if old @watching is some(before) {
    succeeds == can_drop([Drop { x, y, chips }], @layout, before.added)
      and (fails
        or (@watching is some(move)
          and move.added == before.added + chips
          and move.progress.rounds == before.progress.rounds))
  } else {
    fails :not_watched
  }

  edit watching = @watching else fail :not_watched
  drops = [Drop { x, y, chips }]
  (added, fallen, _) = check_drops(@layout, watching.added, drops)
  watching.land(@pile.start(), drops, added, fallen)
}

// Runs this many rounds of the watched move, or fewer if it settles, and measures just those. In a
// round, every floor cell topples once for each four chips that it began with, all at one moment.
pub fn Board.advance(edit self, rounds: Int = 1) -> ignorable Avalanche fails MoveProblem {
  claim if fails { identical(self, old self) }
  claim if old @watching is none {
    fails :not_watched
  } else if rounds < 0 {
    fails :negative_rounds
  } else {
    succeeds
  }

  claim if succeeds and old @watching is some(before) {
    @watching is some(move)
      and move.added == before.added
      and move.drained == before.drained + result.drained
      and move.progress.has_run(before.progress, rounds)
  }

  edit watching = @watching else fail :not_watched
  if rounds < 0 { fail :negative_rounds }
  avalanche = watching.progress.advance(@pile.start(), rounds)
  watching.drained += avalanche.drained
  watching.check_totals()
  avalanche
}

// Settles the rest of the watched move, without counting rounds. It's then one move to undo.
pub fn Board.finish(edit self) -> ignorable FinishedMove fails MoveProblem {
  claim if old @watching is some(move) {
    succeeds and @watching is none and @follows(old self, move.added - old @added, result.avalanche)
  } else {
    fails :not_watched and identical(self, old self)
  }

  watching = @stop_watching()
  drops = watching.progress.drops()
  whole = Load { cover: watching.progress.cover?.borrowed(), drops }
  var tallies = List<Frozen<Tally>>()
  avalanche = @play(watching.added, watching.fallen, (edit pile, edit field) => {
    (settled, undo, counts) = routes.finish(edit pile, edit field, whole)
    tallies = counts
    (settled, undo)
  })

  FinishedMove { avalanche, layout: @layout, tallies }
}

// Gives up the watched move, which leaves no trace.
pub fn Board.cancel(edit self) fails MoveProblem {
  claim @watching is none and if old @watching is none { fails :not_watched } else { succeeds }

  _ = @stop_watching()
}

inline fn Board.stop_watching(edit self) -> Watching fails MoveProblem {
  var watching = @watching.take() else fail :not_watched
  @field = watching.progress.end()
  watching.value
}

// A watched move as it now stands. It borrows the board, so ask for it again after each change.
pub type Watch {
  // How many rounds have toppled something.
  pub readonly rounds: Int,

  // Whether no cell has four chips.
  pub readonly is_settled: Bool,

  // The board's totals. `chips()` and `drained` add up to `added`.
  pub readonly added: Int,
  pub readonly drained: Int,
  start: Start,
  progress: read Progress,
}
  claim @progress.chips + @drained == @added

// The move that's being watched, if there is one. The board's own calls go on reading the settled
// board from before it.
pub fn Board.watched(self) -> Watch? {
  claim if @watching is some(move) {
    result is some(watch)
      and watch.added == move.added
      and watch.drained == move.drained
      and watch.rounds == move.progress.rounds
      and watch.is_settled == move.progress.is_settled()
  } else {
    result is none
  }

  watching = try @watching
  Watch {
    rounds: watching.progress.rounds,
    is_settled: watching.progress.is_settled(),
    added: watching.added,
    drained: watching.drained,
    start: @pile.start(),
    progress: watching.progress,
  }
}

// How many chips are on the board now.
pub fn Watch.chips(self) -> Int {
  claim result + @drained == @added

  @progress.chips
}

// It may be far above 3. A wall, a drain or a place off the board has none.
pub fn Watch.chips_at(self, x: Int, y: Int) -> Int {
  if @start.layout.has_cell(x, y) { @progress.chips_at(@start, x, y) } else { 0 }
}

// How often a cell has toppled in this move. It's 0 for a wall, a drain or a place off the board.
pub fn Watch.topplings_at(self, x: Int, y: Int) -> i128 {
  if @start.layout.has_cell(x, y) { @progress.topplings_at(x, y) } else { 0 }
}

// What a watched move did in all. It's yours to keep, whatever the board does next.
pub type FinishedMove {
  pub readonly avalanche: Avalanche,
  layout: Layout,
  tallies: List<Frozen<Tally>>,
}

// How often a cell toppled in the whole move. It's 0 for a wall, a drain or a place off the board.
pub fn FinishedMove.topplings_at(self, x: Int, y: Int) -> i128 {
  if @layout.has_cell(x, y) { @tallies.sum(tally => tally.at(x, y)) } else { 0 }
}
