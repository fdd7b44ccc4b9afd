// Holds a board's chips, and makes and takes back the moves on them.

import ./avalanche { Avalanche, Bounds }
import ./blocks { Blocks }
import ./clusters
import ./field { Field, Place }
import ./grid { Bit, Grid, side }
import ./layout { Layout, floor_count }
import ./load { Addend, Drop, KeptCover, Load }
import ./move { Detail, Outcome, Patch, Start, all_flip }
import ./occupied { Occupied }
import ./parts { Parts }
import ./progress { Progress }
import ./shortcuts
import ./strays
import ./tally { Remembered, Tally }
import ./terrain { Tiling }

// What it takes to undo a move.
pub type Undo =
  | one_chip(Size, Size)  // It landed at this x and y, and nothing toppled.
  | flips(List<Patch>)    // There's a patch for each part of the move.
  | ground(Box<OldGround>)

// The ground from before a cell's was changed, and the chips that the cell had.
pub type OldGround { layout: Layout, tiling: Frozen<Tiling>, x: Size, y: Size, chips: Int }
  claim @tiling.is_of(@layout) and @tiling.floor_cells == floor_count(@layout)

// For a move that changed no cell.
pub fn Undo.nothing() -> Undo { :flips([]) }

// A pile's ground and chips at one time.
pub spec data Position { layout: Layout, grid: Grid }

// Whether two grids have the same chips, except perhaps in one cell.
pub spec fn agree_but_for(a: Grid, b: Grid, x: Int, y: Int) -> Bool {
  a.has_size_of(b) and every bit: Bit { (bit.x == x and bit.y == y) or a.has(bit) == b.has(bit) }
}

// Whether this is what it takes to get from one position back to another.
pub spec fn Undo.leads_back(self, after: Position, before: Position) -> Bool {
  after.grid.has_size_of(before.grid) and match self {
    :one_chip(x, y) => identical(after.layout, before.layout)
      and after.grid.cell(x, y) == before.grid.cell(x, y) + 1
      and agree_but_for(after.grid, before.grid, x, y)
    :flips(patches) => identical(after.layout, before.layout) and every bit: Bit {
      after.grid.has(bit) == (before.grid.has(bit) != all_flip(patches, bit))
    }
    :ground(past) => identical(past.layout, before.layout)
      and after.layout.width == before.layout.width
      and after.layout.height == before.layout.height
      and past.chips == before.grid.cell(past.x, past.y)
      and agree_but_for(after.grid, before.grid, past.x, past.y)
  }
}

pub type Pile {
  pub readonly layout: Layout,
  pub readonly tiling: Frozen<Tiling>,
  pub readonly grid: Grid,
  occupied: Occupied,
  field: Field,

  // It's only here if this was made as the identity, and hasn't changed since.
  as_identity: Remembered? = none,
}
  claim @tiling.is_of(@layout) and @tiling.floor_cells == floor_count(@layout)
  claim @grid.columns == @layout.width.ceil_div(side)
    and @grid.rows == @layout.height.ceil_div(side)

  // A pile whose chips or ground have changed never passes for the identity.
  claim every pub method {
    @as_identity is none
      or (identical(@as_identity, old @as_identity)
        and identical(@position(), (old self).position()))
  }

pub spec fn Pile.position(self) -> Position { Position { layout: @layout, grid: @grid } }

pub fn Pile.new(take layout: Layout) -> Pile {
  claim identical(result.layout, layout)
  claim result.grid.chips == 0 and every bit: Bit { not result.grid.has(bit) }

  grid = Grid.new(layout.width, layout.height)
  field = Field.new(grid.columns, grid.rows)
  tiling = Frozen.of(Tiling.new(layout))
  occupied = Occupied.new(grid.columns, grid.rows)
  Pile { layout, tiling, grid, occupied, field }
}

// The one recurring pile that leaves every recurring pile unchanged when it's added to it.
pub fn Pile.identity(layout: Layout) -> Pile {
  claim identical(result.layout, layout)

  var pile = Pile.new(layout)
  start = Start { layout: pile.layout, tiling: pile.tiling.value, grid: pile.grid }
  if shortcuts.find_identity(start, edit pile.field) is some(outcome) {
    outcome.patch.apply(edit pile.grid, edit pile.occupied)

    // Adding it to a recurring pile changes nothing, so that has to drain just what it adds.
    if outcome.avalanche.drained != pile.grid.chips { panic("the identity lost or made chips") }
    tally = outcome.tally else panic("it was asked for")
    pile.as_identity = Remembered { avalanche: outcome.avalanche, tally }
    return pile
  }

  pile.settle_twice_to_identity()
  pile
}

// The plain way to the identity, from an empty pile. Taking the settled form of 6 chips on every
// cell away from those 6 leaves a pile that adds nothing. It has at least 3 chips on each cell, so
// what it settles to is recurring.
fn Pile.settle_twice_to_identity(edit self) {
  claim identical(@layout, old @layout)

  @rain_for_identity(6)
  for row in 0..@grid.rows {
    for column in 0..@grid.columns {
      floor = @layout.ground_from(column * side, row * side)[0]
      @grid.flip(column, row, [floor, floor])  // That leaves 3 less what was there.
      @occupied.update(@grid, Place { column, row })
    }
  }

  @rain_for_identity(3)
}

// Settles some chips on every cell, and checks the totals, as a Board does after each move.
fn Pile.rain_for_identity(edit self, chips: Int) {
  claim identical(@layout, old @layout)

  total = @grid.chips + chips * @tiling.floor_cells
  (avalanche, _) = @settle(Load { cover: :everywhere(chips) })
  if @grid.chips + avalanche.drained != total { panic("the identity lost or made chips") }
}

pub inline fn Pile.start(self) -> Start {
  Start { layout: @layout, tiling: @tiling.value, grid: @grid }
}

// This is Dhar's burning test: if each drain gives a chip back to each cell beside it, every cell
// of a recurring pile topples once.
pub fn Pile.is_recurring(self) -> Bool {
  var field = Field.new(@grid.columns, @grid.rows)
  shortcuts.settle(@start(), edit field, Load { cover: :from_drains }).avalanche.area
    == @tiling.floor_cells
}

// Pours in a load, and topples until no cell has four chips.
pub fn Pile.settle(edit self, load: Load) -> (Avalanche, Undo) {
  claim identical(@layout, old @layout) and result.1.leads_back(@position(), (old self).position())

  // A chip that topples nothing lands on its cell, and is counted.
  claim if load.cover is none
      and load.drops is [drop]
      and drop.chips == 1
      and (old @grid).has_cell(drop.x, drop.y)
      and (old @grid).cell(drop.x, drop.y) < 3 {
    result.1 is :one_chip(x, y)
      and x == drop.x
      and y == drop.y
      and result.0 == Avalanche {}
      and @grid.chips == old @grid.chips + 1
  }

  @as_identity = none
  start = Start { layout: @layout, tiling: @tiling.value, grid: @grid }
  if load.cover is none and load.drops is [drop] and drop.chips == 1 {
    chips = @grid.chips_at(drop.x, drop.y)
    if chips == 3 {
      return @apply(start.spark(edit @field, drop.x, drop.y, :measures_only))
    }

    @grid.set(drop.x, drop.y, chips + 1)
    if chips == 0 { @occupied.add(Place.of(drop.x, drop.y)) }
    return (Avalanche {}, :one_chip(drop.x, drop.y))
  }

  if load.cover is none and not clusters.are_left_together(load.drops) {
    var parts = Parts {}
    @drop_in_parts(edit parts, load.drops, :measures_only)
    return (parts.avalanche(), :flips(parts.patches))
  }

  @apply(shortcuts.settle(start, edit @field, load))
}

// Settles each cluster of drops as a part of a move.
fn Pile.drop_in_parts(edit self, edit parts: Parts, drops: [Drop], detail: Detail) {
  claim identical(@layout, old @layout) and parts.keep_up(@grid, old parts, old @grid)

  all = clusters.split(
    Start { layout: @layout, tiling: @tiling.value, grid: @grid },
    edit @field,
    drops,
  )
  for cluster in all {
    start = Start { layout: @layout, tiling: @tiling.value, grid: @grid }
    area = shortcuts.area_to_guess(start, edit @field, Load { drops: cluster })
    if cluster is [heap]
        and area is some(reach)
        and strays.around(start, heap, reach) is some(found) {
      parts.make(edit @grid, edit @occupied, found.lifting)
      @drop_part(edit parts, cluster, area, :with_tally)
      @drop_part(edit parts, found.drops, none, :with_tally)
    } else {
      @drop_part(edit parts, cluster, area, if all.size > 1 { :with_tally } else { detail })
    }
  }
}

// It guesses in `area`, if there is one.
fn Pile.drop_part(edit self, edit parts: Parts, drops: [Drop], area: Bounds?, detail: Detail) {
  claim identical(@layout, old @layout) and parts.keep_up(@grid, old parts, old @grid)

  start = Start { layout: @layout, tiling: @tiling.value, grid: @grid }
  outcome = if drops is [drop] and drop.chips == 1 and @grid.chips_at(drop.x, drop.y) == 3 {
    start.spark(edit @field, drop.x, drop.y, detail)
  } else {
    shortcuts.settle_with(start, edit @field, Load { drops }, area, detail)
  }

  parts.make(edit @grid, edit @occupied, outcome)
}

// Pours in the chips of another pile with the same layout.
pub fn Pile.add(edit self, other: Pile) -> (Avalanche, Undo) {
  claim identical(@layout, old @layout) and result.1.leads_back(@position(), (old self).position())

  if other.as_identity is some(known) and @can_skip(known.avalanche) {
    return (known.avalanche, Undo.nothing())
  }

  addend = Addend {
    cells: :chips(other.grid),
    chips: other.grid.chips,
    places: other.occupied.places,
  }

  @settle(Load { cover: :board(addend) })
}

// Its chips, for a watched move that adds them to another pile.
pub fn Pile.as_cover(self) -> KeptCover { :board(Blocks.of(@grid, @occupied.places), @as_identity) }

// The burning test looks at every tile, and each look takes about as long as this many topplings.
const topplings_per_look = 1000

// Whether adding the identity sets off the avalanche that it remembers, if that's worth finding
// out.
fn Pile.can_skip(self, avalanche: Avalanche) -> Bool {
  // It drains its own chips. A pile with under half as many seldom recurs, and may topple little.
  @grid.chips >= avalanche.drained / 2
    and avalanche.topplings >= @grid.columns * @grid.rows * topplings_per_look
    and @is_recurring()
}

fn Pile.apply(edit self, take outcome: Outcome) -> (Avalanche, Undo) {
  claim identical(@layout, old @layout) and result.1.leads_back(@position(), (old self).position())

  outcome.patch.apply(edit @grid, edit @occupied)
  (outcome.avalanche, :flips([outcome.patch]))
}

// Moves onto a layout that has other ground at x and y, and only there. That cell's chips drain.
pub fn Pile.change_ground(edit self, take layout: Layout, x: Size, y: Size) -> (Avalanche, Undo) {
  proved require layout.width == @layout.width and layout.height == @layout.height
  claim identical(@layout, layout) and result.1.leads_back(@position(), (old self).position())
  claim @grid.cell(x, y) == 0 and agree_but_for(@grid, old @grid, x, y)
  claim result.0 == Avalanche { drained: (old @grid).cell(x, y) }

  chips = @grid.chips_at(x, y)
  before = OldGround { layout: @layout, tiling: @tiling, x, y, chips }
  @as_identity = none
  @tiling = Frozen.of(Tiling.new(layout))
  @layout = layout
  @set_chips(x, y, 0)
  (Avalanche { drained: chips }, :ground(Box.of(before)))
}

fn Pile.set_chips(edit self, x: Size, y: Size, chips: Int) {
  @grid.set(x, y, chips)
  @occupied.update(@grid, Place.of(x, y))
}

// Begins a watched move. That has the pile's field, so no other can be made until it has ended.
pub fn Pile.begin(edit self, take cover: KeptCover?) -> Progress {
  field = replace(edit @field, Field.new(0, 0))
  Progress.new(@start(), field, cover)
}

pub fn Pile.cancel(edit self, edit progress: Progress) { @field = progress.end() }

// Makes the whole of a watched move, from its start. Toppling order doesn't matter, and the
// shortcuts that this allows save far more than the rounds so far could.
pub fn Pile.finish(edit self, edit progress: Progress) -> (Avalanche, Undo, List<Frozen<Tally>>) {
  claim identical(@layout, old @layout) and result.1.leads_back(@position(), (old self).position())

  @field = progress.end()
  var parts = Parts {}, drops = progress.drops()
  if progress.cover is some(cover) { @cover_part(edit parts, cover, edit drops) }
  if not drops.is_empty() {
    @as_identity = none
    @drop_in_parts(edit parts, drops, :with_tally)
  }

  (parts.avalanche(), :flips(parts.patches), parts.tallies)
}

// Settles a watched move's cover as the plain move would, or else along with the drops that joined
// it. It then takes those from the list.
fn Pile.cover_part(edit self, edit parts: Parts, cover: KeptCover, edit drops: List<Drop>) {
  claim identical(@layout, old @layout) and parts.keep_up(@grid, old parts, old @grid)

  if cover is :board(_, some(known)) and @can_skip(known.avalanche) {
    parts.add(known.avalanche, known.tally)
    return
  }

  start = Start { layout: @layout, tiling: @tiling.value, grid: @grid }
  joined = Load { cover: cover.borrowed(), drops }
  area = shortcuts.area_to_guess_together(start, edit @field, joined)
  outcome = if area is none {
    shortcuts.settle(start, edit @field, Load { cover: joined.cover }, :with_tally)
  } else {
    shortcuts.settle_with(start, edit @field, joined, area, :with_tally)
  }

  if area is not none { drops.clear() }
  @as_identity = none
  parts.make(edit @grid, edit @occupied, outcome)
}

// Takes back the latest move that hasn't been taken back yet.
pub fn Pile.restore(edit self, undo: Undo, before: ProofOnly<Position>) {
  proved require undo.leads_back(@position(), before)
  claim identical(@position(), before)

  @as_identity = none
  match undo {
    :one_chip(x, y) => {
      chips = @grid.chips_at(x, y) - 1
      @grid.set(x, y, chips)
      if chips == 0 { @occupied.update(@grid, Place.of(x, y)) }
    }
    :flips(patches) => for patch in patches { patch.apply(edit @grid, edit @occupied) }
    :ground(past) => {
      (@layout, @tiling) = (past.layout, past.tiling)
      @set_chips(past.x, past.y, past.chips)
    }
  }

  proof grid.cells_decide(@grid, before.grid)
}
