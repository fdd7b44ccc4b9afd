// Holds a board's chips, and takes back the moves on them. routes.stet makes those moves.

import ./avalanche { Avalanche }
import ./blocks { Blocks }
import ./field { Field, Place }
import ./grid { Bit, Grid, side }
import ./layout { Layout, floor_count }
import ./load { Addend, Cover, KeptCover }
import ./move { Start }
import ./occupied { Occupied }
import ./patch { Patch }
import ./tally { Remembered }
import ./terrain { Tiling }

// What it takes to undo a move.
pub type Undo =
  | one_chip(Size, Size)  // It landed at this x and y, and nothing toppled.
  | flips(Patch)
  | ground(Box<OldGround>)

// The ground from before a cell's was changed, and the chips that the cell had.
pub type OldGround { layout: Layout, tiling: Frozen<Tiling>, x: Size, y: Size, chips: Int }
  claim @tiling.is_of(@layout) and @tiling.floor_cells == floor_count(@layout)

// For a move that changed no cell.
pub fn Undo.nothing() -> Undo { :flips(Patch {}) }

// A pile's ground and chips at one time.
pub spec data Position { layout: Layout, grid: Grid }

// Whether two grids have the same chips, except perhaps in one cell.
pub spec fn agree_but_for(a: Grid, b: Grid, x: Int, y: Int) -> Bool {
  a.has_size_of(b) and every bit: Bit { (bit.x == x and bit.y == y) or a.has(bit) == b.has(bit) }
}

// Whether this is what it takes to get from one position back to another.
pub spec fn Undo.leads_back(self, after: Position, before: Position) -> Bool {
  after.grid.has_size_of(before.grid) and match self {
    :one_chip(x, y) => identical(after.layout, before.layout)
      and after.grid.cell(x, y) == before.grid.cell(x, y) + 1
      and agree_but_for(after.grid, before.grid, x, y)
    :flips(patch) => identical(after.layout, before.layout) and every bit: Bit {
      after.grid.has(bit) == (before.grid.has(bit) != patch.flips(bit))
    }
    :ground(past) => identical(past.layout, before.layout)
      and after.layout.width == before.layout.width
      and after.layout.height == before.layout.height
      and past.chips == before.grid.cell(past.x, past.y)
      and agree_but_for(after.grid, before.grid, past.x, past.y)
  }
}

pub type Pile {
  pub readonly layout: Layout,
  pub readonly tiling: Frozen<Tiling>,
  pub readonly grid: Grid,
  occupied: Occupied,

  // It's only here if this was made as the identity, and hasn't changed since.
  as_identity: Remembered? = none,
}
  claim @tiling.is_of(@layout) and @tiling.floor_cells == floor_count(@layout)
  claim @grid.columns == @layout.width.ceil_div(side)
    and @grid.rows == @layout.height.ceil_div(side)

  // A pile whose chips or ground have changed never passes for the identity.
  claim every pub method {
    @as_identity is none
      or (identical(@as_identity, old @as_identity)
        and identical(@position(), (old self).position()))
  }

pub spec fn Pile.position(self) -> Position { Position { layout: @layout, grid: @grid } }

pub fn Pile.new(take layout: Layout) -> Pile {
  claim identical(result.layout, layout)
  claim result.grid.chips == 0 and every bit: Bit { not result.grid.has(bit) }

  grid = Grid.new(layout.width, layout.height)
  tiling = Frozen.of(Tiling.new(layout))
  occupied = Occupied.new(grid.columns, grid.rows)
  Pile { layout, tiling, grid, occupied }
}

// A pile that has just been made as the identity, with what adding it sets off.
pub fn Pile.remembering(take identity: Pile, take known: Remembered) -> Pile {
  claim identical(result.position(), identity.position())

  Pile { ..identity, as_identity: known }
}

pub inline fn Pile.start(self) -> Start {
  Start { layout: @layout, tiling: @tiling.value, grid: @grid }
}

// Room to work out moves on it. That's kept outside the pile, since a `Start` borrows all of the
// pile, which would then be copied whenever the field was edited.
pub fn Pile.new_field(self) -> Field { Field.new(@grid.columns, @grid.rows) }

// Its chips, for a move that adds them to another pile.
pub inline fn Pile.as_cover(self) -> Cover {
  :board(Addend {
    cells: :chips(@grid),
    chips: @grid.chips,
    places: @occupied.places,
    as_identity: @as_identity,
  })
}

pub fn Pile.as_kept_cover(self) -> KeptCover {
  :board(Blocks.of(@grid, @occupied.places), @as_identity)
}

// Adds a chip to a cell that has fewer than three.
pub inline fn Pile.add_chip(edit self, x: Size, y: Size) -> Undo {
  chips = @grid.chips_at(x, y)
  @as_identity = none
  @grid.set(x, y, chips + 1)
  if chips == 0 { @occupied.add(Place.of(x, y)) }
  :one_chip(x, y)
}

// Makes a move or a part of one, or takes that back.
pub inline fn Pile.flip(edit self, patch: Patch) {
  claim identical(@layout, old @layout) and @grid.has_size_of(old @grid)
  claim every bit: Bit { @grid.has(bit) == ((old @grid).has(bit) != patch.flips(bit)) }

  @as_identity = none
  patch.apply(edit @grid, edit @occupied)
}

// Leaves each floor cell with 3 chips less those that it had.
pub fn Pile.invert(edit self) {
  claim identical(@layout, old @layout)

  @as_identity = none
  for row in 0..@grid.rows {
    for column in 0..@grid.columns {
      floor = @layout.ground_from(column * side, row * side)[0]
      @grid.flip(column, row, [floor, floor])
      @occupied.update(@grid, Place { column, row })
    }
  }
}

// Moves onto a layout that has other ground at x and y, and only there. That cell's chips drain.
pub fn Pile.change_ground(edit self, take layout: Layout, x: Size, y: Size) -> (Avalanche, Undo) {
  proved require layout.width == @layout.width and layout.height == @layout.height
  claim identical(@layout, layout) and result.1.leads_back(@position(), (old self).position())
  claim @grid.cell(x, y) == 0 and agree_but_for(@grid, old @grid, x, y)
  claim result.0 == Avalanche { drained: (old @grid).cell(x, y) }

  chips = @grid.chips_at(x, y)
  before = OldGround { layout: @layout, tiling: @tiling, x, y, chips }
  @as_identity = none
  @tiling = Frozen.of(Tiling.new(layout))
  @layout = layout
  @set_chips(x, y, 0)
  (Avalanche { drained: chips }, :ground(Box.of(before)))
}

fn Pile.set_chips(edit self, x: Size, y: Size, chips: Int) {
  @grid.set(x, y, chips)
  @occupied.update(@grid, Place.of(x, y))
}

// Takes back the latest move that hasn't been taken back yet.
pub fn Pile.restore(edit self, undo: Undo, before: ProofOnly<Position>) {
  proved require undo.leads_back(@position(), before)
  claim identical(@position(), before)

  @as_identity = none
  match undo {
    :one_chip(x, y) => {
      chips = @grid.chips_at(x, y) - 1
      @grid.set(x, y, chips)
      if chips == 0 { @occupied.update(@grid, Place.of(x, y)) }
    }
    :flips(patch) => @flip(patch)
    :ground(past) => {
      (@layout, @tiling) = (past.layout, past.tiling)
      @set_chips(past.x, past.y, past.chips)
    }
  }

  proof grid.cells_decide(@grid, before.grid)
}
