// Works out what a move does, without changing the board.

import ./avalanche { Avalanche, Bounds }
import ./field { Field, Place }
import ./fold { Fold }
import ./grid { Block, Grid, side }
import ./lanes { Color, Plane, full }
import ./layout { Layout }
import ./terrain as ground { Masks, Terrain, Tiling }
import ./turns { Tile }

pub data Drop { x: Int, y: Int, chips: Int }

// The chips that a move pours in. With those on the board, they must fit in an Int.
pub type Load =
  | drops([Drop])    // Each has to be on the floor.
  | everywhere(Int)  // This many for each floor cell.
  | board(read Grid)
  | from_drains  // A chip for each floor cell from each drain beside it.

// The bits that a move flips in one tile, which is a fold's if the move has one.
pub data Change { place: Place, flips: Block }

// All that a move changes. Flipping it makes the move, and flipping it again takes that back.
pub data Patch { changes: List<Change>, fold: Fold? }

pub simd fn Patch.flip(self, edit board: Grid) {
  for change in @changes {
    match @fold {
      some(fold) => fold.flip(edit board, change.place, change.flips)
      none => board.flip(change.place.column, change.place.row, change.flips)
    }
  }
}

pub data Outcome { avalanche: Avalanche, patch: Patch }

// The board that a move starts from.
pub data Start { layout: read Layout, tiling: read Tiling, grid: read Grid }

// Pours in a load, and topples until no cell has four chips.
pub fn Start.settle(self, edit field: Field, load: Load) -> Outcome {
  for fold in @likely_folds(load) {
    if @attempt(edit field, load, fold) is some(outcome) { return outcome }
  }

  @attempt(edit field, load, none) else panic("only a fold can fail")
}

// The same for one chip on a cell that has three, which needs no wide lanes.
pub simd fn Start.spark(self, edit field: Field, x: Size, y: Size) -> Outcome {
  var move = Move { start: self, load: :drops([]), fold: none }
  place = Place { column: x / side, row: y / side }
  _ = move.open(edit field, place)
  field.spark(place, x, y, @tiling.terrains)
  move.finish(edit field) else panic("only a fold can fail")
}

// A smaller heap, or a board of fewer tiles, settles in about the time that it takes to fold it.
const least_folded_heap = 2048
const least_folded_tiles = 4

// The folds that the load is symmetric in. Whether the board is too is found out along the way.
fn Start.likely_folds(self, load: Load) -> List<Fold> {
  match load {
    :drops([drop]) if drop.chips >= least_folded_heap => Fold.all(2 * drop.x, 2 * drop.y)
    :drops(_) => []
    _ if @grid.columns * @grid.rows < least_folded_tiles => []
    else => {
      folds = Fold.all(@layout.width - 1, @layout.height - 1)
      folds.filter(fold => fold.span_x == fold.span_y or not fold.has_diagonal)
    }
  }
}

// Settles a load, or returns none if the move reaches cells that don't have the fold's symmetry.
simd fn Start.attempt(self, edit field: Field, load: Load, fold: Fold?) -> Outcome? {
  var move = Move { start: self, load, fold }
  if fold is some(folded) {
    field.mirrors = folded.mirrors()
    move.terrains.push(ground.open_floor)
  }

  outcome = if move.pour(edit field) { move.finish(edit field) } else { none }
  field.clear()
  outcome
}

// A move that's being worked out. If it's folded, it surveys its own terrain as it goes.
data Move { start: Start, load: Load, fold: Fold?, terrains: List<Terrain> = [] }

inline fn Move.terrain_list(self) -> [Terrain] {
  if @fold is none { @start.tiling.terrains } else { @terrains }
}

// Opens a tile, or closes it if it's off the board. Returns false if it isn't symmetric.
inline fn Move.open(edit self, edit field: Field, place: Place) -> Bool {
  if @fold is some(fold) { return @open_folded(edit field, place, fold) }
  Start { grid, tiling, .. } = @start
  Place { column, row } = place
  if grid.has_block(column, row) {
    field.open(place, grid.block(column, row), tiling.terrains, tiling.position(column, row))
  } else {
    field.close(place)
  }

  true
}

simd fn Move.open_folded(edit self, edit field: Field, place: Place, fold: Fold) -> Bool {
  if not fold.has_tile(place) {
    field.close(place)
    return true
  }

  Start { layout, grid, .. } = @start
  chips = fold.read(place, (x, y) => grid.block_from(x, y)) else return false
  _ = fold.read(place, (x, y) => layout.ground_from(x, y)) else return false
  (left, top) = (place.column * side, place.row * side)
  terrain = ground.survey((dx, dy) => fold.ground_from(layout, left + dx, top + dy))
  if not ground.has_floor(terrain) {
    field.close(place)
  } else if terrain == ground.open_floor {
    field.open(place, chips, @terrains, 0)
  } else {
    @terrains.push(terrain)
    field.open(place, chips, @terrains, @terrains.size - 1)
  }

  true
}

// Pours in the load. Returns false if it, or a tile that it lands on, isn't symmetric.
inline fn Move.pour(edit self, edit field: Field) -> Bool {
  (left, top) = @fold.map(fold => fold.corner(Place { column: 0, row: 0 })) else (0, 0)
  if @load is :drops(drops) {
    for drop in drops {
      (x, y) = (drop.x - left, drop.y - top)
      place = Place { column: x / side, row: y / side }
      if field.visit_at(place) is none and not @open(edit field, place) { return false }
      field.pour(place, (x + y) % 2, lanes.uniform(lanes.only(x, y), drop.chips))
    }

    return true
  }

  for row in 0..(@start.layout.height - top).ceil_div(side) {
    for column in 0..(@start.layout.width - left).ceil_div(side) {
      if not @pour_over(edit field, Place { column, row }) { return false }
    }
  }

  true
}

// Pours one tile's share of a load that covers the board.
inline fn Move.pour_over(edit self, edit field: Field, place: Place) -> Bool {
  if @fold is some(fold) and not fold.has_tile(place) { return true }
  var added = copy grid.empty
  if @load is :board(other) {
    added = match @fold {
      some(fold) => fold.read(place, (x, y) => other.block_from(x, y)) else return false
      none => other.block(place.column, place.row)
    }
  }

  if not @open(edit field, place) { return false }
  visit = field.visit_at(place) else return true
  for color, masks in @terrain_list()[visit.terrain] {
    match @load {
      :drops(_) => {}
      :everywhere(chips) => field.pour(place, color, lanes.uniform(masks.floor, chips))
      :board(_) => field.pour(place, color, added.map(cells => lanes.split(cells)[color]))
      :from_drains => field.pour(place, color, masks.drains)
    }
  }

  true
}

// Runs the move to its end, or returns none if it reaches a tile that isn't symmetric.
simd fn Move.finish(edit self, edit field: Field) -> Outcome? {
  while field.run(@terrain_list()) is some(place) {
    if not @open(edit field, place) { return none }
  }

  var avalanche = Avalanche {}, changes = List<Change>()
  changes.reserve_exact(field.visits.size - 1)
  for slot, visit in field.visits {
    if visit.is_image { continue }
    (tile, terrain, place) = (field.tiles[slot], @terrain_list()[visit.terrain], visit.place)
    var flips = resting(tile, terrain)
    if @fold is some(fold) {
      for image in fold.images(place) {
        avalanche.include(visit, tile, terrain, lanes.split(fold.cells_of(place, image)))
      }

      (x, y) = fold.corner(place)
      flips = grid.difference(flips, @start.grid.block_from(x, y))
    } else {
      avalanche.include(visit, tile, terrain, [full, full])
      flips = grid.difference(flips, @start.grid.block(place.column, place.row))
    }

    if not grid.is_empty(flips) { changes.push(Change { place, flips }) }
  }

  if @fold is some(fold) {
    avalanche.bounds = avalanche.bounds.map(bounds => unfolded(bounds, fold))
  }

  changes.shrink_to_fit()
  field.clear()
  Outcome { avalanche, patch: Patch { changes, fold: @fold } }
}

// The chips on a tile that has settled.
inline fn resting(tile: Tile, terrain: Terrain) -> Block {
  (even, odd) = (terrain[0].floor, terrain[1].floor)
  [
    lanes.join(lanes.both(tile[0].ones, even), lanes.both(tile[1].ones, odd)),
    lanes.join(lanes.both(tile[0].twos, even), lanes.both(tile[1].twos, odd)),
  ]
}

// The bounds on the board of all the images of some bounds in a fold.
fn unfolded(bounds: Bounds, fold: Fold) -> Bounds {
  (x, y) = fold.corner(Place { column: 0, row: 0 })
  right = x + if fold.has_diagonal { bounds.bottom } else { bounds.right }
  bottom = y + bounds.bottom
  Bounds { left: fold.span_x - right, top: fold.span_y - bottom, right, bottom }
}
