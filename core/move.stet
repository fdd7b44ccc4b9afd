// Works out what a move does, without changing the board.

import ./avalanche { Avalanche, Bounds }
import ./field { Field, Place, Visit }
import ./fold { Fold, Layer }
import ./grid { Block, Grid, side }
import ./guess { Guess }
import ./lanes { Color, Plane, full }
import ./layout { Layout }
import ./load { Cover, Drop, Load }
import ./mirror { Mirrors }
import ./patch { Change, Patch, corners }
import ./sketch { Count, Sketch }
import ./tally { Tally }
import ./terrain as ground { Masks, Terrain, Tiling }
import ./turns { Half, Tall, Tile }

pub data Outcome { avalanche: Avalanche, patch: Patch, tally: Frozen<Tally>? }

// What an outcome tells of the topplings. A tally takes time and memory for each tile.
pub type Detail = measures_only | with_tally

// The board that a move starts from. There are no chips beyond its grid.
pub data Start { layout: read Layout, tiling: read Tiling, grid: read Grid }

pub inline fn Start.block(self, column: Int, row: Int) -> Block {
  if @grid.has_block(column, row) { @grid.block(column, row) } else { grid.empty }
}

// Opens a tile of a move that isn't folded, or closes it if it's off the board.
pub inline fn Start.open(self, edit field: Field, place: Place) {
  Place { column, row } = place
  if @layout.has_cell(column * side, row * side) {
    field.open(place, @block(column, row), @tiling.terrains, @tiling.position(column, row))
  } else {
    field.close(place)
  }
}

// Pours in a load with no fold, and topples nothing.
pub fn Start.pour(self, edit field: Field, load: Load) {
  var move = Move { start: self, load, fold: none }
  if not move.pour(edit field) { panic("only a fold can be refused") }
}

// Settles one chip that's dropped on a cell that has three, which needs no wide lanes.
pub simd fn Start.spark(self, edit field: Field, x: Size, y: Size, detail: Detail) -> Outcome {
  var move = Move { start: self, load: Load {}, fold: none }
  place = Place.of(x, y)
  _ = move.open(edit field, place)
  field.spark(place, x, y)
  _ = move.run(edit field)
  outcome = move.outcome(field, none, detail)
  field.clear()
  outcome
}

// Settles a load. Returns none if the move reaches cells that don't have the fold's symmetry, or if
// its numbers are too large for a guess.
pub fn Start.attempt(
  self,
  edit field: Field,
  load: Load,
  fold: Fold?,
  area: Bounds?,
  detail: Detail,
) -> Outcome? {
  var move = Move { start: self, load, fold }
  outcome = move.settle(edit field, area, detail)
  field.clear()
  outcome
}

// A move that's being worked out. If it's folded, it surveys its own terrain as it goes.
data Move { start: Start, load: Load, fold: Fold?, terrains: List<Terrain> = [] }

inline fn Move.terrain_list(self) -> [Terrain] {
  if @fold is none { @start.tiling.terrains } else { @terrains }
}

fn Move.settle(edit self, edit field: Field, area: Bounds?, detail: Detail) -> Outcome? {
  if not @pour(edit field) { return none }
  guessed_area = area
    else return if @run(edit field) { @outcome(field, none, detail) } else { none }
  var guess = try @guess(guessed_area)
  loop {
    if not (guess.lower() and @pour_guess(edit field, edit guess) and @run(edit field)) {
      return none
    }

    match guess.check(field) {
      :exact(_) => return @outcome(field, guess, detail)
      :too_large => return none
      :too_high => field.clear()
    }

    if not @pour(edit field) { return none }
  }
}

// The board's x and y for the first cell of the field's first tile.
inline fn Move.corner(self) -> (Int, Int) {
  @fold.map(fold => fold.corner(Place { column: 0, row: 0 })) else (0, 0)
}

fn Move.ground_from(self, x: Int, y: Int) -> Block {
  fold = @fold else return @start.layout.ground_from(x, y)
  fold.ground_from(@start.layout, x, y)
}

// Sketches the tiles that an area of the board touches, with the load on them, and makes a guess.
fn Move.guess(self, area: Bounds) -> Guess? {
  (left, top) = @corner()
  origin = Place { column: max(area.left - left, 0) / side, row: max(area.top - top, 0) / side }
  (x, y) = (origin.column * side, origin.row * side)
  (columns, rows) = ((area.right - left - x) / side + 1, (area.bottom - top - y) / side + 1)
  mirrors = @fold.map(fold => fold.mirrors()) else Mirrors {}
  var drawn = Sketch.new(columns, rows, mirrors, (dx, dy) => @ground_from(x + dx, y + dy))
  for row in 0..rows {
    for column in 0..columns {
      (from_x, from_y) = (left + x + column * side, top + y + row * side)
      drawn.add_block(column, row, @start.grid.block_from(from_x, from_y), 1)
      if @load.cover is some(:board(other)) {
        drawn.add_block(column, row, other.cells.block_from(from_x, from_y), 1)
      }

      if @load.cover is some(:everywhere(chips)) {
        floor = @start.layout.ground_from(from_x, from_y)[0]
        drawn.add_block(column, row, [floor, grid.no_cells], Count(chips))
      }
    }
  }

  for drop in @load.drops {
    (across, down) = (drop.x - left - x, drop.y - top - y)
    if 0 <= across < columns * side and 0 <= down < rows * side {
      drawn.add(across, down, drop.chips)
    }
  }

  Guess.new(drawn, origin, @load.cover is some(:identity))
}

// Makes the guessed topplings. Returns false if a tile that they reach isn't symmetric.
fn Move.pour_guess(edit self, edit field: Field, edit guess: Guess) -> Bool {
  for place in guess.places() {
    if not guess.reaches(place) { continue }
    if not field.has_reached(place) and not @open(edit field, place) { return false }
    visit = field.visit_at(place) else continue
    guess.pour(edit field, place, @terrain_list()[visit.terrain])
  }

  true
}

// Opens a tile, or closes it if it's off the board. Returns false if it isn't symmetric.
inline fn Move.open(edit self, edit field: Field, place: Place) -> Bool {
  if @fold is some(fold) { return @open_folded(edit field, place, fold) }
  @start.open(edit field, place)
  true
}

simd fn Move.open_folded(edit self, edit field: Field, place: Place, fold: Fold) -> Bool {
  if not fold.has_tile(place) {
    field.close(place)
    return true
  }

  Start { layout, grid, .. } = @start
  chips = fold.read(place, :chips(grid)) else return false
  _ = fold.read(place, :ground(layout)) else return false
  terrain = fold.terrain(layout, place)
  if not ground.has_floor(terrain) {
    field.close(place)
  } else if terrain == ground.open_floor {
    field.open(place, chips, @terrains, 0)
  } else {
    @terrains.push(terrain)
    field.open(place, chips, @terrains, @terrains.size - 1)
  }

  true
}

// Pours in the load. Returns false if it, or a tile that it lands on, isn't symmetric.
simd fn Move.pour(edit self, edit field: Field) -> Bool {
  if @fold is some(fold) {
    field.mirrors = fold.mirrors()
    @terrains = [ground.open_floor]
  }

  if @load.cover is some(cover) and not @pour_cover(edit field, cover) { return false }
  @pour_drops(edit field)
}

inline fn Move.pour_cover(edit self, edit field: Field, cover: Cover) -> Bool {
  match cover {
    :board(other) => for held in other.places {
      if not @pour_held(edit field, cover, held) { return false }
    }
    :everywhere(_) | :from_drains | :identity => {
      (left, top) = @corner()
      for row in 0..(@start.layout.height - top).ceil_div(side) {
        for column in 0..(@start.layout.width - left).ceil_div(side) {
          if not @pour_over(edit field, cover, Place { column, row }) { return false }
        }
      }
    }
  }

  true
}

inline fn Move.pour_drops(edit self, edit field: Field) -> Bool {
  (left, top) = @corner()
  for drop in @load.drops {
    (x, y) = (drop.x - left, drop.y - top)
    place = Place.of(x, y)
    if not field.has_reached(place) and not @open(edit field, place) { return false }
    field.pour(place, (x + y) % 2, lanes.uniform(lanes.only(x, y), drop.chips))
  }

  true
}

// Pours the chips that an added board holds in one of its tiles, unless that's been done.
inline fn Move.pour_held(edit self, edit field: Field, cover: Cover, held: Place) -> Bool {
  fold = @fold else return @pour_over(edit field, cover, held)
  for (x, y) in corners(held.column * side, held.row * side) {
    place = fold.find(min(x, @start.layout.width - 1), min(y, @start.layout.height - 1)).0
    if not field.has_reached(place) and not @pour_over(edit field, cover, place) { return false }
  }

  true
}

// Pours one tile's share of a cover, and leaves it unopened if it has none.
inline fn Move.pour_over(edit self, edit field: Field, cover: Cover, place: Place) -> Bool {
  if @fold is some(fold) and not fold.has_tile(place) { return true }
  var added = copy grid.empty
  if cover is :board(other) {
    added = match @fold {
      some(fold) => fold.read(place, other.cells) else return false
      none => other.cells.block(place)
    }
  }

  is_dry = match cover {
    :everywhere(chips) => chips == 0
    :board(_) => grid.is_empty(added)
    :from_drains => @fold is none and @start.tiling.position(place.column, place.row) == 0
    :identity => false
  }

  if is_dry { return true }
  if not @open(edit field, place) { return false }
  visit = field.visit_at(place) else return true
  for color, masks in @terrain_list()[visit.terrain] {
    match cover {
      :identity => {}
      :everywhere(chips) => field.pour(place, color, lanes.uniform(masks.floor, chips))
      :board(_) => field.pour(place, color, added.map(cells => lanes.split(cells)[color]))
      :from_drains => field.pour(place, color, masks.drains)
    }
  }

  true
}

// Runs the move to its end. Returns false if it reaches a tile that isn't symmetric.
simd fn Move.run(edit self, edit field: Field) -> Bool {
  while field.run(@terrain_list()) is some(place) {
    if not @open(edit field, place) { return false }
  }

  true
}

// Measures a move that has settled, and finds what it changed.
simd fn Move.outcome(self, field: Field, guess: read Guess?, detail: Detail) -> Outcome {
  var avalanche = Avalanche {}, changes = List<Change>()
  var kept: Tally? = if detail == :with_tally { Tally { fold: @fold } } else { none }
  changes.reserve_exact(field.visits.size - 1)
  for slot, visit in field.visits {
    if visit.is_image { continue }
    (tile, terrain, place) = (field.tiles[slot], @terrain_list()[visit.terrain], visit.place)
    if guess is some(made) and made.tally_at(place, terrain) is some(tally) {
      if edit kept is some(counts) { counts.tiles[place] = tally }
      @measure(edit avalanche, Visit { place, tall: Box.of(Tall { tally }) }, [Half {}; 2], terrain)
    } else {
      if edit kept is some(counts) { counts.tiles[place] = field.tally_at(place) }
      @measure(edit avalanche, visit, tile, terrain)
    }

    var flips = resting(tile, terrain)
    if @fold is some(fold) {
      (x, y) = fold.corner(place)
      flips = grid.difference(flips, @start.grid.block_from(x, y))
    } else {
      flips = grid.difference(flips, @start.block(place.column, place.row))
    }

    if not grid.is_empty(flips) { changes.push(Change { place, flips }) }
  }

  if @fold is some(fold) {
    avalanche.bounds = avalanche.bounds.map(bounds => unfolded(bounds, fold))
  }

  changes.shrink_to_fit()
  tally: Frozen<Tally>? = match take kept {
    some(counts) => Frozen.of(Tally { ..counts, bounds: avalanche.bounds })
    none => none
  }

  Outcome { avalanche, patch: Patch.new(changes, @fold), tally }
}

inline fn Move.measure(
  self,
  edit avalanche: Avalanche,
  visit: Visit,
  tile: Tile,
  terrain: Terrain,
) {
  fold = @fold else {
    avalanche.include(visit, tile, terrain, [full, full])
    return
  }

  for image in fold.images(visit.place) {
    avalanche.include(visit, tile, terrain, lanes.split(fold.cells_of(visit.place, image)))
  }
}

// The chips on a tile that has settled.
inline fn resting(tile: Tile, terrain: Terrain) -> Block {
  (even, odd) = (terrain[0].floor, terrain[1].floor)
  [
    lanes.join(lanes.both(tile[0].ones, even), lanes.both(tile[1].ones, odd)),
    lanes.join(lanes.both(tile[0].twos, even), lanes.both(tile[1].twos, odd)),
  ]
}

// The bounds on the board of all the images of some bounds in a fold.
fn unfolded(bounds: Bounds, fold: Fold) -> Bounds {
  (x, y) = fold.corner(Place { column: 0, row: 0 })
  right = x + if fold.has_diagonal { bounds.bottom } else { bounds.right }
  bottom = y + bounds.bottom
  Bounds { left: fold.span_x - right, top: fold.span_y - bottom, right, bottom }
}
