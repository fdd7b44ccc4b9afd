// Works out what a move does, without changing the board.

import ./avalanche { Avalanche }
import ./field { Field, Place }
import ./grid { Block, Grid, side }
import ./lanes { Color }
import ./terrain { Masks, Tiling }
import ./turns { Tile }

pub data Drop { x: Int, y: Int, chips: Int }

// The chips that a move pours in. With those on the board, they must fit in an Int.
pub type Load =
  | drops([Drop])    // Each has to be on the floor.
  | everywhere(Int)  // This many for each floor cell.
  | board(read Grid)
  | from_drains  // A chip for each floor cell from each drain beside it.

// The bits that a move flips in one block.
pub data Change { column: Size, row: Size, flips: Block }

pub data Outcome { avalanche: Avalanche, changes: List<Change> }

// The board that a move starts from.
pub data Start { tiling: read Tiling, grid: read Grid }

// Pours in a load, and topples until no cell has four chips.
pub simd fn Start.settle(self, edit field: Field, load: Load) -> Outcome {
  if load is :drops(drops) {
    for drop in drops {
      Drop { x, y, chips } = drop
      place = Place { column: x / side, row: y / side }
      if not field.is_open(place) { @open(edit field, place) }
      field.pour(place, (x + y) % 2, lanes.uniform(lanes.only(x, y), chips))
    }
  } else {
    for row in 0..@grid.rows {
      for column in 0..@grid.columns { @pour_over(edit field, Place { column, row }, load) }
    }
  }

  @finish(edit field)
}

// The same for one chip on a cell that has three, which needs no wide lanes.
pub simd fn Start.spark(self, edit field: Field, x: Size, y: Size) -> Outcome {
  place = Place { column: x / side, row: y / side }
  @open(edit field, place)
  field.spark(place, x, y, @tiling.terrains)
  @finish(edit field)
}

inline fn Start.open(self, edit field: Field, place: Place) {
  Place { column, row } = place
  field.open(place, @grid.block(column, row), @tiling.terrains, @tiling.position(column, row))
}

// Pours one tile's share of a load that covers the board.
inline fn Start.pour_over(self, edit field: Field, place: Place, load: Load) {
  for color, masks in @tiling.terrains[@tiling.position(place.column, place.row)] {
    var chips = share_of(load, place, color, masks)
    lanes.trim(edit chips)
    if chips.is_empty() { continue }
    if not field.is_open(place) { @open(edit field, place) }
    field.pour(place, color, chips)
  }
}

inline fn share_of(load: Load, place: Place, color: Color, masks: Masks) -> List<lanes.Plane> {
  match load {
    :drops(_) => []
    :everywhere(chips) => lanes.uniform(masks.floor, chips)
    :board(other) => other.block(place.column, place.row).map(cells => lanes.split(cells)[color])
    :from_drains => copy masks.drains[..]
  }
}

// Runs the move to its end, and leaves the field clear.
simd fn Start.finish(self, edit field: Field) -> Outcome {
  terrains = @tiling.terrains[..]
  while field.run(terrains) is some(place) {
    if 0 <= place.column < @grid.columns and 0 <= place.row < @grid.rows {
      @open(edit field, place)
    } else {
      field.close()
    }
  }

  var avalanche = Avalanche {}, changes = List<Change>()
  changes.reserve_exact(field.visits.size - 1)
  for slot in 1..field.visits.size {
    visit = field.visits[slot]
    tile = field.tiles[slot]
    terrain = terrains[visit.terrain]
    Place { column, row } = visit.place
    avalanche.include(visit, tile, terrain)
    flips = grid.difference(@grid.block(column, row), resting(tile, terrain))
    if not grid.is_empty(flips) { changes.push(Change { column, row, flips }) }
  }

  changes.shrink_to_fit()
  field.clear()
  Outcome { avalanche, changes }
}

// The chips on a tile that has settled.
inline fn resting(tile: Tile, terrain: terrain.Terrain) -> Block {
  (even, odd) = (terrain[0].floor, terrain[1].floor)
  [
    lanes.join(lanes.both(tile[0].ones, even), lanes.both(tile[1].ones, odd)),
    lanes.join(lanes.both(tile[0].twos, even), lanes.both(tile[1].twos, odd)),
  ]
}
