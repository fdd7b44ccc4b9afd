// A copy of just those blocks of a grid that hold chips. A watched move keeps one of the board that
// it adds, since that may be played on before the move is finished.

import ./field { Place }
import ./grid { Bit, Block, Grid, block_has, side }

pub type Blocks {
  pub readonly chips: Int,
  pub readonly places: List<Place>,
  by_place: Map<Place, Block>,
}

// `places` has each tile of the grid that holds chips.
pub simd fn Blocks.of(board: Grid, places: [Place]) -> Blocks {
  var by_place = Map<Place, Block>()
  by_place.reserve(places.size)
  for place in places { by_place[place] = board.block(place.column, place.row) }
  Blocks { chips: board.chips, places, by_place }
}

pub fn Blocks.block(self, column: Int, row: Int) -> Block {
  @by_place.get(Place { column, row }) else grid.empty
}

pub spec fn Blocks.has(self, bit: Bit) -> Bool {
  (column, row) = (bit.x.floor_div(side), bit.y.floor_div(side))
  block_has(@block(column, row), column * side, row * side, bit)
}

// The chips of the 32 by 32 cells that start at any x and y.
pub simd fn Blocks.block_from(self, x: Int, y: Int) -> Block {
  claim every bit: Bit {
    if 0 <= bit.x - x < side and 0 <= bit.y - y < side { block_has(result, x, y, bit) == @has(bit) }
  }

  (column, row) = (x.floor_div(side), y.floor_div(side))
  var near = Grid.new(2 * side, 2 * side)
  near.flip(0, 0, @block(column, row))
  near.flip(1, 0, @block(column + 1, row))
  near.flip(0, 1, @block(column, row + 1))
  near.flip(1, 1, @block(column + 1, row + 1))
  block = near.block_from(x.floor_mod(side), y.floor_mod(side))
  prove every bit: Bit {
    if 0 <= bit.x - x < side and 0 <= bit.y - y < side { block_has(block, x, y, bit) == @has(bit) }
  } by {
    moved = Bit { ..bit, x: bit.x - column * side, y: bit.y - row * side }
    prove block_has(block, x.floor_mod(side), y.floor_mod(side), moved) == near.has(moved)
  }

  block
}
