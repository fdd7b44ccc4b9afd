// Cuts a board into tiles of 128 by 64 cells, and says where each cell's bits are.
//
// Cells are colored like a checkerboard, so that a cell's neighbors all have the other color. Each
// tile has a half for each color, and a half fills a plane. In a row, cells 2n and 2n + 1 share
// lane n, one in each half. So three of a cell's neighbors are in its own lane of the other half:
// the one above, the one below and its partner. The fourth is in the next lane to one side.

import ./layout { Layout }
import ./planes { Plane, blank, plane_rows }

pub const tile_width = 128
pub const tile_height = plane_rows

pub type Color = Int where 0 <= it <= 1

pub data Place { tile: Size, color: Color, row: Int, lane: Int }
  where 0 <= row < plane_rows and 0 <= lane < 64

// For each neighbor, the floor cells for which that neighbor is a wall.
pub data Walls { above: Plane, below: Plane, partner: Plane, side: Plane }

// The ground under one half of a tile. `spills[n]` has the cells beside more than n drains.
pub data Terrain { floor: Plane, walls: Walls?, spills: List<Plane> }

// A tile's first cell, its neighbors, and the position of each half's terrain. A neighbor that
// would be off the board is given as the number of tiles.
pub data Tile {
  x: Size,
  y: Size,
  north: Size,
  south: Size,
  west: Size,
  east: Size,
  terrain: [Size; 2],
}

pub type Tiling {
  columns: Size,
  pub readonly tiles: List<Tile>,
  pub readonly floor_cells: Int,
  terrains: List<Terrain>,  // Halves that have the same ground share one.
}

const open_floor = Terrain { floor: [u64.max_value(); plane_rows], walls: none, spills: [] }

pub fn Tiling.new(layout: Layout) -> Tiling {
  columns = layout.width.ceil_div(tile_width)
  rows = layout.height.ceil_div(tile_height)
  outside = columns * rows
  var known = Map.of_pairs([(open_floor, 0)]), tiles = List<Tile>()
  for row in 0..rows {
    for column in 0..columns {
      (x, y, at) = (column * tile_width, row * tile_height, tiles.size)
      var terrain: [Size; 2] = [0, 0]
      if not layout.is_all_floor(x - 1, y - 1, tile_width + 2, tile_height + 2) {
        for color in 0..2 {
          next = known.size
          terrain[color] = known.get_or_insert(survey(layout, x, y, color), next)
        }
      }

      tiles.push(Tile {
        x,
        y,
        north: if row > 0 { at - columns } else { outside },
        south: if row < rows - 1 { at + columns } else { outside },
        west: if column > 0 { at - 1 } else { outside },
        east: if column < columns - 1 { at + 1 } else { outside },
        terrain,
      })
    }
  }

  terrains = known.keys()
  floors = terrains.map(terrain => planes.count(terrain.floor))
  floor_cells = tiles.sum(tile => floors[tile.terrain[0]] + floors[tile.terrain[1]])
  Tiling { columns, tiles, floor_cells, terrains }
}

// Works out the terrain for one half of the tile that starts at `left` and `top`.
fn survey(layout: Layout, left: Int, top: Int, color: Color) -> Terrain {
  var floor = blank, walls = [blank; 4], spills = List<Plane>()
  for y in top..min(top + tile_height, layout.height) {
    row = y - top
    for x in left + column_of(color, row, 0)..min(left + tile_width, layout.width) by 2 {
      if layout.ground_at(x, y) != :floor { continue }
      bit = u64(1) << ((x - left) / 2)
      floor[row] |= bit

      toward_partner = if x % 2 == 0 { 1 } else { -1 }
      var drains = 0
      for direction, (dx, dy) in [(0, -1), (0, 1), (toward_partner, 0), (-toward_partner, 0)] {
        match layout.ground_at(x + dx, y + dy) {
          :floor => {}
          :wall => walls[direction][row] |= bit
          :drain => {
            spills.grow_to(drains + 1, blank)
            spills[drains][row] |= bit
            drains += 1
          }
        }
      }
    }
  }

  if walls == [blank; 4] { return Terrain { floor, walls: none, spills } }
  Terrain {
    floor,
    walls: Walls { above: walls[0], below: walls[1], partner: walls[2], side: walls[3] },
    spills,
  }
}

// How far a cell is from the left of its tile.
pub fn column_of(color: Color, row: Int, lane: Int) -> Int { 2 * lane + ((row ^ color) & 1) }

pub fn Tiling.place_of(self, x: Size, y: Size) -> Place {
  claim column_of(result.color, result.row, result.lane) == x % tile_width
  claim result.row == y % tile_height

  Place {
    tile: y / tile_height * @columns + x / tile_width,
    color: (x + y) % 2,
    row: y % tile_height,
    lane: x % tile_width / 2,
  }
}

pub fn Tiling.terrain(self, tile: Size, color: Color) -> read Terrain {
  @terrains[@tiles[tile].terrain[color]]
}
