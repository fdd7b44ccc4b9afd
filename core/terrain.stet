// The ground under each tile, as the masks that the toppling loops use.

import ./grid { Block, side }
import ./lanes { Plane, blank, full }
import ./layout { Layout }

// The ground under the cells of one color.
pub data Masks {
  floor: Plane = blank,

  // For each neighbor, the floor cells for which that neighbor is a wall.
  left_wall: Plane = blank,
  right_wall: Plane = blank,
  partner_wall: Plane = blank,
  outer_wall: Plane = blank,

  // How many drains each floor cell is beside.
  drains: [Plane; 3] = [blank; 3],
}

pub type Terrain = [Masks; 2]

// All floor, and all that's around it too.
pub const open_floor: Terrain = [Masks { floor: full }; 2]

pub inline fn has_floor(terrain: Terrain) -> Bool {
  not lanes.is_blank(lanes.either(terrain[0].floor, terrain[1].floor))
}

// Whether a tile is all floor and no chip bounces in it, so that it topples without masks.
pub inline fn is_smooth(terrain: Terrain) -> Bool {
  var flaws = blank
  for masks in terrain {
    for k in 0..lanes.words {
      flaws[k] |= ~masks.floor[k] | masks.left_wall[k] | masks.right_wall[k]
      flaws[k] |= masks.partner_wall[k] | masks.outer_wall[k]
    }
  }

  lanes.is_blank(flaws)
}

// Works out a tile's terrain. `ground_at(dx, dy)` gives its floor and its walls, or those of the
// block that's one cell over.
pub simd fn survey(ground_at: fn(Int, Int) -> Block) -> Terrain {
  floors = lanes.split(ground_at(0, 0)[0])
  var terrain: Terrain = [Masks { floor: floors[0] }, Masks { floor: floors[1] }]
  for (dx, dy) in [(-1, 0), (1, 0), (0, -1), (0, 1)] {
    beside = ground_at(dx, dy)
    (onto_floor, onto_walls) = (lanes.split(beside[0]), lanes.split(beside[1]))
    for color, edit masks in terrain {
      var drains = blank, walls = lanes.both(masks.floor, onto_walls[color])
      for k in 0..lanes.words {
        drains[k] = masks.floor[k] & ~walls[k] & ~onto_floor[color][k]
      }

      for edit plane in masks.drains { (plane, drains) = lanes.add_planes(plane, drains, blank) }
      if dx < 0 {
        masks.left_wall = walls
      } else if dx > 0 {
        masks.right_wall = walls
      } else {
        // The outer neighbor is above a cell in an upper row, and below one in a lower row.
        outward = lanes.upper_cells(if dy < 0 { color } else { 1 - color })
        for k in 0..lanes.words {
          masks.outer_wall[k] |= walls[k] & outward
          masks.partner_wall[k] |= walls[k] & ~outward
        }
      }
    }
  }

  terrain
}

// The terrain of a whole layout.
pub type Tiling {
  columns: Size,
  pub readonly floor_cells: Int,
  pub readonly terrains: List<Terrain>,  // Tiles that have the same ground share one.
  positions: List<u32>,
}

pub fn Tiling.new(layout: Layout) -> Tiling {
  (columns, rows) = (layout.width.ceil_div(side), layout.height.ceil_div(side))
  var known = Map.of_pairs([(open_floor, u32(0))]), positions = List.filled(columns * rows, u32(0))
  var floor_cells = 0
  for row in 0..rows {
    for column in 0..columns {
      (x, y) = (column * side, row * side)
      if layout.is_all_floor(x - 1, y - 1, side + 2, side + 2) {
        floor_cells += side * side
        continue
      }

      (terrain, next) = (survey((dx, dy) => layout.ground_from(x + dx, y + dy)), u32(known.size))
      floor_cells += terrain.sum(masks => lanes.count(masks.floor))
      positions[row * columns + column] = known.get_or_insert(terrain, next)
    }
  }

  Tiling { columns, floor_cells, terrains: known.keys(), positions }
}

// Where a tile's terrain is in `terrains`. It's 0 for `open_floor`.
pub inline fn Tiling.position(self, column: Size, row: Size) -> Size {
  @positions[row * @columns + column]
}
