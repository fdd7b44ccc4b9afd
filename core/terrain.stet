// The ground under each tile, as the masks that the toppling loops use.

part proofs/terrain

import ./grid { Block, is_set, side }
import ./lanes { Color, Plane, Spot, blank, full }
import ./layout { Layout, floor_count }
import ./plan { Ground }

// The ground under the cells of one color.
pub data Masks {
  floor: Plane = blank,

  // For each neighbor, the floor cells for which that neighbor is a wall.
  left_wall: Plane = blank,
  right_wall: Plane = blank,
  partner_wall: Plane = blank,
  outer_wall: Plane = blank,

  // How many drains each floor cell is beside.
  drains: [Plane; 3] = [blank; 3],
}

pub type Terrain = [Masks; 2]

// What a terrain says of one cell. Only a floor cell has walls or drains beside it.
pub spec data Site {
  is_floor: Bool,
  left_wall: Bool,
  right_wall: Bool,
  partner_wall: Bool,
  outer_wall: Bool,
  drains: Int,
}

pub spec fn Masks.site(self, spot: Spot) -> Site {
  Site {
    is_floor: spot.is_in(@floor),
    left_wall: spot.is_in(@left_wall),
    right_wall: spot.is_in(@right_wall),
    partner_wall: spot.is_in(@partner_wall),
    outer_wall: spot.is_in(@outer_wall),
    drains: spot.count_in(@drains),
  }
}

// What a terrain should say of a cell. `ground(dx, dy)` is its own ground, or a neighbor's.
pub spec fn site_on(spot: Spot, ground: fn(Int, Int) -> Ground) -> Site {
  is_floor = ground(0, 0) == :floor
  (left, right, above, below) = (ground(-1, 0), ground(1, 0), ground(0, -1), ground(0, 1))
  (partner, outer) = if spot.y % 2 == 0 { (below, above) } else { (above, below) }
  drains = Int(left == :drain) + Int(right == :drain) + Int(above == :drain) + Int(below == :drain)
  Site {
    is_floor,
    left_wall: is_floor and left == :wall,
    right_wall: is_floor and right == :wall,
    partner_wall: is_floor and partner == :wall,
    outer_wall: is_floor and outer == :wall,
    drains: if is_floor { drains } else { 0 },
  }
}

// Whether a terrain is that of the tile at `left` and `top`, given the ground at each x and y.
pub spec fn is_terrain(
  terrain: Terrain,
  left: Int,
  top: Int,
  ground: fn(Int, Int) -> Ground,
) -> Bool {
  every spot: Spot {
    terrain[spot.color()].site(spot)
      == site_on(spot, (dx, dy) => ground(left + dx + spot.x, top + dy + spot.y))
  }
}

// All floor, and all that's around it too.
pub const open_floor: Terrain = [Masks { floor: full }; 2]

pub inline fn has_floor(terrain: Terrain) -> Bool {
  claim result or every spot: Spot { not spot.is_in(terrain[spot.color()].floor) }

  not lanes.is_blank(lanes.either(terrain[0].floor, terrain[1].floor))
}

pub spec fn Masks.is_smooth_at(self, spot: Spot) -> Bool {
  spot.is_in(@floor) and @walls_beside(spot) == 0
}

pub spec fn Masks.walls_beside(self, spot: Spot) -> Int {
  spot.bit(@left_wall) + spot.bit(@right_wall) + spot.bit(@partner_wall) + spot.bit(@outer_wall)
}

// Whether a tile is all floor and no chip bounces in it, so that it topples without masks.
pub inline fn is_smooth(terrain: Terrain) -> Bool {
  claim if result {
    every spot: Spot {
      terrain[0].is_smooth_at(spot) and terrain[1].is_smooth_at(spot)
    }
  }

  var flaws = blank
  for masks in terrain {
    for k in 0..lanes.words {
      flaws[k] |= ~masks.floor[k] | masks.left_wall[k] | masks.right_wall[k]
      flaws[k] |= masks.partner_wall[k] | masks.outer_wall[k]
    }
  }

  lanes.is_blank(flaws)
}

// Works out a tile's terrain. `ground_at(dx, dy)` gives its floor and its walls, or those of the
// block that's one cell over.
pub inline fn survey(ground_at: fn(Int, Int) -> Block) -> Terrain {
  Surroundings {
    here: ground_at(0, 0),
    left: ground_at(-1, 0),
    right: ground_at(1, 0),
    above: ground_at(0, -1),
    below: ground_at(0, 1),
  }.terrain()
}

// The floor and walls of a tile's cells, and of each one's four neighbors.
data Surroundings { here: Block, left: Block, right: Block, above: Block, below: Block }

spec fn ground_in(block: Block, spot: Spot) -> Ground {
  if is_set(block[1], spot.x, spot.y) {
    :wall
  } else if is_set(block[0], spot.x, spot.y) {
    :floor
  } else {
    :drain
  }
}

spec fn Surroundings.site(self, spot: Spot) -> Site {
  site_on(spot, (dx, dy) => match (dx, dy) {
    (-1, 0) => ground_in(@left, spot)
    (1, 0) => ground_in(@right, spot)
    (0, -1) => ground_in(@above, spot)
    (0, 1) => ground_in(@below, spot)
    else => if is_set(@here[0], spot.x, spot.y) { Ground.floor } else { :drain }
  })
}

simd fn Surroundings.terrain(self) -> Terrain {
  claim every spot: Spot { result[spot.color()].site(spot) == @site(spot) }

  [@masks(0), @masks(1)]
}

inline fn Surroundings.masks(self, color: Color) -> Masks {
  claim every spot: Spot { spot.color() != color or result.site(spot) == @site(spot) }

  floor = lanes.split(@here[0])[color]
  (left, right) = (Beside.of(floor, @left, color), Beside.of(floor, @right, color))
  (above, below) = (Beside.of(floor, @above, color), Beside.of(floor, @below, color))
  (sum, first_carry) = lanes.add_planes(left.drains, right.drains, above.drains)
  (ones, second_carry) = lanes.add_planes(sum, below.drains, blank)
  (twos, fours) = lanes.add_planes(first_carry, second_carry, blank)
  Masks {
    floor,
    left_wall: left.walls,
    right_wall: right.walls,
    partner_wall: lanes.by_row(color, below.walls, above.walls),
    outer_wall: lanes.by_row(color, above.walls, below.walls),
    drains: [ones, twos, fours],
  }
}

// The floor cells of one color that have a wall on one side, and those that have a drain there.
data Beside { walls: Plane, drains: Plane }

inline fn Beside.of(floor: Plane, neighbors: Block, color: Color) -> Beside {
  claim every spot: Spot {
    if spot.color() == color {
      spot.is_in(result.walls) == (spot.is_in(floor) and ground_in(neighbors, spot) == :wall)
        and spot.is_in(result.drains)
          == (spot.is_in(floor) and ground_in(neighbors, spot) == :drain)
    }
  }

  (onto_floor, onto_walls) = (lanes.split(neighbors[0])[color], lanes.split(neighbors[1])[color])
  var drains = blank
  for k in 0..lanes.words { drains[k] = floor[k] & ~onto_walls[k] & ~onto_floor[k] }
  Beside { walls: lanes.both(floor, onto_walls), drains }
}

// The terrain of a layout's tile that starts at `left` and `top`.
fn survey_layout(layout: Layout, left: Int, top: Int) -> Terrain {
  claim is_terrain(result, left, top, (x, y) => layout.ground(x, y))

  survey((dx, dy) => layout.ground_from(left + dx, top + dy))
}

// The terrain of a whole layout.
pub type Tiling {
  columns: Size,
  pub readonly floor_cells: Int,
  pub readonly terrains: List<Terrain>,  // Tiles that have the same ground share one.
  positions: List<u32>,
}

// Whether each tile has the terrain of its part of a layout, and the floor is counted right.
pub spec fn Tiling.is_of(self, layout: Layout) -> Bool {
  opaque
  @columns == layout.width.ceil_div(side)
    and @floor_cells == floor_count(layout)
    and @positions.size == @columns * layout.height.ceil_div(side)
    and every at, position in @positions {
      is_tile_of(layout, @columns, at, @terrains.get(position))
    }
}

// Whether this is the terrain of a layout's tile, counting in reading order.
spec fn is_tile_of(layout: Layout, columns: Int, at: Int, terrain: Terrain?) -> Bool {
  opaque
  columns > 0
    and terrain is some(masks)
    and is_terrain(masks, at % columns * side, at / columns * side, (x, y) => layout.ground(x, y))
}

pub fn Tiling.new(layout: Layout) -> Tiling {
  claim result.is_of(layout) and result.floor_cells == floor_count(layout)

  (columns, rows) = (layout.width.ceil_div(side), layout.height.ceil_div(side))
  var known = Terrains.new(), positions = List.filled(columns * rows, u32(0))
  var floor_cells = 0
  for row in 0..rows {
    invariant floor_cells == layout.floor_in(0, 0, columns * side, row * side)
    invariant every at in 0..row * columns {
      positions[at] < known.list().size
        and is_tile_of(layout, columns, at, known.list().get(positions[at]))
    }

    for column in 0..columns {
      invariant floor_cells
        == layout.floor_in(0, 0, columns * side, row * side)
          + layout.floor_in(0, row * side, column * side, (row + 1) * side)
      invariant every at in 0..row * columns + column {
        positions[at] < known.list().size
          and is_tile_of(layout, columns, at, known.list().get(positions[at]))
      }

      (position, floor) = known.add_tile(layout, column * side, row * side)
      proof floor_side_by_side(
        layout,
        column * side,
        (column + 1) * side,
        row * side,
        (row + 1) * side,
      )
      positions[row * columns + column] = position
      floor_cells += floor
    }
  }

  proof no_floor_off_the_board(layout, columns * side, rows * side)
  Tiling { columns, floor_cells, terrains: known.positions.keys(), positions }
}

// The different terrains that have been found so far, each with its position among them.
type Terrains { positions: Map<Terrain, u32> }
  claim @positions.size > 0 and @positions.entry_list()[0].key == open_floor
  claim every at, entry in @positions.entry_list() { entry.value == at }

spec fn Terrains.list(self) -> [Terrain] { @positions.entry_list().map(entry => entry.key) }

fn Terrains.new() -> Terrains { Terrains { positions: Map.of_pairs([(open_floor, u32(0))]) } }

// Surveys a tile. Returns the position of its terrain, and how many floor cells it has.
inline fn Terrains.add_tile(edit self, layout: Layout, left: Size, top: Size) -> (u32, Int) {
  claim (old self).list().is_prefix_of(@list())
  claim @list().get(result.0) is some(terrain)
    and is_terrain(terrain, left, top, (x, y) => layout.ground(x, y))
  claim result.1 == layout.floor_in(left, top, left + side, top + side)

  if layout.is_all_floor(left - 1, top - 1, side + 2, side + 2) {
    proof terrain_counts_floor(layout, left, top, open_floor, lanes.words)
    return (0, side * side)
  }

  (terrain, next) = (survey_layout(layout, left, top), u32(@positions.size))
  (
    @positions.get_or_insert(terrain, next),
    lanes.count(terrain[0].floor) + lanes.count(terrain[1].floor),
  )
}

// Where a tile's terrain is in `terrains`. It's 0 for `open_floor`.
pub inline fn Tiling.position(self, column: Size, row: Size) -> Size {
  @positions[row * @columns + column]
}

// The terrain at a tile's position is its own.
pub proof fn position_has_its_terrain(tiling: Tiling, layout: Layout, column: Size, row: Size) {
  require tiling.is_of(layout),
    column < layout.width.ceil_div(side),
    row < layout.height.ceil_div(side)
  claim tiling.terrains.get(tiling.position(column, row)) is some(terrain)
    and is_terrain(terrain, column * side, row * side, (x, y) => layout.ground(x, y))
}
