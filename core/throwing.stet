// The words in which the turns' claims say, cell by cell, where chips go.

part of turns

// One color's planes, for a tile and the four around it.
pub spec data Nearby { here: Plane, north: Plane, south: Plane, west: Plane, east: Plane }

pub spec fn Nearby.only(here: Plane) -> Nearby {
  Nearby { here, north: blank, south: blank, west: blank, east: blank }
}

// Whether it has the cell at x and y, which may be just outside the tile.
spec fn Nearby.has(self, x: Int, y: Int) -> Bool {
  if y < 0 { return has_bit32(@north[words - 1], x) }
  if y >= side { return has_bit32(@south[0], x) }
  if x < 0 { return has_bit32(@west[y / 2], side - 1) }
  if x >= side { return has_bit32(@east[y / 2], 0) }
  has_bit32(@here[y / 2], x)
}

// How many of a cell's four neighbors it has.
pub spec fn Nearby.total(self, spot: Spot) -> Int {
  Spot { x, y } = spot
  Int(@has(x - 1, y)) + Int(@has(x + 1, y)) + Int(@has(x, y - 1)) + Int(@has(x, y + 1))
}

// Whether each of its planes has the right one of a cell's neighbors.
pub spec fn Around.lines_up(self, spot: Spot, nearby: Nearby) -> Bool {
  Spot { x, y } = spot
  (above, below) = if y % 2 == 0 { (@outer, @partner) } else { (@partner, @outer) }
  spot.is_in(@left) == nearby.has(x - 1, y)
    and spot.is_in(@right) == nearby.has(x + 1, y)
    and spot.is_in(above) == nearby.has(x, y - 1)
    and spot.is_in(below) == nearby.has(x, y + 1)
}

pub spec fn Around.total(self, spot: Spot) -> Int {
  spot.bit(@left) + spot.bit(@right) + spot.bit(@partner) + spot.bit(@outer)
}

// Whether no chip comes to a cell from a side where it has a wall.
pub spec fn Around.avoids_walls(self, spot: Spot, masks: Masks) -> Bool {
  not (spot.is_in(@left) and spot.is_in(masks.left_wall))
    and not (spot.is_in(@right) and spot.is_in(masks.right_wall))
    and not (spot.is_in(@partner) and spot.is_in(masks.partner_wall))
    and not (spot.is_in(@outer) and spot.is_in(masks.outer_wall))
}

spec fn Nearby.avoids_walls(self, spot: Spot, masks: Masks) -> Bool {
  Spot { x, y } = spot
  (above, below) = if y % 2 == 0 {
    (masks.outer_wall, masks.partner_wall)
  } else {
    (masks.partner_wall, masks.outer_wall)
  }

  not (@has(x - 1, y) and spot.is_in(masks.left_wall))
    and not (@has(x + 1, y) and spot.is_in(masks.right_wall))
    and not (@has(x, y - 1) and spot.is_in(above))
    and not (@has(x, y + 1) and spot.is_in(below))
}

// How many chips come back to a cell from walls, if it's one of those that toppled.
pub spec fn bounced(spot: Spot, toppled: Plane, masks: Masks) -> Int {
  if spot.is_in(toppled) { masks.walls_beside(spot) } else { 0 }
}

// The toppling rule: what a cell gains if these cells of its own tile each topple once.
pub spec fn gain(spot: Spot, even: Plane, odd: Plane, terrain: Terrain) -> Int {
  (own, other) = if spot.color() == 0 { (even, odd) } else { (odd, even) }
  Nearby.only(other).total(spot) + bounced(spot, own, terrain[spot.color()]) - 4 * spot.bit(own)
}

pub spec fn is_floor(terrain: Terrain, spot: Spot) -> Bool {
  spot.is_in(terrain[spot.color()].floor)
}

// Whether a plane of one color has nothing but floor.
pub spec fn is_on_floor(plane: Plane, color: Color, terrain: Terrain) -> Bool {
  every spot: Spot {
    if spot.color() == color and spot.is_in(plane) { spot.is_in(terrain[color].floor) }
  }
}

// Which bit of a turn's counts a plane is.
pub type Digit = Int where 0 <= it < 3

pub spec fn Inflow.beside(self, here: Plane, color: Color, digit: Digit) -> Nearby {
  Nearby {
    here,
    north: @north[color][digit],
    south: @south[color][digit],
    west: @west[color][digit],
    east: @east[color][digit],
  }
}

// How many of a cell's neighbors in other tiles have this bit in their counts.
pub spec fn Inflow.onto(self, spot: Spot, digit: Digit) -> Int {
  @beside(blank, 1 - spot.color(), digit).total(spot)
}

// What a turn takes for granted: a cell that its terrain calls a wall is neither floor in this
// tile, nor throwing chips from another.
pub spec fn Inflow.is_valid_in(self, terrain: Terrain, digit: Digit) -> Bool {
  opaque
  every spot: Spot {
    other = 1 - spot.color()
    @beside(terrain[other].floor, other, digit).avoids_walls(spot, terrain[spot.color()])
  }
}

spec fn Inflow.is_valid(self, terrain: Terrain) -> Bool {
  @is_valid_in(terrain, 0) and @is_valid_in(terrain, 1) and @is_valid_in(terrain, 2)
}

spec fn suits(terrain: Terrain, is_smooth: Bool) -> Bool {
  not is_smooth or every spot: Spot {
    terrain[0].is_smooth_at(spot) and terrain[1].is_smooth_at(spot)
  }
}

spec fn Narrow.of(tile: Tile) -> Narrow {
  Narrow {
    ones: [tile[0].ones, tile[1].ones],
    twos: [tile[0].twos, tile[1].twos],
    thrown: [tile[0].thrown, tile[1].thrown],
  }
}

spec fn Narrow.is_on(self, terrain: Terrain) -> Bool {
  is_on_floor(@thrown[0], 0, terrain) and is_on_floor(@thrown[1], 1, terrain)
}

spec fn Narrow.resting(self, spot: Spot) -> Int {
  spot.bit(@ones[spot.color()]) + 2 * spot.bit(@twos[spot.color()])
}

// A cell's chips between two rounds, with those that are in the air on their way to it.
spec fn Narrow.held(self, spot: Spot, terrain: Terrain) -> Int {
  coming = if spot.color() == 0 { Nearby.only(@thrown[1]).total(spot) } else { 0 }
  @resting(spot) + coming + bounced(spot, @thrown[spot.color()], terrain[spot.color()])
}

pub spec fn held(tile: Tile, spot: Spot, terrain: Terrain) -> Int {
  Narrow.of(tile).held(spot, terrain)
}

pub proof fn nothing_comes_from_walls(
  terrain: Terrain,
  inflow: Inflow,
  digit: Digit,
  here: Plane,
  spot: Spot,
  chips: Around,
) {
  spec nearby = inflow.beside(here, 1 - spot.color(), digit)

  require inflow.is_valid_in(terrain, digit), is_on_floor(here, 1 - spot.color(), terrain)
  require chips.lines_up(spot, nearby)

  claim chips.avoids_walls(spot, terrain[spot.color()]) and chips.total(spot) == nearby.total(spot)

  other = 1 - spot.color()
  prove inflow.beside(terrain[other].floor, other, digit).avoids_walls(spot, terrain[spot.color()])
  neighbors_are_within(here, terrain[other].floor, spot)
}

// If one plane has all that another does, that goes for each of a cell's neighbors.
pub proof fn neighbors_are_within(fewer: Plane, more: Plane, spot: Spot) {
  spec (x, y, few, many) = (spot.x, spot.y, Nearby.only(fewer), Nearby.only(more))

  require every other: Spot {
    if other.color() != spot.color() and other.is_in(fewer) { other.is_in(more) }
  }

  claim (many.has(x - 1, y) or not few.has(x - 1, y))
    and (many.has(x + 1, y) or not few.has(x + 1, y))
  claim (many.has(x, y - 1) or not few.has(x, y - 1))
    and (many.has(x, y + 1) or not few.has(x, y + 1))

  if x > 0 {
    prove Spot { x: x - 1, y }.bit(fewer) <= Spot { x: x - 1, y }.bit(more)
  }

  if x < side - 1 {
    prove Spot { x: x + 1, y }.bit(fewer) <= Spot { x: x + 1, y }.bit(more)
  }

  if y > 0 {
    prove Spot { x, y: y - 1 }.bit(fewer) <= Spot { x, y: y - 1 }.bit(more)
  }

  if y < side - 1 {
    prove Spot { x, y: y + 1 }.bit(fewer) <= Spot { x, y: y + 1 }.bit(more)
  }
}

proof fn neighbors_add_up(spot: Spot, a: Plane, b: Plane, c: Plane, sum: Plane, carry: Plane) {
  require every other: Spot { adds_up(other, a, b, c, sum, carry) }
  claim Nearby.only(a).total(spot) + Nearby.only(b).total(spot) + Nearby.only(c).total(spot)
    == Nearby.only(sum).total(spot) + 2 * Nearby.only(carry).total(spot)

  Spot { x, y } = spot
  if x > 0 { prove adds_up(Spot { x: x - 1, y }, a, b, c, sum, carry) }
  if x < side - 1 { prove adds_up(Spot { x: x + 1, y }, a, b, c, sum, carry) }
  if y > 0 { prove adds_up(Spot { x, y: y - 1 }, a, b, c, sum, carry) }
  if y < side - 1 { prove adds_up(Spot { x, y: y + 1 }, a, b, c, sum, carry) }
}

spec fn adds_up(spot: Spot, a: Plane, b: Plane, c: Plane, sum: Plane, carry: Plane) -> Bool {
  spot.bit(a) + spot.bit(b) + spot.bit(c) == spot.bit(sum) + 2 * spot.bit(carry)
}
