// The words in which the turns' claims say, cell by cell, where chips go.

part of turns

// One color's planes, for a tile and the four around it.
pub spec data Nearby { here: Plane, north: Plane, south: Plane, west: Plane, east: Plane }

pub spec fn Nearby.only(here: Plane) -> Nearby {
  Nearby { here, north: blank, south: blank, west: blank, east: blank }
}

// Whether it has the cell at x and y, which may be just outside the tile.
spec fn Nearby.has(self, x: Int, y: Int) -> Bool {
  if y < 0 { return has_bit32(@north[words - 1], x) }
  if y >= side { return has_bit32(@south[0], x) }
  if x < 0 { return has_bit32(@west[y / 2], side - 1) }
  if x >= side { return has_bit32(@east[y / 2], 0) }
  has_bit32(@here[y / 2], x)
}

// How many of a cell's four neighbors it has.
pub spec fn Nearby.total(self, spot: Spot) -> Int {
  Spot { x, y } = spot
  Int(@has(x - 1, y)) + Int(@has(x + 1, y)) + Int(@has(x, y - 1)) + Int(@has(x, y + 1))
}

// Whether each of its planes has the right one of a cell's neighbors.
pub spec fn Around.lines_up(self, spot: Spot, nearby: Nearby) -> Bool {
  Spot { x, y } = spot
  (above, below) = if y % 2 == 0 { (@outer, @partner) } else { (@partner, @outer) }
  spot.is_in(@left) == nearby.has(x - 1, y)
    and spot.is_in(@right) == nearby.has(x + 1, y)
    and spot.is_in(above) == nearby.has(x, y - 1)
    and spot.is_in(below) == nearby.has(x, y + 1)
}

pub spec fn Around.total(self, spot: Spot) -> Int {
  spot.bit(@left) + spot.bit(@right) + spot.bit(@partner) + spot.bit(@outer)
}

// Whether no chip comes to a cell from a side where it has a wall.
pub spec fn Around.avoids_walls(self, spot: Spot, masks: Masks) -> Bool {
  not (spot.is_in(@left) and spot.is_in(masks.left_wall))
    and not (spot.is_in(@right) and spot.is_in(masks.right_wall))
    and not (spot.is_in(@partner) and spot.is_in(masks.partner_wall))
    and not (spot.is_in(@outer) and spot.is_in(masks.outer_wall))
}

spec fn Nearby.avoids_walls(self, spot: Spot, masks: Masks) -> Bool {
  Spot { x, y } = spot
  (above, below) = if y % 2 == 0 {
    (masks.outer_wall, masks.partner_wall)
  } else {
    (masks.partner_wall, masks.outer_wall)
  }

  not (@has(x - 1, y) and spot.is_in(masks.left_wall))
    and not (@has(x + 1, y) and spot.is_in(masks.right_wall))
    and not (@has(x, y - 1) and spot.is_in(above))
    and not (@has(x, y + 1) and spot.is_in(below))
}

// How many chips come back to a cell from walls, if it's one of those that toppled.
pub spec fn bounced(spot: Spot, toppled: Plane, masks: Masks) -> Int {
  if spot.is_in(toppled) { masks.walls_beside(spot) } else { 0 }
}

// The toppling rule: what a cell gains if these cells of its own tile each topple once.
pub spec fn gain(spot: Spot, even: Plane, odd: Plane, terrain: Terrain) -> Int {
  (own, other) = if spot.color() == 0 { (even, odd) } else { (odd, even) }
  Nearby.only(other).total(spot) + bounced(spot, own, terrain[spot.color()]) - 4 * spot.bit(own)
}

pub spec fn is_floor(terrain: Terrain, spot: Spot) -> Bool {
  spot.is_in(terrain[spot.color()].floor)
}

// Whether a plane of one color has nothing but floor.
pub spec fn is_on_floor(plane: Plane, color: Color, terrain: Terrain) -> Bool {
  every spot: Spot {
    if spot.color() == color and spot.is_in(plane) { spot.is_in(terrain[color].floor) }
  }
}

// Which bit of a turn's counts a plane is.
pub type Digit = Int where 0 <= it < 3

pub spec fn Inflow.beside(self, here: Plane, color: Color, digit: Digit) -> Nearby {
  Nearby {
    here,
    north: @north[color][digit],
    south: @south[color][digit],
    west: @west[color][digit],
    east: @east[color][digit],
  }
}

// How many of a cell's neighbors in other tiles have this bit in their counts.
pub spec fn Inflow.onto(self, spot: Spot, digit: Digit) -> Int {
  @beside(blank, 1 - spot.color(), digit).total(spot)
}

// What a turn takes for granted: a cell that its terrain calls a wall is neither floor in this
// tile, nor throwing chips from another.
pub spec fn Inflow.is_valid_in(self, terrain: Terrain, digit: Digit) -> Bool {
  opaque
  every spot: Spot {
    other = 1 - spot.color()
    @beside(terrain[other].floor, other, digit).avoids_walls(spot, terrain[spot.color()])
  }
}

spec fn Inflow.is_valid(self, terrain: Terrain) -> Bool {
  @is_valid_in(terrain, 0) and @is_valid_in(terrain, 1) and @is_valid_in(terrain, 2)
}

spec fn suits(terrain: Terrain, is_smooth: Bool) -> Bool {
  not is_smooth or every spot: Spot {
    terrain[0].is_smooth_at(spot) and terrain[1].is_smooth_at(spot)
  }
}

spec fn Narrow.of(tile: Tile) -> Narrow {
  Narrow {
    ones: [tile[0].ones, tile[1].ones],
    twos: [tile[0].twos, tile[1].twos],
    thrown: [tile[0].thrown, tile[1].thrown],
  }
}

spec fn Narrow.is_on(self, terrain: Terrain) -> Bool {
  is_on_floor(@thrown[0], 0, terrain) and is_on_floor(@thrown[1], 1, terrain)
}

spec fn Narrow.resting(self, spot: Spot) -> Int {
  spot.bit(@ones[spot.color()]) + 2 * spot.bit(@twos[spot.color()])
}

// A cell's chips between two rounds, with those that are in the air on their way to it.
spec fn Narrow.held(self, spot: Spot, terrain: Terrain) -> Int {
  coming = if spot.color() == 0 { Nearby.only(@thrown[1]).total(spot) } else { 0 }
  @resting(spot) + coming + bounced(spot, @thrown[spot.color()], terrain[spot.color()])
}

pub spec fn held(tile: Tile, spot: Spot, terrain: Terrain) -> Int {
  Narrow.of(tile).held(spot, terrain)
}

// Whether lanes of this width take in every plane of it.
spec fn WideInflow.fits_in(self, width: Int) -> Bool {
  @north.size <= width and @south.size <= width and @west.size <= width and @east.size <= width
}

// What lands on one color in one round of a wide turn.
spec data Landing {
  throws: List<Throws>,
  round: Int,
  color: Color,
  inflow: WideInflow,
  masks: Masks,
  is_smooth: Bool,
} where 0 <= round < rounds

spec fn throws_in(throws: [Throws], at: Int) -> Throws { throws.get(at) else no_throws }

// One plane of what the other color has thrown. Each digit of the inflow comes in as many rounds as
// it's worth.
spec fn Landing.nearby(self, at: Int) -> Nearby {
  (other, digit) = (1 - @color, if @round == 0 { 0 } else if @round <= 2 { 1 } else { 2 })
  Nearby {
    here: throws_in(@throws, at)[other][@round + @color],
    north: (@inflow.north.get(at) else no_outflow)[other][digit],
    south: (@inflow.south.get(at) else no_outflow)[other][digit],
    west: (@inflow.west.get(at) else no_outflow)[other][digit],
    east: (@inflow.east.get(at) else no_outflow)[other][digit],
  }
}

spec fn Landing.in_plane(self, spot: Spot, at: Int) -> Int {
  opaque
  own = throws_in(@throws, at)[@color][@round]
  @nearby(at).total(spot) + if @is_smooth { 0 } else { bounced(spot, own, @masks) }
}

// How many chips land on a cell, from the lowest planes.
spec fn Landing.onto(self, spot: Spot, width: Int) -> Int {
  if width <= 0 { return 0 }
  @onto(spot, width - 1) + @in_plane(spot, width - 1) * (1 << (width - 1))
}

// How often a cell topples in this round, by the lowest planes.
spec fn Landing.thrown_from(self, spot: Spot, throws: [Throws], width: Int) -> Int {
  if width <= 0 { return 0 }
  @thrown_from(spot, throws, width - 1) + spot.weight(@made(throws, width - 1), width - 1)
}

spec fn Landing.made(self, throws: [Throws], at: Int) -> Plane {
  throws_in(throws, at)[@color][@round + 1]
}

// Whether this is a floor cell of the right color, and no chips come to it out of a wall.
spec fn Landing.is_valid_at(self, spot: Spot) -> Bool {
  spot.color() == @color
    and (@is_smooth
      or (spot.is_in(@masks.floor)
        and every at in 0..@throws.size { @nearby(at).avoids_walls(spot, @masks) }))
}

// Whether only this color's throws for this round have changed.
spec fn Landing.leaves_the_rest(self, throws: [Throws]) -> Bool {
  throws.size == @throws.size and every at in 0..throws.size {
    throws[at][1 - @color] == @throws[at][1 - @color] and every other in 0..rounds + 1 {
      other == @round + 1 or throws[at][@color][other] == @throws[at][@color][other]
    }
  }
}

// All that one color has gathered for a wide turn's first round: what rests, and what it throws.
spec fn first_counts(half: Half, throws: [Throws], color: Color) -> [Plane] {
  [half.ones, half.twos] + throws.map(plane => plane[color][1])
}

spec fn differ_only_in_first_round(a: [Throws], b: [Throws], color: Color) -> Bool {
  every at in 0..max(a.size, b.size) {
    throws_in(a, at)[1 - color] == throws_in(b, at)[1 - color] and every other in 0..rounds + 1 {
      other == 1 or throws_in(a, at)[color][other] == throws_in(b, at)[color][other]
    }
  }
}

spec fn Half.resting(self, spot: Spot) -> Int { spot.bit(@ones) + 2 * spot.bit(@twos) }

spec fn carried(carries: [Plane; 3], spot: Spot) -> Int {
  spot.bit(carries[0]) + spot.bit(carries[1]) + spot.bit(carries[2])
}

// A tile as a watched move's wide round begins, with what's around it.
spec data Round { tile: Tile, higher: List<[Plane; 2]>, inflow: WideInflow, terrain: Terrain }

spec fn Round.width(self) -> Int {
  WideInflow { north, south, west, east } = @inflow
  max(max(2, @higher.size + 1), max(max(north.size, south.size), max(west.size, east.size)))
}

spec fn due_plane(tile: Tile, higher: [[Plane; 2]], color: Color, at: Int) -> Plane {
  if at == 0 { tile[color].thrown } else { (higher.get(at - 1) else [blank, blank])[color] }
}

// How often a cell is due to topple, by the lowest planes.
spec fn times_due(tile: Tile, higher: [[Plane; 2]], spot: Spot, width: Int) -> Int {
  if width <= 0 { return 0 }
  times_due(tile, higher, spot, width - 1)
    + spot.weight(due_plane(tile, higher, spot.color(), width - 1), width - 1)
}

// One plane of what's due in the cells of a color, here and in the tiles around.
spec fn Round.nearby(self, color: Color, at: Int) -> Nearby {
  Nearby {
    here: due_plane(@tile, @higher, color, at),
    north: (@inflow.north.get(at) else no_outflow)[color][0],
    south: (@inflow.south.get(at) else no_outflow)[color][0],
    west: (@inflow.west.get(at) else no_outflow)[color][0],
    east: (@inflow.east.get(at) else no_outflow)[color][0],
  }
}

// How many chips land on a cell from the lowest planes, thrown by its neighbors or back from walls.
spec fn Round.onto(self, spot: Spot, width: Int) -> Int {
  if width <= 0 { return 0 }
  (color, at) = (spot.color(), width - 1)
  own = due_plane(@tile, @higher, color, at)
  @onto(spot, at)
    + (@nearby(1 - color, at).total(spot) + bounced(spot, own, @terrain[color])) * (1 << at)
}

// Whether this is a floor cell, and no chips come to it out of a wall.
spec fn Round.is_valid_at(self, spot: Spot) -> Bool {
  is_floor(@terrain, spot) and every at in 0..@width() {
    @nearby(1 - spot.color(), at).avoids_walls(spot, @terrain[spot.color()])
  }
}

// What `gather` is given for one color.
spec fn Round.landing(self, throws: List<Throws>, color: Color) -> Landing {
  Landing { throws, round: 0, color, inflow: @inflow, masks: @terrain[color], is_smooth: false }
}
