// Lemmas for the turns' claims.

part of turns

pub proof fn nothing_comes_from_walls(
  terrain: Terrain,
  inflow: Inflow,
  digit: Digit,
  here: Plane,
  spot: Spot,
  chips: Around,
) {
  spec nearby = inflow.beside(here, 1 - spot.color(), digit)

  require inflow.is_valid_in(terrain, digit), is_on_floor(here, 1 - spot.color(), terrain)
  require chips.lines_up(spot, nearby)

  claim chips.avoids_walls(spot, terrain[spot.color()]) and chips.total(spot) == nearby.total(spot)

  other = 1 - spot.color()
  neighbors_are_within(here, terrain[other].floor, spot)
}

// If one plane has all that another does, that goes for each of a cell's neighbors.
pub proof fn neighbors_are_within(fewer: Plane, more: Plane, spot: Spot) {
  spec (x, y, few, many) = (spot.x, spot.y, Nearby.only(fewer), Nearby.only(more))

  require every other: Spot {
    if other.color() != spot.color() and other.is_in(fewer) { other.is_in(more) }
  }

  claim (many.has(x - 1, y) or not few.has(x - 1, y))
    and (many.has(x + 1, y) or not few.has(x + 1, y))
  claim (many.has(x, y - 1) or not few.has(x, y - 1))
    and (many.has(x, y + 1) or not few.has(x, y + 1))

  if x > 0 {
    prove Spot { x: x - 1, y }.bit(fewer) <= Spot { x: x - 1, y }.bit(more)
  }

  if x < side - 1 {
    prove Spot { x: x + 1, y }.bit(fewer) <= Spot { x: x + 1, y }.bit(more)
  }

  if y > 0 {
    prove Spot { x, y: y - 1 }.bit(fewer) <= Spot { x, y: y - 1 }.bit(more)
  }

  if y < side - 1 {
    prove Spot { x, y: y + 1 }.bit(fewer) <= Spot { x, y: y + 1 }.bit(more)
  }
}

proof fn neighbors_add_up(spot: Spot, a: Plane, b: Plane, c: Plane, sum: Plane, carry: Plane) {
  require every other: Spot { adds_up(other, a, b, c, sum, carry) }
  claim Nearby.only(a).total(spot) + Nearby.only(b).total(spot) + Nearby.only(c).total(spot)
    == Nearby.only(sum).total(spot) + 2 * Nearby.only(carry).total(spot)

  Spot { x, y } = spot
  if x > 0 { prove adds_up(Spot { x: x - 1, y }, a, b, c, sum, carry) }
  if x < side - 1 { prove adds_up(Spot { x: x + 1, y }, a, b, c, sum, carry) }
  if y > 0 { prove adds_up(Spot { x, y: y - 1 }, a, b, c, sum, carry) }
  if y < side - 1 { prove adds_up(Spot { x, y: y + 1 }, a, b, c, sum, carry) }
}

spec fn adds_up(spot: Spot, a: Plane, b: Plane, c: Plane, sum: Plane, carry: Plane) -> Bool {
  spot.bit(a) + spot.bit(b) + spot.bit(c) == spot.bit(sum) + 2 * spot.bit(carry)
}

// Whether `gather` has added up all the planes below this one.
spec fn Landing.is_added_below(
  self,
  at: Int,
  before: Half,
  half: Half,
  throws: [Throws],
  carries: [Plane; 3],
) -> Bool {
  at >= 2 and every spot: Spot {
    if @is_valid_at(spot) {
      half.resting(spot)
          + 4 * @thrown_from(spot, throws, at - 2)
          + carried(carries, spot) * (1 << at)
        == before.resting(spot) + @onto(spot, at)
    }
  }
}

proof fn lowest_throws_decide(landing: Landing, spot: Spot, a: [Throws], b: [Throws], width: Int) {
  require every at in 0..width { landing.made(a, at) == landing.made(b, at) }
  claim landing.thrown_from(spot, a, width) == landing.thrown_from(spot, b, width)

  if width > 0 { lowest_throws_decide(landing, spot, a, b, width - 1) }
}

// A round doesn't read the throws that it writes.
proof fn lands_the_same(landing: Landing, throws: [Throws], at: Int) {
  spec now = Landing { ..landing, throws }

  require landing.leaves_the_rest(throws), 0 <= at < throws.size

  claim every spot: Spot {
    if landing.is_valid_at(spot) {
      now.is_valid_at(spot) and now.in_plane(spot, at) == landing.in_plane(spot, at)
    }
  }
}

proof fn adds_one_plane(
  landing: Landing,
  at: Int,
  before: Half,
  half: Half,
  earlier: [Throws],
  carried_in: [Plane; 3],
  throws: [Throws],
  carries: [Plane; 3],
) {
  require at >= 2, landing.is_added_below(at, before, half, earlier, carried_in)
  require every k in 0..at - 2 { landing.made(earlier, k) == landing.made(throws, k) }
  require every spot: Spot {
    if landing.is_valid_at(spot) {
      spot.bit(landing.made(throws, at - 2)) + 2 * carried(carries, spot)
        == landing.in_plane(spot, at) + carried(carried_in, spot)
    }
  }

  claim landing.is_added_below(at + 1, before, half, throws, carries)
}

proof fn adds_last_carries(
  landing: Landing,
  before: Half,
  half: Half,
  earlier: [Throws],
  carries: [Plane; 3],
  throws: [Throws],
) {
  spec width = throws.size

  require width >= 2, landing.is_added_below(width, before, half, earlier, carries)
  require every k in 0..width - 2 { landing.made(earlier, k) == landing.made(throws, k) }
  require every spot: Spot {
    if landing.is_valid_at(spot) {
      spot.bit(landing.made(throws, width - 2)) + 2 * spot.bit(landing.made(throws, width - 1))
        == carried(carries, spot)
    }
  }

  claim every spot: Spot {
    if landing.is_valid_at(spot) {
      half.resting(spot) + 4 * landing.thrown_from(spot, throws, width)
        == before.resting(spot) + landing.onto(spot, width)
    }
  } by {
    lowest_throws_decide(landing, spot, earlier, throws, width - 2)
    prove 1 << (width - 1) == 2 * (1 << (width - 2)) and 1 << width == 2 * (1 << (width - 1))
  }
}

// The masks of any layout meet what a turn takes for granted of its own tile.
pub proof fn real_terrain_is_valid(terrain: Terrain, layout: Layout, left: Int, top: Int) {
  require is_terrain(terrain, left, top, (x, y) => layout.ground(x, y))
  claim every spot: Spot {
    Nearby.only(terrain[1 - spot.color()].floor).avoids_walls(spot, terrain[spot.color()])
  } by {
    Spot { x, y } = spot
    if x > 0 {
      floor_is_marked(layout, left, top, terrain, Spot { x: x - 1, y })
    }

    if x < side - 1 {
      floor_is_marked(layout, left, top, terrain, Spot { x: x + 1, y })
    }

    if y > 0 {
      floor_is_marked(layout, left, top, terrain, Spot { x, y: y - 1 })
    }

    if y < side - 1 {
      floor_is_marked(layout, left, top, terrain, Spot { x, y: y + 1 })
    }
  }
}

// What `gather` lands in a turn's first round is what a watched round should, given these throws.
proof fn lands_as_in_round(round: Round, landing: Landing, spot: Spot, width: Int) {
  spec color = spot.color()

  require not landing.is_smooth, landing.round == 0, landing.color == color
  require landing.masks == round.terrain[color]
  require every at in 0..width {
    landing.nearby(at) == round.nearby(1 - color, at)
      and throws_in(landing.throws, at)[color][0] == due_plane(round.tile, round.higher, color, at)
  }

  claim landing.onto(spot, width) == round.onto(spot, width)

  if width > 0 {
    lands_as_in_round(round, landing, spot, width - 1)
    prove landing.nearby(width - 1) == round.nearby(1 - color, width - 1)
  }
}

proof fn is_due_as_thrown(
  landing: Landing,
  throws: [Throws],
  tile: Tile,
  higher: [[Plane; 2]],
  spot: Spot,
  width: Int,
) {
  require every at in 0..width {
    landing.made(throws, at) == due_plane(tile, higher, spot.color(), at)
  }

  claim landing.thrown_from(spot, throws, width) == times_due(tile, higher, spot, width)

  if width > 0 {
    is_due_as_thrown(landing, throws, tile, higher, spot, width - 1)
  }
}
