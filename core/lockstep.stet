// One round of a watched move in one tile. Unlike a turn's rounds, it topples both colors at the
// same moment.
//
// Between rounds no chips are in the air. A cell's count is its ones and twos, and four more for
// each time that it's due to topple. The lowest bit of that is in `thrown`, and the rest in a Tall.

part of turns

// Runs a round in which no cell of the tile, or beside it, topples more than once. Pass `is_smooth`
// as a literal.
pub inline fn narrow_round(edit tile: Tile, inflow: Inflow, terrain: Terrain, is_smooth: Bool) {
  spec before = Narrow.of(old tile)
  spec is_valid = before.is_on(terrain) and inflow.is_valid(terrain) and suits(terrain, is_smooth)

  claim if is_valid { Narrow.of(tile).is_on(terrain) }

  // A cell keeps what's left over from fours, and gets a chip from each neighbor that was due when
  // the round began, and from each wall if it was due itself.
  claim every spot: Spot {
    color = spot.color()
    if is_valid and is_floor(terrain, spot) {
      tile[color].resting(spot) + 4 * spot.bit(tile[color].thrown)
        == before.resting(spot)
          + inflow.beside(before.thrown[1 - color], 1 - color, 0).total(spot)
          + bounced(spot, before.thrown[color], terrain[color])
    }
  }

  var even = Narrow {
    ones: [tile[0].ones, tile[1].ones],
    twos: [tile[0].twos, tile[1].twos],
    thrown: [tile[0].thrown, tile[1].thrown],
  }

  // Each color has its own copy, so that neither sees what the other will throw next.
  var odd = copy even
  even.topple(0, inflow, 0, terrain, is_smooth)
  odd.topple(1, inflow, 0, terrain, is_smooth)
  (tile[0].ones, tile[0].twos, tile[0].thrown) = (even.ones[0], even.twos[0], even.thrown[0])
  (tile[1].ones, tile[1].twos, tile[1].thrown) = (odd.ones[1], odd.twos[1], odd.thrown[1])
}

// Runs a round of any width. `higher` has the planes of what's due above the lowest, and `throws`
// is only scratch space.
pub simd fn wide_round(
  edit tile: Tile,
  edit higher: List<[Plane; 2]>,
  edit throws: List<Throws>,
  inflow: WideInflow,
  terrain: Terrain,
) {
  spec round = Round { tile: old tile, higher: old higher, inflow, terrain }

  // The same rule as a narrow round's, for counts of any size.
  claim higher.size < round.width()
  claim every spot: Spot {
    if round.is_valid_at(spot) {
      tile[spot.color()].resting(spot) + 4 * times_due(tile, higher, spot, round.width())
        == round.tile[spot.color()].resting(spot) + round.onto(spot, round.width())
    }
  }

  arriving = max(max(inflow.north.size, inflow.south.size), max(inflow.west.size, inflow.east.size))
  width = max(max(2, arriving), higher.size + 1)
  throws.grow_to(width, no_throws)
  edit planes = throws[..width]
  lay_out(edit planes, tile, higher)

  // The odd cells gather from where the even ones' next throws will go, so they go first.
  spec on_odd = round.landing(planes, 1)
  gather(edit tile[1], edit planes, 0, 1, inflow, terrain[1], false)
  spec halfway = planes
  spec on_even = round.landing(planes, 0)
  gather(edit tile[0], edit planes, 0, 0, inflow, terrain[0], false)
  spec made = planes
  keep_due(edit tile, edit higher, planes)
  prove every spot: Spot {
    if round.is_valid_at(spot) {
      tile[spot.color()].resting(spot) + 4 * times_due(tile, higher, spot, round.width())
        == round.tile[spot.color()].resting(spot) + round.onto(spot, round.width())
    }
  } by {
    landing = if spot.color() == 0 { on_even } else { on_odd }
    prove if round.is_valid_at(spot) { landing.is_valid_at(spot) }
    lands_as_in_round(round, landing, spot, width)
    is_due_as_thrown(
      landing,
      if spot.color() == 0 { made } else { halfway },
      tile,
      higher,
      spot,
      width,
    )
  }
}

// Puts what's due where `gather` reads the throws for a turn's first round.
inline fn lay_out(edit planes: [Throws], tile: Tile, higher: [[Plane; 2]]) {
  claim every at in 0..planes.size {
    planes[at][0][0] == due_plane(tile, higher, 0, at)
      and planes[at][0][1] == due_plane(tile, higher, 0, at)
      and planes[at][1][0] == due_plane(tile, higher, 1, at)
  }

  for at, edit plane in planes {
    [even, odd] = due_in(tile, higher, at)
    (plane[0][0], plane[0][1], plane[1][0]) = (even, even, odd)
  }
}

// Keeps what that round threw as what's due next, in lanes that are no wider than they have to be.
inline fn keep_due(edit tile: Tile, edit higher: List<[Plane; 2]>, planes: [Throws]) {
  require planes.size >= 1
  claim higher.size < planes.size
  claim every color in 0..2 {
    tile[color] == Half { ..(old tile)[color], thrown: planes[0][color][1] }
  }

  claim every at in 0..planes.size {
    due_plane(tile, higher, 0, at) == planes[at][0][1]
      and due_plane(tile, higher, 1, at) == planes[at][1][1]
  }

  var width = planes.size
  while width > 1
      and lanes.is_blank(lanes.either(planes[width - 1][0][1], planes[width - 1][1][1])) {
    invariant every at in width..planes.size {
      planes[at][0][1] == blank and planes[at][1][1] == blank
    }

    width -= 1
  }

  (tile[0].thrown, tile[1].thrown) = (planes[0][0][1], planes[0][1][1])
  higher.clear()
  for plane in planes[1..width] { higher.push([plane[0][1], plane[1][1]]) }
}

// For each color, one plane of how often each cell is due to topple.
pub inline fn due_in(tile: Tile, higher: [[Plane; 2]], at: Size) -> [Plane; 2] {
  if at == 0 { return [tile[0].thrown, tile[1].thrown] }
  if at <= higher.size { higher[at - 1] } else { [blank, blank] }
}

// Adds a tile's poured chips, which are whole fours, to what it's due to topple.
pub fn make_due(edit tile: Tile, edit tall: Tall) {
  for color in 0..2 {
    if tall.poured[color].is_empty() { continue }
    var due = List.filled_by(tall.thrown.size + 1, at => due_in(tile, tall.thrown, at)[color])
    lanes.add(edit due, tall.poured[color][2..])
    tile[color].thrown = due[0]
    tall.thrown.grow_to(due.size - 1, [blank, blank])
    for at, edit planes in tall.thrown { planes[color] = due[at + 1] }
  }

  tall.poured = [[], []]
}

// The chips on one of a tile's floor cells, between rounds.
pub inline fn chips_at(tile: Tile, higher: [[Plane; 2]], x: Size, y: Size) -> Int {
  color = (x + y) % 2
  var chips = 0
  for plane in reverse higher { chips = 2 * chips + lanes.bit_at(plane[color], x, y) }
  half = tile[color]
  8 * chips
    + 4 * lanes.bit_at(half.thrown, x, y)
    + 2 * lanes.bit_at(half.twos, x, y)
    + lanes.bit_at(half.ones, x, y)
}
