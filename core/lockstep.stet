// One round of a watched move in one tile. Unlike a turn's rounds, it topples both colors at the
// same moment.
//
// Between rounds no chips are in the air. A cell's count is its ones and twos, and four more for
// each time that it's due to topple. The lowest bit of that is in `thrown`, and the rest in a Tall.

part of turns

// Runs a round in which no cell of the tile, or beside it, topples more than once. Pass `is_smooth`
// as a literal.
pub inline fn narrow_round(edit tile: Tile, inflow: Inflow, terrain: Terrain, is_smooth: Bool) {
  var even = Narrow {
    ones: [tile[0].ones, tile[1].ones],
    twos: [tile[0].twos, tile[1].twos],
    thrown: [tile[0].thrown, tile[1].thrown],
  }

  // Each color has its own copy, so that neither sees what the other will throw next.
  var odd = copy even
  even.topple(0, inflow, 0, terrain, is_smooth)
  odd.topple(1, inflow, 0, terrain, is_smooth)
  (tile[0].ones, tile[0].twos, tile[0].thrown) = (even.ones[0], even.twos[0], even.thrown[0])
  (tile[1].ones, tile[1].twos, tile[1].thrown) = (odd.ones[1], odd.twos[1], odd.thrown[1])
}

// Runs a round of any width. `higher` has the planes of what's due above the lowest, and `throws`
// is only scratch space.
pub simd fn wide_round(
  edit tile: Tile,
  edit higher: List<[Plane; 2]>,
  edit throws: List<Throws>,
  inflow: WideInflow,
  terrain: Terrain,
) {
  arriving = max(max(inflow.north.size, inflow.south.size), max(inflow.west.size, inflow.east.size))
  width = max(max(2, arriving), higher.size + 1)
  throws.grow_to(width, no_throws)
  edit planes = throws[..width]
  for at, edit plane in planes {
    [even, odd] = due_in(tile, higher, at)
    (plane[0][0], plane[0][1], plane[1][0]) = (even, even, odd)
  }

  // The odd cells gather from where the even ones' next throws will go, so they go first.
  gather(edit tile[1], edit planes, 0, 1, inflow, terrain[1], false)
  gather(edit tile[0], edit planes, 0, 0, inflow, terrain[0], false)
  (tile[0].thrown, tile[1].thrown) = (planes[0][0][1], planes[0][1][1])
  higher.clear()
  for plane in planes[1..] { higher.push([plane[0][1], plane[1][1]]) }
  while higher.last() is some([even, odd]) and lanes.is_blank(lanes.either(even, odd)) {
    higher.pop()
  }
}

// For each color, one plane of how often each cell is due to topple.
pub inline fn due_in(tile: Tile, higher: [[Plane; 2]], at: Size) -> [Plane; 2] {
  if at == 0 { return [tile[0].thrown, tile[1].thrown] }
  if at <= higher.size { higher[at - 1] } else { [blank, blank] }
}

// Adds a tile's poured chips, which are whole fours, to what it's due to topple.
pub fn make_due(edit tile: Tile, edit tall: Tall) {
  for color in 0..2 {
    if tall.poured[color].is_empty() { continue }
    var due = List.filled_by(tall.thrown.size + 1, at => due_in(tile, tall.thrown, at)[color])
    lanes.add(edit due, tall.poured[color][2..])
    tile[color].thrown = due[0]
    tall.thrown.grow_to(due.size - 1, [blank, blank])
    for at, edit planes in tall.thrown { planes[color] = due[at + 1] }
  }

  tall.poured = [[], []]
}

// The chips on one of a tile's floor cells, between rounds.
pub inline fn chips_at(tile: Tile, higher: [[Plane; 2]], x: Size, y: Size) -> Int {
  color = (x + y) % 2
  var chips = 0
  for plane in reverse higher { chips = 2 * chips + lanes.bit_at(plane[color], x, y) }
  half = tile[color]
  8 * chips
    + 4 * lanes.bit_at(half.thrown, x, y)
    + 2 * lanes.bit_at(half.twos, x, y)
    + lanes.bit_at(half.ones, x, y)
}
