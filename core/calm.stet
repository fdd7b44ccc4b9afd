// The inner loop for thin waves, which is most of a game's work.
//
// In a calm turn no cell topples twice. So the cells that topple are a set that only grows, and no
// chip has to be moved or counted until it has stopped. A cell may be left with up to seven chips.
// A calm turn's outflow has only its lowest bit, and that's all that it reads of its inflow.

part proofs/calm

import ./lanes { Color, Plane, Spot, add_planes, blank, words }
import ./terrain { Masks, Terrain }
import ./turns { Around, Half, Inflow, Nearby, Tile, around, bounced, gain, is_floor, is_on_floor }

// A wave that has further to go waits for another turn, by when the next wave may have joined it.
const most_rounds = 24

// The inflow for one color. `ends` starts with the north's last word and ends with the south's
// first.
data Edges { ends: Plane, west: Plane, east: Plane }

inline fn edges_for(color: Color, inflow: Inflow) -> Edges {
  claim result.are_from(inflow, color)

  (north, south) = (inflow.north[1 - color][0], inflow.south[1 - color][0])
  var ends = blank
  for k in 0..words {
    ends[k] = if k == 0 { north[words - 1] } else { south[0] }
  }

  Edges { ends, west: inflow.west[1 - color][0], east: inflow.east[1 - color][0] }
}

// Does what `turns.around` does, a cycle sooner, since each round waits for the last. It needs only
// one slow shuffle, by treating the word that's in the same pair apart from the one that isn't.
inline fn around_with(color: Color, here: Plane, edges: Edges) -> Around {
  claim every spot: Spot {
    spot.color() != color or result.lines_up(spot, edges.beside(here))
  }

  var far = blank, near = blank, left = blank, right = blank, outer = blank
  for k in 0..words {
    far[k] = if k == 0 or k == words - 1 { edges.ends[k] } else { here[((k + 1) ^ 1) - 1] }
  }

  for k in 0..words { near[k] = here[k ^ 1] }
  for k in 0..words {
    left[k] = turns.from_left(here[k], edges.west[k])
    right[k] = turns.from_right(here[k], edges.east[k])
    outer[k] = near[k] ^ ((far[k] ^ near[k]) & far_cells[color][k])
  }

  prove every k in 0..words { outer[k] == outer_word(color, here, edges, k) }
  prove every spot: Spot {
    if spot.color() == color {
      spot.is_in(outer) == has_bit32(outer_row(here, edges, spot.y / 2, spot.y % 2 == 0), spot.x)
    }
  } by {
    outer_word_has_each_row(color, here, edges, spot)
  }

  Around { left, right, partner: here, outer }
}

// For each color, the cells whose outer neighbor is in another pair of words.
const far_cells = [far_cells_of(0), far_cells_of(1)]

fn far_cells_of(color: Color) -> Plane {
  var cells = blank
  for k, edit word in cells { word = lanes.upper_cells((color + k) % 2) }
  cells
}

// The floor cells that reach four chips, with one from each neighbor that has toppled.
inline fn reaching_four(half: Half, floor: Plane, chips: Around) -> Plane {
  claim every spot: Spot {
    spot.is_in(result)
      == (spot.is_in(half.thrown)
        or (spot.is_in(floor) and chips_on(half, spot) + chips.total(spot) >= 4))
  }

  // A cell that has four already gets two of the last adder's three inputs, and one with no floor
  // loses them. That keeps both off the path of the outer neighbor, which takes longest.
  (sum, carry) = add_planes(chips.left, chips.right, chips.partner)
  var first_carry = blank, twos = blank
  for k in 0..words {
    first_carry[k] = (carry[k] & floor[k]) | half.thrown[k]
    twos[k] = (half.twos[k] & floor[k]) | half.thrown[k]
  }

  add_planes(first_carry, twos, add_planes(sum, half.ones, chips.outer).1).1
}

spec fn chips_on(half: Half, spot: Spot) -> Int {
  spot.count_in([half.ones, half.twos, half.thrown])
}

// Runs a turn, and returns the cells of each color that toppled.
pub inline fn turn(edit tile: Tile, inflow: Inflow, terrain: Terrain) -> (Plane, Plane) {
  spec is_valid = is_on(old tile, terrain) and inflow.is_valid_in(terrain, 0)

  claim if is_valid {
    is_on(tile, terrain) and is_on_floor(result.0, 0, terrain) and is_on_floor(result.1, 1, terrain)
  }

  // Each cell gets all of its inflow, and chips move just as the topplings in the result say.
  claim every spot: Spot {
    if is_valid and is_floor(terrain, spot) {
      chips_on(tile[spot.color()], spot) - chips_on((old tile)[spot.color()], spot)
        == inflow.onto(spot, 0) + gain(spot, result.0, result.1, terrain)
    }
  }

  (for_even, for_odd) = (edges_for(0, inflow), edges_for(1, inflow))
  var even = blank, odd = copy tile[1].thrown
  for round in 0..most_rounds {
    invariant if is_valid {
      are_due(even, 0, odd, tile[0], inflow, terrain)
        and are_due(odd, 1, even, tile[1], inflow, terrain)
    }

    invariant round == 0 or (covers(even, tile[0].thrown) and covers(odd, tile[1].thrown))

    even = widen_wave(even, 0, odd, tile, for_even, inflow, terrain)
    grown = widen_wave(odd, 1, even, tile, for_odd, inflow, terrain)
    var differ: u32 = 0
    for k in 0..words {
      differ |= if grown[k] != odd[k] { u32(1) << k } else { 0 }
    }

    odd = grown
    if differ == 0 { break }
  }

  (on_even, on_odd) = (around_with(0, odd, for_even), around_with(1, even, for_odd))
  proof if is_valid { arrives(on_even, 0, odd, for_even, inflow, terrain) }
  proof if is_valid { arrives(on_odd, 1, even, for_odd, inflow, terrain) }
  move_chips(edit tile[0], even, on_even, terrain[0])
  move_chips(edit tile[1], odd, on_odd, terrain[1])
  (even, odd)
}

// The cells of one color that topple, now that these of the other have. `own` are those so far.
inline fn widen_wave(
  own: Plane,
  color: Color,
  other: Plane,
  tile: Tile,
  edges: Edges,
  inflow: Inflow,
  terrain: Terrain,
) -> Plane {
  spec is_valid = is_on(tile, terrain)
    and inflow.is_valid_in(terrain, 0)
    and are_due(own, color, other, tile[color], inflow, terrain)
    and are_due(other, 1 - color, own, tile[1 - color], inflow, terrain)

  proved require edges.are_from(inflow, color)
  claim covers(result, tile[color].thrown)
  claim if is_valid { are_due(result, color, other, tile[color], inflow, terrain) }
  claim if is_valid {
    are_due(other, 1 - color, result, tile[1 - color], inflow, terrain)
  }

  chips = around_with(color, other, edges)
  toppled = reaching_four(tile[color], terrain[color].floor, chips)
  proof if is_valid {
    arrives(chips, color, other, edges, inflow, terrain)
    stay_due(other, 1 - color, own, toppled, tile[1 - color], inflow, terrain)
  }

  toppled
}

// Gives each cell the chips from around it, and takes four from each that toppled.
inline fn move_chips(edit half: Half, toppled: Plane, thrown: Around, masks: Masks) {
  claim every spot: Spot {
    before = chips_on(old half, spot)
    is_right = if spot.is_in(toppled) { before + thrown.total(spot) >= 4 } else { before < 4 }
    if not spot.is_in(masks.floor) {
      not spot.is_in(half.thrown)
    } else if is_right and thrown.avoids_walls(spot, masks) {
      chips_on(half, spot)
        == before + thrown.total(spot) + bounced(spot, toppled, masks) - 4 * spot.bit(toppled)
    }
  }

  var chips = copy thrown
  chips.bounce(toppled, masks)
  fours = gather(edit half, chips)
  spent = lanes.without(toppled, half.thrown)
  half.thrown = lanes.without(lanes.both(fours, masks.floor), spent)
}

// Adds chips to the ones and twos, and returns the fours that they carry into.
inline fn gather(edit half: Half, chips: Around) -> Plane {
  claim half.thrown == old half.thrown
  claim every spot: Spot {
    spot.count_in([half.ones, half.twos, result])
      == spot.count_in([old half.ones, old half.twos, blank]) + chips.total(spot)
  }

  (sum, first_carry) = add_planes(chips.left, chips.right, chips.partner)
  (ones, second_carry) = add_planes(sum, half.ones, chips.outer)
  (twos, fours) = add_planes(first_carry, half.twos, second_carry)
  (half.ones, half.twos) = (ones, twos)
  fours
}

// Readies a tile for calm turns after narrow ones, by landing the chips that are in the air.
pub inline fn land(edit tile: Tile, terrain: Terrain) {
  spec is_valid = is_on(old tile, terrain) and no_inflow.is_valid_in(terrain, 0)

  claim is_on(tile, terrain)
  claim every spot: Spot {
    if is_valid and is_floor(terrain, spot) {
      chips_on(tile[spot.color()], spot) == turns.held(old tile, spot, terrain)
    }
  }

  // The first color's have landed already, apart from those that hit a wall.
  var on_even = around(0, tile[1].thrown, blank, blank, blank, blank)
  var on_odd = around(1, blank, blank, blank, blank, blank)
  prove every spot: Spot {
    if is_valid and spot.color() == 0 {
      on_even.avoids_walls(spot, terrain[0])
        and on_even.total(spot) == Nearby.only(tile[1].thrown).total(spot)
    }
  } by {
    turns.nothing_comes_from_walls(terrain, no_inflow, 0, tile[1].thrown, spot, on_even)
  }

  on_even.bounce(tile[0].thrown, terrain[0])
  on_odd.bounce(tile[1].thrown, terrain[1])
  tile[0].thrown = lanes.both(gather(edit tile[0], on_even), terrain[0].floor)
  tile[1].thrown = lanes.both(gather(edit tile[1], on_odd), terrain[1].floor)
}

// Adds a chip to a cell that has three.
pub inline fn add_fourth_chip(edit tile: Tile, x: Size, y: Size) {
  edit half = tile[(x + y) % 2]
  half.thrown = lanes.only(x, y)
  for k in 0..words {
    (half.ones[k], half.twos[k]) = (half.ones[k] ^ half.thrown[k], half.twos[k] ^ half.thrown[k])
  }
}
