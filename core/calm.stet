// The inner loop for thin waves, which is most of a game's work.
//
// In a calm turn no cell topples twice. So the cells that topple are a set that only grows, and no
// chip has to be moved or counted until it has stopped. A cell may be left with up to seven chips.
// A calm turn's outflow has only its lowest bit, and that's all that it reads of its inflow.

import ./lanes { Color, Plane, add_planes, blank, words }
import ./terrain { Masks, Terrain }
import ./turns { Around, Half, Inflow, Tile, around }

// A wave that has further to go waits for another turn, by when the next wave may have joined it.
const most_rounds = 24

// The inflow for one color. `ends` starts with the north's last word and ends with the south's
// first.
data Edges { ends: Plane, west: Plane, east: Plane }

inline fn edges_for(color: Color, inflow: Inflow) -> Edges {
  (north, south) = (inflow.north[1 - color][0], inflow.south[1 - color][0])
  var ends = blank
  for k in 0..words {
    ends[k] = if k == 0 { north[words - 1] } else { south[0] }
  }

  Edges { ends, west: inflow.west[1 - color][0], east: inflow.east[1 - color][0] }
}

// Does what `turns.around` does, a cycle sooner, since each round waits for the last. It needs only
// one slow shuffle, by treating the word that's in the same pair apart from the one that isn't.
inline fn around_with(color: Color, here: Plane, edges: Edges) -> Around {
  var far = blank, near = blank, left = blank, right = blank, outer = blank
  for k in 0..words {
    far[k] = if k == 0 or k == words - 1 { edges.ends[k] } else { here[((k + 1) ^ 1) - 1] }
  }

  for k in 0..words { near[k] = here[k ^ 1] }
  for k in 0..words {
    left[k] = (here[k] <<% 1) | (edges.west[k] >> 31)
    right[k] = (here[k] >> 1) | (edges.east[k] <<% 31)
    outer[k] = near[k] ^ ((far[k] ^ near[k]) & far_cells[color][k])
  }

  Around { left, right, partner: here, outer }
}

// For each color, the cells whose outer neighbor is in another pair of words.
const far_cells = [far_cells_of(0), far_cells_of(1)]

fn far_cells_of(color: Color) -> Plane {
  var cells = blank
  for k, edit word in cells { word = lanes.upper_cells((color + k) % 2) }
  cells
}

// The floor cells that reach four chips, with one from each neighbor that has toppled.
inline fn reaching_four(half: Half, floor: Plane, chips: Around) -> Plane {
  // A cell that has four already gets two of the last adder's three inputs, and one with no floor
  // loses them. That keeps both off the path of the outer neighbor, which takes longest.
  (sum, carry) = add_planes(chips.left, chips.right, chips.partner)
  var first_carry = blank, twos = blank
  for k in 0..words {
    first_carry[k] = (carry[k] & floor[k]) | half.thrown[k]
    twos[k] = (half.twos[k] & floor[k]) | half.thrown[k]
  }

  add_planes(first_carry, twos, add_planes(sum, half.ones, chips.outer).1).1
}

// Runs a turn, and returns the cells of each color that toppled.
pub inline fn turn(edit tile: Tile, inflow: Inflow, terrain: Terrain) -> (Plane, Plane) {
  (for_even, for_odd) = (edges_for(0, inflow), edges_for(1, inflow))
  var even = blank, odd = copy tile[1].thrown
  for _ in 0..most_rounds {
    even = reaching_four(tile[0], terrain[0].floor, around_with(0, odd, for_even))
    grown = reaching_four(tile[1], terrain[1].floor, around_with(1, even, for_odd))
    var differ: u32 = 0
    for k in 0..words {
      differ |= if grown[k] != odd[k] { u32(1) << k } else { 0 }
    }

    odd = grown
    if differ == 0 { break }
  }

  move_chips(edit tile[0], even, around_with(0, odd, for_even), terrain[0])
  move_chips(edit tile[1], odd, around_with(1, even, for_odd), terrain[1])
  (even, odd)
}

// Gives each cell the chips from around it, and takes four from each that toppled.
inline fn move_chips(edit half: Half, toppled: Plane, thrown: Around, masks: Masks) {
  var chips = copy thrown
  chips.bounce(toppled, masks)
  fours = gather(edit half, chips)
  for k in 0..words {
    half.thrown[k] = fours[k] & masks.floor[k] & (half.thrown[k] | ~toppled[k])
  }
}

// Adds chips to the ones and twos, and returns the fours that they carry into.
inline fn gather(edit half: Half, chips: Around) -> Plane {
  (sum, first_carry) = add_planes(chips.left, chips.right, chips.partner)
  (ones, second_carry) = add_planes(sum, half.ones, chips.outer)
  (twos, fours) = add_planes(first_carry, half.twos, second_carry)
  (half.ones, half.twos) = (ones, twos)
  fours
}

// Readies a tile for calm turns after narrow ones, by landing the chips that are in the air.
pub inline fn land(edit tile: Tile, terrain: Terrain) {
  // The first color's have landed already, apart from those that hit a wall.
  var on_even = around(0, tile[1].thrown, blank, blank, blank, blank)
  var on_odd = around(1, blank, blank, blank, blank, blank)
  on_even.bounce(tile[0].thrown, terrain[0])
  on_odd.bounce(tile[1].thrown, terrain[1])
  tile[0].thrown = lanes.both(gather(edit tile[0], on_even), terrain[0].floor)
  tile[1].thrown = lanes.both(gather(edit tile[1], on_odd), terrain[1].floor)
}

// Adds a chip to a cell that has three.
pub inline fn add_fourth_chip(edit tile: Tile, x: Size, y: Size) {
  edit half = tile[(x + y) % 2]
  half.thrown = lanes.only(x, y)
  for k in 0..words {
    (half.ones[k], half.twos[k]) = (half.ones[k] ^ half.thrown[k], half.twos[k] ^ half.thrown[k])
  }
}
