// The inner loops for a busy move, and calm.stet has the one for a calm move. A tile's turn is
// seven rounds, in each of which one color topples and then the other. What it throws over its
// edges waits in its outflow for its neighbors' next turns.
//
// A cell with n chips topples n / 4 times at once. So the low two bits of its count are what it
// keeps, and the higher bits are what it throws to each neighbor. A turn is narrow if no throw is
// more than 1, and then the whole tile stays in registers. Only a tall heap needs a wide one.

part wide, lockstep, throwing, proofs/turns

import ./grid { side }
import ./lanes { Color, Plane, Spot, add_planes, blank, choose, upper_cells, words }
import ./layout { Layout }
import ./terrain { Masks, Terrain, floor_is_marked, is_terrain }

// The most that three planes can count.
const rounds = 7

pub const tally_width = 5

// The cells of one color. Where there's no floor, `ones` and `twos` mean nothing.
pub data Half {
  ones: Plane = blank,
  twos: Plane = blank,

  // The cells that toppled in the last round, whose chips are still in the air inside the tile.
  // Once a move is calm, it's the cells that have four chips more than their ones and twos.
  thrown: Plane = blank,

  // How often each cell has toppled, apart from what has been moved to a Tall.
  tally: [Plane; tally_width] = [blank, blank, blank, blank, blank],
}

pub type Tile = [Half; 2]

// For each color, how often each cell toppled in a turn.
pub type Outflow = [[Plane; 3]; 2]

pub const no_outflow: Outflow = [[blank; 3]; 2]

// The outflows of the four tiles around one.
pub data Inflow { north: read Outflow, south: read Outflow, west: read Outflow, east: read Outflow }

// Which cells have a neighbor that's set, for each of their four neighbors.
pub data Around { left: Plane, right: Plane, partner: Plane, outer: Plane }

// Lines up the other color's planes, from a tile and the four around it, with the cells of `color`.
pub inline fn around(
  color: Color,
  here: Plane,
  north: Plane,
  south: Plane,
  west: Plane,
  east: Plane,
) -> Around {
  claim every spot: Spot {
    spot.color() != color or result.lines_up(spot, Nearby { here, north, south, west, east })
  }

  var left = blank, right = blank, above = blank, below = blank, outer = blank
  for k in 0..words {
    above[k] = if k == 0 { north[words - 1] } else { here[k - 1] }
  }

  for k in 0..words {
    below[k] = if k == words - 1 { south[0] } else { here[k + 1] }
  }

  for k in 0..words {
    left[k] = from_left(here[k], west[k])
    right[k] = from_right(here[k], east[k])
    outer[k] = choose(upper_cells(color), above[k], below[k])
  }

  Around { left, right, partner: here, outer }
}

pub inline fn from_left(here: u32, west: u32) -> u32 {
  claim every x in 0..side {
    has_bit32(result, x) == if x == 0 { has_bit32(west, 31) } else { has_bit32(here, x - 1) }
  }

  (here <<% 1) | (west >> 31)
}

pub inline fn from_right(here: u32, east: u32) -> u32 {
  claim every x in 0..side {
    has_bit32(result, x) == if x == 31 { has_bit32(east, 0) } else { has_bit32(here, x + 1) }
  }

  (here >> 1) | (east <<% 31)
}

// A wall throws nothing, so its place is free for the cell's own last throw.
pub inline fn Around.bounce(edit self, own: Plane, masks: Masks) {
  claim every spot: Spot {
    if (old self).avoids_walls(spot, masks) {
      @total(spot) == (old self).total(spot) + bounced(spot, own, masks)
    }
  }

  for k in 0..words {
    @left[k] |= own[k] & masks.left_wall[k]
    @right[k] |= own[k] & masks.right_wall[k]
    @partner[k] |= own[k] & masks.partner_wall[k]
    @outer[k] |= own[k] & masks.outer_wall[k]
  }
}

// A tile in the middle of a narrow turn.
data Narrow { ones: [Plane; 2], twos: [Plane; 2], thrown: [Plane; 2] }

// Gathers what the other color threw, and one plane of the inflow, and topples.
inline fn Narrow.topple(
  edit self,
  color: Color,
  inflow: Inflow,
  plane: Int,
  terrain: Terrain,
  is_smooth: Bool,
) {
  require 0 <= plane < 3
  spec is_valid =
    (old self).is_on(terrain) and inflow.is_valid(terrain) and suits(terrain, is_smooth)
  claim @ones[1 - color] == (old @ones)[1 - color]
    and @twos[1 - color] == (old @twos)[1 - color]
    and @thrown[1 - color] == (old @thrown)[1 - color]
  claim if is_valid { @is_on(terrain) }

  // So a cell topples exactly if it has reached four chips.
  claim every spot: Spot {
    if is_valid and spot.color() == color and spot.is_in(terrain[color].floor) {
      @resting(spot) + 4 * spot.bit(@thrown[color])
        == (old self).resting(spot)
          + inflow.beside((old @thrown)[1 - color], 1 - color, plane).total(spot)
          + bounced(spot, (old @thrown)[color], terrain[color])
    }
  }

  other = 1 - color
  var chips = around(
    color,
    @thrown[other],
    inflow.north[other][plane],
    inflow.south[other][plane],
    inflow.west[other][plane],
    inflow.east[other][plane],
  )

  prove every spot: Spot {
    if is_valid and spot.color() == color {
      chips.avoids_walls(spot, terrain[color])
        and chips.total(spot) == inflow.beside(@thrown[other], other, plane).total(spot)
    }
  } by {
    nothing_comes_from_walls(terrain, inflow, plane, @thrown[other], spot, chips)
  }

  if not is_smooth { chips.bounce(@thrown[color], terrain[color]) }

  // The outer neighbor takes longest to line up, so it's added last.
  (sum, first_carry) = add_planes(chips.left, chips.right, chips.partner)
  (ones, second_carry) = add_planes(sum, @ones[color], chips.outer)
  (twos, fours) = add_planes(first_carry, @twos[color], second_carry)
  (@ones[color], @twos[color]) = (ones, twos)
  @thrown[color] = if is_smooth { fours } else { lanes.both(fours, terrain[color].floor) }
}

inline fn Narrow.round(
  edit self,
  inflow: Inflow,
  plane: Int,
  terrain: Terrain,
  is_smooth: Bool,
) -> (Plane, Plane) {
  require 0 <= plane < 3
  spec is_valid =
    (old self).is_on(terrain) and inflow.is_valid(terrain) and suits(terrain, is_smooth)
  claim if is_valid { @is_on(terrain) }
  claim every spot: Spot {
    if is_valid and is_floor(terrain, spot) {
      @held(spot, terrain)
        == (old self).held(spot, terrain)
          + inflow.onto(spot, plane)
          + gain(spot, result.0, result.1, terrain)
    }
  }

  @topple(0, inflow, plane, terrain, is_smooth)
  @topple(1, inflow, plane, terrain, is_smooth)
  (@thrown[0], @thrown[1])
}

// Runs a narrow turn, and returns its outflow, which it doesn't tally. Pass `is_smooth` as a
// literal, to get a loop for each.
pub inline fn narrow_turn(
  edit tile: Tile,
  inflow: Inflow,
  terrain: Terrain,
  is_smooth: Bool,
) -> Outflow {
  spec is_valid =
    Narrow.of(old tile).is_on(terrain) and inflow.is_valid(terrain) and suits(terrain, is_smooth)

  claim if is_valid { Narrow.of(tile).is_on(terrain) }

  // Each cell gets all of its inflow, and chips move just as the topplings in the outflow say.
  claim every spot: Spot {
    if is_valid and is_floor(terrain, spot) {
      held(tile, spot, terrain) - held(old tile, spot, terrain)
        == inflow.onto(spot, 0)
          + gain(spot, result[0][0], result[1][0], terrain)
          + 2 * (inflow.onto(spot, 1) + gain(spot, result[0][1], result[1][1], terrain))
          + 4 * (inflow.onto(spot, 2) + gain(spot, result[0][2], result[1][2], terrain))
    }
  }

  var now = Narrow {
    ones: [tile[0].ones, tile[1].ones],
    twos: [tile[0].twos, tile[1].twos],
    thrown: [tile[0].thrown, tile[1].thrown],
  }

  // A cell can take only one chip from each side in a round. So the inflow's ones come in the first
  // round, its twos in each of the next two, and its fours in each of the last four.
  first = now.round(inflow, 0, terrain, is_smooth)
  second = now.round(inflow, 1, terrain, is_smooth)
  (ones_of_three, early_twos) = add_pairs(first, second, now.round(inflow, 1, terrain, is_smooth))
  fourth = now.round(inflow, 2, terrain, is_smooth)
  (ones_of_five, middle_twos) =
    add_pairs(ones_of_three, fourth, now.round(inflow, 2, terrain, is_smooth))
  sixth = now.round(inflow, 2, terrain, is_smooth)
  (ones, late_twos) = add_pairs(ones_of_five, sixth, now.round(inflow, 2, terrain, is_smooth))
  (twos, fours) = add_pairs(early_twos, middle_twos, late_twos)

  for color in 0..2 {
    edit half = tile[color]
    (half.ones, half.twos, half.thrown) = (now.ones[color], now.twos[color], now.thrown[color])
  }

  [[ones.0, twos.0, fours.0], [ones.1, twos.1, fours.1]]
}

inline fn add_pairs(
  a: (Plane, Plane),
  b: (Plane, Plane),
  c: (Plane, Plane),
) -> ((Plane, Plane), (Plane, Plane)) {
  claim every terrain: Terrain {
    every spot: Spot {
      gain(spot, a.0, a.1, terrain) + gain(spot, b.0, b.1, terrain) + gain(spot, c.0, c.1, terrain)
        == gain(spot, result.0.0, result.0.1, terrain)
          + 2 * gain(spot, result.1.0, result.1.1, terrain)
    }
  } by {
    neighbors_add_up(spot, a.0, b.0, c.0, result.0.0, result.1.0)
    neighbors_add_up(spot, a.1, b.1, c.1, result.0.1, result.1.1)
  }

  (even, odd) = (add_planes(a.0, b.0, c.0), add_planes(a.1, b.1, c.1))
  ((even.0, odd.0), (even.1, odd.1))
}

// Adds a turn's topplings to the tally, and returns the carry that doesn't fit in it.
pub inline fn Half.count<n>(edit self, topplings: [Plane; n]) -> Plane {
  require n >= 1
  claim every spot: Spot {
    n > tally_width
      or spot.value(@tally, tally_width) + 32 * spot.bit(result)
        == spot.value(old @tally, tally_width) + spot.value(topplings, n)
  }

  var carry = copy topplings[0]
  for at in 0..tally_width {
    if 0 < at < n {
      (@tally[at], carry) = add_planes(@tally[at], topplings[at], carry)
    } else {
      (@tally[at], carry) = lanes.add_two_planes(@tally[at], carry)
    }
  }

  carry
}
