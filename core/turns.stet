// The inner loops. A tile's turn is seven rounds, in each of which one color topples and then the
// other. What it throws over its edges waits in its outflow for its neighbors' next turns.
//
// A cell with n chips topples n / 4 times at once. So the low two bits of its count are what it
// keeps, and the higher bits are what it throws to each neighbor. A turn is narrow if no throw is
// more than 1, and then the whole tile stays in registers. Only a tall heap needs a wide one.

import ./lanes { Color, Plane, add_bits, add_planes, blank, choose, upper_cells, words }
import ./terrain { Masks, Terrain }

// The most that three planes can count.
const rounds = 7

pub const tally_width = 5

// The cells of one color. Where there's no floor, `ones` and `twos` mean nothing.
pub data Half {
  ones: Plane = blank,
  twos: Plane = blank,

  // The cells that toppled in the last round, whose chips are still in the air inside the tile.
  thrown: Plane = blank,

  // How often each cell has toppled, apart from what has been moved to a Tall.
  tally: [Plane; tally_width] = [blank, blank, blank, blank, blank],
}

pub type Tile = [Half; 2]

// For each color, how often each cell toppled in a turn.
pub type Outflow = [[Plane; 3]; 2]

pub const no_outflow: Outflow = [[blank; 3]; 2]

// The outflows of the four tiles around one.
pub data Inflow { north: read Outflow, south: read Outflow, west: read Outflow, east: read Outflow }

// Which cells have a neighbor that's set, for each of their four neighbors.
data Around { left: Plane, right: Plane, partner: Plane, outer: Plane }

// Lines up the other color's planes, from a tile and the four around it, with the cells of `color`.
inline fn around(
  color: Color,
  here: Plane,
  north: Plane,
  south: Plane,
  west: Plane,
  east: Plane,
) -> Around {
  var left = blank, right = blank, above = blank, below = blank, outer = blank
  for k in 0..words {
    above[k] = if k == 0 { north[words - 1] } else { here[k - 1] }
  }

  for k in 0..words {
    below[k] = if k == words - 1 { south[0] } else { here[k + 1] }
  }

  for k in 0..words {
    left[k] = (here[k] <<% 1) | (west[k] >> 31)
    right[k] = (here[k] >> 1) | (east[k] <<% 31)
    outer[k] = choose(upper_cells(color), above[k], below[k])
  }

  Around { left, right, partner: here, outer }
}

// A wall throws nothing, so its place is free for the cell's own last throw.
inline fn Around.bounce(edit self, own: Plane, masks: Masks) {
  for k in 0..words {
    @left[k] |= own[k] & masks.left_wall[k]
    @right[k] |= own[k] & masks.right_wall[k]
    @partner[k] |= own[k] & masks.partner_wall[k]
    @outer[k] |= own[k] & masks.outer_wall[k]
  }
}

// A tile in the middle of a narrow turn.
data Narrow { ones: [Plane; 2], twos: [Plane; 2], thrown: [Plane; 2] }

// Gathers what the other color threw, and one plane of the inflow, and topples.
inline fn Narrow.topple(
  edit self,
  color: Color,
  inflow: Inflow,
  plane: Int,
  terrain: Terrain,
  is_smooth: Bool,
) {
  require 0 <= plane < 3

  other = 1 - color
  var chips = around(
    color,
    @thrown[other],
    inflow.north[other][plane],
    inflow.south[other][plane],
    inflow.west[other][plane],
    inflow.east[other][plane],
  )

  if not is_smooth { chips.bounce(@thrown[color], terrain[color]) }

  // The outer neighbor takes longest to line up, so it's added last.
  (sum, first_carry) = add_planes(chips.left, chips.right, chips.partner)
  (ones, second_carry) = add_planes(sum, @ones[color], chips.outer)
  (twos, fours) = add_planes(first_carry, @twos[color], second_carry)
  (@ones[color], @twos[color]) = (ones, twos)
  @thrown[color] = if is_smooth { fours } else { lanes.both(fours, terrain[color].floor) }
}

inline fn Narrow.round(
  edit self,
  inflow: Inflow,
  plane: Int,
  terrain: Terrain,
  is_smooth: Bool,
) -> (Plane, Plane) {
  require 0 <= plane < 3

  @topple(0, inflow, plane, terrain, is_smooth)
  @topple(1, inflow, plane, terrain, is_smooth)
  (@thrown[0], @thrown[1])
}

// Runs a narrow turn, and returns its outflow, which it doesn't tally. The cells of `sparks` topple
// in the first round, whatever they hold. Pass `is_smooth` as a literal, to get a loop for each.
pub inline fn narrow_turn(
  edit tile: Tile,
  inflow: Inflow,
  sparks: [Plane; 2],
  terrain: Terrain,
  is_smooth: Bool,
) -> Outflow {
  var now = Narrow {
    ones: [tile[0].ones, tile[1].ones],
    twos: [tile[0].twos, tile[1].twos],
    thrown: [tile[0].thrown, tile[1].thrown],
  }

  // A cell can take only one chip from each side in a round. So the inflow's ones come in the first
  // round, its twos in each of the next two, and its fours in each of the last four.
  now.topple(0, inflow, 0, terrain, is_smooth)
  now.thrown[0] = lanes.either(now.thrown[0], sparks[0])
  now.topple(1, inflow, 0, terrain, is_smooth)
  now.thrown[1] = lanes.either(now.thrown[1], sparks[1])
  first = (now.thrown[0], now.thrown[1])
  second = now.round(inflow, 1, terrain, is_smooth)
  (ones_of_three, early_twos) = add_pairs(first, second, now.round(inflow, 1, terrain, is_smooth))
  fourth = now.round(inflow, 2, terrain, is_smooth)
  (ones_of_five, middle_twos) =
    add_pairs(ones_of_three, fourth, now.round(inflow, 2, terrain, is_smooth))
  sixth = now.round(inflow, 2, terrain, is_smooth)
  (ones, late_twos) = add_pairs(ones_of_five, sixth, now.round(inflow, 2, terrain, is_smooth))
  (twos, fours) = add_pairs(early_twos, middle_twos, late_twos)

  for color in 0..2 {
    edit half = tile[color]
    (half.ones, half.twos, half.thrown) = (now.ones[color], now.twos[color], now.thrown[color])
  }

  [[ones.0, twos.0, fours.0], [ones.1, twos.1, fours.1]]
}

inline fn add_pairs(
  a: (Plane, Plane),
  b: (Plane, Plane),
  c: (Plane, Plane),
) -> ((Plane, Plane), (Plane, Plane)) {
  (even, odd) = (add_planes(a.0, b.0, c.0), add_planes(a.1, b.1, c.1))
  ((even.0, odd.0), (even.1, odd.1))
}

// Adds a narrow turn's topplings to the tally, and returns the carry that doesn't fit in it.
pub inline fn Half.count(edit self, topplings: [Plane; 3]) -> Plane {
  var carry = blank
  for at in 0..3 {
    (@tally[at], carry) = add_planes(@tally[at], topplings[at], carry)
  }

  for at in 3..tally_width { (@tally[at], carry) = add_planes(@tally[at], blank, carry) }
  carry
}

// The wider lanes that the cells of one color have around a tall heap.
pub data Tall {
  // Chips that the next turn, which has to be wide, will add.
  poured: List<Plane> = [],

  // While the throws are wide, this has the ones, the twos and then the throws.
  counts: List<Plane> = [],

  // The whole outflow of the last wide turn.
  outflow: List<Plane> = [],
  tally: List<Plane> = [],
}

pub type Side = north | south | west | east

// Adds what a neighbor's cells of the other color threw over to the chips for `color`.
pub simd fn receive(edit chips: List<Plane>, color: Color, side: Side, outflow: [Plane]) {
  lanes.add_by(edit chips, outflow.size, at => match side {
    :north => around(color, blank, outflow[at], blank, blank, blank).outer
    :south => around(color, blank, blank, outflow[at], blank, blank).outer
    :west => around(color, blank, blank, blank, outflow[at], blank).left
    :east => around(color, blank, blank, blank, blank, outflow[at]).right
  })

  lanes.trim(edit chips)
}

// Runs a wide turn, and tallies it. Returns whether the next turn has to be wide too.
pub simd fn wide_turn(
  edit tile: Tile,
  edit talls: [Tall; 2],
  terrain: Terrain,
  is_smooth: Bool,
) -> Bool {
  for color, edit tall in talls {
    half = tile[color]
    if tall.counts.is_empty() { tall.counts.extend([half.ones, half.twos, half.thrown]) }
    tall.outflow.clear()
  }

  for round in 0..rounds {
    for color in 0..2 {
      talls.edit_two(color, 1 - color, (edit own, edit other) => {
        own.counts.grow_to(other.counts.size, blank)
        if is_smooth {
          gather(edit own.counts, other.counts, color, terrain[color], true)
        } else {
          gather(edit own.counts, other.counts, color, terrain[color], false)
        }

        if round == 0 { lanes.add(edit own.counts, own.poured) }
        lanes.trim(edit own.counts, keep: 3)
        lanes.add_by(edit own.outflow, own.counts.size - 2, at => own.counts[at + 2])
      })
    }
  }

  stays_wide = talls[0].counts.size > 3 or talls[1].counts.size > 3
  for color, edit tall in talls {
    edit half = tile[color]
    (half.ones, half.twos, half.thrown) = (tall.counts[0], tall.counts[1], tall.counts[2])
    if not stays_wide { tall.counts.clear() }
    tall.poured.clear()
    lanes.add(edit tall.tally, tall.outflow)
  }

  stays_wide
}

// Replaces one color's counts by what rests on its cells plus what was thrown at them. Four numbers
// of any width, plus 3, always fit in two bits more.
inline fn gather(edit own: [Plane], other: [Plane], color: Color, masks: Masks, is_smooth: Bool) {
  require own.size >= 3

  // The resting chips come in as the adders' first carries: one for the ones, two for the twos.
  var first = copy own[0], second = copy own[1], third = copy own[1]
  for at in 2..own.size {
    var chips =
      around(color, if at < other.size { other[at] } else { blank }, blank, blank, blank, blank)
    if not is_smooth { chips.bounce(own[at], masks) }
    var sum = blank
    for k in 0..words {
      (across, first_carry) = add_bits(chips.left[k], chips.right[k], first[k])
      (upright, second_carry) = add_bits(chips.partner[k], chips.outer[k], second[k])
      (sum[k], third[k]) = add_bits(across, upright, third[k])
      (first[k], second[k]) = (first_carry, second_carry)
    }

    own[at - 2] = if is_smooth { sum } else { lanes.both(sum, masks.floor) }
  }

  (low, high) = add_planes(first, second, third)
  own[own.size - 2] = lanes.both(low, masks.floor)
  own[own.size - 1] = lanes.both(high, masks.floor)
}
