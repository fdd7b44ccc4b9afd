// The inner loops for a busy move, and calm.stet has the one for a calm move. A tile's turn is
// seven rounds, in each of which one color topples and then the other. What it throws over its
// edges waits in its outflow for its neighbors' next turns.
//
// A cell with n chips topples n / 4 times at once. So the low two bits of its count are what it
// keeps, and the higher bits are what it throws to each neighbor. A turn is narrow if no throw is
// more than 1, and then the whole tile stays in registers. Only a tall heap needs a wide one.

import ./lanes { Color, Plane, add_planes, blank, choose, upper_cells, words }
import ./terrain { Masks, Terrain }

// The most that three planes can count.
const rounds = 7

pub const tally_width = 5

// The cells of one color. Where there's no floor, `ones` and `twos` mean nothing.
pub data Half {
  ones: Plane = blank,
  twos: Plane = blank,

  // The cells that toppled in the last round, whose chips are still in the air inside the tile.
  // Once a move is calm, it's the cells that have four chips more than their ones and twos.
  thrown: Plane = blank,

  // How often each cell has toppled, apart from what has been moved to a Tall.
  tally: [Plane; tally_width] = [blank, blank, blank, blank, blank],
}

pub type Tile = [Half; 2]

// For each color, how often each cell toppled in a turn.
pub type Outflow = [[Plane; 3]; 2]

pub const no_outflow: Outflow = [[blank; 3]; 2]

// The outflows of the four tiles around one.
pub data Inflow { north: read Outflow, south: read Outflow, west: read Outflow, east: read Outflow }

// Which cells have a neighbor that's set, for each of their four neighbors.
pub data Around { left: Plane, right: Plane, partner: Plane, outer: Plane }

// Lines up the other color's planes, from a tile and the four around it, with the cells of `color`.
pub inline fn around(
  color: Color,
  here: Plane,
  north: Plane,
  south: Plane,
  west: Plane,
  east: Plane,
) -> Around {
  var left = blank, right = blank, above = blank, below = blank, outer = blank
  for k in 0..words {
    above[k] = if k == 0 { north[words - 1] } else { here[k - 1] }
  }

  for k in 0..words {
    below[k] = if k == words - 1 { south[0] } else { here[k + 1] }
  }

  for k in 0..words {
    left[k] = (here[k] <<% 1) | (west[k] >> 31)
    right[k] = (here[k] >> 1) | (east[k] <<% 31)
    outer[k] = choose(upper_cells(color), above[k], below[k])
  }

  Around { left, right, partner: here, outer }
}

// A wall throws nothing, so its place is free for the cell's own last throw.
pub inline fn Around.bounce(edit self, own: Plane, masks: Masks) {
  for k in 0..words {
    @left[k] |= own[k] & masks.left_wall[k]
    @right[k] |= own[k] & masks.right_wall[k]
    @partner[k] |= own[k] & masks.partner_wall[k]
    @outer[k] |= own[k] & masks.outer_wall[k]
  }
}

// A tile in the middle of a narrow turn.
data Narrow { ones: [Plane; 2], twos: [Plane; 2], thrown: [Plane; 2] }

// Gathers what the other color threw, and one plane of the inflow, and topples.
inline fn Narrow.topple(
  edit self,
  color: Color,
  inflow: Inflow,
  plane: Int,
  terrain: Terrain,
  is_smooth: Bool,
) {
  require 0 <= plane < 3

  other = 1 - color
  var chips = around(
    color,
    @thrown[other],
    inflow.north[other][plane],
    inflow.south[other][plane],
    inflow.west[other][plane],
    inflow.east[other][plane],
  )

  if not is_smooth { chips.bounce(@thrown[color], terrain[color]) }

  // The outer neighbor takes longest to line up, so it's added last.
  (sum, first_carry) = add_planes(chips.left, chips.right, chips.partner)
  (ones, second_carry) = add_planes(sum, @ones[color], chips.outer)
  (twos, fours) = add_planes(first_carry, @twos[color], second_carry)
  (@ones[color], @twos[color]) = (ones, twos)
  @thrown[color] = if is_smooth { fours } else { lanes.both(fours, terrain[color].floor) }
}

inline fn Narrow.round(
  edit self,
  inflow: Inflow,
  plane: Int,
  terrain: Terrain,
  is_smooth: Bool,
) -> (Plane, Plane) {
  require 0 <= plane < 3

  @topple(0, inflow, plane, terrain, is_smooth)
  @topple(1, inflow, plane, terrain, is_smooth)
  (@thrown[0], @thrown[1])
}

// Runs a narrow turn, and returns its outflow, which it doesn't tally. Pass `is_smooth` as a
// literal, to get a loop for each.
pub inline fn narrow_turn(
  edit tile: Tile,
  inflow: Inflow,
  terrain: Terrain,
  is_smooth: Bool,
) -> Outflow {
  var now = Narrow {
    ones: [tile[0].ones, tile[1].ones],
    twos: [tile[0].twos, tile[1].twos],
    thrown: [tile[0].thrown, tile[1].thrown],
  }

  // A cell can take only one chip from each side in a round. So the inflow's ones come in the first
  // round, its twos in each of the next two, and its fours in each of the last four.
  first = now.round(inflow, 0, terrain, is_smooth)
  second = now.round(inflow, 1, terrain, is_smooth)
  (ones_of_three, early_twos) = add_pairs(first, second, now.round(inflow, 1, terrain, is_smooth))
  fourth = now.round(inflow, 2, terrain, is_smooth)
  (ones_of_five, middle_twos) =
    add_pairs(ones_of_three, fourth, now.round(inflow, 2, terrain, is_smooth))
  sixth = now.round(inflow, 2, terrain, is_smooth)
  (ones, late_twos) = add_pairs(ones_of_five, sixth, now.round(inflow, 2, terrain, is_smooth))
  (twos, fours) = add_pairs(early_twos, middle_twos, late_twos)

  for color in 0..2 {
    edit half = tile[color]
    (half.ones, half.twos, half.thrown) = (now.ones[color], now.twos[color], now.thrown[color])
  }

  [[ones.0, twos.0, fours.0], [ones.1, twos.1, fours.1]]
}

inline fn add_pairs(
  a: (Plane, Plane),
  b: (Plane, Plane),
  c: (Plane, Plane),
) -> ((Plane, Plane), (Plane, Plane)) {
  (even, odd) = (add_planes(a.0, b.0, c.0), add_planes(a.1, b.1, c.1))
  ((even.0, odd.0), (even.1, odd.1))
}

// Adds a turn's topplings to the tally, and returns the carry that doesn't fit in it.
pub inline fn Half.count<n>(edit self, topplings: [Plane; n]) -> Plane {
  require n >= 1

  var carry = copy topplings[0]
  for at in 0..tally_width {
    if 0 < at < n {
      (@tally[at], carry) = add_planes(@tally[at], topplings[at], carry)
    } else {
      for k in 0..words {
        (@tally[at][k], carry[k]) = (@tally[at][k] ^ carry[k], @tally[at][k] & carry[k])
      }
    }
  }

  carry
}

// The wider lanes that a tile has around a tall heap.
pub data Tall {
  // For each color, chips that the next turn will add.
  poured: [List<Plane>; 2] = [[], []],

  // The planes of the last round's throws, above the lowest.
  thrown: List<[Plane; 2]> = [],

  // If the last turn was wide, an outflow for each plane of its throws.
  outflow: List<Outflow> = [],

  // For each color, topplings that the tile's own tally doesn't have.
  tally: [List<Plane>; 2] = [[], []],
}

// For each side, an outflow for each plane. A missing one is blank.
pub data WideInflow { north: [Outflow], south: [Outflow], west: [Outflow], east: [Outflow] }

// Scratch space for one plane of a wide turn. For each color, it has the throws from before the
// turn, and then those of each round.
pub type Throws = [[Plane; rounds + 1]; 2]

// Runs a wide turn, and tallies it. It works as a narrow one does, in each plane.
pub simd fn wide_turn(
  edit tile: Tile,
  edit tall: Tall,
  edit scratch: List<Throws>,
  inflow: WideInflow,
  terrain: Terrain,
  is_smooth: Bool,
) {
  // Four numbers of any width, plus 3, fit in two bits more. So only poured chips widen the throws.
  arriving = max(max(inflow.north.size, inflow.south.size), max(inflow.west.size, inflow.east.size))
  poured = max(tall.poured[0].size, tall.poured[1].size)
  width = max(max(2, arriving), max(tall.thrown.size + 1, poured - 2)) + Int(poured > 0)
  while scratch.size < width { scratch.push([[blank; rounds + 1]; 2]) }
  edit throws = scratch[..width]
  for color in 0..2 {
    throws[0][color][0] = tile[color].thrown
    for at in 1..width {
      throws[at][color][0] = if at <= tall.thrown.size { tall.thrown[at - 1][color] } else { blank }
    }
  }

  if is_smooth {
    wide_rounds(edit tile, edit throws, tall.poured, inflow, terrain, true)
  } else {
    wide_rounds(edit tile, edit throws, tall.poured, inflow, terrain, false)
  }

  if poured > 0 { tall.poured = [[], []] }
  tall.keep(throws)
  (tile[0].thrown, tile[1].thrown) = (throws[0][0][rounds], throws[0][1][rounds])
}

inline fn wide_rounds(
  edit tile: Tile,
  edit throws: [Throws],
  poured: [List<Plane>; 2],
  inflow: WideInflow,
  terrain: Terrain,
  is_smooth: Bool,
) {
  require throws.size >= 2

  for round in 0..rounds {
    gather(edit tile[0], edit throws, round, 0, inflow, terrain[0], is_smooth)
    if round == 0 and not poured[0].is_empty() { pour(edit tile[0], edit throws, 0, poured[0]) }
    gather(edit tile[1], edit throws, round, 1, inflow, terrain[1], is_smooth)
    if round == 0 and not poured[1].is_empty() { pour(edit tile[1], edit throws, 1, poured[1]) }
  }
}

// Adds what was thrown at one color to what rests on it, which gives its throws for this round.
inline fn gather(
  edit half: Half,
  edit throws: [Throws],
  round: Int,
  color: Color,
  inflow: WideInflow,
  masks: Masks,
  is_smooth: Bool,
) {
  require throws.size >= 2, 0 <= round < rounds

  // The resting chips come in as the adders' first carries: one for the ones, two for the twos.
  var carries = [half.ones, half.twos, half.twos]
  half.ones = add_four(edit carries, thrown_at(throws, 0, round, color, inflow, masks, is_smooth))
  half.twos = add_four(edit carries, thrown_at(throws, 1, round, color, inflow, masks, is_smooth))
  floor = if is_smooth { lanes.full } else { masks.floor }
  for at in 2..throws.size {
    sum = add_four(edit carries, thrown_at(throws, at, round, color, inflow, masks, is_smooth))
    throws[at - 2][color][round + 1] = lanes.both(sum, floor)
  }

  (low, high) = add_planes(carries[0], carries[1], carries[2])
  throws[throws.size - 2][color][round + 1] = lanes.both(low, floor)
  throws[throws.size - 1][color][round + 1] = lanes.both(high, floor)
}

// One plane of what lands on a color in a round.
inline fn thrown_at(
  throws: [Throws],
  at: Size,
  round: Int,
  color: Color,
  inflow: WideInflow,
  masks: Masks,
  is_smooth: Bool,
) -> Around {
  require at < throws.size, 0 <= round < rounds

  (other, part) = (1 - color, Int(round >= 1) + Int(round >= 3))
  var chips = around(
    color,
    throws[at][other][round + color],
    plane_of(inflow.north, at)[other][part],
    plane_of(inflow.south, at)[other][part],
    plane_of(inflow.west, at)[other][part],
    plane_of(inflow.east, at)[other][part],
  )

  if not is_smooth { chips.bounce(throws[at][color][round], masks) }
  chips
}

inline fn plane_of(outflow: [Outflow], at: Size) -> read Outflow {
  if at < outflow.size { outflow[at] } else { no_outflow }
}

// Adds one plane of four numbers, and returns that plane of their sum.
inline fn add_four(edit carries: [Plane; 3], chips: Around) -> Plane {
  (across, first) = add_planes(chips.left, chips.right, carries[0])
  (upright, second) = add_planes(chips.partner, chips.outer, carries[1])
  (sum, third) = add_planes(across, upright, carries[2])
  carries = [first, second, third]
  sum
}

// Adds chips to a color that has just gathered for the first round.
simd fn pour(edit half: Half, edit throws: [Throws], color: Color, chips: [Plane]) {
  var counts: List<Plane> = [half.ones, half.twos]
  for plane in throws { counts.push(plane[color][1]) }
  lanes.add(edit counts, chips)
  (half.ones, half.twos) = (counts[0], counts[1])
  for at, edit plane in throws { plane[color][1] = counts[at + 2] }
}

// Keeps what's needed of a wide turn's throws, in lanes that are no wider than they have to be.
inline fn Tall.keep(edit self, throws: [Throws]) {
  @thrown.clear()
  @outflow.clear()
  @outflow.reserve_exact(throws.size)
  var thrown_width = 1, outflow_width = 1
  for at, plane in throws {
    (even, odd) = (count_rounds(plane[0]), count_rounds(plane[1]))
    @outflow.push([even, odd])
    if at > 0 { @thrown.push([plane[0][rounds], plane[1][rounds]]) }
    if not lanes.is_blank(lanes.either(plane[0][rounds], plane[1][rounds])) {
      thrown_width = at + 1
    }

    if not lanes.is_blank(lanes.either(lanes.any_of(even), lanes.any_of(odd))) {
      outflow_width = at + 1
    }
  }

  @thrown.truncate(thrown_width - 1)
  @outflow.truncate(outflow_width)
  for color in 0..2 { tally_up(edit @tally[color], @outflow, color) }
}

// In how many rounds each cell was set.
inline fn count_rounds(throws: [Plane; rounds + 1]) -> [Plane; 3] {
  (ones_of_three, early_twos) = add_planes(throws[1], throws[2], throws[3])
  (ones_of_five, middle_twos) = add_planes(ones_of_three, throws[4], throws[5])
  (ones, late_twos) = add_planes(ones_of_five, throws[6], throws[7])
  (twos, fours) = add_planes(early_twos, middle_twos, late_twos)
  [ones, twos, fours]
}

// Adds a wide turn's topplings to a tally. The outflow for plane n counts throws of 2^n.
inline fn tally_up(edit tally: List<Plane>, outflow: [Outflow], color: Color) {
  var carries = [blank, blank, blank], twos = blank, fours = blank, next_fours = blank
  lanes.add_by(edit tally, outflow.size + 3, at => {
    counts = plane_of(outflow, at)[color]
    sum = add_four(edit carries, Around {
      left: counts[0],
      right: twos,
      partner: fours,
      outer: blank,
    })

    (twos, fours, next_fours) = (counts[1], next_fours, counts[2])
    sum
  })
}
