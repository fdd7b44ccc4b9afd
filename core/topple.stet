// The inner loops, which topple one half of a tile at a time.
//
// A cell with n chips topples n / 4 times at once. So the low two bits of its count are what it
// keeps, and the higher bits are what it throws to each neighbor. Gathering adds up four neighbors'
// throws, which takes three full adders for each plane that they're wide.

import ./planes { Plane, add_bits, blank, plane_rows }
import ./tiling { Color, Terrain }

// The chips that rest on half of a tile, from 0 to 3 in each cell.
pub data Half { ones: Plane = blank, twos: Plane = blank }

pub fn Half.chips(self) -> Int { planes.count(@ones) + 2 * planes.count(@twos) }

// What the other color threw, in this tile and the four around it. A missing plane is all zeros.
pub data Inflow { here: [Plane], north: [Plane], south: [Plane], west: [Plane], east: [Plane] }

// The loops work on this many rows at once, which they keep in vector registers.
const band = 8

type Band = [u64; band]

const zeros: Band = [0; band]

// Adds the inflow to a half, and replaces `thrown` by how often each of its cells topples now. It
// reads as many planes of the inflow as `thrown` has, and four numbers of that width, plus 3,
// always fit in two bits more.
pub simd fn gather(
  edit half: Half,
  edit thrown: [Plane],
  inflow: Inflow,
  terrain: Terrain,
  color: Color,
) {
  width = thrown.size
  for top in 0..plane_rows by band {
    // The resting chips come in as the adders' first carries: one for the ones, two for the twos.
    var first = band_of(half.ones, top), second = band_of(half.twos, top), third = copy second
    floor = band_of(terrain.floor, top)
    for at in 0..width {
      var above = zeros, below = zeros, partner = zeros, side = zeros
      if at < inflow.here.size {
        here = inflow.here[at]
        partner = band_of(here, top)
        if top > 0 {
          above = band_of(here, top - 1)
        } else {
          for k in 0..band {
            above[k] = if k == 0 { 0 } else { here[k - 1] }
          }
        }

        if top < plane_rows - band {
          below = band_of(here, top + 1)
        } else {
          for k in 0..band {
            below[k] = if k == band - 1 { 0 } else { here[plane_rows - band + k + 1] }
          }
        }
      }

      if top == 0 and at < inflow.north.size {
        edge = inflow.north[at][plane_rows - 1]
        for k in 0..band {
          above[k] |= if k == 0 { edge } else { 0 }
        }
      }

      if top == plane_rows - band and at < inflow.south.size {
        edge = inflow.south[at][0]
        for k in 0..band {
          below[k] |= if k == band - 1 { edge } else { 0 }
        }
      }

      var west = zeros, east = zeros
      if at < inflow.west.size { west = band_of(inflow.west[at], top) }
      if at < inflow.east.size { east = band_of(inflow.east[at], top) }
      for k in 0..band { side[k] = side_of(partner[k], west[k], east[k], k, color) }

      // A wall throws nothing, so its place is free for the cell's own last throw.
      if terrain.walls is some(walls) {
        own = band_of(thrown[at], top)
        for k in 0..band {
          above[k] |= own[k] & walls.above[top + k]
          below[k] |= own[k] & walls.below[top + k]
          partner[k] |= own[k] & walls.partner[top + k]
          side[k] |= own[k] & walls.side[top + k]
        }
      }

      var sum = zeros
      for k in 0..band {
        (vertical, first_carry) = add_bits(above[k], below[k], first[k])
        (horizontal, second_carry) = add_bits(partner[k], side[k], second[k])
        (sum[k], third[k]) = add_bits(vertical, horizontal, third[k])
        (first[k], second[k]) = (first_carry, second_carry)
      }

      store(edit half, edit thrown, at, top, sum, floor)
    }

    var low = zeros, high = zeros
    for k in 0..band { (low[k], high[k]) = add_bits(first[k], second[k], third[k]) }
    store(edit half, edit thrown, width, top, low, floor)
    store(edit half, edit thrown, width + 1, top, high, floor)
  }
}

// Does what `gather` does for a width of 1, which is most of a game's work, without its branches.
pub simd fn gather_narrow(
  edit half: Half,
  edit thrown: Plane,
  inflow: Inflow,
  terrain: Terrain,
  color: Color,
) {
  (here, west, east) = (lowest(inflow.here), lowest(inflow.west), lowest(inflow.east))
  (north, south) = (lowest(inflow.north)[plane_rows - 1], lowest(inflow.south)[0])
  for row in 0..plane_rows {
    above = if row == 0 { north } else { here[row - 1] }
    below = if row == plane_rows - 1 { south } else { here[row + 1] }
    side = side_of(here[row], west[row], east[row], row, color)
    (vertical, first_carry) = add_bits(above, below, half.ones[row])
    (ones, second_carry) = add_bits(here[row], side, vertical)
    (twos, fours) = add_bits(first_carry, second_carry, half.twos[row])
    floor = terrain.floor[row]
    (half.ones[row], half.twos[row], thrown[row]) = (ones & floor, twos & floor, fours & floor)
  }
}

inline fn lowest(counts: [Plane]) -> read Plane {
  if counts.is_empty() { blank } else { counts[0] }
}

// Moves a row over by one lane, to line up the neighbors that aren't partners.
inline fn side_of(here: u64, west: u64, east: u64, row: Int, color: Color) -> u64 {
  from_west = (here <<% 1) | (west >> 63)
  from_east = (here >> 1) | (east <<% 63)
  if u64.wrap(row ^ color) & 1 == 0 { from_west } else { from_east }
}

inline fn band_of(plane: Plane, top: Int) -> Band {
  require 0 <= top <= plane_rows - band

  var rows = zeros
  for k in 0..band { rows[k] = plane[top + k] }
  rows
}

// Stores bit `at` of the new counts. Whatever landed on a wall or a drain is left out.
inline fn store(edit half: Half, edit thrown: [Plane], at: Int, top: Int, bits: Band, floor: Band) {
  require 0 <= top <= plane_rows - band

  edit plane = if at == 0 { half.ones } else if at == 1 { half.twos } else { thrown[at - 2] }
  for k in 0..band { plane[top + k] = bits[k] & floor[k] }
}

// What one plane of throws comes to, and which edges of its tile it may cross.
pub data Tally { topplings: Int, drained: Int, north: Bool, south: Bool, west: Bool, east: Bool }

// Counts one plane of throws, and marks its cells in `toppled`.
pub simd fn tally(thrown: Plane, edit toppled: Plane, terrain: Terrain) -> Tally {
  var topplings: u64 = 0, drained: u64 = 0
  for word in thrown { topplings = topplings +% u64(word.count_ones()) }
  for spill in terrain.spills {
    for row in 0..plane_rows {
      drained = drained +% u64((thrown[row] & spill[row]).count_ones())
    }
  }

  var lanes = zeros, used: u64 = 0
  for top in 0..plane_rows by band {
    rows = band_of(thrown, top)
    for k in 0..band {
      lanes[k] |= rows[k]
      toppled[top + k] |= rows[k]
    }
  }

  for word in lanes { used |= word }

  Tally {
    topplings: Int(topplings),
    drained: Int(drained),
    north: thrown[0] != 0,
    south: thrown[plane_rows - 1] != 0,
    west: used & 1 != 0,
    east: used >> 63 != 0,
  }
}
