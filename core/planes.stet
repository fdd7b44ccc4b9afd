// Chip counts are stored bit by bit. A plane has one bit of the count for each of 4,096 cells, so
// an operation on a word works on 64 cells. A list of planes is a count for each cell, lowest bit
// first, and its size is the width of each cell's lane.

pub const plane_rows = 64

pub type Plane = [u64; plane_rows]

pub const blank: Plane = [0; plane_rows]

// Adds three bits in each of 64 lanes, and returns the sums and the carries.
pub inline fn add_bits(a: u64, b: u64, c: u64) -> (u64, u64) {
  claim every lane in 0..64 {
    bit(a, lane) + bit(b, lane) + bit(c, lane) == bit(result.0, lane) + 2 * bit(result.1, lane)
  }

  (a ^ b ^ c, (a & b) | (c & (a ^ b)))
}

spec fn bit(word: u64, lane: Int) -> Int {
  require 0 <= lane < 64

  Int((word >> lane) & 1)
}

// Counts the cells that are set.
pub simd fn count(plane: Plane) -> Int {
  var total: u64 = 0
  for word in plane { total = total +% u64(word.count_ones()) }
  Int(total)
}

// Adds `more` to each cell's count, and widens the lanes if they need it.
pub simd fn add(edit counts: List<Plane>, more: [Plane]) {
  counts.grow_to(more.size, blank)
  var carry = blank
  for at, edit plane in counts {
    addend = more.get(at) else blank
    for row in 0..plane_rows {
      (plane[row], carry[row]) = add_bits(plane[row], addend[row], carry[row])
    }
  }

  if carry != blank { counts.push(carry) }
}

// Adds to one cell's count, and widens the lanes if they need it.
pub fn add_to_cell(edit counts: List<Plane>, row: Int, lane: Int, chips: Int) {
  require 0 <= row < plane_rows, 0 <= lane < 64, chips >= 0

  var rest = u64(chips), at = 0
  while rest > 0 {
    counts.grow_to(at + 1, blank)
    edit word = counts[at][row]
    rest += (word >> lane) & 1
    word = (word & ~(u64(1) << lane)) | ((rest & 1) << lane)
    rest >>= 1
    at += 1
  }
}

// Returns counts of `chips` in the given cells, and of 0 in the others.
pub fn uniform(cells: Plane, chips: Int) -> List<Plane> {
  require chips >= 0

  List.filled_by(u64(chips).bit_width(), at => if (chips >> at) & 1 == 1 { cells } else { blank })
}
