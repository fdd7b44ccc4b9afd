// The form that chips take while they topple, in which one vector works on 512 cells.
//
// A tile is 32 by 32 cells, colored like a checkerboard, so that a cell's neighbors all have the
// other color. A plane has a bit for each cell of one color. Word n has those of rows 2n and 2n +
// 1, each at the bit for its column. So three of a cell's neighbors are in its own word of the
// other color: those to its left and right, and its partner in the other row. The fourth, its outer
// neighbor, is in the word before or after.
//
// A list of planes is a count for each cell, lowest bit first. Its size is the width of the lanes.

part proofs/lanes

import ./grid { Bitmap, is_set, no_cells, side }

pub const words = side / 2

pub type Plane = [u32; words]
pub type Color = Int where 0 <= it <= 1

pub const blank: Plane = [0; words]
pub const full: Plane = [u32.max_value(); words]

// A tile's column or row.
pub type Offset = Int where 0 <= it < side

// A cell of a tile.
pub data Spot { x: Offset, y: Offset }

pub spec fn Spot.color(self) -> Color { (@x + @y) % 2 }

// Whether a plane of this cell's color has it.
pub spec fn Spot.is_in(self, plane: Plane) -> Bool { has_bit32(plane[@y / 2], @x) }

pub spec fn Spot.bit(self, plane: Plane) -> Int { Int(@is_in(plane)) }

pub spec fn Spot.count_in(self, counts: [Plane; 3]) -> Int {
  @bit(counts[0]) + 2 * @bit(counts[1]) + 4 * @bit(counts[2])
}

// This cell's count in the lowest planes of a list.
pub spec fn Spot.value(self, counts: [Plane], width: Int) -> Int {
  if width <= 0 { return 0 }
  @value(counts, width - 1) + @weight(counts.get(width - 1) else blank, width - 1)
}

pub spec fn Spot.total(self, counts: [Plane]) -> Int { @value(counts, counts.size) }

// What a plane adds to this cell's count, if it's at this position among the planes.
pub spec fn Spot.weight(self, plane: Plane, at: Int) -> Int {
  if at >= 0 and @is_in(plane) { 1 << at } else { 0 }
}

// The bits of a word that are for cells in the upper of its two rows.
pub inline fn upper_cells(color: Color) -> u32 {
  claim every x in 0..side { has_bit32(result, x) == (x % 2 == color) }

  if color == 0 { 0x5555_5555 } else { 0xaaaa_aaaa }
}

// Takes the bits of `mask` from one word, and the rest from another.
pub inline fn choose(mask: u32, chosen: u32, other: u32) -> u32 {
  (chosen & mask) | (other & ~mask)
}

// A plane for each color.
pub inline fn split(cells: Bitmap) -> [Plane; 2] {
  claim every spot: Spot {
    spot.is_in(result[spot.color()]) == is_set(cells, spot.x, spot.y)
  }

  var upper = blank, lower = blank, even = blank, odd = blank
  for k in 0..words { upper[k] = cells[2 * k] }
  for k in 0..words { lower[k] = cells[2 * k + 1] }
  for k in 0..words {
    even[k] = choose(upper_cells(0), upper[k], lower[k])
    odd[k] = choose(upper_cells(1), upper[k], lower[k])
  }

  [even, odd]
}

// The opposite of `split`.
pub inline fn join(even: Plane, odd: Plane) -> Bitmap {
  claim every spot: Spot {
    is_set(result, spot.x, spot.y) == spot.is_in(if spot.color() == 0 { even } else { odd })
  }

  var cells = no_cells
  for k in 0..words {
    cells[2 * k] = choose(upper_cells(0), even[k], odd[k])
    cells[2 * k + 1] = choose(upper_cells(1), even[k], odd[k])
  }

  cells
}

// Takes the cells of one color that are in upper rows from one plane, and the rest from another.
pub inline fn by_row(color: Color, upper: Plane, lower: Plane) -> Plane {
  claim every spot: Spot {
    spot.color() != color
      or spot.is_in(result) == spot.is_in(if spot.y % 2 == 0 { upper } else { lower })
  }

  var cells = blank
  for k in 0..words { cells[k] = choose(upper_cells(color), upper[k], lower[k]) }
  cells
}

// Adds three bits in each of 32 lanes, and returns the sums and the carries.
pub inline fn add_bits(a: u32, b: u32, c: u32) -> (u32, u32) {
  claim every lane in 0..32 {
    bit(a, lane) + bit(b, lane) + bit(c, lane) == bit(result.0, lane) + 2 * bit(result.1, lane)
  }

  (a ^ b ^ c, (a & b) | (a & c) | (b & c))
}

spec fn bit(word: u32, lane: Int) -> Int {
  require 0 <= lane < 32

  Int((word >> lane) & 1)
}

pub inline fn add_planes(a: Plane, b: Plane, c: Plane) -> (Plane, Plane) {
  claim every spot: Spot {
    spot.bit(a) + spot.bit(b) + spot.bit(c) == spot.bit(result.0) + 2 * spot.bit(result.1)
  }

  var sums = blank, carries = blank
  for k in 0..words { (sums[k], carries[k]) = add_bits(a[k], b[k], c[k]) }
  (sums, carries)
}

pub inline fn add_two_planes(a: Plane, b: Plane) -> (Plane, Plane) {
  claim every spot: Spot {
    spot.bit(a) + spot.bit(b) == spot.bit(result.0) + 2 * spot.bit(result.1)
  }

  var sums = blank, carries = blank
  for k in 0..words { (sums[k], carries[k]) = (a[k] ^ b[k], a[k] & b[k]) }
  (sums, carries)
}

pub inline fn both(a: Plane, b: Plane) -> Plane {
  claim every spot: Spot { spot.is_in(result) == (spot.is_in(a) and spot.is_in(b)) }

  var cells = blank
  for k in 0..words { cells[k] = a[k] & b[k] }
  cells
}

pub inline fn either(a: Plane, b: Plane) -> Plane {
  claim every spot: Spot { spot.is_in(result) == (spot.is_in(a) or spot.is_in(b)) }

  var cells = blank
  for k in 0..words { cells[k] = a[k] | b[k] }
  cells
}

pub inline fn without(a: Plane, b: Plane) -> Plane {
  claim every spot: Spot { spot.is_in(result) == (spot.is_in(a) and not spot.is_in(b)) }

  var cells = blank
  for k in 0..words { cells[k] = a[k] & ~b[k] }
  cells
}

// The cells whose count isn't 0.
pub inline fn any_of(counts: [Plane]) -> Plane {
  var cells = blank
  for plane in counts { cells = either(cells, plane) }
  cells
}

// A bit for each word that has any of the bits of `mask`.
pub inline fn words_with(plane: Plane, mask: u32) -> u32 {
  claim every k in 0..32 { has_bit32(result, k) == (k < words and plane[k] & mask != 0) }

  var found: u32 = 0
  for k in 0..words {
    found |= if plane[k] & mask != 0 { u32(1) << k } else { 0 }
  }

  found
}

pub inline fn is_blank(plane: Plane) -> Bool {
  claim result == every k in 0..words { plane[k] == 0 }

  words_with(plane, u32.max_value()) == 0
}

// How many of a word's lowest bits are set.
pub spec fn ones_below(word: u32, end: Int) -> Int {
  if end <= 0 { 0 } else { ones_below(word, end - 1) + Int(has_bit32(word, end - 1)) }
}

// How many cells are set in a plane's first words.
pub spec fn count_before(plane: Plane, end: Int) -> Int {
  if end <= 0 or end > words {
    0
  } else {
    count_before(plane, end - 1) + ones_below(plane[end - 1], 32)
  }
}

// Counts the cells that are set.
pub inline fn count(plane: Plane) -> Int {
  claim result == count_before(plane, words)

  var total: u32 = 0
  for k in 0..words {
    invariant total == count_before(plane, k) and total <= 64 * k

    proof count_ones_counts(plane[k])
    total = total +% u32(plane[k].count_ones())
  }

  Int(total)
}

// Adds `more` to each cell's count, and widens the lanes if they need it.
pub simd fn add(edit counts: List<Plane>, more: [Plane]) {
  claim every spot: Spot {
    spot.total(counts) == spot.total(old counts) + spot.total(more)
  }

  widen(edit counts, more.size)
  var carry = blank
  for at, plane in more { carry = add_into(edit counts, at, plane, carry) }

  carry_on(edit counts, more.size, carry)
}

// The same, for counts that are `width` wide, and are worked out a plane at a time.
pub inline fn add_by(edit counts: List<Plane>, width: Size, more: fn(Size) -> Plane) {
  widen(edit counts, width)
  var carry = blank
  for at in 0..width { carry = add_into(edit counts, at, more(at), carry) }

  carry_on(edit counts, width, carry)
}

inline fn widen(edit counts: List<Plane>, width: Size) {
  claim counts.size >= width
  claim every spot: Spot { spot.total(counts) == spot.total(old counts) }

  // Lanes seldom widen, and many tiles have them, so there's no room to spare.
  if counts.size < width {
    counts.reserve_exact(width - counts.size)
    counts.grow_to(width, blank)
  }
}

// Adds a carry into one plane and those above it.
inline fn carry_on(edit counts: List<Plane>, from: Size, first: Plane) {
  require from <= counts.size
  claim every spot: Spot {
    spot.total(counts) == spot.total(old counts) + spot.weight(first, from)
  }

  var carry = first
  for at in from..counts.size {
    invariant every spot: Spot {
      spot.total(counts) + spot.weight(carry, at)
        == spot.total(old counts) + spot.weight(first, from)
    }

    carry = add_into(edit counts, at, blank, carry)
  }

  if not is_blank(carry) {
    spec earlier = counts
    counts.reserve_exact(1)
    counts.push(carry)
    prove every spot: Spot {
      spot.total(counts) == spot.total(earlier) + spot.weight(carry, earlier.size)
    }
  }
}

// Adds two planes into one of the counts', and returns the carry for the next.
inline fn add_into(edit counts: [Plane], at: Size, more: Plane, carry: Plane) -> Plane {
  require at < counts.size
  claim every spot: Spot {
    spot.total(counts) + spot.weight(result, at + 1)
      == spot.total(old counts) + spot.weight(more, at) + spot.weight(carry, at)
  } by {
    one_plane_differs(spot, counts, old counts, at, counts.size)
  }

  (sum, next) = add_planes(counts[at], more, carry)
  counts[at] = sum
  next
}

// Narrows the lanes to fit the largest count, but to no less than `keep` planes.
pub inline fn trim(edit counts: List<Plane>, keep: Size = 0) {
  while counts.size > keep and is_blank(counts[counts.size - 1]) { counts.pop() }
}

// The plane of a tile's cell, with only that cell set. Its color is that of x + y.
pub inline fn only(x: Size, y: Size) -> Plane {
  var plane = blank
  for k in 0..words {
    plane[k] = if u32(k) == u32(y % side / 2) { u32(1) << (x % side) } else { 0 }
  }

  plane
}

// Returns counts of `chips` in the given cells, and of 0 in the others.
pub fn uniform(cells: Plane, chips: Int) -> List<Plane> {
  require chips >= 0

  List.filled_by(u64(chips).bit_width(), at => if (chips >> at) & 1 == 1 { cells } else { blank })
}

// 1 if a plane of this cell's color has it, and otherwise 0.
pub inline fn bit_at(plane: Plane, x: Size, y: Size) -> Int {
  Int((plane[y % side / 2] >> (x % side)) & 1)
}

// The count of one of a tile's cells, given the planes of its color.
pub fn count_at(counts: [Plane], x: Size, y: Size) -> i128 {
  var total: i128 = 0
  for plane in reverse counts { total = 2 * total + bit_at(plane, x, y) }

  total
}
