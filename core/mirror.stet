// What a folded move's tiles receive from the tiles beyond its mirrors, which are their own images.
// Each function makes only the edges of an image's outflow that another tile reads.

import ./lanes { Plane, blank, choose, upper_cells, words }
import ./turns { Outflow }

// The lines that a folded move is mirrored in, where they run through cells. They're the first
// column, the first row, and the diagonal, right of which there are no tiles.
pub data Mirrors { west: Bool = false, north: Bool = false, diagonal: Bool = false }

pub type Mirror = west | north | diagonal

// The outflow of a tile's image in a mirror.
pub inline fn image(mirror: Mirror, outflow: Outflow) -> Outflow {
  (ones, twos, fours) = (
    image_of(mirror, outflow[0][0], outflow[1][0]),
    image_of(mirror, outflow[0][1], outflow[1][1]),
    image_of(mirror, outflow[0][2], outflow[1][2]),
  )

  [[ones.0, twos.0, fours.0], [ones.1, twos.1, fours.1]]
}

// The same for one bit of the counts.
pub inline fn image_of(mirror: Mirror, even: Plane, odd: Plane) -> (Plane, Plane) {
  match mirror {
    :west => (second_column_last(even), second_column_last(odd))
    :north => ([even[0]; words], [odd[0]; words])  // The last row is a copy of the second.
    :diagonal => transposed_edges(even, odd)
  }
}

inline fn second_column_last(plane: Plane) -> Plane {
  var moved = blank
  for k in 0..words { moved[k] = plane[k] <<% 30 }
  moved
}

const even_rows: Plane = [0, 2, 4, 6, 8, 10, 12, 14, 16, 18, 20, 22, 24, 26, 28, 30]

// Makes the first row the first column, and the last column the last row.
inline fn transposed_edges(even: Plane, odd: Plane) -> (Plane, Plane) {
  var last_row: u32 = 0, new_even = blank, new_odd = blank
  for k in 0..words {
    last_row |= ((odd[k] >> 31) | ((even[k] >> 31) <<% 1)) <<% Int(even_rows[k] & 31)
  }

  first_row = choose(upper_cells(0), even[0], odd[0])
  for k in 0..words {
    pair = first_row >> Int(even_rows[k] & 31)
    new_even[k] = choose(if k == words - 1 { upper_cells(1) } else { 0 }, last_row, pair)
    new_odd[k] = choose(if k == words - 1 { upper_cells(0) } else { 0 }, last_row, pair >> 1)
  }

  (new_even, new_odd)
}
