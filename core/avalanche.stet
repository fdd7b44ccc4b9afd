// Measures a move from how often each cell toppled.

import ./field { Visit }
import ./grid { side }
import ./lanes { Plane, blank, words }
import ./terrain { Terrain }
import ./turns { Tile, tally_width }

// What a move set off.
pub data Avalanche {
  // A tall heap can topple more often than an Int can count.
  topplings: i128 = 0,

  // How many different cells toppled.
  area: Int = 0,

  // How many chips fell off.
  drained: Int = 0,

  // The smallest rectangle that has every cell that toppled, or none if none did.
  bounds: Bounds? = none,
}

// All four sides are included.
pub data Bounds { left: Int, top: Int, right: Int, bottom: Int }

internal inline fn Bounds.has(self, x: Int, y: Int) -> Bool {
  @left <= x <= @right and @top <= y <= @bottom
}

// Adds another's measures. A cell that toppled in both is counted twice in the area.
internal fn Avalanche.add(edit self, other: Avalanche) {
  @topplings += other.topplings
  @area += other.area
  @drained += other.drained
  if other.bounds is some(bounds) { @cover(bounds) }
}

// Adds what happened in some cells of a tile.
internal inline fn Avalanche.include(
  edit self,
  visit: Visit,
  tile: Tile,
  terrain: Terrain,
  cells: [Plane; 2],
) {
  toppled = [
    lanes.both(toppled_cells(visit, tile, 0), cells[0]),
    lanes.both(toppled_cells(visit, tile, 1), cells[1]),
  ]
  if lanes.is_blank(lanes.either(toppled[0], toppled[1])) { return }
  @area += lanes.count(toppled[0]) + lanes.count(toppled[1])
  @stretch(visit.place.column * side, visit.place.row * side, toppled)
  @topplings += topplings_in(visit, tile, cells)
  for bit in 0..3 {
    beside_drains = [
      lanes.both(terrain[0].drains[bit], cells[0]),
      lanes.both(terrain[1].drains[bit], cells[1]),
    ]
    if lanes.is_blank(lanes.either(beside_drains[0], beside_drains[1])) { continue }
    @drained += Int(topplings_in(visit, tile, beside_drains)) << bit
  }
}

inline fn toppled_cells(visit: Visit, tile: Tile, color: lanes.Color) -> Plane {
  cells = lanes.any_of(tile[color].tally)
  tall = visit.tall else return cells
  lanes.either(cells, lanes.any_of(tall.tally[color]))
}

// How often the given cells of a tile toppled, in all.
inline fn topplings_in(visit: Visit, tile: Tile, cells: [Plane; 2]) -> i128 {
  var by_word = blank, narrow: u32 = 0
  for at in reverse 0..tally_width {
    for k in 0..words {
      even = u32((tile[0].tally[at][k] & cells[0][k]).count_ones())
      odd = u32((tile[1].tally[at][k] & cells[1][k]).count_ones())
      by_word[k] = (by_word[k] <<% 1) +% even +% odd
    }
  }

  for k in 0..words { narrow = narrow +% by_word[k] }
  var total = i128(narrow)
  tall = visit.tall else return total
  for color, tally in tall.tally {
    for at, plane in tally {
      total += i128(lanes.count(lanes.both(plane, cells[color]))) << at
    }
  }

  total
}

// Stretches the bounds over some cells of the tile that starts at x and y.
inline fn Avalanche.stretch(edit self, x: Int, y: Int, cells: [Plane; 2]) {
  bitmap = lanes.join(cells[0], cells[1])
  var columns: u32 = 0, rows: u32 = 0
  for k in 0..words { columns |= cells[0][k] | cells[1][k] }
  for k in 0..side {
    rows |= if bitmap[k] != 0 { u32(1) << k } else { 0 }
  }

  (left, right) = (x + columns.trailing_zeros(), x + columns.bit_width() - 1)
  (top, bottom) = (y + rows.trailing_zeros(), y + rows.bit_width() - 1)
  @cover(Bounds { left, top, right, bottom })
}

inline fn Avalanche.cover(edit self, bounds: Bounds) {
  Bounds { left, top, right, bottom } = bounds
  so_far = @bounds else bounds
  @bounds = Bounds {
    left: min(so_far.left, left),
    top: min(so_far.top, top),
    right: max(so_far.right, right),
    bottom: max(so_far.bottom, bottom),
  }
}
