// How often each cell toppled in a move that has ended.

import ./avalanche { Avalanche, Bounds }
import ./field { Place }
import ./fold { Fold }
import ./grid { Bitmap, no_cells, side }
import ./lanes { Plane }

// It has counts for each color of the tiles that the move reached, which are a fold's if it had
// one. No cell outside the bounds toppled.
pub data Tally { fold: Fold?, bounds: Bounds? = none, tiles: Map<Place, [List<Plane>; 2]> = Map() }

pub fn Tally.at(self, x: Size, y: Size) -> i128 {
  if not (@bounds is some(bounds) and bounds.has(x, y)) { return 0 }
  (place, across, down) = @fold.map(fold => fold.find(x, y)) else (Place.of(x, y), x, y)
  counts = @tiles.get(place) else return 0
  lanes.count_at(counts[(across + down) % 2], across, down)
}

// How many cells toppled in any of several moves.
pub simd fn area_of(tallies: [Frozen<Tally>]) -> Int {
  var toppled = Map<Place, Bitmap>()
  for tally in tallies {
    for place, counts in tally.tiles {
      cells = lanes.join(lanes.any_of(counts[0]), lanes.any_of(counts[1]))
      fold = tally.fold else {
        mark(edit toppled, place, cells)
        continue
      }

      for image in fold.images(place) {
        (left, top) = fold.corner_of(place, image)
        mark_from(edit toppled, left, top, image.of([cells, no_cells])[0])
      }
    }
  }

  var area = 0
  for _, cells in toppled { area += cells.sum(row => row.count_ones()) }
  area
}

inline fn mark(edit marked: Map<Place, Bitmap>, place: Place, cells: Bitmap) {
  if cells == no_cells { return }
  edit so_far = marked.get_or_insert(place, no_cells)
  for y in 0..side { so_far[y] |= cells[y] }
}

// The same for 32 by 32 cells that start at any x and y, and so lie in up to four tiles.
inline fn mark_from(edit marked: Map<Place, Bitmap>, left: Int, top: Int, cells: Bitmap) {
  (column, row) = (left.floor_div(side), top.floor_div(side))
  var strip = [u32(0); 2 * side]
  strip[top.floor_mod(side)..][..side].copy_from(cells)
  for lower in 0..2 {
    var west = no_cells, east = no_cells
    grid.cut(strip, lower * side, edit west, edit east, left.floor_mod(side))
    mark(edit marked, Place { column, row: row + lower }, west)
    mark(edit marked, Place { column: column + 1, row: row + lower }, east)
  }
}

// What adding the identity to a recurring board sets off. That's the same for all of them, since
// the topplings have to take away its chips.
pub data Remembered { avalanche: Avalanche, tally: Frozen<Tally> }
