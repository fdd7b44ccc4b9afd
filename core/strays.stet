// Finds the few chips that keep a board from being symmetric around a heap. They can be lifted off
// while it's settled in a fold, and dropped back afterwards, since the order doesn't matter.

import ./avalanche { Avalanche, Bounds }
import ./field { Place }
import ./fold { Image }
import ./grid { Bitmap, Block, side }
import ./load { Drop, chips_of }
import ./move { Outcome, Start }
import ./patch { Change, Patch }
import ./shortcuts

// `lifting` takes the chips off the board, and `drops` put them back.
pub data Strays { lifting: Outcome, drops: List<Drop> }

// The strays around the area that a heap will reach, if there are some, and few enough to be worth
// it. A fold's tiles don't line up with the board's, so it may read one more on each side.
pub fn around(start: Start, heap: Drop, area: Bounds) -> Strays? {
  var changes = List<Change>(), drops = List<Drop>(), chips = 0
  for row in max(area.top / side - 1, 0)..min(area.bottom / side + 2, start.grid.rows) {
    for column in max(area.left / side - 1, 0)..min(area.right / side + 2, start.grid.columns) {
      (place, block) = (Place { column, row }, start.grid.block(column, row))
      if grid.is_empty(block) { continue }
      kept = least_of_images(start, heap, place, block)
      if kept == block { continue }
      changes.push(Change { place, flips: grid.difference(block, kept) })
      lifted = excess(place, block, kept)
      chips += chips_of(lifted)
      if chips > shortcuts.most_strays(start, heap.chips) { return none }
      drops.extend(lifted)
    }
  }

  if drops.is_empty() { return none }
  patch = Patch { changes }
  Strays { lifting: Outcome { avalanche: Avalanche {}, patch, tally: none }, drops }
}

// For each cell of a tile's block, the fewest chips that it or any of its images around the heap
// has. Those that aren't floor are left out, since no lifting would make them match.
fn least_of_images(start: Start, heap: Drop, place: Place, block: Block) -> Block {
  var least = copy block
  (left, top) = (place.column * side, place.row * side)
  for (is_mirrored, is_upended) in [(true, false), (false, true), (true, true)] {
    x = if is_mirrored { 2 * heap.x - (left + side - 1) } else { left }
    y = if is_upended { 2 * heap.y - (top + side - 1) } else { top }
    image = Image { is_mirrored, is_upended, is_transposed: false }
    floor = image.of(start.layout.ground_from(x, y))[0]
    least = lesser(least, image.of(start.grid.block_from(x, y)), floor)
  }

  least
}

// One block, with the other's chips in any of these cells where that has fewer.
fn lesser(one: Block, other: Block, cells: Bitmap) -> Block {
  var least = copy one
  for y in 0..side {
    (ones, twos) = (other[0][y] | ~cells[y], other[1][y] | ~cells[y])

    // If just one of them has two chips or more, its ones don't count.
    least[0][y] = (one[0][y] | (one[1][y] & ~twos)) & (ones | (twos & ~one[1][y]))
    least[1][y] = one[1][y] & twos
  }

  least
}

// The chips that a tile's block has beyond those that are kept.
fn excess(place: Place, block: Block, kept: Block) -> List<Drop> {
  var drops = List<Drop>()
  for y in 0..side {
    for x in 0..side {
      chips = chips_at(block, x, y) - chips_at(kept, x, y)
      if chips > 0 {
        drops.push(Drop { x: place.column * side + x, y: place.row * side + y, chips })
      }
    }
  }

  drops
}

inline fn chips_at(block: Block, x: Size, y: Size) -> Int {
  Int((block[0][y] >> x) & 1) + 2 * Int((block[1][y] >> x) & 1)
}
