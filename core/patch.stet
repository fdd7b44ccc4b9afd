// All that a move changes on a board. Flipping it makes the move, and flipping it again takes that
// back. The order of flips doesn't matter, so the patches of a move's parts join into one.

import ./field { Place }
import ./fold { Fold }
import ./grid { Bit, Block, Grid, block_has, side }
import ./occupied { Occupied }

// The bits that a move flips in one tile.
pub data Change { place: Place, flips: Block }

// Changes to a fold's tiles, each of which stands for all of its mirror images.
pub data Folded { fold: Fold, changes: List<Change> }

pub data Patch { changes: List<Change> = [], folded: List<Folded> = [] }

// The changes are to a fold's tiles if there is one, and otherwise to the board's.
pub inline fn Patch.new(take changes: List<Change>, fold: Fold?) -> Patch {
  match fold {
    some(used) => Patch { folded: [Folded { fold: used, changes }] }
    none => Patch { changes }
  }
}

pub spec fn Patch.flips(self, bit: Bit) -> Bool {
  flip_odd_times(@changes, none, bit) != all_flip(@folded, bit)
}

spec fn all_flip(parts: [Folded], bit: Bit) -> Bool {
  last = parts.last() else return false
  all_flip(parts[..parts.size - 1], bit) != flip_odd_times(last.changes, last.fold, bit)
}

spec fn flip_odd_times(changes: [Change], fold: Fold?, bit: Bit) -> Bool {
  last = changes.last() else return false
  flip_odd_times(changes[..changes.size - 1], fold, bit) != last.has(fold, bit)
}

spec fn Change.has(self, fold: Fold?, bit: Bit) -> Bool {
  match fold {
    some(folded) => block_has(@flips, 0, 0, folded.source(@place, bit))
    none => block_has(@flips, @place.column * side, @place.row * side, bit)
  }
}

// Takes in the patch of another part of the same move.
pub inline fn Patch.join(edit self, take other: Patch) {
  claim every bit: Bit { @flips(bit) == ((old self).flips(bit) != other.flips(bit)) }

  if @changes.is_empty() and @folded.is_empty() {
    self = other
    return
  }

  for change in other.changes { @changes.push(change) }
  for part in take other.folded { @folded.push(part) }
}

pub simd fn Patch.flip(self, edit board: Grid) {
  claim board.has_size_of(old board)
  claim every bit: Bit { board.has(bit) == ((old board).has(bit) != @flips(bit)) }

  for change in @changes {
    board.flip(change.place.column, change.place.row, change.flips)
  }

  for part in @folded { part.flip(edit board) }
}

inline fn Folded.flip(self, edit board: Grid) {
  claim board.has_size_of(old board)
  claim every bit: Bit {
    board.has(bit) == ((old board).has(bit) != flip_odd_times(@changes, @fold, bit))
  }

  for change in @changes { @fold.flip(edit board, change.place, change.flips) }
}

// Flips it, and brings the list of the board's tiles up to date.
pub inline fn Patch.apply(self, edit board: Grid, edit occupied: Occupied) {
  claim board.has_size_of(old board)
  claim every bit: Bit { board.has(bit) == ((old board).has(bit) != @flips(bit)) }

  @flip(edit board)
  for change in @changes { occupied.update(board, change.place) }
  for part in @folded {
    for change in part.changes { relist_images(part.fold, change.place, board, edit occupied) }
  }
}

fn relist_images(fold: Fold, place: Place, board: Grid, edit occupied: Occupied) {
  for image in fold.images(place) {
    (left, top) = fold.corner_of(place, image)
    for (x, y) in corners(left, top) {
      (column, row) = (x.floor_div(side), y.floor_div(side))
      if board.has_block(column, row) { occupied.update(board, Place { column, row }) }
    }
  }
}

// The corners of a block. Each tile that it overlaps, on the board or in a fold, has one of them.
pub inline fn corners(left: Int, top: Int) -> [(Int, Int); 4] {
  (right, bottom) = (left + side - 1, top + side - 1)
  [(left, top), (right, top), (left, bottom), (right, bottom)]
}

// Flipping a patch twice gives back the board, folded or not. This is only here for its claim.
pub fn Patch.flip_twice(self, edit board: Grid) {
  claim identical(board, old board)

  @flip(edit board)
  @flip(edit board)
  proof grid.cells_decide(board, old board)
}
