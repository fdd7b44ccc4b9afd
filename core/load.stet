// The chips that a move pours in.

import ./blocks { Blocks }
import ./field { Place }
import ./fold { Layer }
import ./tally { Remembered }

pub data Drop { x: Int, y: Int, chips: Int }

pub inline fn chips_of(drops: [Drop]) -> Int { drops.sum(drop => drop.chips) }

// Each drop has to be on the floor. With the chips on the board, they must all fit in an Int. A
// load has both a cover and drops if those joined it while it was watched.
pub data Load { cover: Cover? = none, drops: [Drop] = [] }

// Chips that are spread over the board, and aren't listed cell by cell.
pub type Cover =
  | everywhere(Int)  // This many for each floor cell.
  | board(Addend)
  | from_drains  // A chip for each floor cell from each drain beside it.
  | identity     // Whatever turns an empty board into the identity. It needs a guess.

// A board that's being added, with how many chips it has and the tiles that hold them. If it's
// the identity, it may know what it sets off.
pub data Addend { cells: Layer, chips: Int, places: [Place], as_identity: read Remembered? = none }

// A watched move's cover. It has to outlast the call that began the move, so it owns a copy of an
// added board's chips, which a `Cover` only borrows. The other two covers are never watched.
pub type KeptCover = everywhere(Int) | board(Blocks, Remembered?)

pub fn KeptCover.borrowed(self) -> Cover {
  match self {
    :everywhere(chips) => :everywhere(chips)
    :board(other, as_identity) => :board(Addend {
      cells: :copied_chips(other),
      chips: other.chips,
      places: other.places,
      as_identity,
    })
  }
}
