// Recurring piles, and the identity: the one that leaves each of them unchanged when it's added.

import ./field { Field }
import ./layout { Layout }
import ./load { Cover, Load }
import ./pile { Pile }
import ./shortcuts
import ./tally { Remembered }

// This is Dhar's burning test: if each drain gives a chip back to each cell beside it, every cell
// of a recurring pile topples once.
pub fn is_recurring(pile: Pile) -> Bool {
  var field = pile.new_field()
  outcome = shortcuts.settle(pile.start(), edit field, Load { cover: :from_drains })
  outcome.avalanche.area == pile.tiling.floor_cells
}

pub fn find(layout: Layout) -> Pile {
  claim identical(result.layout, layout)

  var pile = Pile.new(layout)
  var field = pile.new_field()
  if shortcuts.find_identity(pile.start(), edit field) is some(outcome) {
    pile.flip(outcome.patch)

    // Adding it to a recurring pile changes nothing, so that has to drain just what it adds.
    if outcome.avalanche.drained != pile.grid.chips { panic("the identity lost or made chips") }
    tally = outcome.tally else panic("it was asked for")
    return Pile.remembering(pile, Remembered { avalanche: outcome.avalanche, tally })
  }

  settle_twice(edit pile, edit field)
  pile
}

// The plain way to the identity, from an empty pile. Taking the settled form of 6 chips on every
// cell away from those 6 leaves a pile that adds nothing. It has at least 3 chips on each cell, so
// what it settles to is recurring.
fn settle_twice(edit pile: Pile, edit field: Field) {
  claim identical(pile.layout, old pile.layout)

  rain(edit pile, edit field, 6)
  pile.invert()
  rain(edit pile, edit field, 3)
}

// Settles some chips on every cell, and checks the totals, as a Board does after each move.
fn rain(edit pile: Pile, edit field: Field, chips: Int) {
  claim identical(pile.layout, old pile.layout)

  total = pile.grid.chips + chips * pile.tiling.floor_cells
  outcome = shortcuts.settle(pile.start(), edit field, Load { cover: :everywhere(chips) })
  pile.flip(outcome.patch)
  if pile.grid.chips + outcome.avalanche.drained != total {
    panic("the identity lost or made chips")
  }
}

// The burning test looks at every tile, and each look takes about as long as this many topplings.
const topplings_per_look = 1000

// What a cover sets off, if it's the identity and the pile is recurring, so that nothing need be
// toppled. It's also none if that isn't worth finding out.
pub inline fn known_result(pile: Pile, cover: Cover) -> read Remembered? {
  :board(other) = cover else return none
  known = try other.as_identity

  // It drains its own chips. A pile with under half as many seldom recurs, and may topple little.
  is_worth_testing = pile.grid.chips >= known.avalanche.drained / 2
    and known.avalanche.topplings >= pile.grid.columns * pile.grid.rows * topplings_per_look

  if is_worth_testing and is_recurring(pile) { known } else { none }
}
