// A move that's made in parts, each on the board that the last one left. The order of topplings
// doesn't matter, so together they do just what the whole move would.

import ./avalanche { Avalanche }
import ./grid { Bit, Grid }
import ./move { Outcome, Patch, all_flip }
import ./occupied { Occupied }
import ./tally { Tally, area_of }

pub data Parts {
  patches: List<Patch> = [],
  tallies: List<Frozen<Tally>> = [],

  // Its area counts a cell once for each part that toppled it.
  sum: Avalanche = Avalanche {},
}

// Whether all that has happened to a board since some earlier parts is in the patches since then.
pub spec fn Parts.keep_up(self, board: Grid, earlier: Parts, before: Grid) -> Bool {
  board.has_size_of(before) and every bit: Bit {
    (board.has(bit) != all_flip(@patches, bit))
      == (before.has(bit) != all_flip(earlier.patches, bit))
  }
}

// Makes one more part. If any other part topples something, this one needs a tally.
pub fn Parts.make(edit self, edit board: Grid, edit occupied: Occupied, take outcome: Outcome) {
  claim @keep_up(board, old self, old board)

  Outcome { avalanche, patch, tally } = take outcome
  patch.apply(edit board, edit occupied)
  @patches.push(patch)
  @add(avalanche, tally)
}

// Adds a part's measures, which is all that there is to one that changes no cell.
pub fn Parts.add(edit self, avalanche: Avalanche, take tally: Frozen<Tally>?) {
  if take tally is some(counts) { @tallies.push(counts) }
  @sum.add(avalanche)
}

pub fn Parts.avalanche(self) -> Avalanche {
  if @tallies.size > 1 { Avalanche { ..@sum, area: area_of(@tallies) } } else { @sum }
}
