// A move that's made in parts, each on the board that the last one left. The order of topplings
// doesn't matter, so together they do just what the whole move would.

import ./avalanche { Avalanche }
import ./grid { Bit }
import ./move { Outcome }
import ./patch { Patch }
import ./pile { Pile }
import ./tally { Tally, area_of }

pub data Parts {
  patch: Patch = Patch {},
  tallies: List<Frozen<Tally>> = [],

  // Its area counts a cell once for each part that toppled it.
  sum: Avalanche = Avalanche {},
}

// Whether all that has happened to a pile since some earlier parts has joined the patch.
pub spec fn Parts.keep_up(self, pile: Pile, earlier: Parts, before: Pile) -> Bool {
  identical(pile.layout, before.layout) and pile.grid.has_size_of(before.grid) and every bit: Bit {
    (pile.grid.has(bit) != @patch.flips(bit)) == (before.grid.has(bit) != earlier.patch.flips(bit))
  }
}

// Makes one more part. If any other part topples something, this one needs a tally.
pub inline fn Parts.make(edit self, edit pile: Pile, take outcome: Outcome) {
  claim @keep_up(pile, old self, old pile)

  Outcome { avalanche, patch, tally } = take outcome
  pile.flip(patch)
  @patch.join(patch)
  @add(avalanche, tally)
}

// Adds a part's measures, which is all that there is to one that changes no cell.
pub inline fn Parts.add(edit self, avalanche: Avalanche, take tally: Frozen<Tally>?) {
  if take tally is some(counts) { @tallies.push(counts) }
  @sum.add(avalanche)
}

pub inline fn Parts.avalanche(self) -> Avalanche {
  if @tallies.size > 1 { Avalanche { ..@sum, area: area_of(@tallies) } } else { @sum }
}
