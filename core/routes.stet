// Makes a move on a pile by the quickest route: whole or in parts, and those in what order.
// shortcuts.stet chooses how each part is worked out. Neither choice changes what the move does.

import ./avalanche { Avalanche, Bounds }
import ./clusters
import ./field { Field }
import ./identity
import ./load { Cover, Drop, Load }
import ./move { Detail, Outcome, Start }
import ./parts { Parts }
import ./pile { Pile, Undo }
import ./shortcuts
import ./strays
import ./tally { Tally }

// Lands drops, and topples until no cell has four chips.
pub fn drop_all(edit pile: Pile, edit field: Field, drops: [Drop]) -> (Avalanche, Undo) {
  claim identical(pile.layout, old pile.layout)
  claim result.1.leads_back(pile.position(), (old pile).position())

  // A chip that topples nothing lands on its cell, and is counted.
  claim if drops is [drop]
      and drop.chips == 1
      and (old pile.grid).has_cell(drop.x, drop.y)
      and (old pile.grid).cell(drop.x, drop.y) < 3 {
    result.1 is :one_chip(x, y)
      and x == drop.x
      and y == drop.y
      and result.0 == Avalanche {}
      and pile.grid.chips == old pile.grid.chips + 1
  }

  if drops is [drop] and drop.chips == 1 and pile.grid.chips_at(drop.x, drop.y) < 3 {
    return (Avalanche {}, pile.add_chip(drop.x, drop.y))
  }

  // Most of a game's moves end here. They're so quick that gathering parts would show in the time.
  if clusters.are_left_together(drops) {
    area = shortcuts.area_to_guess(pile.start(), edit field, Load { drops })
    outcome = settle_drops(pile.start(), edit field, drops, area, :measures_only)
    return make_whole(edit pile, outcome)
  }

  var parts = Parts {}
  drop_in_parts(edit pile, edit field, edit parts, drops, :measures_only)
  (parts.avalanche(), :flips(parts.patch))
}

// The same for a cover.
pub fn pour(edit pile: Pile, edit field: Field, cover: Cover) -> (Avalanche, Undo) {
  claim identical(pile.layout, old pile.layout)
  claim result.1.leads_back(pile.position(), (old pile).position())

  parts = make_parts(edit pile, edit field, Load { cover }, :measures_only)
  (parts.avalanche(), :flips(parts.patch))
}

// Makes the whole of a watched move, from its start. Toppling order doesn't matter, and the
// shortcuts that this allows save far more than the rounds so far could.
pub fn finish(
  edit pile: Pile,
  edit field: Field,
  load: Load,
) -> (Avalanche, Undo, List<Frozen<Tally>>) {
  claim identical(pile.layout, old pile.layout)
  claim result.1.leads_back(pile.position(), (old pile).position())

  parts = make_parts(edit pile, edit field, load, :with_tally)
  (parts.avalanche(), :flips(parts.patch), parts.tallies)
}

inline fn make_whole(edit pile: Pile, take outcome: Outcome) -> (Avalanche, Undo) {
  claim identical(pile.layout, old pile.layout)
  claim result.1.leads_back(pile.position(), (old pile).position())

  pile.flip(outcome.patch)
  (outcome.avalanche, :flips(outcome.patch))
}

// Settles a load's cover and then its drops, unless they're quicker guessed as one.
inline fn make_parts(edit pile: Pile, edit field: Field, load: Load, detail: Detail) -> Parts {
  var parts = Parts {}
  if load.cover is some(cover) {
    if identity.known_result(pile, cover) is some(known) {
      parts.add(known.avalanche, known.tally)
    } else if shortcuts.area_to_guess_together(pile.start(), edit field, load) is some(area) {
      outcome = shortcuts.settle_with(pile.start(), edit field, load, area, detail)
      parts.make(edit pile, outcome)
      return parts
    } else {
      outcome = shortcuts.settle(pile.start(), edit field, Load { cover }, detail)
      parts.make(edit pile, outcome)
    }
  }

  if not load.drops.is_empty() {
    drop_in_parts(edit pile, edit field, edit parts, load.drops, detail)
  }

  parts
}

// Settles each cluster of drops as a part of a move.
fn drop_in_parts(
  edit pile: Pile,
  edit field: Field,
  edit parts: Parts,
  drops: [Drop],
  detail: Detail,
) {
  claim parts.keep_up(pile, old parts, old pile)

  all = clusters.split(pile.start(), edit field, drops)
  for cluster in all {
    area = shortcuts.area_to_guess(pile.start(), edit field, Load { drops: cluster })
    if cluster is [heap]
        and area is some(reach)
        and strays.around(pile.start(), heap, reach) is some(found) {
      parts.make(edit pile, found.lifting)
      drop_part(edit pile, edit field, edit parts, cluster, area, :with_tally)
      drop_part(edit pile, edit field, edit parts, found.drops, none, :with_tally)
    } else {
      needed: Detail = if all.size > 1 { :with_tally } else { detail }
      drop_part(edit pile, edit field, edit parts, cluster, area, needed)
    }
  }

  parts.patch.changes.shrink_to_fit()  // Joining left spare room, which undo would keep.
}

fn drop_part(
  edit pile: Pile,
  edit field: Field,
  edit parts: Parts,
  drops: [Drop],
  area: Bounds?,
  detail: Detail,
) {
  claim parts.keep_up(pile, old parts, old pile)

  outcome = settle_drops(pile.start(), edit field, drops, area, detail)
  parts.make(edit pile, outcome)
}

// Works out drops all at once. It guesses in `area`, if there is one.
inline fn settle_drops(
  start: Start,
  edit field: Field,
  drops: [Drop],
  area: Bounds?,
  detail: Detail,
) -> Outcome {
  if drops is [drop] and drop.chips == 1 and start.grid.chips_at(drop.x, drop.y) == 3 {
    return start.spark(edit field, drop.x, drop.y, detail)
  }

  shortcuts.settle_with(start, edit field, Load { drops }, area, detail)
}
