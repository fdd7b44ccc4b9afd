// Sorts a move's drops into clusters that are quicker to settle in turn than all at once. A guess
// pays for all the cells between its drops, and only a lone heap can be folded. How they're sorted
// changes only how long the move takes.

import ./avalanche { Bounds }
import ./field { Field }
import ./geometry { bounds_of, density_in, radius_of, within }
import ./grid { side }
import ./load { Drop, Load, chips_of }
import ./move { Start }
import ./shortcuts { least_guessed_chips }

// Returns all of the drops' chips, in the order to settle them.
pub fn split(start: Start, edit field: Field, drops: [Drop]) -> List<List<Drop>> {
  var pieces = List<List<Drop>>(), clusters = List<List<Drop>>(), rest = List<Drop>()
  cut_apart(start, copy drops, edit pieces)
  if pieces.size == 1 { return with_strays_last(start, pieces.remove(0)) }

  // What isn't guessed is quickest all at once.
  for piece in take pieces {
    if shortcuts.area_to_guess(start, edit field, Load { drops: piece }) is none {
      rest.extend(piece)
    } else {
      clusters.push(piece)
    }
  }

  // A few strays come last, to spoil no fold. More come first, before there are piles to topple.
  clusters.sort_by(cluster => -chips_of(cluster))
  are_few = chips_of(rest) <= shortcuts.most_strays(start, chips_of(drops))
  if not rest.is_empty() {
    clusters.insert(if are_few { clusters.size } else { 0 }, rest)
  }

  clusters.flat_map(cluster => with_strays_last(start, cluster))
}

// Drops of fewer chips than this take about as long to sort as to settle.
const least_sorted_drop = 16

// Whether they're too few to guess, or are small and leave no wide gap to cut in.
pub fn are_left_together(drops: [Drop]) -> Bool {
  chips = chips_of(drops)
  chips < least_guessed_chips
    or (chips / drops.size < least_sorted_drop and widest_gap(drops)?.is_wide == false)
}

// Cuts drops apart until each piece is left together, or will make one pile.
// allow(may-not-terminate): each side of a cut has fewer drops.
fn cut_apart(start: Start, take drops: List<Drop>, edit pieces: List<List<Drop>>) {
  if not are_left_together(drops) and widest_gap(drops) is some(cut) {
    (one, other) = (drops.filter(drop => cut.has(drop)), drops.filter(drop => not cut.has(drop)))
    is_scattered = shortcuts.dense_area(start, drops, chips_of(drops)) is none
    if is_scattered or not will_merge(start, one, other) {
      cut_apart(start, one, edit pieces)
      cut_apart(start, other, edit pieces)
      return
    }
  }

  pieces.push(drops)
}

// The cells that are left of a column, or above a row. It's wide if it's in a gap that takes up a
// quarter of the way across the drops.
data Cut { is_upright: Bool, at: Int, is_wide: Bool }

fn Cut.has(self, drop: Drop) -> Bool {
  (if @is_upright { drop.x } else { drop.y }) < @at
}

// A cut that has drops on both sides, unless they're all on one cell.
fn widest_gap(drops: [Drop]) -> Cut? {
  Bounds { left, top, right, bottom } = bounds_of(drops)
  if left == right and top == bottom { return none }
  (width, x) = gap_along(drops, left, right, drop => drop.x)
  (height, y) = gap_along(drops, top, bottom, drop => drop.y)
  if (width, right - left) >= (height, bottom - top) {
    Cut { is_upright: true, at: x, is_wide: 4 * width > right - left }
  } else {
    Cut { is_upright: false, at: y, is_wide: 4 * height > bottom - top }
  }
}

// Gaps are found in this many slices, which saves sorting the drops.
const slices = 64

// How wide the widest gap along one axis is, and where it ends. With none, that's the middle.
inline fn gap_along(drops: [Drop], first: Int, last: Int, along: fn(Drop) -> Int) -> (Int, Int) {
  shift = u64((last - first) / slices).bit_width()
  var has_drop = [false; slices], widest = (0, (first + last + 1) / 2), width = 0
  for drop in drops { has_drop[(along(drop) - first) >> shift] = true }
  for slice, is_taken in has_drop {
    if is_taken and width > widest.0 { widest = (width, first + (slice << shift)) }
    width = if is_taken { 0 } else { width + (1 << shift) }
  }

  widest
}

// Piles that only touch are quicker in turn. They merge if the gap between their drops is less than
// this share of the distance that the two will spread.
const merging_share = 0.7

// Whether the piles that two sets of drops make will run well into each other.
fn will_merge(start: Start, one: [Drop], other: [Drop]) -> Bool {
  (a, b) = (bounds_of(one), bounds_of(other))
  across = max(max(a.left - b.right, b.left - a.right), 0)
  down = max(max(a.top - b.bottom, b.top - a.bottom), 0)
  spread = overflow_of(start, one) + overflow_of(start, other)
  F64(across).hypot(F64(down)) < merging_share * spread
}

// About how far a pile will reach beyond its drops, if the board is all as it is by the first. It's
// at least a tile, so that drops that cover an area stay together.
fn overflow_of(start: Start, drops: [Drop]) -> F64 {
  density = density_in(start, within(start, drops[..1], side))
  diameter = 2.0 * F64(radius_of(chips_of(drops), density))
  Bounds { left, top, right, bottom } = bounds_of(drops)
  (width, height) = (F64(right - left), F64(bottom - top))

  // A border this wide gives their rectangle the area of a square around one heap's pile.
  max(((width - height).hypot(2.0 * diameter) - width - height) / 4.0, F64(side))
}

// If nearly all of a cluster's chips are on one cell, it's that heap and then the others.
fn with_strays_last(start: Start, take drops: List<Drop>) -> List<List<Drop>> {
  if chips_of(drops) < least_guessed_chips { return [drops] }
  (x, y) = likeliest_cell(drops)
  chips = drops.sum(drop => if (drop.x, drop.y) == (x, y) { drop.chips } else { 0 })
  if chips_of(drops) - chips > shortcuts.most_strays(start, chips) { return [drops] }
  drops.retain(drop => (drop.x, drop.y) != (x, y))
  heap: List<Drop> = [Drop { x, y, chips }]
  if drops.is_empty() { [heap] } else { [heap, drops] }
}

// The cell that has more than half of the chips, if any does. This is Boyer and Moore's vote.
fn likeliest_cell(drops: [Drop]) -> (Int, Int) {
  var cell = (0, 0), lead = 0
  for drop in drops {
    lead += if (drop.x, drop.y) == cell { drop.chips } else { -drop.chips }
    if lead < 0 { (cell, lead) = ((drop.x, drop.y), -lead) }
  }

  cell
}
