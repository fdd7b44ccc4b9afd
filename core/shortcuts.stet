// Chooses how to work out a move, or one of the parts that routes.stet cuts it into: whether to
// fold it, and whether to guess. The choice changes only how long it takes.

import ./avalanche { Bounds }
import ./field { Field, Place }
import ./fold { Fold }
import ./geometry { cells_in, density_in, radius_of, shorter_side, whole_area, within }
import ./grid { Grid, side }
import ./load { Drop, Load, chips_of }
import ./move { Detail, Outcome, Start }
import ./sketch

// Pours in a load, and topples until no cell has four chips.
pub fn settle(
  start: Start,
  edit field: Field,
  load: Load,
  detail: Detail = :measures_only,
) -> Outcome {
  settle_with(start, edit field, load, area_to_guess(start, edit field, load), detail)
}

// Guesses in `area`, if there is one and the guess can be made.
pub fn settle_with(
  start: Start,
  edit field: Field,
  load: Load,
  area: Bounds?,
  detail: Detail,
) -> Outcome {
  if area is not none and try_folds(start, edit field, load, area, detail) is some(outcome) {
    return outcome
  }

  try_folds(start, edit field, load, none, detail)
    else panic("a move with no fold and no guess can't fail")
}

// Turns an empty board into the identity, if a guess is worth it and can be made. The avalanche is
// the one that adding the identity sets off on any recurring board.
pub fn find_identity(start: Start, edit field: Field) -> Outcome? {
  area = whole_area(start)
  if is_narrow(area) {
    none
  } else {
    try_folds(start, edit field, Load { cover: :identity }, area, :with_tally)
  }
}

// Attempts a move in each fold that's likely, and then in none. It guesses in `area`, if there is
// one.
fn try_folds(
  start: Start,
  edit field: Field,
  load: Load,
  area: Bounds?,
  detail: Detail,
) -> Outcome? {
  for fold in likely_folds(start, load) {
    // A guess isn't exactly symmetric in a diagonal.
    if fold.has_diagonal and area is not none { continue }
    if start.attempt(edit field, load, fold, area, detail) is some(outcome) { return outcome }
  }

  start.attempt(edit field, load, none, area, detail)
}

// A smaller heap, or a board of fewer tiles, settles in about the time that it takes to fold it.
const least_folded_heap = 2048
const least_folded_tiles = 4

// The folds that the load is symmetric in. Whether the board is too is found out along the way.
fn likely_folds(start: Start, load: Load) -> List<Fold> {
  tiles = start.grid.columns * start.grid.rows
  match (load.cover, load.drops) {
    (none, [drop]) if drop.chips >= least_folded_heap => Fold.all(2 * drop.x, 2 * drop.y)
    (some(:everywhere(_) | :board(_) | :identity), []) if tiles >= least_folded_tiles => {
      folds = Fold.all(start.layout.width - 1, start.layout.height - 1)
      folds.filter(fold => fold.span_x == fold.span_y or not fold.has_diagonal)
    }
    else => []
  }
}

// Strays are the few chips that are settled after a heap or a cover, so as not to spoil its fold.
// They then topple its pile again, so it can afford one for this many of its own. A cover leaves
// the whole board busy, and can afford fewer than a heap.
const heap_per_stray = 64
const cover_per_stray = 1024

// However tall a heap is, it has at most one stray for this many cells of floor.
const floor_per_stray = 16

pub fn most_strays(start: Start, heap_chips: Int) -> Int {
  min(heap_chips / heap_per_stray, start.tiling.floor_cells / floor_per_stray)
}

// Where to guess a cover and the drops that joined it as one. It's none if they're quicker in turn,
// as they are if the drops are only strays.
pub inline fn area_to_guess_together(start: Start, edit field: Field, load: Load) -> Bounds? {
  covering = try chips_over(start, load)
  is_joined = covering / cover_per_stray < chips_of(load.drops) <= most_guessed_heap
  if is_joined { area_to_guess(start, edit field, load) } else { none }
}

// Fewer chips than this settle in about the time that it takes to guess.
pub const least_guessed_chips = 1 << 15

// A sketch's numbers have room for this many dropped chips, with all that a cell may have besides.
const most_guessed_heap = sketch.most / 2

// A halved sketch blurs the pattern of the chips that are already there. So a move's own have to
// decide how it goes, and there may be at most this many resting chips for each of them.
const most_resting_per_added = 4

// With no more chips than this for each cell, there's little pattern to blur.
const light_density = 2.0

// A cover only topples enough for a guess if it brings each two cells to more chips than this.
const dense_chips_per_pair = 5

// With more chips than this for each cell of an area, a guess takes longer to mend than it saves.
fn most_guessed_density(area: Bounds) -> Int { max(100, shorter_side(area) / 2) }

// So little can pile up in a narrow area that a guess doesn't pay.
fn is_narrow(area: Bounds) -> Bool { shorter_side(area) <= side }

// Decides whether a move is worth a guess, and if so returns the cells that it's likely to reach.
// It's inline so that a game's small drops, which are most moves, are turned down with no call.
pub inline fn area_to_guess(start: Start, edit field: Field, load: Load) -> Bounds? {
  (covering, dropped) = (try chips_over(start, load), chips_of(load.drops))
  chips = covering + dropped
  if chips < least_guessed_chips { return none }

  (floor_cells, resting) = (start.tiling.floor_cells, start.grid.chips)
  is_led_by_cover = covering >= dropped
    and chips >= resting / most_resting_per_added
    and i128(resting + chips) * 2 > i128(floor_cells) * dense_chips_per_pair

  if is_led_by_cover {
    area = if load.cover is some(:board(other)) {
      try area_over(start, other.places)
    } else {
      whole_area(start)
    }

    return if is_narrow(area) { none } else { area }
  }

  if not (least_guessed_chips <= dropped <= most_guessed_heap) { return none }
  area_around(start, edit field, load.drops, dropped, F64(covering) / F64(floor_cells))
}

// How many chips a load covers the board with, or none if its cover isn't one to guess.
inline fn chips_over(start: Start, load: Load) -> Int? {
  cover = load.cover else return 0
  match cover {
    :everywhere(each) if each <= most_guessed_density(whole_area(start)) =>
      each * start.tiling.floor_cells
    :board(other) => other.chips
    else => none
  }
}

// A guess pays for all of its area, so that has at most this many tiles for each that chips land
// on.
const most_guessed_spread = 64

// Where to guess for chips that land on these tiles. They're only a small part of the board if the
// rest has little floor.
fn area_over(start: Start, places: [Place]) -> Bounds? {
  most_tiles = places.size * most_guessed_spread
  if start.grid.columns * start.grid.rows <= most_tiles { return whole_area(start) }
  area = geometry.around_tiles(start, places)
  if cells_in(area) <= F64(most_tiles * side * side) { area } else { none }
}

// The same for drops of this many chips in all, which land with about `covering` more on each cell.
// allow(may-not-terminate): it recurs only on a sample, of at most a quarter of the chips.
fn area_around(
  start: Start,
  edit field: Field,
  drops: [Drop],
  chips: Int,
  covering: F64,
) -> Bounds? {
  near = dense_area(start, drops, chips) else return none
  if not geometry.is_open(start, near) and drains_early(start, edit field, drops, near) {
    return none
  }

  area = within(start, drops, radius_of(chips, density_in(start, near) + covering))
  added = F64(chips) / cells_in(area) + covering
  if is_narrow(area) or added > F64(most_guessed_density(area)) { return none }
  is_light = density_in(start, area) <= max(light_density, F64(most_resting_per_added) * added)
  if is_light or is_nearly_level(start, area) { area } else { none }
}

// A busy board has 3 chips on nearly half of its cells. A nearly level one has them on at most one
// cell in this many.
const level_cells_per_three = 32.0

fn is_nearly_level(start: Start, area: Bounds) -> Bool {
  F64(geometry.threes_in(start, area)) <= cells_in(area) / level_cells_per_three
}

// Drops that have more cells than this for each chip are too scattered for one guess.
const most_cells_per_chip = 2.0

// The least of the board that drops of this many chips in all spread over, or none if they're too
// scattered.
pub fn dense_area(start: Start, drops: [Drop], chips: Int) -> Bounds? {
  area = within(start, drops, geometry.least_radius_of(chips))
  if cells_in(area) > most_cells_per_chip * F64(chips) { none } else { area }
}

// A sample has a chip for this many cells of a dense area, so at most a quarter of the drops' own.
const cells_per_sampled_chip = 8.0

// Whether drains keep the drops from most of an area, all of which a guess would pay for. It tries
// a sample of them on an empty board.
fn drains_early(start: Start, edit field: Field, drops: [Drop], area: Bounds) -> Bool {
  share = cells_in(area) / cells_per_sampled_chip / F64(chips_of(drops))
  var sample = List<Drop>()
  for drop in drops {
    chips = (F64(drop.chips) * share).to_int() else panic("a share is less than the whole")
    if chips > 0 { sample.push(Drop { ..drop, chips }) }
  }

  empty = Grid.new(0, 0)  // One of the board's size might have to be cleared.
  outcome = settle(Start { ..start, grid: empty }, edit field, Load { drops: sample })

  // Beside an edge, a guess stops paying when about two thirds of them drain.
  3 * outcome.avalanche.drained > 2 * chips_of(sample)
}
