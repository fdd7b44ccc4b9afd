// How far a watched move has got. It's worked out beside the board, which it never changes.

import ./avalanche { Avalanche }
import ./field { Field, Place }
import ./lanes { Plane, full }
import ./load { Drop, KeptCover, Load }
import ./move { Start }

pub type Progress {
  pub readonly rounds: Int = 0,

  // The chips on the whole board. They're counted on the cells of each tile that changes.
  pub readonly chips: Int,
  pub readonly cover: KeptCover? = none,
  dropped: Map<(Int, Int), Int> = Map(),  // All that has been dropped on each x and y.
  field: Field,
  due: List<Size> = [],  // The slots of the tiles where a cell has four chips.
  records: List<Record> = [Record { chips: 0 }],  // There's one for each of the field's slots.
}

// What's known of a tile from before the advance that's being made.
data Record { chips: Int, topplings: [List<Plane>; 2] = [[], []], has_changed: Bool = false }

// A move whose cover has landed, if it has one. It needs a clear field, which `end` gives back.
pub simd fn Progress.new(
  start: Start,
  take field: Field,
  take cover: KeptCover? = none,
) -> Progress {
  claim result.rounds == 0

  var progress = Progress { chips: start.grid.chips, field }
  if cover is some(kept) { progress.pour(start, Load { cover: kept.borrowed() }) }
  for slot in 1..progress.records.size {
    gained = progress.recount(start, slot)
    progress.chips += gained
  }

  progress.cover = cover
  progress
}

pub fn Progress.end(edit self) -> Field {
  @field.clear()
  replace(edit @field, Field.new(0, 0))
}

// All that has been dropped, with one drop for each cell.
pub fn Progress.drops(self) -> List<Drop> { @dropped.map(((x, y), chips) => Drop { x, y, chips }) }

pub fn Progress.is_settled(self) -> Bool { @due.is_empty() }

// Lands chips, and topples nothing. Each drop has to be on the floor.
pub simd fn Progress.drop_all(edit self, start: Start, drops: [Drop]) {
  @pour(start, Load { drops })
  for drop in drops {
    if drop.chips > 0 { @dropped.get_or_insert((drop.x, drop.y), 0) += drop.chips }
    slot = @field.slot_at(Place.of(drop.x, drop.y)) else panic("it was poured into")
    gained = @recount(start, slot)
    @chips += gained
  }
}

fn Progress.pour(edit self, start: Start, load: Load) {
  start.pour(edit @field, load)
  @field.take_in_poured(edit @due)
  @add_records(start)
}

// Makes a record for each tile that has been opened since the last was made.
inline fn Progress.add_records(edit self, start: Start) {
  for visit in @field.visits[@records.size..] {
    @records.push(Record { chips: start.grid.chips_in(visit.place.column, visit.place.row) })
  }
}

// Counts a tile's chips again, and returns how many it has gained.
inline fn Progress.recount(edit self, start: Start, slot: Size) -> Int {
  chips = @field.chips_in(start.tiling.terrains, slot)
  chips - replace(edit @records[slot].chips, chips)
}

// Whether this is an earlier one after this many more rounds, or after fewer if it has settled.
pub spec fn Progress.has_run(self, earlier: Progress, rounds: Int) -> Bool {
  made = @rounds - earlier.rounds
  0 <= made <= rounds
    and (made == rounds or @is_settled())
    and (made == 0 or not earlier.is_settled())
}

// Runs this many rounds, or fewer if it settles, and measures them.
pub simd fn Progress.advance(edit self, start: Start, rounds: Int) -> Avalanche {
  require rounds >= 0
  claim @has_run(old self, rounds)

  terrains = start.tiling.terrains
  var changed = List<Size>()
  for _ in 0..rounds {
    if @due.is_empty() { break }
    @rounds += 1
    @field.throw(@due)
    @due.clear()
    while @field.land(terrains, (slot, is_due) => {
      if is_due { @due.push(slot) }
      if not replace(edit @records[slot].has_changed, true) { changed.push(slot) }
    }) is some(place) {
      start.open(edit @field, place)
      @add_records(start)
    }
  }

  // The gains are added up apart, since chips that are counted in two tiles might not fit an Int.
  var avalanche = Avalanche {}, gained = 0
  for slot in changed {
    visit = @field.visits[slot]
    avalanche.include(visit, @field.tiles[slot], terrains[visit.terrain], [full, full])
    @field.move_tally(slot, edit @records[slot].topplings)
    gained += @recount(start, slot)
    @records[slot].has_changed = false
  }

  @chips += gained
  avalanche
}

// The chips on a cell of the board.
pub inline fn Progress.chips_at(self, start: Start, x: Size, y: Size) -> Int {
  slot = @field.slot_at(Place.of(x, y)) else return start.grid.chips_at(x, y)
  @field.chips_at(start.tiling.terrains, slot, x, y)
}

// How often a cell of the board has toppled.
pub fn Progress.topplings_at(self, x: Size, y: Size) -> i128 {
  slot = @field.slot_at(Place.of(x, y)) else return 0
  lanes.count_at(@records[slot].topplings[(x + y) % 2], x, y)
}
