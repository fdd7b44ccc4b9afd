// Holds a board's chips, and settles them after more are poured in.
//
// The two colors topple in turn. Each turn visits only the tiles that are awake, which are those
// that something was thrown into or out of, and works only as wide as those throws are.

import ./planes { Plane, blank, plane_rows }
import ./tiling { Color, Tile, Tiling, column_of }
import ./topple { Half, Inflow }

// Chips that are about to be poured in. For each color, it has the counts for some of the tiles.
pub type Load { halves: [Map<Int, List<Plane>>; 2] = [Map(), Map()] }

pub fn Load.new() -> Load { Load {} }

// The counts for one half of a tile, to be added to. They must be 0 wherever there's no floor.
pub fn Load.counts(edit self, tile: Size, color: Color) -> edit List<Plane> {
  @halves[color].get_or_insert(tile, [])
}

// The same number of chips for every floor cell.
pub fn Load.everywhere(tiling: Tiling, chips: Int) -> Load {
  Load.by_halves(tiling, (tile, color) => planes.uniform(tiling.terrain(tile, color).floor, chips))
}

// A chip for each floor cell from each drain beside it.
pub fn Load.from_drains(tiling: Tiling) -> Load {
  Load.by_halves(tiling, (tile, color) => {
    var counts = List<Plane>()
    for spill in tiling.terrain(tile, color).spills { planes.add(edit counts, [spill]) }
    counts
  })
}

// A load for the whole board. `counts_for` gives each half's counts, or an empty list for none.
fn Load.by_halves(tiling: Tiling, counts_for: fn(Size, Color) -> List<Plane>) -> Load {
  var load = Load {}
  for tile in 0..tiling.tiles.size {
    for color in 0..2 {
      counts = counts_for(tile, color)
      if not counts.is_empty() { load.halves[color][tile] = counts }
    }
  }

  load
}

// What a move set off.
pub data Avalanche {
  // A tall heap can topple more often than an Int can count.
  topplings: i128 = 0,

  // How many different cells toppled.
  area: Int = 0,

  // How many chips fell off.
  drained: Int = 0,

  // The smallest rectangle that has every cell that toppled, or none if none did.
  bounds: Bounds? = none,
}

// All four sides are included.
pub data Bounds { left: Int, top: Int, right: Int, bottom: Int }

// The words that a move changed, as they were before it.
pub type Patch { rows: List<SavedRow> = [], chips: Int }

// `at` counts rows through all the halves of all the tiles.
type SavedRow { at: Size, ones: u64, twos: u64 }

pub type Pile {
  pub readonly tiling: Frozen<Tiling>,
  pub readonly chips: Int,
  halves: List<[Half; 2]>,

  // The rest is empty between moves. It's kept so that a small move needn't allocate for every
  // tile. `thrown` has each color's last throws, with one more item for the outside of the board.
  thrown: [List<List<Plane>>; 2],
  alarms: Alarms,
  visit_of: List<Size?>,
}

// The tiles that the next turn has to visit, and how wide each has to work. A quiet one has 0.
type Alarms { awake: List<Size>, widths: List<u8> }

// A tile that this move has reached.
type Visit { tile: Size, before: [Half; 2], toppled: [Plane; 2] }

type Move { visits: List<Visit> = [], avalanche: Avalanche = Avalanche {} }

pub fn Pile.new(take tiling: Frozen<Tiling>) -> Pile {
  count = tiling.tiles.size
  Pile {
    tiling,
    chips: 0,
    halves: List.filled(count, [Half {}; 2]),
    thrown: [List.filled(count + 1, List<Plane>()), List.filled(count + 1, List<Plane>())],
    alarms: Alarms { awake: [], widths: List.filled(count, u8(0)) },
    visit_of: List<Size?>.filled(count, none),
  }
}

pub fn Pile.chips_at(self, x: Size, y: Size) -> Int {
  claim 0 <= result <= 3

  place = @tiling.place_of(x, y)
  half = @halves[place.tile][place.color]
  Int((half.ones[place.row] >> place.lane) & 1) + 2 * Int((half.twos[place.row] >> place.lane) & 1)
}

// The chips that are here, as a load for a pile with the same tiling.
pub fn Pile.as_load(self) -> Load {
  Load.by_halves(@tiling, (tile, color) => {
    half = @halves[tile][color]
    if half == Half {} { [] } else { [half.ones, half.twos] }
  })
}

// Gives each floor cell the chips that it lacked to hold 3, in place of those that it had.
pub fn Pile.invert(edit self) {
  for tile, edit halves in @halves {
    for color, edit half in halves {
      for row, floor in @tiling.terrain(tile, color).floor {
        half.ones[row] ^= floor
        half.twos[row] ^= floor
      }
    }
  }

  @chips = 3 * @tiling.floor_cells - @chips
}

pub fn Pile.has_same_chips(self, other: Pile) -> Bool { @halves == other.halves }

// Pours in a load, and topples until no cell has four chips. The board and the load together must
// have no more chips than an Int can count.
pub fn Pile.settle(edit self, load: Load) -> (Avalanche, Patch) {
  var move = Move {}, tiles = List<Size>(), widths = List<u8>(), turn = 0
  while turn < 2 or not @alarms.awake.is_empty() {
    color = turn % 2

    // Each color gets its chips in its first turn.
    if turn < 2 {
      for tile, _ in load.halves[color] { @alarms.wake(tile, 1) }
    }

    @alarms.ring(edit tiles, edit widths)
    for at, tile in tiles {
      visit = @visit(edit move, tile)
      @gather(tile, color, widths[at])
      if turn < 2 and load.halves[color].get(tile) is some(counts) { @pour(tile, color, counts) }
      @throw(tile, color, edit move.visits[visit].toppled[color], edit move.avalanche)
    }

    turn += 1
  }

  @finish(move)
}

fn Alarms.wake(edit self, tile: Size, width: Int) {
  edit wanted = @widths.get(tile) else return  // Nothing happens outside the board.
  if wanted == 0 { @awake.push(tile) }
  wanted = max(wanted, u8(width))
}

// Hands over the tiles that are awake, and starts afresh for the next turn.
fn Alarms.ring(edit self, edit tiles: List<Size>, edit widths: List<u8>) {
  tiles.clear()
  widths.clear()
  swap(edit tiles, edit @awake)
  for tile in tiles { widths.push(replace(edit @widths[tile], 0)) }
}

// Returns the position of a tile's visit, which starts if this is the first time in the move.
fn Pile.visit(edit self, edit move: Move, tile: Size) -> Size {
  if @visit_of[tile] is some(at) { return at }
  at = move.visits.size
  move.visits.push(Visit { tile, before: @halves[tile], toppled: [blank; 2] })
  @visit_of[tile] = at
  at
}

fn Pile.gather(edit self, tile: Size, color: Color, width: Size) {
  around = @tiling.tiles[tile]
  terrain = @tiling.terrain(tile, color)
  @thrown.edit_two(color, 1 - color, (edit own, edit other) => {
    own[tile].grow_to(width, blank)
    inflow = Inflow {
      here: other[tile],
      north: other[around.north],
      south: other[around.south],
      west: other[around.west],
      east: other[around.east],
    }

    edit half = @halves[tile][color]
    if width == 1 and terrain.walls is none {
      topple.gather_narrow(edit half, edit own[tile][0], inflow, terrain, color)
    } else {
      topple.gather(edit half, edit own[tile], inflow, terrain, color)
    }
  })
}

// Adds chips to a half that has gathered and not yet thrown.
fn Pile.pour(edit self, tile: Size, color: Color, more: [Plane]) {
  edit half = @halves[tile][color]
  edit thrown = @thrown[color][tile]
  var counts: List<Plane> = [half.ones, half.twos]
  counts.extend(thrown)
  planes.add(edit counts, more)
  half = Half { ones: counts[0], twos: counts[1] }
  thrown = counts.split_off(2)
}

// Counts a half's throws, narrows its lanes to fit them, and wakes the tiles that they land in.
fn Pile.throw(edit self, tile: Size, color: Color, edit toppled: Plane, edit avalanche: Avalanche) {
  around = @tiling.tiles[tile]
  terrain = @tiling.terrain(tile, color)
  var width = 0, topplings = 0
  for at, plane in @thrown[color][tile] {
    tally = topple.tally(plane, edit toppled, terrain)
    if tally.topplings == 0 { continue }
    width = at + 1
    topplings += tally.topplings << at
    avalanche.drained += tally.drained << at
    if tally.north { @alarms.wake(around.north, width) }
    if tally.south { @alarms.wake(around.south, width) }
    if tally.west { @alarms.wake(around.west, width) }
    if tally.east { @alarms.wake(around.east, width) }
  }

  avalanche.topplings += topplings
  @thrown[color][tile].truncate(width)

  // The other color's last throws also keep the tile awake. Its next turn takes back what hit a
  // wall and clears the rest, so that no neighbor gathers them twice.
  width = max(width, @thrown[1 - color][tile].size)
  if width > 0 { @alarms.wake(tile, width) }
}

// Measures what the move did to the tiles that it reached, and lets them go quiet.
fn Pile.finish(edit self, take move: Move) -> (Avalanche, Patch) {
  var avalanche = move.avalanche, patch = Patch { chips: @chips }
  for visit in move.visits {
    @visit_of[visit.tile] = none
    for color in 0..2 {
      @thrown[color][visit.tile] = []  // This frees the lanes.
      measure(edit avalanche, @tiling.tiles[visit.tile], color, visit.toppled[color])
      before = visit.before[color]
      after = @halves[visit.tile][color]
      @chips += after.chips() - before.chips()
      patch.save((2 * visit.tile + color) * plane_rows, before, after)
    }
  }

  (avalanche, patch)
}

// Adds the cells of one half that toppled to an avalanche's area and bounds.
fn measure(edit avalanche: Avalanche, tile: Tile, color: Color, toppled: Plane) {
  area = planes.count(toppled)
  if area == 0 { return }
  avalanche.area += area
  for row, lanes in toppled {
    if lanes == 0 { continue }
    left = tile.x + column_of(color, row, lanes.trailing_zeros())
    right = tile.x + column_of(color, row, lanes.bit_width() - 1)
    y = tile.y + row
    so_far = avalanche.bounds else Bounds { left, top: y, right, bottom: y }
    avalanche.bounds = Bounds {
      left: min(so_far.left, left),
      top: min(so_far.top, y),
      right: max(so_far.right, right),
      bottom: max(so_far.bottom, y),
    }
  }
}

fn Patch.save(edit self, start: Size, before: Half, after: Half) {
  for row in 0..plane_rows {
    (ones, twos) = (before.ones[row], before.twos[row])
    if (ones ^ after.ones[row]) | (twos ^ after.twos[row]) != 0 {
      @rows.push(SavedRow { at: start + row, ones, twos })
    }
  }
}

// Takes back the latest move that hasn't been taken back yet, given its patch.
pub fn Pile.restore(edit self, patch: Patch) {
  for saved in patch.rows {
    edit half = @halves[saved.at / (2 * plane_rows)][saved.at / plane_rows % 2]
    half.ones[saved.at % plane_rows] = saved.ones
    half.twos[saved.at % plane_rows] = saved.twos
  }

  @chips = patch.chips
}
