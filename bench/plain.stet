// A plain sandpile that's quick enough for large boards. It has a number for each cell, and sweeps
// the whole board until nothing topples. It shares no code with the engine.

import sandpile { Avalanche, Board, Bounds, Drop, Ground, Layout }
import ./helpers { check, watch_of }

// Its lists have a frame of one cell around them. All of its chips together have to fit in a u32.
pub type Plain {
  layout: Layout,
  cells: List<u32>,
  added: Int,
  drained: Int,

  // These count from when it was made.
  topplings: List<u64>,
  rounds: Int = 0,
}

// Starts from the chips that a board has now.
pub fn Plain.of(board: Board) -> Plain {
  layout = board.layout
  cells = each_cell(layout, (x, y) => board.chips_at(x, y))
  Plain {
    layout,
    topplings: List.filled(cells.size, u64(0)),
    cells,
    added: board.added,
    drained: board.drained,
  }
}

fn each_cell(layout: Layout, number: fn(Int, Int) -> Int) -> List<u32> {
  stride = layout.width + 2
  List.filled_by(stride * (layout.height + 2), at => u32(number(at % stride - 1, at / stride - 1)))
}

// How many of a cell's four neighbors have this ground.
pub fn beside(layout: Layout, x: Int, y: Int, ground: Ground) -> Int {
  steps = [(-1, 0), (1, 0), (0, -1), (0, 1)]
  steps.count(((dx, dy)) => layout.ground_at(x + dx, y + dy) == ground)
}

pub fn Plain.drop_all(edit self, drops: [Drop]) -> Avalanche {
  drained = @drained
  @land(drops)
  avalanche = @advance(Int.max_value())
  Avalanche { ..avalanche, drained: @drained - drained }
}

pub fn Plain.land(edit self, drops: [Drop]) {
  stride = @layout.width + 2
  for drop in drops {
    @added += drop.chips
    match @layout.ground_at(drop.x, drop.y) {
      :floor => @cells[(drop.y + 1) * stride + drop.x + 1] += u32(drop.chips)
      :drain => @drained += drop.chips
      :wall => panic("a drop is on a wall")
    }
  }
}

// Moves onto other ground. The chips of any cell that's no longer floor are drained.
pub fn Plain.redraw(edit self, layout: Layout) -> Avalanche {
  var drained = 0
  for at, is_floor in each_cell(layout, (x, y) => Int(layout.ground_at(x, y) == :floor)) {
    if is_floor == 0 { drained += replace(edit @cells[at], 0) }
  }

  @layout = layout
  @drained += drained
  Avalanche { drained }
}

// Each sweep is a round.
pub fn Plain.advance(edit self, rounds: Int) -> Avalanche {
  var avalanche = Avalanche {}
  stride = @layout.width + 2
  for at, times in @sweep(rounds) {
    if times == 0 { continue }
    @topplings[at] += times
    (x, y) = (at % stride - 1, at / stride - 1)
    avalanche.topplings += times
    avalanche.area += 1
    avalanche.drained += Int(times) * beside(@layout, x, y, :drain)
    so_far = avalanche.bounds else Bounds { left: x, top: y, right: x, bottom: y }
    Bounds { left, top, right, .. } = so_far
    avalanche.bounds = Bounds { left: min(left, x), top, right: max(right, x), bottom: y }
  }

  @drained += avalanche.drained
  avalanche
}

// Returns how often each cell toppled.
fn Plain.sweep(edit self, rounds: Int) -> List<u64> {
  check(@added - @drained <= u32.max_value(), "the chips fit, so no sum below wraps")
  (stride, size) = (@layout.width + 2, @cells.size)
  is_floor = each_cell(@layout, (x, y) => Int(@layout.ground_at(x, y) == :floor))
  walls = each_cell(@layout, (x, y) => beside(@layout, x, y, :wall))
  var tally = List.filled(size, u64(0)), times = List.filled(size, u32(0))
  for _ in 0..rounds {
    if not count_topplings(@cells, edit times, edit tally) { break }
    @rounds += 1
    throw(edit @cells[stride..size - stride], times, walls[stride..], is_floor[stride..], stride)
  }

  tally
}

// Works out how often each cell can topple now. Returns whether any can.
simd fn count_topplings(cells: [u32], edit times: [u32], edit tally: [u64]) -> Bool {
  require times.size == cells.size, tally.size == cells.size

  var most: u32 = 0
  for at, chips in cells {
    times[at] = chips / 4
    tally[at] = tally[at] +% u64(chips / 4)
    most = max(most, chips)
  }

  most >= 4
}

// Makes those topplings. `times` starts a row above the other lists.
simd fn throw(edit cells: [u32], times: [u32], walls: [u32], is_floor: [u32], stride: Size) {
  require stride > 0, times.size == cells.size + 2 * stride
  require walls.size >= cells.size, is_floor.size >= cells.size

  for at, edit chips in cells {
    own = at + stride
    thrown = times[own - 1] +% times[own + 1] +% times[own - stride] +% times[own + stride]
    chips = (chips % 4 +% thrown +% walls[at] *% times[own]) *% is_floor[at]
  }
}

pub fn Plain.check_same(self, board: Board) {
  check(board.layout == @layout, "the ground matches")
  check(Plain.of(board).cells == @cells, "the cells match")
  check(board.added == @added and board.drained == @drained, "the totals match")
  check(board.chips() == @cells.sum(chips => Int(chips)), "the chips on the board are counted")
}

pub fn Plain.check_watched(self, board: Board) {
  watch = watch_of(board)
  check(each_cell(@layout, (x, y) => watch.chips_at(x, y)) == @cells, "the watched cells match")
  check(watch.added == @added and watch.drained == @drained, "the watched totals match")
  check(
    watch.rounds == @rounds and watch.is_settled == @cells.all(chips => chips < 4),
    "the rounds match",
  )
  @check_topplings((x, y) => watch.topplings_at(x, y))
}

pub fn Plain.check_topplings(self, topplings_at: fn(Int, Int) -> i128) {
  stride = @layout.width + 2
  for at, times in @topplings {
    check(topplings_at(at % stride - 1, at / stride - 1) == times, "each cell's topplings match")
  }
}

// Makes a move here and on a board, and compares them.
pub fn Plain.play_with(edit self, edit board: Board, drops: [Drop]) {
  check(board.drop_all(drops) == @drop_all(drops), "the avalanches match")
  @check_same(board)
}
