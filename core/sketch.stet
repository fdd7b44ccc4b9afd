// A part of a board as plain numbers, on which to guess how often each cell topples in a big move.
//
// Halving a board's scale keeps the shape of what happens on it, with a quarter as many topplings
// in each cell. So a guess is the answer for a sketch of half the size, enlarged. It may be wrong
// in any way without making a move wrong, as guess.stet explains.

import ./grid { Block, side }
import ./lanes { Spot }
import ./mirror { Mirrors }
import ./plan { Ground, Plan }

// A guess only saves time, so there's none for a move whose numbers would be larger than this.
pub const most = 1 << 27

pub type Count = i32 where -most <= it <= most

// A number for each cell of a tile, row by row.
pub type Numbers = [i32; side * side]

// Its lists have a frame of one cell around them. Beyond a mirror that has the image of the second
// column or row.
pub type Sketch {
  pub readonly columns: Size,
  pub readonly rows: Size,
  pub readonly mirrors: Mirrors,
  ground: List<Ground>,
  walls_beside: List<u8>,
  chips: List<Count>,

  // 0 wherever there's no floor. It's empty until there's a guess.
  pub topplings: List<Count> = [],
}

inline fn Sketch.stride(self) -> Size { @columns * side + 2 }

pub inline fn Sketch.index(self, x: Int, y: Int) -> Int { (y + 1) * @stride() + x + 1 }

// A sketch of some tiles, with no chips. `ground_from` gives the floor and walls from an x and y.
pub fn Sketch.new(
  columns: Size,
  rows: Size,
  mirrors: Mirrors,
  ground_from: fn(Int, Int) -> Block,
) -> Sketch {
  (width, height) = (columns * side, rows * side)
  var ground = List.filled((width + 2) * (height + 2), Ground.floor)
  for row in 0..=rows {
    for column in 0..=columns {
      // The last blocks overlap the others, so as to end with the frame.
      (left, top) =
        (min(column * side - 1, width - side + 1), min(row * side - 1, height - side + 1))
      paint(edit ground[(top + 1) * (width + 2) + left + 1..], width + 2, ground_from(left, top))
    }
  }

  var sketch = Sketch.on(columns, rows, mirrors, ground)
  for x in 0..width {
    if not mirrors.north { sketch.fence(x, -1, 0, 1) }
    sketch.fence(x, height, 0, -1)
  }

  for y in 0..height {
    if not mirrors.west { sketch.fence(-1, y, 1, 0) }
    sketch.fence(width, y, -1, 0)
  }

  sketch
}

simd fn paint(edit ground: [Ground], stride: Size, block: Block) {
  for y in 0..side {
    (floor, walls) = (block[0][y], block[1][y])
    if floor == u32.max_value() { continue }
    for x, edit cell in ground[y * stride..y * stride + side] {
      cell = if (floor >> x) & 1 == 1 {
        :floor
      } else if (walls >> x) & 1 == 1 {
        :wall
      } else {
        :drain
      }
    }
  }
}

simd fn Sketch.on(
  columns: Size,
  rows: Size,
  mirrors: Mirrors,
  take ground: List<Ground>,
) -> Sketch {
  (stride, size) = (columns * side + 2, ground.size)

  // Zeros that are never written take no memory.
  var walls_beside = List.filled(size, u8(0))
  has_walls = ground.has(:wall)
  for step in [-stride, -1, 1, stride] {
    if not has_walls { break }
    beside = ground[stride + step..size - stride + step]
    for at, edit walls in walls_beside[stride..size - stride] { walls += u8(beside[at] == :wall) }
  }

  Sketch { columns, rows, mirrors, ground, walls_beside, chips: List<Count>.filled(size, 0) }
}

// Where the board goes on beyond the sketch, the cells on both sides of the border are treated as
// drains, so that a guess never throws chips out of the sketch.
fn Sketch.fence(edit self, x: Int, y: Int, inward_x: Int, inward_y: Int) {
  if @ground[@index(x, y)] != :floor { return }
  @ground[@index(x, y)] = :drain
  edit inside = @ground[@index(x + inward_x, y + inward_y)]
  if inside == :floor { inside = :drain }
}

// Adds chips to a cell, which is then to have no more than `most`.
pub fn Sketch.add(edit self, x: Size, y: Size, chips: Int) {
  edit cell = @chips[@index(x, y)]
  cell = Count(cell + chips)
}

// Adds `times` as many chips as a block has, to the tile at this column and row.
pub simd fn Sketch.add_block(edit self, column: Size, row: Size, block: Block, times: Count) {
  if grid.is_empty(block) { return }
  for y in 0..side {
    start = @index(column * side, row * side + y)
    for x, edit cell in @chips[start..start + side] {
      cell += times * i32(((block[0][y] >> x) & 1) + 2 * ((block[1][y] >> x) & 1))
    }
  }
}

// The floor and walls from an x and y.
pub simd fn Sketch.ground_from(self, x: Int, y: Int) -> Block {
  var block = copy grid.empty
  for row in 0..side {
    start = @index(x, y + row)
    cells = @ground[start..start + side]
    var floor: u32 = 0, walls: u32 = 0
    for k in 0..side {
      floor |= if cells[k] == :floor { u32(1) << k } else { 0 }
    }

    for k in 0..side {
      walls |= if cells[k] == :wall { u32(1) << k } else { 0 }
    }

    (block[0][row], block[1][row]) = (floor, walls)
  }

  block
}

// Whether some of its floor is cut off from the drains. A board has no such trap, but a fold of it
// does if its only drains are beyond the mirrors.
pub fn Sketch.has_trap(self) -> Bool {
  if not @ground.has(:wall) { return false }
  (width, height) = (@columns * side, @rows * side)
  var cells = copy @ground
  for x in -1..=width {
    close_frame(edit cells[@index(x, -1)], @mirrors.north)
    close_frame(edit cells[@index(x, height)], false)
  }

  for y in -1..=height {
    close_frame(edit cells[@index(-1, y)], @mirrors.west)
    close_frame(edit cells[@index(width, y)], false)
  }

  Plan { stride: @stride(), cells }.first_trapped() is not none
}

// No chips get out through a mirror, and none come back from floor that's outside the sketch.
fn close_frame(edit cell: Ground, is_beyond_mirror: Bool) {
  cell = if is_beyond_mirror or cell == :wall { :wall } else { :drain }
}

// Where a cell is along one axis of the halved sketch: the cell that it's in, the next nearest, and
// how many quarters of the way it is toward that one.
data Between { own: Int, next: Int, toward: Int }

inline fn between(at: Size, has_mirror: Bool) -> Between {
  // The cells that a mirror runs through have to stay on it.
  if has_mirror {
    return Between { own: at / 2, next: at / 2 + 1, toward: at % 2 * 2 }
  }

  Between { own: at / 2, next: at / 2 + at % 2 * 2 - 1, toward: 1 }
}

// The four cells of a halved sketch around a cell of the full one, each with its weight in
// sixteenths. A wall's weight goes to the cell that it's in.
inline fn Sketch.around(self, across: Between, down: Between) -> [(Int, Int); 4] {
  own = @index(across.own, down.own)
  (right, below) = (across.toward, down.toward)
  [
    (own, (4 - right) * (4 - below)),
    (@unless_wall(@index(across.next, down.own), own), right * (4 - below)),
    (@unless_wall(@index(across.own, down.next), own), (4 - right) * below),
    (@unless_wall(@index(across.next, down.next), own), right * below),
  ]
}

inline fn Sketch.unless_wall(self, at: Int, otherwise: Int) -> Int {
  if @ground[at] == :wall { otherwise } else { at }
}

// The same sketch at half the scale. That adds no trap, since a cell is a drain if any of its four
// is, and a wall only if all are.
pub fn Sketch.halved(self) -> Sketch {
  (columns, rows) = (@columns.ceil_div(2), @rows.ceil_div(2))
  (width, height) = (@columns * side, @rows * side)
  var ground = List<Ground>()
  ground.reserve_exact((columns * side + 2) * (rows * side + 2))
  for y in -1..=rows * side {
    (upper, lower) = sources(y, height, @mirrors.north)
    for x in -1..=columns * side {
      (left, right) = sources(x, width, @mirrors.west)
      above = merged(@ground[@index(left, upper)], @ground[@index(right, upper)])
      ground.push(
        merged(above, merged(@ground[@index(left, lower)], @ground[@index(right, lower)]))
      )
    }
  }

  var half = Sketch.on(columns, rows, @mirrors, ground)
  half.take_chips(self)
  half
}

// The two columns or rows that one in the halved sketch is made from. Past the end, it's the frame.
inline fn sources(at: Int, size: Size, has_mirror: Bool) -> (Int, Int) {
  first = 2 * if has_mirror and at == -1 { 1 } else { at }
  (first.clamp(-1, size), (first + 1).clamp(-1, size))
}

inline fn merged(a: Ground, b: Ground) -> Ground {
  if a == :drain or b == :wall { a } else { b }
}

// Gives each cell the mean of the chips around it in the full sketch. They're shared out by
// distance, since a tall heap that moved by half a cell would spoil the guess.
fn Sketch.take_chips(edit self, full: Sketch) {
  var shares = List.filled(@ground.size, 0)
  for y in 0..full.rows * side {
    start = full.index(0, y)
    row = full.chips[start..start + full.columns * side]
    if row.all(chips => chips == 0) { continue }
    for x, chips in row {
      if full.ground[start + x] != :floor { continue }

      // A cell on a mirror is only half in the sketch.
      quarters = 4 >> @mirrors_through(x, y)
      for (at, weight) in @around(between(x, full.mirrors.west), between(y, full.mirrors.north)) {
        shares[at] += Int(chips) * weight * quarters
      }
    }
  }

  // What's rounded off is carried to the next cell.
  var carried = 0
  for y in 0..@rows * side {
    for x in 0..@columns * side {
      at = @index(x, y)
      if @ground[at] != :floor { continue }
      share = carried + (shares[at] << @mirrors_through(x, y))
      (@chips[at], carried) = (Count(min(share >> 8, most)), share & 255)
    }
  }
}

inline fn Sketch.mirrors_through(self, x: Size, y: Size) -> Int {
  Int(x == 0 and @mirrors.west) + Int(y == 0 and @mirrors.north)
}

// Guesses that nothing topples.
pub fn Sketch.guess_nothing(edit self) { @topplings = List<Count>.filled(@ground.size, 0) }

// Guesses from the topplings of the halved sketch. Returns false if they're too many.
pub fn Sketch.guess_from(edit self, half: Sketch) -> Bool {
  if half.topplings.any(count => count.abs() > most / 4) { return false }
  @guess_nothing()
  for y in 0..@rows * side {
    (down, start) = (between(y, @mirrors.north), @index(0, y))
    for x in 0..@columns * side {
      if @ground[start + x] != :floor { continue }
      var sum = 0
      for (at, weight) in half.around(between(x, @mirrors.west), down) {
        sum += weight * half.topplings[at]
      }

      @topplings[start + x] = Count(sum >> 2)
    }
  }

  true
}

// Gives the frame the topplings of the cells that it's an image of, beside one tile.
inline fn Sketch.reflect(edit self, column: Size, row: Size) {
  if @mirrors.west and column == 0 {
    for y in row * side..(row + 1) * side { @topplings[@index(-1, y)] = @topplings[@index(1, y)] }
  }

  if @mirrors.north and row == 0 {
    @topplings.copy_items(@index(column * side, 1), @index(column * side, -1), side)
  }
}

// How many chips reach each cell in one row of a tile, counting those that it starts with.
inline fn Sketch.arrivals(self, start: Int) -> [i32; side] {
  stride = @stride()
  line = @topplings[start - 1..start + side + 1]
  above = @topplings[start - stride..start - stride + side]
  below = @topplings[start + stride..start + stride + side]
  (chips, walls) = (@chips[start..start + side], @walls_beside[start..start + side])
  var sums = [i32(0); side]
  for x in 0..side {
    sums[x] =
      chips[x] + line[x] + line[x + 2] + above[x] + below[x] + i32(walls[x] & 7) * line[x + 1]
  }

  sums
}

// The chips on each cell of a tile once the guessed topplings are made, where it has floor.
pub simd fn Sketch.heights(edit self, column: Size, row: Size) -> Numbers {
  @reflect(column, row)
  var heights = [i32(0); side * side]
  for y in 0..side {
    edit line = heights.chunk(y, side)
    start = @index(column * side, row * side + y)
    (sums, topplings) = (@arrivals(start), @topplings[start..start + side])
    for x in 0..side { line[x] = sums[x] - 4 * topplings[x] }
  }

  heights
}

// A heap that's taller than this is likely to be beside a hole that it should fill.
const tallest_left = 15

// Topples and untopples a tile's cells to fit their neighbors, one color at a time. Returns whether
// all of them had from 0 to `tallest_left` chips, in which case none is below 0 now.
inline fn Sketch.sweep(edit self, column: Size, row: Size) -> Bool {
  var spread = [i32(0); side], out_of_range: i32 = 0
  for color in 0..2 {
    @reflect(column, row)
    for y in 0..side {
      start = @index(column * side, row * side + y)
      (sums, ground) = (@arrivals(start), @ground[start..start + side])
      edit topplings = @topplings[start..start + side]
      parity = i32((y + color) % 2)
      for x in 0..side {
        is_moved = (ground[x] == :floor) & (i32(x % 2) == parity)
        chips = if is_moved { sums[x] - 4 * topplings[x] } else { 0 }
        spread[x] |= chips

        // Going too far with a large error spreads it several times as fast.
        topplings[x] = Count((topplings[x] + (chips >> 2) + chips / 16 * 3).clamp(-most, most))
      }
    }
  }

  for x in 0..side { out_of_range |= spread[x] & ~tallest_left }
  out_of_range == 0
}

// Mends the guess wherever it would leave a cell with less than no chips. Returns false if it's so
// far out that this would take longer than it saves.
pub fn Sketch.smooth(edit self) -> Bool { @smooth_within(50 * @columns * @rows + 4000) }

// The same, for a move with many chips for each cell. Halving shifts each drain by up to a cell,
// which puts such a guess far out all over, and mending that from the drains inward is slow. So
// this leaves the cells beside them alone, and then lowers the whole guess by what they lack.
pub fn Sketch.smooth_inland(edit self) -> Bool {
  if @cells_where(is_thin).size > most_thin_cells { return false }
  shore = @cells_where((ground, beside) => ground == :floor and beside.has(:drain))
  for at in shore { @ground[at] = :drain }  // A sweep passes over drains.

  // What's left to mend is around the heaps, and grows with their chips.
  tiles = @columns * @rows
  is_smooth = @smooth_within(10 * tiles + @chips.sum(chips => Int(chips)) / 512)
  for at in shore { @ground[at] = :floor }
  if not is_smooth { return false }

  var lack = 0
  for tile in 0..tiles {
    for chips in @heights(tile % @columns, tile / @columns) { lack = max(lack, -Int(chips)) }
  }

  @lower(Count.of(lack) else return false, false)
}

// The indexes of the cells that pass a test, which is given the ground of each and then that to its
// west, east, north and south.
inline fn Sketch.cells_where(self, test: fn(Ground, [Ground; 4]) -> Bool) -> List<Int> {
  var found = List<Int>()
  stride = @stride()
  for y in 0..@rows * side {
    for at in @index(0, y)..@index(@columns * side, y) {
      beside = [@ground[at - 1], @ground[at + 1], @ground[at - stride], @ground[at + stride]]
      if test(@ground[at], beside) { found.push(at) }
    }
  }

  found
}

// Halving loses a wall that has floor on both sides, and doubles such a drain.
inline fn is_thin(ground: Ground, beside: [Ground; 4]) -> Bool {
  ground != :floor and (beside is [:floor, :floor, _, _] or beside is [_, _, :floor, :floor])
}

// With more thin cells than this, they're what has put a guess out, and a second try is wasted.
const most_thin_cells = 16

// It gives up once it has looked at this many tiles.
simd fn Sketch.smooth_within(edit self, most_looks: Int) -> Bool {
  tiles = @columns * @rows
  var waiting = Deque.of(List.filled_by(tiles, tile => tile)), is_waiting = List.filled(tiles, true)
  for _ in 0..most_looks {
    tile = waiting.pop_front() else return true

    is_waiting[tile] = false
    (column, row) = (tile % @columns, tile / @columns)
    if @sweep(column, row) { continue }
    for _ in 0..3 { _ = @sweep(column, row) }
    for (x, y) in [
      (column - 1, row),
      (column + 1, row),
      (column, row - 1),
      (column, row + 1),
      (column, row),
    ] {
      if 0 <= x < @columns
          and 0 <= y < @rows
          and not replace(edit is_waiting[y * @columns + x], true) {
        waiting.push_back(y * @columns + x)
      }
    }
  }

  false
}

// Takes `margin` off each floor cell's topplings, which stop at 0 unless they may be negative.
// Returns false if they'd be too large.
pub simd fn Sketch.lower(edit self, margin: Count, may_be_negative: Bool) -> Bool {
  if may_be_negative and (@topplings.min() else 0) - margin < -most { return false }
  least: Count = if may_be_negative { -most } else { 0 }
  for at, edit count in @topplings {
    count = if @ground[at] == :floor { Count(max(count - margin, least)) } else { 0 }
  }

  true
}

// Whether any cell of a tile, or next to it, topples.
pub simd fn Sketch.topples_near(self, column: Size, row: Size) -> Bool {
  var bits: i32 = 0
  for y in row * side - 1..=(row + 1) * side {
    start = @index(column * side - 1, y)
    for count in @topplings[start..start + side + 2] { bits |= count }
  }

  bits != 0
}

// Whether the guess topples a cell of the tile at this column and row.
pub spec fn Sketch.topples(self, column: Int, row: Int, spot: Spot) -> Bool {
  start = (row * side + spot.y + 1) * (@columns * side + 2) + column * side + 1
  (@topplings.get(start + spot.x) else 0) != 0
}

// The least of a tile's `numbers`, among the cells that topple. It's `most` if none does.
pub simd fn Sketch.fewest_where_toppled(self, column: Size, row: Size, numbers: Numbers) -> Int {
  claim every spot: Spot {
    if @topples(column, row, spot) { result <= numbers[spot.y * side + spot.x] }
  }

  var fewest: i32 = most
  for y in 0..side {
    invariant every spot: Spot {
      if spot.y < y and @topples(column, row, spot) { fewest <= numbers[spot.y * side + spot.x] }
    }

    start = @index(column * side, row * side + y)
    fewest = fewest_in_line(numbers.chunk(y, side), @topplings[start..start + side], fewest)
  }

  fewest
}

inline fn fewest_in_line(line: [i32], topplings: [Count], so_far: i32) -> i32 {
  require line.size == side, topplings.size == side
  claim result <= so_far and every x in 0..side { topplings[x] == 0 or result <= line[x] }

  var fewest = so_far
  for x in 0..side {
    fewest = min(fewest, if topplings[x] != 0 { line[x] } else { most })
  }

  fewest
}

// Adds to a tile's topplings. Returns false if they'd be too large.
pub simd fn Sketch.topple(edit self, column: Size, row: Size, more: Numbers) -> Bool {
  for y in 0..side {
    line = more.chunk(y, side)
    start = @index(column * side, row * side + y)
    for x, edit count in @topplings[start..start + side] {
      count = Count.of(count + line[x]) else return false
    }
  }

  true
}

// A tile's topplings, without their signs.
pub simd fn Sketch.magnitudes(self, column: Size, row: Size) -> Numbers {
  var numbers = [i32(0); side * side]
  for y in 0..side {
    edit line = numbers.chunk(y, side)
    start = @index(column * side, row * side + y)
    topplings = @topplings[start..start + side]
    for x in 0..side { line[x] = max(topplings[x], -topplings[x]) }
  }

  numbers
}
