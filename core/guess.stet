// Skips most of a big move's topplings, by making a guessed number of them all at once.
//
// The rest are then toppled in the usual way. If every cell that the guess toppled topples again,
// the guess wasn't too high anywhere, and the result is exact. laws.stet proves that of the
// toppling rule. A guess that fails this test is lowered and tried again.
//
// The identity is found the same way. It's what an empty board settles to if cells may also topple
// a negative number of times, and it's the one such board on which every cell can topple.

import ./field { Field, Place }
import ./grid { Bitmap, no_cells, side }
import ./lanes { Plane, Spot }
import ./sketch { Count, Numbers, Sketch, most }
import ./terrain as ground { Terrain }

pub type Guess {
  sketch: Sketch,
  origin: Place,  // The field's place for the sketch's first tile.
  is_identity: Bool,

  // How much the guess has been lowered, and how much more it will be before the next try.
  lowered: Int = 0,
  margin: Int,
}

// Makes a guess, unless the numbers are too large, or the halved sketch is too unlike this one.
pub fn Guess.new(take sketch: Sketch, origin: Place, is_identity: Bool) -> Guess? {
  var margin = 1
  if sketch.columns * sketch.rows == 1 {
    sketch.guess_nothing()
  } else {
    // allow(may-not-terminate): each level halves the sketch, down to one tile.
    var half = try Guess.new(sketch.halved(), Place { column: 0, row: 0 }, is_identity)
    needed = try half.solve()
    if not sketch.guess_from(half.sketch) { return none }
    if not sketch.smooth() {
      // The second try ends by lowering the guess, and stops each count at 0. That would wipe out
      // the identity's guess, whose counts are negative.
      if is_identity or not (sketch.guess_from(half.sketch) and sketch.smooth_inland()) {
        return none
      }
    }

    // Errors grow about as fast as the scale does.
    margin = max(needed, 0) * 5 / 2 + 2 * (sketch.columns + sketch.rows)
  }

  Guess { sketch, origin, is_identity, margin }
}

// Settles the sketch by itself, which leaves it with its true topplings. Returns the least margin
// that would have done, or none if the numbers are too large or it might never settle.
fn Guess.solve(edit self) -> Int? {
  if @sketch.has_trap() { return none }
  var field = Field.new(@sketch.columns, @sketch.rows)
  places = @places()
  terrains = places.map(place => {
    ground.survey((dx, dy) => @sketch.ground_from(place.column * side + dx, place.row * side + dy))
  })

  loop {
    if not @lower() { return none }
    field.mirrors = @sketch.mirrors
    for at, place in places {
      field.open(place, grid.empty, terrains, at)
      @pour(edit field, place, terrains[at])
    }

    while field.run(terrains) is some(place) { field.close(place) }
    match @check(field) {
      :exact(spare) => return @lowered - spare
      :too_high => field.clear()
      :too_large => return none
    }
  }
}

// The field's places for the sketch's tiles.
pub fn Guess.places(self) -> List<Place> {
  columns = @sketch.columns
  List.filled_by(columns * @sketch.rows, at => @place_of(at % columns, at / columns))
}

fn Guess.place_of(self, column: Size, row: Size) -> Place {
  Place { column: @origin.column + column, row: @origin.row + row }
}

// Lowers the guess for the next try. Returns false if its numbers would be too large.
pub fn Guess.lower(edit self) -> Bool {
  if @lowered + @margin > most { return false }
  if not @sketch.lower(Count(@margin), @is_identity) { return false }
  @lowered += @margin
  @margin = @lowered
  true
}

// Whether the guess moves any chip to or from a tile of the sketch.
pub fn Guess.reaches(self, place: Place) -> Bool {
  @sketch.topples_near(place.column - @origin.column, place.row - @origin.row)
}

// Replaces an open tile's chips by those that it has once the guessed topplings are made.
pub fn Guess.pour(edit self, edit field: Field, place: Place, terrain: Terrain) {
  heights = @sketch.heights(place.column - @origin.column, place.row - @origin.row)
  field.empty(place)
  for color, chips in planes_of(heights, lanes.join(terrain[0].floor, terrain[1].floor)) {
    field.pour(place, color, chips)
  }
}

// `:exact` has how much higher the guess could have been.
pub type Verdict = exact(Int) | too_high | too_large

// Tests the guess, once the field has settled. If it passes, the field's topplings are added to it.
pub fn Guess.check(edit self, field: Field) -> Verdict {
  // It only passes if every cell that it toppled has toppled again.
  claim if result is :exact(_) {
    every row in 0..old @sketch.rows {
      every column in 0..old @sketch.columns { (old self).toppled_again(field, column, row) }
    }
  }

  var fewest = most
  for row in 0..@sketch.rows {
    invariant every y in 0..row {
      every x in 0..@sketch.columns { @toppled_again(field, x, y) }
    }

    for column in 0..@sketch.columns {
      invariant every x in 0..column { @toppled_again(field, x, row) }

      more = numbers_of(field.tally_at(@place_of(column, row))) else return :too_large
      fewest = min(fewest, @sketch.fewest_where_toppled(column, row, more))
      if fewest <= 0 { return :too_high }
    }
  }

  for place in @places() {
    more = numbers_of(field.tally_at(place)) else return :too_large
    if not @sketch.topple(place.column - @origin.column, place.row - @origin.row, more) {
      return :too_large
    }
  }

  :exact(fewest - 1)
}

spec fn Guess.toppled_again(self, field: Field, column: Size, row: Size) -> Bool {
  tally = field.tally_at(@place_of(column, row))
  every spot: Spot {
    if @sketch.topples(column, row, spot) {
      any plane in tally[spot.color()] { spot.is_in(plane) }
    }
  }
}

// After the guess has passed, how often each cell toppled, if the tile is in the sketch. For the
// identity, that's how often they topple when it's added to a recurring board.
pub fn Guess.tally_at(self, place: Place, terrain: Terrain) -> [List<Plane>; 2]? {
  (column, row) = (place.column - @origin.column, place.row - @origin.row)
  if not (0 <= column < @sketch.columns and 0 <= row < @sketch.rows) { return none }
  planes_of(@sketch.magnitudes(column, row), lanes.join(terrain[0].floor, terrain[1].floor))
}

// Turns the numbers of some cells, none of which is negative, into counts for each color.
simd fn planes_of(numbers: Numbers, cells: Bitmap) -> [List<Plane>; 2] {
  var used: i32 = 0, counts = [List<Plane>(), List<Plane>()]
  for y in 0..side {
    line = numbers.chunk(y, side)
    for x in 0..side {
      used |= if (cells[y] >> x) & 1 == 1 { line[x] } else { 0 }
    }
  }

  for bit in 0..u32(used).bit_width() {
    var bitmap = no_cells
    for y in 0..side {
      line = numbers.chunk(y, side)
      var row: u32 = 0
      for x in 0..side {
        row |= if u32.wrap(line[x]) & (u32(1) << bit) != 0 { u32(1) << x } else { 0 }
      }

      bitmap[y] = row & cells[y]
    }

    for color, plane in lanes.split(bitmap) { counts[color].push(plane) }
  }

  counts
}

// The opposite of `planes_of`, or none if a count is `most` or more.
fn numbers_of(counts: [List<Plane>; 2]) -> Numbers? {
  claim if result is some(found) { has_only(found, counts) }

  width = max(counts[0].size, counts[1].size)
  if width >= u64(most).bit_width() { return none }
  var numbers = [i32(0); side * side]
  for bit in reverse 0..width {
    shift_in(edit numbers, counts[0].get(bit) else lanes.blank, counts[1].get(bit) else lanes.blank)
  }

  numbers
}

// Whether each cell whose count is 0 has the number 0.
spec fn has_only(numbers: Numbers, counts: [List<Plane>; 2]) -> Bool {
  every spot: Spot {
    numbers[spot.y * side + spot.x] == 0 or any plane in counts[spot.color()] { spot.is_in(plane) }
  }
}

// Gives each number one more bit, at the bottom.
simd fn shift_in(edit numbers: Numbers, even: Plane, odd: Plane) {
  claim every spot: Spot {
    at = spot.y * side + spot.x
    numbers[at] == 0
      or (old numbers)[at] != 0
      or spot.is_in(if spot.color() == 0 { even } else { odd })
  }

  cells = lanes.join(even, odd)
  for y, row in cells { shift_into_line(edit numbers.chunk(y, side), row) }
}

inline fn shift_into_line(edit line: [i32], row: u32) {
  require line.size == side
  claim every x in 0..side { line[x] == 0 or (old line)[x] != 0 or has_bit32(row, x) }

  for x in 0..side {
    line[x] = (line[x] <<% 1) | if row & (u32(1) << x) != 0 { 1 } else { 0 }
  }
}
