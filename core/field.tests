import ./grid { empty }
import ./lanes { count_at, only, uniform }
import ./terrain { open_floor }

const middle = Place { column: 1, row: 1 }

// Settles a board of 3 by 3 tiles that's empty wherever it isn't open yet.
fn Field.settle(edit self) {
  while @run([open_floor]) is some(place) {
    if 0 <= place.column < 3 and 0 <= place.row < 3 {
      @open(place, empty, [open_floor], 0)
    } else {
      @close(place)
    }
  }
}

fn heap(x: Size, y: Size, chips: Size) -> Field {
  var field = Field.new(3, 3)
  field.open(middle, empty, [open_floor], 0)
  field.pour(middle, (x + y) % 2, uniform(only(x, y), chips))
  field
}

fn Field.chips(self) -> Int {
  @tiles.sum(tile => tile.sum(half => lanes.count(half.ones) + 2 * lanes.count(half.twos)))
}

test "a heap opens only the tiles that it reaches, and widens only its own" {
  var field = heap(0, 16, 30)
  field.settle()
  expect field.visits[1..].map(visit => visit.place) == [middle, Place { column: 0, row: 1 }]
  expect field.visits[1..].map(visit => visit.tall is not none) == [true, true]
  expect field.chips() == 30

  field = heap(12, 16, 1500)
  field.settle()
  expect field.visits[1..].map(visit => visit.tall is not none) == [true, false]
  expect field.chips() == 1500
}

test "a spark topples its cell once" {
  var field = Field.new(3, 3)
  y = each(0, 1)
  var three = copy empty
  (three[0][y], three[1][y]) = (1 << 31, 1 << 31)
  field.open(middle, three, [open_floor], 0)
  field.spark(middle, 31, y)
  field.settle()
  expect count_at(field.tiles[1][(31 + y) % 2].tally, 31, y) == 1
  expect field.chips() == 4 and field.visits.size == 4 - y
}

test "clearing leaves no tile open, awake or wide, even in the middle of a move" {
  var field = heap(0, 0, 9000)
  if each(false, true) { field.settle() } else { expect field.run([open_floor]) is not none }
  field.clear()
  expect field.posts.all(post => post == Post {}) and field.run([open_floor]) is none
  expect field.visits.size == 1 and field.tiles.size == 1 and field.outflows == [no_outflow]
}
