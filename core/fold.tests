import random

fn noise(seed: Int) -> Block {
  var rng = random.new(seed), block = copy grid.empty
  for edit cells in block {
    for edit row in cells { row = u32(rng.below(1 << 32)) }
  }

  block
}

test "flipping a tile leaves a symmetric board, which reads back as that tile" (seed: u32) {
  (span_x, span_y) = (each(140, 141), each(130, 131))
  place = Place { column: 0, row: 1 }
  for fold in Fold.all(span_x, span_y) {
    var board = Grid.new(span_x + 1, span_y + 1), rng = random.new(seed)
    fold.flip(edit board, place, noise(seed))
    expect fold.read(place, :chips(board)) == noise(seed)

    (left, top) = fold.corner(Place { column: 0, row: 0 })
    (across, down) = (rng.below(side), side + rng.below(side))
    (x, y) = (left + across, top + down)
    chips = board.chips_at(x, y)
    expect chips == board.chips_at(span_x - x, y) == board.chips_at(x, span_y - y)
    if fold.has_diagonal { expect chips == board.chips_at(left + down, top + across) }

    board.set(span_x - x, span_y - y, 3 - chips)
    expect fold.read(place, :chips(board)) is none
  }
}

test "a tile on the diagonal has to be its own transpose" {
  (fold, place) = (Fold { span_x: 64, span_y: 64, has_diagonal: true }, Place { column: 0, row: 0 })
  var board = Grid.new(65, 65)
  for (x, y) in [(30, 32), (34, 32)] { board.set(x, y, 1) }
  expect fold.read(place, :chips(board)) is none
  for (x, y) in [(32, 30), (32, 34)] { board.set(x, y, 1) }
  expect fold.read(place, :chips(board)) is not none
}
