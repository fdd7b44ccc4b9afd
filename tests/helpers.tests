// Short ways for the tests to make a board, to read one and to write what they expect.

import sandpile { Avalanche, Board, Bounds, Layout, MoveProblem, Watch }

// A board that has had these chips dropped everywhere, as its one move.
pub fn filled(layout: Layout, chips: Int) -> Board {
  var board = Board.new(layout)
  board.drop_everywhere(chips)
  board
}

// The sides of its bounds are left, top, right and bottom.
pub fn measures(
  topplings: i128,
  area: Int,
  drained: Int,
  sides: (Int, Int, Int, Int),
) -> Avalanche {
  (left, top, right, bottom) = sides
  Avalanche { topplings, area, drained, bounds: Bounds { left, top, right, bottom } }
}

// Its drawing, with a slash between rows.
pub fn rows_of(board: Board) -> Text { board.drawing().lines().join("/") }

// The chips on the board, those that drained and those that were added.
pub fn totals_of(board: Board) -> (Int, Int, Int) { (board.chips(), board.drained, board.added) }

// How a move's refusal reads, or none if it's made.
pub fn refusal_of(make: fn() -> Avalanche fails MoveProblem) -> Text? {
  _ = make() catch problem { return "{problem}" }
  none
}

pub fn watch_of(board: Board) -> Watch { board.watched() else panic("no move is watched") }
