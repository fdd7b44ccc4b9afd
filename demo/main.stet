// A short tour of the package.

import sandpile { Board, Layout }

const room = """
  .........
  ...###...
  ....o....
  .........
  """

fn main() {
  // The room is walled in, so its one drain is the only way out.
  layout = Layout.parse(room, :wall)
  var board = Board.new(layout)
  board.drop_everywhere(3)

  avalanche = board.drop(0, 0)
  Console.print(
    "One more chip on a full board topples {avalanche.area} cells, {avalanche.topplings} times in all:"
  )
  Console.print(board.drawing())

  identity = Board.identity(layout)
  Console.print("This is the room's identity:\n{identity.drawing()}")
  before = board
  board.add(identity)
  Console.print("Adding it changes nothing: {board.has_same_pattern(before)}")
  Console.print("{board.chips()} on the board + {board.drained} drained = {board.added} added")

  _ = board.undo() and board.undo()
  Console.print("After two undos, the board is full again:\n{board.drawing()}")

  rebuild_the_room(edit board)
  watch_a_heap()

  _ = Layout.parse("o.#.", :wall) catch problem {
    Console.print("A board with a sealed corner is refused: {problem}")
    return
  }
}

fn rebuild_the_room(edit board: Board) {
  _ = board.set_ground(4, 2, :wall) catch problem {
    Console.print("The only drain can't be plugged: {problem}")
  }

  dug = board.set_ground(8, 3, :drain)
  board.set_ground(4, 2, :wall)
  board.set_ground(4, 1, :floor)
  Console.print(
    "A new drain takes {dug.drained} chips. Then the old one is plugged, and a wall comes down:"
  )
  Console.print(board.drawing())

  for _ in 0..3 { _ = board.undo() }
  Console.print("Undo brings back the old ground, and its chips:\n{board.drawing()}")
}

// A game would advance once for each frame, and draw the chips in between.
fn watch_a_heap() {
  var board = Board.new(Layout.rectangle(5, 5))
  board.watch_drop(2, 2, 16)
  while board.watched() is some(watch) and not watch.is_settled {
    Console.print("A heap, after {watch.rounds.with_noun("round", "rounds")}:")
    print_cells((x, y) => watch.chips_at(x, y))
    board.advance()
  }

  board.drop_more(2, 1, 3)
  finished = board.finish()
  Console.print(
    "Three more chips join it, and its cells topple {finished.avalanche.topplings} times:"
  )
  print_cells((x, y) => finished.topplings_at(x, y))

  before = board
  board.watch_drop_everywhere(1000)
  board.advance(10)
  board.cancel()
  Console.print("A move that's cancelled leaves no trace: {board.has_same_pattern(before)}\n")
}

fn print_cells(number_at: fn(Int, Int) -> i128) {
  for y in 0..5 {
    Console.print(List.filled_by(5, x => "{number_at(x, y)}".pad_start(3)).join(""))
  }

  Console.print("")
}
