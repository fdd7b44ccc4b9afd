// A short tour of the package.

import sandpile { Board, Layout }

const room = """
  .........
  ...###...
  ....o....
  .........
  """

fn main() {
  // The room is walled in, so its one drain is the only way out.
  layout = Layout.parse(room, :wall)
  var board = Board.new(layout)
  board.drop_everywhere(3)

  avalanche = board.drop(0, 0)
  Console.print(
    "One more chip on a full board topples {avalanche.area} cells, {avalanche.topplings} times in all:"
  )
  Console.print(board.drawing())

  identity = Board.identity(layout)
  Console.print("This is the room's identity:\n{identity.drawing()}")
  before = board
  board.add(identity)
  Console.print("Adding it changes nothing: {board.has_same_pattern(before)}")
  Console.print("{board.chips()} on the board + {board.drained} drained = {board.added} added")

  _ = board.undo() and board.undo()
  Console.print("After two undos, the board is full again:\n{board.drawing()}")

  _ = Layout.parse("o.#.", :wall) catch problem {
    Console.print("A board with a sealed corner is refused: {problem}")
    return
  }
}
