// Moves as data, so that a program can make one in several ways and compare their times.

import sandpile { Avalanche, Board, Drop }

pub type Move =
  | drops(List<Drop>)
  | everywhere(Int)
  | add(Board)
  | joined(Move, List<Drop>)  // It's watched, these chips join it, and it's finished.

pub fn Move.make(self, edit board: Board) -> Avalanche {
  match self {
    :drops(drops) => board.drop_all(drops)
    :everywhere(chips) => board.drop_everywhere(chips)
    :add(other) => board.add(other)
    :joined(move, more) => {
      move.watch(edit board)
      for drop in more { board.drop_more(drop.x, drop.y, drop.chips) }
      board.finish().avalanche
    }
  }
}

pub fn Move.watch(self, edit board: Board) {
  match self {
    :drops(drops) => board.watch_drop_all(drops)
    :everywhere(chips) => board.watch_drop_everywhere(chips)
    :add(other) => board.watch_add(other)
    :joined(_, _) => panic("that move is watched already")
  }
}

pub fn heap(x: Int, y: Int, chips: Int) -> List<Drop> { [Drop { x, y, chips }] }
