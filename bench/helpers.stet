// What the programs in this folder share, to check their answers and to time their work.

import sandpile { Board, Watch }

pub fn check(holds: Bool, what: Str) {
  if not holds { panic("it isn't so that {what}") }
}

pub fn timed<E>(name: Str, run: fn() fails E) fails E {
  start = Clock.monotonic()
  run()
  Console.print("{name}: {Clock.monotonic() - start}")
}

pub fn watch_of(board: Board) -> Watch { board.watched() else panic("no move is watched") }
