// What the programs in this folder share, to check their answers and to time their work.

import sandpile { Board, Watch }

pub fn check(holds: Bool, what: Str) {
  if not holds { panic("it isn't so that {what}") }
}

pub fn timed<E>(name: Str, run: fn() fails E) fails E {
  start = Clock.monotonic()
  run()
  Console.print("{name}: {Clock.monotonic() - start}")
}

pub fn watch_of(board: Board) -> Watch { board.watched() else panic("no move is watched") }

// The jobs that the arguments choose: all of them, just those that are named, or all but those that
// are named after `--except`. A name that no job has stops the program, so a script can't go stale.
pub fn chosen_jobs<Job: Plain>(all: [Job], name_of: fn(Job) -> Text) -> List<Job> {
  args = Env.args().map(arg => "{arg}")
  are_left_out = args.first() == "--except"
  names = args[Int(are_left_out)..]
  for name in names {
    check(all.any(job => name_of(job) == name), "each name is a job's")
  }

  all.filter(job => names.is_empty() or names.has(name_of(job)) != are_left_out)
}
