// The moves that can be undone.

import ./pile { Position, Undo }

// A board's ground, cells and totals at one time.
pub spec data Snapshot { position: Position, added: Int, drained: Int }

// What it takes to undo a move. The totals are those from before it.
pub data PastMove {
  undo: Undo,
  added: Int,
  drained: Int,
  before: ProofOnly<Position>,
  after: ProofOnly<Position>,
}

spec fn PastMove.start(self) -> Snapshot {
  Snapshot { position: @before, added: @added, drained: @drained }
}

spec fn PastMove.is_sound(self) -> Bool {
  @undo.leads_back(@after, @before) and @before.grid.chips + @drained == @added
}

pub type History { moves: Deque<PastMove> = Deque(), pub readonly limit: Size? = none }
  claim every move in @moves.items() { move.is_sound() }
  claim every at in 1..@moves.size {
    identical(@moves.items()[at].before, @moves.items()[at - 1].after)
  }

// The boards that undo can go back to, oldest first.
pub spec fn History.past(self) -> [Snapshot] { @moves.items().map(move => move.start()) }

// Whether the last move left this position.
pub spec fn History.ends_with(self, position: Position) -> Bool {
  if @moves.items().last() is some(move) { identical(move.after, position) }
}

// Whether this is another history, with one more board to go back to.
pub spec fn History.follows(self, earlier: History, board: Snapshot) -> Bool {
  @limit == earlier.limit and identical(@past(), latest(earlier.past() + [board], @limit))
}

pub spec fn latest<T: Exact>(items: [T], limit: Size?) -> [T] {
  if limit is some(most) and most < items.size { items[items.size - most..] } else { items }
}

pub fn History.new() -> History { History {} }

pub fn History.size(self) -> Size { @moves.size }

pub inline fn History.push(edit self, take move: PastMove) {
  proved require move.is_sound() and @ends_with(move.before)
  claim @follows(old self, move.start()) and @ends_with(move.after)

  @moves.push_back(move)
  forget_old_moves(edit @moves, @limit)
}

pub inline fn History.pop(edit self) -> PastMove? {
  claim (result is none) == (old @moves.size == 0)
  claim if result is some(move) {
    identical((old @moves).items(), @moves.items() + [move])
      and identical((old self).past(), @past() + [move.start()])
      and move.is_sound()
      and @ends_with(move.before)
  } else {
    identical(self, old self)
  }

  if @moves.is_empty() { none } else { @moves.pop_back() }
}

pub fn History.set_limit(edit self, limit: Size?) {
  claim @limit == limit and identical(@past(), latest((old self).past(), limit))
  claim identical(@moves.items(), latest((old @moves).items(), limit))

  @limit = limit
  forget_old_moves(edit @moves, limit)
}

inline fn forget_old_moves(edit moves: Deque<PastMove>, limit: Size?) {
  claim identical(moves.items(), latest((old moves).items(), limit))

  most = limit else return
  while moves.size > most { moves.pop_front() }
}
