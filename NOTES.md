# Notes

## Open questions about the spec
None.

## Rules that must always hold
1. A move's settled board, totals and measures are the same in whatever order cells topple. So no
   shortcut changes them, and however a watched move is advanced, finishing gives those of one plain
   move of all its chips.
2. Chips on the board plus chips drained equal chips added, even between a watched move's rounds.
3. A board with a region that can't reach a drain is refused before play, and so is a change of
   ground that would leave one. No other is refused for its shape.
4. Undo puts back exactly the ground, the chips and the totals that there were before the move.
5. Adding the identity leaves every recurring board unchanged.
6. A move that's refused or cancelled leaves no trace, and isn't a move to undo.
7. While a move is watched, no other move or undo is made on its board, and nothing takes its
   half-settled pattern for a settled one.
8. After a change of ground, a board plays just as one would that was drawn with that ground and
   given the same chips. Its copies, and other boards from the same layout, keep their ground.
9. A drop or an added board with a small avalanche costs only the tiles that it reaches, counting
   those that hold the added chips, however large the board or the heap. That goes for a watched one
   from its beginning to its finish or cancel, and any round costs only the tiles where chips are
   moving. It holds for boards that are added in any order, unless their layouts are intricate and
   were drawn apart.
10. Billions of topplings finish, and finishing a big watched move takes about as long as making it
    plainly. A big move takes at most about five times as long as its heaps in turn, its two halves,
    or the same move with a few stray chips dropped last. README.md gives each limit past which it
    doesn't, in terms that a user can check beforehand.
11. Callers can't name any of the engine's own types.

## Other rules
- Chips that are dropped on a drain count as added and as drained. In a watched move they're drained
  at once, and are in the measures of the whole move, but not in those of any advance.
- A drop on a wall or off the board is refused even if it has 0 chips, and it refuses the whole of a
  `drop_all`.
- If a drop has several faults, it's refused for the first of these: off the board, negative chips,
  too many chips, on a wall.
- While a move is watched, `:being_watched` comes before any other reason to refuse a move. With
  none watched, `:not_watched` comes before any other reason to refuse an advance or more chips.
- Only rounds in which something toppled count. A negative number of rounds is refused.
- Adding a board adds the chips that are on it at that moment, and not those that it has drained. If
  it's being watched, those are its chips from before that move. A watched `add` keeps them,
  whatever happens to the other board afterwards.
- A copy of a board that's being watched has a watched move of its own.
- A move that adds no chips is still a move to undo. So is giving a cell the ground that it has,
  which leaves its chips alone.
- A change of ground topples nothing. One off the board is refused, even to the ground that the edge
  already has.
- Layouts are the same only if their size, edge and cells all are, even where walls hide the edge.
  It doesn't matter whether they were drawn that way or changed to it.
- The identity starts with its own chips as added, none drained, and nothing to undo.
- `chips_at` is 0 on a wall, on a drain and off the board.
- A layout with no floor is allowed. Its one board is recurring.
- `:no_way_out` and `:would_trap` name the first trapped cell in reading order.
