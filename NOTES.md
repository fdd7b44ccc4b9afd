# Notes

## Open questions about the spec
None.

## Rules that must always hold
1. The settled board is the same in whatever order cells topple, and so is the avalanche's size.
2. Chips on the board plus chips drained equal chips added.
3. A board with a region that can't reach a drain is refused before play, and so is a change of
   ground that would leave one. No other is refused for its shape.
4. Undo puts back exactly the ground, the chips and the totals that there were before the move.
5. Adding the identity leaves every recurring board unchanged.
6. A move that's refused changes nothing.
7. Billions of topplings finish. A drop or an added board with a small avalanche costs only the
   tiles that it reaches, counting those that hold the added chips, however large the board or the
   heap. That goes for a watched one too, from its beginning to its finish or cancel.
8. A shortcut changes only how long a move takes, and never its board or its measures.
9. Callers can't name any of the engine's own types.
10. However a watched move is advanced, finishing gives the board, totals and measures of one plain
    move of all its chips.
11. Between any two rounds of a watched move, chips on the board plus chips drained equal chips
    added.
12. A cancelled move leaves no trace.
13. While a move is watched, no other move or undo is made on its board, and nothing takes its
    half-settled pattern for a settled one.
14. A round costs only the tiles where chips are moving, and finishing a big move takes about as
    long as making it plainly.
15. After a change of ground, a board plays just as one would that was drawn with that ground and
    given the same chips.
16. A change of ground changes only its own board. Its copies, and other boards that were made from
    the same layout, keep their ground.
17. A big move takes at most about five times as long as its heaps in turn, its two halves, or the
    same move with a few stray chips dropped last. README.md gives each limit past which it doesn't,
    in terms that a user can check beforehand.
18. Boards can be added in any order at a small move's cost, unless their layouts are intricate and
    were drawn apart.

## Other rules
- A cell beside a wall still topples at four, and the chip that it throws at the wall bounces back.
- In a round, all cells topple at the same moment, so chips that arrive or bounce back wait for the
  next. Only rounds in which something toppled count. A negative number of rounds is refused.
- Chips that a watched move drops on a drain are drained at once. They're in the measures of the
  whole move, and not in those of any advance.
- While a move is watched, `:being_watched` comes before any other reason to refuse a move. With
  none watched, `:not_watched` comes before any other reason to refuse an advance or more chips.
- The undo limit can't be changed while a move is watched.
- Adding a board that's being watched adds the chips that it had before that move began.
- A watched `add` has the chips that the other board held when it began, whatever happens to that.
- A copy of a board that's being watched has a watched move of its own.
- Chips that are dropped on a drain count as added and as drained.
- A drop on a wall or off the board is refused, even of 0 chips, and it refuses the whole of a
  `drop_all`.
- If a drop has several faults, it's refused for the first of these: off the board, negative chips,
  too many chips, on a wall.
- A change of ground is one move, and topples nothing. The chips of a floor cell that becomes a
  drain or a wall count as drained, and a cell that becomes floor has none.
- Giving a cell the ground that it has leaves its chips alone, and is still a move to undo.
- A change of ground off the board is refused, even to the ground that the edge already has.
- The chips ever added to a board must fit in an Int. A move that would pass that is refused.
- Adding a board adds the chips that are on it now, and not those that it has drained.
- Layouts are the same only if their size, edge and cells all are, even where walls hide the edge.
  It doesn't matter whether they were drawn that way or changed to it.
- A move that adds no chips is still a move to undo. A refused one isn't.
- The identity starts with its own chips as added, none drained, and nothing to undo.
- `chips_at` is 0 on a wall, on a drain and off the board.
- A layout with no floor is allowed. Its one board is recurring.
- `:no_way_out` and `:would_trap` name the first trapped cell in reading order.
