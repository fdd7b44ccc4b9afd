# Notes

## Open questions about the spec
- **What cuts a region off from the drains?** The spec doesn't say, so a board may have walls. A cell
  beside a wall still topples at four, and the chip that it throws at the wall bounces back to it.
  The other usual choice is to lower that cell's threshold, but the spec says four.
- **Is the board's edge a drain?** It is, unless the caller makes it a wall.
- **Should a board that's too large for memory be refused?** Today `:bad_size` is only for more than
  2^48 cells, counting a frame of one cell. A smaller board that doesn't fit stops the program, as
  any failed allocation does. The other choice is a limit that the caller passes in.
- **Should a long move be stoppable?** Today each runs to its end, and a very tall heap in a maze
  with one drain can take minutes. The other choice is a budget, past which the move is refused.

## Rules that must always hold
1. The settled board is the same in whatever order cells topple, and so is the avalanche's size.
2. Chips on the board plus chips drained equal chips added.
3. A board with a region that can't reach a drain is refused before play, and no other is refused
   for its shape.
4. Undo puts back exactly the board and the totals that there were before the move.
5. Adding the identity leaves every recurring board unchanged.
6. A move that's refused changes nothing.
7. Billions of topplings finish, and a drop with a small avalanche costs only the tiles that it
   reaches, however large the board or the heap.
8. A shortcut changes only how long a move takes, and never its board or its measures.
9. Callers can't name any of the engine's own types.

## Other rules
- Chips that are dropped on a drain count as added and as drained.
- A drop on a wall or off the board is refused, even of 0 chips, and it refuses the whole of a
  `drop_all`.
- If a drop has several faults, it's refused for the first of these: off the board, negative chips,
  too many chips, on a wall.
- The chips ever added to a board must fit in an Int. A move that would pass that is refused.
- Adding a board adds the chips that are on it now, and not those that it has drained.
- Layouts are the same only if their size, edge and cells all are, even where walls hide the edge.
- A move that adds no chips is still a move to undo. A refused one isn't.
- The identity starts with its own chips as added, none drained, and nothing to undo.
- `chips_at` is 0 on a wall, on a drain and off the board.
- A layout with no floor is allowed. Its one board is recurring.
- `:no_way_out` names the first trapped cell in reading order.
