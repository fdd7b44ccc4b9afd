# Notes

## Open questions about the spec
- **What cuts a region off from the drains?** The spec doesn't say, so a board may have walls. A cell
  beside a wall still topples at four, and the chip that it throws at the wall bounces back to it.
  The other usual choice is to lower that cell's threshold, but the spec says four.
- **Is the board's edge a drain?** It is, unless the caller makes it a wall.

## Rules that must always hold
1. The settled board is the same in whatever order cells topple, and so is the avalanche's size.
2. Chips on the board plus chips drained equal chips added.
3. A board with a region that can't reach a drain is refused before play, and no other is refused
   for its shape.
4. Undo puts back exactly the board and the totals that there were before the move.
5. Adding the identity leaves every recurring board unchanged.
6. A move that's refused changes nothing.
7. Billions of topplings finish, and a small avalanche on a huge board costs only the tiles that it
   reaches.
