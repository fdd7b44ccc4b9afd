# The engine
This page is for someone who changes the package. README.md has its calls and its limits, and says
what's proved. `stet prove --list-claims` lists each claim.

## How it works
The board is cut into *tiles* of 32 by 32. While they topple, counts are stored in bit planes, so
one vector holds a bit of 512 cells, and a toppling is a few full adders. A tile takes a *turn* of
several rounds only if chips were thrown into it or are still moving in it. It gets more planes
while it has a tall heap, and drops them as that spreads. There's no queue of cells. A turn is
*wide* around a tall heap, *calm* once no cell topples twice in it, and otherwise *narrow*.

Four shortcuts save most of a big move's work, and none changes its result. README.md's limits on
time are where they stop applying.
- **Folding.** A tall heap in the middle of a symmetric pattern, or a move that covers a symmetric
  board, is worked out on a quarter or an eighth of it.
- **Guessing.** A move that adds a lot of chips, or the identity, is first solved at half the scale.
  That gives a guess at how often each cell topples, and only the rest is toppled. Thin walls and
  lone drains make a guess poor, and then it's dropped or saves less. None is made for heaps that
  nearby drains keep small, which is found by settling a sample of their chips.
- **The identity** remembers what adding it to a recurring board sets off, until it's played on.
- **Parts.** Heaps whose piles don't merge are settled in turn, each with its own fold and guess. A
  few stray chips are settled after a heap, even if they were on the board before it, and after a
  watched move that they joined. It's all still one move.

A watched move's rounds use the same lanes, in only the tiles where chips are moving. They can take
no shortcut, so `finish` works the whole move out again with them, as one plain move of all its
chips. That takes the same time however far it was advanced.

## The way through a move
| Step | Where |
|-|-|
| A call is checked, and its totals and history are kept. | sandpile.stet, watching.stet, core/history.stet |
| Its chips are a *load*: drops, a *cover* that's spread over the board, or both. | core/load.stet |
| It's made whole or in parts, or skipped if it adds the identity to a recurring board. | core/routes.stet, with clusters, strays, parts and identity |
| Each part may be folded or guessed. | core/shortcuts.stet, which measures with geometry |
| The part is worked out on a *field* of the tiles that it reaches, beside the board. One chip on a cell of three is a *spark*, which is calm from the start. | core/move.stet, with field, turns, fold and guess |
| Its *patch* of flipped bits is applied, and kept for undo. A *tally* of each cell's topplings is kept if it's needed. | core/pile.stet, with patch and tally |

A watched move's rounds are in core/progress.stet, and the theorems about the toppling rule are in
core/laws.stet.

## Where the tests are
| Tests | What they compare |
|-|-|
| tests/ | Small generated games, with a model that topples one cell at a time in random order, and with a model of rounds. |
| core/*.tests | The engine's parts by themselves, such as a folded or guessed move with the plain one. |
| test/games.sh, building.sh, parts.sh and large.sh | Games that are large enough for the shortcuts, with the plain sweep in bench/plain.stet. slow/games.sh plays many more, so run it after a change to the engine. |
| test/load.sh | An ordinary caller's work, with the answers of an earlier engine that had no shortcuts. |
| test/watching.sh | The end of a tall heap's rounds, with its finish. |
| test/small_moves.sh, near_moves.sh, heights.sh and finishing.sh | The time of a move, with that of one like it. |
| test/interface.sh | The names that a caller can use, with a list. |

The two models, the plain sweep and the spec functions stay apart from the code that they check, and
from each other, so that one slip can't change both sides.

## Times
These times are from one core of a shared server with AVX-512. With AVX2 they're up to three times
as long. The programs in bench/ time such jobs on your machine.

| Job | Topplings | Time |
|-|-|-|
| One chip on a busy 20 by 20 board | About 17 | 0.2 µs |
| One chip on a busy 256 by 256 board | About 2,300 | 2 µs |
| 4,096 chips on the middle of a pile of 2^19 | 75 million | 2 ms |
| 2^20 chips on one cell | 19 billion | 0.04 s |
| The same, near an edge | | 0.12 s |
| 2^22 chips on one cell | 304 billion | 0.2 s |
| Two such heaps that don't meet, as one move | 607 billion | 0.4 s |
| 12 million chips on the middle of 1024 by 1024 | 843 billion | 1 s |
| 2^63 - 1 chips on a 256 by 256 board | 3.6 × 10^22 | 5.5 s |
| The identity of 1024 by 1024 | | 0.02 s |
| The identity of 4096 by 4096 | | 1.2 s |
| Changing a cell's ground on 1024 by 1024 | | 10 ms |
| The same on 8192 by 8192 | | 0.9 s |
| Reading a cell, in a loop along a row | | 0.7 ns |
| Adding a board of three chips to one of 65,536 by 65,536 | 1 | 2 µs |
| The same, watched and finished | 1 | 4 µs |
| Watching one chip on a busy 256 by 256 board, for about 90 rounds, one at a time | | 65 µs |
| Watching 2^18 chips on one cell, for 49,232 rounds, one at a time | 1.2 billion | 0.65 s |
| Watching 2^20 chips on one cell, for 190,006 rounds, in one advance | 19 billion | 3.6 s |
| The same, one round at a time | | 9 s |
| Finishing that move, at any time | | 0.04 s |
| Reading a watched cell's chips, or its topplings | | 7 ns, 14 ns |
