# Reviews

## 2027-01-08, of commit 2b39913
No wrong board, measure or total was found, and no panic or hang. There are two bugs in the time of
big moves, and two small ones where a documented cost isn't met.

### What was tried
- About 5,800 generated games of up to six steps, with and without AVX-512, on boards from 1 by 1 to
  600 by 600: discs, rooms, rings, combs, mazes and thin strips. They mixed heaps of up to 2^62
  chips, added boards, identities, watching, changes of ground and undo. Each answer was checked
  from its counts of topplings: every cell has to balance, and no set of topplings may be needless.
- By hand: odd drawings, boards with no floor, the largest Ints, a board added to itself, an undo
  limit with changes of ground, and a copy made during a watched move.
- Changing one argument of a big move, and comparing answers, times and memory. The times below are
  from a shared server with AVX-512, and vary by up to a factor of two.

### Bugs, worst first
1. **One distant chip turns a `drop_all` of seconds into a quarter of an hour.**
   - Input: on an empty `Layout.rectangle(8192, 8192)`, one `drop_all` of 2^24 chips on
     (2048, 2048) and 1 chip on (6144, 6144).
   - Right: about 11 s, which is what the two drops take in turn. The comment on `drop_all` says
     that it's "faster than making them in turn", and the lone chip topples nothing.
   - Seen: 906 s, for the same board. Watching that same move and finishing it took 52 s.
   - A smaller case, on 4096 by 4096 at (1024, 1024) and (3072, 3072): 2^22 chips and 1 chip take
     18 s together, and 0.23 s in turn. Two heaps of 2^22 take 7.8 s together, and 0.54 s in turn.
2. **One more chip for each cell makes `drop_everywhere` take 40 times as long.**
   - Input: `drop_everywhere(15)` on an empty `Layout.rectangle(2048, 2048)`.
   - Right: a few seconds. 14 chips take 1.4 s, with only 8% fewer topplings, and 10 and then 5 take
     10 s in all. README.md says that such a move is guessed, and its exceptions are all for walls
     and drains.
   - Seen: 61 s. 20 chips took 65 s, and 30 took 80 s. On 1024 by 1024, 15 take 0.24 s and 20 take
     3.7 s.
3. **A change of ground on a board with many drains needs several times the stated memory.**
   - Input: an 8192 by 8192 `Layout.new` with a disc of floor in the middle, 2048 across, and drains
     all around it. Then `set_ground(4096, 4096, :wall)`.
   - Right: at most about 290 MB, by README.md: 2 bits a cell for the board, 1 to 2 bytes for the
     layout, and 2 more while the change runs. Users need those figures, since running out of memory
     stops the program.
   - Seen: the program peaked at 775 MB, or 12 bytes a cell. With a disc as wide as the board it
     peaked at 343 MB, and with a plain rectangle at 131 MB.
4. **Adding two boards in turn costs the whole board each time.**
   - Input: make three copies, a, b and c, of an empty 8192 by 8192 board, and call
     `set_ground(5, 5, :wall)` on each. Drop one chip on b and one on c. Then repeat `a.add(b)` and
     `a.add(c)`.
   - Right: microseconds, after the first add of each. Rule 7 in NOTES.md says that a small add
     costs only the tiles that it reaches, and README.md says that layouts are compared when a board
     is "first added".
   - Seen: about 20 ms for every add. Repeating only `a.add(b)` takes 4 µs.

### Known gaps, for the owner to decide
README.md or NOTES.md names each of these, and each could hurt a user.
- **A change of ground on a huge plain rectangle.** On 32,768 by 32,768 it took 33 s and 2 GB, where
  `Layout.rectangle` and `Board.new` took 10 ms. The ticket allows "as long as making the layout and
  the board anew". Did that mean `Layout.new`, even for a rectangle?
- **A change that would trap chips is refused,** though the ticket says "whatever it was before". On
  `o..` with a wall for its edge, (0, 0) can't be plugged, nor (1, 0) walled. This follows
  SPEC.md, and it's the open question in NOTES.md.
- **Walls and lone drains can make a move very slow, and it can't be interrupted.** The identity of
  2048 by 2048 takes 0.26 s, and 50 s with one drain at (1064, 1033). One generated game in a maze
  of 596 by 596 took nearly four minutes.
- **Undo has no limit at first.** Two million single chips on a busy 256 by 256 board held 1.8 GB.
- **A board that's too large stops the program.** `Layout.rectangle(8_000_000, 8_000_000)` is
  accepted, and `Board.new` then runs out of memory, with no failure to catch.

## 2027-01-08, a second review, of commit e9c5ce6
No wrong board, measure or total was found, and no panic or hang. There are four more bugs in the
time of big moves, all on plain rectangles, and one in their memory. The code hasn't changed since
the review above, so its bugs and its questions for the owner still stand.

### What was tried
- Sizes that the first review left out: about 320 generated games on boards of 601 to 1,300 a side,
  and 870 on strips of up to 140 by 12,600. By hand, heaps of up to 2^26 + 1 chips on 1025 by 1025,
  and of up to 2^24 on 4097 by 4097, and the identity of 4096 by 4096.
- Long play: about 1,570 games of 400 steps, on three boards that are added to each other, with
  undo, cancels and changes of ground. In all of these, each finished move was checked from its
  counts of topplings, without the project's model. In the games it was also compared with the plain
  move, unless more chips had joined it.
- The package as a user gets it: `stet add` into a new project, README.md's two examples, and that
  project's `stet release`. All work, and the tests pass as Wasm too.
- 32 tasks that play on copies of one board at once get the same answers as in turn. Ten million
  moves with an undo limit of 10 stay under 3 MB.
- Big moves on boards that already have chips, and one more chip or a slightly taller heap. The
  times are from a shared server with AVX-512, and vary by up to a factor of two.

### Bugs, worst first
1. **One heap in the middle of an empty board takes a minute, where its two halves take 3 s.**
   - Input: `drop(512, 512, 12_000_000)` on an empty `Layout.rectangle(1024, 1024)`.
   - Right: about 3 s. Two drops of 6,000,000 take that in all, for the same topplings, and one of
     10,000,000 takes 2 s. README.md says that such a move is guessed.
   - Seen: 60 s. 14 and 16 million also took over a minute. On 1025 by 1025, 16 million take 0.6 s
     on (512, 512), and took 155 s on (513, 512) while the machine was busy.
2. **One chip that's already on the board makes a heap take 50 times as long.**
   - Input: on an empty `Layout.rectangle(4097, 4097)`, call `drop_everywhere(2)`, then
     `drop(2000, 1900)`, which topples nothing, and then `drop(2048, 2048, 1 << 21)`.
   - Right: seconds. With the last two drops swapped, they take 3.1 s, for the same topplings in
     all. Losing the fold would explain a factor of 4 to 8.
   - Seen: 167 s. A smaller case, on 2049 by 2049 with the chip on (1000, 900): 2^19 chips in the
     middle take 3.5 s, and 0.28 s without that chip.
3. **One chip that joins a watched identity turns `finish` from 14 ms into 100 s.**
   - Input: on `Layout.rectangle(2048, 2048)`, call `drop_everywhere(3)`, `watch_add` the layout's
     identity, then `drop_more(5, 5)` and `finish()`.
   - Right: seconds at most. `add` and then `drop(5, 5)` take 21 ms, for the same topplings. Even
     with no shortcut for the identity, adding a full board to one that isn't symmetric takes 4 s,
     and topples half as much again.
   - Seen: 82 s and 101 s, and `finish` can't be interrupted. On 1024 by 1024 it takes 1.3 s. One
     `drop_all` of the same chips takes 90 s, so rule 14 in NOTES.md is met, but only in its letter.
4. **A heap of 2^26 + 1 chips takes half an hour, where 2^26 take six minutes.**
   - Input: `drop(3200, 3200, (1 << 26) + 1)` on an empty `Layout.rectangle(6401, 6401)`.
   - Right: the 352 s that 2^26 chips take, since the last chip adds no toppling. README.md gives no
     height above which a heap isn't guessed.
   - Seen: 1,881 s.
5. **A move that's tall everywhere needs several times the stated memory.**
   - Input: `watch_drop_everywhere(255)` on an empty `Layout.rectangle(4096, 4096)`, and then
     `advance(10)`.
   - Right: about 55 MB, by README.md's "about 3 bytes for each cell". Its exception for tall heaps
     is only about a `FinishedMove` and the identity. Running out of memory stops the program.
   - Seen: the program peaked at 130 MB. With 1,000,000 chips a cell it was 316 MB, and with 4 it
     was 45 MB.

### For the owner to decide
Nothing promises more speed for these, but each could surprise a user.
- **As JavaScript, the package is too slow for a page.** Under `stet test --js`, the ticket's case 8
  took 13 s, and making and checking the identity of 512 by 512 took 12 s. The project's tests
  hadn't ended after 500 s. README.md doesn't mention JavaScript or Wasm.
- **Light rain on a busy board is slow.** The identity of 3840 by 2160 is made in 1 s. Then
  `drop_everywhere(1)` on it takes 35 s, where `drop_everywhere(2)` takes 12 s.
