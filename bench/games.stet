// Plays generated games beside the plain version, on boards that are large enough to be folded and
// guessed. Most are symmetric, or are so but for one flaw. Its arguments are the first seed, how
// many to try, and `building` for games in which the ground changes or `parts` for moves of several
// heaps.

import random { Rng }
import sandpile { Board, Drop, Edge, Ground, Layout }
import ./helpers { check }
import ./plain { Plain, beside }

// Column x is mirrored in column `span_x - x`, and row y in row `span_y - y`.
data Symmetry { span_x: Int, span_y: Int, has_diagonal: Bool }

// A number from 0 to 999 that's the same for all the images of a square of `grain` cells each way.
fn Symmetry.roll(self, seed: Int, grain: Int, x: Int, y: Int) -> Int {
  (across, down) = ((2 * x - @span_x).abs() / 2 / grain, (2 * y - @span_y).abs() / 2 / grain)
  (a, b) = if @has_diagonal { (min(across, down), max(across, down)) } else { (across, down) }
  var rng = random.new((seed * 1000 + a) * 1000 + b)
  rng.below(1000)
}

data World { layout: Layout, symmetry: Symmetry }

// It's often within a cell or two of a whole number of tiles, on the board or in its fold.
fn any_side(edit rng: Rng, is_small: Bool) -> Int {
  tiles = if is_small { 2 } else { 2 + rng.below(3) }
  32 * tiles + if rng.below(2) == 0 { rng.below(5) - 2 } else { rng.below(40) - 30 }
}

// A column or a row, which is often on an edge, by a mirror, or where a fold's tiles meet.
fn any_line(edit rng: Rng, size: Int, span: Int) -> Int {
  match rng.below(4) {
    0 => rng.below(size)
    1 => rng.below(2) * (size - 1)
    else => (span / 2 + 32 * (rng.below(5) - 2) + rng.below(3) - 1).clamp(0, size - 1)
  }
}

fn World.new(edit rng: Rng) -> World {
  (walls, drains) = ([0, 0, 30, 250][rng.below(4)], [0, 0, 3, 40][rng.below(4)])
  edge = Edge.all[rng.below(2)]

  // The plain version takes seconds to drain a larger room through a few holes.
  is_small = edge == :wall and drains < 40
  span_x = any_side(edit rng, is_small) - 1
  span_y = if rng.below(2) == 0 { span_x } else { any_side(edit rng, is_small) - 1 }
  symmetry = Symmetry { span_x, span_y, has_diagonal: rng.below(3) > 0 }

  // A board that's cut short, or goes on further, isn't symmetric at its edge.
  overhang = [0, 0, 0, 0, 0, 0, -1, 1, -9, 20]
  (width, height) = (span_x + 1 + overhang[rng.below(10)], span_y + 1 + overhang[rng.below(10)])
  (seed, grain) = (rng.below(1000), [1, 3, 8][rng.below(3)])
  var cells = List.filled_by(width * height, at => {
    roll = symmetry.roll(seed, grain, at % width, at / width)
    if roll < walls { Ground.wall } else if roll < walls + drains { :drain } else { :floor }
  })

  if rng.below(2) == 0 {
    (x, y) = (any_line(edit rng, width, span_x), any_line(edit rng, height, span_y))
    cells[y * width + x] = Ground.all[(Int(cells[y * width + x]) + 1 + rng.below(2)) % 3]
  }

  // Each trap gets a drain in its first cell, so a walled room has just one, in a corner.
  loop {
    layout = Layout.new(width, height, edge, (x, y) => {
      cells[y * width + x]
    }) catch :no_way_out(x, y) {
      cells[y * width + x] = :drain
      continue
    }

    return World { layout, symmetry }
  }
}

// A drop for each floor cell.
fn World.cover(self, chips_at: fn(Int, Int) -> Int) -> List<Drop> {
  var drops = List<Drop>()
  for y in 0..@layout.height {
    for x in 0..@layout.width {
      if @layout.ground_at(x, y) == :floor { drops.push(Drop { x, y, chips: chips_at(x, y) }) }
    }
  }

  drops
}

// One drop, or none if that cell is a wall.
fn World.heap(self, x: Int, y: Int, chips: Int) -> List<Drop> {
  if @layout.ground_at(x, y) == :wall { [] } else { [Drop { x, y, chips }] }
}

fn World.stray(self, edit rng: Rng, chips: Int) -> List<Drop> {
  x = any_line(edit rng, @layout.width, @symmetry.span_x)
  @heap(x, any_line(edit rng, @layout.height, @symmetry.span_y), chips)
}

// A symmetric pattern of chips, which may have a flaw.
fn World.pattern(self, edit rng: Rng) -> List<Drop> {
  (seed, grain, least) = (rng.below(1000), [1, 32][rng.below(2)], rng.below(4))
  drops = @cover((x, y) => max(least, @symmetry.roll(seed, grain, x, y) % 4))
  if rng.below(3) == 0 { drops + @stray(edit rng, 1) } else { drops }
}

// Squares of tall heaps, like a picture's levels of gray. About half of them fill their lanes.
fn World.plateaus(self, edit rng: Rng) -> List<Drop> {
  (grain, tallest) = ([1, 32, 32][rng.below(3)], (8 << rng.below(8)) - 1)
  heights = List.filled_by(25, _ => [tallest, rng.below(tallest)][rng.below(2)])
  @cover((x, y) => heights[x / grain % 5 + y / grain % 5 * 5])
}

// It's on either side of the least that's folded, or of the least that's guessed.
fn any_heap(edit rng: Rng) -> Int {
  [
    2047,
    2048 + rng.below(6000),
    8000 + rng.below(8000),
    32_768,
    32_768 + rng.below(30_000),
    200_000,
  ][rng.below(6)]
}

type Step = middle_heap | stray_heaps | plateaus | single_chips | everywhere | add | add_identity

fn World.take_step(self, step: Step, edit rng: Rng, edit board: Board, edit model: Plain) {
  match step {
    :middle_heap => {
      heap = @heap(@symmetry.span_x / 2, @symmetry.span_y / 2, any_heap(edit rng))
      model.play_with(edit board, heap)
    }
    :stray_heaps => {
      var heaps = List<Drop>()
      for _ in 0..=rng.below(2) {
        chips = any_heap(edit rng)
        heaps += @stray(edit rng, chips)
      }

      model.play_with(edit board, heaps)
    }
    :plateaus => model.play_with(edit board, @plateaus(edit rng))
    :single_chips => for _ in 0..=rng.below(8) { model.play_with(edit board, @stray(edit rng, 1)) }
    :everywhere => {
      chips = [1, 2, 3, 4, 6, 30][rng.below(6)]
      check(board.drop_everywhere(chips) == model.drop_all(@cover((_, _) => chips)), "rain matches")
    }
    :add => {
      var other = Board.new(@layout)
      other.drop_all(@pattern(edit rng))
      @add_to_both(edit board, edit model, other)
    }
    :add_identity => @add_to_both(edit board, edit model, @checked_identity())
  }

  model.check_same(board)
  check(board.is_recurring() == @is_recurring(board), "it's known whether the board is recurring")
}

fn World.add_to_both(self, edit board: Board, edit model: Plain, other: Board) {
  check(
    board.add(other) == model.drop_all(@cover((x, y) => other.chips_at(x, y))),
    "adding matches",
  )
}

// Whether a chip from each drain topples every cell, in the plain version.
fn World.is_recurring(self, board: Board) -> Bool {
  var model = Plain.of(board)
  drops = @cover((x, y) => beside(@layout, x, y, :drain))
  model.drop_all(drops).area == drops.size
}

// The identity is the only recurring board that its own chips leave unchanged.
fn World.checked_identity(self) -> Board {
  identity = Board.identity(@layout)
  var doubled = copy identity, model = Plain.of(identity)
  @add_to_both(edit doubled, edit model, identity)
  model.check_same(doubled)
  check(@is_recurring(identity) and doubled.has_same_pattern(identity), "it's the identity")
  identity
}

fn play(seed: Int) {
  var rng = random.new(seed)
  world = World.new(edit rng)
  var board = Board.new(world.layout), model = Plain.of(board), past = List<(Size, Plain)>()
  for _ in 0..4 {
    step = if rng.below(4) == 0 { Step.middle_heap } else { Step.all[rng.below(Step.all.size)] }
    Log.line("seed {seed}: {step}")
    past.push((board.undo_count(), model))
    world.take_step(step, edit rng, edit board, edit model)
    if rng.below(4) == 0 { model = take_back(edit board, edit past) }
  }

  while not past.is_empty() { _ = take_back(edit board, edit past) }
}

// Undoes the last step's moves, and returns the plain version from before it.
fn take_back(edit board: Board, edit past: List<(Size, Plain)>) -> Plain {
  (moves, model) = past.pop() else panic("there's no step to take back")
  while board.undo_count() > moves { check(board.undo(), "a move is undone") }
  model.check_same(board)
  model
}

// Begins to watch a move of any kind, and returns its chips as drops.
fn World.watch_any_move(self, edit rng: Rng, edit board: Board) -> List<Drop> {
  step = Step.all[rng.below(Step.all.size)]
  chips = any_heap(edit rng)
  var drops = List<Drop>()
  match step {
    :middle_heap => drops = @heap(@symmetry.span_x / 2, @symmetry.span_y / 2, chips)
    :stray_heaps => drops = @stray(edit rng, chips)
    :plateaus => drops = @plateaus(edit rng)
    :single_chips => drops = @stray(edit rng, 1)
    :everywhere => {
      level = [1, 2, 3, 4, 6, 30][rng.below(6)]
      board.watch_drop_everywhere(level)
      return @cover((_, _) => level)
    }
    :add | :add_identity => {
      var other = if step == :add { Board.new(@layout) } else { Board.identity(@layout) }
      if step == :add { other.drop_all(@pattern(edit rng)) }
      board.watch_add(other)
      return @cover((x, y) => other.chips_at(x, y))
    }
  }

  board.watch_drop_all(drops)
  drops
}

// Watches a move for a while, with more chips now and then, and finishes or cancels it.
fn World.watch(self, edit rng: Rng, edit board: Board) {
  before = Plain.of(board)
  var model = copy before, drops = @watch_any_move(edit rng, edit board)
  model.land(drops)
  for _ in 0..rng.below(4) {
    rounds = rng.below([2, 30, 2000][rng.below(3)])
    check(board.advance(rounds) == model.advance(rounds), "an advance's measures match")
    if rng.below(3) == 0 {
      chips = if rng.below(2) == 0 { 1 } else { any_heap(edit rng) }
      more = @stray(edit rng, chips)
      for drop in more { board.drop_more(drop.x, drop.y, drop.chips) }
      model.land(more)
      drops += more
    }

    model.check_watched(board)
  }

  if rng.below(4) == 0 {
    board.cancel()
    before.check_same(board)
    return
  }

  var whole = copy before
  finished = board.finish()
  check(finished.avalanche == whole.drop_all(drops), "finishing is one plain move")
  whole.check_same(board)
  whole.check_topplings((x, y) => finished.topplings_at(x, y))
}

fn play_watching(seed: Int) {
  var rng = random.new(seed)
  world = World.new(edit rng)
  var board = Board.new(world.layout)
  if rng.below(2) == 0 { board.drop_everywhere(3) }
  for turn in 0..2 {
    Log.line("seed {seed}: watched move {turn}")
    world.watch(edit rng, edit board)
  }
}

// Changes one cell's ground, or that of its mirror images too, so that the board may still fold.
fn World.build(edit self, edit rng: Rng, edit board: Board, edit model: Plain) {
  (width, height, Symmetry { span_x, span_y, .. }) = (@layout.width, @layout.height, @symmetry)
  (x, y) = (any_line(edit rng, width, span_x), any_line(edit rng, height, span_y))
  images = [(x, y), (span_x - x, y), (x, span_y - y), (span_x - x, span_y - y)]
  ground = Ground.all[rng.below(3)]
  edge = if @layout.ground_at(-1, 0) == :drain { Edge.drain } else { :wall }
  for cell in images.first_items([1, 4][rng.below(2)]) {
    if not @layout.has_cell(cell.0, cell.1) { continue }
    drawn = Layout.new(width, height, edge, (a, b) => {
      if (a, b) == cell { ground } else { @layout.ground_at(a, b) }
    }) catch :no_way_out(a, b) {
      _ = board.set_ground(cell.0, cell.1, ground) catch :would_trap(found_a, found_b) {
        check((found_a, found_b) == (a, b), "the first trapped cell is named")
        continue
      }

      panic("a change that leaves a trap was made")
    }

    check(board.set_ground(cell.0, cell.1, ground) == model.redraw(drawn), "a change matches")
    @layout = drawn
  }

  model.check_same(board)
}

fn play_building(seed: Int) {
  var rng = random.new(seed)
  var world = World.new(edit rng)
  var board = Board.new(world.layout), model = Plain.of(board), past = List<(Size, Plain)>()
  for _ in 0..3 {
    step = Step.all[rng.below(Step.all.size)]
    Log.line("seed {seed}: a change of ground, and {step}")
    past.push((board.undo_count(), model))
    world.build(edit rng, edit board, edit model)
    world.take_step(step, edit rng, edit board, edit model)
    if rng.below(3) == 0 {
      model = take_back(edit board, edit past)
      world.layout = board.layout
    }
  }

  while not past.is_empty() { _ = take_back(edit board, edit past) }
}

// A long board, which has room for heaps that are apart. It may have a few walls and drains.
fn World.long(edit rng: Rng) -> World {
  (long, short) = (330 + rng.below(120), 130 + rng.below(60))
  (width, height) = if rng.below(2) == 0 { (long, short) } else { (short, long) }
  flaws = [0, 0, 5][rng.below(3)]
  layout = Layout.new(width, height, :drain, (_, _) => {
    if rng.below(10_000) < flaws { [Ground.wall, :drain][rng.below(2)] } else { :floor }
  })

  World {
    layout,
    symmetry: Symmetry { span_x: width - 1, span_y: height - 1, has_diagonal: false },
  }
}

// A move of a few heaps and stray chips, which is made in parts. Their avalanches may overlap, and
// more strays may be on the board already.
fn play_in_parts(seed: Int) {
  var rng = random.new(seed), drops = List<Drop>()
  Log.line("seed {seed}: a move in parts")
  world = World.long(edit rng)
  var board = Board.new(world.layout)
  board.drop_everywhere([0, 0, 1, 2][rng.below(4)])
  for _ in 0..[0, 1, 30][rng.below(3)] { board.drop_all(world.stray(edit rng, 2)) }
  for _ in 0..=rng.below(3) {
    (x, y) = (rng.below(world.layout.width), rng.below(world.layout.height))
    drops += world.heap(x, y, 32_768 + rng.below(10_000))
  }

  for _ in 0..rng.below(4) {
    chips = [0, 1, 1, 300, 5000][rng.below(5)]
    drops += world.stray(edit rng, chips)
  }

  before = Plain.of(board)
  var model = copy before, watched = copy board
  avalanche = model.drop_all(drops)
  check(board.drop_all(drops) == avalanche, "the avalanches match")
  model.check_same(board)
  check(board.undo(), "the move is undone")
  before.check_same(board)

  watched.watch_drop_all(drops)
  finished = watched.finish()
  check(finished.avalanche == avalanche, "finishing is one plain move")
  model.check_same(watched)
  model.check_topplings((x, y) => finished.topplings_at(x, y))
}

fn main() {
  [first, count] = Env.args().filter_map(arg => arg.to_int())
    else panic("usage: games FIRST COUNT [building | parts]")
  for seed in first..first + count {
    if Env.args().any(arg => arg == "building") {
      play_building(seed)
    } else if Env.args().any(arg => arg == "parts") {
      play_in_parts(seed)
    } else {
      play(seed)
      play_watching(seed)
    }
  }
}
