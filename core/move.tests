import random { Rng }
import ./load { Addend }
import ./scenes { Scene }

// A number that's the same for all the images of a cell.
fn scatter(fold: Fold, seed: Int, x: Int, y: Int) -> Int {
  (across, down) = ((2 * x - fold.span_x).abs(), (2 * y - fold.span_y).abs())
  (a, b) = if fold.has_diagonal { (min(across, down), max(across, down)) } else { (across, down) }
  mixed = u64(a * 1000 + b + seed) *% 0x9e37_79b9_7f4a_7c15
  Int(((mixed >> 20) *% 0x9e37_79b9_7f4a_7c15) >> 40)
}

// A board that's symmetric in a fold, and nearly full, so that a few chips reach all of its tiles.
data Sample { fold: Fold, scene: Scene, places: List<Place> }

fn Sample.new(edit rng: Rng, least_span: Size) -> Sample {
  has_diagonal = rng.below(2) == 0
  span_x = least_span + rng.below(10)
  fold = Fold {
    span_x,
    span_y: if has_diagonal { span_x } else { 60 + rng.below(10) },
    has_diagonal,
  }

  (seed, walls) = (rng.below(1000), rng.below(2) * 3)
  layout = Layout.new(fold.span_x + 1, fold.span_y + 1, :drain, (x, y) => {
    roll = scatter(fold, seed, x, y) % 100
    if roll < walls { :wall } else if roll < 2 * walls { :drain } else { :floor }
  }) catch _ {
    return Sample.new(edit rng, least_span)
  }

  scene = Scene.new(layout, (x, y) => 2 + scatter(fold, seed + 1, x, y) % 2)
  grid = scene.grid
  places = List.filled_by(grid.columns * grid.rows, at => Place {
    column: at % grid.columns,
    row: at / grid.columns,
  })

  Sample { fold, scene, places }
}

// Its own chips, to be added to it.
fn Sample.addend(self) -> Addend {
  Addend { cells: :chips(@scene.grid), chips: @scene.grid.chips, places: @places }
}

// Makes a move, and returns its avalanche, the board that it leaves and how often each cell
// toppled.
fn Scene.after(
  self,
  load: Load,
  fold: Fold?,
  area: Bounds? = none,
) -> (Avalanche, Grid, List<i128>)? {
  var field = @field(), grid = copy @grid
  outcome = try @start().attempt(edit field, load, fold, area, :with_tally)
  outcome.patch.flip(edit grid)
  (tally, width) = (outcome.tally else panic("it was asked for"), @layout.width)
  (
    outcome.avalanche,
    grid,
    List.filled_by(width * @layout.height, at => tally.at(at % width, at / width)),
  )
}

test "a folded move does what it does unfolded" (seed: u32) {
  set_time_limit(120s)
  var rng = random.new(seed)
  sample = Sample.new(edit rng, [60, 126][rng.below(2)])
  scene = sample.scene
  Fold { span_x, span_y, .. } = sample.fold
  heap = [Drop { x: span_x / 2, y: span_y / 2, chips: 1 << rng.below(11) }]
  has_middle =
    span_x % 2 == 0 and span_y % 2 == 0 and scene.layout.ground_at(span_x / 2, span_y / 2) == :floor

  load = match rng.below(4) {
    0 | 1 if has_middle => Load { drops: heap }
    2 if span_x < 100 => Load { cover: :board(sample.addend()) }
    3 if span_x < 100 => Load { cover: :everywhere(rng.below(4)) }
    else => Load { cover: :from_drains }
  }

  expect scene.after(load, sample.fold) == scene.after(load, none)
}

test "a fold is given up if the move reaches a cell that breaks it, and not otherwise" {
  (distance, is_wall) = (each(5, 33, 100), each(false, true))
  layout = Layout.new(241, 241, :drain, (x, y) => {
    if is_wall and (x, y) == (120 - distance, 118) { :wall } else { :floor }
  })

  var scene = Scene.empty(layout)
  for x in 80..=160 { scene.grid.set(x, 120, 3) }
  if not is_wall { scene.grid.set(120 - distance, 118, 1) }
  heap = [Drop { x: 120, y: 120, chips: 200 }]
  folded = scene.after(Load { drops: heap }, Fold { span_x: 240, span_y: 240, has_diagonal: false })
  expect folded == if distance == 100 { scene.after(Load { drops: heap }, none) } else { none }
}

// Any rectangle around a cell. A guess has to be right even if the move goes far beyond it.
fn Scene.area_around(self, edit rng: Rng, x: Int, y: Int) -> Bounds {
  Bounds {
    left: rng.below(x + 1),
    top: rng.below(y + 1),
    right: x + rng.below(@layout.width - x),
    bottom: y + rng.below(@layout.height - y),
  }
}

test "a guessed move does what it does without a guess, folded or not" (seed: u32) {
  set_time_limit(120s)
  var rng = random.new(seed)
  sample = Sample.new(edit rng, 60)
  scene = sample.scene
  quarter = Fold { ..sample.fold, has_diagonal: false }
  var area = Bounds { left: 0, top: 0, right: quarter.span_x, bottom: quarter.span_y }
  var fold: Fold? = if rng.below(2) == 0 { quarter } else { none }
  (x, y) = if fold is none {
    (rng.below(quarter.span_x), rng.below(quarter.span_y))
  } else {
    (quarter.span_x / 2, quarter.span_y / 2)
  }

  heap = [Drop { x, y, chips: rng.below(1 << (4 + rng.below(10))) }]
  is_centered = quarter.span_x % 2 == 0 and quarter.span_y % 2 == 0
  var load = [
    Load { cover: :board(sample.addend()) },
    Load { cover: :everywhere(rng.below(5)) },
  ][rng.below(2)]
  if rng.below(3) > 0 and scene.layout.ground_at(x, y) == :floor and (is_centered or fold is none) {
    load = Load { drops: heap }
    if rng.below(2) == 0 { area = scene.area_around(edit rng, x, y) }
  }

  expect scene.after(load, fold, area) == scene.after(load, none)
}

test "drops may join any load, in a guess's area or outside it" (seed: u32) {
  set_time_limit(120s)
  var rng = random.new(seed)
  sample = Sample.new(edit rng, 60)
  scene = sample.scene
  drops = List
    .filled_by(3, _ => Drop { x: rng.below(60), y: rng.below(60), chips: rng.below(1 << 11) })
    .filter(drop => scene.layout.ground_at(drop.x, drop.y) == :floor)
  (x, y) = (rng.below(60), rng.below(60))
  area = scene.area_around(edit rng, x, y)
  covers: [Cover?; 3] = [none, Cover.board(sample.addend()), Cover.everywhere(rng.below(3))]
  load = Load { cover: covers[rng.below(3)], drops }
  expect scene.after(load, none, area) == scene.after(load, none)
}

test "a guess is given up if its numbers are too large" {
  layout = Layout.new(40, 3, :wall, (x, y) => if x + y == 0 { :drain } else { :floor })
  scene = Scene.empty(layout)
  area = Bounds { left: 0, top: 0, right: 39, bottom: 2 }
  expect scene.after(Load { drops: [Drop { x: 39, y: 1, chips: 1 << 26 }] }, none, area) is none
}

test "a guess is given up if the only drain is outside its fold" {
  (x, y) = each((0, 0), (49, 99), (99, 49))
  layout = Layout.new(101, 101, :wall, (at_x, at_y) => {
    if (at_x, at_y) == (x, y) { :drain } else { :floor }
  })

  fold = Fold { span_x: 100, span_y: 100, has_diagonal: false }
  scene = Scene.empty(layout)
  area = Bounds { left: 0, top: 0, right: 100, bottom: 100 }
  expect scene.after(Load { drops: [Drop { x: 50, y: 50, chips: 32_768 }] }, fold, area) is none
}
