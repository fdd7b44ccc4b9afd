import random
import ./layout { Layout }
import ./scenes { Scene }

data Choice { is_guessed: Bool, fold: Fold? }

// How a load is worked out on an empty rectangle. A guess counts only if it isn't given up.
fn choice(width: Int, height: Int, load: Load) -> Choice {
  scene = Scene.empty(Layout.rectangle(width, height))
  start = scene.start()
  var field = scene.field()
  area = area_to_guess(start, edit field, load)
  outcome =
    try_folds(start, edit field, load, area, :measures_only) else panic("the guess was given up")
  Choice { is_guessed: area is not none, fold: outcome.patch.folded.first()?.fold }
}

// Without this, the games in bench/ could come to test no shortcut, and still pass.
test "a heap is folded from 2^11 chips, and guessed from 2^15" {
  set_time_limit(120s)
  eighth = Fold { span_x: 70, span_y: 70, has_diagonal: true }
  (chips, expected) = each(
    (2047, Choice { is_guessed: false, fold: none }),
    (2048, Choice { is_guessed: false, fold: eighth }),
    (32_768, Choice { is_guessed: true, fold: Fold { ..eighth, has_diagonal: false } }),
  )

  expect choice(71, 71, Load { drops: [Drop { x: 35, y: 35, chips }] }) == expected
}

test "a load that covers the board is guessed if it's heavy" {
  set_time_limit(120s)
  expect choice(64, 64, Load { cover: :everywhere(8) }).is_guessed
  expect not choice(64, 64, Load { cover: :everywhere(3) }).is_guessed
}

test "a heap is guessed on a level board with a few strays, and not on a busy one" {
  (gap, is_guessed) = each((1 << 20, true), (100, true), (3, false))
  var scene = Scene.new(Layout.rectangle(512, 512), (x, y) => {
    if (y * 512 + x) % gap == 0 { 3 } else { 2 }
  })

  scene.grid.set(250, 250, 3)
  var field = scene.field()
  heap = [Drop { x: 256, y: 256, chips: 1 << 15 }]
  area = area_to_guess(scene.start(), edit field, Load { drops: heap })
  expect (area is not none) == is_guessed
}

// Nothing topples here, so no tile beyond the eighth would be looked at.
test "only a square board is folded in its diagonal" {
  (width, height) = (each(64, 128), each(64, 128))
  expect choice(width, height, Load { cover: :everywhere(1) }).fold
    == Fold { span_x: width - 1, span_y: height - 1, has_diagonal: width == height }
}

// A guess takes time and memory for all of its area, however soon the drains stop the avalanche.
test "a guess's area is in proportion to the avalanche's" (seed: u32) {
  set_time_limit(120s)
  var rng = random.new(seed)
  (shape, gap) = (rng.below(4), 2 + rng.below(40))
  layout = Layout.new(300, 300, :drain, (x, y) => {
    (on_column, on_row) = (x % gap == 0, y % gap == 0)
    is_drain = [x + y < 290, on_column, on_column or on_row, on_column and on_row][shape]
    if is_drain { :drain } else { :floor }
  })

  drops = List
    .filled_by(1 + rng.below(3), _ => {
      Drop { x: 140 + rng.below(20), y: 140 + rng.below(20), chips: 1 << (15 + rng.below(3)) }
    })
    .filter(drop => layout.ground_at(drop.x, drop.y) == :floor)

  scene = Scene.empty(layout)
  start = scene.start()
  var field = scene.field()
  if area_to_guess(start, edit field, Load { drops }) is some(area) {
    expect cells_in(area) <= 64.0 * F64(settle(start, edit field, Load { drops }).avalanche.area)
  }
}
