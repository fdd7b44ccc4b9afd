import random
import ./layout { Layout }
import ./scenes { Scene }

fn split_on_empty(size: Int, drops: [Drop]) -> List<List<Drop>> {
  scene = Scene.empty(Layout.rectangle(size, size))
  var field = scene.field()
  split(scene.start(), edit field, drops)
}

fn heap(x: Int, y: Int, chips: Int) -> List<Drop> { [Drop { x, y, chips }] }

test "heaps are settled in turn, tallest first, unless their piles merge" {
  (one, near, far) = (heap(300, 300, 50_000), heap(340, 300, 60_000), heap(420, 420, 60_000))
  expect split_on_empty(1000, one + far) == [far, one]
  expect split_on_empty(1000, one + near) == [one + near]
}

test "a stray chip comes after a heap, however near it is" {
  (tall, chip) = (heap(300, 300, 50_000), heap(each(301, 360, 999), 300, 1))
  expect split_on_empty(1000, chip + tall) == [tall, chip]
}

test "drops that cover an area, or are all small, stay together" {
  (gap, chips) = each((1, 40), (10, 1000), (30, 40))
  drops = List.filled_by(900, at => Drop { x: 99 + at % 30 * gap, y: 99 + at / 30 * gap, chips })
  expect split_on_empty(1100, drops).size == 1
}

test "stripes of small drops are left together, unless a chip is far from them" {
  set_time_limit(120s)
  stripes =
    List.filled_by(4000, at => Drop { x: at % 50 / 10 * 100 + at % 10, y: at / 50, chips: 9 })
  expect are_left_together(stripes) and not are_left_together(stripes + heap(900, 0, 1))
}

fn chips_by_cell(drops: [Drop]) -> Map<(Int, Int), Int> {
  var cells = Map<(Int, Int), Int>()
  for drop in drops { cells.get_or_insert((drop.x, drop.y), 0) += drop.chips }
  cells
}

test "each cell gets just its chips, however they're split" (seed: u32) {
  var rng = random.new(seed)
  spread = [1, 2, 64, 65, 129, 1000][rng.below(6)]
  drops = List.filled_by(rng.below(12), _ => Drop {
    x: 500 + rng.below(spread),
    y: 500 + rng.below(spread),
    chips: rng.below(1 << rng.below(19)),
  })

  expect chips_by_cell(split_on_empty(2000, drops).flat_map(part => part)) == chips_by_cell(drops)
}
