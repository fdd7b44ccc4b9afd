import random
import ./grid { Grid }
import ./layout { Layout }
import ./terrain { Tiling }

test "lifting takes just the strays, and leaves each cell with the least of its images" (
  seed: u32,
) {
  var rng = random.new(seed), chips = Grid.new(70, 70)
  layout = Layout.new(70, 70, :drain, (x, y) => if x == 9 and y < 40 { :wall } else { :floor })
  is_floor_at = List.filled_by(70 * 70, at => layout.ground_at(at % 70, at / 70) == :floor)
  (level, heap) = (rng.below(4), Drop { x: rng.below(70), y: rng.below(70), chips: 1 << 15 })
  for at, is_floor in is_floor_at {
    if is_floor {
      chips.set(at % 70, at / 70, if rng.below(300) == 0 { rng.below(4) } else { level })
    }
  }

  tiling = Tiling.new(layout)
  area = Bounds { left: 0, top: 0, right: 69, bottom: 69 }
  var lifted = copy chips, expected = List<(Int, Int, Int)>(), found = List<(Int, Int, Int)>()
  if around(Start { layout, tiling, grid: chips }, heap, area) is some(strays) {
    strays.lifting.patch.flip(edit lifted)
    found = strays.drops.map(drop => (drop.y, drop.x, drop.chips))
  }

  for at in 0..70 * 70 {
    (x, y) = (at % 70, at / 70)
    (far_x, far_y) = (2 * heap.x - x, 2 * heap.y - y)
    var least = chips.chips_at(x, y)
    for (a, b) in [(far_x, y), (x, far_y), (far_x, far_y)] {
      if layout.ground_at(a, b) == :floor { least = min(least, chips.chips_at(a, b)) }
    }

    expect lifted.chips_at(x, y) == least
    if least < chips.chips_at(x, y) { expected.push((y, x, chips.chips_at(x, y) - least)) }
  }

  expect found.sorted() == expected
}

test "a busy board has too many strays to lift" {
  layout = Layout.rectangle(64, 64)
  var rng = random.new(1), chips = Grid.new(64, 64)
  for at in 0..64 * 64 { chips.set(at % 64, at / 64, rng.below(4)) }
  tiling = Tiling.new(layout)
  area = Bounds { left: 0, top: 0, right: 63, bottom: 63 }
  expect around(Start { layout, tiling, grid: chips }, Drop { x: 32, y: 32, chips: 1 << 15 }, area)
    is none
}
