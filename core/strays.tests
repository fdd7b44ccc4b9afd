import random
import ./layout { Layout }
import ./scenes { Scene }

test "lifting takes just the strays, and leaves each cell with the least of its images" (
  seed: u32,
) {
  var rng = random.new(seed)
  layout = Layout.new(70, 70, :drain, (x, y) => if x == 9 and y < 40 { :wall } else { :floor })
  (level, heap) = (rng.below(4), Drop { x: rng.below(70), y: rng.below(70), chips: 1 << 15 })
  scene = Scene.new(layout, (_, _) => if rng.below(300) == 0 { rng.below(4) } else { level })
  chips = scene.grid
  area = Bounds { left: 0, top: 0, right: 69, bottom: 69 }
  var lifted = copy chips, expected = List<(Int, Int, Int)>(), found = List<(Int, Int, Int)>()
  if around(scene.start(), heap, area) is some(strays) {
    strays.lifting.patch.flip(edit lifted)
    found = strays.drops.map(drop => (drop.y, drop.x, drop.chips))
  }

  for at in 0..70 * 70 {
    (x, y) = (at % 70, at / 70)
    (far_x, far_y) = (2 * heap.x - x, 2 * heap.y - y)
    var least = chips.chips_at(x, y)
    for (a, b) in [(far_x, y), (x, far_y), (far_x, far_y)] {
      if layout.ground_at(a, b) == :floor { least = min(least, chips.chips_at(a, b)) }
    }

    expect lifted.chips_at(x, y) == least
    if least < chips.chips_at(x, y) { expected.push((y, x, chips.chips_at(x, y) - least)) }
  }

  expect found.sorted() == expected
}

test "a busy board has too many strays to lift" {
  var rng = random.new(1)
  scene = Scene.new(Layout.rectangle(64, 64), (_, _) => rng.below(4))
  area = Bounds { left: 0, top: 0, right: 63, bottom: 63 }
  expect around(scene.start(), Drop { x: 32, y: 32, chips: 1 << 15 }, area) is none
}
