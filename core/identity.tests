import random

// A layout of up to 3 by 2 tiles. Its thin walls are the kind that a halved sketch loses.
fn any_layout(edit rng: random.Rng) -> Layout {
  (width, height) = (30 + rng.below(40), 30 + rng.below(20))
  (wall_x, door_y, drain_x) = (rng.below(2 * width), rng.below(height), rng.below(2 * width))
  Layout.new(width, height, :drain, (x, y) => {
    if x == wall_x and y != door_y {
      :wall
    } else if x == drain_x and y % 5 == 0 {
      :drain
    } else {
      :floor
    }
  })
}

test "the guessed identity is the plain one" (seed: u32) {
  set_time_limit(120s)
  var rng = random.new(seed)
  layout = any_layout(edit rng)
  var plain = Pile.new(layout)
  var field = plain.new_field()
  settle_twice(edit plain, edit field)
  expect find(layout).grid == plain.grid
}
