// Makes boards for the tests from a seed.

import random { Rng }
import sandpile { Drop, Edge, Ground, Layout }

// A patch of scattered walls and drains, at most 14 cells each way, in the bottom right of a board.
// The rest is wall or drain, which keeps the model quick while the patch straddles tiles' borders.
pub data World { layout: Layout, left: Int, top: Int }

pub fn World.new(edit rng: Rng) -> World {
  left = [0, 114 + rng.below(15)][rng.below(2)]
  top = [0, 50 + rng.below(15)][rng.below(2)]
  (width, height) = (left + 1 + rng.below(14), top + 1 + rng.below(14))
  edge = Edge.all[rng.below(2)]
  around = [Ground.wall, Ground.drain][rng.below(2)]
  (walls, drains) = (rng.below(3) * 15, rng.below(3) * 4)
  var cells = List.filled(width * height, around)
  for y in top..height {
    for x in left..width {
      roll = rng.below(100)
      cells[y * width + x] = if roll < walls {
        :wall
      } else if roll < walls + drains {
        :drain
      } else {
        :floor
      }
    }
  }

  // Each trap gets a drain.
  loop {
    layout = Layout.new(
      width,
      height,
      edge,
      (x, y) => cells[y * width + x],
    ) catch :no_way_out(x, y) {
      cells[y * width + x] = :drain
      continue
    }

    return World { layout, left, top }
  }
}

// A few drops in the patch, from single chips up to `max_bits` bits' worth.
pub fn World.drops(self, edit rng: Rng, max_bits: Int) -> List<Drop> {
  var drops = List<Drop>()
  for _ in 0..rng.below(6) {
    x = @left + rng.below(@layout.width - @left)
    y = @top + rng.below(@layout.height - @top)
    chips = rng.below(1 << (1 + rng.below(max_bits)))
    if @layout.ground_at(x, y) != :wall { drops.push(Drop { x, y, chips }) }
  }

  drops
}
