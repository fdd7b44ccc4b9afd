import random { Rng }
import ./lanes { count_at, full }
import ./turns { no_outflow }

const still = Inflow { north: no_outflow, south: no_outflow, west: no_outflow, east: no_outflow }

fn noise(edit rng: Rng) -> Plane {
  var plane = blank
  for edit word in plane { word = u32(rng.below(1 << 32)) }
  plane
}

fn chips_at(tile: Tile, x: Int, y: Int) -> Int {
  half = tile[(x + y) % 2]
  Int(count_at([half.ones, half.twos, half.thrown], x, y))
}

test "a turn topples some cells that can, once each, and moves their chips" (seed: u32) {
  var rng = random.new(seed)
  var before = [Half {}; 2]
  for edit half in before {
    (half.ones, half.twos) = (noise(edit rng), noise(edit rng))
    half.thrown = lanes.both(noise(edit rng), lanes.both(noise(edit rng), noise(edit rng)))
  }

  var tile = copy before
  (even, odd) = turn(edit tile, still, terrain.open_floor)
  for _ in 0..50 {
    (x, y) = (1 + rng.below(30), 1 + rng.below(30))
    (own, other) = if (x + y) % 2 == 0 { (even, odd) } else { (odd, even) }
    gained = [(-1, 0), (1, 0), (0, -1), (0, 1)].sum(((dx, dy)) => count_at([other], x + dx, y + dy))
    expect chips_at(tile, x, y) == chips_at(before, x, y) + gained - 4 * count_at([own], x, y)
    if chips_at(before, x, y) >= 4 { expect count_at([own], x, y) == 1 }
  }
}

test "a wave crosses a full tile, but not the cells that have no floor" {
  var tile = [Half { ones: full, twos: full }; 2], ground = copy terrain.open_floor
  ground[0].floor[3] = 0
  add_fourth_chip(edit tile, 16, 16)
  (even, odd) = turn(edit tile, still, ground)
  expect lanes.count(even) == 12 * 32 and lanes.count(odd) == 12 * 32 + 16
}

test "landing gives the chips in the air to their neighbors, or back" {
  var tile = [Half { ones: full, twos: full }, Half { thrown: lanes.only(5, 6) }]
  land(edit tile, [Masks { floor: full }, Masks { floor: full, left_wall: full }])
  expect [(6, 6), (5, 5), (5, 7), (5, 6), (9, 9)].map(((x, y)) => chips_at(tile, x, y))
    == [4, 4, 4, 1, 3]
}
