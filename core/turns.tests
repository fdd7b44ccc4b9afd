import arrays
import random { Rng }
import ./lanes { count_at, full, only, uniform }
import ./terrain { open_floor }

type Throw = Int where 0 <= it < 1 << 60

test "a corner cell receives from two other tiles" (a: Throw, b: Throw) {
  var chips = List<Plane>()
  receive(edit chips, 0, :north, uniform(only(0, 31), a))
  receive(edit chips, 0, :west, uniform(only(31, 0), b))
  receive(edit chips, 0, :south, uniform(only(0, 31), b))  // That's the far edge.
  expect count_at(chips, 0, 0) == a + b
  expect chips.all(plane => plane == blank or plane == only(0, 0))
}

test "a cell gathers from its four neighbors" (a: Throw, b: Throw, c: Throw, d: Throw) {
  var throws = List<Plane>()
  for (x, y, chips) in [(4, 5, a), (6, 5, b), (5, 4, c), (5, 6, d)] {
    lanes.add(edit throws, uniform(only(x, y), chips))
  }

  var own: List<Plane> = [full, full, blank], other: List<Plane> = [blank, blank]
  other.extend(throws)
  own.grow_to(other.size, blank)
  gather(edit own, other, 0, open_floor[0], true)
  expect count_at(own, 5, 5) == 3 + a + b + c + d and count_at(own, 9, 9) == 3
}

test "what a cell threw at walls comes back" (chips: Throw) {
  var own: List<Plane> = [blank, blank]
  own.extend(uniform(only(5, 5), chips + 1))
  masks = Masks { floor: full, left_wall: full, partner_wall: full, outer_wall: full }
  gather(edit own, [], 0, masks, false)
  expect count_at(own, 5, 5) == 3 * (chips + 1)
}

fn noise(edit rng: Rng) -> Plane { arrays.map(blank, _ => u32(rng.below(1 << 32))) }

fn noisy_half(edit rng: Rng) -> Half {
  Half { ones: noise(edit rng), twos: noise(edit rng), thrown: noise(edit rng) }
}

test "a narrow turn agrees with a wide one" (seed: u32, is_smooth: Bool) {
  var rng = random.new(seed)
  floor = if is_smooth { full } else { noise(edit rng) }
  var narrow = [noisy_half(edit rng), noisy_half(edit rng)]
  var wide = copy narrow, talls = [Tall {}, Tall {}]
  terrain = [Masks { floor }; 2]
  still = Inflow { north: no_outflow, south: no_outflow, west: no_outflow, east: no_outflow }
  outflow = narrow_turn(edit narrow, still, [blank; 2], terrain, is_smooth)
  expect not wide_turn(edit wide, edit talls, terrain, is_smooth)
  for color, half in narrow {
    expect lanes.both(half.ones, floor) == wide[color].ones
    expect lanes.both(half.twos, floor) == wide[color].twos and half.thrown == wide[color].thrown
    talls[color].outflow.grow_to(3, blank)
    expect talls[color].outflow == outflow[color]
  }
}

test "a narrow turn takes in all of its inflow" {
  chips = each(0..8)
  var tile = [Half {}; 2], east = copy no_outflow
  for at, plane in uniform(only(0, 9), chips) { east[1][at] = plane }
  inflow = Inflow { north: no_outflow, south: no_outflow, west: no_outflow, east }
  outflow = narrow_turn(edit tile, inflow, [blank; 2], open_floor, true)
  expect count_at([tile[0].ones, tile[0].twos], 31, 9) == chips % 4
  expect count_at(outflow[0], 31, 9) == chips / 4
}

test "a tally carries out what it can't hold" {
  var half = Half {}, carried = 0
  for _ in 0..10 { carried += lanes.count(half.count([only(3, 3); 3])) }
  expect count_at(half.tally, 3, 3) + (carried << tally_width) == 70
}
