import random { Rng }
import ./lanes { count_at, full, only, uniform }
import ./terrain { open_floor }

type Throw = Int where 0 <= it < 1 << 60

const no_inflow = WideInflow { north: [], south: [], west: [], east: [] }

// Throws of `chips` from each of some cells, from before the turn.
fn thrown_from(cells: [(Int, Int, Int)]) -> List<Throws> {
  var throws = List<Throws>.filled(60, no_throws)
  for (x, y, chips) in cells {
    for at, plane in uniform(only(x, y), chips) {
      edit before = throws[at][(x + y) % 2][0]
      before = lanes.either(before, plane)
    }
  }

  throws
}

// The outflow of a cell that threw `chips` in one round.
fn outflow_from(x: Int, y: Int, chips: Int) -> List<Outflow> {
  uniform(only(x, y), chips).map(plane => {
    var outflow = copy no_outflow
    outflow[(x + y) % 2][0] = plane
    outflow
  })
}

// The whole count of a cell of the first color, after it has gathered for the first round.
fn gathered(half: Half, throws: [Throws], x: Int, y: Int) -> i128 {
  count_at([half.ones, half.twos], x, y) + 4 * count_at(throws.map(plane => plane[0][1]), x, y)
}

test "a corner cell gathers from its own tile and two others" (
  a: Throw,
  b: Throw,
  c: Throw,
  d: Throw,
) {
  var half = Half { ones: full, twos: full }, throws = thrown_from([(1, 0, a), (0, 1, b)])
  (north, west) = (outflow_from(0, 31, c), outflow_from(31, 0, d))
  gather(edit half, edit throws, 0, 0, WideInflow { ..no_inflow, north, west }, open_floor[0], true)
  expect gathered(half, throws, 0, 0) == 3 + a + b + c + d and gathered(half, throws, 9, 9) == 3
}

test "what a cell threw at walls comes back" (chips: Throw) {
  var half = Half {}, throws = thrown_from([(5, 5, chips)])
  masks = Masks { floor: full, left_wall: full, partner_wall: full, outer_wall: full }
  gather(edit half, edit throws, 0, 0, no_inflow, masks, false)
  expect gathered(half, throws, 5, 5) == 3 * chips
}

fn noise(edit rng: Rng) -> Plane {
  var plane = blank
  for edit word in plane { word = u32(rng.below(1 << 32)) }
  plane
}

fn noisy_half(edit rng: Rng) -> Half {
  Half { ones: noise(edit rng), twos: noise(edit rng), thrown: noise(edit rng) }
}

test "a narrow turn agrees with a wide one" (seed: u32, is_smooth: Bool) {
  var rng = random.new(seed)
  floor = if is_smooth { full } else { noise(edit rng) }
  var narrow = [noisy_half(edit rng), noisy_half(edit rng)]
  var wide = copy narrow, tall = Tall {}, scratch = List<Throws>()
  terrain = [Masks { floor }; 2]
  still = Inflow { north: no_outflow, south: no_outflow, west: no_outflow, east: no_outflow }
  outflow = narrow_turn(edit narrow, still, terrain, is_smooth)
  wide_turn(edit wide, edit tall, edit scratch, no_inflow, terrain, is_smooth)
  expect wide == narrow and tall.outflow == [outflow] and tall.thrown.is_empty()
  for color in 0..2 { expect tall.tally[color] == outflow[color][..] + [blank] }
}

test "a narrow turn takes in all of its inflow" {
  chips = each(0..8)
  var tile = [Half {}; 2], east = copy no_outflow
  for at, plane in uniform(only(0, 9), chips) { east[1][at] = plane }
  inflow = Inflow { north: no_outflow, south: no_outflow, west: no_outflow, east }
  outflow = narrow_turn(edit tile, inflow, open_floor, true)
  expect count_at([tile[0].ones, tile[0].twos], 31, 9) == chips % 4
  expect count_at(outflow[0], 31, 9) == chips / 4
}

test "a tally carries out what it can't hold" {
  var half = Half {}, carried = 0
  for _ in 0..10 { carried += lanes.count(half.count([only(3, 3); 3])) }
  expect count_at(half.tally, 3, 3) + (carried << tally_width) == 70
}

test "in a round, each cell topples once for each four that it began with" (seed: u32) {
  var rng = random.new(seed)
  var tile = [noisy_half(edit rng), noisy_half(edit rng)], scratch = List<Throws>()
  var higher = List.filled_by(rng.below(58), _ => [noise(edit rng), noise(edit rng)])
  before = List.filled_by(side * side, at => chips_at(tile, higher, at % side, at / side))
  wide_round(edit tile, edit higher, edit scratch, no_inflow, open_floor)
  for at, chips in before {
    (x, y) = (at % side, at / side)
    beside = [(x - 1, y), (x + 1, y), (x, y - 1), (x, y + 1)]
    thrown = beside.sum(((a, b)) => if 0 <= a < side and 0 <= b < side {
      before[b * side + a] / 4
    } else {
      0
    })

    expect chips_at(tile, higher, x, y) == chips % 4 + thrown
  }
}

test "a narrow round agrees with a wide one" (seed: u32, is_smooth: Bool) {
  var rng = random.new(seed)
  floor = if is_smooth { full } else { noise(edit rng) }
  var narrow = [noisy_half(edit rng), noisy_half(edit rng)], east = copy no_outflow
  var wide = copy narrow, higher = List<[Plane; 2]>(), scratch = List<Throws>()
  (east[0][0], east[1][0]) = (noise(edit rng), noise(edit rng))
  terrain = [Masks { floor }; 2]
  inflow = Inflow { north: no_outflow, south: no_outflow, west: no_outflow, east }
  narrow_round(edit narrow, inflow, terrain, is_smooth)
  wide_round(
    edit wide,
    edit higher,
    edit scratch,
    WideInflow { ..no_inflow, east: [east] },
    terrain,
  )
  expect wide == narrow and higher.is_empty()
}
