import random
import ./planes
import ./tiling { Walls }

type Throw = Int where 0 <= it < 1 << 60

const everywhere: Plane = [u64.max_value(); plane_rows]

fn throw_at(row: Int, lane: Int, chips: Int) -> List<Plane> {
  var counts = List<Plane>()
  planes.add_to_cell(edit counts, row, lane, chips)
  counts
}

// The whole count of a cell, before it topples.
fn chips_at(half: Half, thrown: [Plane], row: Int, lane: Int) -> Int {
  var chips = 0
  for plane in reverse thrown { chips = 2 * chips + Int((plane[row] >> lane) & 1) }
  4 * chips + 2 * Int((half.twos[row] >> lane) & 1) + Int((half.ones[row] >> lane) & 1)
}

test "a corner cell gathers from its own tile and two others" (
  a: Throw,
  b: Throw,
  c: Throw,
  d: Throw,
) {
  var here = throw_at(0, 0, a), half = Half { ones: everywhere, twos: everywhere }
  planes.add_to_cell(edit here, 1, 0, b)
  (north, west) = (throw_at(63, 0, c), throw_at(0, 63, d))
  var thrown = List.filled(max(here.size, max(north.size, west.size)), blank)
  inflow = Inflow { here, north, south: [], west, east: [] }
  gather(edit half, edit thrown, inflow, Terrain { floor: everywhere, walls: none, spills: [] }, 0)
  expect chips_at(half, thrown, 0, 0) == 3 + a + b + c + d
  expect chips_at(half, thrown, 9, 9) == 3
}

test "what a cell threw at walls comes back" (chips: Throw) {
  var half = Half {}, thrown = throw_at(5, 5, chips)
  walls = Walls { above: everywhere, below: blank, partner: everywhere, side: everywhere }
  inflow = Inflow { here: [], north: [], south: [], west: [], east: [] }
  gather(edit half, edit thrown, inflow, Terrain { floor: everywhere, walls, spills: [] }, 1)
  expect chips_at(half, thrown, 5, 5) == 3 * chips
}

test "a tally counts a chip for each drain beside a cell" {
  corner = throw_at(63, 0, 1)[0]
  var toppled = blank
  expect tally(corner, edit toppled, Terrain {
    floor: everywhere,
    walls: none,
    spills: [everywhere, corner],
  }) == Tally { topplings: 1, drained: 2, north: false, south: true, west: true, east: false }

  expect toppled == corner
}

fn noise(edit rng: random.Rng) -> Plane {
  var plane = blank
  for edit word in plane {
    word = (u64(rng.below(1 << 32)) << 32) | u64(rng.below(1 << 32))
  }

  plane
}

test "the narrow loop agrees with the general one" (seed: u32, color: Color) {
  var rng = random.new(seed), throws = List<List<Plane>>()
  for _ in 0..5 {
    throws.push(if rng.below(4) == 0 { [] } else { [noise(edit rng)] })
  }

  inflow = Inflow {
    here: throws[0],
    north: throws[1],
    south: throws[2],
    west: throws[3],
    east: throws[4],
  }

  terrain = Terrain { floor: noise(edit rng), walls: none, spills: [] }
  var half = Half { ones: noise(edit rng), twos: noise(edit rng) }, thrown = [noise(edit rng)]
  var narrow_half = copy half, narrow_thrown = copy thrown[0]
  gather(edit half, edit thrown, inflow, terrain, color)
  gather_narrow(edit narrow_half, edit narrow_thrown, inflow, terrain, color)
  expect narrow_half == half and narrow_thrown == thrown[0]
}
