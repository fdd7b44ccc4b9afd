// Wide turns, for the tiles around a tall heap.

part of turns

// The wider lanes that a tile has around a tall heap.
pub data Tall {
  // For each color, chips that the next turn will add.
  poured: [List<Plane>; 2] = [[], []],

  // The planes of the last round's throws, above the lowest.
  thrown: List<[Plane; 2]> = [],

  // If the last turn was wide, an outflow for each plane of its throws.
  outflow: List<Outflow> = [],

  // For each color, topplings that the tile's own tally doesn't have.
  tally: [List<Plane>; 2] = [[], []],
}

// For each side, an outflow for each plane. A missing one is blank.
pub data WideInflow { north: [Outflow], south: [Outflow], west: [Outflow], east: [Outflow] }

// Scratch space for one plane of a wide turn. For each color, it has the throws from before the
// turn, and then those of each round.
pub type Throws = [[Plane; rounds + 1]; 2]

const no_throws: Throws = [[blank; rounds + 1]; 2]

// Runs a wide turn, and tallies it. It works as a narrow one does, in each plane. `throws` is only
// scratch space.
pub simd fn wide_turn(
  edit tile: Tile,
  edit tall: Tall,
  edit throws: List<Throws>,
  inflow: WideInflow,
  terrain: Terrain,
  is_smooth: Bool,
) {
  // Four numbers of any width, plus 3, fit in two bits more. So only poured chips widen the throws.
  arriving = max(max(inflow.north.size, inflow.south.size), max(inflow.west.size, inflow.east.size))
  width = max(max(2, arriving), tall.thrown.size + 1)
  throws.truncate(width)
  throws.grow_to(width, no_throws)
  for color in 0..2 {
    throws[0][color][0] = tile[color].thrown
    for at in 1..width {
      throws[at][color][0] = if at <= tall.thrown.size { tall.thrown[at - 1][color] } else { blank }
    }
  }

  if is_smooth {
    wide_rounds(edit tile, edit throws, tall.poured, inflow, terrain, true)
  } else {
    wide_rounds(edit tile, edit throws, tall.poured, inflow, terrain, false)
  }

  tall.poured = [[], []]
  tall.keep(throws)
  (tile[0].thrown, tile[1].thrown) = (throws[0][0][rounds], throws[0][1][rounds])
}

inline fn wide_rounds(
  edit tile: Tile,
  edit throws: List<Throws>,
  poured: [List<Plane>; 2],
  inflow: WideInflow,
  terrain: Terrain,
  is_smooth: Bool,
) {
  require throws.size >= 2
  proved require inflow.fits_in(throws.size)

  for round in 0..rounds {
    gather(edit tile[0], edit throws, round, 0, inflow, terrain[0], is_smooth)
    if round == 0 and not poured[0].is_empty() { pour(edit tile[0], edit throws, 0, poured[0]) }
    gather(edit tile[1], edit throws, round, 1, inflow, terrain[1], is_smooth)
    if round == 0 and not poured[1].is_empty() { pour(edit tile[1], edit throws, 1, poured[1]) }
  }
}

// Adds what was thrown at one color to what rests on it, which gives its throws for this round.
inline fn gather(
  edit half: Half,
  edit throws: [Throws],
  round: Int,
  color: Color,
  inflow: WideInflow,
  masks: Masks,
  is_smooth: Bool,
) {
  spec landing = Landing { throws: old throws, round, color, inflow, masks, is_smooth }

  require throws.size >= 2, 0 <= round < rounds
  proved require inflow.fits_in(throws.size)
  claim landing.leaves_the_rest(throws)

  // A floor cell keeps what's left over from fours, and topples once for each four.
  claim every spot: Spot {
    if landing.is_valid_at(spot) {
      half.resting(spot) + 4 * landing.thrown_from(spot, throws, throws.size)
        == (old half).resting(spot) + landing.onto(spot, throws.size)
    }
  }

  // The resting chips come in as the adders' first carries: one for the ones, two for the twos.
  var carries = [half.ones, half.twos, half.twos]
  half.ones = add_four(edit carries, thrown_at(throws, 0, round, color, inflow, masks, is_smooth))
  half.twos = add_four(edit carries, thrown_at(throws, 1, round, color, inflow, masks, is_smooth))
  floor = if is_smooth { lanes.full } else { masks.floor }
  proof lanes.full_has_every_cell()

  for at in 2..throws.size {
    invariant landing.is_added_below(at, old half, half, throws, carries)

    proof lands_the_same(landing, throws, at)
    spec (earlier, carried_in) = (throws, carries)
    sum = add_four(edit carries, thrown_at(throws, at, round, color, inflow, masks, is_smooth))
    throws[at - 2][color][round + 1] = lanes.both(sum, floor)
    proof adds_one_plane(landing, at, old half, half, earlier, carried_in, throws, carries)
  }

  spec earlier = throws
  (low, high) = add_planes(carries[0], carries[1], carries[2])
  throws[throws.size - 2][color][round + 1] = lanes.both(low, floor)
  throws[throws.size - 1][color][round + 1] = lanes.both(high, floor)
  proof adds_last_carries(landing, old half, half, earlier, carries, throws)
}

// One plane of what lands on a color in a round.
inline fn thrown_at(
  throws: [Throws],
  at: Size,
  round: Int,
  color: Color,
  inflow: WideInflow,
  masks: Masks,
  is_smooth: Bool,
) -> Around {
  spec landing = Landing { throws, round, color, inflow, masks, is_smooth }

  require at < throws.size, 0 <= round < rounds
  claim every spot: Spot {
    if landing.is_valid_at(spot) { result.total(spot) == landing.in_plane(spot, at) }
  }

  (other, part) = (1 - color, Int(round >= 1) + Int(round >= 3))
  var chips = around(
    color,
    throws[at][other][round + color],
    plane_of(inflow.north, at)[other][part],
    plane_of(inflow.south, at)[other][part],
    plane_of(inflow.west, at)[other][part],
    plane_of(inflow.east, at)[other][part],
  )

  if not is_smooth { chips.bounce(throws[at][color][round], masks) }
  chips
}

inline fn plane_of(outflow: [Outflow], at: Size) -> read Outflow {
  if at < outflow.size { outflow[at] } else { no_outflow }
}

// Adds one plane of four numbers, and returns that plane of their sum.
inline fn add_four(edit carries: [Plane; 3], chips: Around) -> Plane {
  claim every spot: Spot {
    spot.bit(result) + 2 * carried(carries, spot) == chips.total(spot) + carried(old carries, spot)
  }

  (across, first) = add_planes(chips.left, chips.right, carries[0])
  (upright, second) = add_planes(chips.partner, chips.outer, carries[1])
  (sum, third) = add_planes(across, upright, carries[2])
  carries = [first, second, third]
  sum
}

// Adds chips to a color that has just gathered for the first round, and widens the lanes if they
// need it.
simd fn pour(edit half: Half, edit throws: List<Throws>, color: Color, chips: [Plane]) {
  // Each cell gets all of its chips, however many it has already, and no other throw changes.
  claim every spot: Spot {
    spot.total(first_counts(half, throws, color))
      == spot.total(first_counts(old half, old throws, color)) + spot.total(chips)
  }

  claim throws.size >= old throws.size and differ_only_in_first_round(throws, old throws, color)

  var counts: List<Plane> = [half.ones, half.twos]
  for plane in throws { counts.push(plane[color][1]) }
  lanes.add(edit counts, chips)
  (half.ones, half.twos) = (counts[0], counts[1])
  throws.grow_to(counts.size - 2, no_throws)
  for at, edit plane in throws { plane[color][1] = counts[at + 2] }
}

// Keeps what's needed of a wide turn's throws, in lanes that are no wider than they have to be.
inline fn Tall.keep(edit self, throws: [Throws]) {
  @thrown.clear()
  @outflow.clear()
  @outflow.reserve_exact(throws.size)
  var thrown_width = 1, outflow_width = 1
  for at, plane in throws {
    (even, odd) = (count_rounds(plane[0]), count_rounds(plane[1]))
    @outflow.push([even, odd])
    if at > 0 { @thrown.push([plane[0][rounds], plane[1][rounds]]) }
    if not lanes.is_blank(lanes.either(plane[0][rounds], plane[1][rounds])) {
      thrown_width = at + 1
    }

    if not lanes.is_blank(lanes.either(lanes.any_of(even), lanes.any_of(odd))) {
      outflow_width = at + 1
    }
  }

  @thrown.truncate(thrown_width - 1)
  @outflow.truncate(outflow_width)
  for color in 0..2 { tally_up(edit @tally[color], @outflow, color) }
}

// In how many rounds each cell was set.
inline fn count_rounds(throws: [Plane; rounds + 1]) -> [Plane; 3] {
  (ones_of_three, early_twos) = add_planes(throws[1], throws[2], throws[3])
  (ones_of_five, middle_twos) = add_planes(ones_of_three, throws[4], throws[5])
  (ones, late_twos) = add_planes(ones_of_five, throws[6], throws[7])
  (twos, fours) = add_planes(early_twos, middle_twos, late_twos)
  [ones, twos, fours]
}

// Adds a wide turn's topplings to a tally. The outflow for plane n counts throws of 2^n.
inline fn tally_up(edit tally: List<Plane>, outflow: [Outflow], color: Color) {
  var carries = [blank, blank, blank], twos = blank, fours = blank, next_fours = blank
  lanes.add_by(edit tally, outflow.size + 3, at => {
    counts = plane_of(outflow, at)[color]
    sum = add_four(edit carries, Around {
      left: counts[0],
      right: twos,
      partner: fours,
      outer: blank,
    })

    (twos, fours, next_fours) = (counts[1], next_fours, counts[2])
    sum
  })
}
