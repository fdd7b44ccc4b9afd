// Runs each kind of turn, and passes its chips on to the tiles around.

part of field

// How far a neighbor's post is from a tile's own.
inline fn step_to(side: Side, stride: Size) -> Int {
  match side {
    :north => -stride
    :south => stride
    :west => -1
    :east => 1
  }
}

table opposite(side: Side) -> Side {
  :north => :south
  :south => :north
  :west  => :east
  :east  => :west
}

// Runs the move until it has settled, or needs a tile. The caller then opens or closes that, and
// runs it again.
pub inline fn Field.run(edit self, terrains: [Terrain]) -> Place? {
  while @queue.head < @queue.tail {
    at = @queue.items[@queue.head]
    post = @posts[at]
    if post.slot == 0 { return @place_of(at) }
    if @is_calm {
      @run_calm(terrains)
    } else if post.news >> wide_shift != 0 {
      @run_wide(terrains)
    } else if @is_calming() {
      @become_calm(terrains)
    } else {
      @run_narrow(terrains)
    }
  }

  none
}

// Whether no cell has toppled twice in a turn for so long that no outflow of such a turn is unread.
inline fn Field.is_calming(self) -> Bool { @calm_turns > @visits.size + 16 }

simd fn Field.become_calm(edit self, terrains: [Terrain]) {
  for slot, visit in @visits { calm.land(edit @tiles[slot], terrains[visit.terrain]) }
  @is_calm = true
}

// Runs calm turns for as long as the next tile is open.
simd fn Field.run_calm(edit self, terrains: [Terrain]) {
  while @queue.head < @queue.tail {
    at = @queue.items[@queue.head]
    Post { slot, news } = @posts[at]
    if slot == 0 { return }
    @queue.head += 1
    @posts[at].news = 0

    inflow = inflow_from(@outflows, @sources(at, news))
    edit visit = @visits[slot]
    edit tile = @tiles[slot]
    (even, odd) = calm.turn(edit tile, inflow, terrains[visit.terrain])
    if lanes.is_blank(lanes.either(even, odd)) { continue }
    (@outflows[slot][0][0], @outflows[slot][1][0]) = (even, odd)
    keep_carries(edit tile, edit visit, tile[0].count([even]), tile[1].count([odd]))
    var crossed = crossings(even, odd)
    if not is_still(tile, false) { crossed |= own_throws }
    if visit.is_mirrored { crossed = @reflect<1>(at, slot, crossed) }
    @spread(at, crossed)
  }
}

// Runs narrow turns for as long as the next tile is ready for one.
simd fn Field.run_narrow(edit self, terrains: [Terrain]) {
  while @queue.head < @queue.tail and not @is_calming() {
    at = @queue.items[@queue.head]
    Post { slot, news } = @posts[at]
    if slot == 0 or news >> wide_shift != 0 { return }
    @queue.head += 1
    @posts[at].news = 0

    inflow = inflow_from(@outflows, @sources(at, news))
    edit visit = @visits[slot]
    edit tile = @tiles[slot]
    terrain = terrains[visit.terrain]
    outflow = if visit.is_smooth {
      turns.narrow_turn(edit tile, inflow, terrain, true)
    } else {
      turns.narrow_turn(edit tile, inflow, terrain, false)
    }

    @outflows[slot] = outflow
    keep_carries(edit tile, edit visit, tile[0].count(outflow[0]), tile[1].count(outflow[1]))
    repeats = lanes.either(any_of(outflow[0][1..]), any_of(outflow[1][1..]))
    @calm_turns = (@calm_turns + 1) * Int(lanes.is_blank(repeats))
    var crossed = crossings(any_of(outflow[0]), any_of(outflow[1]))
    if not is_still(tile, visit.is_smooth) { crossed |= own_throws }
    if visit.is_mirrored { crossed = @reflect<3>(at, slot, crossed) }
    @spread(at, crossed)
  }
}

// The slots whose outflows come in from each side, which is slot 0 where there's none.
inline fn Field.sources(self, at: Int, news: u32) -> [u32; 4] {
  [
    @source(at, news, :north),
    @source(at, news, :south),
    @source(at, news, :west),
    @source(at, news, :east),
  ]
}

inline fn Field.source(self, at: Int, news: u32, side: Side) -> u32 {
  @posts[at + step_to(side, @stride)].slot *% ((news >> Int(side)) & 1)
}

inline fn inflow_from(outflows: [Outflow], slots: [u32; 4]) -> Inflow {
  from outflows

  Inflow {
    north: outflows[slots[0]],
    south: outflows[slots[1]],
    west: outflows[slots[2]],
    east: outflows[slots[3]],
  }
}

// Whether no chips are in the air. Those of the first color have landed, unless a wall was there.
inline fn is_still(tile: Tile, is_smooth: Bool) -> Bool {
  var thrown = copy tile[1].thrown
  for k in 0..lanes.words { thrown[k] |= tile[0].thrown[k] & (u32(is_smooth) -% 1) }
  lanes.is_blank(thrown)
}

// Moves a tally into wider lanes if it has overflowed.
inline fn keep_carries(edit tile: Tile, edit visit: Visit, even: Plane, odd: Plane) {
  if not lanes.is_blank(lanes.either(even, odd)) {
    widen_tally(edit tile, edit visit.widened(), [even, odd])
  }
}

simd fn widen_tally(edit tile: Tile, edit tall: Tall, carries: [Plane; 2]) {
  for color, edit half in tile {
    lanes.add_by(edit tall.tally[color], tally_width + 1, at => if at < tally_width {
      half.tally[at]
    } else {
      carries[color]
    })

    half.tally = Half {}.tally
  }
}

// A bit for each side of a tile that these cells touch.
inline fn crossings(even: Plane, odd: Plane) -> u32 {
  // A neighbor is never left asleep if a cell beside it has toppled.
  claim every spot: Spot {
    if spot.is_in(if spot.color() == 0 { even } else { odd }) {
      (spot.y > 0 or has_bit32(result, Int(Side.north)))
        and (spot.y < 31 or has_bit32(result, Int(Side.south)))
        and (spot.x > 0 or has_bit32(result, Int(Side.west)))
        and (spot.x < 31 or has_bit32(result, Int(Side.east)))
    }
  }

  var ends = blank
  for k in 0..lanes.words {
    row = if k == 0 { lanes.upper_cells(0) } else { lanes.upper_cells(1) }
    ends[k] = lanes.choose(row, even[k], odd[k])
  }

  (rows, cells) = (lanes.words_with(ends, u32.max_value()), lanes.either(even, odd))
  ((rows & 1) << Int(Side.north))
    | ((rows >> (lanes.words - 1)) << Int(Side.south))
    | (u32(lanes.words_with(cells, 1) != 0) << Int(Side.west))
    | (u32(lanes.words_with(cells, 1 << 31) != 0) << Int(Side.east))
}

// Wakes the neighbors that a turn threw into, and then the tile itself. `crossed` is like news, but
// has the sides that chips are leaving by, and then those that they come back by from a mirror.
inline fn Field.spread(edit self, at: Int, crossed: u32) {
  @queue.make_room()
  var tail = @queue.tail
  stride = @stride
  edit posts = @posts[..]
  edit queue = @queue.items[..]
  for (side, step) in [
    (Side.north, -stride),
    (Side.south, stride),
    (Side.west, -1),
    (Side.east, 1),
  ] {
    tell(
      edit posts,
      edit queue,
      edit tail,
      at + step,
      arriving(crossed, side),
      (crossed >> Int(side)) & 1,
    )
  }

  news = (crossed & (own_throws * either_width)) | (crossed >> echo_shift)
  tell(edit posts, edit queue, edit tail, at, news, u32(news != 0))
  @queue.tail = tail
}

// The news for the neighbor on one side.
inline fn arriving(crossed: u32, side: Side) -> u32 {
  ((crossed >> Int(side)) & either_width) << Int(opposite(side))
}

// Runs a wide turn for the next tile.
simd fn Field.run_wide(edit self, terrains: [Terrain]) {
  at = @queue.items[@queue.head]
  Post { slot, news } = @posts[at]
  @queue.head += 1
  @posts[at].news = 0
  @calm_turns = 0

  var tall = @visits[slot].tall.take() else Box.of(Tall {})
  inflow = wide_inflow(@visits, @outflows, @sources(at, news), news)
  Visit { terrain, is_smooth, .. } = @visits[slot]
  edit tile = @tiles[slot]
  turns.wide_turn(edit tile, edit tall.value, edit @scratch, inflow, terrains[terrain], is_smooth)
  lowest = tall.outflow[0]
  @outflows[slot] = lowest

  var even = blank, odd = blank
  for outflow in tall.outflow[1..] {
    (even, odd) = (lanes.either(even, any_of(outflow[0])), lanes.either(odd, any_of(outflow[1])))
  }

  wide = crossings(even, odd)
  var crossed = crossings(any_of(lowest[0]), any_of(lowest[1])) | wide | (wide << wide_shift)
  if not is_still(tile, is_smooth) { crossed |= own_throws }
  if not tall.thrown.is_empty() { crossed |= own_throws << wide_shift }
  if @visits[slot].is_mirrored {
    crossed = @reflect<3>(at, slot, crossed)
    if tall.outflow.size > 1 { crossed |= @reflect_wide(slot, tall.outflow) }
  }

  @visits[slot].tall = tall
  @spread(at, crossed)
}

inline fn wide_inflow(
  visits: [Visit],
  outflows: [Outflow],
  slots: [u32; 4],
  news: u32,
) -> WideInflow {
  from visits, outflows

  WideInflow {
    north: wide_outflow(visits, outflows, slots[0], news, :north),
    south: wide_outflow(visits, outflows, slots[1], news, :south),
    west: wide_outflow(visits, outflows, slots[2], news, :west),
    east: wide_outflow(visits, outflows, slots[3], news, :east),
  }
}

// The planes of a slot's outflow that may have crossed into a tile from one side.
inline fn wide_outflow(
  visits: [Visit],
  outflows: [Outflow],
  slot: Size,
  news: u32,
  side: Side,
) -> [Outflow] {
  if (news >> (wide_shift + Int(side))) & 1 == 0 { return outflows[slot..slot + 1] }
  tall = visits[slot].tall else panic("its last turn was wide")
  tall.outflow
}
