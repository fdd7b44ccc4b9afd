// Runs a watched move's rounds. Each has two halves: all the tiles that are due throw their chips,
// and then those chips land. So no tile sees what another will throw in the next round.
//
// Between rounds the queue is empty, and the caller has the slots of the tiles that are due.

part of field

// Adds the chips that were poured since the last round to what their tiles are due to topple.
pub fn Field.take_in_poured(edit self, edit due: List<Size>) {
  while @queue.head < @queue.tail {
    at = @queue.items[@queue.head]
    @queue.head += 1
    @posts[at].news = 0

    slot = Size(@posts[at].slot)
    edit tall = @visits[slot].widened()
    if not is_due(@tiles[slot]) and tall.thrown.is_empty() { due.push(slot) }
    turns.make_due(edit @tiles[slot], edit tall)
  }
}

// Whether the lowest plane has any toppling that's due.
inline fn is_due(tile: Tile) -> Bool {
  not lanes.is_blank(lanes.either(tile[0].thrown, tile[1].thrown))
}

// Begins a round. It tallies the topplings that are due, and wakes the tiles that they throw into.
pub simd fn Field.throw(edit self, due: [Size]) {
  for slot in due {
    edit visit = @visits[slot]
    edit tile = @tiles[slot]
    (even, odd) = (copy tile[0].thrown, copy tile[1].thrown)
    (@outflows[slot][0][0], @outflows[slot][1][0]) = (even, odd)
    keep_carries(edit tile, edit visit, tile[0].count([even]), tile[1].count([odd]))
    var crossed = crossings(even, odd) | own_throws
    if edit visit.tall is some(tall) and not tall.thrown.is_empty() {
      crossed |= throw_wide(tile, edit tall.value)
    }

    @spread(@post_of(visit.place), crossed)
  }
}

// Does the same for a tile's higher planes. Returns more for `spread` to pass on.
inline fn throw_wide(tile: Tile, edit tall: Tall) -> u32 {
  width = tall.thrown.size + 1
  tall.outflow.truncate(width)
  tall.outflow.grow_to(width, no_outflow)
  for at, edit outflow in tall.outflow {
    [even, odd] = turns.due_in(tile, tall.thrown, at)
    (outflow[0][0], outflow[1][0]) = (even, odd)
  }

  for color in 0..2 {
    lanes.add_by(edit tall.tally[color], width, at => if at == 0 {
      blank
    } else {
      tall.thrown[at - 1][color]
    })
  }

  var even = blank, odd = blank
  for planes in tall.thrown {
    (even, odd) = (lanes.either(even, planes[0]), lanes.either(odd, planes[1]))
  }

  wide = crossings(even, odd)
  wide | ((wide | own_throws) << wide_shift)
}

// Ends a round, and calls `landed` with each tile's slot and whether it's due again. It stops if it
// needs a tile. The caller then opens or closes that, and calls it again.
pub inline fn Field.land(edit self, terrains: [Terrain], landed: fn(Size, Bool)) -> Place? {
  while @queue.head < @queue.tail {
    at = @queue.items[@queue.head]
    Post { slot, news } = @posts[at]
    if slot == 0 { return @place_of(at) }
    @queue.head += 1
    @posts[at].news = 0

    terrain = terrains[@visits[slot].terrain]
    if news >> wide_shift != 0 {
      landed(slot, @land_wide(at, slot, news, terrain))
      continue
    }

    inflow = inflow_from(@outflows, @sources(at, news))
    edit tile = @tiles[slot]
    if @visits[slot].is_smooth {
      turns.narrow_round(edit tile, inflow, terrain, true)
    } else {
      turns.narrow_round(edit tile, inflow, terrain, false)
    }

    landed(slot, is_due(tile))
  }

  none
}

// Returns whether the tile is due again.
inline fn Field.land_wide(edit self, at: Int, slot: Size, news: u32, terrain: Terrain) -> Bool {
  var tall = @visits[slot].tall.take() else Box.of(Tall {})
  inflow = wide_inflow(@visits, @outflows, @sources(at, news), news)
  turns.wide_round(edit @tiles[slot], edit tall.thrown, edit @scratch, inflow, terrain)
  is_tall = not tall.thrown.is_empty()
  @visits[slot].tall = tall
  is_tall or is_due(@tiles[slot])
}

// The slot of a tile, if it's open.
pub inline fn Field.slot_at(self, place: Place) -> Size? {
  slot = Size(@posts[@post_of(place)].slot)
  if slot == 0 { none } else { slot }
}

inline fn Field.higher_planes(self, slot: Size) -> [[Plane; 2]] {
  tall = @visits[slot].tall else return []
  tall.thrown
}

// The chips on a cell of an open tile, between rounds.
pub inline fn Field.chips_at(self, terrains: [Terrain], slot: Size, x: Size, y: Size) -> Int {
  floor = terrains[@visits[slot].terrain][(x + y) % 2].floor
  if lanes.bit_at(floor, x, y) == 0 { return 0 }
  turns.chips_at(@tiles[slot], @higher_planes(slot), x, y)
}

// The chips on all of an open tile, between rounds.
pub inline fn Field.chips_in(self, terrains: [Terrain], slot: Size) -> Int {
  var chips = 0
  for color, half in @tiles[slot] {
    floor = terrains[@visits[slot].terrain][color].floor
    chips += lanes.count(lanes.both(half.ones, floor))
      + 2 * lanes.count(lanes.both(half.twos, floor))
      + 4 * lanes.count(half.thrown)
  }

  for at, planes in @higher_planes(slot) {
    chips += (lanes.count(planes[0]) + lanes.count(planes[1])) << (at + 3)
  }

  chips
}

// Adds a tile's tally to these counts, and starts it again from 0.
pub inline fn Field.move_tally(edit self, slot: Size, edit counts: [List<Plane>; 2]) {
  for color, edit half in @tiles[slot] {
    lanes.add(edit counts[color], half.tally)
    half.tally = Half {}.tally
    if edit @visits[slot].tall is some(tall) and not tall.tally[color].is_empty() {
      lanes.add(edit counts[color], tall.tally[color])
      tall.tally[color].clear()
    }
  }
}
