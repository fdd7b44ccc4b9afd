// Gives tiles their turns until a move has settled. It holds only the tiles that the move has
// reached, and asks for each one as chips first fall into it.
//
// Tiles take turns in the order that they were woken. A tile wakes its neighbors before itself, so
// they always read its outflow before its next turn replaces that.

import ./calm
import ./grid { Block }
import ./lanes { Color, Plane, any_of, blank }
import ./mirror as mirrors { Mirror, Mirrors }
import ./terrain as ground { Terrain }
import ./turns { Half, Inflow, Outflow, Tall, Throws, Tile, WideInflow, no_outflow, tally_width }

// A tile's column and row. A frame of tiles around the board counts too, so either may be -1.
pub data Place { column: Int, row: Int }

// A tile that the move has reached.
pub data Visit {
  place: Place,
  terrain: Size = 0,
  is_smooth: Bool = true,

  // Whether it's beside a mirror. Its image beyond that has a visit too, just for its outflow.
  is_mirrored: Bool = false,
  is_image: Bool = false,
  tall: Box<Tall>? = none,
}

// What's known of every tile. `slot` is its position among the visits, or 0 if it isn't open. A
// tile is in the queue if it has news, unless it's closed, which leaves it with news for good.
data Post { slot: u32 = 0, news: u32 = 0 }

// The lowest four bits of the news are the sides that chips are coming from.
const own_throws: u32 = 1 << 4

// The same five bits are repeated this far up for chips that need a wide turn.
const wide_shift = 8

const either_width: u32 = 1 | (1 << wide_shift)
const echo_shift = 16

type Side = north | south | west | east

inline fn through(side: Side) -> u32 { either_width << Int(side) }

// It's kept between moves, so that a small one needn't allocate. Slot 0 stands for a quiet tile.
pub type Field {
  stride: Size,
  posts: List<Post>,
  pub mirrors: Mirrors = Mirrors {},
  queue: Queue = Queue {},
  closed: List<Size> = [],
  pub readonly visits: List<Visit> = [
    Visit { place: Place { column: -1, row: -1 }, is_image: true },
  ],
  pub readonly tiles: List<Tile> = [[Half {}; 2]],
  outflows: List<Outflow> = [no_outflow],
  scratch: List<Throws> = [],

  // How many turns in a row have toppled no cell twice. After enough, the rest of the move is calm.
  calm_turns: Size = 0,
  is_calm: Bool = false,
}

// The tiles that wait for a turn are `items[head..tail]`.
type Queue { items: List<Size> = [], head: Size = 0, tail: Size = 0 }

// The most tiles that one turn can wake.
const most_woken = 5

// Makes sure that a turn's worth of tiles can be added.
inline fn Queue.make_room(edit self) {
  if @tail + most_woken > @items.size { @compact() }
}

fn Queue.compact(edit self) {
  waiting = @tail - @head
  @items.copy_items(@head, 0, waiting)
  (@head, @tail) = (0, waiting)
  @items.grow_to(4 * waiting + 64, 0)
}

// Gives a tile news, if `has_news` is 1 and not 0. It has no branch, since none could be predicted.
inline fn tell(
  edit posts: [Post],
  edit queue: [Size],
  edit tail: Size,
  at: Int,
  news: u32,
  has_news: u32,
) {
  before = posts[at].news
  posts[at].news = before | news
  queue[tail] = at
  tail += Int(before < has_news)
}

pub fn Field.new(columns: Size, rows: Size) -> Field {
  Field { stride: columns + 2, posts: List.filled((columns + 2) * (rows + 2), Post {}) }
}

inline fn Field.post_of(self, place: Place) -> Int { (place.row + 1) * @stride + place.column + 1 }

// How far a neighbor's post is from a tile's own.
inline fn step_to(side: Side, stride: Size) -> Int {
  match side {
    :north => -stride
    :south => stride
    :west => -1
    :east => 1
  }
}

table opposite(side: Side) -> Side {
  :north => :south
  :south => :north
  :west  => :east
  :east  => :west
}

inline fn Field.wake(edit self, at: Int, news: u32) {
  @queue.make_room()
  tell(edit @posts, edit @queue.items, edit @queue.tail, at, news, u32(news != 0))
}

// Whether a tile is open or closed, before the move is run.
pub fn Field.has_reached(self, place: Place) -> Bool { @posts[@post_of(place)] != Post {} }

// A tile's visit, if it's open.
pub fn Field.visit_at(self, place: Place) -> read Visit? {
  slot = @posts[@post_of(place)].slot
  if slot == 0 { none } else { @visits[slot] }
}

// Takes in a tile with the chips that rest on it, and the position of its terrain.
pub inline fn Field.open(
  edit self,
  place: Place,
  chips: Block,
  terrains: [Terrain],
  terrain: Size,
) {
  (ones, twos) = (lanes.split(chips[0]), lanes.split(chips[1]))
  is_mirrored = @mirrors != Mirrors {} and @open_images(place)
  @posts[@post_of(place)].slot = u32(@visits.size)
  @visits.push(Visit {
    place,
    terrain,
    is_smooth: ground.is_smooth(terrains[terrain]),
    is_mirrored,
  })

  @tiles.push([Half { ones: ones[0], twos: twos[0] }, Half { ones: ones[1], twos: twos[1] }])
  @outflows.push(no_outflow)
}

// Gives a slot to each of a tile's images that another tile is beside. Returns whether the tile is
// beside a mirror.
fn Field.open_images(edit self, place: Place) -> Bool {
  images = Mirror.all.filter_map(mirror => @image_at(place, mirror))
  for image in images {
    @posts[@post_of(image)].slot = u32(@visits.size)
    @visits.push(Visit { place: image, is_image: true })
    @tiles.push([Half {}; 2])
    @outflows.push(no_outflow)
  }

  not images.is_empty() or (@mirrors.diagonal and place.column == place.row)
}

// Where a tile's image in a mirror is, if any tile is beside that.
inline fn Field.image_at(self, place: Place, mirror: Mirror) -> Place? {
  Place { column, row } = place
  match mirror {
    :west if @mirrors.west and column == 0 => Place { column: -1, row }
    :north if @mirrors.north and row == 0 => Place { column, row: -1 }
    :diagonal if @mirrors.diagonal and row == column + 1 => Place { column: row, row: column }
    else => none
  }
}

// Leaves out a tile that has no floor. Chips that are thrown into it are gone.
pub fn Field.close(edit self, place: Place) {
  at = @post_of(place)
  if @posts[at].news != 0 { @queue.head += 1 }  // It's the one that `run` asked for.
  @posts[at].news = own_throws
  @closed.push(at)
}

// Takes all of an open tile's chips away, before the move is run.
pub fn Field.empty(edit self, place: Place) {
  slot = @posts[@post_of(place)].slot
  @tiles[slot] = [Half {}; 2]
  @visits[slot].tall = none
}

// For each color, how often each of a tile's cells has toppled.
pub fn Field.tally_at(self, place: Place) -> [List<Plane>; 2] {
  slot = @posts[@post_of(place)].slot
  var counts = [List<Plane>(), List<Plane>()]
  if @visits[slot].tall is some(tall) { counts = tall.tally }
  for color, edit tally in counts {
    lanes.add(edit tally, @tiles[slot][color].tally)
    lanes.trim(edit tally)
  }

  counts
}

// Adds chips to an open tile, before the move is run. They must be 0 wherever there's no floor.
pub fn Field.pour(edit self, place: Place, color: Color, chips: [Plane]) {
  at = @post_of(place)
  slot = @posts[at].slot
  edit half = @tiles[slot][color]
  var counts: List<Plane> = [half.ones, half.twos]
  lanes.add(edit counts, chips)
  lanes.trim(edit counts, keep: 2)
  (half.ones, half.twos) = (counts[0], counts[1])
  if counts.size == 2 { return }

  (counts[0], counts[1]) = (blank, blank)
  lanes.add(edit @visits[slot].widened().poured[color], counts)
  @wake(at, own_throws << wide_shift)
}

fn Visit.widened(edit self) -> edit Tall {
  if @tall is none { @tall = Box.of(Tall {}) }
  edit tall = @tall else panic("it was just made")
  tall.value
}

// Starts a move by dropping one chip on a cell of an open tile, which has three.
pub inline fn Field.spark(edit self, place: Place, x: Size, y: Size) {
  at = @post_of(place)
  calm.add_fourth_chip(edit @tiles[@posts[at].slot], x, y)
  @is_calm = true
  @wake(at, own_throws)
}

// Runs the move until it has settled, or needs a tile. The caller then opens or closes that, and
// runs it again.
pub inline fn Field.run(edit self, terrains: [Terrain]) -> Place? {
  while @queue.head < @queue.tail {
    at = @queue.items[@queue.head]
    post = @posts[at]
    if post.slot == 0 {
      return Place { column: at % @stride - 1, row: at / @stride - 1 }
    }

    if @is_calm {
      @run_calm(terrains)
    } else if post.news >> wide_shift != 0 {
      @run_wide(terrains)
    } else if @is_calming() {
      @become_calm(terrains)
    } else {
      @run_narrow(terrains)
    }
  }

  none
}

// Whether no cell has toppled twice in a turn for so long that no outflow of such a turn is unread.
inline fn Field.is_calming(self) -> Bool { @calm_turns > @visits.size + 16 }

simd fn Field.become_calm(edit self, terrains: [Terrain]) {
  for slot, visit in @visits { calm.land(edit @tiles[slot], terrains[visit.terrain]) }
  @is_calm = true
}

// Runs calm turns for as long as the next tile is open.
simd fn Field.run_calm(edit self, terrains: [Terrain]) {
  while @queue.head < @queue.tail {
    at = @queue.items[@queue.head]
    Post { slot, news } = @posts[at]
    if slot == 0 { return }
    @queue.head += 1
    @posts[at].news = 0

    inflow = inflow_from(@outflows, @sources(at, news))
    edit visit = @visits[slot]
    edit tile = @tiles[slot]
    (even, odd) = calm.turn(edit tile, inflow, terrains[visit.terrain])
    if lanes.is_blank(lanes.either(even, odd)) { continue }
    (@outflows[slot][0][0], @outflows[slot][1][0]) = (even, odd)
    keep_carries(edit tile, edit visit, tile[0].count([even]), tile[1].count([odd]))
    var crossed = crossings(even, odd)
    if not is_still(tile, false) { crossed |= own_throws }
    if visit.is_mirrored { crossed = @reflect<1>(at, slot, crossed) }
    @spread(at, crossed)
  }
}

// Runs narrow turns for as long as the next tile is ready for one.
simd fn Field.run_narrow(edit self, terrains: [Terrain]) {
  while @queue.head < @queue.tail and not @is_calming() {
    at = @queue.items[@queue.head]
    Post { slot, news } = @posts[at]
    if slot == 0 or news >> wide_shift != 0 { return }
    @queue.head += 1
    @posts[at].news = 0

    inflow = inflow_from(@outflows, @sources(at, news))
    edit visit = @visits[slot]
    edit tile = @tiles[slot]
    terrain = terrains[visit.terrain]
    outflow = if visit.is_smooth {
      turns.narrow_turn(edit tile, inflow, terrain, true)
    } else {
      turns.narrow_turn(edit tile, inflow, terrain, false)
    }

    @outflows[slot] = outflow
    keep_carries(edit tile, edit visit, tile[0].count(outflow[0]), tile[1].count(outflow[1]))
    repeats = lanes.either(any_of(outflow[0][1..]), any_of(outflow[1][1..]))
    @calm_turns = (@calm_turns + 1) * Int(lanes.is_blank(repeats))
    var crossed = crossings(any_of(outflow[0]), any_of(outflow[1]))
    if not is_still(tile, visit.is_smooth) { crossed |= own_throws }
    if visit.is_mirrored { crossed = @reflect<3>(at, slot, crossed) }
    @spread(at, crossed)
  }
}

// The slots whose outflows come in from each side, which is slot 0 where there's none.
inline fn Field.sources(self, at: Int, news: u32) -> [u32; 4] {
  [
    @source(at, news, :north),
    @source(at, news, :south),
    @source(at, news, :west),
    @source(at, news, :east),
  ]
}

inline fn Field.source(self, at: Int, news: u32, side: Side) -> u32 {
  @posts[at + step_to(side, @stride)].slot *% ((news >> Int(side)) & 1)
}

inline fn inflow_from(outflows: [Outflow], slots: [u32; 4]) -> Inflow {
  from outflows

  Inflow {
    north: outflows[slots[0]],
    south: outflows[slots[1]],
    west: outflows[slots[2]],
    east: outflows[slots[3]],
  }
}

// Whether no chips are in the air. Those of the first color have landed, unless a wall was there.
inline fn is_still(tile: Tile, is_smooth: Bool) -> Bool {
  var thrown = copy tile[1].thrown
  for k in 0..lanes.words { thrown[k] |= tile[0].thrown[k] & (u32(is_smooth) -% 1) }
  lanes.is_blank(thrown)
}

// Moves a tally into wider lanes if it has overflowed.
inline fn keep_carries(edit tile: Tile, edit visit: Visit, even: Plane, odd: Plane) {
  if not lanes.is_blank(lanes.either(even, odd)) {
    widen_tally(edit tile, edit visit.widened(), [even, odd])
  }
}

simd fn widen_tally(edit tile: Tile, edit tall: Tall, carries: [Plane; 2]) {
  for color, edit half in tile {
    lanes.add_by(edit tall.tally[color], tally_width + 1, at => if at < tally_width {
      half.tally[at]
    } else {
      carries[color]
    })

    half.tally = Half {}.tally
  }
}

// A bit for each side of a tile that these cells touch.
inline fn crossings(even: Plane, odd: Plane) -> u32 {
  var ends = blank
  for k in 0..lanes.words {
    row = if k == 0 { lanes.upper_cells(0) } else { lanes.upper_cells(1) }
    ends[k] = lanes.choose(row, even[k], odd[k])
  }

  (rows, cells) = (lanes.words_with(ends, u32.max_value()), lanes.either(even, odd))
  ((rows & 1) << Int(Side.north))
    | ((rows >> (lanes.words - 1)) << Int(Side.south))
    | (u32(lanes.words_with(cells, 1) != 0) << Int(Side.west))
    | (u32(lanes.words_with(cells, 1 << 31) != 0) << Int(Side.east))
}

// Gives a tile's images the lowest plane of its outflow, whose counts are `n` bits wide. Returns
// what's left for `spread`.
inline fn Field.reflect<n>(edit self, at: Int, slot: Size, crossed: u32) -> u32 {
  var left = crossed
  place = @visits[slot].place
  if @image_at(place, :west) is not none {
    comes_back = lanes.words_with(@copy_to_image<n>(slot, at - 1, :west), 1 << 31) != 0
    left = (left & ~through(:west)) | (u32(comes_back) << (Int(Side.west) + echo_shift))
  }

  if @image_at(place, :north) is not none {
    comes_back = not lanes.is_blank(@copy_to_image<n>(slot, at - @stride, :north))
    left = (left & ~through(:north)) | (u32(comes_back) << (Int(Side.north) + echo_shift))
  }

  if @image_at(place, :diagonal) is not none {
    // Each tile on the diagonal gets as much from the image as it does from the tile.
    _ = @copy_to_image<n>(slot, at - @stride + 1, :diagonal)
    @wake(at - @stride, ((left >> Int(Side.north)) & either_width) << Int(Side.east))
    @wake(at + 1, ((left >> Int(Side.east)) & either_width) << Int(Side.north))
  } else if @mirrors.diagonal and place.column == place.row {
    left &= ~(through(:north) | through(:east))
  }

  left
}

// Returns the cells of either color that are set in the image.
inline fn Field.copy_to_image<n>(edit self, slot: Size, image_at: Int, mirror: Mirror) -> Plane {
  var cells = blank
  image = @posts[image_at].slot
  for bit in 0..n {
    (even, odd) = mirrors.image_of(mirror, @outflows[slot][0][bit], @outflows[slot][1][bit])
    (@outflows[image][0][bit], @outflows[image][1][bit]) = (even, odd)
    cells = lanes.either(cells, lanes.either(even, odd))
  }

  cells
}

// Wakes the neighbors that a turn threw into, and then the tile itself. `crossed` is like news, but
// has the sides that chips are leaving by, and then those that they come back by from a mirror.
inline fn Field.spread(edit self, at: Int, crossed: u32) {
  @queue.make_room()
  var tail = @queue.tail
  stride = @stride
  edit posts = @posts[..]
  edit queue = @queue.items[..]
  for (side, step) in [
    (Side.north, -stride),
    (Side.south, stride),
    (Side.west, -1),
    (Side.east, 1),
  ] {
    tell(
      edit posts,
      edit queue,
      edit tail,
      at + step,
      arriving(crossed, side),
      (crossed >> Int(side)) & 1,
    )
  }

  news = (crossed & (own_throws * either_width)) | (crossed >> echo_shift)
  tell(edit posts, edit queue, edit tail, at, news, u32(news != 0))
  @queue.tail = tail
}

// The news for the neighbor on one side.
inline fn arriving(crossed: u32, side: Side) -> u32 {
  ((crossed >> Int(side)) & either_width) << Int(opposite(side))
}

// Runs a wide turn for the next tile.
simd fn Field.run_wide(edit self, terrains: [Terrain]) {
  at = @queue.items[@queue.head]
  Post { slot, news } = @posts[at]
  @queue.head += 1
  @posts[at].news = 0

  @calm_turns = 0

  var tall = @visits[slot].tall.take() else Box.of(Tall {})
  inflow = WideInflow {
    north: wide_outflow(@visits, @outflows, @source(at, news, :north), news, :north),
    south: wide_outflow(@visits, @outflows, @source(at, news, :south), news, :south),
    west: wide_outflow(@visits, @outflows, @source(at, news, :west), news, :west),
    east: wide_outflow(@visits, @outflows, @source(at, news, :east), news, :east),
  }

  Visit { terrain, is_smooth, .. } = @visits[slot]
  edit tile = @tiles[slot]
  turns.wide_turn(edit tile, edit tall.value, edit @scratch, inflow, terrains[terrain], is_smooth)
  lowest = tall.outflow[0]
  @outflows[slot] = lowest

  var even = blank, odd = blank
  for outflow in tall.outflow[1..] {
    (even, odd) = (lanes.either(even, any_of(outflow[0])), lanes.either(odd, any_of(outflow[1])))
  }

  wide = crossings(even, odd)
  var crossed = crossings(any_of(lowest[0]), any_of(lowest[1])) | wide | (wide << wide_shift)
  if not is_still(tile, is_smooth) { crossed |= own_throws }
  if not tall.thrown.is_empty() { crossed |= own_throws << wide_shift }
  if @visits[slot].is_mirrored {
    crossed = @reflect<3>(at, slot, crossed)
    if tall.outflow.size > 1 { crossed |= @reflect_wide(slot, tall.outflow) }
  }

  @visits[slot].tall = tall
  @spread(at, crossed)
}

// Gives a tile's images the outflow of its wide turn. Returns more for `spread` to pass on.
inline fn Field.reflect_wide(edit self, slot: Size, outflow: [Outflow]) -> u32 {
  var crossed: u32 = 0
  for mirror in Mirror.all {
    place = @image_at(@visits[slot].place, mirror) else continue
    edit tall = @visits[@posts[@post_of(place)].slot].widened()
    tall.outflow.clear()
    for plane in outflow { tall.outflow.push(mirrors.image(mirror, plane)) }
    match mirror {
      :west => crossed |= through(:west) << echo_shift
      :north => crossed |= through(:north) << echo_shift
      :diagonal => {}
    }
  }

  crossed
}

// The planes of a slot's outflow that may have crossed into a tile from one side.
inline fn wide_outflow(
  visits: [Visit],
  outflows: [Outflow],
  slot: Size,
  news: u32,
  side: Side,
) -> [Outflow] {
  if (news >> (wide_shift + Int(side))) & 1 == 0 { return outflows[slot..slot + 1] }
  tall = visits[slot].tall else panic("its last turn was wide")
  tall.outflow
}

// A field keeps room for this many tiles between moves, which is about 200 KB.
const kept_tiles = 128

// Forgets the move, whether or not it has settled.
pub fn Field.clear(edit self) {
  for visit in @visits[1..] { @posts[@post_of(visit.place)] = Post {} }
  for at in @closed { @posts[at] = Post {} }
  for at in @queue.items[@queue.head..@queue.tail] { @posts[at] = Post {} }
  if @visits.size > kept_tiles {
    self = Field { stride: @stride, posts: @posts.take() }
    return
  }

  @visits.truncate(1)
  @tiles.truncate(1)
  @outflows.truncate(1)
  @closed.clear()
  (@mirrors, @calm_turns, @is_calm) = (Mirrors {}, 0, false)
  (@queue.head, @queue.tail) = (0, 0)
}
