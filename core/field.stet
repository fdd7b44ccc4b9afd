// Gives tiles their turns until a move has settled. It holds only the tiles that the move has
// reached, and asks for each one as chips first fall into it.
//
// Tiles take turns in the order that they were woken. A tile wakes its neighbors before itself, so
// they always read its outflow before its next turn replaces that.

part running, rounds, reflecting

import ./calm
import ./grid { Block }
import ./lanes { Color, Plane, Spot, any_of, blank }
import ./mirror as mirrors { Mirror, Mirrors }
import ./terrain as ground { Terrain }
import ./turns { Half, Inflow, Outflow, Tall, Throws, Tile, WideInflow, no_outflow, tally_width }

// A tile's column and row. A frame of tiles around the board counts too, so either may be -1.
pub data Place { column: Int, row: Int }

// The tile that has a cell.
pub inline fn Place.of(x: Size, y: Size) -> Place {
  Place { column: x / grid.side, row: y / grid.side }
}

// A tile that the move has reached.
pub data Visit {
  place: Place,
  terrain: Size = 0,
  is_smooth: Bool = true,

  // Whether it's beside a mirror. Its image beyond that has a visit too, just for its outflow.
  is_mirrored: Bool = false,
  is_image: Bool = false,
  tall: Box<Tall>? = none,
}

// What's known of every tile. `slot` is its position among the visits, or 0 if it isn't open. A
// tile is in the queue if it has news, unless it's closed, which leaves it with news for good.
data Post { slot: u32 = 0, news: u32 = 0 }

// The lowest four bits of the news are the sides that chips are coming from.
const own_throws: u32 = 1 << 4

// The same five bits are repeated this far up for chips that need a wide turn.
const wide_shift = 8

const either_width: u32 = 1 | (1 << wide_shift)

// What a turn passes on has the sides that chips come back by from a mirror this far up.
const echo_shift = 16

type Side = north | south | west | east

inline fn through(side: Side) -> u32 { either_width << Int(side) }

// It's kept between moves, so that a small one needn't allocate. Slot 0 stands for a quiet tile.
pub type Field {
  stride: Size,
  posts: List<Post>,
  pub mirrors: Mirrors = Mirrors {},
  queue: Queue = Queue {},
  closed: List<Size> = [],
  pub readonly visits: List<Visit> = [
    Visit { place: Place { column: -1, row: -1 }, is_image: true },
  ],
  pub readonly tiles: List<Tile> = [[Half {}; 2]],
  outflows: List<Outflow> = [no_outflow],
  scratch: List<Throws> = [],

  // How many turns in a row have toppled no cell twice. After enough, the rest of the move is calm.
  calm_turns: Size = 0,
  is_calm: Bool = false,
}

// The tiles that wait for a turn are `items[head..tail]`.
type Queue { items: List<Size> = [], head: Size = 0, tail: Size = 0 }

// The most tiles that one turn can wake.
const most_woken = 5

// Makes sure that a turn's worth of tiles can be added.
inline fn Queue.make_room(edit self) {
  if @tail + most_woken > @items.size { @compact() }
}

fn Queue.compact(edit self) {
  waiting = @tail - @head
  @items.copy_items(@head, 0, waiting)
  (@head, @tail) = (0, waiting)
  @items.grow_to(4 * waiting + 64, 0)
}

// Gives a tile news, if `has_news` is 1 and not 0. It has no branch, since none could be predicted.
inline fn tell(
  edit posts: [Post],
  edit queue: [Size],
  edit tail: Size,
  at: Int,
  news: u32,
  has_news: u32,
) {
  before = posts[at].news
  posts[at].news = before | news
  queue[tail] = at
  tail += Int(before < has_news)
}

pub fn Field.new(columns: Size, rows: Size) -> Field {
  Field { stride: columns + 2, posts: List.filled((columns + 2) * (rows + 2), Post {}) }
}

inline fn Field.post_of(self, place: Place) -> Int { (place.row + 1) * @stride + place.column + 1 }

inline fn Field.place_of(self, at: Int) -> Place {
  Place { column: at % @stride - 1, row: at / @stride - 1 }
}

inline fn Field.wake(edit self, at: Int, news: u32) {
  @queue.make_room()
  tell(edit @posts, edit @queue.items, edit @queue.tail, at, news, u32(news != 0))
}

// Whether a tile is open or closed, before the move is run.
pub fn Field.has_reached(self, place: Place) -> Bool { @posts[@post_of(place)] != Post {} }

// A tile's visit, if it's open.
pub fn Field.visit_at(self, place: Place) -> read Visit? {
  slot = @posts[@post_of(place)].slot
  if slot == 0 { none } else { @visits[slot] }
}

// Takes in a tile with the chips that rest on it, and the position of its terrain.
pub inline fn Field.open(
  edit self,
  place: Place,
  chips: Block,
  terrains: [Terrain],
  terrain: Size,
) {
  (ones, twos) = (lanes.split(chips[0]), lanes.split(chips[1]))
  is_mirrored = @mirrors != Mirrors {} and @open_images(place)
  @posts[@post_of(place)].slot = u32(@visits.size)
  @visits.push(Visit {
    place,
    terrain,
    is_smooth: ground.is_smooth(terrains[terrain]),
    is_mirrored,
  })

  @tiles.push([Half { ones: ones[0], twos: twos[0] }, Half { ones: ones[1], twos: twos[1] }])
  @outflows.push(no_outflow)
}

// Leaves out a tile that has no floor. Chips that are thrown into it are gone.
pub fn Field.close(edit self, place: Place) {
  at = @post_of(place)
  if @posts[at].news != 0 { @queue.head += 1 }  // It's the one that `run` asked for.
  @posts[at].news = own_throws
  @closed.push(at)
}

// Takes all of an open tile's chips away, before the move is run.
pub fn Field.empty(edit self, place: Place) {
  slot = @posts[@post_of(place)].slot
  @tiles[slot] = [Half {}; 2]
  @visits[slot].tall = none
}

// For each color, how often each of a tile's cells has toppled.
pub fn Field.tally_at(self, place: Place) -> [List<Plane>; 2] {
  slot = @posts[@post_of(place)].slot
  var counts = [List<Plane>(), List<Plane>()]
  if @visits[slot].tall is some(tall) { counts = tall.tally }
  for color, edit tally in counts {
    lanes.add(edit tally, @tiles[slot][color].tally)
    lanes.trim(edit tally)
  }

  counts
}

// Adds chips to an open tile, before the move is run. They must be 0 wherever there's no floor.
pub fn Field.pour(edit self, place: Place, color: Color, chips: [Plane]) {
  at = @post_of(place)
  slot = @posts[at].slot
  edit half = @tiles[slot][color]
  var counts: List<Plane> = [half.ones, half.twos]
  lanes.add(edit counts, chips)
  lanes.trim(edit counts, keep: 2)
  (half.ones, half.twos) = (counts[0], counts[1])
  if counts.size == 2 { return }

  (counts[0], counts[1]) = (blank, blank)
  lanes.add(edit @visits[slot].widened().poured[color], counts)
  @wake(at, own_throws << wide_shift)
}

fn Visit.widened(edit self) -> edit Tall {
  if @tall is none { @tall = Box.of(Tall {}) }
  edit tall = @tall else panic("it was just made")
  tall.value
}

// Starts a move by dropping one chip on a cell of an open tile, which has three.
pub inline fn Field.spark(edit self, place: Place, x: Size, y: Size) {
  at = @post_of(place)
  calm.add_fourth_chip(edit @tiles[@posts[at].slot], x, y)
  @is_calm = true
  @wake(at, own_throws)
}

// A field keeps room for this many tiles between moves, which is about 200 KB.
const kept_tiles = 128

// Forgets the move, whether or not it has settled.
pub fn Field.clear(edit self) {
  for visit in @visits[1..] { @posts[@post_of(visit.place)] = Post {} }
  for at in @closed { @posts[at] = Post {} }
  for at in @queue.items[@queue.head..@queue.tail] { @posts[at] = Post {} }
  if @visits.size > kept_tiles {
    self = Field { stride: @stride, posts: @posts.take() }
    return
  }

  @visits.truncate(1)
  @tiles.truncate(1)
  @outflows.truncate(1)
  @closed.clear()
  (@mirrors, @calm_turns, @is_calm) = (Mirrors {}, 0, false)
  (@queue.head, @queue.tail) = (0, 0)
}
