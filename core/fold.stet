// A symmetric move only has to be worked out on a quarter of the board, or on an eighth.
//
// A fold has a mirror each way, and its tiles start where they cross and go right and down. With a
// diagonal mirror too, it has only the tiles whose column is no more than their row. Each tile
// stands for four or eight images on the board.

part proofs/fold

import ./blocks { Blocks }
import ./field { Place }
import ./grid { Bit, Bitmap, Block, Grid, block_has, is_set, side }
import ./layout { Layout, has_ground }
import ./mirror { Mirrors }
import ./plan { Ground }
import ./terrain { Terrain, is_terrain, survey }

// Column x is mirrored in column `span_x - x`. So if a span is even, its mirror runs through a line
// of cells, and if it's odd, between two. A diagonal needs spans that are both even or both odd.
pub data Fold { span_x: Size, span_y: Size, has_diagonal: Bool }
  where not has_diagonal or span_x % 2 == span_y % 2

// One of the ways that a tile appears on the board.
pub data Image { is_mirrored: Bool, is_upended: Bool, is_transposed: Bool }

const all_images: List<Image> = List.filled_by(8, n => Image {
  is_mirrored: n & 1 != 0,
  is_upended: n & 2 != 0,
  is_transposed: n & 4 != 0,
})

// Where one of the board's bits is in a tile, counting from the tile's corner. That's outside it
// unless the bit is in one of its images.
pub spec fn Fold.source(self, place: Place, bit: Bit) -> Bit {
  (x, y) = (from_mirror(bit.x, @span_x), from_mirror(bit.y, @span_y))
  if @has_diagonal and x / side > y / side {
    Bit { ..bit, x: y - place.column * side, y: x - place.row * side }
  } else {
    Bit { ..bit, x: x - place.column * side, y: y - place.row * side }
  }
}

spec fn from_mirror(at: Int, span: Int) -> Int { max(at, span - at) - (span + 1) / 2 }

// The folds with these spans, of which the first saves the most.
pub fn Fold.all(span_x: Size, span_y: Size) -> List<Fold> {
  quarter = Fold { span_x, span_y, has_diagonal: false }
  if span_x % 2 == span_y % 2 {
    [Fold { ..quarter, has_diagonal: true }, quarter]
  } else {
    [quarter]
  }
}

pub fn Fold.mirrors(self) -> Mirrors {
  Mirrors { west: @span_x % 2 == 0, north: @span_y % 2 == 0, diagonal: @has_diagonal }
}

// The board's x and y for the first cell of a tile.
pub fn Fold.corner(self, place: Place) -> (Int, Int) {
  (@span_x.ceil_div(2) + place.column * side, @span_y.ceil_div(2) + place.row * side)
}

// The tile that stands for a cell of the board, and the cell's x and y in it.
pub inline fn Fold.find(self, x: Size, y: Size) -> (Place, Size, Size) {
  claim @has_tile(result.0) and result.1 < side and result.2 < side
  claim @source(result.0, Bit { x, y, is_twos: false })
    == Bit { x: result.1, y: result.2, is_twos: false }

  across = max(x, @span_x - x) - @span_x.ceil_div(2)
  down = max(y, @span_y - y) - @span_y.ceil_div(2)
  (a, b) = if @has_diagonal and across / side > down / side {
    (down, across)
  } else {
    (across, down)
  }

  (Place { column: a / side, row: b / side }, a % side, b % side)
}

pub fn Fold.has_tile(self, place: Place) -> Bool {
  place.column >= 0 and place.row >= 0 and (place.column <= place.row or not @has_diagonal)
}

// A tile's images. One that's on the diagonal is its own transpose.
pub fn Fold.images(self, place: Place) -> [Image] {
  claim result.size == if @has_diagonal and place.column != place.row { 8 } else { 4 }
  claim every at, image in result { image.number() == at }

  all_images[..if @has_diagonal and place.column != place.row { 8 } else { 4 }]
}

fn Image.placed(self, place: Place) -> Place {
  if @is_transposed { Place { column: place.row, row: place.column } } else { place }
}

// The board's x and y for the top left cell of an image.
pub fn Fold.corner_of(self, place: Place, image: Image) -> (Int, Int) {
  claim result.0 == @left_of(place, image) and result.1 == @top_of(place, image)

  (x, y) = @corner(image.placed(place))
  (
    if image.is_mirrored { @span_x - (x + side - 1) } else { x },
    if image.is_upended { @span_y - (y + side - 1) } else { y },
  )
}

// Turns a block, which is already transposed if the image is, to face as the image does.
fn Image.facing(self, take block: Block) -> Block {
  claim every bit: Bit {
    block_has(result, 0, 0, bit) == block_has(block, 0, 0, @turned(bit))
  }

  if @is_mirrored { grid.mirror(edit block) }
  if @is_upended { grid.upend(edit block) }
  block
}

// A tile's block as it appears in this image.
pub fn Image.of(self, take block: Block) -> Block {
  @facing(if @is_transposed { transposed(block) } else { block })
}

fn transposed(take block: Block) -> Block {
  grid.transpose(edit block)
  block
}

// Two bits for each cell of the board: its chips, or whether it's floor and whether it's a wall.
pub type Layer = chips(read Grid) | copied_chips(read Blocks) | ground(read Layout)

pub spec fn Layer.has(self, bit: Bit) -> Bool {
  match self {
    :chips(board) => board.has(bit)
    :copied_chips(blocks) => blocks.has(bit)
    :ground(layout) => layout.ground(bit.x, bit.y) == if bit.is_twos { Ground.wall } else { :floor }
  }
}

pub inline fn Layer.block_from(self, left: Int, top: Int) -> Block {
  claim every bit: Bit {
    if 0 <= bit.x - left < side and 0 <= bit.y - top < side {
      block_has(result, left, top, bit) == @has(bit)
    }
  }

  match self {
    :chips(board) => board.block_from(left, top)
    :copied_chips(blocks) => blocks.block_from(left, top)
    :ground(layout) => layout.ground_from(left, top)
  }
}

// The same for one of the board's own tiles, which is quicker.
pub inline fn Layer.block(self, place: Place) -> Block {
  match self {
    :chips(board) => board.block(place.column, place.row)
    :copied_chips(blocks) => blocks.block(place.column, place.row)
    :ground(layout) => layout.ground_from(place.column * side, place.row * side)
  }
}

// Reads a tile, or returns none if its images differ.
pub fn Fold.read(self, place: Place, layer: Layer) -> Block? {
  require @has_tile(place)

  // No flaw in the symmetry is missed, in any cell that the tile stands for.
  claim if result is some(found) {
    every bit: Bit {
      if @source(place, bit).is_in_tile() {
        layer.has(bit) == block_has(found, 0, 0, @source(place, bit))
      }
    }
  }

  claim if result is some(found) and @has_diagonal and place.column == place.row {
    every bit: Bit {
      block_has(found, 0, 0, bit) == block_has(found, 0, 0, Bit { ..bit, x: bit.y, y: bit.x })
    }
  }

  (x, y) = @corner(place)
  block = layer.block_from(x, y)
  crosswise = if @has_diagonal { transposed(block) } else { block }
  if @has_diagonal and place.column == place.row and crosswise != block { return none }
  for at, image in @images(place)[1..] {
    invariant every bit: Bit {
      if @image_of(bit).number() <= at and @source(place, bit).is_in_tile() {
        layer.has(bit) == block_has(block, 0, 0, @source(place, bit))
      }
    }

    (left, top) = @corner_of(place, image)
    expected = image.facing(if image.is_transposed { crosswise } else { block })
    if layer.block_from(left, top) != expected { return none }
    prove every bit: Bit {
      if @image_of(bit) == image and @source(place, bit).is_in_tile() {
        layer.has(bit) == block_has(block, 0, 0, @source(place, bit))
      }
    } by {
      one_image_owns_each_bit(self, place, image, bit)
      inside = @inside(place, image, bit)
      prove layer.has(bit) == block_has(expected, 0, 0, inside)
    }
  }

  block
}

// The cells of a tile that an image stands for. Those on a mirror belong to the unmirrored one.
pub fn Fold.cells_of(self, place: Place, image: Image) -> Bitmap {
  claim every y in 0..side {
    every x in 0..side { is_set(result, x, y) == @owns(place, image, x, y) }
  }

  (across, down) = if image.is_transposed {
    (image.is_upended, image.is_mirrored)
  } else {
    (image.is_mirrored, image.is_upended)
  }

  mirrors = @mirrors()
  var cells = [u32.max_value() - u32(across and mirrors.west and place.column == 0); side]
  if down and mirrors.north and place.row == 0 { cells[0] = 0 }
  cells
}

// Flips the bits of a tile in each of its images.
pub fn Fold.flip(self, edit board: Grid, place: Place, flips: Block) {
  require @has_tile(place)
  claim board.has_size_of(old board)

  // Each image of a cell is flipped just once, even on a mirror.
  claim every bit: Bit {
    board.has(bit) == ((old board).has(bit) != block_has(flips, 0, 0, @source(place, bit)))
  }

  for at, image in @images(place) {
    invariant every bit: Bit {
      is_done = @image_of(bit).number() < at
      board.has(bit)
        == ((old board).has(bit) != (is_done and block_has(flips, 0, 0, @source(place, bit))))
    }

    (left, top) = @corner_of(place, image)
    board.flip_from(left, top, @as_image(place, image, flips))
  }
}

// The cells of a tile that an image stands for, as they appear on the board.
inline fn Fold.as_image(self, place: Place, image: Image, block: Block) -> Block {
  proved require @has_image(place, image)
  claim every bit: Bit {
    block_has(result, @left_of(place, image), @top_of(place, image), bit)
      == (@image_of(bit) == image and block_has(block, 0, 0, @source(place, bit)))
  }

  var own = masked(block, @cells_of(place, image))
  if image.is_transposed { grid.transpose(edit own) }
  shown = image.facing(own)
  prove every bit: Bit {
    block_has(shown, @left_of(place, image), @top_of(place, image), bit)
      == (@image_of(bit) == image and block_has(block, 0, 0, @source(place, bit)))
  } by {
    one_image_owns_each_bit(self, place, image, bit)
  }

  shown
}

inline fn masked(block: Block, cells: Bitmap) -> Block {
  claim every bit: Bit {
    block_has(result, 0, 0, bit) == (block_has(block, 0, 0, bit) and is_set(cells, bit.x, bit.y))
  }

  var ones = grid.no_cells, twos = grid.no_cells
  for y in 0..side {
    (ones[y], twos[y]) = (block[0][y] & cells[y], block[1][y] & cells[y])
  }

  [ones, twos]
}

// The ground at an x and y of the fold. A mirror that's between cells is a wall, since each chip
// that's thrown through it is matched by one that comes back.
pub spec fn Fold.ground(self, layout: Layout, x: Int, y: Int) -> Ground {
  if (x == -1 and @span_x % 2 == 1) or (y == -1 and @span_y % 2 == 1) { return :wall }
  layout.ground((@span_x + 1) / 2 + x, (@span_y + 1) / 2 + y)
}

// The floor and walls from an x and y of the fold.
pub fn Fold.ground_from(self, layout: Layout, x: Int, y: Int) -> Block {
  require x >= -1, y >= -1
  claim every down in 0..side {
    every across in 0..side {
      has_ground(result, across, down, @ground(layout, x + across, y + down))
    }
  }

  (left, top) = @corner(Place { column: 0, row: 0 })
  var ground = layout.ground_from(left + x, top + y)
  mirrors = @mirrors()
  if x == -1 and not mirrors.west { wall_off_first_column(edit ground) }
  if y == -1 and not mirrors.north { (ground[0][0], ground[1][0]) = (0, u32.max_value()) }
  ground
}

inline fn wall_off_first_column(edit ground: Block) {
  claim every y in 0..side {
    every x in 0..side {
      is_set(ground[0], x, y) == (x > 0 and is_set((old ground)[0], x, y))
        and is_set(ground[1], x, y) == (x == 0 or is_set((old ground)[1], x, y))
    }
  }

  var floor = grid.no_cells, walls = grid.no_cells
  for y in 0..side { (floor[y], walls[y]) = (ground[0][y] & ~1, ground[1][y] | 1) }
  ground = [floor, walls]
}

// The masks for one of its tiles.
pub fn Fold.terrain(self, layout: Layout, place: Place) -> Terrain {
  require @has_tile(place)
  claim is_terrain(result, place.column * side, place.row * side, (x, y) => @ground(layout, x, y))

  (left, top) = (place.column * side, place.row * side)
  survey((dx, dy) => @ground_from(layout, left + dx, top + dy))
}
