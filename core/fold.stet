// A symmetric move only has to be worked out on a quarter of the board, or on an eighth.
//
// A fold has a mirror each way, and its tiles start where they cross and go right and down. With a
// diagonal mirror too, it has only the tiles whose column is no more than their row. Each tile
// stands for four or eight images on the board.

import ./field { Place }
import ./grid { Bitmap, Block, Grid, side }
import ./layout { Layout }
import ./mirror { Mirrors }

// Column x is mirrored in column `span_x - x`. So if a span is even, its mirror runs through a line
// of cells, and if it's odd, between two. A diagonal needs spans that are both even or both odd.
pub data Fold { span_x: Size, span_y: Size, has_diagonal: Bool }

// One of the ways that a tile appears on the board.
pub data Image { is_mirrored: Bool, is_upended: Bool, is_transposed: Bool }

const all_images: List<Image> = List.filled_by(8, n => Image {
  is_mirrored: n & 1 != 0,
  is_upended: n & 2 != 0,
  is_transposed: n & 4 != 0,
})

// The folds with these spans, of which the first saves the most.
pub fn Fold.all(span_x: Size, span_y: Size) -> List<Fold> {
  quarter = Fold { span_x, span_y, has_diagonal: false }
  if span_x % 2 == span_y % 2 {
    [Fold { ..quarter, has_diagonal: true }, quarter]
  } else {
    [quarter]
  }
}

pub fn Fold.mirrors(self) -> Mirrors {
  Mirrors { west: @span_x % 2 == 0, north: @span_y % 2 == 0, diagonal: @has_diagonal }
}

// The board's x and y for the first cell of a tile.
pub fn Fold.corner(self, place: Place) -> (Int, Int) {
  (@span_x.ceil_div(2) + place.column * side, @span_y.ceil_div(2) + place.row * side)
}

pub fn Fold.has_tile(self, place: Place) -> Bool {
  place.column >= 0 and place.row >= 0 and (place.column <= place.row or not @has_diagonal)
}

// A tile's images. One that's on the diagonal is its own transpose.
pub fn Fold.images(self, place: Place) -> [Image] {
  all_images[..if @has_diagonal and place.column != place.row { 8 } else { 4 }]
}

fn Image.placed(self, place: Place) -> Place {
  if @is_transposed { Place { column: place.row, row: place.column } } else { place }
}

// The board's x and y for the top left cell of an image.
fn Fold.corner_of(self, place: Place, image: Image) -> (Int, Int) {
  (x, y) = @corner(image.placed(place))
  (
    if image.is_mirrored { @span_x - (x + side - 1) } else { x },
    if image.is_upended { @span_y - (y + side - 1) } else { y },
  )
}

// Turns a block, which is already transposed if the image is, to face as the image does.
fn Image.facing(self, take block: Block) -> Block {
  if @is_mirrored { grid.mirror(edit block) }
  if @is_upended { grid.upend(edit block) }
  block
}

fn transposed(take block: Block) -> Block {
  grid.transpose(edit block)
  block
}

// Reads a tile, or returns none if its images differ. `block_from` reads the board at an x and y.
pub fn Fold.read(self, place: Place, block_from: fn(Int, Int) -> Block) -> Block? {
  (x, y) = @corner(place)
  block = block_from(x, y)
  crosswise = if @has_diagonal { transposed(block) } else { block }
  if @has_diagonal and place.column == place.row and crosswise != block { return none }
  for image in @images(place)[1..] {
    (left, top) = @corner_of(place, image)
    expected = image.facing(if image.is_transposed { crosswise } else { block })
    if block_from(left, top) != expected { return none }
  }

  block
}

// The cells of a tile that an image stands for. Those on a mirror belong to the unmirrored one.
pub fn Fold.cells_of(self, place: Place, image: Image) -> Bitmap {
  (across, down) = if image.is_transposed {
    (image.is_upended, image.is_mirrored)
  } else {
    (image.is_mirrored, image.is_upended)
  }

  mirrors = @mirrors()
  var cells = [u32.max_value() - u32(across and mirrors.west and place.column == 0); side]
  if down and mirrors.north and place.row == 0 { cells[0] = 0 }
  cells
}

// Flips the bits of a tile in each of its images.
pub fn Fold.flip(self, edit board: Grid, place: Place, flips: Block) {
  for image in @images(place) {
    cells = @cells_of(place, image)
    var own = copy flips
    for edit bitmap in own {
      for y in 0..side { bitmap[y] &= cells[y] }
    }

    if image.is_transposed { grid.transpose(edit own) }
    (left, top) = @corner_of(place, image)
    board.flip_from(left, top, image.facing(own))
  }
}

// The floor and walls from any x and y of the fold. A mirror that's between cells is a wall, since
// each chip that's thrown through it is matched by one that comes back.
pub fn Fold.ground_from(self, layout: Layout, x: Int, y: Int) -> Block {
  (left, top) = @corner(Place { column: 0, row: 0 })
  var ground = layout.ground_from(left + x, top + y)
  mirrors = @mirrors()
  if x == -1 and not mirrors.west {
    for row in 0..side {
      (ground[0][row], ground[1][row]) = (ground[0][row] & ~1, ground[1][row] | 1)
    }
  }

  if y == -1 and not mirrors.north { (ground[0][0], ground[1][0]) = (0, u32.max_value()) }
  ground
}
