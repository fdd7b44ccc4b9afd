// Why a tile's images cover the cells that it stands for, with no gap and no overlap.

part of fold

// An image's position in `all_images`.
spec fn Image.number(self) -> Int {
  Int(@is_mirrored) + 2 * Int(@is_upended) + 4 * Int(@is_transposed)
}

spec fn Fold.has_image(self, place: Place, image: Image) -> Bool {
  @has_tile(place) and (not image.is_transposed or (@has_diagonal and place.column != place.row))
}

// The image that one of the board's bits is in.
spec fn Fold.image_of(self, bit: Bit) -> Image {
  Image {
    is_mirrored: 2 * bit.x < @span_x,
    is_upended: 2 * bit.y < @span_y,
    is_transposed: @has_diagonal
      and from_mirror(bit.x, @span_x) / side > from_mirror(bit.y, @span_y) / side,
  }
}

// An image's first column or row on the board, if it's this many tiles from the mirror.
spec fn start_of(tiles: Int, span: Int, is_reflected: Bool) -> Int {
  start = (span + 1) / 2 + tiles * side
  if is_reflected { span - (start + side - 1) } else { start }
}

spec fn Fold.left_of(self, place: Place, image: Image) -> Int {
  start_of(if image.is_transposed { place.row } else { place.column }, @span_x, image.is_mirrored)
}

spec fn Fold.top_of(self, place: Place, image: Image) -> Int {
  start_of(if image.is_transposed { place.column } else { place.row }, @span_y, image.is_upended)
}

// One of the board's bits, counted from an image's top left.
spec fn Fold.inside(self, place: Place, image: Image, bit: Bit) -> Bit {
  Bit { ..bit, x: bit.x - @left_of(place, image), y: bit.y - @top_of(place, image) }
}

// Where a bit of an image was before `facing`.
spec fn Image.turned(self, bit: Bit) -> Bit {
  Bit {
    ..bit,
    x: if @is_mirrored { side - 1 - bit.x } else { bit.x },
    y: if @is_upended { side - 1 - bit.y } else { bit.y },
  }
}

// Where a bit of an image is in its tile.
spec fn Image.undone(self, bit: Bit) -> Bit {
  turned = @turned(bit)
  if @is_transposed { Bit { ..bit, x: turned.y, y: turned.x } } else { turned }
}

// Whether an image stands for a cell of its tile.
spec fn Fold.owns(self, place: Place, image: Image, x: Int, y: Int) -> Bool {
  across = if image.is_transposed { image.is_upended } else { image.is_mirrored }
  down = if image.is_transposed { image.is_mirrored } else { image.is_upended }
  not (across and @span_x % 2 == 0 and place.column == 0 and x == 0)
    and not (down and @span_y % 2 == 0 and place.row == 0 and y == 0)
}

proof fn one_image_owns_each_bit(fold: Fold, place: Place, image: Image, bit: Bit) {
  spec cell = image.undone(fold.inside(place, image, bit))
  spec source = fold.source(place, bit)
  spec is_owned = cell.is_in_tile() and fold.owns(place, image, cell.x, cell.y)

  require fold.has_image(place, image)

  claim if is_owned or (fold.image_of(bit) == image and source.is_in_tile()) {
    is_owned and fold.image_of(bit) == image and cell == source
  }
}
