// Passes chips through the mirrors of a folded move.

part of field

// Gives a slot to each of a tile's images that another tile is beside. Returns whether the tile is
// beside a mirror.
fn Field.open_images(edit self, place: Place) -> Bool {
  images = Mirror.all.filter_map(mirror => @image_at(place, mirror))
  for image in images {
    @posts[@post_of(image)].slot = u32(@visits.size)
    @visits.push(Visit { place: image, is_image: true })
    @tiles.push([Half {}; 2])
    @outflows.push(no_outflow)
  }

  not images.is_empty() or (@mirrors.diagonal and place.column == place.row)
}

// Where a tile's image in a mirror is, if any tile is beside that.
inline fn Field.image_at(self, place: Place, mirror: Mirror) -> Place? {
  Place { column, row } = place
  match mirror {
    :west if @mirrors.west and column == 0 => Place { column: -1, row }
    :north if @mirrors.north and row == 0 => Place { column, row: -1 }
    :diagonal if @mirrors.diagonal and row == column + 1 => Place { column: row, row: column }
    else => none
  }
}

// Gives a tile's images the lowest plane of its outflow, whose counts are `n` bits wide. Returns
// what's left for `spread`.
inline fn Field.reflect<n>(edit self, at: Int, slot: Size, crossed: u32) -> u32 {
  var left = crossed
  place = @visits[slot].place
  if @image_at(place, :west) is not none {
    comes_back = lanes.words_with(@copy_to_image<n>(slot, at - 1, :west), 1 << 31) != 0
    left = (left & ~through(:west)) | (u32(comes_back) << (Int(Side.west) + echo_shift))
  }

  if @image_at(place, :north) is not none {
    comes_back = not lanes.is_blank(@copy_to_image<n>(slot, at - @stride, :north))
    left = (left & ~through(:north)) | (u32(comes_back) << (Int(Side.north) + echo_shift))
  }

  if @image_at(place, :diagonal) is not none {
    // Each tile on the diagonal gets as much from the image as it does from the tile.
    _ = @copy_to_image<n>(slot, at - @stride + 1, :diagonal)
    @wake(at - @stride, ((left >> Int(Side.north)) & either_width) << Int(Side.east))
    @wake(at + 1, ((left >> Int(Side.east)) & either_width) << Int(Side.north))
  } else if @mirrors.diagonal and place.column == place.row {
    left &= ~(through(:north) | through(:east))
  }

  left
}

// Returns the cells of either color that are set in the image.
inline fn Field.copy_to_image<n>(edit self, slot: Size, image_at: Int, mirror: Mirror) -> Plane {
  var cells = blank
  image = @posts[image_at].slot
  for bit in 0..n {
    (even, odd) = mirrors.image_of(mirror, @outflows[slot][0][bit], @outflows[slot][1][bit])
    (@outflows[image][0][bit], @outflows[image][1][bit]) = (even, odd)
    cells = lanes.either(cells, lanes.either(even, odd))
  }

  cells
}

// Gives a tile's images the outflow of its wide turn. Returns more for `spread` to pass on.
inline fn Field.reflect_wide(edit self, slot: Size, outflow: [Outflow]) -> u32 {
  var crossed: u32 = 0
  for mirror in Mirror.all {
    place = @image_at(@visits[slot].place, mirror) else continue
    edit tall = @visits[@posts[@post_of(place)].slot].widened()
    tall.outflow.clear()
    for plane in outflow { tall.outflow.push(mirrors.image(mirror, plane)) }
    match mirror {
      :west => crossed |= through(:west) << echo_shift
      :north => crossed |= through(:north) << echo_shift
      :diagonal => {}
    }
  }

  crossed
}
