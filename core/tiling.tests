test "a cell's place leads back to the cell" {
  tiling = Tiling.new(Layout.rectangle(257, 129))
  (x, y) = (each(0, 1, 127, 128, 256), each(0, 1, 63, 64, 128))
  place = tiling.place_of(x, y)
  tile = tiling.tiles[place.tile]
  expect (tile.x + column_of(place.color, place.row, place.lane), tile.y + place.row) == (x, y)
}

test "a rectangle's tiles share their terrain" {
  tiling = Tiling.new(Layout.rectangle(5 * tile_width, 5 * tile_height))

  // One for the inside, the top and the bottom, and two for each side and each corner.
  expect tiling.tiles.size == 25 and tiling.terrains.size == 15
  expect tiling.terrain(12, 0) == open_floor
  expect tiling.tiles[4].east == 25 and tiling.tiles[4].south == 9
}

test "the terrain says what's beside each floor cell" {
  tiling = Tiling.new(Layout.parse("..#\no.."))

  // The cells of color 0 are (0, 0), (2, 0) and (1, 1), and those of color 1 are the others.
  expect tiling.terrain(0, 0).floor[..3] == [0b1, 0b1, 0]
  expect tiling.terrain(0, 0).walls is none
  expect tiling.terrain(0, 0).spills.map(plane => (plane[0], plane[1])) == [(1, 1), (1, 1), (1, 0)]

  walls = try tiling.terrain(0, 1).walls
  expect walls.side[..2] == [0b1, 0] and walls.above[..2] == [0, 0b10]
  expect walls.below == blank and walls.partner == blank
}
