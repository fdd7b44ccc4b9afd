// Why the floor that's counted in the tiles' masks adds up to the layout's.

part of terrain

// The first words of a terrain have the floor of twice as many rows.
proof fn terrain_counts_floor(layout: Layout, left: Int, top: Int, terrain: Terrain, end: Int) {
  require is_terrain(terrain, left, top, (x, y) => layout.ground(x, y)), 0 <= end <= lanes.words
  decreases end
  claim lanes.count_before(terrain[0].floor, end) + lanes.count_before(terrain[1].floor, end)
    == layout.floor_in(left, top, left + side, top + 2 * end)

  if end > 0 {
    terrain_counts_floor(layout, left, top, terrain, end - 1)
    word_counts_floor(layout, left, top, terrain, end - 1, side)
    one_more_row(layout, left, top, left + side, top + 2 * end - 2)
  }
}

proof fn word_counts_floor(
  layout: Layout,
  left: Int,
  top: Int,
  terrain: Terrain,
  k: Int,
  end: Int,
) {
  require is_terrain(terrain, left, top, (x, y) => layout.ground(x, y))
  require 0 <= k < lanes.words, 0 <= end <= side
  decreases end
  claim lanes.ones_below(terrain[0].floor[k], end) + lanes.ones_below(terrain[1].floor[k], end)
    == layout.floor_in_row(left, left + end, top + 2 * k)
      + layout.floor_in_row(left, left + end, top + 2 * k + 1)

  if end > 0 {
    word_counts_floor(layout, left, top, terrain, k, end - 1)
    floor_is_marked(layout, left, top, terrain, Spot { x: end - 1, y: 2 * k })
    floor_is_marked(layout, left, top, terrain, Spot { x: end - 1, y: 2 * k + 1 })
  }
}

pub proof fn floor_is_marked(layout: Layout, left: Int, top: Int, terrain: Terrain, spot: Spot) {
  require is_terrain(terrain, left, top, (x, y) => layout.ground(x, y))
  claim spot.is_in(terrain[spot.color()].floor)
    == (layout.ground(left + spot.x, top + spot.y) == :floor)
}

proof fn one_more_row(layout: Layout, left: Int, top: Int, right: Int, y: Int) {
  require top <= y
  claim layout.floor_in(left, top, right, y + 1)
    == layout.floor_in(left, top, right, y) + layout.floor_in_row(left, right, y)
}

proof fn floor_side_by_side(layout: Layout, middle: Int, right: Int, top: Int, bottom: Int) {
  require 0 <= middle <= right, top <= bottom
  decreases bottom - top
  claim layout.floor_in(0, top, right, bottom)
    == layout.floor_in(0, top, middle, bottom) + layout.floor_in(middle, top, right, bottom)

  if top < bottom { floor_side_by_side(layout, middle, right, top, bottom - 1) }
}

proof fn no_floor_off_the_board(layout: Layout, right: Int, bottom: Int) {
  require right >= layout.width, bottom >= 0
  decreases bottom
  claim layout.floor_in(0, 0, right, bottom)
    == layout.floor_in(0, 0, layout.width, min(bottom, layout.height))

  if bottom > 0 {
    y = bottom - 1
    no_floor_off_the_board(layout, right, y)
    one_more_row(layout, 0, 0, right, y)
    prove layout.floor_in_row(layout.width, right, y) == 0
  }
}
