// Measures areas of a board, and estimates how far a pile will spread. It decides nothing.

import ./avalanche { Bounds }
import ./field { Place }
import ./grid { side }
import ./load { Drop }
import ./move { Start }
import ./sketch

pub fn whole_area(start: Start) -> Bounds {
  Bounds { left: 0, top: 0, right: start.layout.width - 1, bottom: start.layout.height - 1 }
}

pub fn cells_in(area: Bounds) -> F64 {
  F64(area.right - area.left + 1) * F64(area.bottom - area.top + 1)
}

pub fn shorter_side(area: Bounds) -> Int { min(area.right - area.left, area.bottom - area.top) + 1 }

pub fn bounds_of(drops: [Drop]) -> Bounds {
  var area = Bounds { left: drops[0].x, top: drops[0].y, right: drops[0].x, bottom: drops[0].y }
  for drop in drops {
    (area.left, area.right) = (min(area.left, drop.x), max(area.right, drop.x))
    (area.top, area.bottom) = (min(area.top, drop.y), max(area.bottom, drop.y))
  }

  area
}

// The part of the board that's within some distance of a rectangle around the drops.
pub fn within(start: Start, drops: [Drop], distance: Int) -> Bounds {
  area = bounds_of(drops)
  Bounds {
    left: max(area.left - distance, 0),
    top: max(area.top - distance, 0),
    right: min(area.right + distance, start.layout.width - 1),
    bottom: min(area.bottom + distance, start.layout.height - 1),
  }
}

// A part of the board that has all of these tiles.
pub fn around_tiles(start: Start, places: [Place]) -> Bounds {
  corners = places.map(place => Drop { x: place.column * side, y: place.row * side, chips: 0 })
  within(start, corners, side)
}

// A little more than the radius of a heap's pile, on a board with this many chips for each cell. It
// spreads until there are about 2.3 on each.
pub fn radius_of(chips: Int, density: F64) -> Int {
  (F64(chips) / (2.3 - min(density, 2.0)) / 2.6).sqrt().to_int_clamped(0, sketch.most)
}

// A first estimate of that radius, which says where to measure the density that `radius_of` needs.
// It's for an empty board, where a pile is smallest, so the cells within it are ones that the pile
// is about sure to reach. It's 2% less than `radius_of(chips, 0.0)`, only because it's rounder.
pub fn least_radius_of(chips: Int) -> Int { chips.isqrt() * 2 / 5 }

// The mean chips for each cell, in the blocks that an area touches.
pub fn density_in(start: Start, area: Bounds) -> F64 {
  var chips = 0, blocks = 0
  for row in area.top / side..=area.bottom / side {
    for column in area.left / side..=area.right / side {
      if start.grid.has_block(column, row) { chips += start.grid.chips_in(column, row) }
      blocks += 1
    }
  }

  F64(chips) / F64(blocks * side * side)
}

// How many cells have 3 chips, in the blocks that an area touches.
pub fn threes_in(start: Start, area: Bounds) -> Int {
  var threes = 0
  for row in area.top / side..=area.bottom / side {
    for column in area.left / side..=area.right / side {
      [ones, twos] = start.block(column, row)
      for y in 0..side { threes += (ones[y] & twos[y]).count_ones() }
    }
  }

  threes
}

// Whether the tiles that an area touches have no wall or drain, in them or beside them.
pub fn is_open(start: Start, area: Bounds) -> Bool {
  for row in area.top / side..=area.bottom / side {
    for column in area.left / side..=area.right / side {
      if start.tiling.position(column, row) != 0 { return false }
    }
  }

  true
}
