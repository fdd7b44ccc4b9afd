// Why each cell that topples in a calm turn has the chips for it: the wave only grows.

part of calm

const no_inflow = Inflow {
  north: turns.no_outflow,
  south: turns.no_outflow,
  west: turns.no_outflow,
  east: turns.no_outflow,
}

spec fn is_on(tile: Tile, terrain: Terrain) -> Bool {
  is_on_floor(tile[0].thrown, 0, terrain) and is_on_floor(tile[1].thrown, 1, terrain)
}

spec fn covers(more: Plane, fewer: Plane) -> Bool {
  every spot: Spot { spot.is_in(more) or not spot.is_in(fewer) }
}

spec fn Edges.are_from(self, inflow: Inflow, color: Color) -> Bool {
  @ends[0] == inflow.north[1 - color][0][words - 1]
    and @ends[words - 1] == inflow.south[1 - color][0][0]
    and @west == inflow.west[1 - color][0]
    and @east == inflow.east[1 - color][0]
}

spec fn Edges.beside(self, here: Plane) -> Nearby {
  Nearby {
    here,
    north: [@ends[0]; words],
    south: [@ends[words - 1]; words],
    west: @west,
    east: @east,
  }
}

// Whether these cells of one color each reach four chips, once those of the other have toppled.
spec fn are_due(
  cells: Plane,
  color: Color,
  other: Plane,
  half: Half,
  inflow: Inflow,
  terrain: Terrain,
) -> Bool {
  every spot: Spot {
    if spot.color() == color and spot.is_in(cells) {
      spot.is_in(terrain[color].floor)
        and chips_on(half, spot) + inflow.beside(other, 1 - color, 0).total(spot) >= 4
    }
  }
}

proof fn stay_due(
  cells: Plane,
  color: Color,
  fewer: Plane,
  more: Plane,
  half: Half,
  inflow: Inflow,
  terrain: Terrain,
) {
  require are_due(cells, color, fewer, half, inflow, terrain)
  require every spot: Spot {
    if spot.color() != color and spot.is_in(fewer) { spot.is_in(more) }
  }

  claim are_due(cells, color, more, half, inflow, terrain)

  prove every spot: Spot {
    if spot.color() == color {
      inflow.beside(fewer, 1 - color, 0).total(spot)
        <= inflow.beside(more, 1 - color, 0).total(spot)
    }
  } by {
    turns.neighbors_are_within(fewer, more, spot)
  }
}

// What `around_with` lines up is what the inflow and the other color throw.
proof fn arrives(
  chips: Around,
  color: Color,
  other: Plane,
  edges: Edges,
  inflow: Inflow,
  terrain: Terrain,
) {
  require edges.are_from(inflow, color),
    inflow.is_valid_in(terrain, 0),
    is_on_floor(other, 1 - color, terrain)
  require every spot: Spot {
    spot.color() != color or chips.lines_up(spot, edges.beside(other))
  }

  claim every spot: Spot {
    if spot.color() == color {
      chips.avoids_walls(spot, terrain[color])
        and chips.total(spot) == inflow.beside(other, 1 - color, 0).total(spot)
    }
  } by {
    turns.nothing_comes_from_walls(terrain, inflow, 0, other, spot, chips)
  }
}

// The word that has the outer neighbors of one of a word's two rows.
spec fn outer_row(here: Plane, edges: Edges, k: Int, is_upper: Bool) -> u32 {
  require 0 <= k < words

  beyond = if is_upper { k - 1 } else { k + 1 }
  if 0 <= beyond < words { here[beyond] } else { edges.ends[k] }
}

spec fn outer_word(color: Color, here: Plane, edges: Edges, k: Int) -> u32 {
  require 0 <= k < words

  lanes.choose(
    lanes.upper_cells(color),
    outer_row(here, edges, k, true),
    outer_row(here, edges, k, false),
  )
}

proof fn outer_word_has_each_row(color: Color, here: Plane, edges: Edges, spot: Spot) {
  require spot.color() == color
  claim has_bit32(outer_word(color, here, edges, spot.y / 2), spot.x)
    == has_bit32(outer_row(here, edges, spot.y / 2, spot.y % 2 == 0), spot.x)
}
