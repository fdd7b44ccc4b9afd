// Lists the tiles of a grid that hold chips, so that adding it to a board needn't look at the rest.

import ./field { Place }
import ./grid { Grid }

pub type Occupied {
  pub readonly places: List<Place> = [],  // They're in no particular order.
  columns: Size,

  // For each tile, 1 more than its position among the places, or 0 if it isn't there.
  positions: List<u32>,
}

// The list for an empty grid.
pub fn Occupied.new(columns: Size, rows: Size) -> Occupied {
  Occupied { columns, positions: List.filled(columns * rows, u32(0)) }
}

inline fn Occupied.index(self, place: Place) -> Int { place.row * @columns + place.column }

// Lists a tile or takes it off the list, after its chips may have changed.
pub inline fn Occupied.update(edit self, chips: Grid, place: Place) {
  if chips.has_chips_in(place.column, place.row) { @add(place) } else { @remove(place) }
}

// Lists a tile that's known to hold chips.
pub inline fn Occupied.add(edit self, place: Place) {
  if @positions[@index(place)] != 0 { return }
  @places.push(place)
  @positions[@index(place)] = u32(@places.size)
}

inline fn Occupied.remove(edit self, place: Place) {
  position = @positions[@index(place)]
  if position == 0 { return }
  last = @places[@places.size - 1]
  @positions[@index(last)] = position
  @positions[@index(place)] = 0
  _ = @places.swap_remove(position - 1)
}
