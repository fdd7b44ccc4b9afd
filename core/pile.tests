import ./layout { Layout }

fn heap_at(pile: Pile, x: Size, y: Size, chips: Size) -> Load {
  place = pile.tiling.place_of(x, y)
  var load = Load.new()
  planes.add_to_cell(edit load.counts(place.tile, place.color), place.row, place.lane, chips)
  load
}

test "a move leaves no tile awake or wide, and saves only the words that it changed" {
  var pile = Pile.new(Frozen.of(Tiling.new(Layout.rectangle(512, 256))))
  (_, patch) = pile.settle(heap_at(pile, 256, 128, 4))
  expect patch.rows.size == 4

  _ = pile.settle(heap_at(pile, 256, 128, 1000))
  expect pile.alarms.awake.is_empty() and pile.alarms.widths.all(width => width == 0)
  expect pile.thrown.all(tiles => tiles.all(lanes => lanes.is_empty()))
  expect pile.visit_of.all(visit => visit is none)
}

test "a tall heap widens its own tile, and wakes another only as wide as what crosses over" {
  var pile = Pile.new(Frozen.of(Tiling.new(Layout.rectangle(384, 192))))
  var toppled = blank, avalanche = Avalanche {}
  planes.add_to_cell(edit pile.thrown[0][4], 30, 30, 1 << 20)
  planes.add_to_cell(edit pile.thrown[0][4], 0, 30, 1)
  pile.throw(4, 0, edit toppled, edit avalanche)
  expect pile.alarms.widths == [0, 1, 0, 0, 21, 0, 0, 0, 0]
}
