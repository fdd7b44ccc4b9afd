import ./move { Drop }

test "a move saves only the blocks that it changed" {
  var pile = Pile.new(Layout.rectangle(512, 256))
  expect pile.settle(:drops([Drop { x: 64, y: 40, chips: 1 }])).1 == :one_chip(64, 40)
  expect pile.settle(:drops([Drop { x: 64, y: 40, chips: 3 }])).1
    is :flips(Patch { changes: [_, _], .. })

  // The chips from the drains topple every cell of a full board, and leave it as it was.
  pile = Pile.new(Layout.rectangle(128, 128))
  _ = pile.settle(:everywhere(3))
  expect pile.settle(:from_drains).1 is :flips(Patch { changes: [], .. })
}
