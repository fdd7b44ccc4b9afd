import ./layout { Layout }
import ./scenes { Scene }

test "a heap spreads across the corner of four tiles, a cell in each round" {
  scene = Scene.empty(Layout.rectangle(64, 64))
  start = scene.start()
  var progress = Progress.new(start, scene.field())
  (x, y, quarter) = (each(31, 32), each(31, 32), each(4, 1 << 40))
  progress.drop_all(start, [Drop { x, y, chips: 4 * quarter + 1 }])
  expect progress.chips_at(start, x, y) == 4 * quarter + 1 and progress.field.visits.size == 2

  expect progress.advance(start, 1).topplings == quarter
  expect progress.chips_at(start, x, y) == 1 and progress.chips_at(start, 63 - x, y) == quarter
  expect progress.field.visits.size == 4

  expect progress.advance(start, 1).area == 4
  expect progress.chips_at(start, x, y) == quarter + 1
  expect progress.chips_at(start, 63 - x, 63 - y) == quarter / 2
  expect progress.topplings_at(x, y) == quarter and progress.topplings_at(x, 63 - y) == quarter / 4
  expect progress.chips == 4 * quarter + 1 and progress.rounds == 2
}

test "a round leaves out the tiles that have settled" {
  scene = Scene.empty(Layout.rectangle(64, 32))
  start = scene.start()
  var progress = Progress.new(start, scene.field())
  progress.drop_all(start, [Drop { x: 9, y: 9, chips: 4 }, Drop { x: 48, y: 16, chips: 64 }])
  expect progress.due == [1, 2]
  _ = progress.advance(start, 1)
  expect progress.due == [2]
  _ = progress.advance(start, 1000)
  expect progress.is_settled() and progress.rounds < 1000
}
