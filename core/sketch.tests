import ./layout { Layout }

fn sketch_of(layout: Layout) -> Sketch {
  Sketch.new(2, 2, Mirrors {}, (x, y) => layout.ground_from(x, y))
}

test "halving keeps a drain, and loses a thin wall" {
  half = sketch_of(Layout.new(64, 64, :wall, (x, y) => {
    if (x, y) == (11, 11) {
      :drain
    } else if y > 0 and (x == 20 or x / 2 == 20) {
      :wall
    } else {
      :floor
    }
  })).halved()

  expect [(5, 5), (10, 9), (20, 9), (-1, 9)].map(((x, y)) => half.ground[half.index(x, y)])
    == [:drain, :floor, :wall, :wall]
}

test "halving shares a heap out so that its middle stays put" {
  var sketch = sketch_of(Layout.rectangle(64, 64))
  sketch.add(20, 21, 6400)
  half = sketch.halved()
  expect [(9, 10), (10, 10), (9, 11), (10, 11)].map(((x, y)) => Int(half.chips[half.index(x, y)]))
    == [300, 900, 100, 300]
}

test "a sketch of part of a board is fenced in by drains" {
  sketch = sketch_of(Layout.rectangle(100, 64))
  expect [62, 63, 64].map(x => sketch.ground[sketch.index(x, 9)]) == [:floor, :drain, :drain]
}

test "smoothing leaves no cell with less than no chips" (noise: [u8; 12]) {
  var sketch = sketch_of(Layout.rectangle(64, 64))
  sketch.guess_nothing()
  for at, count in noise {
    sketch.topplings[sketch.index(26 + at, 30 + at % 4)] = Count(count)
  }

  expect sketch.smooth()
  for tile in 0..4 {
    expect sketch.heights(tile % 2, tile / 2).all(chips => chips >= 0)
  }
}

test "smoothing inland leaves no cell with less than no chips" (level: u16, noise: [u8; 12]) {
  (drain_x, has_mirror) = (each(20, 99), each(false, true))
  layout =
    Layout.new(65, 64, :drain, (x, y) => if (x, y) == (drain_x, 9) { :drain } else { :floor })
  var sketch =
    Sketch.new(2, 2, Mirrors { west: has_mirror }, (x, y) => layout.ground_from(x + 1, y))
  sketch.guess_nothing()
  for y in 0..64 {
    for x in 0..64 {
      at = sketch.index(x, y)
      if sketch.ground[at] == :floor {
        (sketch.topplings[at], sketch.chips[at]) = (Count(level), 2)
      }
    }
  }

  for at, count in noise {
    sketch.topplings[sketch.index(26 + at, 30 + at % 4)] += Count(count / 32)
  }

  expect sketch.smooth_inland()
  for tile in 0..4 {
    expect sketch.heights(tile % 2, tile / 2).all(chips => chips >= 0)
  }
}

test "a drain beyond a mirror is no way out" {
  (drain_x, west) = (each(0, 1), each(false, true))
  layout = Layout.new(65, 64, :wall, (x, y) => if (x, y) == (drain_x, 9) { :drain } else { :floor })
  sketch = Sketch.new(2, 2, Mirrors { west }, (x, y) => layout.ground_from(x + 1, y))
  expect sketch.has_trap() == (west and drain_x == 0)
}
