import random
import ./plan { Ground }

test "a rectangle's tiles share their terrain" {
  tiling = Tiling.new(Layout.rectangle(5 * side, 5 * side - 1))

  // One for the inside, and one for each side and each corner.
  expect tiling.terrains.size == 9 and tiling.floor_cells == 160 * 159
  expect tiling.terrains[tiling.position(2, 2)] == open_floor
  expect is_smooth(tiling.terrains[tiling.position(0, 0)])
  expect not is_smooth(tiling.terrains[tiling.position(0, 4)])
}

test "the terrain says what's beside each floor cell" (seed: u32, edge: layout.Edge) {
  // Every other row has no wall, and has drains, so no cell is trapped.
  var rng = random.new(seed)
  cells = List.filled_by(70 * 40, at => {
    if at % 7 == 0 or at % 7 == 3 and at / 70 % 2 == 0 { return Ground.drain }
    if at / 70 % 2 == 0 { Ground.all[rng.below(3)] } else { Ground.floor }
  })

  board = Layout.new(70, 40, edge, (x, y) => if y == 0 { :drain } else { cells[y * 70 + x] })
  tiling = Tiling.new(board)
  for _ in 0..100 {
    (x, y) = (rng.below(96), rng.below(64))
    masks = tiling.terrains[tiling.position(x / side, y / side)][(x + y) % 2]
    is_floor = board.ground_at(x, y) == :floor
    expect lanes.count_at([masks.floor], x, y) == Int(is_floor)

    inward = if y % 2 == 0 { 1 } else { -1 }
    beside = [(-1, 0), (1, 0), (0, inward), (0, -inward)].map(((dx, dy)) => {
      if is_floor { board.ground_at(x + dx, y + dy) } else { Ground.floor }
    })

    expect lanes.count_at(masks.drains, x, y) == beside.count(ground => ground == :drain)
    for at, walls in [masks.left_wall, masks.right_wall, masks.partner_wall, masks.outer_wall] {
      expect lanes.count_at([walls], x, y) == Int(beside[at] == :wall)
    }
  }
}
