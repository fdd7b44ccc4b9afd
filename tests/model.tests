// The plain version, written from the spec's words. It has a number for each cell, and topples one
// cell at a time, in an order that a seed picks.

import random
import sandpile { Avalanche, Board, Bounds, Drop, Edge, Ground, Layout }

pub data Model { layout: Layout, cells: List<Int>, added: Int = 0, drained: Int = 0 }

pub fn Model.new(take layout: Layout) -> Model {
  cells = List.filled(layout.width * layout.height, 0)
  Model { layout, cells }
}

pub fn Model.drop_all(edit self, drops: [Drop], seed: Int) -> Avalanche {
  var avalanche = Avalanche {}, unstable = List<(Int, Int)>(), toppled = Set<(Int, Int)>()
  for drop in drops {
    @added += drop.chips
    @land(drop.x, drop.y, drop.chips, edit unstable, edit avalanche)
  }

  var order = random.new(seed)
  while not unstable.is_empty() {
    (x, y) = unstable.swap_remove(order.below(unstable.size))
    times = @cells[y * @layout.width + x] / 4
    @cells[y * @layout.width + x] -= 4 * times
    avalanche.topplings += times
    toppled.add((x, y))
    for (to_x, to_y) in [(x - 1, y), (x + 1, y), (x, y - 1), (x, y + 1)] {
      if @layout.ground_at(to_x, to_y) == :wall {
        @land(x, y, times, edit unstable, edit avalanche)
      } else {
        @land(to_x, to_y, times, edit unstable, edit avalanche)
      }
    }
  }

  avalanche.area = toppled.size
  avalanche.bounds = bounds_of(toppled.keys())
  @drained += avalanche.drained
  avalanche
}

// It fails, and changes nothing, if no board could be drawn with that ground.
pub fn Model.set_ground(edit self, x: Int, y: Int, ground: Ground) -> Avalanche {
  width = @layout.width
  var cells = List.filled_by(@cells.size, at => @layout.ground_at(at % width, at / width))
  cells[y * width + x] = ground
  edge = if @layout.ground_at(-1, 0) == :drain { Edge.drain } else { :wall }
  @layout = Layout.new(width, @layout.height, edge, (a, b) => cells[b * width + a])

  drained = if ground == :floor { 0 } else { replace(edit @cells[y * width + x], 0) }
  @drained += drained
  Avalanche { drained }
}

pub fn bounds_of(cells: [(Int, Int)]) -> Bounds? {
  (xs, ys) = (cells.map(cell => cell.0), cells.map(cell => cell.1))
  Bounds { left: try xs.min(), top: try ys.min(), right: try xs.max(), bottom: try ys.max() }
}

fn Model.land(
  edit self,
  x: Int,
  y: Int,
  chips: Int,
  edit unstable: List<(Int, Int)>,
  edit avalanche: Avalanche,
) {
  if @layout.ground_at(x, y) == :drain {
    avalanche.drained += chips
    return
  }

  edit cell = @cells[y * @layout.width + x]
  if cell < 4 <= cell + chips { unstable.push((x, y)) }
  cell += chips
}

// A drop for each floor cell.
pub fn drops_by_cell(layout: Layout, chips_at: fn(Int, Int) -> Int) -> List<Drop> {
  var drops = List<Drop>()
  for y in 0..layout.height {
    for x in 0..layout.width {
      if layout.ground_at(x, y) == :floor { drops.push(Drop { x, y, chips: chips_at(x, y) }) }
    }
  }

  drops
}

pub fn cells_of(board: Board) -> List<Int> {
  width = board.layout.width
  List.filled_by(width * board.layout.height, at => board.chips_at(at % width, at / width))
}

pub fn expect_same(board: Board, model: Model) {
  cells = cells_of(board)
  expect board.layout == model.layout and cells == model.cells
  expect board.added == model.added and board.drained == model.drained
  expect cells.sum() == board.chips() and board.chips() + board.drained == board.added
}
