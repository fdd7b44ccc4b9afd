import random
import sandpile { Board, Edge, Ground, Layout }

test "a drawing gives each cell its ground" {
  layout = Layout.parse(".o.\n#..\n", :wall)
  expect layout.width == 3 and layout.height == 2
  expect layout.ground_at(0, 0) == :floor and layout.ground_at(1, 0) == :drain
  expect layout.ground_at(0, 1) == :wall and layout.ground_at(3, 0) == :wall
  expect Layout.parse(".#").ground_at(Int.min_value(), Int.max_value()) == :drain
}

expect Layout.parse("...\n...") == Layout.rectangle(3, 2)
expect Layout.parse("") fails :bad_size
expect Layout.parse("..\n.") fails :ragged_row(1)
expect Layout.parse("..\n.é") fails :unknown_mark(1, 1)

test "a size that can't be is refused" {
  size = each(Int.min_value(), -1, 0, 1 << 47, Int.max_value())
  expect Layout.rectangle(size, 5) fails :bad_size
  expect Layout.new(5, size, :drain, (_, _) => :floor) fails :bad_size
}

test "a region that can't reach a drain is refused" {
  expect Layout.parse("..\n..", :wall) fails :no_way_out(0, 0)
  expect Layout.parse("o.#.", :wall) fails :no_way_out(3, 0)

  // Chips don't move diagonally, or from the end of one row to the start of the next.
  expect Layout.parse(".#.\n#.#\n.#.") fails :no_way_out(1, 1)
  expect Layout.parse("##o\n.##", :wall) fails :no_way_out(0, 1)
}

// Reads a 3 by 2 board from the digits of a number in base 3.
fn coded_ground(code: Int, edge: Edge, x: Int, y: Int) -> Ground {
  if 0 <= x < 3 and 0 <= y < 2 { return Ground.all[code / 3.pow(y * 3 + x) % 3] }
  if edge == :drain { :drain } else { :wall }
}

// A path that doesn't cross itself has at most six steps on a board of six cells.
fn is_stuck(code: Int, edge: Edge, start: (Int, Int)) -> Bool {
  var reached = Set.of([start])
  for _ in 0..6 {
    for (x, y) in reached.keys() {
      if coded_ground(code, edge, x, y) == :floor {
        reached.extend([(x + 1, y), (x - 1, y), (x, y + 1), (x, y - 1)])
      }
    }
  }

  coded_ground(code, edge, start.0, start.1) == :floor
    and not reached.any(((x, y)) => coded_ground(code, edge, x, y) == :drain)
}

fn coded_layout(code: Int, edge: Edge) -> Layout {
  Layout.new(3, 2, edge, (x, y) => coded_ground(code, edge, x, y))
}

test "every 3 by 2 board is refused exactly if some cell has no path to a drain" {
  edge = each(Edge.all)
  cells = [(0, 0), (1, 0), (2, 0), (0, 1), (1, 1), (2, 1)]
  for code in 0..729 {
    if cells.first_where(cell => is_stuck(code, edge, cell)) is some((x, y)) {
      expect coded_layout(code, edge) fails :no_way_out(x, y)
    } else {
      expect coded_layout(code, edge).width == 3
    }
  }
}

// Open ground has few corners, and a field of posts has too many for an outline to list.
test "layouts are equal exactly if their ground is, however they came by it" (seed: u32) {
  var rng = random.new(seed), boards = List<Board>()
  (post, gap) = ([Ground.wall, :drain][rng.below(2)], [2, 9, 99][rng.below(3)])
  for _ in 0..6 {
    if boards.is_empty() or rng.below(3) == 0 {
      (first_drain, edge) = (rng.below(3), [Edge.drain, :drain, :wall][rng.below(3)])
      boards.push(Board.new(Layout.new(40, 40, edge, (x, y) => {
        if (x, y) == (39, 39) or (x, y) == (2 * first_drain, 0) { return :drain }
        if x % gap == 1 and y % gap == 1 { post } else { :floor }
      })))
    } else {
      var board = copy boards[rng.below(boards.size)]
      for _ in 0..=rng.below(2) {
        board.set_ground(2 * rng.below(3), 0, [Ground.floor, :drain][rng.below(2)])
      }

      boards.push(board)
    }
  }

  grounds = boards.map(board => (board.drawing(), board.layout.ground_at(-1, 0)))
  for a, one in boards {
    for b, other in boards {
      expect (one.layout == other.layout) == (grounds[a] == grounds[b])
    }
  }
}
