import random { Rng }
import sandpile { Avalanche, Board, Ground, Layout }
import ./helpers { filled, measures, rows_of, totals_of }
import ./model { Model, drops_by_cell, expect_same }
import ./worlds { World }

test "a new wall drains its cell's chips and bounces others, until it's undone" {
  var board = filled(Layout.rectangle(3, 3), 3)
  expect board.set_ground(1, 1, :wall) == Avalanche { drained: 3 }
  expect rows_of(board) == "333/3#3/333" and totals_of(board) == (24, 3, 27)
  expect board.drop(1, 1) fails :on_wall(1, 1)
  expect board.drop(1, 0) == measures(8, 8, 12, (0, 0, 2, 2))
  expect rows_of(board) == "131/2#2/121"

  expect board.undo() and board.undo()
  expect rows_of(board) == "333/333/333" and totals_of(board) == (27, 0, 27)
  expect board.undo_count() == 1
  expect board.drop(1, 1) == measures(10, 9, 12, (0, 0, 2, 2))
}

test "a new drain takes the chips that are thrown at it" {
  var board = Board.new(Layout.rectangle(5, 5))
  board.drop(2, 2, 16)
  expect board.set_ground(1, 1, :drain) == Avalanche { drained: 2 }
  expect board.drop(2, 1, 4) == measures(1, 1, 1, (2, 1, 2, 1))
  expect rows_of(board) == "00200/0o130/11111/02120/00100" and totals_of(board) == (17, 3, 20)
}

test "a wall that's knocked down leaves empty floor" {
  var board = filled(Layout.parse("o.#.o", :wall), 3)
  expect board.set_ground(2, 0, :floor) == Avalanche {} and rows_of(board) == "o303o"
  expect board.drop(2, 0, 8) == measures(12, 3, 6, (1, 0, 3, 0)) and rows_of(board) == "o323o"
}

test "a drain that's plugged sends chips to another" {
  var board = filled(Layout.parse("o..o", :wall), 3)
  expect board.set_ground(3, 0, :wall) == Avalanche {} and rows_of(board) == "o33#"
  expect board.drop(2, 0) == measures(3, 2, 1, (1, 0, 2, 0)) and totals_of(board) == (6, 1, 7)
}

test "the ground that a cell already has is a move, and a place off the board isn't" {
  var board = filled(Layout.rectangle(3, 3), 2)
  expect board.set_ground(0, 0, :floor) == Avalanche {}
  (x, y) = each((3, 0), (0, 3), (-1, 0), (Int.max_value(), Int.min_value()))
  expect board.set_ground(x, y, each(Ground.all)) fails :off_board(x, y)
  expect totals_of(board) == (18, 0, 18) and board.undo_count() == 2
  expect board.undo() and rows_of(board) == "222/222/222"
}

test "only that board changes, and it can then be added to one that was drawn so" {
  layout = Layout.rectangle(3, 3)
  var board = filled(layout, 2)
  (duplicate, sibling) = (copy board, filled(layout, 2))
  board.set_ground(1, 1, :wall)
  expect rows_of(duplicate) == "222/222/222" and rows_of(sibling) == "222/222/222"
  expect board.add(duplicate) fails :different_layout
  drawn = filled(Layout.parse("...\n.#.\n..."), 2)
  expect board.add(drawn) == measures(8, 8, 12, (0, 0, 2, 2)) and rows_of(board) == "232/3#3/232"

  expect board.undo() and board.undo()
  expect board.add(drawn) fails :different_layout
  expect board.add(duplicate).area == 9
}

test "a new wall breaks a tall heap's symmetry" {
  set_time_limit(120s)
  var board = Board.new(Layout.rectangle(129, 129))
  board.drop(64, 64, 20_000)
  expect board.set_ground(70, 60, :wall) == Avalanche { drained: 3 }
  expect board.drop(64, 64, 20_000) == measures(20637410, 15350, 5332, (0, 0, 128, 128))
  expect totals_of(board) == (34665, 5335, 40000)
}

test "a change that would cut floor off from the drains is refused, and changes nothing" {
  (drawing, x, ground, trapped) = each(
    ("o...", 1, Ground.wall, 2),   // A wall shuts a corridor.
    ("..o#", 2, Ground.wall, 0),   // The last drain is plugged,
    ("..o#", 2, Ground.floor, 0),  // or paved over.
    ("o.##", 3, Ground.floor, 3),  // Floor is made among walls.
  )
  var board = filled(Layout.parse(drawing, :wall), 3)
  before = board
  expect board.set_ground(x, 0, ground) fails :would_trap(trapped, 0)
  expect board.has_same_pattern(before) and totals_of(board) == totals_of(before)
  expect board.undo_count() == 1
}

test "the last floor may be walled up" {
  var board = filled(Layout.parse(".o", :wall), 3)
  expect board.set_ground(0, 0, :wall).drained == 3 and board.set_ground(1, 0, :wall).drained == 0
  expect board.drop_everywhere(9) == Avalanche {} and board.is_recurring()
  expect rows_of(board) == "##" and totals_of(board) == (0, 3, 3)
}

test "a board that's all floor again is a plain rectangle" {
  var board = Board.new(Layout.rectangle(3, 2))
  board.set_ground(1, 1, each(Ground.wall, Ground.drain))
  board.set_ground(1, 1, :floor)
  expect board.layout == Layout.rectangle(3, 2)
  board.add(filled(Layout.rectangle(3, 2), 1))
  expect rows_of(board) == "111/111"
}

// This identity is large enough to remember what it sets off. A wall has no chips to lose.
test "an identity whose ground has changed is added like any other board" {
  set_time_limit(120s)
  layout = Layout.new(40, 40, :drain, (x, y) => if (x, y) == (9, 9) { :wall } else { :floor })
  var changed = Board.identity(layout)
  changed.set_ground(9, 9, :drain)
  var board = filled(changed.layout, 3), drawn = Board.new(changed.layout)
  drawn.drop_all(drops_by_cell(changed.layout, (x, y) => changed.chips_at(x, y)))
  var by_hand = copy board
  expect board.add(changed) == by_hand.add(drawn) and board.has_same_pattern(by_hand)
}

test "a change counts toward the undo limit, and stays once it's forgotten" {
  var board = filled(Layout.rectangle(3, 1), 1)
  board.set_undo_limit(1)
  board.set_ground(0, 0, :wall)
  board.set_ground(2, 0, :drain)
  expect board.undo() and not board.undo()
  expect rows_of(board) == "#11" and totals_of(board) == (2, 1, 3)
}

// Changes a cell of the world's patch on both. Returns false if that's refused.
fn change_both(edit board: Board, edit model: Model, world: World, edit rng: Rng) -> Bool {
  x = world.left + rng.below(world.layout.width - world.left)
  y = world.top + rng.below(world.layout.height - world.top)
  ground = Ground.all[rng.below(3)]
  expected = model.set_ground(x, y, ground) catch :no_way_out(a, b) {
    expect board.set_ground(x, y, ground) fails :would_trap(a, b)
    return false
  }

  expect board.set_ground(x, y, ground) == expected
  true
}

// Makes a move of any other kind on both.
fn play_both(edit board: Board, edit model: Model, world: World, edit rng: Rng) {
  var drops = World { ..world, layout: model.layout }.drops(edit rng, 7)
  avalanche = match rng.below(4) {
    0 => board.drop_all(drops)
    1 => {
      board.watch_drop_all(drops)
      board.advance(3)
      board.finish().avalanche
    }
    2 => {
      drops = drops_by_cell(model.layout, (_, _) => 2)
      board.drop_everywhere(2)
    }
    else => {
      drops = drops_by_cell(model.layout, (x, y) => board.chips_at(x, y))
      board.add(board)
    }
  }

  expect avalanche == model.drop_all(drops, rng.below(1000))
}

test "any mix of changes, moves and undos matches a stack of models" (seed: u32) {
  set_time_limit(120s)
  var rng = random.new(seed)
  world = World.new(edit rng)
  var board = Board.new(world.layout), model = Model.new(world.layout), past = List<Model>()
  for _ in 0..12 {
    before = model
    match rng.below(5) {
      0 => {
        expect board.undo() == not past.is_empty()
        if past.pop() is some(earlier) { model = earlier }
      }
      1 | 2 => if change_both(edit board, edit model, world, edit rng) { past.push(before) }
      else => {
        play_both(edit board, edit model, world, edit rng)
        past.push(before)
      }
    }

    expect_same(board, model)
    expect board.undo_count() == past.size
  }

  while past.pop() is some(earlier) {
    expect board.undo()
    expect_same(board, earlier)
  }
}
