// Ties the positions in a plan to the x and y of a board's cells.

part of layout

spec fn position(width: Int, x: Int, y: Int) -> Int { (y + 1) * (width + 2) + x + 1 }

spec fn cell_at(width: Size, at: Int) -> Cell {
  Cell { x: at % (width + 2) - 1, y: at / (width + 2) - 1 }
}

// Whether a cell is on the board or in the frame around it.
spec fn is_in_frame(width: Int, height: Int, cell: Cell) -> Bool {
  -1 <= cell.x <= width and -1 <= cell.y <= height
}

spec fn ground_in(plan: Plan, width: Int, height: Int, x: Int, y: Int) -> Ground {
  plan.cells.get(if is_inside(width, height, x, y) { position(width, x, y) } else { 0 }) else :wall
}

// Whether a plan is of this size, and its frame is all drain or all wall.
spec fn is_framed(plan: Plan, width: Int, height: Int) -> Bool {
  plan.stride == width + 2
    and plan.cells.size == (width + 2) * (height + 2)
    and plan.cells.get(0) != :floor
    and every cell: Cell {
      if is_in_frame(width, height, cell) {
        plan.cells.get(position(width, cell.x, cell.y))
          == ground_in(plan, width, height, cell.x, cell.y)
      }
    }
}

proof fn cell_leads_back(width: Size, height: Size, at: Int) {
  spec cell = cell_at(width, at)

  require 0 <= at < (width + 2) * (height + 2)

  claim is_in_frame(width, height, cell) and position(width, cell.x, cell.y) == at
}

// Whether marks and a list of cells stand for the same region.
spec fn are_alike(width: Size, height: Size, marked: [Bool], region: [Cell]) -> Bool {
  marked.size == (width + 2) * (height + 2)
    and every at in 0..marked.size { marked[at] == region.has(cell_at(width, at)) }
}

// What the two forms say of one cell.
proof fn agree_on(
  plan: Plan,
  width: Size,
  height: Size,
  marked: [Bool],
  region: [Cell],
  x: Int,
  y: Int,
) {
  spec at = position(width, x, y)

  require is_framed(plan, width, height), are_alike(width, height, marked, region)
  require is_in_frame(width, height, Cell { x, y })

  claim 0 <= at < marked.size and marked[at] == region.has(Cell { x, y })
  claim plan.cells.get(at) == ground_in(plan, width, height, x, y)
}

// A trap on the board would be one in its plan.
proof fn trap_is_in_plan(plan: Plan, width: Size, height: Size, region: [Cell]) {
  require is_framed(plan, width, height), plan.has_no_trap()
  require is_trap(region, (x, y) => ground_in(plan, width, height, x, y))
  claim region.size == 0

  marked = range_list(0, plan.cells.size).map(at => region.has(cell_at(width, at)))
  prove every at in 0..marked.size {
    if marked[at] { plan.is_shut_in(marked, at) }
  } by {
    cell_leads_back(width, height, at)
    Cell { x, y } = cell_at(width, at)
    prove ground_in(plan, width, height, x, y) == :floor
    agree_on(plan, width, height, marked, region, x - 1, y)
    agree_on(plan, width, height, marked, region, x + 1, y)
    agree_on(plan, width, height, marked, region, x, y - 1)
    agree_on(plan, width, height, marked, region, x, y + 1)
  }

  if region.size > 0 {
    agree_on(plan, width, height, marked, region, region[0].x, region[0].y)
  }
}

// The cells that are marked, among the first `count`.
spec fn region_of(width: Size, marked: [Bool], count: Int) -> [Cell] {
  claim result.size <= max(count, 0)
  claim every cell in result {
    any at in 0..count { marked.get(at) == true and cell == cell_at(width, at) }
  }

  claim every at in 0..count {
    if marked.get(at) == true { result.has(cell_at(width, at)) }
  }

  if count <= 0 { return [] }
  earlier = region_of(width, marked, count - 1)
  if marked.get(count - 1) == true { earlier + [cell_at(width, count - 1)] } else { earlier }
}

// A trap in a plan is one on the board.
proof fn trap_is_on_board(plan: Plan, width: Size, height: Size, marked: [Bool], first: Int) {
  require is_framed(plan, width, height), plan.is_trap(marked), marked.get(first) == true
  claim is_cut_off(cell_at(width, first), (x, y) => ground_in(plan, width, height, x, y))

  region = region_of(width, marked, marked.size)
  prove every at in 0..marked.size {
    cell = cell_at(width, at)
    is_in_frame(width, height, cell) and position(width, cell.x, cell.y) == at
  }

  prove every cell in region {
    is_shut_in(region, cell, (x, y) => ground_in(plan, width, height, x, y))
  } by {
    agree_on(plan, width, height, marked, region, cell.x, cell.y)
    prove plan.is_shut_in(marked, position(width, cell.x, cell.y))
    agree_on(plan, width, height, marked, region, cell.x - 1, cell.y)
    agree_on(plan, width, height, marked, region, cell.x + 1, cell.y)
    agree_on(plan, width, height, marked, region, cell.x, cell.y - 1)
    agree_on(plan, width, height, marked, region, cell.x, cell.y + 1)
  }
}

// Whether a cell is cut off depends only on the ground.
proof fn is_cut_off_in_both(
  cell: Cell,
  one: fn(Int, Int) -> Ground,
  other: fn(Int, Int) -> Ground,
) {
  require every at: Cell { one(at.x, at.y) == other(at.x, at.y) }

  claim if is_cut_off(cell, one) { is_cut_off(cell, other) }
}

// A trap in a rectangle would have to go on to the left for ever.
proof fn rectangle_leaks(layout: Layout, region: [Cell], cell: Cell) {
  require layout.plan is none, is_trap(region, (x, y) => layout.ground(x, y))
  decreases max(cell.x + 1, 0)
  claim not region.has(cell)

  if cell.x >= 0 {
    rectangle_leaks(layout, region, Cell { ..cell, x: cell.x - 1 })
  }
}

spec fn Layout.has_row(self, floor: u32, walls: u32, left: Int, y: Int) -> Bool {
  every x in 0..side {
    has_bit32(floor, x) == (@ground(left + x, y) == :floor)
      and has_bit32(walls, x) == (@ground(left + x, y) == :wall)
  }
}

proof fn shift_moves_bits(word: u32, distance: Int) {
  require 0 <= distance < side
  claim every x in 0..side {
    has_bit32(word <<% distance, x) == has_bit32(word, x - distance)
  }
}
