// The shape of a board: its size, its walls and its drains. Only a layout that can be played can be
// built.

import ./grid { Block, empty, side }
import ./plan { Ground, Plan }

// What lies beyond a board's outermost cells.
pub type Edge = drain | wall

pub type LayoutProblem =
  | bad_size  // A side is less than 1, or there are more cells than memory could be addressed for.
  | ragged_row(Int)  // This row of a drawing isn't as long as the first.
  | unknown_mark(Int, Int)  // A drawing has something other than . o or # at this x and y.
  | no_way_out(Int, Int)  // Chips at this x and y could never reach a drain.

LayoutProblem is Shown {
  fn text(self) -> Text {
    match self {
      :bad_size => "a board must be at least 1 by 1, and have no more than 2^48 cells"
      :ragged_row(y) => "row {y} isn't as long as row 0"
      :unknown_mark(x, y) => "the mark at ({x}, {y}) isn't one of . o #"
      :no_way_out(x, y) => "chips at ({x}, {y}) could never reach a drain"
    }
  }
}

// The most items that a list can have.
const max_cells = 1 << 48

// A plain rectangle has no plan, so that a huge one takes no memory for each cell.
pub type Layout { pub readonly width: Size, pub readonly height: Size, plan: Frozen<Plan>? }
  claim if @plan is some(plan) { plan.has_no_trap() }

Layout is Equal

// A board that's all floor, where chips fall off the edge.
pub fn Layout.rectangle(width: Int, height: Int) -> Layout fails LayoutProblem {
  check_size(width, height)
  Layout { width, height, plan: none }
}

// A board of any shape. It calls `ground_at(x, y)` once for each cell.
pub fn Layout.new(width: Int, height: Int, edge: Edge, ground_at: fn(Int, Int) -> Ground) -> Layout
    fails LayoutProblem {
  check_size(width, height)
  frame: Ground = if edge == :drain { :drain } else { :wall }
  stride = width + 2
  var cells = List.filled(stride * (height + 2), frame), is_plain = edge == :drain
  for y in 0..height {
    for x in 0..width {
      ground = ground_at(x, y)
      cells[(y + 1) * stride + x + 1] = ground
      if ground != :floor { is_plain = false }
    }
  }

  if is_plain { return Layout.rectangle(width, height) }
  plan = Plan { stride, cells }
  if plan.first_trapped() is some(at) { fail :no_way_out(at % stride - 1, at / stride - 1) }
  Layout { width, height, plan: Frozen.of(plan) }
}

// Reads a drawing with a line for each row, where . is floor, o is a drain and # is a wall.
pub fn Layout.parse(drawing: Str, edge: Edge = :drain) -> Layout fails LayoutProblem {
  rows = drawing.lines()
  width = rows.first()?.size else 0
  for y, row in rows {
    if row.bytes.find_where(mark => ground_of(mark) is none) is some(x) { fail :unknown_mark(x, y) }
    if row.size != width { fail :ragged_row(y) }
  }

  Layout.new(
    width,
    rows.size,
    edge,
    (x, y) => ground_of(rows[y][x]) else panic("the marks were checked"),
  )
}

table ground_of(mark: u8) -> Ground? {
  '.'  => :floor
  'o'  => :drain
  '#'  => :wall
  else => none
}

fn check_size(width: Int, height: Int) fails LayoutProblem {
  if width < 1 or height < 1 or width > max_cells or height > max_cells { fail :bad_size }
  if i128(width + 2) * (height + 2) > max_cells { fail :bad_size }
}

pub fn Layout.has_cell(self, x: Int, y: Int) -> Bool { 0 <= x < @width and 0 <= y < @height }

// Anywhere off the board, the ground is that of its edge.
pub fn Layout.ground_at(self, x: Int, y: Int) -> Ground {
  is_inside = @has_cell(x, y)
  plan = @plan else return if is_inside { :floor } else { :drain }
  plan.cells[if is_inside { (y + 1) * plan.stride + x + 1 } else { 0 }]
}

// Whether a rectangle is on the board and has neither a wall nor a drain.
internal fn Layout.is_all_floor(self, left: Int, top: Int, width: Size, height: Size) -> Bool {
  if not (@has_cell(left, top) and @has_cell(left + width - 1, top + height - 1)) { return false }
  plan = @plan else return true
  for y in top..top + height {
    start = (y + 1) * plan.stride + left + 1
    if plan.cells[start..start + width].any(ground => ground != :floor) { return false }
  }

  true
}

// The ground of the block whose first cell is at `left` and `top`, which may be off the board. Its
// first bitmap has the floor, and its second the walls.
internal simd fn Layout.ground_from(self, left: Int, top: Int) -> Block {
  var ground = empty
  if @ground_at(-1, -1) == :wall { ground[1] = [u32.max_value(); side] }
  (first, end) = (max(-left, 0), min(@width - left, side))
  if first >= end { return ground }
  inside = (u32.max_value() >> (side - (end - first))) << first
  for row in max(-top, 0)..min(@height - top, side) {
    plan = @plan else {
      ground[0][row] = inside
      continue
    }

    start = (top + row + 1) * plan.stride + left + 1
    cells = plan.cells[start + first..start + end]
    ground[0][row] = marks(cells, :floor) << first
    ground[1][row] = (ground[1][row] & ~inside) | (marks(cells, :wall) << first)
  }

  ground
}

// A bit for each of the cells that has this ground.
inline fn marks(cells: [Ground], ground: Ground) -> u32 {
  require cells.size <= side

  var found: u32 = 0
  if cells.size == side {  // This case is one vector instruction.
    for k in 0..side {
      found |= if cells[k] == ground { u32(1) << k } else { 0 }
    }
  } else {
    for k, cell in cells { found |= u32(cell == ground) << k }
  }

  found
}
