// The shape of a board: its size, its walls and its drains. Only a layout that can be played can be
// built.

part draft, proofs/layout

import ./grid { Block, empty, is_set, side }
import ./outline { Outline, outline_decides }
import ./plan { Ground, Plan }

// What lies beyond a board's outermost cells.
pub type Edge = drain | wall

pub type LayoutProblem =
  | bad_size  // A side is less than 1, or there are more cells than memory could be addressed for.
  | ragged_row(Int)  // This row of a drawing isn't as long as the first.
  | unknown_mark(Int, Int)  // A drawing has something other than . o or # at this x and y.
  | no_way_out(Int, Int)  // Chips at this x and y could never reach a drain.

LayoutProblem is Shown {
  fn text(self) -> Text {
    match self {
      :bad_size => "a board must be at least 1 by 1, and have no more than 2^48 cells"
      :ragged_row(y) => "row {y} isn't as long as row 0"
      :unknown_mark(x, y) => "the mark at ({x}, {y}) isn't one of . o #"
      :no_way_out(x, y) => "chips at ({x}, {y}) could never reach a drain"
    }
  }
}

// The most items that a list can have.
const max_cells = 1 << 48

// A plain rectangle has no plan, so that a huge one takes no memory for each cell.
pub type Layout {
  pub readonly width: Size,
  pub readonly height: Size,
  plan: Frozen<Plan>?,
  outline: Frozen<Outline>? = none,
}
  claim if @plan is some(plan) { is_framed(plan, @width, @height) and plan.has_no_trap() }
  claim if @outline is some(outline) { @plan is some(plan) and outline.describes(plan.value) }

Layout is Equal {
  fn equals(self, other: Self) -> Bool {
    // The outlines only save time.
    claim result == (@width == other.width and @height == other.height and @plan == other.plan)

    if @width != other.width or @height != other.height { return false }
    if @outline is some(outline) and @outline == other.outline {
      proof if @plan is some(one) and other.plan is some(two) {
        outline_decides(outline.value, one.value, two.value, one.cells.size)
      }

      return true
    }

    @plan == other.plan
  }
}

pub spec data Cell { x: Int, y: Int }

// What `ground_at` returns.
internal spec fn Layout.ground(self, x: Int, y: Int) -> Ground {
  plan = @plan else return plain_ground(@width, @height, x, y)
  ground_in(plan, @width, @height, x, y)
}

pub spec fn floor_count(layout: Layout) -> Int {
  claim result >= 0

  layout.floor_in(0, 0, layout.width, layout.height)
}

// How many floor cells a rectangle has. Its right and its bottom are left out.
internal spec fn Layout.floor_in(self, left: Int, top: Int, right: Int, bottom: Int) -> Int {
  opaque
  range_list(top, bottom).sum(y => @floor_in_row(left, right, y))
}

internal spec fn Layout.floor_in_row(self, left: Int, right: Int, y: Int) -> Int {
  claim result >= 0

  range_list(left, right).sum(x => Int(@ground(x, y) == :floor))
}

spec fn plain_ground(width: Int, height: Int, x: Int, y: Int) -> Ground {
  if is_inside(width, height, x, y) { :floor } else { :drain }
}

spec fn Layout.has_size_and_edge(self, width: Int, height: Int, edge: Edge) -> Bool {
  @width == width and @height == height and @ground(-1, -1) == edge_ground(edge)
}

spec fn is_inside(width: Int, height: Int, x: Int, y: Int) -> Bool {
  0 <= x < width and 0 <= y < height
}

spec fn edge_ground(edge: Edge) -> Ground {
  if edge == :drain { :drain } else { :wall }
}

spec fn is_good_size(width: Int, height: Int) -> Bool {
  width >= 1 and height >= 1 and (width + 2) * (height + 2) <= 1 << 48
}

// Whether some cells are cut off from the drains: they're all floor, and each of their neighbors is
// one of them or a wall.
pub spec fn is_trap(region: [Cell], ground: fn(Int, Int) -> Ground) -> Bool {
  every cell in region { is_shut_in(region, cell, ground) }
}

spec fn is_shut_in(region: [Cell], cell: Cell, ground: fn(Int, Int) -> Ground) -> Bool {
  Cell { x, y } = cell
  ground(x, y) == :floor
    and (ground(x - 1, y) == :wall or region.has(Cell { x: x - 1, y }))
    and (ground(x + 1, y) == :wall or region.has(Cell { x: x + 1, y }))
    and (ground(x, y - 1) == :wall or region.has(Cell { x, y: y - 1 }))
    and (ground(x, y + 1) == :wall or region.has(Cell { x, y: y + 1 }))
}

spec fn is_cut_off(cell: Cell, ground: fn(Int, Int) -> Ground) -> Bool {
  any region: [Cell] { region.has(cell) and is_trap(region, ground) }
}

// No layout has a region that's cut off from the drains, however it was made.
pub proof fn no_layout_has_a_trap(layout: Layout, region: [Cell]) {
  require is_trap(region, (x, y) => layout.ground(x, y))
  claim region.size == 0

  if layout.plan is some(plan) {
    trap_is_in_plan(plan, layout.width, layout.height, region)
  } else if region.size > 0 {
    rectangle_leaks(layout, region, region[0])
  }
}

// A board that's all floor, where chips fall off the edge.
pub fn Layout.rectangle(width: Int, height: Int) -> Layout fails LayoutProblem {
  claim if is_good_size(width, height) { succeeds } else { fails :bad_size }
  claim if succeeds {
    result.width == width and result.height == height and result.plan is none
  }

  check_size(width, height)
  Layout { width, height, plan: none }
}

// A board of any shape. It calls `ground_at(x, y)` once for each cell.
pub fn Layout.new(width: Int, height: Int, edge: Edge, ground_at: fn(Int, Int) -> Ground) -> Layout
    fails LayoutProblem {
  claim (fails :bad_size) == not is_good_size(width, height)

  // It has the size, the edge and the ground that it was given.
  claim if succeeds { result.has_size_and_edge(width, height, edge) }
  claim if succeeds {
    every ask(x, y, _) returned ground { result.ground(x, y) == ground }
  }

  claim if succeeds {
    every y in 0..height {
      every x in 0..width { ask(x, y, _) called }
    }
  }

  var draft = Draft.new(width, height, edge)
  for y in 0..height {
    for x in 0..width {
      invariant every b in 0..y {
        every a in 0..width { ask(a, b, _) called }
      }

      invariant every a in 0..x { ask(a, y, _) called }
      invariant every ask(a, b, _) returned ground {
        (b < y or (b == y and a < x)) and draft.ground(a, b) == ground
      }

      draft.set(x, y, ask(x, y, ground_at))
    }
  }

  draft.finish()
}

// A claim can name this function's calls, and not a closure's.
inline fn ask(x: Int, y: Int, ground_at: fn(Int, Int) -> Ground) -> Ground { ground_at(x, y) }

// Reads a drawing with a line for each row, where . is floor, o is a drain and # is a wall.
pub fn Layout.parse(drawing: Str, edge: Edge = :drain) -> Layout fails LayoutProblem {
  claim if succeeds {
    lines = drawing.lines()
    result.height == lines.size and every y, line in lines {
      line.size == result.width and every x in 0..line.size {
        line[x] == match result.ground(x, y) {
          :floor => '.'
          :drain => 'o'
          :wall => '#'
        }
      }
    }
  }

  claim if succeeds { result.ground(-1, -1) == edge_ground(edge) }

  rows = drawing.lines()
  width = rows.first()?.size else 0
  for y, row in rows {
    if row.bytes.find_where(mark => ground_of(mark) is none) is some(x) { fail :unknown_mark(x, y) }
    if row.size != width { fail :ragged_row(y) }
  }

  var draft = Draft.new(width, rows.size, edge)
  for y, row in rows {
    for x in 0..width {
      invariant every b in 0..y {
        every a in 0..width { ground_of(rows[b][a]) == draft.ground(a, b) }
      }

      draft.set(x, y, ground_of(row[x]) else panic("the marks were checked"))
    }
  }

  draft.finish()
}

spec fn Layout.ground_with(self, changed: Cell, ground: Ground, x: Int, y: Int) -> Ground {
  if x == changed.x and y == changed.y { ground } else { @ground(x, y) }
}

// Whether one layout is another with this ground at x and y, and the same size and edge.
pub spec fn is_changed(after: Layout, before: Layout, x: Int, y: Int, ground: Ground) -> Bool {
  after.width == before.width and after.height == before.height and every a: Int {
    every b: Int {
      after.ground(a, b) == before.ground_with(Cell { x, y }, ground, a, b)
    }
  }
}

// Whether this ground at x and y would cut the cell at a and b off from the drains.
pub spec fn would_cut_off(layout: Layout, x: Int, y: Int, ground: Ground, a: Int, b: Int) -> Bool {
  is_cut_off(Cell { x: a, y: b }, (c, d) => layout.ground_with(Cell { x, y }, ground, c, d))
}

// A layout that's like another but for one cell. It's drawn anew, so it equals any other that has
// the same ground, even a plain rectangle. It isn't a method, since callers could then name it.
pub fn with_ground(layout: Layout, x: Int, y: Int, ground: Ground) -> Layout fails LayoutProblem {
  require layout.has_cell(x, y)
  claim if succeeds { is_changed(result, layout, x, y, ground) }
  claim if fails :no_way_out(a, b) { would_cut_off(layout, x, y, ground, a, b) }

  edge: Edge = if layout.ground_at(-1, -1) == :wall { :wall } else { :drain }
  var draft = Draft.new(layout.width, layout.height, edge)
  for b in 0..layout.height {
    for a in 0..layout.width {
      invariant every d in 0..b {
        every c in 0..layout.width {
          draft.ground(c, d) == layout.ground_with(Cell { x, y }, ground, c, d)
        }
      }

      draft.set(a, b, if a == x and b == y { ground } else { layout.ground_at(a, b) })
    }
  }

  prove every cell: Cell {
    if is_cut_off(cell, (a, b) => ground_in(draft.plan, draft.width, draft.height, a, b)) {
      would_cut_off(layout, x, y, ground, cell.x, cell.y)
    }
  } by {
    is_cut_off_in_both(
      cell,
      (a, b) => ground_in(draft.plan, draft.width, draft.height, a, b),
      (a, b) => layout.ground_with(Cell { x, y }, ground, a, b),
    )
  }

  draft.finish(if layout.outline is some(outline) { outline.base } else { none })
}

table ground_of(mark: u8) -> Ground? {
  '.'  => :floor
  'o'  => :drain
  '#'  => :wall
  else => none
}

fn check_size(width: Int, height: Int) fails LayoutProblem {
  claim if is_good_size(width, height) { succeeds } else { fails :bad_size }

  if width < 1 or height < 1 or width > max_cells or height > max_cells { fail :bad_size }
  if i128(width + 2) * (height + 2) > max_cells { fail :bad_size }
}

pub fn Layout.has_cell(self, x: Int, y: Int) -> Bool {
  claim result == is_inside(@width, @height, x, y)

  0 <= x < @width and 0 <= y < @height
}

// Anywhere off the board, the ground is that of its edge.
pub fn Layout.ground_at(self, x: Int, y: Int) -> Ground {
  claim result == @ground(x, y)

  is_on_board = @has_cell(x, y)
  plan = @plan else return if is_on_board { :floor } else { :drain }
  plan.cells[if is_on_board { (y + 1) * plan.stride + x + 1 } else { 0 }]
}

// Whether a rectangle is on the board and has neither a wall nor a drain.
internal fn Layout.is_all_floor(self, left: Int, top: Int, width: Size, height: Size) -> Bool {
  claim if result {
    every y in top..top + height {
      every x in left..left + width { @ground(x, y) == :floor }
    }
  }

  if not (@has_cell(left, top) and @has_cell(left + width - 1, top + height - 1)) { return false }
  plan = @plan else return true
  for y in top..top + height {
    start = (y + 1) * plan.stride + left + 1
    if plan.cells[start..start + width].any(ground => ground != :floor) { return false }
  }

  true
}

// Whether a block has this ground at x and y. Its first bitmap has the floor, and its second the
// walls.
pub spec fn has_ground(block: Block, x: Int, y: Int, ground: Ground) -> Bool {
  is_set(block[0], x, y) == (ground == :floor) and is_set(block[1], x, y) == (ground == :wall)
}

// The ground of the block whose first cell is at `left` and `top`, which may be off the board.
internal simd fn Layout.ground_from(self, left: Int, top: Int) -> Block {
  claim every y in 0..side {
    every x in 0..side { has_ground(result, x, y, @ground(left + x, top + y)) }
  }

  var ground = empty
  edge = if @ground_at(-1, -1) == :wall { u32.max_value() } else { 0 }
  ground[1] = [edge; side]
  (first, end) = (max(-left, 0), min(@width - left, side))
  if first >= end { return ground }
  for row in max(-top, 0)..min(@height - top, side) {
    invariant every y in 0..side {
      if max(-top, 0) <= y < row {
        @has_row(ground[0][y], ground[1][y], left, top + y)
      } else {
        ground[0][y] == 0 and ground[1][y] == edge
      }
    }

    (ground[0][row], ground[1][row]) = @row_from(left, top + row, first, end, edge)
  }

  ground
}

// The floor and the walls of a row of a block, whose columns `first..end` are on the board.
inline fn Layout.row_from(self, left: Int, y: Int, first: Int, end: Int, edge: u32) -> (u32, u32) {
  require 0 <= first < end <= side
  proved require 0 <= y < @height and first == max(-left, 0) and end == min(@width - left, side)
  proved require edge == if @ground(-1, -1) == :wall { u32.max_value() } else { 0 }
  claim @has_row(result.0, result.1, left, y)

  inside = (u32.max_value() >> (side - (end - first))) << first
  plan = @plan else return (inside, 0)
  start = (y + 1) * plan.stride + left + 1
  cells = plan.cells[start + first..start + end]
  prove every x in first..end { cells[x - first] == @ground(left + x, y) }
  (floor, walls) = (marks(cells, :floor), marks(cells, :wall))
  proof shift_moves_bits(floor, first)
  (floor <<% first, (edge & ~inside) | (walls <<% first))
}

// A bit for each of the cells that has this ground.
inline fn marks(cells: [Ground], ground: Ground) -> u32 {
  require cells.size <= side
  claim every x in 0..side {
    has_bit32(result, x) == (x < cells.size and cells[x] == ground)
  }

  var found: u32 = 0
  if cells.size == side {  // This case is one vector instruction.
    for k in 0..side {
      found |= if cells[k] == ground { u32(1) << k } else { 0 }
    }
  } else {
    for k, cell in cells { found |= u32(cell == ground) << k }
  }

  found
}
