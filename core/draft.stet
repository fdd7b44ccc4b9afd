// Fills in a layout's plan, and refuses it if it has a trap.

part of layout

// A layout that's being filled in, and may still have a trap.
type Draft { width: Size, height: Size, plan: Plan, is_plain: Bool }
  claim is_framed(@plan, @width, @height)
  claim if @is_plain {
    every cell: Cell {
      ground_in(@plan, @width, @height, cell.x, cell.y)
        == plain_ground(@width, @height, cell.x, cell.y)
    }
  }

spec fn Draft.ground(self, x: Int, y: Int) -> Ground { ground_in(@plan, @width, @height, x, y) }

spec fn Draft.has_size_and_edge(self, width: Int, height: Int, edge: Edge) -> Bool {
  @width == width and @height == height and @ground(-1, -1) == edge_ground(edge)
}

// A draft that's all floor.
fn Draft.new(width: Int, height: Int, edge: Edge) -> Draft fails LayoutProblem {
  claim if is_good_size(width, height) { succeeds } else { fails :bad_size }
  claim if succeeds { result.has_size_and_edge(width, height, edge) }

  check_size(width, height)
  frame: Ground = if edge == :drain { :drain } else { :wall }
  stride = width + 2
  var cells = List.filled(stride * (height + 2), frame)
  for y in 0..height {
    start = (y + 1) * stride + 1
    cells[start..start + width].fill(:floor)
  }

  Draft { width, height, plan: Plan { stride, cells }, is_plain: edge == :drain }
}

inline fn Draft.set(edit self, x: Int, y: Int, ground: Ground) {
  proved require is_inside(@width, @height, x, y)
  claim @width == old @width and @height == old @height
  claim @ground(-1, -1) == (old self).ground(-1, -1)
  claim every a: Int {
    every b: Int {
      @ground(a, b) == if a == x and b == y { ground } else { (old self).ground(a, b) }
    }
  }

  @plan.cells[(y + 1) * @plan.stride + x + 1] = ground
  if ground != :floor { @is_plain = false }
}

// `base` is for its outline, if it was changed from another layout.
fn Draft.finish(take self, base: Frozen<Plan>? = none) -> Layout fails LayoutProblem {
  // A shape is only refused for a cell that's really cut off.
  claim succeeds
    or (fails :no_way_out(x, y)
      and is_cut_off(Cell { x, y }, (a, b) => ground_in(@plan, @width, @height, a, b)))
  claim if succeeds {
    result.width == @width and result.height == @height and every x: Int {
      every y: Int { result.ground(x, y) == @ground(x, y) }
    }
  }

  Draft { width, height, plan, is_plain } = take self
  if is_plain { return Layout { width, height, plan: none } }
  if first_trapped(plan, width, height) is some((x, y)) { fail :no_way_out(x, y) }
  shared = Frozen.of(plan)
  Layout { width, height, plan: shared, outline: Frozen.of(Outline.of(shared, base)) }
}

// The x and y of a plan's first cell that's in a trap.
fn first_trapped(plan: Plan, width: Size, height: Size) -> (Int, Int)? {
  proved require is_framed(plan, width, height)
  claim if result is none { plan.has_no_trap() }
  claim if result is some((x, y)) {
    is_cut_off(Cell { x, y }, (a, b) => ground_in(plan, width, height, a, b))
  }

  at = try plan.first_trapped()
  prove every marked: [Bool] {
    if plan.is_trap(marked) and marked.get(at) == true {
      is_cut_off(cell_at(width, at), (a, b) => ground_in(plan, width, height, a, b))
    }
  } by {
    trap_is_on_board(plan, width, height, marked, at)
  }

  (at % plan.stride - 1, at / plan.stride - 1)
}
