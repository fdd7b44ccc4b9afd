// What each cell of a board is, and whether chips can get off the board from all of them.

pub type Ground =
  | floor  // Holds chips.
  | drain  // Chips that land here are gone.
  | wall   // A chip that's thrown at a wall bounces back.

// The ground inside a board, row by row, with a frame of one cell around it that stands for the
// board's edge. So the neighbors of a floor cell are always at ±1 and ±stride.
pub data Plan { stride: Size, cells: List<Ground> }

pub spec fn Plan.is_floor(self, at: Int) -> Bool { 0 <= at < @cells.size and @cells[at] == :floor }

pub spec fn Plan.is_wall(self, at: Int) -> Bool {
  not (0 <= at < @cells.size) or @cells[at] == :wall
}

// Whether the marked cells are a trap: they're all floor, and each of their neighbors is either
// marked too or a wall. Chips that are dropped in a trap can never reach a drain.
pub spec fn Plan.is_trap(self, marked: [Bool]) -> Bool {
  marked.size == @cells.size and every at in 0..marked.size {
    if marked[at] { @is_shut_in(marked, at) }
  }
}

pub spec fn Plan.is_shut_in(self, marked: [Bool], at: Int) -> Bool {
  @is_floor(at)
    and @holds_in(marked, at - 1)
    and @holds_in(marked, at + 1)
    and @holds_in(marked, at - @stride)
    and @holds_in(marked, at + @stride)
}

spec fn Plan.holds_in(self, marked: [Bool], at: Int) -> Bool {
  @is_wall(at) or is_marked(marked, at)
}

pub spec fn Plan.has_no_trap(self) -> Bool {
  every trap: [Bool] {
    if @is_trap(trap) { not trap.has(true) }
  }
}

// Whether the marks include every trap.
spec fn Plan.covers_traps(self, marked: [Bool]) -> Bool {
  every trap: [Bool] {
    if @is_trap(trap) {
      every at in 0..trap.size {
        if trap[at] { marked[at] }
      }
    }
  }
}

spec fn is_marked(marked: [Bool], at: Int) -> Bool { 0 <= at < marked.size and marked[at] }

spec fn Plan.is_flooded(self, trapped: [Bool], at: Int) -> Bool {
  not @is_wall(at) and not is_marked(trapped, at)
}

spec fn Plan.borders(self, marked: [Bool], at: Int) -> Bool {
  is_marked(marked, at - 1)
    or is_marked(marked, at + 1)
    or is_marked(marked, at - @stride)
    or is_marked(marked, at + @stride)
}

// Returns the position of the first cell that's in a trap, if there is one.
pub fn Plan.first_trapped(self) -> Int? {
  claim if result is some(at) {
    any trap: [Bool] { @is_trap(trap) and is_marked(trap, at) }
  }

  claim if result is none { @has_no_trap() }

  trapped = @trapped_cells()
  trapped.find(true)
}

// Marks each floor cell that can't reach a drain, by flooding outward from the drains.
fn Plan.trapped_cells(self) -> List<Bool> {
  claim @is_trap(result) and @covers_traps(result)

  var trapped = @cells.map(ground => ground == :floor), front = Deque<Int>()
  for at, ground in @cells {
    invariant every cell in 0..at {
      if @cells[cell] == :drain { front.has(cell) }
    }

    if ground == :drain { front.push_back(at) }
  }

  while front.pop_front() is some(at) {
    invariant trapped.size == @cells.size and @covers_traps(trapped)
    invariant every cell in 0..trapped.size {
      if trapped[cell] { @is_floor(cell) }
    }

    invariant every cell in front { @is_flooded(trapped, cell) }
    invariant every cell in 0..trapped.size {
      if @is_flooded(trapped, cell) and @borders(trapped, cell) { front.has(cell) }
    }

    flood(edit trapped, edit front, at - 1)
    flood(edit trapped, edit front, at + 1)
    flood(edit trapped, edit front, at - @stride)
    flood(edit trapped, edit front, at + @stride)
  }

  trapped
}

fn flood(edit trapped: [Bool], edit front: Deque<Int>, at: Int) {
  claim every cell in 0..trapped.size { trapped[cell] == ((old trapped)[cell] and cell != at) }
  claim every cell: Int {
    front.has(cell) == ((old front).has(cell) or (cell == at and is_marked(old trapped, at)))
  }

  if 0 <= at < trapped.size and trapped[at] {
    trapped[at] = false
    front.push_back(at)
  }
}
