// A short description of a plan, by which two that were made apart are found to be the same without
// looking at each cell.

import ./plan { Ground, Plan }

// It lists the cells that aren't as expected. With no base, those are the corners of the plan's
// walls and drains. A plan that has too many corners is described by how it differs from a base,
// which is the plan as it was drawn. Copies of one base are compared at a glance.
pub data Outline { marks: List<Mark>, base: Frozen<Plan>? }

pub data Mark { at: Int, ground: Ground }

// Without a base, a cell is expected to carry on any border that's above it or to its left.
inline fn expected(plan: Plan, base: Frozen<Plan>?, at: Size) -> Ground? {
  if base is some(drawn) { return drawn.cells.get(at) }
  above = plan.cells.get(at - plan.stride)
  if above == plan.cells.get(at - plan.stride - 1) { plan.cells.get(at - 1) } else { above }
}

pub spec fn Outline.describes(self, plan: Plan) -> Bool {
  lists_surprises(@marks, plan, @base, plan.cells.size)
}

// Whether the marks are all true, and have each cell before `end` that isn't as expected.
spec fn lists_surprises(marks: [Mark], plan: Plan, base: Frozen<Plan>?, end: Int) -> Bool {
  every mark in marks { plan.cells.get(mark.at) == mark.ground } and every at in 0..end {
    plan.cells.get(at) == expected(plan, base, at) or any mark in marks { mark.at == at }
  }
}

// `base` is that of the plan that this one was changed from, if any.
pub fn Outline.of(plan: Frozen<Plan>, base: Frozen<Plan>?) -> Outline {
  claim result.describes(plan.value)

  if marks_of(plan.value, base) is some(marks) { return Outline { marks, base } }
  Outline { marks: [], base: plan }
}

// An outline has at most one mark for this many cells, which keeps it far smaller than its plan.
const cells_per_mark = 256

fn marks_of(plan: Plan, base: Frozen<Plan>?) -> List<Mark>? {
  claim if result is some(marks) { lists_surprises(marks, plan, base, plan.cells.size) }

  var marks = List<Mark>(), start = 0
  while start < plan.cells.size {
    end = min(start + run_length, plan.cells.size)
    if not is_repeat(plan, base, start, end) {
      for at in start..end {
        ground = plan.cells[at]
        if expected(plan, base, at) != ground { marks.push(Mark { at, ground }) }
      }
    }

    if marks.size > plan.cells.size / cells_per_mark { return none }
    start = end
  }

  marks
}

// Cells are passed over this many at a time, where they repeat the base or the row above.
const run_length = 256

fn is_repeat(plan: Plan, base: Frozen<Plan>?, start: Size, end: Size) -> Bool {
  require start <= end <= plan.cells.size
  claim if result {
    every at in start..end { plan.cells.get(at) == expected(plan, base, at) }
  }

  if base is some(drawn) {
    return end <= drawn.cells.size and plan.cells[start..end] == drawn.cells[start..end]
  }

  above = start - 1 - plan.stride
  above >= 0 and plan.cells[start - 1..end] == plan.cells[above..end - plan.stride]
}

// Two plans of one size that have the same outline agree in their first `end` cells.
pub proof fn outline_decides(outline: Outline, one: Plan, other: Plan, end: Int) {
  require outline.describes(one), outline.describes(other)
  require one.stride == other.stride, one.stride > 0, one.cells.size == other.cells.size
  require end <= one.cells.size
  decreases max(end, 0)
  claim every at in 0..end { one.cells[at] == other.cells[at] }

  if end > 0 { outline_decides(outline, one, other, end - 1) }
}
