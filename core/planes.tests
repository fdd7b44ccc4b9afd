type Chips = Int where 0 <= it < 1 << 61

fn count_at(counts: [Plane], row: Int, lane: Int) -> Int {
  var chips = 0
  for plane in reverse counts { chips = 2 * chips + Int((plane[row] >> lane) & 1) }
  chips
}

test "each lane adds up by itself" (a: Chips, b: Chips, c: Chips, other: Chips) {
  var counts = List<Plane>(), more = uniform([u64.max_value(); plane_rows], c)
  add_to_cell(edit counts, 63, 63, a)
  add_to_cell(edit counts, 63, 62, other)
  add_to_cell(edit counts, 63, 63, b)
  add(edit counts, more)
  expect count_at(counts, 63, 63) == a + b + c
  expect count_at(counts, 63, 62) == other + c
  expect count_at(counts, 0, 0) == c
}

expect count(blank) == 0
expect count([0x8000_0000_0000_0003; plane_rows]) == 192
