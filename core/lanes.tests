type Chips = Int where 0 <= it < 1 << 61

test "each lane adds up by itself" (a: Chips, b: Chips, c: Chips, other: Chips) {
  var counts = uniform(only(31, 31), a)
  add(edit counts, uniform(only(29, 31), other))
  add(edit counts, uniform(only(31, 31), b))
  add(edit counts, uniform(full, c))
  expect count_at(counts, 31, 31) == a + b + c
  expect count_at(counts, 29, 31) == other + c
  expect count_at(counts, 0, 0) == c
}

test "a cell goes to the plane of its color, and comes back" {
  (x, y) = (each(0, 1, 30, 31), each(0, 1, 30, 31))
  var cells = no_cells
  cells[y] = u32(1) << x
  planes = split(cells)
  expect planes[(x + y) % 2] == only(x, y) and is_blank(planes[(x + y + 1) % 2])
  expect join(planes[0], planes[1]) == cells
}

test "trimming drops only the blank planes at the top" {
  var counts: List<Plane> = [blank, full, blank, blank]
  trim(edit counts)
  expect counts == [blank, full]
}

expect count(blank) == 0
expect count([0x8000_0003; words]) == 48
