// Facts about counting the bits of planes.

part of lanes

proof fn count_ones_counts(word: u32) {
  claim word.count_ones() == ones_below(word, 32)

  prove word.count_ones() == range_list(0, 32).sum(k => Int(has_bit32(word, k)))
}

proof fn one_plane_differs(spot: Spot, a: [Plane], b: [Plane], at: Int, width: Int) {
  require 0 <= at < a.size, a.size == b.size, every k in 0..a.size { k == at or a[k] == b[k] }
  claim spot.value(a, width) - spot.value(b, width)
    == if at < width { spot.weight(a[at], at) - spot.weight(b[at], at) } else { 0 }

  if width > 0 { one_plane_differs(spot, a, b, at, width - 1) }
}

pub proof fn full_has_every_cell() {
  claim every spot: Spot { spot.is_in(full) }
}
