import ./helpers { with_roots }

// The points are above every u32, so a ratio whose roots are u32s has a value at each.
fn samples_of(ratio: Ratio, count: Size) -> List<Sample> {
  List.filled_by(count, index => {
    point = (1 << 40) + u64(index)
    Sample { point, value: field.divide(ratio.top.at(point), ratio.bottom.at(point)) }
  })
}

test "a ratio is recovered, with or without room to spare" (roots: Set<u32>, split: u8) {
  all = roots.keys().map(root => Element(root))
  top_size = Int(split) % (all.size + 1)
  ratio = Ratio { top: with_roots(all[..top_size]), bottom: with_roots(all[top_size..]) }
  (top_room, bottom_room) = (each(0, 2), each(0, 1))
  expect fit(samples_of(ratio, all.size + 1 + top_room + bottom_room), top_size + top_room) == ratio
}

test "a fit to too few samples misses the next one" {
  ratio = Ratio { top: with_roots([1, 2, 3]), bottom: with_roots([10, 20]) }
  samples = samples_of(ratio, 6)
  expect ratio.matches(samples[5])
  expect not fit(samples[..5], each(0..5)).matches(samples[5])
}

test "any values give a ratio within the bounds" (values: List<Nonzero>, degree: u8) {
  if values.is_empty() { return }
  top_degree = Int(degree) % values.size
  ratio =
    fit(List.filled_by(values.size, i => Sample { point: u64(i), value: values[i] }), top_degree)
  expect ratio.top.degree() <= top_degree
  expect ratio.top.degree() + ratio.bottom.degree() < values.size
}
