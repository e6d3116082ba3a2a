import ./helpers { with_roots }

expect find(Polynomial([5])) == []
expect find(Polynomial([prime - 6, 2])) == [3]
expect find(with_roots([prime - 1, 0, 1])) == [0, 1, prime - 1]

test "different roots are all found" (roots: Set<Element>) {
  expect find(with_roots(roots.keys())) == roots.keys().sorted()
}

test "a run of numbers is found, though the shifts are a run too" {
  run = List.filled_by(60, i => Element(u64(i)))
  expect find(with_roots(run)) == run
}

test "a repeated root is refused" (roots: List<Element>, repeated: Element) {
  expect find(with_roots(roots + [repeated, repeated])) is none
}

// 7 has no square root modulo the prime.
test "a factor with no root is refused" (roots: Set<Element>) {
  expect find(with_roots(roots.keys()).times(Polynomial([prime - 7, 0, 1]))) is none
}

// At the last shift the roots give 1 and 2, which are both squares.
test "the shifts wrap around" {
  var shift: Element = prime - 1
  expect smaller_factor(with_roots([0, 1]), edit shift).monic() == with_roots([1])
  expect shift == 1
}
