// Multiplies 32 bits of b at a time, so that every step fits in an i128.
fn plain_product(a: i128, b: i128) -> i128 {
  half = i128(1 << 32)
  (a * (b / half) % prime * half + a * (b % half)) % prime
}

// These make each carry and borrow happen, which random numbers almost never do.
const edges: List<u64> = [
  0,
  1,
  2,
  0xffff_ffff,
  1 << 32,
  (1 << 32) + 1,
  1 << 48,
  1 << 63,
  prime - (1 << 32),
  prime - 2,
  prime - 1,
]

fn expect_exact(a: Element, b: Element) {
  expect add(a, b) == (i128(a) + b) % prime
  expect subtract(a, b) == (i128(a) - b).floor_mod(prime)
  expect multiply(a, b) == plain_product(a, b)
}

test "arithmetic matches wide integers" (a: Element, b: Element) { expect_exact(a, b) }

test "arithmetic matches wide integers at the edges" { expect_exact(each(edges), each(edges)) }

test "an inverse undoes a product" (a: Element, b: Nonzero) {
  expect multiply(multiply(a, b), inverse(b)) == a
  expect divide(multiply(a, b), b) == a
}

expect inverse(2) == prime / 2 + 1
expect inverse(prime - 1) == prime - 1
