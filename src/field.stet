// Arithmetic modulo a 64-bit prime.
part proofs/prime

// 2^64 - 2^32 + 1. It leaves room above the largest Int, and its shape lets a product be reduced
// without dividing.
pub const prime: u64 = 0xffff_ffff_0000_0001

const two_to_64_reduced: u64 = 0xffff_ffff

pub type Element = u64 where it < prime
pub type Nonzero = u64 where 0 < it < prime

// Whether two whole numbers, of any size or sign, stand for the same Element.
pub spec fn congruent(a: Int, b: Int) -> Bool { (a - b) % prime == 0 }

pub fn add(a: Element, b: Element) -> Element {
  claim result == (a + b) % prime

  if a >= prime - b { a - (prime - b) } else { a + b }
}

pub fn subtract(a: Element, b: Element) -> Element {
  claim result == (a + prime - b) % prime

  if a >= b { a - b } else { a + (prime - b) }
}

pub fn multiply(a: Element, b: Element) -> Element {
  claim result == a * b % prime
  claim if a != 0 and b != 0 { result != 0 } by { product_is_nonzero(a, b) }

  reduce(a.mul_high(b), a *% b)
}

// Modulo the prime, 2^64 is 2^32 - 1, and 2^96 is -1.
fn reduce(high: u64, low: u64) -> Element {
  claim result == (high * (1 << 64) + low) % prime

  top = high >> 32
  middle = high & 0xffff_ffff
  bottom = if low >= prime { low - prime } else { low }
  add(subtract(bottom, top), middle * two_to_64_reduced)
}

// Multiplying `rest` by -(prime / rest) leaves prime % rest, which is smaller and is never 0. That
// reaches 1 in about 44 steps.
pub fn inverse(a: Nonzero) -> Element {
  claim a * result % prime == 1
  claim never panics
  claim terminates

  var rest: u64 = a, product: Element = 1
  while rest > 1 {
    invariant 0 < rest < prime and a * product % prime == rest
    decreases rest

    proof has_no_divisor(rest)
    step = prime - prime / rest
    product = multiply(product, step)
    rest = prime % rest
  }

  product
}

pub fn divide(a: Element, b: Nonzero) -> Element {
  claim result * b % prime == a
  claim if a != 0 { result != 0 }

  reciprocal = inverse(b)
  multiply(a, reciprocal)
}
