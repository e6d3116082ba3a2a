// Arithmetic modulo a 64-bit prime.

// 2^64 - 2^32 + 1. It leaves room above the largest Int, and its shape lets a product be reduced
// without dividing.
pub const prime: u64 = 0xffff_ffff_0000_0001

const two_to_64_reduced: u64 = 0xffff_ffff

pub type Element = u64 where it < prime
pub type Nonzero = u64 where 0 < it < prime

pub fn add(a: Element, b: Element) -> Element {
  claim result == (a + b) % prime

  if a >= prime - b { a - (prime - b) } else { a + b }
}

pub fn subtract(a: Element, b: Element) -> Element {
  claim result == (a + prime - b) % prime

  if a >= b { a - b } else { a + (prime - b) }
}

pub fn multiply(a: Element, b: Element) -> Element {
  claim result == a * b % prime

  reduce(a.mul_high(b), a *% b)
}

// Modulo the prime, 2^64 is 2^32 - 1, and 2^96 is -1.
fn reduce(high: u64, low: u64) -> Element {
  claim result == (high * (1 << 64) + low) % prime

  top = high >> 32
  middle = high & 0xffff_ffff
  bottom = if low >= prime { low - prime } else { low }
  add(subtract(bottom, top), middle * two_to_64_reduced)
}

// By Fermat's little theorem, this is a^(prime - 2).
pub fn inverse(a: Nonzero) -> Element {
  claim a * result % prime == 1

  var power: Element = 1
  for bit in reverse 0..64 {
    power = multiply(power, power)
    if ((prime - 2) >> bit) & 1 == 1 { power = multiply(power, a) }
  }

  if multiply(a, power) != 1 { panic("every number but 0 has an inverse modulo a prime") }
  power
}
