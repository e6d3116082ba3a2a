// Proves that the modulus is prime, by the argument behind Proth's theorem. The number `witness`
// has order 2^32 modulo every divisor of the modulus, so each divisor is above 2^32. Two such
// numbers multiply to more than the modulus.
part of field

const witness = 1_753_635_133_440_165_772  // 7^(2^32 - 1), reduced

// x^(2^times), reduced.
spec fn squared(x: Int, times: Int, modulus: Int) -> Int {
  require modulus > 0
  decreases times

  if times <= 0 { x % modulus } else { squared(x * x % modulus, times - 1, modulus) }
}

pub proof fn product_of_remainders(a: Int, b: Int, modulus: Int) {
  require a >= 0, b >= 0, modulus > 0
  claim (a % modulus) * b % modulus == a * b % modulus
}

proof fn squared_is_power(x: Int, times: Int, modulus: Int) {
  require x >= 0, times >= 0, modulus > 0
  decreases times
  claim squared(x, times, modulus) == x.power(pow2(times)) % modulus

  if times > 0 {
    squared_is_power(x * x % modulus, times - 1, modulus)
    power_of_remainder(x * x, pow2(times - 1), modulus)
    power_of_power(x, 2, pow2(times - 1))
  }
}

pub proof fn power_of_one(k: Int) {
  decreases k
  claim 1.power(k) == 1

  if k > 0 { power_of_one(k - 1) }
}

proof fn power_of_minus_one(k: Int, modulus: Int) {
  require k >= 0, modulus > 2
  decreases k
  claim (modulus - 1).power(k) % modulus == if k % 2 == 0 { 1 } else { modulus - 1 }

  if k > 0 { power_of_minus_one(k - 1, modulus) }
}

// If x^(2^n) is -1, then no power of x below the 2^(n + 1)th is 1.
proof fn has_full_order(x: Int, n: Int, k: Int, modulus: Int) {
  require x > 0, n >= 0, modulus > 2, 0 < k < 2 * pow2(n)
  require x.power(pow2(n)) % modulus == modulus - 1
  decreases n
  claim x.power(k) % modulus != 1

  if k % 2 == 0 {
    power_of_power(x, 2, pow2(n - 1))
    has_full_order(x.power(2), n - 1, k / 2, modulus)
  } else {
    power_of_remainder(x.power(k), pow2(n), modulus)
    power_of_remainder(x.power(pow2(n)), k, modulus)
    power_of_minus_one(k, modulus)
    power_of_one(pow2(n))
  }
}

// If two of the powers were equal, multiplying both up to the 2^32nd would give a lower one of 1.
proof fn powers_differ(x: Int, i: Int, j: Int, modulus: Int) {
  require x > 0, modulus > 2, 0 <= i < j < 1 << 32, x.power(1 << 31) % modulus == modulus - 1
  claim x.power(i) % modulus != x.power(j) % modulus

  rest = (1 << 32) - j
  power_of_power(x, 1 << 31, 2)
  power_of_remainder(x.power(1 << 31), 2, modulus)
  power_of_minus_one(2, modulus)
  power_of_sum(x, i, rest)
  power_of_sum(x, j, rest)
  product_of_remainders(x.power(i), x.power(rest), modulus)
  product_of_remainders(x.power(j), x.power(rest), modulus)
  has_full_order(x, 31, i + rest, modulus)
}

spec fn reduced_power(x: Int, k: Int, modulus: Int) -> Int {
  if modulus > 0 { x.power(k) % modulus } else { 0 }
}

proof fn modulus_is_large(x: Int, count: Int, modulus: Int) {
  require x > 0, modulus > 2, 0 <= count <= 1 << 32, x.power(1 << 31) % modulus == modulus - 1
  claim modulus >= count

  prove every j in 0..count {
    every i in 0..j { x.power(i) % modulus != x.power(j) % modulus }
  } by {
    powers_differ(x, i, j, modulus)
  }

  pigeonhole_in_range(range_list(0, count), i => reduced_power(x, i, modulus), 0, modulus)
}

proof fn divisor_is_large(x: Int, divisor: Int, other: Int) {
  require x > 0, divisor > 1, divisor * other == prime, squared(x, 31, prime) == prime - 1
  claim divisor >= 1 << 32

  squared_is_power(x, 31, prime)
  modulus_is_large(x, 1 << 32, divisor)
}

pub proof fn has_no_divisor(n: Int) {
  require 1 < n < prime
  claim prime % n != 0

  // The prover works out these 31 squarings.
  prove squared(witness, 31, prime) == prime - 1

  if prime % n == 0 {
    divisor_is_large(witness, n, prime / n)
    divisor_is_large(witness, prime / n, n)
  }
}

// It follows the same steps as `inverse`.
pub proof fn product_is_nonzero(a: Int, b: Int) {
  require 0 < a < prime, 0 < b < prime
  decreases a
  claim a * b % prime != 0

  if a > 1 {
    has_no_divisor(a)
    product_is_nonzero(prime % a, b)

    // If the prime divided a * b, it would divide this smaller product too.
    prove prime % a * b == prime * b - prime / a * (a * b)
  }
}

pub proof fn factor_cancels(a: Int, b: Int, factor: Int) {
  require 0 <= a < prime, 0 <= b < prime, factor > 0, factor % prime != 0
  claim if a * factor % prime == b * factor % prime { a == b }

  if a != b {
    gap = max(a, b) - min(a, b)
    product_is_nonzero(factor % prime, gap)
  }
}

pub proof fn zero_product(a: Int, b: Int) {
  require a >= 0, b >= 0
  claim (a * b % prime == 0) == (a % prime == 0 or b % prime == 0)

  if a % prime != 0 and b % prime != 0 { product_is_nonzero(a % prime, b % prime) }
}

// This is `zero_product` for numbers of either sign.
pub proof fn product_is_zero(a: Int, b: Int) {
  claim congruent(a * b, 0) == (congruent(a, 0) or congruent(b, 0))

  zero_product(max(a, -a), max(b, -b))
}

pub proof fn congruent_products(a: Int, b: Int, c: Int, d: Int) {
  require congruent(a, b), congruent(c, d)
  claim congruent(a * c, b * d)
}

pub proof fn congruent_powers(a: Int, b: Int, n: Int) {
  require congruent(a, b)
  decreases n
  claim congruent(a.power(n), b.power(n))

  if n > 0 { congruent_powers(a, b, n - 1) }
}
