// Proves that splitting a piece loses no root, and that some shift splits it.
part of roots

// This is Euler's test. The proofs need only that 1 passes it, and that 0 doesn't.
spec fn is_square(x: Int) -> Bool {
  opaque

  congruent(x.power((prime - 1) / 2), 1)
}

proof fn one_is_square_and_zero_is_not(exponent: Int) {
  require exponent == (prime - 1) / 2
  claim is_square(1) and not is_square(0)

  field.power_of_one(exponent)
}

// Walks by `step` from a number that isn't a square toward one that is, and stops just short of the
// first square.
spec fn last_before_square(from: Int, step: Int, steps: Int) -> Int {
  require 0 <= from < prime, step > 0, steps >= 0
  require not is_square(from), is_square((from + steps * step) % prime)
  decreases steps
  claim 0 <= result < prime and not is_square(result) and is_square((result + step) % prime)

  next = (from + step) % prime
  if is_square(next) { return from }
  prove (next + (steps - 1) * step) % prime == (from + steps * step) % prime
  last_before_square(next, step, steps - 1)
}

// A shift that makes a square of b, but not of a. There is one, since steps of b - a lead from 0
// to 1.
spec fn shift_between(a: Int, b: Int) -> Int {
  opaque

  require 0 <= a < b < prime
  claim 0 <= result < prime
  claim not is_square((a + prime - result) % prime) and is_square((b + prime - result) % prime)

  proof one_is_square_and_zero_is_not((prime - 1) / 2)

  edge = last_before_square(0, b - a, field.inverse(u64(b - a)))
  shift = (a + prime - edge) % prime
  prove (a + prime - shift) % prime == edge
    and (b + prime - shift) % prime == (edge + (b - a)) % prime
  shift
}

proof fn factor_is_smaller(piece: Polynomial, factor: Polynomial, left_out: Int, kept: Int) {
  require piece.splits(), factor.is_factor_of(piece), 0 <= left_out < prime, 0 <= kept < prime
  require piece.has_root(left_out), not factor.has_root(left_out), factor.has_root(kept)
  claim 0 < factor.degree() < piece.degree()

  polynomial.roots_are_few(piece.coefficients, factor.roots() + [left_out])
}

proof fn root_of_line(line: Polynomial, root: Element) {
  require line.degree() == 1, line.coefficients[1] == 1, congruent(root, -line.value(0))
  claim every z: Element { line.has_root(z) == (z == root) }
}

// The remainder has all of the factor's roots and a lower degree, so it's 0.
proof fn roots_are_shared_out(piece: Polynomial, factor: Polynomial, division: Division) {
  require piece.splits(), factor.is_factor_of(piece), factor.degree() < piece.degree()
  require division.is_of(piece, factor)
  claim division.quotient.splits()
  claim every z: Element {
    Int(division.quotient.has_root(z)) + Int(factor.has_root(z)) == Int(piece.has_root(z))
  }

  (quotient, remainder) = (division.quotient, division.remainder)

  prove every z: Element {
    congruent(piece.value(z), quotient.value(z) * factor.value(z))
  } by {
    polynomial.too_many_roots(remainder.coefficients, factor.roots(), z)
  }

  polynomial.factors_split(piece.roots(), quotient.coefficients, factor.coefficients)
  prove every z: Element {
    Int(quotient.has_root(z)) + Int(factor.has_root(z)) == Int(piece.has_root(z))
  } by {
    field.product_is_zero(quotient.value(z), factor.value(z))
  }
}

// How Euclid's algorithm could get back to where it began.
spec data Cofactors { of_a: List<Int>, of_b: List<Int> }

// whole is of_a * a + of_b * b, and neither product has a higher degree than it.
spec fn Cofactors.make(self, whole: Polynomial, a: Polynomial, b: Polynomial) -> Bool {
  (@of_a.size == 0 or @of_a.size - 1 + a.degree() <= whole.degree())
    and (@of_b.size == 0 or @of_b.size - 1 + b.degree() <= whole.degree())
    and every z: Element {
      congruent(whole.value(z), evaluate(@of_a, z) * a.value(z) + evaluate(@of_b, z) * b.value(z))
    }
}

spec fn Cofactors.after(self, division: Division) -> Cofactors {
  Cofactors {
    of_a: sum_of(product_of(@of_a, division.quotient.coefficients), @of_b, 1),
    of_b: @of_a,
  }
}

proof fn step_keeps_factors(
  cofactors: Cofactors,
  whole: Polynomial,
  a: Polynomial,
  b: Polynomial,
  division: Division,
) {
  require not b.is_zero(), cofactors.make(whole, a, b), division.is_of(a, b)
  claim cofactors.after(division).make(whole, b, division.remainder)
  claim every z: Element {
    if b.has_root(z) { a.has_root(z) == division.remainder.has_root(z) }
  }

  (quotient, remainder) = (division.quotient, division.remainder)
  next = cofactors.after(division)
  prove every z: Element {
    congruent(
      whole.value(z),
      evaluate(next.of_a, z) * b.value(z) + evaluate(next.of_b, z) * remainder.value(z),
    )
  } by {
    polynomial.product_has_value(cofactors.of_a, quotient.coefficients, z)
    polynomial.sum_has_value(
      product_of(cofactors.of_a, quotient.coefficients),
      cofactors.of_b,
      1,
      z,
    )
  }
}

// The cofactor may end with zeros, which this drops one at a time.
proof fn divisor_splits(whole: Polynomial, divisor: Polynomial, cofactor: [Int]) {
  require whole.splits(), not divisor.is_zero()
  require cofactor.size == 0 or cofactor.size - 1 + divisor.degree() <= whole.degree()
  require every z: Element {
    congruent(whole.value(z), evaluate(cofactor, z) * divisor.value(z))
  }

  decreases cofactor.size
  claim divisor.splits()

  if cofactor.size == 0 {
    // Then every number would be a root of the whole.
    numbers = range_list(0, whole.degree() + 1)
    polynomial.roots_are_few(whole.coefficients, numbers)
  } else if is_trimmed(cofactor) {
    polynomial.factors_split(whole.roots(), cofactor, divisor.coefficients)
  } else {
    top = cofactor.size - 1
    prove every z: Element {
      congruent(whole.value(z), evaluate(cofactor[..top], z) * divisor.value(z))
    } by {
      polynomial.value_of_next_term(cofactor, top, z)
    }

    divisor_splits(whole, divisor, cofactor[..top])
  }
}
