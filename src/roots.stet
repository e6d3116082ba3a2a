// Factors a polynomial into its roots, by the method of Cantor and Zassenhaus.
import ./field { Element, congruent, prime }
import ./polynomial {
  Division, Polynomial, evaluate, expanded, is_trimmed, product_at, product_of, sum_of,
}

part proofs/powers, proofs/splitting

// Returns the roots in rising order, or none unless there are as many different ones as the degree.
pub fn find(whole: Polynomial) -> List<Element>? {
  require not whole.is_zero()
  claim (result is not none) == whole.splits()
  claim if result is some(found) {
    found.strictly_sorted((a, b) => a < b)
      and every z: Element { found.has(z) == whole.has_root(z) }
  }

  claim terminates

  if not has_all_roots(whole) { return none }

  var roots = List<Element>(), pending: List<Polynomial> = [whole], shift: Element = 0
  while pending.pop() is some(piece) {
    invariant every factor in pending { factor.splits() }
    invariant every z: Element {
      roots.count_of(z) + pending.count(factor => factor.has_root(z)) == Int(whole.has_root(z))
    }

    decreases pending.sum(factor => max(2 * factor.degree() - 1, 1))

    if piece.degree() == 1 {
      root = field.subtract(0, piece.monic().at(0))
      proof root_of_line(piece.monic(), root)
      roots.push(root)
    } else if piece.degree() > 1 {
      factor = smaller_factor(piece, edit shift)
      division = piece.divided_by(factor)
      proof roots_are_shared_out(piece, factor, division)
      pending.push(division.quotient)
      pending.push(factor)
    }
  }

  roots.sort()
  roots
}

// z^prime - z has every number as a root once, so its divisors are just the polynomials that split
// into different roots. No other would ever finish splitting.
fn has_all_roots(whole: Polynomial) -> Bool {
  require not whole.is_zero()
  claim result == whole.splits()

  z = polynomial.with_root(0)
  (high, low) = (power(z, prime, whole), z.divided_by(whole))
  proof test_of_roots_is_right(whole, z, high, low)
  high == low.remainder
}

// Tries one shift after another until the piece splits. They wrap around, so none is out of reach.
fn smaller_factor(piece: Polynomial, edit shift: Element) -> Polynomial {
  proved require piece.splits() and piece.degree() > 1
  claim result.is_factor_of(piece) and 0 < result.degree() < piece.degree()

  spec (a, b) = (piece.roots()[0], piece.roots()[1])
  spec sure_shift = shift_between(a, b)
  loop {
    decreases (sure_shift + prime - shift) % prime

    factor = square_part(piece, shift)
    proof if shift == sure_shift { factor_is_smaller(piece, factor, a, b) }
    shift = field.add(shift, 1)
    if 0 < factor.degree() < piece.degree() { return factor }
  }
}

// Returns the factor with those roots for which root - shift is a nonzero square, as about half
// are.
fn square_part(piece: Polynomial, shift: Element) -> Polynomial {
  proved require piece.splits() and piece.degree() > 1
  claim result.is_factor_of(piece)
  claim every z: Element {
    result.has_root(z) == (piece.has_root(z) and is_square((z + prime - shift) % prime))
  }

  signs = power(polynomial.with_root(shift), (prime - 1) / 2, piece)
  prove every z: Element {
    if piece.has_root(z) {
      congruent(signs.value(z), 1) == is_square((z + prime - shift) % prime)
    }
  } by {
    base = polynomial.with_root(shift)
    power_at_root(piece, signs, base, (prime - 1) / 2, z)
    field.congruent_powers(base.value(z), (z + prime - shift) % prime, (prime - 1) / 2)
  }

  common_factor(piece, signs.minus(Polynomial([1])))
}

fn power(base: Polynomial, exponent: u64, modulus: Polynomial) -> Polynomial {
  require base.degree() == 1, not modulus.is_zero()
  claim result.degree() < modulus.degree()
  claim if modulus.degree() > 0 {
    any quotient: Quotient { quotient.makes_power(modulus, result, base, exponent) }
  }

  var product = Polynomial([1])
  spec var quotient = Quotient { coefficients: [] }
  spec var reached = 0
  for bit in reverse 0..64 {
    invariant reached == if bit == 64 { 0 } else { exponent >> bit }
    invariant product.degree() < modulus.degree() or (bit == 64 and product.degree() == 0)

    spec before = product
    product = product.times(product)
    proof if modulus.degree() > 0 {
      power_squares(quotient, modulus, before, product, base, reached)
    }

    spec quotient = quotient.squared(modulus, before)
    spec reached = 2 * reached
    if (exponent >> bit) & 1 == 1 {
      spec square = product
      product = base.times(product)
      proof if modulus.degree() > 0 {
        power_grows(quotient, modulus, square, product, base, reached)
      }

      spec quotient = quotient.times(base)
      spec reached += 1
    }

    division = product.divided_by(modulus)
    proof if modulus.degree() > 0 {
      power_reduces(quotient, modulus, product, division, base, reached)
    }

    spec quotient = quotient.plus(division.quotient)
    product = division.remainder
  }

  product
}

fn common_factor(take a: Polynomial, take b: Polynomial) -> Polynomial {
  proved require a.splits()
  claim result.splits()
  claim every z: Element { result.has_root(z) == (a.has_root(z) and b.has_root(z)) }

  spec (first, second) = (a, b)
  spec var cofactors = Cofactors { of_a: [1], of_b: [] }
  while not b.is_zero() {
    invariant every z: Element {
      (a.has_root(z) and b.has_root(z)) == (first.has_root(z) and second.has_root(z))
    }

    decreases b.degree()

    division = a.divided_by(b)
    proof step_keeps_factors(cofactors, first, a, b, division)
    spec cofactors = cofactors.after(division)
    a = replace(edit b, division.remainder)
  }

  proof divisor_splits(first, a, cofactors.of_a)
  a
}
