// Factors a polynomial into its roots, by the method of Cantor and Zassenhaus.
import ./field { Element, congruent, prime }
import ./polynomial {
  Division, Polynomial, evaluate, expanded, is_trimmed, product_at, product_of, sum_of,
}

part proofs/powers

// Returns the roots in rising order, or none unless there are as many different ones as the degree.
pub fn find(whole: Polynomial) -> List<Element>? {
  require not whole.is_zero()

  if not has_all_roots(whole) { return none }

  var roots = List<Element>(), pending: List<Polynomial> = [whole], shift: Element = 0
  while pending.pop() is some(piece) {
    if piece.degree() == 1 {
      roots.push(field.subtract(0, piece.monic().at(0)))
    } else if piece.degree() > 1 {
      factor = smaller_factor(piece, edit shift)
      pending.push(piece.divided_by(factor).quotient)
      pending.push(factor)
    }
  }

  roots.sort()
  roots
}

// z^prime - z has every number as a root once, so its divisors are just the polynomials that split
// into different roots. No other would ever finish splitting.
fn has_all_roots(whole: Polynomial) -> Bool {
  require not whole.is_zero()
  claim result == whole.splits()

  z = polynomial.with_root(0)
  (high, low) = (power(z, prime, whole), z.divided_by(whole))
  proof test_of_roots_is_right(whole, z, high, low)
  high == low.remainder
}

// Tries one shift after another until the piece splits. They wrap around, so none is out of reach.
fn smaller_factor(piece: Polynomial, edit shift: Element) -> Polynomial {
  loop {
    factor = square_part(piece, shift)
    shift = field.add(shift, 1)
    if 0 < factor.degree() < piece.degree() { return factor }
  }
}

// Returns the factor with those roots for which root - shift is a nonzero square, as about half
// are.
fn square_part(piece: Polynomial, shift: Element) -> Polynomial {
  signs = power(polynomial.with_root(shift), (prime - 1) / 2, piece)
  common_factor(piece, signs.minus(Polynomial([1])))
}

fn power(base: Polynomial, exponent: u64, modulus: Polynomial) -> Polynomial {
  require base.degree() == 1, not modulus.is_zero()
  claim result.degree() < modulus.degree()
  claim if modulus.degree() > 0 {
    any quotient: Quotient { quotient.makes_power(modulus, result, base, exponent) }
  }

  var product = Polynomial([1])
  spec var quotient = Quotient { coefficients: [] }
  spec var reached = 0
  for bit in reverse 0..64 {
    invariant reached == if bit == 64 { 0 } else { exponent >> bit }
    invariant product.degree() < modulus.degree() or (bit == 64 and product.degree() == 0)
    invariant if modulus.degree() > 0 { quotient.makes_power(modulus, product, base, reached) }

    spec before = product
    product = product.times(product)
    proof if modulus.degree() > 0 {
      power_squares(quotient, modulus, before, product, base, reached)
    }

    spec quotient = quotient.squared(modulus, before)
    spec reached = 2 * reached
    if (exponent >> bit) & 1 == 1 {
      spec square = product
      product = base.times(product)
      proof if modulus.degree() > 0 {
        power_grows(quotient, modulus, square, product, base, reached)
      }

      spec quotient = quotient.times(base)
      spec reached += 1
    }

    division = product.divided_by(modulus)
    proof if modulus.degree() > 0 {
      power_reduces(quotient, modulus, product, division, base, reached)
    }

    spec quotient = quotient.plus(division.quotient)
    product = division.remainder
  }

  product
}

fn common_factor(take a: Polynomial, take b: Polynomial) -> Polynomial {
  while not b.is_zero() {
    remainder = a.divided_by(b).remainder
    a = replace(edit b, remainder)
  }

  a
}
