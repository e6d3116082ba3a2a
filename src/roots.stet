// Factors a polynomial into its roots, by the method of Cantor and Zassenhaus.
import ./field { Element, prime }
import ./polynomial { Polynomial }

// Returns the roots in rising order, or none unless there are as many different ones as the degree.
pub fn find(whole: Polynomial) -> List<Element>? {
  require not whole.is_zero()

  if not has_all_roots(whole) { return none }

  var roots = List<Element>(), pending: List<Polynomial> = [whole], shift: Element = 0
  while pending.pop() is some(piece) {
    if piece.degree() == 1 {
      roots.push(field.subtract(0, piece.monic().at(0)))
    } else if piece.degree() > 1 {
      factor = smaller_factor(piece, edit shift)
      pending.push(piece.divided_by(factor).quotient)
      pending.push(factor)
    }
  }

  roots.sort()
  roots
}

// z^prime - z has every number as a root once, so its divisors are just the polynomials that split
// into different roots. No other would ever finish splitting.
fn has_all_roots(whole: Polynomial) -> Bool {
  z = polynomial.with_root(0)
  power(z, prime, whole) == z.divided_by(whole).remainder
}

// Tries one shift after another until the piece splits. They wrap around, so none is out of reach.
fn smaller_factor(piece: Polynomial, edit shift: Element) -> Polynomial {
  loop {
    factor = square_part(piece, shift)
    shift = field.add(shift, 1)
    if 0 < factor.degree() < piece.degree() { return factor }
  }
}

// Returns the factor with those roots for which root - shift is a nonzero square, as about half
// are.
fn square_part(piece: Polynomial, shift: Element) -> Polynomial {
  signs = power(polynomial.with_root(shift), (prime - 1) / 2, piece)
  common_factor(piece, signs.minus(Polynomial([1])))
}

fn power(base: Polynomial, exponent: u64, modulus: Polynomial) -> Polynomial {
  var product = Polynomial([1])
  for bit in reverse 0..64 {
    product = product.times(product)
    if (exponent >> bit) & 1 == 1 { product = base.times(product) }
    product = product.divided_by(modulus).remainder
  }

  product
}

fn common_factor(take a: Polynomial, take b: Polynomial) -> Polynomial {
  while not b.is_zero() {
    remainder = a.divided_by(b).remainder
    a = replace(edit b, remainder)
  }

  a
}
