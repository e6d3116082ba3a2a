// Polynomials in z, with coefficients modulo the prime.
import ./field { Element }

// The constant comes first. The polynomial 0 has no coefficients.
pub type Polynomial { coefficients: List<Element> } where coefficients.last() != 0

pub data Division { quotient: Polynomial, remainder: Polynomial }

pub fn Polynomial.new(take coefficients: List<Element>) -> Polynomial {
  while coefficients.last() == 0 { _ = coefficients.pop() }
  Polynomial { coefficients }
}

// z - root
pub fn with_root(root: Element) -> Polynomial { Polynomial([field.subtract(0, root), 1]) }

pub fn Polynomial.is_zero(self) -> Bool { @coefficients.is_empty() }

// The degree of 0 is -1.
pub fn Polynomial.degree(self) -> Int { @coefficients.size - 1 }

pub fn Polynomial.at(self, z: Element) -> Element {
  var value: Element = 0
  for coefficient in reverse @coefficients {
    value = field.add(field.multiply(value, z), coefficient)
  }

  value
}

pub fn Polynomial.plus_multiple(self, other: Polynomial, scale: Element) -> Polynomial {
  var sum = copy @coefficients
  sum.grow_to(other.coefficients.size, 0)
  add_multiple(edit sum, other.coefficients, scale)
  Polynomial(sum)
}

pub fn Polynomial.minus(self, other: Polynomial) -> Polynomial {
  @plus_multiple(other, field.prime - 1)
}

pub fn Polynomial.times(self, other: Polynomial) -> Polynomial {
  var product: List<Element> = List.filled(@coefficients.size + other.coefficients.size, 0)
  for shift, coefficient in @coefficients {
    add_multiple(edit product[shift..], other.coefficients, coefficient)
  }

  Polynomial(product)
}

pub fn Polynomial.divided_by(self, divisor: Polynomial) -> Division {
  require not divisor.is_zero()

  reciprocal = field.inverse(divisor.coefficients[divisor.degree()])
  var remainder = copy @coefficients
  var quotient: List<Element> = List.filled(max(@degree() - divisor.degree() + 1, 0), 0)
  for shift in reverse 0..quotient.size {
    quotient[shift] = field.multiply(remainder[shift + divisor.degree()], reciprocal)
    add_multiple(edit remainder[shift..], divisor.coefficients, field.subtract(0, quotient[shift]))
  }

  Division { quotient: Polynomial(quotient), remainder: Polynomial(remainder) }
}

// Scales it so that its highest coefficient is 1, which keeps its roots.
pub fn Polynomial.monic(self) -> Polynomial {
  require not @is_zero()

  reciprocal = field.inverse(@coefficients[@degree()])
  Polynomial(@coefficients.map(coefficient => field.multiply(coefficient, reciprocal)))
}

// Nearly all of a comparison's time is spent here.
fn add_multiple(edit target: [Element], source: [Element], scale: Element) {
  require source.size <= target.size

  for i, coefficient in source {
    target[i] = field.add(target[i], field.multiply(coefficient, scale))
  }
}
