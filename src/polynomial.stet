// Polynomials in z, with coefficients modulo the prime.
import ./field { Element, congruent, prime }

part proofs/polynomial, proofs/algebra

// The constant comes first. The polynomial 0 has no coefficients.
pub type Polynomial { pub readonly coefficients: List<Element> } where coefficients.last() != 0

pub data Division { quotient: Polynomial, remainder: Polynomial }

// The value at z of the polynomial with these coefficients, as a whole number of any size.
pub spec fn evaluate(coefficients: [Int], z: Int) -> Int {
  decreases coefficients.size

  if coefficients.size == 0 { 0 } else { coefficients[0] + z * evaluate(coefficients[1..], z) }
}

pub inline spec fn Polynomial.value(self, z: Int) -> Int { evaluate(@coefficients, z) }

pub spec fn Polynomial.has_root(self, z: Int) -> Bool { congruent(@value(z), 0) }

// All the roots that it has modulo the prime, in rising order.
pub spec fn roots_of(coefficients: [Int]) -> [Int] {
  opaque

  claim result.strictly_sorted((a, b) => a < b)
  claim every z in result { 0 <= z < prime and congruent(evaluate(coefficients, z), 0) }
  claim every z: Element { result.has(z) == congruent(evaluate(coefficients, z), 0) }

  range_list(0, prime).filter(z => congruent(evaluate(coefficients, z), 0))
}

pub inline spec fn Polynomial.roots(self) -> [Int] { roots_of(@coefficients) }

// It has as many different roots as its degree.
pub spec fn Polynomial.splits(self) -> Bool { @roots().size == @degree() }

// It splits, and its roots are some of the other's.
pub spec fn Polynomial.is_factor_of(self, other: Polynomial) -> Bool {
  @splits() and every z: Element {
    if @has_root(z) { other.has_root(z) }
  }
}

// The product of z - root over all the roots, as a whole number of any size.
pub spec fn product_at(roots: [Int], z: Int) -> Int {
  last = roots.last() else return 1
  product_at(roots[..roots.size - 1], z) * (z - last)
}

pub spec fn Polynomial.is_product_of(self, roots: [Int]) -> Bool {
  @degree() == roots.size and every z: Element { congruent(@value(z), product_at(roots, z)) }
}

// The coefficient of z^i, for any i.
pub spec fn term(coefficients: [Int], i: Int) -> Int {
  if 0 <= i < coefficients.size { coefficients[i] } else { 0 }
}

pub fn Polynomial.new(take coefficients: List<Element>) -> Polynomial {
  claim result.coefficients.is_prefix_of(coefficients)
  claim every i in result.coefficients.size..coefficients.size { coefficients[i] == 0 }
  claim every z: Element { result.value(z) == evaluate(coefficients, z) }

  spec given = coefficients
  while coefficients.last() == 0 { _ = coefficients.pop() }

  prove every z: Element { evaluate(coefficients, z) == evaluate(given, z) } by {
    zeros_add_nothing(coefficients, given, z)
  }

  Polynomial { coefficients }
}

// z - root
pub fn with_root(root: Element) -> Polynomial {
  claim result.degree() == 1
  claim every z: Element { congruent(result.value(z), z - root) }

  Polynomial([field.subtract(0, root), 1])
}

pub fn Polynomial.is_zero(self) -> Bool { @coefficients.is_empty() }

// The degree of 0 is -1.
pub fn Polynomial.degree(self) -> Int { @coefficients.size - 1 }

pub fn Polynomial.at(self, z: Element) -> Element {
  claim congruent(result, @value(z))

  var value: Element = 0
  for coefficient in reverse @coefficients {
    value = field.add(field.multiply(value, z), coefficient)
  }

  value
}

pub fn Polynomial.plus_multiple(self, other: Polynomial, scale: Element) -> Polynomial {
  claim every z: Element {
    congruent(result.value(z), @value(z) + scale * other.value(z))
  }

  claim result.degree() <= max(@degree(), other.degree())
  claim if scale != 0 and other.degree() > @degree() { result.degree() == other.degree() }

  var sum = copy @coefficients
  sum.grow_to(other.coefficients.size, 0)
  add_multiple(edit sum, other.coefficients, scale)
  proof field.product_is_zero(term(other.coefficients, other.degree()), scale)
  prove every z: Element {
    congruent(evaluate(sum, z), @value(z) + scale * other.value(z))
  } by {
    value_of_sum(sum, @coefficients, other.coefficients, scale, 0, z)
  }

  Polynomial(sum)
}

pub fn Polynomial.minus(self, other: Polynomial) -> Polynomial {
  claim every z: Element { congruent(result.value(z), @value(z) - other.value(z)) }
  claim if other.degree() > @degree() { result.degree() == other.degree() }

  @plus_multiple(other, prime - 1)
}

pub spec fn Polynomial.is_times(self, a: Polynomial, b: Polynomial) -> Bool {
  @degree() == (if a.is_zero() or b.is_zero() { -1 } else { a.degree() + b.degree() })
    and every z: Element { congruent(@value(z), a.value(z) * b.value(z)) }
}

pub fn Polynomial.times(self, other: Polynomial) -> Polynomial {
  claim result.is_times(self, other)

  var product: List<Element> = List.filled(@coefficients.size + other.coefficients.size, 0)
  prove every z: Element { evaluate(product, z) == 0 } by { zeros_add_nothing([], product, z) }
  for shift, coefficient in @coefficients {
    invariant every z: Element {
      congruent(evaluate(product, z), evaluate(@coefficients[..shift], z) * other.value(z))
    }

    invariant every i in 0..product.size {
      if shift == 0 or other.is_zero() or i >= shift + other.degree() { product[i] == 0 }
    }

    invariant if shift > 0 and not other.is_zero() and @coefficients[shift - 1] != 0 {
      product[shift - 1 + other.degree()] != 0
    }

    spec before = product
    add_multiple(edit product[shift..], other.coefficients, coefficient)
    proof field.product_is_zero(term(other.coefficients, other.degree()), coefficient)
    prove every z: Element {
      congruent(evaluate(product, z), evaluate(@coefficients[..shift + 1], z) * other.value(z))
    } by {
      value_of_sum(product, before, other.coefficients, coefficient, shift, z)
      value_of_next_term(@coefficients, shift, z)
    }
  }

  Polynomial(product)
}

pub spec fn Division.is_of(self, dividend: Polynomial, divisor: Polynomial) -> Bool {
  @remainder.degree() < divisor.degree()
    and @quotient.degree() == max(dividend.degree() - divisor.degree(), -1)
    and (dividend.degree() >= divisor.degree() or @remainder == dividend)
    and every z: Element {
      congruent(dividend.value(z), @quotient.value(z) * divisor.value(z) + @remainder.value(z))
    }
}

pub fn Polynomial.divided_by(self, divisor: Polynomial) -> Division {
  require not divisor.is_zero()
  claim result.is_of(self, divisor)

  reciprocal = field.inverse(divisor.coefficients[divisor.degree()])
  var remainder = copy @coefficients
  var quotient: List<Element> = List.filled(max(@degree() - divisor.degree() + 1, 0), 0)
  spec steps = quotient.size
  for shift in reverse 0..quotient.size {
    invariant every z: Element {
      congruent(
        @value(z),
        Int(z).power(shift) * evaluate(quotient[shift..], z) * divisor.value(z)
          + evaluate(remainder, z),
      )
    }

    invariant every i in shift + divisor.degree()..remainder.size { remainder[i] == 0 }
    invariant if shift == steps { remainder == @coefficients } else { quotient[steps - 1] != 0 }

    spec before = remainder
    quotient[shift] = field.multiply(remainder[shift + divisor.degree()], reciprocal)
    add_multiple(edit remainder[shift..], divisor.coefficients, field.subtract(0, quotient[shift]))
    spec scale = field.subtract(0, quotient[shift])
    proof leading_term_cancels(
      before[shift + divisor.degree()],
      divisor.coefficients[divisor.degree()],
      reciprocal,
      quotient[shift],
      scale,
    )
    prove every z: Element {
      congruent(
        @value(z),
        Int(z).power(shift) * evaluate(quotient[shift..], z) * divisor.value(z)
          + evaluate(remainder, z),
      )
    } by {
      value_of_sum(remainder, before, divisor.coefficients, scale, shift, z)
      value_of_lower_term(quotient, shift, z)
    }
  }

  Division { quotient: Polynomial(quotient), remainder: Polynomial(remainder) }
}

// Scales it so that its highest coefficient is 1, which keeps its roots.
pub fn Polynomial.monic(self) -> Polynomial {
  require not @is_zero()
  claim result.degree() == @degree() and result.coefficients[@degree()] == 1
  claim every z: Element { result.has_root(z) == @has_root(z) }

  reciprocal = field.inverse(@coefficients[@degree()])
  scaled = @coefficients.map(coefficient => field.multiply(coefficient, reciprocal))
  prove every z: Element { congruent(evaluate(scaled, z), 0) == @has_root(z) } by {
    value_of_sum(scaled, [], @coefficients, reciprocal, 0, z)
    field.product_is_zero(reciprocal, @value(z))
  }

  Polynomial(scaled)
}

// Nearly all of a comparison's time is spent here.
fn add_multiple(edit target: [Element], source: [Element], scale: Element) {
  require source.size <= target.size
  claim every i in 0..source.size {
    target[i] == ((old target)[i] + source[i] * scale % prime) % prime
  }

  claim every i in source.size..target.size { target[i] == (old target)[i] }

  for i, coefficient in source {
    target[i] = field.add(target[i], field.multiply(coefficient, scale))
  }
}
