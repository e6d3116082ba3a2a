// Proves that a polynomial splits just when it divides z^prime - z.
//
// By Fermat's little theorem, every number is a root of z^prime - z. So a divisor of it has to
// supply all the roots that the quotient's degree has no room for.
part of roots

// The first `count` multiples of a, reduced.
spec fn multiples(a: Int, count: Int) -> [Int] {
  opaque

  require count >= 0
  decreases count
  claim result.size == count and every i in 0..count { result[i] == a * (i + 1) % prime }

  if count == 0 { [] } else { multiples(a, count - 1) + [a * count % prime] }
}

proof fn product_of_multiples(a: Int, count: Int) {
  require a > 0, count >= 0
  decreases count
  claim congruent(
    product_at(multiples(a, count), 0),
    a.power(count) * product_at(range_list(1, count + 1), 0),
  )

  if count > 0 { product_of_multiples(a, count - 1) }
}

// The multiples of a are the nonzero numbers again, in another order, so they have the same
// product.
proof fn fermat(a: Element, exponent: Int) {
  require exponent == prime
  claim congruent(Int(a).power(exponent), a)

  if a != 0 {
    count = exponent - 1
    (numbers, moved) = (range_list(1, exponent), multiples(a, count))
    prove every i in 0..count {
      every j in 0..i { moved[i] != moved[j] }
    } by {
      field.product_is_zero(a, i - j)
    }

    prove every i in 0..count { congruent(evaluate(expanded(numbers), moved[i]), 0) } by {
      field.product_is_zero(a, i + 1)
      prove numbers[moved[i] - 1] == moved[i]
      polynomial.product_vanishes_at_roots(numbers, u64(moved[i]))
    }

    polynomial.value_from_roots(expanded(numbers), moved, 0)
    polynomial.expanded_has_value(numbers, 0)
    product_of_multiples(a, count)
    polynomial.product_vanishes_at_roots(numbers, 0)
    field.product_is_zero(Int(a).power(count) - 1, product_at(numbers, 0))
  }
}

// What `power` throws away as it reduces. It can be far too long for code to hold.
spec data Quotient { coefficients: List<Int> }

// self * modulus + rest is base^exponent. It has that power's values, and its degree too, since
// values alone can't tell z^prime from z.
spec fn Quotient.makes_power(
  self,
  modulus: Polynomial,
  rest: Polynomial,
  base: Polynomial,
  exponent: Int,
) -> Bool {
  has_degree = if @coefficients.size == 0 {
    rest.degree() == exponent
  } else {
    is_trimmed(@coefficients)
      and @coefficients.size - 1 + modulus.degree() == exponent
      and rest.degree() < exponent
  }

  exponent >= 0 and has_degree and every z: Element {
    congruent(
      base.value(z).power(exponent),
      evaluate(@coefficients, z) * modulus.value(z) + rest.value(z),
    )
  }
}

spec fn Quotient.squared(self, modulus: Polynomial, rest: Polynomial) -> Quotient {
  Quotient {
    coefficients: product_of(
      @coefficients,
      sum_of(product_of(@coefficients, modulus.coefficients), rest.coefficients, 2),
    ),
  }
}

spec fn Quotient.times(self, base: Polynomial) -> Quotient {
  Quotient { coefficients: product_of(@coefficients, base.coefficients) }
}

spec fn Quotient.plus(self, more: Polynomial) -> Quotient {
  Quotient { coefficients: sum_of(@coefficients, more.coefficients, 1) }
}

proof fn power_squares(
  quotient: Quotient,
  modulus: Polynomial,
  rest: Polynomial,
  square: Polynomial,
  base: Polynomial,
  exponent: Int,
) {
  require modulus.degree() > 0,
    quotient.makes_power(modulus, rest, base, exponent),
    square.is_times(rest, rest)
  claim quotient.squared(modulus, rest).makes_power(modulus, square, base, 2 * exponent)

  multiple = product_of(quotient.coefficients, modulus.coefficients)
  other = sum_of(multiple, rest.coefficients, 2)
  if quotient.coefficients.size > 0 {
    polynomial.product_is_trimmed(quotient.coefficients, modulus.coefficients)
  }

  prove every z: Element {
    congruent(
      base.value(z).power(2 * exponent),
      evaluate(product_of(quotient.coefficients, other), z) * modulus.value(z) + square.value(z),
    )
  } by {
    power_of_sum(base.value(z), exponent, exponent)
    polynomial.product_has_value(quotient.coefficients, modulus.coefficients, z)
    polynomial.sum_has_value(multiple, rest.coefficients, 2, z)
  }
}

proof fn power_grows(
  quotient: Quotient,
  modulus: Polynomial,
  rest: Polynomial,
  grown: Polynomial,
  base: Polynomial,
  exponent: Int,
) {
  require modulus.degree() > 0,
    base.degree() == 1,
    quotient.makes_power(modulus, rest, base, exponent),
    grown.is_times(base, rest)
  claim quotient.times(base).makes_power(modulus, grown, base, exponent + 1)

  if quotient.coefficients.size > 0 {
    polynomial.product_is_trimmed(quotient.coefficients, base.coefficients)
  }

  prove every z: Element {
    congruent(
      base.value(z).power(exponent + 1),
      evaluate(quotient.times(base).coefficients, z) * modulus.value(z) + grown.value(z),
    )
  } by {
    polynomial.product_has_value(quotient.coefficients, base.coefficients, z)
  }
}

proof fn power_reduces(
  quotient: Quotient,
  modulus: Polynomial,
  rest: Polynomial,
  division: Division,
  base: Polynomial,
  exponent: Int,
) {
  require modulus.degree() > 0,
    quotient.makes_power(modulus, rest, base, exponent),
    division.is_of(rest, modulus)
  claim quotient.plus(division.quotient).makes_power(modulus, division.remainder, base, exponent)

  prove every z: Element {
    congruent(
      base.value(z).power(exponent),
      evaluate(quotient.plus(division.quotient).coefficients, z) * modulus.value(z)
        + division.remainder.value(z),
    )
  } by {
    polynomial.sum_has_value(quotient.coefficients, division.quotient.coefficients, 1, z)
  }
}

// The quotient drops out at the modulus's roots.
proof fn power_at_root(
  modulus: Polynomial,
  rest: Polynomial,
  base: Polynomial,
  exponent: Int,
  z: Element,
) {
  require any quotient: Quotient { quotient.makes_power(modulus, rest, base, exponent) }
  require modulus.has_root(z)
  claim congruent(rest.value(z), base.value(z).power(exponent))
}

proof fn divisor_has_all_roots(
  whole: Polynomial,
  base: Polynomial,
  low: Division,
  quotient: Quotient,
  exponent: Int,
) {
  require exponent == prime, whole.degree() > 0, base.degree() == 1, low.is_of(base, whole)
  require quotient.makes_power(whole, low.remainder, base, exponent)
  require every z: Element { congruent(base.value(z).power(exponent), base.value(z)) }
  claim whole.splits()

  other = sum_of(quotient.coefficients, low.quotient.coefficients, -1)
  numbers = range_list(0, exponent)
  prove every i in 0..exponent {
    congruent(whole.value(numbers[i]) * evaluate(other, numbers[i]), 0)
  } by {
    z = u64(i)
    polynomial.sum_has_value(quotient.coefficients, low.quotient.coefficients, -1, z)
  }

  polynomial.factors_split(numbers, whole.coefficients, other)
}

// `high` is z^prime and `low` is z, both reduced by `whole`.
proof fn test_of_roots_is_right(
  whole: Polynomial,
  base: Polynomial,
  high: Polynomial,
  low: Division,
) {
  require not whole.is_zero(), base.degree() == 1, every z: Element { congruent(base.value(z), z) }
  require low.is_of(base, whole), high.degree() < whole.degree()
  require if whole.degree() > 0 {
    any quotient: Quotient { quotient.makes_power(whole, high, base, prime) }
  }

  claim (high == low.remainder) == whole.splits()

  prove every z: Element { congruent(base.value(z).power(prime), base.value(z)) } by {
    fermat(z, prime)
    field.congruent_powers(base.value(z), z, prime)
  }

  polynomial.roots_are_few(whole.coefficients, whole.roots())
  if whole.splits() {
    // The two remainders agree at more points than their degrees.
    prove every z in whole.roots() { congruent(high.value(z), low.remainder.value(z)) }

    polynomial.same_values_same_polynomial(high, low.remainder, whole.roots())
  } else if high == low.remainder {
    prove every quotient: Quotient {
      if quotient.makes_power(whole, high, base, prime) { whole.splits() }
    } by {
      divisor_has_all_roots(whole, base, low, quotient, prime)
    }
  }
}
