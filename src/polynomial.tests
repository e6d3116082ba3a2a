expect Polynomial([3, 0, 0]) == Polynomial([3])
expect Polynomial([0]).degree() == -1
expect Polynomial([1, 2, 3]).at(10) == 321
expect with_root(7).at(7) == 0
expect Polynomial([6, 0, 3]).monic() == Polynomial([2, 0, 1])

test "arithmetic on polynomials is arithmetic on their values" (
  a: Polynomial,
  b: Polynomial,
  z: Element,
) {
  expect a.times(b).at(z) == field.multiply(a.at(z), b.at(z))
  expect a.minus(b).at(z) == field.subtract(a.at(z), b.at(z))
  expect a.plus_multiple(b, 3).at(z) == field.add(a.at(z), field.multiply(3, b.at(z)))
}

test "a quotient and a smaller remainder make up the dividend" (a: Polynomial, b: Polynomial) {
  if b.is_zero() { return }
  division = a.divided_by(b)
  expect division.remainder.degree() < b.degree()
  expect a.minus(division.quotient.times(b)) == division.remainder
}
