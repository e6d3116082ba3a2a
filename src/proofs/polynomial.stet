// How a change to the coefficients changes a polynomial's values.
part of polynomial

pub proof fn zeros_add_nothing(short: [Int], long: [Int], z: Int) {
  require short.is_prefix_of(long), every i in short.size..long.size { long[i] == 0 }
  decreases long.size
  claim evaluate(long, z) == evaluate(short, z)

  if long.size > 0 { zeros_add_nothing(higher_terms(short), long[1..], z) }
}

spec fn higher_terms(coefficients: [Int]) -> [Int] {
  if coefficients.size == 0 { [] } else { coefficients[1..] }
}

pub proof fn value_of_next_term(coefficients: [Int], i: Int, z: Int) {
  require 0 <= i < coefficients.size
  decreases i
  claim evaluate(coefficients[..i + 1], z)
    == evaluate(coefficients[..i], z) + coefficients[i] * z.power(i)

  if i > 0 { value_of_next_term(coefficients[1..], i - 1, z) }
}

// sum is a + scale * z^shift * b.
spec fn has_multiple_added(sum: [Int], a: [Int], b: [Int], scale: Int, shift: Int) -> Bool {
  shift >= 0
    and a.size <= sum.size
    and (b.size == 0 or shift + b.size <= sum.size)
    and every i in 0..sum.size { congruent(sum[i], term(a, i) + scale * term(b, i - shift)) }
}

proof fn value_of_sum(sum: [Int], a: [Int], b: [Int], scale: Int, shift: Int, z: Int) {
  require has_multiple_added(sum, a, b, scale, shift)
  decreases sum.size
  claim congruent(evaluate(sum, z), evaluate(a, z) + scale * z.power(shift) * evaluate(b, z))

  if sum.size > 0 {
    rest = higher_terms(a)
    prove evaluate(a, z) == term(a, 0) + z * evaluate(rest, z)
    if shift > 0 {
      value_of_sum(sum[1..], rest, b, scale, shift - 1, z)
    } else {
      value_of_sum(sum[1..], rest, higher_terms(b), scale, 0, z)
      field.congruent_products(
        z,
        z,
        evaluate(sum[1..], z),
        evaluate(rest, z) + scale * evaluate(higher_terms(b), z),
      )
    }
  }
}

proof fn leading_term_cancels(top: Int, lead: Int, reciprocal: Int, quotient: Int, scale: Int) {
  require congruent(lead * reciprocal, 1),
    congruent(quotient, top * reciprocal),
    congruent(scale, -quotient)
  claim congruent(top + scale * lead, 0)
}

proof fn value_of_lower_term(coefficients: [Int], i: Int, z: Int) {
  require 0 <= i < coefficients.size
  claim z.power(i) * evaluate(coefficients[i..], z)
    == z.power(i) * coefficients[i] + z.power(i + 1) * evaluate(coefficients[i + 1..], z)
}
