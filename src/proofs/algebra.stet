// Polynomials that only proofs work out, and the rule that the fit and the factoring rest on: a
// polynomial has no more roots than its degree.
//
// These are plain lists of whole numbers, so their sums and products are exact.
part of polynomial

// Its last coefficient isn't 0 modulo the prime, so its degree is one less than its size.
pub spec fn is_trimmed(a: [Int]) -> Bool { a.size > 0 and not congruent(a[a.size - 1], 0) }

pub spec fn are_distinct_elements(points: [Int]) -> Bool {
  points.all_distinct(z => z) and every z in points { 0 <= z < prime }
}

pub spec fn vanishes_at(a: [Int], points: [Int]) -> Bool {
  every z in points { congruent(evaluate(a, z), 0) }
}

// a + scale * b
pub spec fn sum_of(a: [Int], b: [Int], scale: Int) -> [Int] {
  decreases a.size + b.size
  claim result.size == max(a.size, b.size)
  claim every i in 0..result.size { result[i] == term(a, i) + scale * term(b, i) }

  if a.size + b.size == 0 { return [] }
  [term(a, 0) + scale * term(b, 0)] + sum_of(higher_terms(a), higher_terms(b), scale)
}

pub proof fn sum_has_value(a: [Int], b: [Int], scale: Int, z: Int) {
  decreases a.size + b.size
  claim evaluate(sum_of(a, b, scale), z) == evaluate(a, z) + scale * evaluate(b, z)

  if a.size + b.size > 0 { sum_has_value(higher_terms(a), higher_terms(b), scale, z) }
}

pub spec fn product_of(a: [Int], b: [Int]) -> [Int] {
  decreases a.size
  claim result.size == if a.size == 0 or b.size == 0 { 0 } else { a.size + b.size - 1 }
  claim if result.size > 0 { result[result.size - 1] == a[a.size - 1] * b[b.size - 1] }

  if a.size == 0 or b.size == 0 { return [] }
  sum_of([0] + product_of(a[1..], b), b, a[0])
}

pub proof fn product_has_value(a: [Int], b: [Int], z: Int) {
  decreases a.size
  claim evaluate(product_of(a, b), z) == evaluate(a, z) * evaluate(b, z)

  if a.size > 0 and b.size > 0 {
    product_has_value(a[1..], b, z)
    sum_has_value([0] + product_of(a[1..], b), b, a[0], z)
  }
}

pub proof fn product_is_trimmed(a: [Int], b: [Int]) {
  require is_trimmed(a), is_trimmed(b)
  claim is_trimmed(product_of(a, b))

  field.product_is_zero(a[a.size - 1], b[b.size - 1])
}

// The product of z - root over all the roots, multiplied out.
pub spec fn expanded(roots: [Int]) -> [Int] {
  decreases roots.size
  claim result.size == roots.size + 1 and result[roots.size] == 1

  last = roots.last() else return [1]
  product_of(expanded(roots[..roots.size - 1]), [-last, 1])
}

pub proof fn expanded_has_value(roots: [Int], z: Int) {
  decreases roots.size
  claim evaluate(expanded(roots), z) == product_at(roots, z)

  if roots.last() is some(last) {
    expanded_has_value(roots[..roots.size - 1], z)
    product_has_value(expanded(roots[..roots.size - 1]), [-last, 1], z)
  }
}

// The quotient of a by z - root.
spec fn deflated(a: [Int], root: Int) -> [Int] {
  decreases a.size
  claim result.size == max(a.size - 1, 0)
  claim if a.size > 1 { result[result.size - 1] == a[a.size - 1] }

  if a.size <= 1 { [] } else { [evaluate(a[1..], root)] + deflated(a[1..], root) }
}

proof fn deflated_has_value(a: [Int], root: Int, z: Int) {
  decreases a.size
  claim evaluate(a, z) == evaluate(deflated(a, root), z) * (z - root) + evaluate(a, root)

  if a.size > 1 { deflated_has_value(a[1..], root, z) }
}

proof fn deflated_keeps_other_roots(a: [Int], roots: [Int]) {
  require roots.size > 0, are_distinct_elements(roots), vanishes_at(a, roots)
  claim vanishes_at(deflated(a, roots[roots.size - 1]), roots[..roots.size - 1])

  last = roots[roots.size - 1]
  prove every i in 0..roots.size - 1 { congruent(evaluate(deflated(a, last), roots[i]), 0) } by {
    deflated_has_value(a, last, roots[i])
    field.product_is_zero(evaluate(deflated(a, last), roots[i]), roots[i] - last)
  }
}

pub proof fn roots_are_few(a: [Int], roots: [Int]) {
  require is_trimmed(a), are_distinct_elements(roots), vanishes_at(a, roots)
  decreases a.size
  claim roots.size < a.size

  if roots.last() is some(last) {
    deflated_keeps_other_roots(a, roots)
    roots_are_few(deflated(a, last), roots[..roots.size - 1])
  }
}

pub proof fn too_many_roots(a: [Int], roots: [Int], z: Int) {
  require are_distinct_elements(roots), vanishes_at(a, roots), roots.size >= a.size
  decreases a.size
  claim every i in 0..a.size { congruent(a[i], 0) }
  claim congruent(evaluate(a, z), 0)

  if a.size > 0 {
    top = a.size - 1
    if is_trimmed(a) { roots_are_few(a, roots) }
    prove every x in roots + [z] { congruent(evaluate(a, x), evaluate(a[..top], x)) } by {
      value_of_next_term(a, top, x)
    }

    too_many_roots(a[..top], roots, z)
  }
}

// All its roots and its highest coefficient settle a polynomial.
pub proof fn value_from_roots(a: [Int], roots: [Int], z: Int) {
  require are_distinct_elements(roots), vanishes_at(a, roots)
  require a.size == roots.size + 1, a[roots.size] == 1
  decreases a.size
  claim congruent(evaluate(a, z), product_at(roots, z))

  if roots.last() is some(last) {
    rest = roots[..roots.size - 1]
    deflated_keeps_other_roots(a, roots)
    value_from_roots(deflated(a, last), rest, z)
    deflated_has_value(a, last, z)
  }
}

pub proof fn product_vanishes_at_roots(roots: [Int], z: Element) {
  require every root in roots { 0 <= root < prime }
  decreases roots.size
  claim congruent(product_at(roots, z), 0) == roots.has(z)

  if roots.last() is some(last) {
    product_vanishes_at_roots(roots[..roots.size - 1], z)
    field.product_is_zero(product_at(roots[..roots.size - 1], z), z - last)
  }
}

// If a and b have all the roots of a polynomial that splits, and their degrees add up to no more
// than its own, then they split too, and share no root.
pub proof fn factors_split(roots: [Int], a: [Int], b: [Int]) {
  require are_distinct_elements(roots), is_trimmed(a), is_trimmed(b)
  require every z in roots { congruent(evaluate(a, z) * evaluate(b, z), 0) }
  require a.size - 1 + b.size - 1 <= roots.size
  claim roots_of(a).size == a.size - 1, roots_of(b).size == b.size - 1
  claim every z in roots_of(a) { not roots_of(b).has(z) }

  roots_are_few(a, roots_of(a))
  roots_are_few(b, roots_of(b))
  prove every z in roots { (roots_of(a) + roots_of(b)).has(z) } by {
    field.product_is_zero(evaluate(a, z), evaluate(b, z))
  }

  pigeonhole(roots, z => z, roots_of(a) + roots_of(b))
}

pub proof fn same_values_same_polynomial(a: Polynomial, b: Polynomial, points: [Int]) {
  require are_distinct_elements(points), a.degree() < points.size, b.degree() < points.size
  require every z in points { congruent(a.value(z), b.value(z)) }
  claim a == b

  gap = sum_of(a.coefficients, b.coefficients, -1)
  prove every z in points { congruent(evaluate(gap, z), 0) } by {
    sum_has_value(a.coefficients, b.coefficients, -1, z)
  }

  too_many_roots(gap, points, 0)
}

pub proof fn is_settled_by_roots(a: Polynomial, roots: [Int]) {
  require are_distinct_elements(roots), every root in roots { a.has_root(root) }
  require a.degree() == roots.size, a.coefficients[roots.size] == 1
  claim a.is_product_of(roots)

  prove every z: Element { congruent(a.value(z), product_at(roots, z)) } by {
    value_from_roots(a.coefficients, roots, z)
  }
}

pub proof fn product_splits(a: Polynomial, roots: [Int]) {
  require are_distinct_elements(roots), a.is_product_of(roots)
  claim a.splits() and every z: Element { a.has_root(z) == roots.has(z) }

  prove every z: Element { a.has_root(z) == roots.has(z) } by {
    product_vanishes_at_roots(roots, z)
  }

  roots_are_few(a.coefficients, a.roots())
  pigeonhole(roots, z => z, a.roots())
}
