// Proves that the fit finds the true ratio.
//
// If two ratios pass through the samples, then their cross products agree at each of the points.
// With more points than the products' degrees, they agree everywhere.
part of ratio

spec fn points_of(samples: [Sample]) -> [Int] {
  claim result.size == samples.size and every i in 0..samples.size { result[i] == samples[i].point }

  samples.map(sample => Int(sample.point))
}

// ratio.top * truth.bottom - ratio.bottom * truth.top
spec fn cross(ratio: Ratio, truth: Factored) -> [Int] {
  sum_of(
    product_of(ratio.top.coefficients, expanded(truth.bottom)),
    product_of(ratio.bottom.coefficients, expanded(truth.top)),
    -1,
  )
}

proof fn cross_has_value(ratio: Ratio, truth: Factored, z: Int) {
  claim evaluate(cross(ratio, truth), z)
    == ratio.top.value(z) * product_at(truth.bottom, z)
      - ratio.bottom.value(z) * product_at(truth.top, z)

  (top, bottom) = (expanded(truth.top), expanded(truth.bottom))
  polynomial.expanded_has_value(truth.top, z)
  polynomial.expanded_has_value(truth.bottom, z)  // Likewise for the bottom.
  polynomial.product_has_value(ratio.top.coefficients, bottom, z)
  polynomial.product_has_value(ratio.bottom.coefficients, top, z)  // And the other product.
  polynomial.sum_has_value(
    product_of(ratio.top.coefficients, bottom),
    product_of(ratio.bottom.coefficients, top),
    -1,
    z,
  )
}

proof fn cross_vanishes(ratio: Ratio, truth: Factored, samples: [Sample]) {
  require ratio.fits(samples), truth.fits(samples)
  claim vanishes_at(cross(ratio, truth), points_of(samples))

  prove every sample in samples { congruent(evaluate(cross(ratio, truth), sample.point), 0) } by {
    z = sample.point
    cross_has_value(ratio, truth, z)
  }
}

// A step subtracts the same multiple of the current ratio from both parts of the previous one.
proof fn step_still_fits(
  previous: Ratio,
  current: Ratio,
  division: Division,
  bottom: Polynomial,
  samples: [Sample],
) {
  require previous.fits(samples), current.fits(samples), division.is_of(previous.top, current.top)
  require every z: Element {
    congruent(
      bottom.value(z),
      previous.bottom.value(z) - division.quotient.value(z) * current.bottom.value(z),
    )
  }

  claim Ratio { top: division.remainder, bottom }.fits(samples)
}

// No sample's value is 0, so a top of 0 would give the bottom a root at every point.
proof fn top_is_nonzero(ratio: Ratio, samples: [Sample]) {
  require samples.all_distinct(sample => sample.point), ratio.fits(samples)
  require 0 <= ratio.bottom.degree() < samples.size
  claim not ratio.top.is_zero()

  if ratio.top.is_zero() {
    prove every sample in samples { ratio.bottom.has_root(sample.point) } by {
      field.product_is_zero(sample.value, ratio.bottom.value(sample.point))
    }

    polynomial.roots_are_few(ratio.bottom.coefficients, points_of(samples))
  }
}

pub proof fn has_true_roots(ratio: Ratio, truth: Factored, samples: [Sample]) {
  require samples.all_distinct(sample => sample.point), ratio.fits(samples), truth.fits(samples)
  require 0 <= ratio.top.degree() < samples.size - truth.bottom.size
  require 0 <= ratio.bottom.degree() < samples.size - truth.top.size
  claim every root in truth.top { ratio.top.has_root(root) }
  claim every root in truth.bottom { ratio.bottom.has_root(root) }
  claim truth.top.size <= ratio.top.degree(), truth.bottom.size <= ratio.bottom.degree()

  cross_vanishes(ratio, truth, samples)
  prove every z: Element {
    (not truth.top.has(z) or ratio.top.has_root(z))
      and (not truth.bottom.has(z) or ratio.bottom.has_root(z))
  } by {
    polynomial.too_many_roots(cross(ratio, truth), points_of(samples), z)
    cross_has_value(ratio, truth, z)
    polynomial.product_vanishes_at_roots(truth.top, z)
    polynomial.product_vanishes_at_roots(truth.bottom, z)  // Likewise for the bottom.
    field.product_is_zero(ratio.top.value(z), product_at(truth.bottom, z))
    field.product_is_zero(ratio.bottom.value(z), product_at(truth.top, z))
  }

  polynomial.roots_are_few(ratio.top.coefficients, truth.top)
  polynomial.roots_are_few(ratio.bottom.coefficients, truth.bottom)
}

// Cross products of different degrees don't cancel, so the larger has to allow a root at each
// point.
proof fn uneven_cross_is_large(ratio: Ratio, truth: Factored, samples: [Sample]) {
  require samples.all_distinct(sample => sample.point), ratio.fits(samples), truth.fits(samples)
  require not ratio.top.is_zero()

  spec left = ratio.top.degree() + truth.bottom.size
  spec right = if ratio.bottom.is_zero() { -1 } else { ratio.bottom.degree() + truth.top.size }
  claim left == right or max(left, right) >= samples.size

  if left != right {
    cross_vanishes(ratio, truth, samples)
    prove is_trimmed(cross(ratio, truth))  // Only one product reaches the highest term.
    polynomial.roots_are_few(cross(ratio, truth), points_of(samples))
  }
}

// The current ratio's cross products are even, so the previous one's aren't. That makes the true
// bottom as large as the current one.
proof fn is_in_lowest_terms(previous: Ratio, current: Ratio, truth: Factored, samples: [Sample]) {
  require samples.all_distinct(sample => sample.point), truth.fits(samples)
  require previous.fits(samples), current.fits(samples)
  require current.top.degree() < previous.top.degree()
  require previous.bottom.degree() < current.bottom.degree()
  require previous.top.degree() + current.bottom.degree() == samples.size
  require 0 <= current.top.degree() < samples.size - truth.bottom.size
  require 0 <= current.bottom.degree() < samples.size - truth.top.size
  claim current.top.degree() <= truth.top.size, current.bottom.degree() <= truth.bottom.size

  uneven_cross_is_large(current, truth, samples)
  uneven_cross_is_large(previous, truth, samples)
}

// The two cross products are equal at z.
pub spec fn Ratio.meets(self, other: Factored, z: Int) -> Bool {
  congruent(
    @top.value(z) * product_at(other.bottom, z),
    @bottom.value(z) * product_at(other.top, z),
  )
}

// Unlike the truth above, `other` needn't be in lowest terms, and the points can be any.
pub proof fn has_uncanceled_roots(ratio: Ratio, other: Factored, points: [Int]) {
  require are_distinct_elements(points), every z in points { ratio.meets(other, z) }
  require every z in other.top + other.bottom { 0 <= z < field.prime }
  require ratio.top.degree() + other.bottom.size < points.size
  require ratio.bottom.degree() + other.top.size < points.size
  claim every z: Element {
    if other.top.has(z) and not other.bottom.has(z) { ratio.top.has_root(z) }
  }

  claim every z: Element {
    if other.bottom.has(z) and not other.top.has(z) { ratio.bottom.has_root(z) }
  }

  prove every z in points { congruent(evaluate(cross(ratio, other), z), 0) } by {
    cross_has_value(ratio, other, z)
  }

  prove every z: Element {
    (not other.top.has(z) or other.bottom.has(z) or ratio.top.has_root(z))
      and (not other.bottom.has(z) or other.top.has(z) or ratio.bottom.has_root(z))
  } by {
    polynomial.too_many_roots(cross(ratio, other), points, z)
    cross_has_value(ratio, other, z)
    polynomial.product_vanishes_at_roots(other.top, z)
    polynomial.product_vanishes_at_roots(other.bottom, z)  // Likewise for the bottom.
    field.product_is_zero(ratio.top.value(z), product_at(other.bottom, z))
    field.product_is_zero(ratio.bottom.value(z), product_at(other.top, z))
  }
}
