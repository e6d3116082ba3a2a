// Fits a ratio of two polynomials to some values.
import ./field { Element, Nonzero, congruent }
import ./polynomial {
  Division, Polynomial, are_distinct_elements, evaluate, expanded, is_trimmed, product_at,
  product_of, sum_of, vanishes_at,
}

part proofs/ratio

pub data Sample { point: Element, value: Nonzero }
pub data Ratio { top: Polynomial, bottom: Polynomial }

// A ratio of monic polynomials, given by their roots.
pub spec data Factored { top: List<Int>, bottom: List<Int> }

// It's in lowest terms, has no repeated root, and has each sample's value.
pub spec fn Factored.fits(self, samples: [Sample]) -> Bool {
  are_distinct_elements(@top)
    and are_distinct_elements(@bottom)
    and (every root in @top { not @bottom.has(root) })
    and every sample in samples {
      congruent(product_at(@top, sample.point), sample.value * product_at(@bottom, sample.point))
    }
}

pub spec fn Ratio.passes_through(self, sample: Sample) -> Bool {
  congruent(@top.value(sample.point), sample.value * @bottom.value(sample.point))
}

pub spec fn Ratio.fits(self, samples: [Sample]) -> Bool {
  every sample in samples { @passes_through(sample) }
}

// How many differences it stands for.
pub spec fn Ratio.degree(self) -> Int { @top.degree() + @bottom.degree() }

pub fn Ratio.matches(self, sample: Sample) -> Bool {
  claim result == @passes_through(sample)

  @top.at(sample.point) == field.multiply(sample.value, @bottom.at(sample.point))
}

// Returns a ratio of monic polynomials whose top has a degree of at most `top_degree`, and whose
// degrees add up to less than the number of samples. If such a ratio passes through the samples,
// this is that one, in lowest terms. If none does, the result means nothing, so check it.
pub fn fit(samples: [Sample], top_degree: Size) -> Ratio {
  require top_degree < samples.size
  proved require samples.all_distinct(sample => sample.point)
  claim 0 <= result.top.degree() <= top_degree
  claim 0 <= result.bottom.degree() < samples.size - top_degree
  claim every truth: Factored {
    if truth.fits(samples) and truth.top.size <= top_degree < samples.size - truth.bottom.size {
      result.top.is_product_of(truth.top) and result.bottom.is_product_of(truth.bottom)
    }
  }

  claim terminates

  // This is the extended Euclidean algorithm, stopped partway. Both ratios always match the
  // samples, and each step lowers the top's degree and raises the bottom's. No sample's value is 0,
  // so the tops have no common factor, and reach a constant before they reach 0.
  (through_values, through_zeros) = interpolate(samples)
  var previous = Ratio { top: through_zeros, bottom: Polynomial([]) }
  var current = Ratio { top: through_values, bottom: Polynomial([1]) }
  while current.top.degree() > top_degree {
    invariant previous.fits(samples) and current.fits(samples)
    invariant max(current.top.degree(), top_degree) < previous.top.degree()
    invariant previous.bottom.degree() < current.bottom.degree()
    invariant previous.top.degree() + current.bottom.degree() == samples.size
    decreases current.top.degree()

    division = previous.top.divided_by(current.top)
    bottom = previous.bottom.minus(division.quotient.times(current.bottom))
    proof step_still_fits(previous, current, division, bottom, samples)
    previous = replace(edit current, Ratio { top: division.remainder, bottom })
  }

  proof top_is_nonzero(current, samples)
  fitted = Ratio { top: current.top.monic(), bottom: current.bottom.monic() }
  prove every truth: Factored {
    if truth.fits(samples) and truth.top.size <= top_degree < samples.size - truth.bottom.size {
      fitted.top.is_product_of(truth.top) and fitted.bottom.is_product_of(truth.bottom)
    }
  } by {
    has_true_roots(current, truth, samples)
    is_in_lowest_terms(previous, current, truth, samples)
    polynomial.is_settled_by_roots(fitted.top, truth.top)
    polynomial.is_settled_by_roots(fitted.bottom, truth.bottom)  // Likewise for the bottom.
  }

  fitted
}

// Returns the lowest polynomial that has the samples' values, by Newton's method, and the lowest
// monic one that's 0 at all their points.
fn interpolate(samples: [Sample]) -> (Polynomial, Polynomial) {
  proved require samples.all_distinct(sample => sample.point)
  claim result.0.degree() < samples.size and result.1.degree() == samples.size
  claim every sample in samples {
    congruent(result.0.value(sample.point), sample.value) and result.1.has_root(sample.point)
  }

  var through_values = Polynomial([]), through_zeros = Polynomial([1])
  for done, sample in samples {
    invariant through_values.degree() < done and through_zeros.degree() == done
    invariant every i in 0..done {
      congruent(through_values.value(samples[i].point), samples[i].value)
    }

    invariant every i in 0..samples.size { through_zeros.has_root(samples[i].point) == (i < done) }

    spec zeros_before = through_zeros
    error = field.subtract(sample.value, through_values.at(sample.point))
    scale = field.divide(error, through_zeros.at(sample.point))
    through_values = through_values.plus_multiple(through_zeros, scale)
    through_zeros = polynomial.with_root(sample.point).times(through_zeros)
    prove every i in 0..done + 1 {
      congruent(through_values.value(samples[i].point), samples[i].value)
    } by {
      z = samples[i].point
      field.product_is_zero(scale, zeros_before.value(z))
      field.congruent_products(scale, scale, zeros_before.at(z), zeros_before.value(z))
    }

    prove every i in 0..samples.size {
      through_zeros.has_root(samples[i].point) == (i <= done)
    } by {
      z = samples[i].point
      field.product_is_zero(polynomial.with_root(sample.point).value(z), zeros_before.value(z))
    }
  }

  (through_values, through_zeros)
}
