// Fits a ratio of two polynomials to some values.
import ./field { Element, Nonzero }
import ./polynomial { Polynomial }

pub data Sample { point: Element, value: Nonzero }
pub data Ratio { top: Polynomial, bottom: Polynomial }

pub fn Ratio.matches(self, sample: Sample) -> Bool {
  @top.at(sample.point) == field.multiply(sample.value, @bottom.at(sample.point))
}

// Returns a ratio of monic polynomials whose top has a degree of at most `top_degree`, and whose
// degrees add up to less than the number of samples. If such a ratio passes through the samples,
// this is that one, in lowest terms. If none does, the result means nothing, so check it.
//
// The points have to differ.
pub fn fit(samples: [Sample], top_degree: Size) -> Ratio {
  require top_degree < samples.size

  // This is the extended Euclidean algorithm, stopped partway. Both ratios always match the
  // samples, and each step lowers the top's degree and raises the bottom's. No sample's value is 0,
  // so the tops have no common factor, and reach a constant before they reach 0.
  (through_values, through_zeros) = interpolate(samples)
  var previous = Ratio { top: through_zeros, bottom: Polynomial([]) }
  var current = Ratio { top: through_values, bottom: Polynomial([1]) }
  while current.top.degree() > top_degree {
    division = previous.top.divided_by(current.top)
    bottom = previous.bottom.minus(division.quotient.times(current.bottom))
    previous = replace(edit current, Ratio { top: division.remainder, bottom })
  }

  Ratio { top: current.top.monic(), bottom: current.bottom.monic() }
}

// Returns the lowest polynomial that has the samples' values, by Newton's method, and the lowest
// monic one that's 0 at all their points.
fn interpolate(samples: [Sample]) -> (Polynomial, Polynomial) {
  var through_values = Polynomial([]), through_zeros = Polynomial([1])
  for sample in samples {
    error = field.subtract(sample.value, through_values.at(sample.point))
    scale = field.divide(error, through_zeros.at(sample.point))
    through_values = through_values.plus_multiple(through_zeros, scale)
    through_zeros = polynomial.with_root(sample.point).times(through_zeros)
  }

  (through_values, through_zeros)
}
