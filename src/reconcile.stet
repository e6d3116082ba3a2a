// Recovers the differences between two lists from their summaries.
//
// Dividing one summary's values by the other's cancels the files that both hold. What's left is a
// ratio whose top has the files that only the first holds as its roots, and whose bottom has those
// that only the second holds.
//
// The terms in the claims here are defined in proofs/reconcile_terms.stet. What those claims mean
// for two lists is in proofs/reconcile_theorems.stet.
import ./field { Element, congruent, prime }
import ./polynomial { Polynomial, product_at }
import ./ratio { Factored, Ratio, Sample }
import ./roots
import ./summary { FileNumber, Summary, exact_value, first_point, value_at, values_beyond_capacity }

part proofs/reconcile_terms, proofs/reconcile_theorems, proofs/exactness, proofs/recovery

// Each list is in rising order.
pub data Differences { first_lacks: List<FileNumber>, second_lacks: List<FileNumber> }

// At least this many files differ, which is more than could be recovered.
pub data TooShort { at_least: Size }

// A ratio gives all the values, but no two lists of files could give that ratio.
pub data Inconsistent {}

pub fn compare(first: Summary, second: Summary) -> Differences {
  claim if succeeds { result.explains(first, second) }
  claim every truth: Differences {
    if truth.accounts_for(first, second) and truth.count() <= shared_capacity(first, second) {
      succeeds
    }
  }

  claim every truth: Differences {
    if truth.accounts_for(first, second) and is_just_over(truth.count(), first, second) {
      fails TooShort(_)
    }
  }

  claim if fails TooShort { at_least } {
    at_least > shared_capacity(first, second)
      and (at_least == shared_capacity(first, second) + 1
        or at_least == (first.file_count - second.file_count).abs())
  }

  claim never panics
  claim terminates

  fitted = fit(first, second, min(first.capacity(), second.capacity()))
  factor(fitted, first, second)
}

// The first half of a comparison finds a ratio of at most `limit` differences that gives all the
// values that both summaries have. Its time grows with the square of the limit.
pub fn fit(first: Summary, second: Summary, limit: Size) -> Ratio fails TooShort {
  proved require limit <= shared_capacity(first, second)
  claim if succeeds { joins(result, first, second) and result.degree() <= limit }
  claim if succeeds { not result.top.is_zero() and not result.bottom.is_zero() }
  claim every truth: Differences {
    if truth.accounts_for(first, second) and truth.count() <= limit {
      succeeds and truth.is_ratio(result)
    }
  }

  claim every truth: Differences {
    if truth.accounts_for(first, second) and is_just_over(truth.count(), first, second) { fails }
  }

  claim if fails TooShort(short) {
    short.at_least > limit
      and (short.at_least == limit + 1
        or short.at_least == (first.file_count - second.file_count).abs())
  }

  claim never panics
  claim terminates

  surplus = first.file_count - second.file_count
  if surplus.abs() > limit { fail TooShort { at_least: surplus.abs() } }

  // The top's degree is the bottom's plus the surplus, and together they're within the limit.
  shared = min(first.values.size, second.values.size)
  spec samples = List.filled_by(shared, index => quotient(first, second, index))
  fit_samples = List.filled_by(limit + 1, index => quotient(first, second, index))
  fitted = ratio.fit(fit_samples, (limit + surplus) / 2)
  prove every truth: Differences {
    if truth.accounts_for(first, second) and truth.count() <= limit {
      truth.is_ratio(fitted) and fitted.fits(samples)
    }
  } by {
    truth_fits(truth, first, second, samples)
  }

  // The other values are the real test, but rescaling may have moved the ratio off the first ones.
  for index in reverse 0..shared {
    if not fitted.matches(quotient(first, second, index)) { fail TooShort { at_least: limit + 1 } }
  }

  prove every truth: Differences {
    if truth.accounts_for(first, second) { not is_just_over(truth.count(), first, second) }
  } by {
    truth_fits(truth, first, second, samples)
    ratio.has_true_roots(fitted, truth.factored(), samples)
  }

  fitted
}

// One of the first summary's values, divided by the second's.
fn quotient(first: Summary, second: Summary, index: Size) -> Sample {
  require index < first.values.size, index < second.values.size

  Sample {
    point: summary.point(index),
    value: field.divide(first.values[index], second.values[index]),
  }
}

// The second half finds the files, which are the ratio's roots. It takes far longer, if many files
// differ.
pub fn factor(fitted: Ratio, first: Summary, second: Summary) -> Differences fails Inconsistent {
  require not fitted.top.is_zero(), not fitted.bottom.is_zero()
  claim if succeeds { result.explains(first, second) }
  claim every truth: Differences {
    if truth.accounts_for(first, second)
        and truth.count() <= shared_capacity(first, second)
        and truth.is_ratio(fitted) {
      succeeds
    }
  }

  found = Differences { first_lacks: files_in(fitted.bottom), second_lacks: files_in(fitted.top) }
  prove every truth: Differences {
    if truth.accounts_for(first, second)
        and truth.count() <= shared_capacity(first, second)
        and truth.is_ratio(fitted) {
      found.explains(first, second)
    }
  } by {
    sorted_truth_explains(truth, found, first, second)
  }

  if not found.passes_checks(first, second) { fail Inconsistent {} }
  found
}

fn files_in(side: Polynomial) -> List<FileNumber> fails Inconsistent {
  require not side.is_zero()
  claim every files: List<FileNumber> {
    if files.all_distinct(file => file) and side.is_product_of(files) {
      succeeds and rises(result) and every file: FileNumber { result.has(file) == files.has(file) }
    }
  }

  prove every files: List<FileNumber> {
    if files.all_distinct(file => file) and side.is_product_of(files) {
      side.splits() and every z: Element { side.has_root(z) == files.any(file => file == z) }
    }
  } by {
    polynomial.product_splits(side, files)
  }

  numbers = roots.find(side) else fail Inconsistent {}
  numbers.map(number => FileNumber.of(number) else fail Inconsistent {})
}

// This uses only the files that would be listed, so it doesn't trust the fit or the factoring.
fn Differences.passes_checks(self, first: Summary, second: Summary) -> Bool {
  claim result == @explains(first, second)

  shared = min(first.values.size, second.values.size)
  if @first_lacks.size + @second_lacks.size + values_beyond_capacity > shared { return false }
  if not is_rising(@first_lacks) or not is_rising(@second_lacks) { return false }
  if @first_lacks.any(file => @second_lacks.has(file)) { return false }
  if @first_lacks.size > second.file_count { return false }
  if first.file_count + @first_lacks.size != second.file_count + @second_lacks.size { return false }

  for index in 0..shared {
    first_filled = field.multiply(first.values[index], value_at(@first_lacks, index))
    second_filled = field.multiply(second.values[index], value_at(@second_lacks, index))
    if first_filled != second_filled { return false }
  }

  true
}

fn is_rising(files: [FileNumber]) -> Bool {
  claim result == rises(files)

  for i in 1..files.size {
    if files[i - 1] >= files[i] { return false }
  }

  true
}
