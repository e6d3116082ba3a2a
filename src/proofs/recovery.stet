// Proves that the true differences give a ratio that fits the summaries, and then pass the checks.
part of reconcile

spec fn are_quotients(samples: [Sample], first: Summary, second: Summary) -> Bool {
  samples.size == min(first.values.size, second.values.size) and every index in 0..samples.size {
    samples[index].point == first_point + index
      and samples[index].value * second.values[index] % prime == first.values[index]
  }
}

spec fn Differences.factored(self) -> Factored {
  Factored { top: @second_lacks, bottom: @first_lacks }
}

pub spec fn Differences.is_ratio(self, fitted: ratio.Ratio) -> Bool {
  fitted.top.is_product_of(@second_lacks) and fitted.bottom.is_product_of(@first_lacks)
}

pub proof fn value_is_product(files: [FileNumber], z: Int) {
  decreases files.size
  claim exact_value(files, z) == product_at(files, z)

  if files.size > 0 { value_is_product(files[..files.size - 1], z) }
}

proof fn quotient_balances(first: Int, second: Int, quotient: Int, top: Int, bottom: Int) {
  require 0 < second < prime,
    congruent(quotient * second, first),
    congruent(first * bottom, second * top)
  claim congruent(top, quotient * bottom)

  field.product_is_zero(second, top - quotient * bottom)
}

proof fn truth_fits(truth: Differences, first: Summary, second: Summary, samples: [Sample]) {
  require truth.accounts_for(first, second), are_quotients(samples, first, second)
  claim truth.factored().fits(samples)

  prove every i in 0..samples.size {
    congruent(
      product_at(truth.second_lacks, samples[i].point),
      samples[i].value * product_at(truth.first_lacks, samples[i].point),
    )
  } by {
    z = first_point + i
    value_is_product(truth.first_lacks, z)
    value_is_product(truth.second_lacks, z)  // Likewise for the other side.
    quotient_balances(
      first.values[i],
      second.values[i],
      samples[i].value,
      exact_value(truth.second_lacks, z),
      exact_value(truth.first_lacks, z),
    )
  }
}

proof fn sorted_is_permutation(files: [FileNumber], sorted: [FileNumber]) {
  require files.all_distinct(file => file), rises(sorted)
  require every file: FileNumber { sorted.has(file) == files.has(file) }
  claim is_permutation(files, sorted)
}

proof fn sorted_truth_explains(
  truth: Differences,
  found: Differences,
  first: Summary,
  second: Summary,
) {
  require truth.accounts_for(first, second), truth.count() <= shared_capacity(first, second)
  require rises(found.first_lacks), rises(found.second_lacks)
  require every file: FileNumber { found.first_lacks.has(file) == truth.first_lacks.has(file) }
  require every file: FileNumber { found.second_lacks.has(file) == truth.second_lacks.has(file) }
  claim found.explains(first, second)

  sorted_is_permutation(truth.first_lacks, found.first_lacks)
  sorted_is_permutation(truth.second_lacks, found.second_lacks)
  prove every index in 0..min(first.values.size, second.values.size) {
    exact_value(found.first_lacks, first_point + index)
        == exact_value(truth.first_lacks, first_point + index)
      and exact_value(found.second_lacks, first_point + index)
        == exact_value(truth.second_lacks, first_point + index)
  } by {
    summary.value_ignores_order(truth.first_lacks, found.first_lacks, first_point + index)

    // Likewise for the other side.
    summary.value_ignores_order(truth.second_lacks, found.second_lacks, first_point + index)
  }
}

// Each side's files and those that it lacks multiply to the same thing: all the files of both.
pub proof fn truth_accounts_for(
  a: [FileNumber],
  b: [FileNumber],
  first: Summary,
  second: Summary,
  truth: Differences,
) {
  require a.all_distinct(number => number), b.all_distinct(number => number)
  require first.describes(a), second.describes(b)
  require truth.first_lacks == not_in(b, a), truth.second_lacks == not_in(a, b)
  claim truth.accounts_for(first, second)

  shared_files_match(a, b)
  size_splits(a, b)
  size_splits(b, a)
  prove every index in 0..min(first.values.size, second.values.size) {
    first.values[index] * exact_value(truth.first_lacks, first_point + index) % prime
      == second.values[index] * exact_value(truth.second_lacks, first_point + index) % prime
  } by {
    z = first_point + index
    value_splits(a, b, z)
    value_splits(b, a, z)
    summary.value_ignores_order(also_in(a, b), also_in(b, a), z)
    field.product_of_remainders(exact_value(a, z), exact_value(not_in(b, a), z), prime)
    field.product_of_remainders(exact_value(b, z), exact_value(not_in(a, b), z), prime)
  }
}
