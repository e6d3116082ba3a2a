// Proves that a comparison with a list that's near enough finds the true differences, and that an
// answer which doesn't contradict one list gives the list behind the other summary.
part of mirrors

// `after` is `before`, with the files that it lacks and without those that the other side does.
spec fn leads_to(before: [FileNumber], found: Differences, after: [FileNumber]) -> Bool {
  before.all_distinct(file => file)
    and after.all_distinct(file => file)
    and found.first_lacks.all_distinct(file => file)
    and found.second_lacks.all_distinct(file => file)
    and suits(before, found)
    and every file: FileNumber {
      after.has(file)
        == (before.has(file) != (found.first_lacks.has(file) or found.second_lacks.has(file)))
    }
}

spec fn suits(files: [FileNumber], found: Differences) -> Bool {
  (every file in found.first_lacks { not files.has(file) })
    and every file in found.second_lacks { files.has(file) }
}

// Giving each side what it lacks makes them agree, in their counts and in all of the second's
// values.
spec fn evens_out(found: Differences, first: Summary, second: Summary) -> Bool {
  second.values.size <= first.values.size
    and first.file_count + found.first_lacks.size == second.file_count + found.second_lacks.size
    and every index in 0..second.values.size {
      first.values[index] * exact_value(found.first_lacks, first_point + index) % prime
        == second.values[index] * exact_value(found.second_lacks, first_point + index) % prime
    }
}

proof fn comparison_is_right(files: [FileNumber], first: Summary, sent: Summary, limit: Size) {
  require files.all_distinct(file => file), first.describes(files)
  require limit <= sent.capacity() <= first.capacity()
  claim every truth: List<FileNumber> {
    if is_within(limit, sent, truth, files) {
      reconcile.fit(first, sent, limit) returns fitted
        and reconcile.factor(fitted, first, sent) returns found
        and is_difference(found, files, truth)
    }
  } by {
    real = Differences { first_lacks: not_in(truth, files), second_lacks: not_in(files, truth) }
    reconcile.truth_accounts_for(files, truth, first, sent, real)

    // So there's an answer, and only the true one can have passed the checks.
    if reconcile.fit(first, sent, limit) returns fitted
        and reconcile.factor(fitted, first, sent) returns found {
      prove every file: FileNumber {
        found.first_lacks.has(file) == (truth.has(file) and not files.has(file))
          and found.second_lacks.has(file) == (files.has(file) and not truth.has(file))
      } by {
        reconcile.only_the_truth_explains(files, truth, first, sent, found, file)
      }
    }
  }
}

proof fn counts_bound_differences(files: [FileNumber], sent: Summary) {
  require files.all_distinct(file => file)
  claim every truth: List<FileNumber> {
    if truth.all_distinct(file => file) and sent.describes(truth) {
      (files.size - sent.file_count).abs() <= not_in(files, truth).size + not_in(truth, files).size
    }
  } by {
    reconcile.sizes_differ_by_surplus(files, truth)
  }
}

proof fn filled_lists_match(before: [FileNumber], found: Differences, after: [FileNumber]) {
  require leads_to(before, found, after)
  claim is_permutation(before + found.first_lacks, after + found.second_lacks)

  same_files_match(before + found.first_lacks, after + found.second_lacks)
}

proof fn same_files_match(a: [FileNumber], b: [FileNumber]) {
  require a.all_distinct(file => file), b.all_distinct(file => file)
  require every file: FileNumber { a.has(file) == b.has(file) }
  claim is_permutation(a, b)
}

proof fn value_follows(before: Int, gained: Int, after: Int, lost: Int, value: Int) {
  require before > 0, gained > 0, after > 0, lost > 0, lost % prime != 0, 0 <= value < prime
  require before * gained == after * lost, before % prime * gained % prime == value * lost % prime
  claim value == after % prime

  field.factor_cancels(value, after % prime, lost)
}

proof fn summary_follows(
  before: [FileNumber],
  found: Differences,
  after: [FileNumber],
  first: Summary,
  second: Summary,
) {
  require leads_to(before, found, after), first.describes(before)
  require evens_out(found, first, second)
  claim second.describes(after)

  filled_lists_match(before, found, after)
  prove every index in 0..second.values.size {
    second.values[index] == exact_value(after, first_point + index) % prime
  } by {
    z = first_point + index
    summary.value_ignores_order(before + found.first_lacks, after + found.second_lacks, z)
    summary.value_of_joined(before, found.first_lacks, z)
    summary.value_of_joined(after, found.second_lacks, z)
    prove summary.value_at(found.second_lacks, index) == exact_value(found.second_lacks, z) % prime
    value_follows(
      exact_value(before, z),
      exact_value(found.first_lacks, z),
      exact_value(after, z),
      exact_value(found.second_lacks, z),
      second.values[index],
    )
  }
}
