// What a comparison promises about the two lists behind its summaries.
part of reconcile

// If the lists a and b differ by no more than the capacity, an answer lists every file that a side
// lacks, on that side, and no other file.
pub proof fn answer_is_exact(
  a: [FileNumber],
  b: [FileNumber],
  first: Summary,
  second: Summary,
  file: FileNumber,
) {
  require a.all_distinct(number => number), b.all_distinct(number => number)
  require first.describes(a), second.describes(b)
  require not_in(a, b).size + not_in(b, a).size <= shared_capacity(first, second)
  claim if compare(first, second) returns found {
    found.first_lacks.has(file) == (b.has(file) and not a.has(file))
      and found.second_lacks.has(file) == (a.has(file) and not b.has(file))
  }

  if compare(first, second) returns found {
    only_the_truth_explains(a, b, first, second, found, file)
  }
}

// And then there is an answer. They're never called too short or inconsistent.
pub proof fn differences_are_found(
  a: [FileNumber],
  b: [FileNumber],
  first: Summary,
  second: Summary,
) {
  require a.all_distinct(number => number), b.all_distinct(number => number)
  require first.describes(a), second.describes(b)
  require not_in(a, b).size + not_in(b, a).size <= shared_capacity(first, second)
  claim compare(first, second) succeeds

  truth_accounts_for(a, b, first, second, Differences {
    first_lacks: not_in(b, a),
    second_lacks: not_in(a, b),
  })
}

// "The lists differ by at least N files" is true of any two lists, and N is over the capacity.
pub proof fn refusal_is_true(a: [FileNumber], b: [FileNumber], first: Summary, second: Summary) {
  require a.all_distinct(number => number), b.all_distinct(number => number)
  require first.describes(a), second.describes(b)
  claim if compare(first, second) fails TooShort { at_least } {
    shared_capacity(first, second) < at_least <= not_in(a, b).size + not_in(b, a).size
  }

  truth_accounts_for(a, b, first, second, Differences {
    first_lacks: not_in(b, a),
    second_lacks: not_in(a, b),
  })
}

// Lists that are 1 to 8 files over the capacity are always called too short.
pub proof fn longer_summary_is_asked_for(
  a: [FileNumber],
  b: [FileNumber],
  first: Summary,
  second: Summary,
) {
  require a.all_distinct(number => number), b.all_distinct(number => number)
  require first.describes(a), second.describes(b)
  require is_just_over(not_in(a, b).size + not_in(b, a).size, first, second)
  claim compare(first, second) fails TooShort(_)

  truth_accounts_for(a, b, first, second, Differences {
    first_lacks: not_in(b, a),
    second_lacks: not_in(a, b),
  })
}
