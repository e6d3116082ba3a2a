// Proves that only the true answer can pass the checks, if the true answer is within the capacity.
//
// Join each side's own files to those that it's said to lack. The two polynomials then agree at
// more consecutive points than their degree. A table of differences carries that agreement to
// every later point, so they have the same roots.
part of reconcile

// The entry at z in row `order` of the table of differences of the files' polynomial.
spec fn difference(files: [FileNumber], order: Int, z: Int) -> Int {
  decreases order

  if order <= 0 { return exact_value(files, z) }
  difference(files, order - 1, z + 1) - difference(files, order - 1, z)
}

proof fn product_rule(files: [FileNumber], order: Int, z: Int) {
  require files.size > 0, order >= 0
  decreases order
  claim difference(files, order, z)
    == (z + order - files[files.size - 1]) * difference(files[..files.size - 1], order, z)
      + order * difference(files[..files.size - 1], order - 1, z)

  if order > 0 {
    product_rule(files, order - 1, z)
    product_rule(files, order - 1, z + 1)
  }
}

proof fn rows_past_degree_are_zero(files: [FileNumber], order: Int, z: Int) {
  require order > files.size
  decreases order + files.size
  claim difference(files, order, z) == 0

  if files.size > 0 {
    product_rule(files, order, z)
    rows_past_degree_are_zero(files[..files.size - 1], order, z)
    rows_past_degree_are_zero(files[..files.size - 1], order - 1, z)
  } else if order > 1 {
    rows_past_degree_are_zero(files, order - 1, z)
    rows_past_degree_are_zero(files, order - 1, z + 1)
  }
}

spec fn agree_at(a: [FileNumber], b: [FileNumber], order: Int, index: Int) -> Bool {
  (difference(a, order, first_point + index) - difference(b, order, first_point + index)) % prime
    == 0
}

proof fn tables_start_alike(a: [FileNumber], b: [FileNumber], count: Int, order: Int, index: Int) {
  require every i in 0..count { agree_at(a, b, 0, i) }
  require order >= 0, index >= 0, index + order < count
  decreases order
  claim agree_at(a, b, order, index)

  if order > 0 {
    tables_start_alike(a, b, count, order - 1, index)
    tables_start_alike(a, b, count, order - 1, index + 1)
  }
}

proof fn tables_stay_alike(a: [FileNumber], b: [FileNumber], count: Int, order: Int, index: Int) {
  require every i in 0..count { agree_at(a, b, 0, i) }
  require a.size < count, b.size < count, order >= 0, index >= 0
  decreases index
  claim agree_at(a, b, order, index)

  if order >= count {
    rows_past_degree_are_zero(a, order, first_point + index)
    rows_past_degree_are_zero(b, order, first_point + index)  // Both tables are 0 here.
  } else if index == 0 {
    tables_start_alike(a, b, count, order, 0)
  } else {
    tables_stay_alike(a, b, count, order, index - 1)
    tables_stay_alike(a, b, count, order + 1, index - 1)
  }
}

// Adding the prime puts the file's number after the first point, and keeps its remainder.
proof fn roots_are_files(files: [FileNumber], file: FileNumber) {
  decreases files.size
  claim (exact_value(files, file + prime) % prime == 0) == files.has(file)

  if files.last() is some(last) {
    rest = files[..files.size - 1]
    roots_are_files(rest, file)
    field.zero_product(exact_value(rest, file + prime), file + prime - last)
  }
}

proof fn same_values_same_files(a: [FileNumber], b: [FileNumber], count: Int, file: FileNumber) {
  require every i in 0..count { agree_at(a, b, 0, i) }
  require a.size < count, b.size < count
  claim a.has(file) == b.has(file)

  tables_stay_alike(a, b, count, 0, file + prime - first_point)
  roots_are_files(a, file)
  roots_are_files(b, file)  // The value there is 0 for both, or for neither.
}

proof fn value_splits(files: [FileNumber], other: [FileNumber], z: Int) {
  decreases files.size
  claim exact_value(files, z)
    == exact_value(also_in(files, other), z) * exact_value(not_in(files, other), z)

  if files.last() is some(last) {
    rest = files[..files.size - 1]
    value_splits(rest, other, z)
    prove files == rest + [last]
    summary.value_of_joined(also_in(rest, other), [last], z)
    summary.value_of_joined(not_in(rest, other), [last], z)
  }
}

spec fn also_in(files: [FileNumber], other: [FileNumber]) -> [FileNumber] {
  files.filter(file => other.has(file))
}

proof fn size_splits(files: [FileNumber], other: [FileNumber]) {
  claim files.size == also_in(files, other).size + not_in(files, other).size
}

proof fn shared_files_match(a: [FileNumber], b: [FileNumber]) {
  require a.all_distinct(file => file), b.all_distinct(file => file)
  claim is_permutation(also_in(a, b), also_in(b, a))
}

proof fn shared_factor_cancels(shared: Int, a: Int, a_lacks: Int, b: Int, b_lacks: Int) {
  require shared > 0, a > 0, a_lacks > 0, b > 0, b_lacks > 0, shared * a % prime != 0
  require shared * a % prime * a_lacks % prime == shared * b % prime * b_lacks % prime
  claim (a * a_lacks - b * b_lacks) % prime == 0

  field.product_of_remainders(shared * b, b_lacks, prime)
  field.product_of_remainders(b * b_lacks, shared, prime)
  field.factor_cancels(a * a_lacks % prime, b * b_lacks % prime, shared)
}

proof fn filled_sides_agree(
  a: [FileNumber],
  b: [FileNumber],
  first: Summary,
  second: Summary,
  found: Differences,
  index: Int,
) {
  require is_permutation(also_in(a, b), also_in(b, a))
  require first.describes(a), second.describes(b), found.explains(first, second)
  require 0 <= index < min(first.values.size, second.values.size)
  claim agree_at(not_in(a, b) + found.first_lacks, not_in(b, a) + found.second_lacks, 0, index)

  z = first_point + index
  value_splits(a, b, z)
  value_splits(b, a, z)
  summary.value_ignores_order(also_in(a, b), also_in(b, a), z)
  summary.value_of_joined(not_in(a, b), found.first_lacks, z)
  shared_factor_cancels(
    exact_value(also_in(a, b), z),
    exact_value(not_in(a, b), z),
    exact_value(found.first_lacks, z),
    exact_value(not_in(b, a), z),
    exact_value(found.second_lacks, z),
  )
}

pub proof fn only_the_truth_explains(
  a: [FileNumber],
  b: [FileNumber],
  first: Summary,
  second: Summary,
  found: Differences,
  file: FileNumber,
) {
  require a.all_distinct(number => number), b.all_distinct(number => number)
  require first.describes(a), second.describes(b), found.explains(first, second)
  require not_in(a, b).size + not_in(b, a).size <= min(first.capacity(), second.capacity())
  claim found.first_lacks.has(file) == (b.has(file) and not a.has(file))
  claim found.second_lacks.has(file) == (a.has(file) and not b.has(file))

  count = min(first.values.size, second.values.size)
  first_filled = not_in(a, b) + found.first_lacks
  second_filled = not_in(b, a) + found.second_lacks
  shared_files_match(a, b)
  size_splits(a, b)

  // The sizes add up to at most twice the capacity, so each is within it.
  prove first_filled.size == second_filled.size
  prove every index in 0..count { agree_at(first_filled, second_filled, 0, index) } by {
    filled_sides_agree(a, b, first, second, found, index)
  }

  same_values_same_files(first_filled, second_filled, count, file)
}

pub proof fn sizes_differ_by_surplus(a: [FileNumber], b: [FileNumber]) {
  require a.all_distinct(file => file), b.all_distinct(file => file)
  claim not_in(a, b).size - not_in(b, a).size == a.size - b.size

  shared_files_match(a, b)
}
