import ./summary { spare_checks, summarize }

// The model: look each file up in the other list.
fn plain_differences(first: [FileNumber], second: [FileNumber]) -> Differences {
  Differences {
    first_lacks: second.filter(file => not first.has(file)).sorted(),
    second_lacks: first.filter(file => not second.has(file)).sorted(),
  }
}

// The answer has to be exact if it fits in the shorter summary, and withheld if it doesn't.
fn expect_model(
  first: [FileNumber],
  second: [FileNumber],
  first_capacity: Size,
  second_capacity: Size,
) {
  expected = plain_differences(first, second)
  count = expected.first_lacks.size + expected.second_lacks.size
  capacity = min(first_capacity, second_capacity)
  (a, b) = (summarize(first, first_capacity), summarize(second, second_capacity))
  if count <= capacity {
    expect compare(a, b) == expected
  } else {
    expect compare(a, b) fails TooShort { at_least } and capacity < at_least <= count
  }
}

type Holder = first | second | both

test "generated mirrors match the model, around the capacity" (holders: Map<FileNumber, Holder>) {
  first = holders.keys().filter(file => holders.get(file) != :second)
  second = holders.keys().filter(file => holders.get(file) != :first)
  count = holders.count((_, holder) => holder != :both)
  capacity = max(count + each(-2..=2), 0)
  expect_model(first, second, capacity, capacity + holders.size % 3)
}

fn subset(bits: Int) -> List<FileNumber> {
  files: List<FileNumber> = [0, 1, 2, Int.max_value()]
  files.filter(file => (bits >> min(file, 3)) & 1 == 1)
}

test "every pair of small lists matches the model, at every capacity" {
  for capacity in 0..=5 {
    for bits in 0..256 {
      expect_model(subset(bits % 16), subset(bits / 16), 5, capacity)
    }
  }
}

// The two lists have equal sums of their first, second, third, fourth and fifth powers, so their
// polynomials differ only in the constant.
test "lists with very similar polynomials are told apart" {
  expect_model([0, 5, 6, 16, 17, 22], [1, 2, 10, 12, 20, 21], each(0..=13), 13)
}

test "an answer is withheld if any one value disagrees" {
  var first = summarize([1, 2, 3, 5], 3)
  second = summarize([2, 3, 8], 3)
  found = compare(first, second)
  first.values[each(0..first.values.size)] += 1
  expect compare(first, second) fails TooShort { at_least: 4 }
  expect not found.passes_checks(first, second)
}

test "summaries that no two lists could give are called inconsistent" {
  plain = summarize([1, 2], 4)

  // A file was added twice, the count is wrong, or files were removed that were never there.
  expect compare(plain.with_files([7]).with_files([7]), plain) fails Inconsistent(_)
  expect compare(Summary { ..plain, file_count: 3 }, plain) fails Inconsistent(_)
  expect compare(plain.without_files([8, 9]), summarize([], 4)) fails Inconsistent(_)

  // The root is -1, which isn't a file number.
  negative = Summary { file_count: 1, values: List.filled_by(9, index => summary.point(index) + 1) }
  expect compare(negative, summarize([], 4)) fails Inconsistent(_)
}

test "summaries that differ by a constant factor aren't taken for equal" {
  plain = summarize([1, 2], 4)
  doubled = Summary { ..plain, values: plain.values.map(value => field.add(value, value)) }
  expect compare(doubled, plain) fails TooShort { at_least: 5 }
}

test "a ratio that matches only the spare values is too short" {
  plain = summarize([1, 2], 4)
  var doubled = copy plain
  for index in 0..plain.values.size - spare_checks {
    doubled.values[index] = field.add(plain.values[index], plain.values[index])
  }

  expect compare(doubled, plain) fails TooShort { at_least: 5 }
}

// The proofs stop at 8 over the capacity. The counts are equal, so only the values can tell.
test "lists that are far over the capacity are too short" (files: Set<FileNumber>, capacity: u8) {
  half = files.size / 2
  expect_model(files.keys()[..half], files.keys()[half..2 * half], Int(capacity) % 3, 2)
}

// Modulo this prime, 2 has a short cycle, so its powers are where a coincidence is likeliest.
test "regular lists that are far over the capacity are too short" {
  (size, capacity) = (each(6, 16, 31), each(0..=3))
  powers = List.filled_by(2 * size, i => FileNumber(1 << i))
  run = List.filled_by(2 * size, i => FileNumber(i))
  for files in [
    powers,
    run,
    run.map(i => FileNumber(i << 32)),
    run.map(i => FileNumber(Int.max_value() - i)),
  ] {
    expect_model(files[..size], files[size..], capacity, capacity)
    expect_model(
      List.filled_by(size, i => files[2 * i]),
      List.filled_by(size, i => files[2 * i + 1]),
      capacity,
      capacity,
    )
  }
}

test "arbitrary summaries get a checked answer or none" (first: Summary, second: Summary) {
  found = compare(first, second) catch _ { return }
  expect found.passes_checks(first, second)
}
