import ./summary { summarize }

// The model: look each file up in the other list.
fn plain_differences(first: [FileNumber], second: [FileNumber]) -> Differences {
  Differences {
    first_lacks: second.filter(file => not first.has(file)).sorted(),
    second_lacks: first.filter(file => not second.has(file)).sorted(),
  }
}

// The answer has to be exact if it fits in the shorter summary, and withheld if it doesn't.
fn expect_model(
  first: [FileNumber],
  second: [FileNumber],
  first_capacity: Size,
  second_capacity: Size,
) {
  expected = plain_differences(first, second)
  count = expected.first_lacks.size + expected.second_lacks.size
  capacity = min(first_capacity, second_capacity)
  (a, b) = (summarize(first, first_capacity), summarize(second, second_capacity))
  if count <= capacity {
    expect compare(a, b) == expected
  } else {
    expect compare(a, b) fails :too_short(at_least) and capacity < at_least <= count
  }
}

type Holder = first | second | both

test "generated mirrors match the model, around the capacity" (holders: Map<FileNumber, Holder>) {
  first = holders.keys().filter(file => holders.get(file) != :second)
  second = holders.keys().filter(file => holders.get(file) != :first)
  count = holders.count((_, holder) => holder != :both)
  capacity = max(count + each(-2..=2), 0)
  expect_model(first, second, capacity, capacity + holders.size % 3)
}

fn subset(bits: Int) -> List<FileNumber> {
  files: List<FileNumber> = [0, 1, 2, Int.max_value()]
  files.filter(file => (bits >> min(file, 3)) & 1 == 1)
}

test "every pair of small lists matches the model, at every capacity" {
  for capacity in 0..=5 {
    for bits in 0..256 {
      expect_model(subset(bits % 16), subset(bits / 16), 5, capacity)
    }
  }
}

// The two lists have equal sums of their first, second, third, fourth and fifth powers, so their
// polynomials differ only in the constant.
test "lists with very similar polynomials are told apart" {
  expect_model([0, 5, 6, 16, 17, 22], [1, 2, 10, 12, 20, 21], each(0..=13), 13)
}

test "an answer is withheld if any one value disagrees" {
  var first = summarize([1, 2, 3, 5], 3)
  second = summarize([2, 3, 8], 3)
  found = compare(first, second)
  first.values[each(0..first.values.size)] += 1
  expect compare(first, second) fails :too_short(4)
  expect not found.passes_checks(first, second)
}

test "summaries that no two lists could give are called inconsistent" {
  plain = summarize([1, 2], 4)

  // A file was added twice, the count is wrong, or files were removed that were never there.
  expect compare(plain.with_files([7]).with_files([7]), plain) fails :inconsistent
  expect compare(Summary { ..plain, file_count: 3 }, plain) fails :inconsistent
  expect compare(plain.without_files([8, 9]), summarize([], 4)) fails :inconsistent

  // The root is -1, which isn't a file number.
  negative = Summary { file_count: 1, values: List.filled_by(9, index => summary.point(index) + 1) }
  expect compare(negative, summarize([], 4)) fails :inconsistent
}

test "summaries that differ by a constant factor aren't taken for equal" {
  plain = summarize([1, 2], 4)
  doubled = Summary { ..plain, values: plain.values.map(value => field.add(value, value)) }
  expect compare(doubled, plain) fails :too_short(5)
}

test "arbitrary summaries get a checked answer or none" (first: Summary, second: Summary) {
  found = compare(first, second) catch _ { return }
  expect found.passes_checks(first, second)
}
