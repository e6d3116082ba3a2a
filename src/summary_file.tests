import codec
import ./summary { FileNumber, summarize }

test "a summary reads back" (files: List<FileNumber>, capacity: u8) {
  made = summarize(files, capacity)
  expect decode(encode(made)) == made
  expect begins_as_summary(encode(made))
}

// The other mirror may run another release, so these bytes have to stay readable.
test "a summary from the first release is read" {
  hex = "4d465353827c7829edeb050bb29c4b1b7f8a946b366e8e6134aa26ceba3fd1"
    + "a6e9c9b8323f1114ed9ee94a99c3e256325409dd020400d8f5"
  expect codec.from_hex(hex) is some(saved) and decode(saved) == summarize([0, 7], 0)
}

test "any flipped bit is refused" {
  var saved = encode(summarize([1, 2, 3], 1))
  saved[each(0..saved.size)] ^= u8(1) << each(0..8)
  expect decode(saved) fails Unreadable(_)
}

test "a summary that's cut short or extended is refused" {
  saved = encode(summarize([1, 2, 3], 1))
  expect decode(saved[..each(0..saved.size)]) fails Unreadable(_)
  expect decode(concat([saved, "\n"])) fails :damaged
}

expect decode("1\n2\n3\n") fails :not_a_summary

test "no summary is refused for its first bytes, whatever its size" {
  made = Summary { ..summarize([7], each(0, 200, 70_000)), file_count: each(0, 1000, 1 << 56) }
  expect early_refusal(encode(made)[..beginning_size]) is none
}

test "a refusal by the first bytes is the one that the whole file gets" (rest: List<u8>) {
  saved = concat([encode(summarize([], 0))[..each(0..=beginning_size)], rest])
  if early_refusal(saved.first_items(beginning_size)) is some(reason) {
    expect decode(saved) fails Unreadable(whole) and whole == reason
  }
}

// This has a Summary's fields without its rules, as a faulty sender might write them.
data Unchecked is bytes.Bytes { file_count: Int, values: List<u64> }

fn seal(body: [u8]) -> List<u8> { concat([marker, body, crc.crc32(0, body).le_bytes()]) }

fn sealed(file_count: Int, values: [u64]) -> List<u8> {
  seal(bytes.encode(Unchecked { file_count, values }))
}

test "impossible values are refused even with a good checksum" {
  expect decode(sealed(0, [1, 1, 1, 1, 1])) == summarize([], 0)
  expect decode(sealed(-1, [1, 1, 1, 1, 1])) fails :damaged
  expect decode(sealed(0, [1, 1, 1, 1])) fails :damaged
  expect decode(sealed(0, [1, 1, 1, 1, 0])) fails :damaged
  expect decode(sealed(0, [1, 1, 1, 1, u64.max_value()])) fails :damaged
}

// The layout varies with the number of values and their sizes, so these go well past the default.
type TestCapacity = Int where 0 <= it <= 600

fn expect_refused_unless_same(damaged: [u8], saved: [u8]) {
  if damaged != saved { expect decode(damaged) fails Unreadable(_) }
}

// This overwrites, inserts or drops a run of bytes, as the two sizes compare.
test "any summary is refused if a run of its bytes is replaced" (
  files: Set<FileNumber>,
  capacity: TestCapacity,
  position: u16,
  dropped: u8,
  inserted: List<u8>,
) {
  saved = encode(summarize(files.keys(), capacity))
  start = Int(position) % (saved.size + 1)
  end = min(start + each(Int(dropped), inserted.size, 0), saved.size)
  expect_refused_unless_same(concat([saved[..start], inserted, saved[end..]]), saved)
}

test "a summary is refused wherever it's cut, zeroed, or continued by another" {
  capacity = each(0, 1, 100, 600)
  saved = encode(summarize([0, 7, Int.max_value()], capacity))
  other = encode(summarize([1, 2, 3], capacity))
  for at in 0..saved.size {
    expect decode(saved[..at]) fails Unreadable(_)
    expect_refused_unless_same(concat([saved[..at], List.filled(saved.size - at, u8(0))]), saved)

    // The two start alike, so an early join is just the other one.
    expect_refused_unless_same(concat([saved[..at], other[at..]]), other)
  }
}

test "a summary is refused if two of its bytes change places" (
  capacity: TestCapacity,
  i: u16,
  j: u16,
) {
  saved = encode(summarize([1, 2, 3], capacity))
  var damaged = copy saved
  damaged.swap(Int(i) % saved.size, Int(j) % saved.size)
  expect_refused_unless_same(damaged, saved)
}

test "a summary is refused if its line endings were converted" {
  saved = encode(summarize([1, 2, 3], 600))
  expect decode(saved.replace("\n", "\r\n")) fails :damaged
  expect decode(saved.replace("\r", "\n")) fails :damaged
}

// Any body followed by its checksum has the same checksum, so one fixed ending passes that test.
test "a body that's cut short or extended is refused even with a good checksum" {
  body = bytes.encode(summarize([1, 2, 3], each(0, 600)))
  for end in 0..body.size { expect decode(seal(body[..end])) fails :damaged }
  expect decode(seal(seal(body)[marker.size..])) fails :damaged
}
