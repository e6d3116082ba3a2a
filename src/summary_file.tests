import codec
import ./summary { FileNumber, summarize }

test "a summary reads back" (files: List<FileNumber>, capacity: u8) {
  made = summarize(files, capacity)
  expect decode(encode(made)) == made
}

// The other mirror may run another release, so these bytes have to stay readable.
test "a summary from the first release is read" {
  hex = "4d465353827c7829edeb050bb29c4b1b7f8a946b366e8e6134aa26ceba3fd1"
    + "a6e9c9b8323f1114ed9ee94a99c3e256325409dd020400d8f5"
  expect codec.from_hex(hex) is some(saved) and decode(saved) == summarize([0, 7], 0)
}

test "any flipped bit is refused" {
  var saved = encode(summarize([1, 2, 3], 1))
  saved[each(0..saved.size)] ^= u8(1) << each(0..8)
  expect decode(saved) fails Unreadable(_)
}

test "a summary that's cut short or extended is refused" {
  saved = encode(summarize([1, 2, 3], 1))
  expect decode(saved[..each(0..saved.size)]) fails Unreadable(_)
  expect decode(concat([saved, "\n"])) fails :damaged
}

expect decode("1\n2\n3\n") fails :not_a_summary

// This has a Summary's fields without its rules, as a faulty sender might write them.
data Unchecked is bytes.Bytes { file_count: Int, values: List<u64> }

fn sealed(file_count: Int, values: [u64]) -> List<u8> {
  body = bytes.encode(Unchecked { file_count, values })
  concat([marker, body, crc.crc32(0, body).le_bytes()])
}

test "impossible values are refused even with a good checksum" {
  expect decode(sealed(0, [1, 1, 1, 1, 1])) == summarize([], 0)
  expect decode(sealed(-1, [1, 1, 1, 1, 1])) fails :damaged
  expect decode(sealed(0, [1, 1, 1, 1])) fails :damaged
  expect decode(sealed(0, [1, 1, 1, 1, 0])) fails :damaged
  expect decode(sealed(0, [1, 1, 1, 1, u64.max_value()])) fails :damaged
}
