expect parse("") == []
expect parse("\u{feff}") == []
expect parse("9\n3\n9\n003\n") == [3, 9]
expect parse("\u{feff}1\r\n\r\n \t2 \r\n") == [1, 2]
expect parse("0\n9223372036854775807\n") == [0, Int.max_value()]

test "a line that isn't one file number is refused" {
  line = each("-1", "+1", "1.0", "1e3", "0x10", "1,000", "1 2", "1\r2", "a", "9223372036854775808")
  expect parse("5\n\n{line}\n6\n") fails BadLine { line_number: 3 }
}

test "a last line with no line feed is cut short, whatever it holds" {
  line = each("12", "12\r", " ", "\r", "x", "\u{feff}")
  expect parse("5\n\n{line}") fails CutShort { line_number: 3 }
  expect parse("5\nx\n{line}") fails BadLine { line_number: 2 }
}

test "a list reads back as its set" (files: List<FileNumber>) {
  expect parse(files.map(file => "{file}\n").join("")) == Set.of(files).keys().sorted()
}

test "a search finds just the files that are listed" (files: List<FileNumber>, other: FileNumber) {
  rising = without_repeats(files)
  expect files.all(file => has(rising, file))
  expect has(rising, other) == files.has(other)
}

fn begins_as_list_in_chunks(text: Str, size: Int) -> Bool {
  var chunks = text.bytes.chunks(size).map(chunk => copy chunk).reversed()
  begins_as_list(() => chunks.pop())
}

test "a list is known by its first line, however it's divided" {
  size = each(3, 4, 100)
  for text in ["7", "7 \r", "\u{feff}0\nx", "\n\t\r\n 007 \r\nx", "09223372036854775807\n"] {
    expect begins_as_list_in_chunks(text, size)
  }

  for text in ["", "\u{feff}\n", "   \u{feff}7\n", "7 7\n", "x\n7\n", "9223372036854775808\n"] {
    expect not begins_as_list_in_chunks(text, size)
  }
}
