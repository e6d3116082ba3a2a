// A list of files, as a maintainer gives it: one number on each line.
import ./summary { FileNumber }

pub data BadLine { line_number: Int }
pub data CutShort { line_number: Int }

spec fn lines_of(text: [u8]) -> List<List<u8>> {
  (text.strip_prefix("\u{feff}") else text).parts('\n')
}

spec fn names(line: [u8], file: FileNumber) -> Bool { line.trim().parse_digits(10) == file }

spec fn is_readable(line: [u8]) -> Bool {
  line.trim().is_empty() or line.trim().parse_digits(10) is not none
}

// Returns the numbers in rising order, each of them once. Blank lines are skipped.
pub fn parse(text: [u8]) -> List<FileNumber> {
  spec lines = lines_of(text)
  spec ended = lines[..lines.size - 1]  // Each of these has a line feed after it.
  spec unended = lines[lines.size - 1]
  claim succeeds == (unended.is_empty() and every line in ended { is_readable(line) })
  claim if succeeds { text.is_empty() or text == "\u{feff}" or text.last() == '\n' }
  claim if succeeds { result.is_sorted() and result.all_distinct(file => file) }
  claim if succeeds {
    every file: FileNumber { result.has(file) == lines.any(line => names(line, file)) }
  }

  // A refusal names the first bad line.
  claim if fails BadLine(bad) {
    1 <= bad.line_number <= ended.size
      and not is_readable(lines[bad.line_number - 1])
      and every i in 0..bad.line_number - 1 { is_readable(lines[i]) }
  }

  claim if fails CutShort(cut) {
    cut.line_number == lines.size and every line in ended { is_readable(line) }
  }

  claim never panics

  body = text.strip_prefix("\u{feff}") else text
  line_count = body.split('\n').count()
  var files = List<FileNumber>(), line_number = 0
  for line in body.split('\n') {
    invariant 0 <= line_number <= lines.size and _rest.remaining() == lines[line_number..]
    invariant every file: FileNumber {
      files.has(file) == lines[..line_number].any(done => names(done, file))
    }

    line_number += 1
    if line_number == line_count and not line.is_empty() { fail CutShort { line_number } }
    digits = line.trim()
    if digits.is_empty() { continue }
    files.push(digits.parse_digits(10) else fail BadLine { line_number })
  }

  without_repeats(files)
}

// Wherever a list is cut, what's left is refused or has only files of the whole list.
pub proof fn cut_invents_no_file(text: [u8], end: Int, file: FileNumber) {
  require 0 <= end <= text.size
  claim if parse(text[..end]) returns files and files.has(file) {
    lines_of(text).any(line => names(line, file))
  }

  // What's left and the whole list have the same lines, up to the last line feed that's left.
  left = text[..end].strip_prefix("\u{feff}") else text[..end]
  if left.last() == '\n' {
    ended = left[..left.size - 1]
    prove left == ended + ['\n'] + []
    prove (text.strip_prefix("\u{feff}") else text) == ended + ['\n'] + text[end..]
  }
}

// What's been read of the first line that isn't blank.
type FirstLine = blank | digits(FileNumber) | digits_and_spaces

// Whether the first line that isn't blank is a file number, even if it has no line feed. That line
// may be huge, so none of it is kept. The first chunk has to have all of any byte-order mark.
pub fn begins_as_list<E>(next_chunk: fn() -> List<u8>? fails E) -> Bool {
  var line = FirstLine.blank, is_first = true
  while next_chunk() is some(chunk) {
    body = if is_first { chunk.strip_prefix("\u{feff}") else chunk[..] } else { chunk[..] }
    is_first = false
    for byte in body {
      if byte == '\n' and line != :blank { return true }
      line = line.followed_by(byte) else return false
    }
  }

  line != :blank
}

// This is none once the line can't be a file number.
fn FirstLine.followed_by(self, byte: u8) -> FirstLine? {
  if byte.is_space() {
    return if self == :blank { :blank } else { :digits_and_spaces }
  }

  so_far = match self {
    :blank => 0
    :digits(number) => number
    :digits_and_spaces => return none
  }

  :digits(try (try so_far.checked_mul(10)).checked_add(try byte.to_digit(10)))
}

// A file that was counted twice would look like a difference from a mirror that has it once.
pub fn without_repeats(take files: List<FileNumber>) -> List<FileNumber> {
  claim result.is_sorted() and result.all_distinct(file => file)
  claim every file: FileNumber { result.has(file) == (old files).has(file) }

  files.sort()
  files.dedup()
  files
}

// A binary search.
pub fn has(files: [FileNumber], file: FileNumber) -> Bool {
  proved require files.is_sorted()
  claim result == files.has(file)

  files.get(files.partition_point(listed => listed < file)) == file
}
