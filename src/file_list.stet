// A list of files, as a maintainer gives it: one number on each line.
import ./summary { FileNumber }

pub data BadLine { line_number: Int }

// Returns the numbers in rising order, each of them once. Blank lines are skipped.
pub fn parse(text: [u8]) -> List<FileNumber> {
  var files = List<FileNumber>(), line_number = 0
  for line in (text.strip_prefix("\u{feff}") else text).split('\n') {
    line_number += 1
    digits = line.trim()
    if digits.is_empty() { continue }
    files.push(digits.parse_digits(10) else fail BadLine { line_number })
  }

  without_repeats(files)
}

// A file that was counted twice would look like a difference from a mirror that has it once.
pub fn without_repeats(take files: List<FileNumber>) -> List<FileNumber> {
  claim result.all_distinct(file => file)
  claim every file: FileNumber { result.has(file) == (old files).has(file) }

  files.sort()
  files.dedup()
  files
}
