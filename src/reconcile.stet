// Recovers the differences between two lists from their summaries.
//
// Dividing one summary's values by the other's cancels the files that both hold. What's left is a
// ratio whose top has the files that only the first holds as its roots, and whose bottom has those
// that only the second holds.
import ./field { prime }
import ./polynomial { Polynomial }
import ./ratio { Sample }
import ./roots
import ./summary {
  FileNumber, Summary, exact_value, first_point, spare_checks, value_at, values_beyond_capacity,
}

part proofs/exactness

// Each list is in rising order.
pub data Differences { first_lacks: List<FileNumber>, second_lacks: List<FileNumber> }

pub type Withheld =
  | too_short(at_least: Size)  // At least this many files differ, which is over the capacity.
  | inconsistent  // A ratio passes the checks, but no two lists of files could give it.

pub fn compare(first: Summary, second: Summary) -> Differences {
  claim if succeeds { result.explains(first, second) }

  capacity = min(first.capacity(), second.capacity())
  surplus = first.file_count - second.file_count
  if surplus.abs() > capacity { fail Withheld.too_short(surplus.abs()) }

  samples = List.filled_by(capacity + values_beyond_capacity, index => Sample {
    point: summary.point(index),
    value: field.divide(first.values[index], second.values[index]),
  })

  // The top's degree is the bottom's plus the surplus, and together they're within the capacity.
  fit_size = samples.size - spare_checks
  fitted = ratio.fit(samples[..fit_size], (capacity + surplus) / 2)
  if not samples[fit_size..].all(spare => fitted.matches(spare)) {
    fail Withheld.too_short(capacity + 1)
  }

  found = Differences { first_lacks: files_in(fitted.bottom), second_lacks: files_in(fitted.top) }
  if not found.passes_checks(first, second) { fail Withheld.inconsistent }
  found
}

pub spec fn not_in(files: [FileNumber], other: [FileNumber]) -> [FileNumber] {
  files.filter(file => not other.has(file))
}

// If the lists a and b differ by no more than the capacity, an answer lists every file that a side
// lacks, on that side, and no other file.
pub proof fn answer_is_exact(
  a: [FileNumber],
  b: [FileNumber],
  first: Summary,
  second: Summary,
  file: FileNumber,
) {
  require a.all_distinct(number => number), b.all_distinct(number => number)
  require first.describes(a), second.describes(b)
  require not_in(a, b).size + not_in(b, a).size <= min(first.capacity(), second.capacity())
  claim if compare(first, second) returns found {
    found.first_lacks.has(file) == (b.has(file) and not a.has(file))
      and found.second_lacks.has(file) == (a.has(file) and not b.has(file))
  }

  if compare(first, second) returns found {
    only_the_truth_explains(a, b, first, second, found, file)
  }
}

fn files_in(side: Polynomial) -> List<FileNumber> {
  numbers = roots.find(side) else fail Withheld.inconsistent
  numbers.map(number => FileNumber.of(number) else fail Withheld.inconsistent)
}

pub spec fn rises(files: [FileNumber]) -> Bool {
  every i in 1..files.size { files[i - 1] < files[i] }
}

// Giving each side what it lacks would make the summaries agree, in their counts and in every value
// that both have, including the spare ones.
pub spec fn Differences.explains(self, first: Summary, second: Summary) -> Bool {
  shared = min(first.values.size, second.values.size)
  @first_lacks.size + @second_lacks.size + values_beyond_capacity <= shared
    and rises(@first_lacks)
    and rises(@second_lacks)
    and (every file in @first_lacks { not @second_lacks.has(file) })
    and @first_lacks.size <= second.file_count
    and first.file_count + @first_lacks.size == second.file_count + @second_lacks.size
    and every index in 0..shared {
      first.values[index] * exact_value(@first_lacks, first_point + index) % prime
        == second.values[index] * exact_value(@second_lacks, first_point + index) % prime
    }
}

// This uses only the files that would be listed, so it doesn't trust the fit or the factoring.
fn Differences.passes_checks(self, first: Summary, second: Summary) -> Bool {
  claim result == @explains(first, second)

  shared = min(first.values.size, second.values.size)
  if @first_lacks.size + @second_lacks.size + values_beyond_capacity > shared { return false }
  if not is_rising(@first_lacks) or not is_rising(@second_lacks) { return false }
  if @first_lacks.any(file => @second_lacks.has(file)) { return false }
  if @first_lacks.size > second.file_count { return false }
  if first.file_count + @first_lacks.size != second.file_count + @second_lacks.size { return false }

  for index in 0..shared {
    first_filled = field.multiply(first.values[index], value_at(@first_lacks, index))
    second_filled = field.multiply(second.values[index], value_at(@second_lacks, index))
    if first_filled != second_filled { return false }
  }

  true
}

fn is_rising(files: [FileNumber]) -> Bool {
  claim result == rises(files)

  for i in 1..files.size {
    if files[i - 1] >= files[i] { return false }
  }

  true
}
