// A summary of a list of files: the values, at some fixed points, of the polynomial whose roots are
// the files' numbers.
import bytes { Bytes }
import parallel
import ./field { Element, Nonzero, prime }

part proofs/summary

pub type FileNumber = Int where it >= 0

// The upper bound is only that of a list's size.
pub type Capacity = Int where 0 <= it <= (1 << 48) - values_beyond_capacity

// How many values are kept out of the fit, just to check it.
pub const spare_checks = 4

// Fitting a ratio takes one value for each difference, and one more for its scale.
pub const values_beyond_capacity = 1 + spare_checks

// The first 64 bits of pi. It's above every file number, so no value is 0. A round number would
// have simple relations with small ones modulo this prime, which would weaken the checks.
pub const first_point: u64 = 0xc90f_daa2_2168_c234

// The points don't depend on the capacity, so a longer summary starts with every shorter one.
pub fn point(index: Size) -> Element {
  claim result == first_point + index

  first_point + u64(index)
}

pub data Summary { file_count: Size, values: List<Nonzero> }
  where values.size >= values_beyond_capacity

pub Summary is Bytes { is_saved = true }

// The product of z - file over all the files, as a whole number of any size.
pub spec fn exact_value(files: [FileNumber], z: Int) -> Int {
  claim if z >= first_point { result > 0 }

  last = files.last() else return 1
  exact_value(files[..files.size - 1], z) * (z - last)
}

pub spec fn Summary.describes(self, files: [FileNumber]) -> Bool {
  @file_count == files.size and every index in 0..@values.size {
    @values[index] == exact_value(files, first_point + index) % prime
  }
}

// The most differences that this summary can recover.
pub fn Summary.capacity(self) -> Size { @values.size - values_beyond_capacity }

pub fn summarize(files: [FileNumber], capacity: Capacity) -> Summary {
  proved require files.all_distinct(file => file)
  claim result.describes(files) and result.capacity() == capacity

  values = parallel.filled_by(capacity + values_beyond_capacity, index => value_at(files, index))
  Summary { file_count: files.size, values }
}

pub table UpdateError | message: Str {
  too_many_files      | "the summary can't count any more files"
  too_few_files       | "the summary doesn't hold that many files"
}

// A summary can't tell which files it holds, so the caller has to know that these are new.
pub fn Summary.with_files(self, added: [FileNumber]) -> Summary {
  proved require added.all_distinct(file => file)
  claim fails == (@file_count + added.size > 1 << 56)
  claim if succeeds { result.is_product_of(self, added) }

  file_count = Size.of(@file_count + added.size) else fail UpdateError.too_many_files
  values = List.filled_by(
    @values.size,
    index => Nonzero(field.multiply(@values[index], value_at(added, index))),
  )
  Summary { file_count, values }
}

// Likewise, the caller has to know that the summary holds these.
pub fn Summary.without_files(self, removed: [FileNumber]) -> Summary {
  proved require removed.all_distinct(file => file)
  claim fails == (removed.size > @file_count)
  claim if succeeds { @is_product_of(result, removed) }

  file_count = Size.of(@file_count - removed.size) else fail UpdateError.too_few_files
  values = List.filled_by(
    @values.size,
    index => Nonzero(field.divide(@values[index], value_at(removed, index))),
  )
  Summary { file_count, values }
}

pub spec fn Summary.is_product_of(self, smaller: Summary, files: [FileNumber]) -> Bool {
  @file_count == smaller.file_count + files.size
    and @values.size == smaller.values.size
    and every index in 0..@values.size {
      @values[index] == smaller.values[index] * exact_value(files, first_point + index) % prime
    }
}

pub proof fn order_is_ignored(files: [FileNumber], reordered: [FileNumber], capacity: Capacity) {
  require files.all_distinct(file => file), is_permutation(files, reordered)
  claim summarize(files, capacity) == summarize(reordered, capacity)

  prove every index in 0..capacity + values_beyond_capacity {
    exact_value(files, first_point + index) == exact_value(reordered, first_point + index)
  } by {
    value_ignores_order(files, reordered, first_point + index)
  }
}

// In both of these, `all` is `kept` and `changed` together, in any order.
pub proof fn adding_matches_rebuilding(
  all: [FileNumber],
  kept: [FileNumber],
  changed: [FileNumber],
  capacity: Capacity,
) {
  require all.all_distinct(file => file), is_permutation(all, kept + changed)
  claim summarize(kept, capacity).with_files(changed) == summarize(all, capacity)

  summary_of_joined(summarize(all, capacity), summarize(kept, capacity), all, kept, changed)
}

pub proof fn removing_matches_rebuilding(
  all: [FileNumber],
  kept: [FileNumber],
  changed: [FileNumber],
  capacity: Capacity,
) {
  require all.all_distinct(file => file), is_permutation(all, kept + changed)
  claim summarize(all, capacity).without_files(changed) == summarize(kept, capacity)

  summary_of_joined(summarize(all, capacity), summarize(kept, capacity), all, kept, changed)
  if summarize(all, capacity).without_files(changed) returns updated {
    quotient_is_unique(summarize(all, capacity), updated, summarize(kept, capacity), changed)
  }
}

pub fn value_at(files: [FileNumber], index: Size) -> Nonzero {
  claim result == exact_value(files, first_point + index) % prime
  claim never panics

  var value: Element = 1
  for file in files { value = field.multiply(value, factor(file, index)) }

  value
}

// What one file contributes to the value at one point.
fn factor(file: FileNumber, index: Size) -> Nonzero { point(index) - u64(file) }
