// A summary of a list of files: the values, at some fixed points, of the polynomial whose roots are
// the files' numbers.
import parallel
import ./field { Element, Nonzero, prime }

pub type FileNumber = Int where it >= 0

// How many values are kept out of the fit, just to check it.
pub const spare_checks = 4

// Fitting a ratio takes one value for each difference, and one more for its scale.
pub const values_beyond_capacity = 1 + spare_checks

// The first 64 bits of pi. It's above every file number, so no value is 0. A round number would
// have simple relations with small ones modulo this prime, which would weaken the checks.
pub const first_point: u64 = 0xc90f_daa2_2168_c234

// The points don't depend on the capacity, so a longer summary starts with every shorter one.
pub fn point(index: Size) -> Element {
  claim result == first_point + index

  first_point + u64(index)
}

pub data Summary { file_count: Size, values: List<Nonzero> }
  where values.size >= values_beyond_capacity

// The product of z - file over all the files, as a whole number of any size.
pub spec fn exact_value(files: [FileNumber], z: Int) -> Int {
  last = files.last() else return 1
  exact_value(files[..files.size - 1], z) * (z - last)
}

pub spec fn Summary.describes(self, files: [FileNumber]) -> Bool {
  @file_count == files.size and every index in 0..@values.size {
    @values[index] == exact_value(files, first_point + index) % prime
  }
}

// The most differences that this summary can recover.
pub fn Summary.capacity(self) -> Size { @values.size - values_beyond_capacity }

// No file may be listed twice.
pub fn summarize(files: [FileNumber], capacity: Size) -> Summary {
  claim result.describes(files) and result.capacity() == capacity

  values = parallel.filled_by(capacity + values_beyond_capacity, index => value_at(files, index))
  Summary { file_count: files.size, values }
}

pub fn value_at(files: [FileNumber], index: Size) -> Nonzero {
  claim result == exact_value(files, first_point + index) % prime

  var value: Element = 1
  for at, file in files {
    invariant exact_value(files[..at], first_point + index) > 0
    invariant value == exact_value(files[..at], first_point + index) % prime

    value = field.multiply(value, factor(file, index))
  }

  value
}

// What one file contributes to the value at one point.
fn factor(file: FileNumber, index: Size) -> Nonzero { point(index) - u64(file) }
