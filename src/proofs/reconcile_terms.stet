// The terms that the claims and theorems about a comparison are stated in. None of this is run.
part of reconcile

// The ratio is the first summary divided by the second, at every point that both have.
pub spec fn joins(fitted: Ratio, first: Summary, second: Summary) -> Bool {
  every index in 0..min(first.values.size, second.values.size) {
    congruent(
      fitted.top.value(first_point + index) * second.values[index],
      fitted.bottom.value(first_point + index) * first.values[index],
    )
  }
}

pub spec fn shared_capacity(first: Summary, second: Summary) -> Int {
  min(first.capacity(), second.capacity())
}

// This far, the spare values are certain to show that the summaries are too short. Each of the four
// covers one more file on each side.
pub spec fn is_just_over(count: Int, first: Summary, second: Summary) -> Bool {
  shared_capacity(first, second) < count <= shared_capacity(first, second) + 8
}

pub spec fn not_in(files: [FileNumber], other: [FileNumber]) -> [FileNumber] {
  files.filter(file => not other.has(file))
}

pub spec fn rises(files: [FileNumber]) -> Bool {
  every i in 1..files.size { files[i - 1] < files[i] }
}

// Giving each side what it lacks would make the summaries agree, in their counts and in every value
// that both have, including the spare ones.
pub spec fn Differences.explains(self, first: Summary, second: Summary) -> Bool {
  shared = min(first.values.size, second.values.size)
  @first_lacks.size + @second_lacks.size + values_beyond_capacity <= shared
    and rises(@first_lacks)
    and rises(@second_lacks)
    and @balances(first, second)
}

// The same, for files in any order and any number of them.
pub spec fn Differences.accounts_for(self, first: Summary, second: Summary) -> Bool {
  @first_lacks.all_distinct(file => file)
    and @second_lacks.all_distinct(file => file)
    and @balances(first, second)
}

pub spec fn Differences.count(self) -> Int { @first_lacks.size + @second_lacks.size }

pub spec fn Differences.balances(self, first: Summary, second: Summary) -> Bool {
  shared = min(first.values.size, second.values.size)
  (every file in @first_lacks { not @second_lacks.has(file) })
    and @first_lacks.size <= second.file_count
    and first.file_count + @first_lacks.size == second.file_count + @second_lacks.size
    and every index in 0..shared {
      first.values[index] * exact_value(@first_lacks, first_point + index) % prime
        == second.values[index] * exact_value(@second_lacks, first_point + index) % prime
    }
}
