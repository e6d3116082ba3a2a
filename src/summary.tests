import random

// These values were worked out with Python's integers. If they change, then summaries that are
// already in use can no longer be compared with new ones.
test "a known summary" {
  expect summarize([0, 7, Int.max_value()], 1) == Summary {
    file_count: 3,
    values: [
      17702912872868418333, 18348329249380425834, 13688258771450018533, 3722701439077196436,
      6898401321676543870, 4768614349833476520,
    ],
  }
}

expect summarize([], 0) == Summary { file_count: 0, values: [1, 1, 1, 1, 1] }

test "the order of the list doesn't matter" (files: List<FileNumber>, capacity: u8, seed: Int) {
  var shuffled = copy files, rng = random.new(seed)
  rng.shuffle(edit shuffled)
  expect summarize(shuffled, capacity) == summarize(files, capacity)
}

test "a longer summary starts with a shorter one" (files: List<FileNumber>, capacity: u8) {
  shorter = summarize(files, capacity).values
  expect summarize(files, Int(capacity) + 3).values[..shorter.size] == shorter
}

// Toggling a few numbers makes the same file come and go, and empties the list now and then.
test "each update gives what rebuilding does" (start: Set<FileNumber>, toggled: List<u8>) {
  var held = copy start, summary = summarize(start.keys(), 3)
  for number in toggled {
    file: FileNumber = Int(number) % 6
    if held.has(file) {
      _ = held.swap_remove(file)
      summary = summary.without_files([file])
    } else {
      _ = held.add(file)
      summary = summary.with_files([file])
    }

    expect summary == summarize(held.keys(), 3)
  }
}

test "several files can be added or removed at once" (
  kept: List<FileNumber>,
  changed: List<FileNumber>,
) {
  expect summarize(kept, 2).with_files(changed) == summarize(changed + kept, 2)
  expect summarize(changed + kept, 2).without_files(changed) == summarize(kept, 2)
}

expect summarize([4], 2).without_files([4, 5]) fails :too_few_files
expect Summary { ..summarize([], 0), file_count: 1 << 56 }.with_files([1]) fails :too_many_files
