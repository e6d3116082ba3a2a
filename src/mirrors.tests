import ./summary { summarize }

fn Finding.known(self) -> Known? {
  if self is :worked_out(known) { known } else { none }
}

fn run_of(first: FileNumber, size: Size) -> List<FileNumber> {
  List.filled_by(size, index => FileNumber(first + index))
}

fn differing(a: [FileNumber], b: [FileNumber]) -> Set<FileNumber> {
  Set.of((a + b).filter(file => a.has(file) != b.has(file)))
}

test "one long summary lets the short ones near it be used" {
  lists = [run_of(2, 600), run_of(0, 600), run_of(0, 600)]
  mine = run_of(0, 100)
  findings =
    work_out(mine, [summarize(lists[0], 4), summarize(lists[1], 0), summarize(lists[2], 500)])
  for at, list in lists {
    expect findings[at].known()?.differing == differing(mine, list)
  }
}

// Each is just within its own capacity of the one before, whose capacity may be far smaller.
test "a chain of mirrors is worked out in any order" (ranks: [u8; 5]) {
  (starts, capacities) = ([1, 2, 7, 8, 11], [2, 2, 10, 2, 6])
  order = [0, 1, 2, 3, 4].sorted_by(link => ranks[link])
  mine = run_of(0, 20)
  findings =
    work_out(mine, order.map(link => summarize(run_of(starts[link], 20), capacities[link])))
  for at, link in order {
    expect findings[at].known()?.differing == differing(mine, run_of(starts[link], 20))
  }
}

test "a difference that a later mirror undoes is no longer one" {
  findings = work_out([1, 2, 3], [summarize([1, 8, 9], 2), summarize([7, 8, 9], 6)])
  expect findings[0].known()?.differing == differing([1, 2, 3], [1, 8, 9])
}

test "a summary that's too short is measured against my list, and not another mirror" {
  findings = work_out([0], [summarize(run_of(0, 10), 9), summarize(run_of(0, 15), 2)])
  expect findings[0] is :worked_out(_) and findings[1] == :too_short(14)
}

test "a slip is inconsistent, whether or not I hold the file" {
  right = summarize([1, 2], 4)
  slipped = each(right.with_files([2]), right.without_files([3]))
  mine: List<FileNumber> = each([1], [1, 2], [1, 3], [1, 2, 3])
  expect work_out(mine, [slipped]) == [:inconsistent]
}

test "a slip that only one other mirror is near enough to show is inconsistent" {
  (near, far) = (summarize([5, 6, 7], 3), summarize([20, 21], 2))
  right = summarize([5, 6, 7], 1)
  slipped = each(right.with_files([7]), right.without_files([8]))
  expect work_out([], [slipped, far])[0] is :too_short(_)
  expect work_out([], [slipped, near, far])[0] == :inconsistent
  expect work_out([], [far, near, slipped])[2] == :inconsistent
}

test "no mirror is worked out through an inconsistent one" {
  slipped = summarize([1, 2, 3], 9).with_files([1])
  expect work_out([1], [slipped, summarize([1, 2, 3], 1)]) == [:inconsistent, :too_short(2)]
}

// The mirror that it's nearest to sent fewer values than it did.
test "a mirror is left out if any one of its values disagrees" {
  var wrong = summarize([1, 2, 3, 4, 5], 3)
  near = summarize([1, 2], 1)
  expect work_out([1], [wrong, near])[0] is :worked_out(_)
  wrong.values[each(0..wrong.values.size)] += 1
  expect work_out([1], [wrong, near])[0] == :too_short(4)
}

test "an arbitrary summary is worked out only as files that give it" (
  listed: List<FileNumber>,
  summaries: List<Summary>,
) {
  mine = file_list.without_repeats(listed)
  for at, finding in work_out(mine, summaries) {
    known = finding.known() else continue
    held = differing(mine, known.differing.keys()).keys()
    expect summarize(held, summaries[at].capacity()) == summaries[at]
  }
}

// Each mirror is a run of 200 files. A slip adds its first file again, or removes the one before.
data Drawn { start: Start, capacity: Length, slip: Slip? }
type DrawnMirrors = List<Drawn> where it.size <= 5
type Slip = added_again | removed_unheld

// Some are just within a capacity or a quick trial's limit of one another, and some just beyond it.
table Start | file: FileNumber {
  mine      | 10
  near      | 11
  edge      | 26
  past      | 74
  far       | 75
  beyond    | 90
}

table Length | files: summary.Capacity {
  short      | 2
  medium     | 32
  long       | 128
  longest    | 160
}

fn Drawn.summary(self) -> Summary {
  right = summarize(run_of(@start.file, 200), @capacity.files)
  match @slip {
    none => right
    some(:added_again) => right.with_files([@start.file])
    some(:removed_unheld) => right.without_files([FileNumber(@start.file - 1)])
  }
}

// The model compares every summary in full with every list that's known.
fn plain_findings(mine: [FileNumber], drawn: [Drawn]) -> List<Text> {
  var lists: List<List<FileNumber>> = [copy mine], done = 0
  var findings: List<Text> = drawn.map(_ => "too short")
  while done < lists.size {
    base = summarize(lists[done], 160)
    done += 1
    for at, mirror in drawn {
      if findings[at] == "worked out" { continue }
      sent = mirror.summary()
      _ = reconcile.compare(base, sent) catch reason {
        if reason is reconcile.Inconsistent(_) { findings[at] = "inconsistent" }
        continue
      }

      findings[at] = if mirror.slip is none { "worked out" } else { "inconsistent" }
      if mirror.slip is none { lists.push(run_of(mirror.start.file, 200)) }
    }
  }

  findings
}

test "long summaries give what comparing every pair in full does" (drawn: DrawnMirrors) {
  set_time_limit(300s)
  mine = run_of(Start.mine.file, 200)
  expected = plain_findings(mine, drawn)
  for at, finding in work_out(mine, drawn.map(mirror => mirror.summary())) {
    match finding {
      :worked_out(known) => {
        expect expected[at] == "worked out"
        expect known.differing == differing(mine, run_of(drawn[at].start.file, 200))
      }
      :inconsistent => expect expected[at] == "inconsistent"
      :too_short(at_least) =>
        expect expected[at] == "too short" and at_least == drawn[at].capacity.files + 1
    }
  }
}
