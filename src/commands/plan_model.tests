// Compares `plan` with a model that uses plain lists.
import server/scenarios { CommandResult, run_command, write_file }
import ../command_helpers {
  Changes, Slot, expect_quiet, few_files, left_out_as_inconsistent, left_out_as_short, list_of,
  make_summary, with_tool,
}

// Each drawn mirror is a few changes from the last one, or if it's a branch, from the one before.
// Its capacity is about that many, so that long chains are common.
data Drawn { is_branch: Bool, changes: Changes, slack: Slack, slip: Slot?, rank: u8 }
type Slack = Int where -1 <= it <= 1
type DrawnMirrors = List<Drawn> where 1 <= it.size <= 6

// `counts` says how many times a summary counts each of the few files. A slip makes one 2 or -1.
data Counted { name: Text, counts: List<Int>, capacity: Int }

fn Counted.is_near(self, other: [Int]) -> Bool {
  List.filled_by(other.size, slot => (@counts[slot] - other[slot]).abs()).sum() <= @capacity
}

fn Counted.is_right(self) -> Bool { @counts.all(count => count is 0 | 1) }

fn files_counted(counts: [Int]) -> List<Int> {
  List
    .filled_by(counts.size, slot => slot)
    .filter(slot => counts[slot] == 1)
    .map(slot => few_files[slot])
}

// Saves each mirror's summary, and returns them in my order of preference.
fn make_mirrors(mine: [Int], drawn: [Drawn], has_slips: Bool) -> List<Counted> {
  var lists: List<List<Int>> = [copy mine], ranked = List<(u8, Counted)>()
  for at, mirror in drawn {
    var counts = copy lists[if mirror.is_branch and at > 0 { at - 1 } else { at }]
    for slot in mirror.changes { counts[slot] = 1 - counts[slot] }
    lists.push(counts)
    (name, capacity) = ("m{at}", max(mirror.changes.size + mirror.slack, 0))
    make_summary(name, files_counted(counts), capacity)
    if has_slips and mirror.slip is some(slot) and counts.sum() > 0 {
      expect_quiet("{if counts[slot] == 1 { "add" } else { "remove" }} {name} {few_files[slot]}")
      counts[slot] = if counts[slot] == 1 { 2 } else { -1 }
    }

    ranked.push((mirror.rank, Counted { name, counts, capacity }))
  }

  ranked.sorted_by(pair => pair.0).map(pair => pair.1)
}

// The rules of plan, on plain lists.
fn plain_plan(mine: [Int], named: [Counted], dropped: [Int]) -> CommandResult {
  var reached: List<List<Int>> = [copy mine]
  for _ in named {
    for mirror in named {
      if mirror.is_right() and reached.any(counts => mirror.is_near(counts)) {
        reached.push(mirror.counts)
      }
    }
  }

  var known = List<Counted>(), stderr = ""
  for mirror in named {
    if not reached.any(counts => mirror.is_near(counts)) {
      at_least = max(mirror.capacity + 1, (mirror.counts.sum() - mine.sum()).abs())
      stderr += left_out_as_short(mirror.name, at_least, max(2 * (at_least - 1), 1))
    } else if mirror.is_right() {
      known.push(mirror)
    } else {
      stderr += left_out_as_inconsistent(mirror.name)
    }
  }

  var fetches = "", sends = ""
  for slot, file in few_files {
    if mine[slot] == 1 {
      for mirror in known {
        if mirror.counts[slot] == 0 { sends += "send {file} to {mirror.name}\n" }
      }
    } else if known.first_where(mirror => mirror.counts[slot] == 1) is some(holder) {
      if not dropped.has(file) { fetches += "fetch {file} from {holder.name}\n" }
    }
  }

  stdout = fetches + sends
  exit_code: u8 = if stderr.contains("inconsistent") {
    2
  } else if stderr != "" {
    3
  } else if stdout != "" {
    1
  } else {
    0
  }

  CommandResult { exit_code, stdout, stderr }
}

test "a plan agrees with plain lists, slips and all" (
  held: u8,
  drawn: DrawnMirrors,
  skipped: Changes,
) with scenarios {
  has_slips = each(false, true)
  mine = List.filled_by(few_files.size, slot => (Int(held) >> slot) & 1)
  with_tool(() => {
    named = make_mirrors(mine, drawn, has_slips)
    names = named.map(mirror => mirror.name).join(" ")
    input = list_of(files_counted(mine))
    whole = run_command("plan - {names} m0", input: input)
    expect whole == plain_plan(mine, named, [])

    write_file("none.txt", "")
    expect run_command("plan - {names} m0 --skip none.txt", input: input) == whole

    dropped = skipped.map(slot => few_files[slot])
    write_file("dropped.txt", list_of(dropped))
    expect run_command("plan - {names} m0 --skip dropped.txt", input: input)
      == plain_plan(mine, named, dropped)
  })
}
