// Tests of `add` and `remove`, and of the commands together.
import tasks
import server/scenarios {
  CommandResult, check_all_or_nothing, check_concurrent, read_file_bytes, run_command,
  start_command, write_file,
}
import ./command_helpers {
  Changes, Slot, asks, expect_quiet, few_files, gave_way, interfere_at_each_operation, list_of,
  refused, with_tool,
}

// A whole session.

test "two maintainers summarize, update, compare and plan" with scenarios {
  with_tool(() => {
    write_file("east.txt", "\u{feff}9223372036854775807\r\n\r\n 3 \r\n0\r\n002\r\n3\r\n")
    expect_quiet("summarize east.txt -o east.summary -c 3")
    expect_quiet("summarize - --out west.summary --capacity 25", input: "9\n8\n3\n2\n")
    expect run_command("compare east.summary west.summary") == asks("4 files", "east.summary", 25)

    expect_quiet("remove west.summary 9 9")
    expect run_command("compare east.summary west.summary") == CommandResult {
      exit_code: 1,
      stdout: "east.summary lacks 8\nwest.summary lacks 0\nwest.summary lacks 9223372036854775807\n",
    }

    expect run_command("remove west.summary 1 2 3 8")
      == refused("west.summary: the summary doesn't hold that many files")
    expect run_command("summarize - -o east.txt", input: "5\n")
      == refused("east.txt: it isn't a summary, so it wasn't replaced")

    // One summary under two spellings is two mirrors.
    expect run_command("plan east.txt west.summary ./west.summary") == CommandResult {
      exit_code: 1,
      stdout: "fetch 8 from west.summary\nsend 0 to west.summary\nsend 0 to ./west.summary\n"
        + "send 9223372036854775807 to west.summary\nsend 9223372036854775807 to ./west.summary\n",
    }
  })
}

// Updating a summary.

test "an updated summary is the rebuilt one, byte for byte" with scenarios {
  with_tool(() => {
    expect_quiet("summarize a.txt -o updated")
    expect_quiet("add updated 8 8")
    expect_quiet("remove updated 5 1 5")
    expect_quiet("summarize b.txt -o rebuilt")
    expect read_file_bytes("updated") == read_file_bytes("rebuilt")
  })
}

test "a refused update changes nothing" with scenarios {
  with_tool(() => {
    expect_quiet("summarize b.txt -o b")
    before = read_file_bytes("b")
    expect run_command("remove b 1 2 3 8") == refused("b: the summary doesn't hold that many files")
    for numbers in ["", "4 -1", "4 x", "4 9223372036854775808"] {
      expect run_command("add b {numbers}").exit_code == 2
    }

    expect read_file_bytes("b") == before
    expect run_command("add a.txt 4") == refused("a.txt: it isn't a summary")
    expect run_command("add nothing 4") == refused("nothing: no such file or folder")
    expect read_file_bytes("nothing") is none
  })
}

// An update that got past the damage would save it with a good checksum.
test "no command uses or updates a summary that has a changed byte" (position: u16, change: u8)
    with scenarios {
  with_tool(() => {
    expect_quiet("summarize a.txt -o a")
    var damaged = read_file_bytes("a") else panic("it was just saved")
    at = Int(position) % damaged.size
    damaged[at] ^= max(change, 1)
    write_file("b", damaged)
    reason = if at < 4 { "it isn't a summary" } else { "the summary is damaged or incomplete" }
    for arguments in ["compare a b", "compare b a", "info b", "add b 9", "remove b 1"] {
      expect run_command(arguments) == refused("b: {reason}")
    }

    expect read_file_bytes("b") == damaged
  })
}

// A model of two plain lists.

type Mirror = east | west
type SmallCapacity = Int where 0 <= it <= 9
type Step = toggle(Mirror, Slot) | rebuild(Mirror, SmallCapacity)
type Steps = List<Step> where it.size <= 10

data ModelMirror { name: Text, held: List<Int>, capacity: Int }

// The list has every file twice.
fn ModelMirror.list(self) -> Text { list_of(@held + @held) }

fn ModelMirror.rebuild(self) {
  expect_quiet("summarize - -o {@name} -c {@capacity}", input: @list())
}

// A file comes or goes, and the maintainer updates the list and then the summary.
fn ModelMirror.toggle(edit self, slot: Slot) {
  file = few_files[slot]
  position = @held.find(file)
  if position is some(at) { _ = @held.remove(at) } else { @held.push(file) }
  write_file("{@name}.txt", @list())
  expect_quiet("{if position is none { "add" } else { "remove" }} {@name} {file}")
}

fn ModelMirror.lacks(self, other: ModelMirror) -> List<Text> {
  other.held.filter(file => not @held.has(file)).sorted().map(file => "{@name} lacks {file}\n")
}

fn expect_comparison(first: ModelMirror, second: ModelMirror) {
  lines = first.lacks(second) + second.lacks(first)
  (shorter, longer) = (min(first.capacity, second.capacity), max(first.capacity, second.capacity))
  compared = run_command("compare {first.name} {second.name}")
  if lines.size <= shorter {
    expect compared == CommandResult { exit_code: u8(min(lines.size, 1)), stdout: lines.join("") }
    return
  }

  at_least = max(shorter + 1, (first.held.size - second.held.size).abs())
  names = [first, second].filter(mirror => mirror.capacity < at_least).map(mirror => mirror.name)
  suggested = if longer >= at_least { longer } else { max(2 * (at_least - 1), 1) }
  expect compared == asks("{at_least.with_noun("file")}", names.join(" and "), suggested)

  // Whatever the wording, the advice has to be true, and following it has to get somewhere.
  expect shorter < at_least <= lines.size and suggested >= at_least
}

test "the commands agree with two plain lists" (steps: Steps) with scenarios {
  with_tool(() => {
    var mirrors = [
      ModelMirror { name: "east", held: [1, 0], capacity: 3 },
      ModelMirror { name: "west", held: [10, 1], capacity: 2 },
    ]
    for mirror in mirrors { mirror.rebuild() }

    for step in steps {
      match step {
        :toggle(side, slot) => mirrors[Int(side)].toggle(slot)
        :rebuild(side, capacity) => {
          mirrors[Int(side)].capacity = capacity
          mirrors[Int(side)].rebuild()
        }
      }

      expect_comparison(mirrors[0], mirrors[1])
    }

    for mirror in mirrors {
      updated = read_file_bytes(mirror.name)
      mirror.rebuild()
      expect read_file_bytes(mirror.name) == updated
    }
  })
}

// Commands that overlap or are interrupted.

table Use | arguments: Str {
  rebuild | "summarize b.txt -o a -c 2"
  add     | "add a 9"
  remove  | "remove a 2"
  read    | "info a"
}

test "two commands at once act as if one ran after the other" (first: Use, second: Use)
    with scenarios {
  with_tool(() => {
    expect_quiet("summarize a.txt -o a -c 2")
    check_concurrent(first.arguments, second.arguments, busy: [gave_way])
  })
}

test "a plan sees a summary as it was before an update or after it" with scenarios {
  write = each(Use.rebuild, Use.add, Use.remove)
  with_tool(() => {
    expect_quiet("summarize a.txt -o a -c 2")
    check_concurrent("plan a.txt a", write.arguments)
  })
}

test "a file that's added during a rebuild stays in the summary" with scenarios {
  with_tool(() => {
    expect_quiet("summarize a.txt -o a")
    rebuild = start_command("summarize - -o a")
    rebuild.type_text("1\n2\n3\n5\n")
    _ = tasks.sleep(1s)
    expect_quiet("add a 8")
    rebuild.close_input()
    expect rebuild.wait_for_exit(1s) == 2 and rebuild.stderr() == "missing-files: a: {gave_way}\n"
    expect_quiet("summarize b.txt -o b")
    expect run_command("compare a b")
      == CommandResult { exit_code: 1, stdout: "b lacks 1\nb lacks 5\n" }
  })
}

test "however a rebuild and updates overlap, the summary ends up true to the list" (
  changes: Changes,
) with scenarios {
  set_time_limit(300s)
  earlier = ModelMirror { name: "east", held: [1, 0], capacity: 3 }
  with_tool(() => {
    interfere_at_each_operation(
      "summarize east.txt -o east -c 4",
      prepare: () => {
        write_file("east.txt", earlier.list())
        earlier.rebuild()
      },
      interfere: () => {
        var later = copy earlier
        for slot in changes { later.toggle(slot) }
        later
      },
      check: (rebuild, changed) => {
        // It may give way to an update, but then it has to say so.
        if changes.is_empty() or changed is none { expect rebuild == CommandResult {} }
        var mirror = copy (changed else earlier)
        list_shrank = mirror.list().size < earlier.list().size
        if rebuild == CommandResult {} {
          mirror.capacity = 4
        } else if not (list_shrank and rebuild == refused("east.txt: it's busy")) {
          expect rebuild == refused("east: {gave_way}")
            or rebuild == refused("east.txt: {gave_way}")
        }

        saved = read_file_bytes("east")
        mirror.rebuild()
        expect saved == read_file_bytes("east")
      },
    )
  })
}

test "whatever fails, the summary is the old one or the new one" with scenarios {
  write = each(Use.rebuild, Use.add, Use.remove)
  with_tool(() => {
    expect_quiet("summarize a.txt -o a -c 2")
    check_all_or_nothing(write.arguments)
  })
}
