// Tests of the commands.
import tasks
import server/scenarios {
  CommandResult, check_all_or_nothing, check_concurrent, read_file, read_file_bytes, run_command,
  start_command, write_file,
}
import ./command_helpers {
  Changes, ShortList, Slot, asks, cut_short, expect_quiet, few_files, gave_way,
  interfere_at_each_operation, left_out_as_inconsistent, left_out_as_short, list_of, make_summary,
  refused, with_dropped_files, with_three_mirrors, with_tool,
}

test "an updated summary is the rebuilt one, byte for byte" with scenarios {
  with_tool(() => {
    expect_quiet("summarize a.txt -o updated")
    expect_quiet("add updated 8 8")
    expect_quiet("remove updated 5 1 5")
    expect_quiet("summarize b.txt -o rebuilt")
    expect read_file_bytes("updated") == read_file_bytes("rebuilt")
  })
}

test "a refused update changes nothing" with scenarios {
  with_tool(() => {
    expect_quiet("summarize b.txt -o b")
    before = read_file_bytes("b")
    expect run_command("remove b 1 2 3 8") == refused("b: the summary doesn't hold that many files")
    for numbers in ["", "4 -1", "4 x", "4 9223372036854775808"] {
      expect run_command("add b {numbers}").exit_code == 2
    }

    expect read_file_bytes("b") == before
    expect run_command("add a.txt 4") == refused("a.txt: it isn't a summary")
    expect run_command("add nothing 4") == refused("nothing: no such file or folder")
    expect read_file_bytes("nothing") is none
  })
}

table Use | arguments: Str {
  rebuild | "summarize b.txt -o a -c 2"
  add     | "add a 9"
  remove  | "remove a 2"
  read    | "info a"
}

test "two commands at once act as if one ran after the other" (first: Use, second: Use)
    with scenarios {
  with_tool(() => {
    expect_quiet("summarize a.txt -o a -c 2")
    check_concurrent(first.arguments, second.arguments, busy: [gave_way])
  })
}

test "a file that's added during a rebuild stays in the summary" with scenarios {
  with_tool(() => {
    expect_quiet("summarize a.txt -o a")
    rebuild = start_command("summarize - -o a")
    rebuild.type_text("1\n2\n3\n5\n")
    _ = tasks.sleep(1s)
    expect_quiet("add a 8")
    rebuild.close_input()
    expect rebuild.wait_for_exit(1s) == 2 and rebuild.stderr() == "missing-files: a: {gave_way}\n"
    expect_quiet("summarize b.txt -o b")
    expect run_command("compare a b")
      == CommandResult { exit_code: 1, stdout: "b lacks 1\nb lacks 5\n" }
  })
}

fn expect_summary_of_either(earlier: Str, later: Str) {
  expect_quiet("summarize - -o earlier -c 0", input: earlier)
  expect_quiet("summarize - -o later -c 0", input: later)
  interfere_at_each_operation(
    "summarize a.txt -o a -c 0",
    prepare: () => {
      write_file("a.txt", earlier)
      write_file("a", "")
    },
    interfere: () => write_file("a.txt", later),
    check: (outcome, rewritten) => {
      saved = read_file_bytes("a")
      if outcome == CommandResult {} {
        expect saved == read_file_bytes("earlier") or saved == read_file_bytes("later")
      } else {
        expect rewritten is not none and read_file("a") == ""
        expect outcome == refused("a.txt: {gave_way}")
          or (later.size < earlier.size and outcome == refused("a.txt: it's busy"))
      }
    },
  )
}

test "a list that's rewritten while it's read isn't taken for a third list" with scenarios {
  with_tool(() => expect_summary_of_either("1\n2\n", "10\n200\n"))
}

test "whatever a list is rewritten to, only a list that was there is summarized" (
  earlier: ShortList,
  later: ShortList,
) with scenarios {
  set_time_limit(300s)
  with_tool(() => expect_summary_of_either(list_of(earlier), list_of(later)))
}

test "whatever fails, the summary is the old one or the new one" with scenarios {
  write = each(Use.rebuild, Use.add, Use.remove)
  with_tool(() => {
    expect_quiet("summarize a.txt -o a -c 2")
    check_all_or_nothing(write.arguments)
  })
}

type Mirror = east | west
type SmallCapacity = Int where 0 <= it <= 9
type Step = toggle(Mirror, Slot) | rebuild(Mirror, SmallCapacity)
type Steps = List<Step> where it.size <= 10

data ModelMirror { name: Text, held: List<Int>, capacity: Int }

// The list has every file twice.
fn ModelMirror.list(self) -> Text { list_of(@held + @held) }

fn ModelMirror.rebuild(self) {
  expect_quiet("summarize - -o {@name} -c {@capacity}", input: @list())
}

// A file comes or goes, and the maintainer updates the list and then the summary.
fn ModelMirror.toggle(edit self, slot: Slot) {
  file = few_files[slot]
  position = @held.find(file)
  if position is some(at) { _ = @held.remove(at) } else { @held.push(file) }
  write_file("{@name}.txt", @list())
  expect_quiet("{if position is none { "add" } else { "remove" }} {@name} {file}")
}

fn ModelMirror.lacks(self, other: ModelMirror) -> List<Text> {
  other.held.filter(file => not @held.has(file)).sorted().map(file => "{@name} lacks {file}\n")
}

fn expect_comparison(first: ModelMirror, second: ModelMirror) {
  lines = first.lacks(second) + second.lacks(first)
  (shorter, longer) = (min(first.capacity, second.capacity), max(first.capacity, second.capacity))
  compared = run_command("compare {first.name} {second.name}")
  if lines.size <= shorter {
    expect compared == CommandResult { exit_code: u8(min(lines.size, 1)), stdout: lines.join("") }
    return
  }

  at_least = max(shorter + 1, (first.held.size - second.held.size).abs())
  names = [first, second].filter(mirror => mirror.capacity < at_least).map(mirror => mirror.name)
  suggested = if longer >= at_least { longer } else { max(2 * (at_least - 1), 1) }
  expect compared == asks("{at_least.with_noun("file")}", names.join(" and "), suggested)

  // Whatever the wording, the advice has to be true, and following it has to get somewhere.
  expect shorter < at_least <= lines.size and suggested >= at_least
}

test "the commands agree with two plain lists" (steps: Steps) with scenarios {
  with_tool(() => {
    var mirrors = [
      ModelMirror { name: "east", held: [1, 0], capacity: 3 },
      ModelMirror { name: "west", held: [10, 1], capacity: 2 },
    ]
    for mirror in mirrors { mirror.rebuild() }

    for step in steps {
      match step {
        :toggle(side, slot) => mirrors[Int(side)].toggle(slot)
        :rebuild(side, capacity) => {
          mirrors[Int(side)].capacity = capacity
          mirrors[Int(side)].rebuild()
        }
      }

      expect_comparison(mirrors[0], mirrors[1])
    }

    for mirror in mirrors {
      updated = read_file_bytes(mirror.name)
      mirror.rebuild()
      expect read_file_bytes(mirror.name) == updated
    }
  })
}

test "however a rebuild and updates overlap, the summary ends up true to the list" (
  changes: Changes,
) with scenarios {
  set_time_limit(300s)
  earlier = ModelMirror { name: "east", held: [1, 0], capacity: 3 }
  with_tool(() => {
    interfere_at_each_operation(
      "summarize east.txt -o east -c 4",
      prepare: () => {
        write_file("east.txt", earlier.list())
        earlier.rebuild()
      },
      interfere: () => {
        var later = copy earlier
        for slot in changes { later.toggle(slot) }
        later
      },
      check: (rebuild, changed) => {
        // It may give way to an update, but then it has to say so.
        if changes.is_empty() or changed is none { expect rebuild == CommandResult {} }
        var mirror = copy (changed else earlier)
        list_shrank = mirror.list().size < earlier.list().size
        if rebuild == CommandResult {} {
          mirror.capacity = 4
        } else if not (list_shrank and rebuild == refused("east.txt: it's busy")) {
          expect rebuild == refused("east: {gave_way}")
            or rebuild == refused("east.txt: {gave_way}")
        }

        saved = read_file_bytes("east")
        mirror.rebuild()
        expect saved == read_file_bytes("east")
      },
    )
  })
}

// An update that got past the damage would save it with a good checksum.
test "no command uses or updates a summary that has a changed byte" (position: u16, change: u8)
    with scenarios {
  with_tool(() => {
    expect_quiet("summarize a.txt -o a")
    var damaged = read_file_bytes("a") else panic("it was just saved")
    at = Int(position) % damaged.size
    damaged[at] ^= max(change, 1)
    write_file("b", damaged)
    reason = if at < 4 { "it isn't a summary" } else { "the summary is damaged or incomplete" }
    for arguments in ["compare a b", "compare b a", "info b", "add b 9", "remove b 1"] {
      expect run_command(arguments) == refused("b: {reason}")
    }

    expect read_file_bytes("b") == damaged
  })
}

test "a mirror whose summary is too short is left out of the plan" with scenarios {
  with_three_mirrors(() => {
    expect run_command("plan mine.txt south west north") == CommandResult {
      exit_code: 3,
      stdout: "fetch 9 from west\nfetch 20 from west\nfetch 100 from north\n"
        + "send 1 to west\nsend 1 to north\nsend 4 to north\nsend 10 to west\nsend 10 to north\n",
      stderr: left_out_as_short("south", 4, 6),
    }
  })
}

test "a mirror's slip doesn't have me fetch a file that I hold" with scenarios {
  with_three_mirrors(() => {
    expect_quiet("add west 2")
    expect run_command("plan - south west north", input: "2\n3\n20\n100\n") == CommandResult {
      exit_code: 2,
      stdout: "fetch 9 from north\n",
      stderr: left_out_as_short("south", 4, 6) + left_out_as_inconsistent("west"),
    }
  })
}

test "each summary that can't be read is reported once, in my order" with scenarios {
  with_three_mirrors(() => {
    write_file("cut", "MFSS")
    write_file("notes", "mirrors\n")
    expect run_command("plan - gone south cut north notes gone", input: "2\n3\n20\n100\n")
      == CommandResult {
        exit_code: 2,
        stdout: "fetch 9 from north\n",
        stderr: "missing-files: gone: no such file or folder\n"
          + left_out_as_short("south", 4, 6)
          + "missing-files: cut: the summary is damaged or incomplete\n"
          + "missing-files: notes: it isn't a summary\n",
      }

    expect run_command("plan mine.txt gone") == refused("gone: no such file or folder")
  })
}

fn changed_during_plan(name: Str) -> CommandResult {
  refused("{name}: it changed while plan was running, so nothing was listed. Try again")
}

// The list in the file `name` is rewritten while the plan is made.
fn expect_plan_for_either(arguments: Str, name: Str, earlier: Str, later: Str) {
  plans = [earlier, later].map(input => run_command(arguments.replace(name, "-"), input: input))
  interfere_at_each_operation(
    arguments,
    prepare: () => write_file(name, earlier),
    interfere: () => write_file(name, later),
    check: (outcome, rewritten) => {
      expect plans.has(outcome) or (rewritten is not none and outcome == changed_during_plan(name))
    },
  )
}

test "a list that's rewritten while it's read isn't planned for as a third list" with scenarios {
  later = each("10\n200\n", "100\n2\n")
  with_tool(() => {
    make_summary("west", [2, 200], 4)
    expect_plan_for_either("plan a.txt west", "a.txt", "1\n2\n", later)
  })
}

test "a plan sees a summary as it was before an update or after it" with scenarios {
  write = each(Use.rebuild, Use.add, Use.remove)
  with_tool(() => {
    expect_quiet("summarize a.txt -o a -c 2")
    check_concurrent("plan a.txt a", write.arguments)
  })
}

test "there's no plan if one list changes while another is awaited" with scenarios {
  (arguments, changed) = each(
    ("plan - west gone --skip dropped.txt", "dropped.txt"),
    ("plan - west gone --skip dropped.txt --skip none.txt", "none.txt"),
    ("plan mine.txt west gone --skip dropped.txt --skip -", "dropped.txt"),
    ("plan mine.txt west gone --skip -", "mine.txt"),
  )
  with_dropped_files(() => {
    planning = start_command(arguments)
    planning.type_text("1\n2\n3\n")
    _ = tasks.sleep(1s)
    write_file(changed, "9\n")
    planning.close_input()
    expect planning.wait_for_exit(1s) == 2 and planning.stdout() == ""
    expect planning.stderr() == changed_during_plan(changed).stderr
  })
}

// The two lists are the same size, and a mix of them would skip 7 and 9, or just 8.
test "files to skip that are rewritten while they're read aren't taken as a third list"
    with scenarios {
  with_dropped_files(() => {
    expect_plan_for_either(
      "plan mine.txt west --skip dropped.txt",
      "dropped.txt",
      "7\n8\n",
      "8\n9\n",
    )
  })
}

fn list_as_summary(name: Str) -> CommandResult {
  refused("{name}: it's a list, and not a summary. Each list to skip needs its own --skip")
}

test "a second list after one --skip isn't taken for a mirror" with scenarios {
  with_dropped_files(() => {
    expect run_command("plan mine.txt west --skip dropped/7.txt dropped/8.txt")
      == list_as_summary("dropped/8.txt")
    expect run_command("plan mine.txt west --skip dropped/7.txt --skip dropped/8.txt")
      == CommandResult { exit_code: 1, stdout: "fetch 9 from west\nsend 1 to west\n" }
  })
}

test "a list is told from another bad summary by its first line" with scenarios {
  with_dropped_files(() => {
    write_file("odd.txt", "\u{feff}\r\n 6 \r\nseven\r\n")
    expect run_command("plan mine.txt odd.txt west") == list_as_summary("odd.txt")

    write_file("page.summary", "404 Not Found\n7\n")
    write_file("empty.summary", "")
    expect run_command("plan mine.txt page.summary empty.summary west --skip dropped/7.txt")
      == CommandResult {
        exit_code: 2,
        stdout: "fetch 8 from west\nfetch 9 from west\nsend 1 to west\n",
        stderr: "missing-files: page.summary: it isn't a summary\n"
          + "missing-files: empty.summary: it isn't a summary\n",
      }
  })
}

test "only the first list that's named as a summary is reported, after my own lists"
    with scenarios {
  with_dropped_files(() => {
    expect run_command("plan mine.txt gone dropped/8.txt west dropped/7.txt")
      == list_as_summary("dropped/8.txt")
    expect run_command("plan - dropped/8.txt", input: "1") == cut_short("standard input", 1)
    expect run_command("plan mine.txt dropped/8.txt --skip gone")
      == refused("gone: no such file or folder")
  })
}

// The long ones take more than one read.
table Piece   | text: Str             | times: Size {
  line_feed   | "\n"                  | 1
  spaces      | " \t\r\u{c}"          | 1
  blank_lines | " \r\n"               | 2000
  zeros       | "0"                   | 5000
  digit       | "7"                   | 1
  largest     | "9223372036854775807" | 1
  too_large   | "9223372036854775808" | 1
  byte_order  | "\u{feff}"            | 1
  sign        | "+"                   | 1
  marker      | "MFSS"                | 1
}

type Pieces = List<Piece> where it.size <= 5

// Whether its first line that isn't blank would be read as a file, in a list of its own.
fn is_plainly_a_list(text: Str) -> Bool {
  line = text.trim_prefix("\u{feff}").split('\n').first_where(each_line => each_line.trim() != "")
    else return false
  files = file_list.parse("\n{line}\n") catch _ { return false }
  files.size == 1
}

test "wherever a file is named as a summary, it stops the plan just if it's a list" (
  pieces: Pieces,
  place: u8,
  has_skip: Bool,
) with scenarios {
  text = pieces.map(piece => piece.text.repeat(piece.times)).join("")
  var names: List<Text> = ["gone", "west"]
  names.insert(Int(place) % 3, "other")
  arguments = "plan mine.txt {names.join(" ")}{if has_skip { " --skip dropped/7.txt" } else { "" }}"
  with_dropped_files(() => {
    write_file("other", if text.starts_with("MFSS") { "MFSS" } else { "" })
    left_out = run_command(arguments)
    expect left_out.stdout.contains("fetch 8 from west")

    write_file("other", text)
    expect run_command(arguments)
      == if is_plainly_a_list(text) { list_as_summary("other") } else { left_out }
  })
}

test "two maintainers summarize, update, compare and plan" with scenarios {
  with_tool(() => {
    write_file("east.txt", "\u{feff}9223372036854775807\r\n\r\n 3 \r\n0\r\n002\r\n3\r\n")
    expect_quiet("summarize east.txt -o east.summary -c 3")
    expect_quiet("summarize - --out west.summary --capacity 25", input: "9\n8\n3\n2\n")
    expect run_command("compare east.summary west.summary") == asks("4 files", "east.summary", 25)

    expect_quiet("remove west.summary 9 9")
    expect run_command("compare east.summary west.summary") == CommandResult {
      exit_code: 1,
      stdout: "east.summary lacks 8\nwest.summary lacks 0\nwest.summary lacks 9223372036854775807\n",
    }

    expect run_command("remove west.summary 1 2 3 8")
      == refused("west.summary: the summary doesn't hold that many files")
    expect run_command("summarize - -o east.txt", input: "5\n")
      == refused("east.txt: it isn't a summary, so it wasn't replaced")

    // One summary under two spellings is two mirrors.
    expect run_command("plan east.txt west.summary ./west.summary") == CommandResult {
      exit_code: 1,
      stdout: "fetch 8 from west.summary\nsend 0 to west.summary\nsend 0 to ./west.summary\n"
        + "send 9223372036854775807 to west.summary\nsend 9223372036854775807 to ./west.summary\n",
    }
  })
}
