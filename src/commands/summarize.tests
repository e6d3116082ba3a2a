// Tests of `summarize`. Those of a list that changes meanwhile are in ../watched_list.tests.
import server/scenarios { CommandResult, read_file, read_file_bytes, run_command, write_file }
import ../command_helpers {
  ShortList, bad_line, cut_short, expect_quiet, list_of, make_summary, refused, summary_of_b,
  with_tool,
}

// Reading the list.

test "a list is summarized from a file or from standard input" with scenarios {
  with_tool(() => {
    expect_quiet("summarize a.txt -o a")
    expect run_command("info a") == CommandResult { stdout: "files: 4\ncapacity: 100\n" }
    expect_quiet("summarize - -o piped", input: "5\n3\n3\n2\n1\n")
    expect read_file_bytes("piped") == read_file_bytes("a")
    expect_quiet("summarize b.txt -o a --capacity 7")
    expect run_command("info a") == CommandResult { stdout: "files: 3\ncapacity: 7\n" }
  })
}

test "bad input is refused, and nothing is saved" with scenarios {
  with_tool(() => {
    expect run_command("summarize - -o a", input: "1\nx\n") == bad_line("standard input", 2)
    expect run_command("summarize nothing -o a") == refused("nothing: no such file or folder")
    expect run_command("summarize a.txt -o a --capacity=-1").exit_code == 2
    expect read_file_bytes("a") is none
    expect run_command("info a.txt") == refused("a.txt: it isn't a summary")
    write_file("a", "MFSS")
    expect run_command("info a") == refused("a: the summary is damaged or incomplete")
  })
}

test "a list that's cut in its last number isn't read as another file" with scenarios {
  with_tool(() => {
    write_file("east.txt", "1\n2\n123\n")
    write_file("cut.txt", "1\n2\n12")
    expect_quiet("summarize east.txt -o east")
    before = read_file_bytes("east")
    expect run_command("summarize cut.txt -o east") == cut_short("cut.txt", 3)
    expect read_file_bytes("east") == before
  })
}

table LineEnding | text: Str {
  plain          | "\n"
  windows        | "\r\n"
  padded         | " \n\t\n"
}

test "wherever a list is cut, only its whole lines can be summarized" (
  files: ShortList,
  ending: LineEnding,
  has_mark: Bool,
  is_piped: Bool,
) with scenarios {
  set_time_limit(300s)
  mark = if has_mark { "\u{feff}" } else { "" }
  whole = concat([mark, files.map(file => "{file}{ending.text}").join("")])
  with_tool(() => {
    expect_quiet("summarize a.txt -o old -c 0")
    for end in 1..=whole.size {
      if end == mark.size { continue }  // That's an empty list.
      left = whole[..end]
      before = read_file_bytes("old")
      write_file("cut.txt", left)
      outcome = if is_piped {
        run_command("summarize - -o old -c 0", input: left)
      } else {
        run_command("summarize cut.txt -o old -c 0")
      }

      whole_lines = left.count(byte => byte == '\n')
      if left.last() == '\n' {
        listed = files[..whole_lines.ceil_div(ending.text.count("\n"))]
        make_summary("plain", listed, 0)
        expect outcome == CommandResult {} and read_file_bytes("old") == read_file_bytes("plain")
      } else {
        name = if is_piped { "standard input" } else { "cut.txt" }
        expect outcome == cut_short(name, whole_lines + 1) and read_file_bytes("old") == before
      }
    }
  })
}

// The limit on the capacity.

fn bad_capacity() -> CommandResult { refused("--capacity must be 0 to 100000 (see --help)") }

// The list is missing, so a run that got as far as reading it would say that instead.
test "a slip in the capacity is refused before the list is read" with scenarios {
  with_tool(() => {
    expect run_command("summarize nothing -o a --capacity 100000000000") == bad_capacity()
  })
}

test "any capacity over the limit is told the limit" (excess: Size, zeros: u8) with scenarios {
  capacity = "{100_001 + excess}{"0".repeat(zeros)}"
  with_tool(() => {
    for option in ["--capacity", "-c"] {
      expect run_command("summarize nothing -o a {option} {capacity}") == bad_capacity()
    }
  })
}

test "the largest capacity is 100,000, as the help says" with scenarios {
  with_tool(() => {
    expect_quiet("summarize - -o a --capacity 100000")
    expect run_command("summarize a.txt -o a --capacity 100001") == bad_capacity()
    expect run_command("info a") == CommandResult { stdout: "files: 0\ncapacity: 100000\n" }
    expect run_command("--help").stdout.contains("(--capacity up to 100000)")
    expect run_command("summarize --help").stdout.contains("(0 to 100000)")
  })
}

test "a saved summary with a larger capacity can still be used" with scenarios {
  with_tool(() => {
    write_file("old", summary_file.encode(summary.summarize([2, 3], 100_001)))
    expect_quiet("add old 8 9")
    expect_quiet("remove old 2")
    expect run_command("info old") == CommandResult { stdout: "files: 3\ncapacity: 100001\n" }
    expect_quiet("summarize b.txt -o b")
    expect run_command("compare old b")
      == CommandResult { exit_code: 1, stdout: "old lacks 2\nb lacks 9\n" }
  })
}

// Only a summary is overwritten.

test "a list is never overwritten" with scenarios {
  with_tool(() => {
    expect run_command("summarize a.txt -o a.txt")
      == refused("a.txt: it isn't a summary, so it wasn't replaced")
    expect read_file("a.txt") == "1\n2\n3\n5\n"
  })
}

fn expect_kept(contents: [u8]) {
  write_file("other", contents)
  expect run_command("summarize a.txt -o other")
    == refused("other: it isn't a summary, so it wasn't replaced")
  expect read_file_bytes("other") is some(kept) and kept == contents
}

test "notes that begin with a summary's marker aren't overwritten" with scenarios {
  with_tool(() => expect_kept("MFSS mirror: contacts and sync times\n"))
}

test "no text is overwritten, however much it begins like a summary" (shared: u8, rest: Text)
    with scenarios {
  with_tool(() => {
    beginning = summary_of_b()[..Int(shared) % 16].utf8_lossy()
    expect_kept("{beginning}{rest}\n")
  })
}

// Refusing everything would pass the tests above. Summarizing again is how damage is mended.
test "a summary that's damaged after its first bytes is replaced" (position: u16, rest: List<u8>)
    with scenarios {
  with_tool(() => {
    whole = summary_of_b()
    write_file("damaged", concat([whole[..Int(position).clamp(9, whole.size)], rest]))
    expect_quiet("summarize b.txt -o damaged")
    expect read_file_bytes("damaged") == whole
  })
}

// An empty list doesn't wipe a summary.

fn empty_list(name: Str, out: Str) -> CommandResult {
  refused(
    "{name}: the list is empty, so {out} wasn't replaced. If the mirror really is empty, delete the summary first"
  )
}

test "a pipe that fails at once doesn't wipe a summary" with scenarios {
  with_tool(() => {
    expect_quiet("summarize a.txt -o a")
    expect run_command("summarize - -o a") == empty_list("standard input", "a")
    expect run_command("summarize - -o a", input: "\n \n") == empty_list("standard input", "a")
    expect run_command("info a") == CommandResult { stdout: "files: 4\ncapacity: 100\n" }
  })
}

type Existing = nothing | empty_file | whole | damaged | all_removed

// Leaves `out` in that state, by way of a summary of `held`.
fn prepare_out(existing: Existing, held: ShortList) {
  if existing == :nothing { return }
  expect_quiet("summarize - -o out", input: list_of(held))
  saved = read_file_bytes("out") else panic("it was just saved")
  match existing {
    :nothing | :whole => {}
    :empty_file => write_file("out", "")
    :damaged => write_file("out", saved[..saved.size - 1])
    :all_removed => for file in Set.of(held) { expect_quiet("remove out {file}") }
  }
}

test "a list with no files replaces all but a summary that counts some" (
  held: ShortList,
  blank_lines: List<LineEnding>,
  has_mark: Bool,
  is_piped: Bool,
) with scenarios {
  set_time_limit(300s)
  existing = each(Existing.all)
  list = (if has_mark { "\u{feff}" } else { "" }) + blank_lines.map(line => line.text).join("")
  with_tool(() => {
    prepare_out(existing, held)
    before = read_file_bytes("out")
    write_file("blank.txt", list)
    (source, name) = if is_piped { ("-", "standard input") } else { ("blank.txt", "blank.txt") }
    outcome = run_command("summarize {source} -o out -c 3", input: list)
    if existing == :whole and not held.is_empty() {
      expect outcome == empty_list(name, "out") and read_file_bytes("out") == before
    } else {
      expect outcome == CommandResult {}
      expect run_command("info out") == CommandResult { stdout: "files: 0\ncapacity: 3\n" }
    }
  })
}
