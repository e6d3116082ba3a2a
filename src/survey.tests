// What a plan does with the summaries that it can't use.
import server/scenarios { CommandResult, run_command, write_file }
import ./command_helpers {
  cut_short, expect_quiet, left_out_as_inconsistent, left_out_as_short, refused, with_dropped_files,
  with_three_mirrors,
}
import ./file_list

// A mirror is left out.

test "a mirror whose summary is too short is left out of the plan" with scenarios {
  with_three_mirrors(() => {
    expect run_command("plan mine.txt south west north") == CommandResult {
      exit_code: 3,
      stdout: "fetch 9 from west\nfetch 20 from west\nfetch 100 from north\n"
        + "send 1 to west\nsend 1 to north\nsend 4 to north\nsend 10 to west\nsend 10 to north\n",
      stderr: left_out_as_short("south", 4, 6),
    }
  })
}

test "a mirror's slip doesn't have me fetch a file that I hold" with scenarios {
  with_three_mirrors(() => {
    expect_quiet("add west 2")
    expect run_command("plan - south west north", input: "2\n3\n20\n100\n") == CommandResult {
      exit_code: 2,
      stdout: "fetch 9 from north\n",
      stderr: left_out_as_short("south", 4, 6) + left_out_as_inconsistent("west"),
    }
  })
}

test "each summary that can't be read is reported once, in my order" with scenarios {
  with_three_mirrors(() => {
    write_file("cut", "MFSS")
    write_file("notes", "mirrors\n")
    expect run_command("plan - gone south cut north notes gone", input: "2\n3\n20\n100\n")
      == CommandResult {
        exit_code: 2,
        stdout: "fetch 9 from north\n",
        stderr: "missing-files: gone: no such file or folder\n"
          + left_out_as_short("south", 4, 6)
          + "missing-files: cut: the summary is damaged or incomplete\n"
          + "missing-files: notes: it isn't a summary\n",
      }

    expect run_command("plan mine.txt gone") == refused("gone: no such file or folder")
  })
}

// A list that's named as a summary stops the plan.

fn list_as_summary(name: Str) -> CommandResult {
  refused("{name}: it's a list, and not a summary. Each list to skip needs its own --skip")
}

test "a second list after one --skip isn't taken for a mirror" with scenarios {
  with_dropped_files(() => {
    expect run_command("plan mine.txt west --skip dropped/7.txt dropped/8.txt")
      == list_as_summary("dropped/8.txt")
    expect run_command("plan mine.txt west --skip dropped/7.txt --skip dropped/8.txt")
      == CommandResult { exit_code: 1, stdout: "fetch 9 from west\nsend 1 to west\n" }
  })
}

test "a list is told from another bad summary by its first line" with scenarios {
  with_dropped_files(() => {
    write_file("odd.txt", "\u{feff}\r\n 6 \r\nseven\r\n")
    expect run_command("plan mine.txt odd.txt west") == list_as_summary("odd.txt")

    write_file("page.summary", "404 Not Found\n7\n")
    write_file("empty.summary", "")
    expect run_command("plan mine.txt page.summary empty.summary west --skip dropped/7.txt")
      == CommandResult {
        exit_code: 2,
        stdout: "fetch 8 from west\nfetch 9 from west\nsend 1 to west\n",
        stderr: "missing-files: page.summary: it isn't a summary\n"
          + "missing-files: empty.summary: it isn't a summary\n",
      }
  })
}

test "only the first list that's named as a summary is reported, after my own lists"
    with scenarios {
  with_dropped_files(() => {
    expect run_command("plan mine.txt gone dropped/8.txt west dropped/7.txt")
      == list_as_summary("dropped/8.txt")
    expect run_command("plan - dropped/8.txt", input: "1") == cut_short("standard input", 1)
    expect run_command("plan mine.txt dropped/8.txt --skip gone")
      == refused("gone: no such file or folder")
  })
}

// The long ones take more than one read.
table Piece   | text: Str             | times: Size {
  line_feed   | "\n"                  | 1
  spaces      | " \t\r\u{c}"          | 1
  blank_lines | " \r\n"               | 2000
  zeros       | "0"                   | 5000
  digit       | "7"                   | 1
  largest     | "9223372036854775807" | 1
  too_large   | "9223372036854775808" | 1
  byte_order  | "\u{feff}"            | 1
  sign        | "+"                   | 1
  marker      | "MFSS"                | 1
}

type Pieces = List<Piece> where it.size <= 5

// Whether its first line that isn't blank would be read as a file, in a list of its own.
fn is_plainly_a_list(text: Str) -> Bool {
  line = text.trim_prefix("\u{feff}").split('\n').first_where(each_line => each_line.trim() != "")
    else return false
  files = file_list.parse("\n{line}\n") catch _ { return false }
  files.size == 1
}

test "wherever a file is named as a summary, it stops the plan just if it's a list" (
  pieces: Pieces,
  place: u8,
  has_skip: Bool,
) with scenarios {
  text = pieces.map(piece => piece.text.repeat(piece.times)).join("")
  var names: List<Text> = ["gone", "west"]
  names.insert(Int(place) % 3, "other")
  arguments = "plan mine.txt {names.join(" ")}{if has_skip { " --skip dropped/7.txt" } else { "" }}"
  with_dropped_files(() => {
    write_file("other", if text.starts_with("MFSS") { "MFSS" } else { "" })
    left_out = run_command(arguments)
    expect left_out.stdout.contains("fetch 8 from west")

    write_file("other", text)
    expect run_command(arguments)
      == if is_plainly_a_list(text) { list_as_summary("other") } else { left_out }
  })
}
