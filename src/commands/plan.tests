// Tests of `plan`. Those of summaries that it can't use are in ../survey.tests.
import server/scenarios { CommandResult, run_command, write_file }
import ../command_helpers {
  bad_line, cut_short, expect_quiet, left_out_as_short, make_summary, refused, summary_of_b,
  with_dropped_files, with_three_mirrors, with_tool,
}

// The lines of a plan.

test "a plan follows my order, in which a repeated name counts once" with scenarios {
  with_three_mirrors(() => {
    expect run_command("plan mine.txt north west north") == CommandResult {
      exit_code: 1,
      stdout: "fetch 9 from north\nfetch 20 from north\nfetch 100 from north\n"
        + "send 1 to north\nsend 1 to west\nsend 4 to north\nsend 10 to north\nsend 10 to west\n",
    }
  })
}

test "a name can't add a line to a plan" with scenarios {
  with_tool(() => {
    write_file("x\ny", summary_of_b())
    expect run_command("plan - 'x\ny'", input: "1\n2\n3\n")
      == CommandResult { exit_code: 1, stdout: "fetch 8 from x\u{fffd}y\nsend 1 to x\u{fffd}y\n" }
  })
}

// Reading my list.

test "my list can come from standard input, and can be empty" with scenarios {
  with_three_mirrors(() => {
    expect_quiet("plan - north", input: "100\n20\n9\n3\n2\n")
    make_summary("east", [7], 1)
    expect run_command("plan - east")
      == CommandResult { exit_code: 1, stdout: "fetch 7 from east\n" }
  })
}

test "there's no plan without my whole list and a summary's name" with scenarios {
  with_three_mirrors(() => {
    expect run_command("plan - west gone", input: "2\n3\n4\n9\n2") == cut_short("standard input", 5)
    expect run_command("plan - west", input: "2\nx\n") == bad_line("standard input", 2)
    expect run_command("plan nothing west") == refused("nothing: no such file or folder")
    unnamed = run_command("plan mine.txt")
    expect unnamed.exit_code == 2 and unnamed.stdout == ""
  })
}

// Skipping the files that I dropped.

test "skipped files aren't fetched, and the exit code goes by what's left" with scenarios {
  with_dropped_files(() => {
    expect run_command("plan mine.txt north west --skip dropped.txt")
      == CommandResult { exit_code: 1, stdout: "fetch 9 from west\nsend 1 to west\n" }
    expect_quiet("plan - north --skip dropped.txt", input: "3\n2\n1\n")
  })
}

test "a skipped file is sent just if I hold it" with scenarios {
  with_dropped_files(() => {
    expect run_command("plan --skip - mine.txt north west", input: "1\n8\n") == CommandResult {
      exit_code: 1,
      stdout: "fetch 7 from north\nfetch 9 from west\nsend 1 to west\n",
    }

    expect_quiet("plan mine.txt north --skip -", input: "7\n8\n9\n")
  })
}

test "a second --skip adds to the first" with scenarios {
  with_dropped_files(() => {
    expect_quiet("plan mine.txt north --skip dropped/8.txt --skip - --skip none.txt", input: "7\n")
    expect run_command("plan mine.txt north --skip nothing --skip dropped.txt")
      == refused("nothing: no such file or folder")
  })
}

test "skipping doesn't hide a mirror that's left out" with scenarios {
  with_dropped_files(() => {
    gone = refused("gone: no such file or folder")
    expect run_command("plan mine.txt gone north --skip none.txt")
      == CommandResult { ..gone, stdout: "fetch 7 from north\nfetch 8 from north\n" }
    expect run_command("plan mine.txt gone north --skip dropped.txt") == gone

    // The dropped files still take up a summary's capacity.
    make_summary("north", [1, 2, 3, 7, 8], 1)
    expect run_command("plan mine.txt north --skip dropped.txt")
      == CommandResult { exit_code: 3, stderr: left_out_as_short("north", 2, 2) }
  })
}

test "the help shows --skip" with scenarios {
  with_tool(() => {
    for arguments in ["--help", "plan --help"] {
      expect run_command(arguments).stdout.contains("--skip DROPPED")
    }
  })
}

// Reading the lists to skip.

fn stdin_twice() -> CommandResult { refused("only one list can be read from standard input") }

test "there's no plan without the whole list of files to skip" with scenarios {
  with_dropped_files(() => {
    write_file("short.txt", "7\n8")
    expect run_command("plan mine.txt west --skip short.txt") == cut_short("short.txt", 2)
    expect run_command("plan mine.txt west gone --skip -", input: "7\nx\n")
      == bad_line("standard input", 2)
    expect run_command("plan mine.txt west --skip nothing")
      == refused("nothing: no such file or folder")
    for arguments in ["plan - west --skip -", "plan mine.txt west --skip - --skip -"] {
      expect run_command(arguments, input: "1\n2\n3\n") == stdin_twice()
    }
  })
}

test "standard input isn't read for two lists under two names" with scenarios {
  (arguments, input) = each(
    ("plan - west --skip /dev/stdin", "1\n2\n3\n"),
    ("plan /dev/stdin west --skip -", "7\n"),
    ("plan mine.txt west --skip - --skip /dev/fd/0", "7\n"),
  )
  with_dropped_files(() => { expect run_command(arguments, input: input) == stdin_twice() })
}
