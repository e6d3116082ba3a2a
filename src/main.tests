// These tests run the real main on a simulated machine.
import server/scenarios {
  CommandResult, check_all_or_nothing, read_file, read_file_bytes, run_command, write_file,
}

fn with_tool(scene: fn()) {
  scenarios.run(
    main,
    autostart: false,
    files: [("a.txt", "1\n2\n3\n5\n"), ("b.txt", "8\n3\n2\n")],
    scene,
  )
}

fn expect_quiet(arguments: Str, input: Str = "") {
  expect run_command(arguments, input: input) == CommandResult {}
}

fn refused(message: Str) -> CommandResult {
  CommandResult { exit_code: 2, stderr: "missing-files: {message}\n" }
}

test "a list is summarized from a file or from standard input" with scenarios {
  with_tool(() => {
    expect_quiet("summarize a.txt -o a")
    expect run_command("info a") == CommandResult { stdout: "files: 4\ncapacity: 100\n" }
    expect_quiet("summarize - -o piped", input: "5\n3\n3\n2\n1")
    expect read_file_bytes("piped") == read_file_bytes("a")
    expect_quiet("summarize b.txt -o a --capacity 7")
    expect run_command("info a") == CommandResult { stdout: "files: 3\ncapacity: 7\n" }
  })
}

test "bad input is refused, and nothing is saved" with scenarios {
  with_tool(() => {
    expect run_command("summarize - -o a", input: "1\nx\n")
      == refused("standard input: line 2: expected a file number from 0 to 9223372036854775807")
    expect run_command("summarize nothing -o a") == refused("nothing: no such file or folder")
    expect run_command("summarize a.txt -o a --capacity=-1").exit_code == 2
    expect read_file_bytes("a") is none
    expect run_command("info a.txt") == refused("a.txt: it isn't a summary")
    write_file("a", "MFSS")
    expect run_command("info a") == refused("a: the summary is damaged or incomplete")
  })
}

test "a list is never overwritten" with scenarios {
  with_tool(() => {
    expect run_command("summarize a.txt -o a.txt")
      == refused("a.txt: it isn't a summary, so it wasn't replaced")
    expect read_file("a.txt") == "1\n2\n3\n5\n"
  })
}

test "whatever fails, the summary is the old one or the new one" with scenarios {
  with_tool(() => {
    expect_quiet("summarize a.txt -o a -c 2")
    check_all_or_nothing("summarize b.txt -o a -c 2")
  })
}
