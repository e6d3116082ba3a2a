// Tests of `compare`. Those of summaries that are too short are in ../advice.tests.
import server/scenarios { CommandResult, read_file_bytes, run_command, write_file }
import ../command_helpers { expect_quiet, refused, with_tool }

test "each side is told what it lacks" with scenarios {
  with_tool(() => {
    expect_quiet("summarize a.txt -o a -c 3")
    expect_quiet("summarize b.txt -o b")
    expect run_command("compare a b")
      == CommandResult { exit_code: 1, stdout: "a lacks 8\nb lacks 1\nb lacks 5\n" }
    expect run_command("compare b a")
      == CommandResult { exit_code: 1, stdout: "b lacks 1\nb lacks 5\na lacks 8\n" }
    expect_quiet("add a 8")
    expect run_command("compare a b")
      == CommandResult { exit_code: 1, stdout: "b lacks 1\nb lacks 5\n" }
    expect_quiet("add b 1 5")
    expect_quiet("compare a b")
  })
}

test "a summary that's missing, damaged or wrongly updated gives no answer" with scenarios {
  with_tool(() => {
    expect_quiet("summarize a.txt -o a")
    expect run_command("compare a b") == refused("b: no such file or folder")
    saved = read_file_bytes("a") else panic("it was just saved")
    write_file("b", saved[..saved.size - 1])
    expect run_command("compare a b") == refused("b: the summary is damaged or incomplete")
    write_file("b", saved)
    expect_quiet("add b 9")
    expect_quiet("add b 9")
    expect run_command("compare a b") == refused(
      "the summaries are inconsistent, as when a file was added twice, or removed without being there. Make them again from the lists"
    )
  })
}
