// What `compare` and `plan` advise when summaries are too short.
import server/scenarios { CommandResult, run_command, write_file }
import ./command_helpers { asks, expect_quiet, left_out_as_short, list_of, with_tool }
import ./summary_file
import ./summary

test "a longer summary is asked for, and no file is listed" with scenarios {
  with_tool(() => {
    expect_quiet("summarize a.txt -o a -c 2")
    expect_quiet("summarize b.txt -o b -c 2")
    expect run_command("compare a b") == asks("3 files", "a and b", 4)
    expect_quiet("summarize a.txt -o a -c 9")
    expect run_command("compare a b") == asks("3 files", "b", 9)

    // Here the counts alone show that the summaries are too short.
    expect_quiet("summarize - -o empty -c 0")
    expect run_command("compare empty b") == asks("3 files", "empty and b", 4)
  })
}

fn asks_for_lists(at_least: Str) -> CommandResult {
  CommandResult {
    exit_code: 3,
    stderr: "missing-files: the lists differ by at least {at_least}. That many would be slow to recover, so send the lists instead\n",
  }
}

fn numbers_up_to(last: Size) -> Text { list_of(List.filled_by(last, index => index + 1)) }

test "mirrors that are far apart are told to send the lists" with scenarios {
  with_tool(() => {
    expect_quiet("summarize - -o east", input: "1\n2\n123\n")
    expect_quiet("summarize - -o west", input: numbers_up_to(10_004))
    expect run_command("compare east west") == asks_for_lists("10,001 files")
    expect_quiet("remove west 10004")
    expect run_command("compare east west") == asks("10,000 files", "east and west", 10_000)
  })
}

// This stands in for a summary that would be slow to make. Only its count and capacity are true.
fn write_summary(name: Str, file_count: Size, capacity: summary.Capacity) {
  write_file(name, summary_file.encode(summary.Summary {
    ..summary.summarize([], capacity),
    file_count,
  }))
}

test "the advice can be followed, on both sides of each limit" with scenarios {
  (gap, longer) = (each(2, 5000, 5001, 5002, 10_000, 10_001, 1 << 56), each(1, 9999, 10_001))
  with_tool(() => {
    write_summary("east", gap, 0)
    write_summary("west", 0, longer)
    (compared, at_least) = (run_command("compare east west"), "{gap.with_noun("file")}")
    if gap > 10_000 {
      expect compared == asks_for_lists(at_least)
    } else if longer >= gap {
      expect compared == asks(at_least, "east", min(longer, 10_000))
    } else {
      expect compared == asks(at_least, "east and west", min(2 * (gap - 1), 10_000))
    }
  })
}

test "a plan's advice stops at 10,000, as compare's does" with scenarios {
  with_tool(() => {
    write_summary("east", 10_000, 1)
    write_summary("west", 10_001, 1)
    expect run_command("plan - east west") == CommandResult {
      exit_code: 3,
      stderr: left_out_as_short("east", 10_000, 10_000)
        + "missing-files: west: the lists differ by at least 10,001 files. That many would be slow to recover, so send the lists instead\n",
    }
  })
}
