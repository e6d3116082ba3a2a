// No command uses a list that changed while it was being read.
import tasks
import server/scenarios {
  CommandResult, read_file, read_file_bytes, run_command, start_command, write_file,
}
import ./command_helpers {
  ShortList, expect_quiet, gave_way, interfere_at_each_operation, list_of, make_summary, refused,
  with_dropped_files, with_tool,
}

// Summarizing.

fn expect_summary_of_either(earlier: Str, later: Str) {
  expect_quiet("summarize - -o earlier -c 0", input: earlier)
  expect_quiet("summarize - -o later -c 0", input: later)
  interfere_at_each_operation(
    "summarize a.txt -o a -c 0",
    prepare: () => {
      write_file("a.txt", earlier)
      write_file("a", "")
    },
    interfere: () => write_file("a.txt", later),
    check: (outcome, rewritten) => {
      saved = read_file_bytes("a")
      if outcome == CommandResult {} {
        expect saved == read_file_bytes("earlier") or saved == read_file_bytes("later")
      } else {
        expect rewritten is not none and read_file("a") == ""
        expect outcome == refused("a.txt: {gave_way}")
          or (later.size < earlier.size and outcome == refused("a.txt: it's busy"))
      }
    },
  )
}

test "a list that's rewritten while it's read isn't taken for a third list" with scenarios {
  with_tool(() => expect_summary_of_either("1\n2\n", "10\n200\n"))
}

test "whatever a list is rewritten to, only a list that was there is summarized" (
  earlier: ShortList,
  later: ShortList,
) with scenarios {
  set_time_limit(300s)
  with_tool(() => expect_summary_of_either(list_of(earlier), list_of(later)))
}

// Planning.

fn changed_during_plan(name: Str) -> CommandResult {
  refused("{name}: it changed while plan was running, so nothing was listed. Try again")
}

// The list in the file `name` is rewritten while the plan is made.
fn expect_plan_for_either(arguments: Str, name: Str, earlier: Str, later: Str) {
  plans = [earlier, later].map(input => run_command(arguments.replace(name, "-"), input: input))
  interfere_at_each_operation(
    arguments,
    prepare: () => write_file(name, earlier),
    interfere: () => write_file(name, later),
    check: (outcome, rewritten) => {
      expect plans.has(outcome) or (rewritten is not none and outcome == changed_during_plan(name))
    },
  )
}

test "a list that's rewritten while it's read isn't planned for as a third list" with scenarios {
  later = each("10\n200\n", "100\n2\n")
  with_tool(() => {
    make_summary("west", [2, 200], 4)
    expect_plan_for_either("plan a.txt west", "a.txt", "1\n2\n", later)
  })
}

// The two lists are the same size, and a mix of them would skip 7 and 9, or just 8.
test "files to skip that are rewritten while they're read aren't taken as a third list"
    with scenarios {
  with_dropped_files(() => {
    expect_plan_for_either(
      "plan mine.txt west --skip dropped.txt",
      "dropped.txt",
      "7\n8\n",
      "8\n9\n",
    )
  })
}

test "there's no plan if one list changes while another is awaited" with scenarios {
  (arguments, changed) = each(
    ("plan - west gone --skip dropped.txt", "dropped.txt"),
    ("plan - west gone --skip dropped.txt --skip none.txt", "none.txt"),
    ("plan mine.txt west gone --skip dropped.txt --skip -", "dropped.txt"),
    ("plan mine.txt west gone --skip -", "mine.txt"),
  )
  with_dropped_files(() => {
    planning = start_command(arguments)
    planning.type_text("1\n2\n3\n")
    _ = tasks.sleep(1s)
    write_file(changed, "9\n")
    planning.close_input()
    expect planning.wait_for_exit(1s) == 2 and planning.stdout() == ""
    expect planning.stderr() == changed_during_plan(changed).stderr
  })
}
