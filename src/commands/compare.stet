// `compare` lists the files that each of two summaries lacks.
import cli
import io
import printf
import ../advice { Offer }
import ../named_summary { load }
import ../outcome { Trouble, exit_different, exit_ok, exit_too_short, report }
import ../reconcile
import ../summary { FileNumber }

pub fn run(first_file: cli.File, second_file: cli.File) -> u8 {
  // Nothing is listed until the answer has passed its checks.
  claim before print_lacking(_, _) { reconcile.compare returned _ }
  claim before reconcile.compare(a, b) {
    load(first_file) returned a and load(second_file) returned b
  }

  // It prints the whole answer, each file beside the name of the summary that lacks it.
  claim if succeeds and result != exit_too_short {
    any reconcile.compare returned answer {
      io.printed()
          == listing(first_file.text(), answer.first_lacks)
            + listing(second_file.text(), answer.second_lacks)
        and result == if answer.count() == 0 { exit_ok } else { exit_different }
    }
  }

  claim if succeeds {
    (result == exit_too_short) == reconcile.compare failed reconcile.TooShort(_)
  }

  (first, second) = (load(first_file), load(second_file))
  found = reconcile.compare(first, second) catch reason {
    match reason {
      reconcile.TooShort { at_least } => {
        offered = [
          Offer { name: first_file.text(), capacity: first.capacity() },
          Offer { name: second_file.text(), capacity: second.capacity() },
        ]
        return report(exit_too_short, advice.for_too_short(offered, at_least))
      }
      reconcile.Inconsistent(_) => fail Trouble {
        message: "the summaries are {advice.inconsistency}. Make them again from the lists",
      }
    }
  }

  print_lacking(first_file.text(), found.first_lacks)
  print_lacking(second_file.text(), found.second_lacks)
  if found.first_lacks.is_empty() and found.second_lacks.is_empty() {
    exit_ok
  } else {
    exit_different
  }
}

fn print_lacking(name: Str, files: [FileNumber]) { io.write_stdout(listing(name, files)) }

fn listing(name: Str, files: [FileNumber]) -> Text {
  shown = printf.replace_control_chars(name)
  files.map(file => "{shown} lacks {file}\n").join("")
}
