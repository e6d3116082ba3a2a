// Reads a list that's named on the command line, and notices if it changes while a command runs.
import cli
import io
import ./file_list
import ./outcome { Trouble }
import ./summary { FileNumber }

// The commands that read a list, and what becomes of their results.
pub table ListCommand | outcome: Str {
  summarize           | "saved"
  plan                | "listed"
}

pub type WatchedList {
  pub readonly source: cli.FileOrDash,
  command: ListCommand,
  stat_at_start: io.Stat?,
}

// A change counts from here on.
pub fn watch(source: cli.FileOrDash, command: ListCommand) -> WatchedList {
  WatchedList { source, command, stat_at_start: stat_of(source) }
}

pub fn watch_all(sources: [cli.FileOrDash], command: ListCommand) -> List<WatchedList> {
  claim if succeeds { result.map(list => list.source) == sources }

  var lists = List<WatchedList>()
  for source in sources { lists.push(watch(source, command)) }
  lists
}

pub fn WatchedList.name(self) -> Text { @source.file()?.text() else "standard input" }

pub fn WatchedList.read(self) -> List<FileNumber> {
  claim if succeeds { file_list.parse returned result }

  contents = io.reader_or_stdin(@source.path()).read_all()
  file_list.parse(contents) catch e {
    (line_number, problem) = match e {
      file_list.BadLine(bad) =>
        (bad.line_number, "expected a file number from 0 to {Int.max_value()}")
      file_list.CutShort(cut) => {
        @check_unchanged()  // A whole list can look cut if it's rewritten as it's read.
        (cut.line_number, "the list may be cut short. It needs a final line ending")
      }
    }

    fail Trouble { message: "{@name()}: line {line_number}: {problem}" }
  }
}

// If the list has changed, what was read may be part of one list and part of another. Call this as
// late as possible, to give a slow writer the most time to show itself.
pub fn WatchedList.check_unchanged(self) {
  if stat_of(@source) != @stat_at_start { fail changed_meanwhile(@name(), @command) }
}

pub fn changed_meanwhile(name: Str, command: ListCommand) -> Trouble {
  Trouble {
    message: "{name}: it changed while {command.name} was running, "
      + "so nothing was {command.outcome}. Try again",
  }
}

// This is none for standard input or a pipe, which are meant to be written while they're read.
fn stat_of(source: cli.FileOrDash) -> io.Stat? {
  stat = try io.stat(try source.path())
  if stat.kind is :file { stat } else { none }
}
