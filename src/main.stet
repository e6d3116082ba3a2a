// The command line: reads the files, calls the other modules, and words what they report.
import cli
import io
import system
import ./file_list
import ./summary { Capacity, FileNumber, Summary }
import ./summary_file

// Finds the files that two mirrors lack, from a short summary of each.
type Command =
  // summarize a list with one number on each line
  | summarize(list: cli.FileOrDash, SummarizeOptions)
  | add(summary: cli.File, numbers: FileNumbers)  // update a summary for files that weren't in it
  | remove(summary: cli.File, numbers: FileNumbers)  // update a summary for files that it has lost
  | info(summary: cli.File)  // show a summary's file count and capacity

type FileNumbers = List<FileNumber> where it.size > 0

data SummarizeOptions {
  out: cli.File,             // where to save the summary
  capacity: Capacity = 100,  // the most differences that it can recover
}

Command is cli.Cli
SummarizeOptions is cli.Cli { out as "-o --out SUMMARY", capacity as "-c --capacity N" }

const exit_ok: u8 = 0
const exit_trouble: u8 = 2

data Trouble { message: Text }

fn main() -> u8 {
  command = cli.read<Command>("missing-files") catch e { return cli.report(e) }
  run(command) catch e {
    match e {
      Trouble(trouble) => report(exit_trouble, trouble.message)
      io.Error(error) => report(exit_trouble, "{error.unquoted()}")
    }
  }
}

fn report(exit_code: u8, message: Str) -> u8 {
  io.report(exit_code, "missing-files: {system.unquoted_line(message)}")
}

fn run(command: Command) -> u8 {
  match command {
    :summarize(list, options) => summarize(list, options)
    :add(file, numbers) => update(file, held => held.with_files(file_list.without_repeats(numbers)))
    :remove(file, numbers) =>
      update(file, held => held.without_files(file_list.without_repeats(numbers)))
    :info(file) => show_info(file)
  }

  exit_ok
}

fn summarize(list: cli.FileOrDash, options: SummarizeOptions) {
  files = file_list.parse(io.reader_or_stdin(list.path()).read_all()) catch file_list.BadLine(bad) {
    name = list.file()?.text() else "standard input"
    fail Trouble {
      message: "{name}: line {bad.line_number}: expected a file number from 0 to {Int.max_value()}",
    }
  }

  encoded = summary_file.encode(summary.summarize(files, options.capacity))
  io.update(options.out.path(), existing => {
    // A slip such as naming the list as the output mustn't destroy it.
    if existing is some(saved) and not saved.is_empty() and not summary_file.has_marker(saved) {
      fail Trouble { message: "{options.out.text()}: it isn't a summary, so it wasn't replaced" }
    }

    encoded
  })
}

fn update(file: cli.File, change: pure fn(Summary) -> Summary fails summary.UpdateError) {
  io.update(file.path(), existing => {
    saved = existing else fail io.error(file.path(), :missing)
    changed = change(decode(file.text(), saved)) catch summary.UpdateError(error) {
      fail Trouble { message: "{file.text()}: {error.message}" }
    }

    summary_file.encode(changed)
  })
}

fn show_info(file: cli.File) {
  shown = load(file)
  Console.print("files: {shown.file_count}\ncapacity: {shown.capacity()}")
}

fn load(file: cli.File) -> Summary { decode(file.text(), io.reader(file.path()).read_all()) }

fn decode(name: Str, saved: [u8]) -> Summary {
  summary_file.decode(saved) catch e { fail Trouble { message: "{name}: {e.message}" } }
}
