// The command line: reads the arguments, and runs the command that they name.
import cli
import io
import ./commands/compare
import ./commands/plan
import ./commands/summarize { NewCapacity, max_new_capacity }
import ./file_list
import ./named_summary { load, update }
import ./outcome { Trouble, exit_ok, exit_trouble, report }
import ./summary { FileNumber }

// Finds the files that two mirrors lack, from a short summary of each.
type Command =
  // summarize a list with one number on each line (--capacity up to 100000)
  | summarize(list: cli.FileOrDash, SummarizeOptions)
  | compare(first: cli.File, second: cli.File)  // list the files that each summary's mirror lacks
  // list what to fetch and send, given my list and mirrors' summaries, best first (--skip DROPPED)
  | plan(list: cli.FileOrDash, summary: SummaryFiles, PlanOptions)
  | add(summary: cli.File, numbers: FileNumbers)  // update a summary for files that weren't in it
  | remove(summary: cli.File, numbers: FileNumbers)  // update a summary for files that it has lost
  | info(summary: cli.File)  // show a summary's file count and capacity

type FileNumbers = List<FileNumber> where it.size > 0
type SummaryFiles = List<cli.File> where it.size > 0

data SummarizeOptions {
  out: cli.File,                // where to save the summary
  capacity: NewCapacity = 100,  // the most differences that it can recover
}

// If `skip` were an optional, std/cli would silently keep just the last --skip.
data PlanOptions {
  skip: List<cli.FileOrDash>,  // a list of files not to fetch
}

Command is cli.Cli
SummarizeOptions is cli.Cli { out as "-o --out SUMMARY", capacity as "-c --capacity N" }
PlanOptions is cli.Cli { skip as "--skip DROPPED" }

// Only `io.update` writes. It replaces a file whole, and takes turns with other runs.
claim never uses files except [files.read, io.update]

fn main() -> u8 {
  command = cli.read<Command>("missing-files") catch e { return report_bad_arguments(e) }
  run(command) catch e {
    match e {
      Trouble(trouble) => report(exit_trouble, trouble.message)
      io.Error(error) => report(exit_trouble, "{error.unquoted()}")
    }
  }
}

fn report_bad_arguments(error: cli.Error) -> u8 {
  // std/cli's own message leaves out the limit if the number is too large for an Int.
  if error.reason is :invalid and error.name == "--capacity" {
    return report(exit_trouble, "--capacity must be 0 to {max_new_capacity} (see --help)")
  }

  cli.report(error)
}

fn run(command: Command) -> u8 {
  match command {
    :summarize(list, options) => summarize.run(list, options.out, options.capacity)
    :compare(first, second) => return compare.run(first, second)
    :plan(list, named, options) => return plan.run(list, named, options.skip)
    :add(file, numbers) => update(file, held => held.with_files(file_list.without_repeats(numbers)))
    :remove(file, numbers) =>
      update(file, held => held.without_files(file_list.without_repeats(numbers)))
    :info(file) => show_info(file)
  }

  exit_ok
}

fn show_info(file: cli.File) {
  shown = load(file)
  io.write_stdout("files: {shown.file_count}\ncapacity: {shown.capacity()}\n")
}
