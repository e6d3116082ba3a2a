// The command line: reads the files, calls the other modules, and words what they report.
import cli
import io
import printf
import ./advice
import ./file_list
import ./mirrors
import ./named_summary { load, update }
import ./outcome { Trouble, exit_different, exit_ok, exit_too_short, exit_trouble, report }
import ./reconcile
import ./summary { FileNumber, Summary }
import ./summary_file
import ./transfers { Peer, Plan }
import ./watched_list { WatchedList, changed_meanwhile, watch, watch_all }

// Finds the files that two mirrors lack, from a short summary of each.
type Command =
  // summarize a list with one number on each line (--capacity up to 100000)
  | summarize(list: cli.FileOrDash, SummarizeOptions)
  | compare(first: cli.File, second: cli.File)  // list the files that each summary's mirror lacks
  // list what to fetch and send, given my list and mirrors' summaries, best first (--skip DROPPED)
  | plan(list: cli.FileOrDash, summary: SummaryFiles, PlanOptions)
  | add(summary: cli.File, numbers: FileNumbers)  // update a summary for files that weren't in it
  | remove(summary: cli.File, numbers: FileNumbers)  // update a summary for files that it has lost
  | info(summary: cli.File)  // show a summary's file count and capacity

type FileNumbers = List<FileNumber> where it.size > 0
type SummaryFiles = List<cli.File> where it.size > 0

// This limits only new summaries. One that's already saved may have any capacity.
const max_new_capacity = 100_000
type NewCapacity = Int where 0 <= it <= max_new_capacity

data SummarizeOptions {
  out: cli.File,                // where to save the summary
  capacity: NewCapacity = 100,  // the most differences that it can recover
}

// If `skip` were an optional, std/cli would silently keep just the last --skip.
data PlanOptions {
  skip: List<cli.FileOrDash>,  // a list of files not to fetch
}

Command is cli.Cli
SummarizeOptions is cli.Cli { out as "-o --out SUMMARY", capacity as "-c --capacity N" }
PlanOptions is cli.Cli { skip as "--skip DROPPED" }

// Only `io.update` writes. It replaces a file whole, and takes turns with other runs.
claim never uses files except [files.read, io.update]

fn main() -> u8 {
  command = cli.read<Command>("missing-files") catch e { return report_bad_arguments(e) }
  run(command) catch e {
    match e {
      Trouble(trouble) => report(exit_trouble, trouble.message)
      io.Error(error) => report(exit_trouble, "{error.unquoted()}")
    }
  }
}

fn report_bad_arguments(error: cli.Error) -> u8 {
  // std/cli's own message leaves out the limit if the number is too large for an Int.
  if error.reason is :invalid and error.name == "--capacity" {
    return report(exit_trouble, "--capacity must be 0 to {max_new_capacity} (see --help)")
  }

  cli.report(error)
}

fn run(command: Command) -> u8 {
  match command {
    :summarize(list, options) => summarize(list, options)
    :compare(first, second) => return compare(first, second)
    :plan(list, named, options) => return plan(list, named, options.skip)
    :add(file, numbers) => update(file, held => held.with_files(file_list.without_repeats(numbers)))
    :remove(file, numbers) =>
      update(file, held => held.without_files(file_list.without_repeats(numbers)))
    :info(file) => show_info(file)
  }

  exit_ok
}

fn summarize(source: cli.FileOrDash, options: SummarizeOptions) {
  // What's summarized is all that was read, at the capacity that was asked for.
  claim before file_list.parse(text) { io.Reader.read_all returned text }
  claim before summary.summarize(listed, capacity) {
    file_list.parse returned listed and capacity == options.capacity
  }

  // No argument can make a summary that's too large for memory.
  claim before summary.summarize(_, capacity) { capacity <= 100_000 }

  // A list that can't be read leaves the summary alone.
  claim before io.update(_, _, _, _) { file_list.parse returned _ }

  // An update from here on may be missing from the list, so saving over it could undo it.
  out_at_start = io.stat(options.out.path())
  list = watch(source, :summarize)
  files = list.read()

  // Checking now saves working out the summary, and reading the whole of a file that may be huge.
  if named_summary.beginning_of(options.out) is some(beginning) {
    check_replaceable(options.out, beginning)
  }

  encoded = summary_file.encode(summary.summarize(files, options.capacity))
  io.update(options.out.path(), existing => {
    // The file may have come since, so this check of the same rule is the one that protects it.
    if existing is some(saved) and not saved.is_empty() { check_replaceable(options.out, saved) }

    if io.stat(options.out.path()) != out_at_start {
      fail changed_meanwhile(options.out.text(), :summarize)
    }

    list.check_unchanged()

    // A pipe whose writer failed looks just like an empty mirror.
    if files.is_empty() and existing is some(saved) and counts_files(saved) {
      fail Trouble {
        message: "{list.name()}: the list is empty, so {options.out.text()} wasn't replaced. "
          + "If the mirror really is empty, delete the summary first",
      }
    }

    encoded
  })
}

// A file that has anything in it is replaced only if it's a summary, so that a slip such as naming
// the list as the output can't destroy it.
fn check_replaceable(out: cli.File, beginning: [u8]) {
  if not summary_file.begins_as_summary(beginning) {
    fail Trouble { message: "{out.text()}: it isn't a summary, so it wasn't replaced" }
  }
}

// A damaged summary has no count to go by.
fn counts_files(saved: [u8]) -> Bool {
  held = summary_file.decode(saved) catch summary_file.Unreadable(_) { return false }
  held.file_count > 0
}

fn compare(first_file: cli.File, second_file: cli.File) -> u8 {
  // Nothing is listed until the answer has passed its checks.
  claim before print_lacking(_, _) { reconcile.compare returned _ }
  claim before reconcile.compare(a, b) {
    load(first_file) returned a and load(second_file) returned b
  }

  // It prints the whole answer, each file beside the name of the summary that lacks it.
  claim if succeeds and result != exit_too_short {
    any reconcile.compare returned answer {
      io.printed()
          == listing(first_file.text(), answer.first_lacks)
            + listing(second_file.text(), answer.second_lacks)
        and result == if answer.count() == 0 { exit_ok } else { exit_different }
    }
  }

  claim if succeeds {
    (result == exit_too_short) == reconcile.compare failed reconcile.TooShort(_)
  }

  (first, second) = (load(first_file), load(second_file))
  found = reconcile.compare(first, second) catch reason {
    match reason {
      reconcile.TooShort { at_least } => {
        offered = [
          advice.Offer { name: first_file.text(), capacity: first.capacity() },
          advice.Offer { name: second_file.text(), capacity: second.capacity() },
        ]
        return report(exit_too_short, advice.for_too_short(offered, at_least))
      }
      reconcile.Inconsistent(_) => fail Trouble {
        message: "the summaries are {advice.inconsistency}. Make them again from the lists",
      }
    }
  }

  print_lacking(first_file.text(), found.first_lacks)
  print_lacking(second_file.text(), found.second_lacks)
  if found.first_lacks.is_empty() and found.second_lacks.is_empty() {
    exit_ok
  } else {
    exit_different
  }
}

fn print_lacking(name: Str, files: [FileNumber]) { io.write_stdout(listing(name, files)) }

fn listing(name: Str, files: [FileNumber]) -> Text {
  shown = printf.replace_control_chars(name)
  files.map(file => "{shown} lacks {file}\n").join("")
}

fn plan(source: cli.FileOrDash, named: [cli.File], skip_sources: [cli.FileOrDash]) -> u8 {
  claim never uses files except [files.read]

  // The plan is for all of the list that was read, and there's none if it's refused.
  claim before file_list.parse(text) { io.Reader.read_all returned text }
  claim before mirrors.work_out(listed, _) {
    file_list.parse returned listed and was_read_from(source, listed)
  }

  claim before transfers.plan(listed, _, _) {
    file_list.parse returned listed and was_read_from(source, listed)
  }

  claim before io.write_stdout(_) { transfers.plan returned _ }

  // It skips just the files in the lists to skip, and there's no plan if one of those is refused.
  claim before transfers.plan(_, _, skipped) {
    any read_dropped(lists) returned dropped {
      lists.map(list => list.source) == skip_sources and dropped == skipped
    }
  }

  // Nor is there one if a file that's named as a summary is found to be a list.
  claim before io.write_stdout(_) { not file_list.begins_as_list returned true }

  // It prints the whole plan, and nothing else.
  claim if succeeds {
    any transfers.plan(_, known, _) returned made { io.printed() == plan_listing(made, known) }
  }

  if ([source] + skip_sources).count(is_standard_input) > 1 {
    fail Trouble { message: "only one list can be read from standard input" }
  }

  my_list = watch(source, :plan)
  skip_lists = watch_all(skip_sources, :plan)
  mine = my_list.read()
  dropped = read_dropped(skip_lists)
  (peers, left_out) = survey(mine, named)
  planned = transfers.plan(mine, peers, dropped)
  for list in [my_list] + skip_lists { list.check_unchanged() }

  // These come first, so that they're still seen if the plan's reader stops early.
  for mirror in left_out { _ = report(mirror.exit_code, mirror.message) }
  io.write_stdout(plan_listing(planned, peers))
  plan_exit_code(planned, left_out)
}

spec fn was_read_from(source: cli.FileOrDash, listed: [FileNumber]) -> Bool {
  any WatchedList.read(list) returned files { list.source == source and files == listed }
}

fn is_standard_input(list: cli.FileOrDash) -> Bool {
  list.file() is none or list.text() is "/dev/stdin" | "/dev/fd/0"
}

fn read_dropped(lists: [WatchedList]) -> List<FileNumber> {
  claim if succeeds {
    every list in lists { WatchedList.read(list) returned _ }
  }

  claim if succeeds {
    every file: FileNumber {
      result.has(file) == any WatchedList.read returned files { files.has(file) }
    }
  }

  var dropped = List<FileNumber>()
  for list in lists { dropped.append(list.read()) }
  file_list.without_repeats(dropped)
}

// A mirror that couldn't be worked out, and its place among those that were named.
data LeftOut { place: Size, exit_code: u8, message: Text }

// Returns the mirrors that were worked out and those that weren't, each in the order of their
// names.
fn survey(mine: [FileNumber], named: [cli.File]) -> (List<Peer>, List<LeftOut>) {
  proved require mine.is_sorted(), mine.all_distinct(file => file)

  var summaries = List<Summary>(), places = List<Size>(), left_out = List<LeftOut>()
  for place, file in named {
    if named[..place].any(earlier => earlier.text() == file.text()) { continue }
    loaded = load_mirror(file) catch e {
      message = match e {
        // Its files may be ones that I dropped, so a plan without it could fetch them.
        NamedList(_) => fail Trouble {
          message: "{file.text()}: it's a list, and not a summary. "
            + "Each list to skip needs its own --skip",
        }
        Trouble(trouble) => trouble.message
        io.Error(error) => error.unquoted()
      }

      left_out.push(LeftOut { place, exit_code: exit_trouble, message })
      continue
    }

    summaries.push(loaded)
    places.push(place)
  }

  var peers = List<Peer>()
  for at, finding in mirrors.work_out(mine, summaries) {
    place = places[at]
    name = named[place].text()
    match finding {
      :worked_out(known) => peers.push(Peer { name, differing: known.differing })
      :inconsistent => {
        message =
          "{name}: the summary is {advice.inconsistency}. Make it again from its mirror's list"
        left_out.push(LeftOut { place, exit_code: exit_trouble, message })
      }
      :too_short(at_least) => {
        offer = advice.Offer { name, capacity: summaries[at].capacity() }
        message = "{name}: {advice.for_too_short([offer], at_least)}"
        left_out.push(LeftOut { place, exit_code: exit_too_short, message })
      }
    }
  }

  (peers, left_out.sorted_by(mirror => mirror.place))
}

data NamedList {}

fn load_mirror(file: cli.File) -> Summary {
  var opened = named_summary.open(file)
  if opened.is_list() { fail NamedList {} }
  opened.read()
}

fn plan_listing(planned: Plan, peers: [Peer]) -> Text {
  shown = peers.map(peer => printf.replace_control_chars(peer.name))
  planned.fetches.map(fetch => "fetch {fetch.file} from {shown[fetch.peer]}\n").join("")
    + planned.sends.map(send => "send {send.file} to {shown[send.peer]}\n").join("")
}

fn plan_exit_code(planned: Plan, left_out: [LeftOut]) -> u8 {
  if left_out.any(mirror => mirror.exit_code == exit_trouble) { return exit_trouble }
  if not left_out.is_empty() { return exit_too_short }
  if planned.is_empty() { exit_ok } else { exit_different }
}

fn show_info(file: cli.File) {
  shown = load(file)
  io.write_stdout("files: {shown.file_count}\ncapacity: {shown.capacity()}\n")
}
