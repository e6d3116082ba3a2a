// `plan` lists what to fetch and send, given my list and other mirrors' summaries.
import cli
import io
import printf
import ../advice
import ../file_list
import ../mirrors
import ../named_summary
import ../outcome { Trouble, exit_different, exit_ok, exit_too_short, exit_trouble, report }
import ../summary { FileNumber, Summary }
import ../transfers { Peer, Plan }
import ../watched_list { WatchedList, watch, watch_all }

pub fn run(source: cli.FileOrDash, named: [cli.File], skip_sources: [cli.FileOrDash]) -> u8 {
  claim never uses files except [files.read]

  // The plan is for all of the list that was read, and there's none if it's refused.
  claim before file_list.parse(text) { io.Reader.read_all returned text }
  claim before mirrors.work_out(listed, _) {
    file_list.parse returned listed and was_read_from(source, listed)
  }

  claim before transfers.plan(listed, _, _) {
    file_list.parse returned listed and was_read_from(source, listed)
  }

  claim before io.write_stdout(_) { transfers.plan returned _ }

  // It skips just the files in the lists to skip, and there's no plan if one of those is refused.
  claim before transfers.plan(_, _, skipped) {
    any read_dropped(lists) returned dropped {
      lists.map(list => list.source) == skip_sources and dropped == skipped
    }
  }

  // Nor is there one if a file that's named as a summary is found to be a list.
  claim before io.write_stdout(_) { not file_list.begins_as_list returned true }

  // It prints the whole plan, and nothing else.
  claim if succeeds {
    any transfers.plan(_, known, _) returned made { io.printed() == plan_listing(made, known) }
  }

  if ([source] + skip_sources).count(is_standard_input) > 1 {
    fail Trouble { message: "only one list can be read from standard input" }
  }

  my_list = watch(source, :plan)
  skip_lists = watch_all(skip_sources, :plan)
  mine = my_list.read()
  dropped = read_dropped(skip_lists)
  (peers, left_out) = survey(mine, named)
  planned = transfers.plan(mine, peers, dropped)
  for list in [my_list] + skip_lists { list.check_unchanged() }

  // These come first, so that they're still seen if the plan's reader stops early.
  for mirror in left_out { _ = report(mirror.exit_code, mirror.message) }
  io.write_stdout(plan_listing(planned, peers))
  plan_exit_code(planned, left_out)
}

spec fn was_read_from(source: cli.FileOrDash, listed: [FileNumber]) -> Bool {
  any WatchedList.read(list) returned files { list.source == source and files == listed }
}

fn is_standard_input(list: cli.FileOrDash) -> Bool {
  list.file() is none or list.text() is "/dev/stdin" | "/dev/fd/0"
}

fn read_dropped(lists: [WatchedList]) -> List<FileNumber> {
  claim if succeeds {
    every list in lists { WatchedList.read(list) returned _ }
  }

  claim if succeeds {
    every file: FileNumber {
      result.has(file) == any WatchedList.read returned files { files.has(file) }
    }
  }

  var dropped = List<FileNumber>()
  for list in lists { dropped.append(list.read()) }
  file_list.without_repeats(dropped)
}

// A mirror that couldn't be worked out, and its place among those that were named.
data LeftOut { place: Size, exit_code: u8, message: Text }

// Returns the mirrors that were worked out and those that weren't, each in the order of their
// names.
fn survey(mine: [FileNumber], named: [cli.File]) -> (List<Peer>, List<LeftOut>) {
  proved require mine.is_sorted(), mine.all_distinct(file => file)

  var summaries = List<Summary>(), places = List<Size>(), left_out = List<LeftOut>()
  for place, file in named {
    if named[..place].any(earlier => earlier.text() == file.text()) { continue }
    loaded = load_mirror(file) catch e {
      message = match e {
        // Its files may be ones that I dropped, so a plan without it could fetch them.
        NamedList(_) => fail Trouble {
          message: "{file.text()}: it's a list, and not a summary. "
            + "Each list to skip needs its own --skip",
        }
        Trouble(trouble) => trouble.message
        io.Error(error) => error.unquoted()
      }

      left_out.push(LeftOut { place, exit_code: exit_trouble, message })
      continue
    }

    summaries.push(loaded)
    places.push(place)
  }

  var peers = List<Peer>()
  for at, finding in mirrors.work_out(mine, summaries) {
    place = places[at]
    name = named[place].text()
    match finding {
      :worked_out(known) => peers.push(Peer { name, differing: known.differing })
      :inconsistent => {
        message =
          "{name}: the summary is {advice.inconsistency}. Make it again from its mirror's list"
        left_out.push(LeftOut { place, exit_code: exit_trouble, message })
      }
      :too_short(at_least) => {
        offer = advice.Offer { name, capacity: summaries[at].capacity() }
        message = "{name}: {advice.for_too_short([offer], at_least)}"
        left_out.push(LeftOut { place, exit_code: exit_too_short, message })
      }
    }
  }

  (peers, left_out.sorted_by(mirror => mirror.place))
}

data NamedList {}

fn load_mirror(file: cli.File) -> Summary {
  var opened = named_summary.open(file)
  if opened.is_list() { fail NamedList {} }
  opened.read()
}

fn plan_listing(planned: Plan, peers: [Peer]) -> Text {
  shown = peers.map(peer => printf.replace_control_chars(peer.name))
  planned.fetches.map(fetch => "fetch {fetch.file} from {shown[fetch.peer]}\n").join("")
    + planned.sends.map(send => "send {send.file} to {shown[send.peer]}\n").join("")
}

fn plan_exit_code(planned: Plan, left_out: [LeftOut]) -> u8 {
  if left_out.any(mirror => mirror.exit_code == exit_trouble) { return exit_trouble }
  if not left_out.is_empty() { return exit_too_short }
  if planned.is_empty() { exit_ok } else { exit_different }
}
