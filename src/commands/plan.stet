// `plan` lists what to fetch and send, given my list and other mirrors' summaries.
import cli
import io
import printf
import ../file_list
import ../mirrors
import ../outcome { Trouble, exit_different, exit_ok, exit_too_short, exit_trouble, report }
import ../summary { FileNumber }
import ../survey { LeftOut }
import ../transfers { Peer, Plan }
import ../watched_list { WatchedList, watch, watch_all }

pub fn run(source: cli.FileOrDash, named: [cli.File], skip_sources: [cli.FileOrDash]) -> u8 {
  claim never uses files except [files.read]

  // The plan is for all of the list that was read, and there's none if it's refused.
  claim before file_list.parse(text) { io.Reader.read_all returned text }
  claim before mirrors.work_out(listed, _) {
    file_list.parse returned listed and was_read_from(source, listed)
  }

  claim before transfers.plan(listed, _, _) {
    file_list.parse returned listed and was_read_from(source, listed)
  }

  claim before io.write_stdout(_) { transfers.plan returned _ }

  // It skips just the files in the lists to skip, and there's no plan if one of those is refused.
  claim before transfers.plan(_, _, skipped) {
    any read_dropped(lists) returned dropped {
      lists.map(list => list.source) == skip_sources and dropped == skipped
    }
  }

  // Nor is there one if a file that's named as a summary is found to be a list.
  claim before io.write_stdout(_) { not file_list.begins_as_list returned true }

  // It prints the whole plan, and nothing else.
  claim if succeeds {
    any transfers.plan(_, known, _) returned made { io.printed() == plan_listing(made, known) }
  }

  if ([source] + skip_sources).count(is_standard_input) > 1 {
    fail Trouble { message: "only one list can be read from standard input" }
  }

  my_list = watch(source, :plan)
  skip_lists = watch_all(skip_sources, :plan)
  mine = my_list.read()
  dropped = read_dropped(skip_lists)
  (peers, left_out) = survey.of_mirrors(mine, named)
  planned = transfers.plan(mine, peers, dropped)
  for list in [my_list] + skip_lists { list.check_unchanged() }

  // These come first, so that they're still seen if the plan's reader stops early.
  for mirror in left_out { _ = report(mirror.exit_code, mirror.message) }
  io.write_stdout(plan_listing(planned, peers))
  plan_exit_code(planned, left_out)
}

spec fn was_read_from(source: cli.FileOrDash, listed: [FileNumber]) -> Bool {
  any WatchedList.read(list) returned files { list.source == source and files == listed }
}

fn is_standard_input(list: cli.FileOrDash) -> Bool {
  list.file() is none or list.text() is "/dev/stdin" | "/dev/fd/0"
}

fn read_dropped(lists: [WatchedList]) -> List<FileNumber> {
  claim if succeeds {
    every list in lists { WatchedList.read(list) returned _ }
  }

  claim if succeeds {
    every file: FileNumber {
      result.has(file) == any WatchedList.read returned files { files.has(file) }
    }
  }

  var dropped = List<FileNumber>()
  for list in lists { dropped.append(list.read()) }
  file_list.without_repeats(dropped)
}

fn plan_listing(planned: Plan, peers: [Peer]) -> Text {
  shown = peers.map(peer => printf.replace_control_chars(peer.name))
  planned.fetches.map(fetch => "fetch {fetch.file} from {shown[fetch.peer]}\n").join("")
    + planned.sends.map(send => "send {send.file} to {shown[send.peer]}\n").join("")
}

fn plan_exit_code(planned: Plan, left_out: [LeftOut]) -> u8 {
  if left_out.any(mirror => mirror.exit_code == exit_trouble) { return exit_trouble }
  if not left_out.is_empty() { return exit_too_short }
  if planned.is_empty() { exit_ok } else { exit_different }
}
