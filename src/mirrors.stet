// Works out which files other mirrors hold, from my list and their summaries.
//
// Once a mirror's files are known, so is its summary at any capacity, however short the one that it
// sent. It can then stand in for my list, for the mirrors that are nearer to it than to me.
import ./file_list
import ./reconcile { Differences }
import ./summary { FileNumber, Summary }

// A mirror whose files are known, or I myself.
pub data Known {
  differing: Set<FileNumber>,  // The files that just one of it and my list has.
  summary: Summary,            // This is as long as the longest that any mirror sent.
}

pub type Finding =
  | worked_out(Known)
  | too_short(at_least: Size)  // It differs from my own list by at least this many files.
  | inconsistent

// Returns a finding for each summary.
pub fn work_out(mine: [FileNumber], summaries: [Summary]) -> List<Finding> {
  proved require mine.is_sorted(), mine.all_distinct(file => file)

  longest = summaries.max_by(sent => sent.capacity()) else return []
  me = Known { differing: Set(), summary: summary.summarize(mine, longest.capacity()) }
  var findings = summaries.map(sent => me.examine(mine, sent))
  var untried = findings.filter_map(finding => finding.known())
  while untried.pop() is some(base) {
    for at, sent in summaries {
      // An inconsistent one is tried again, since a coincidence can make a good summary look so
      // from too far away.
      if findings[at] is :worked_out(_) { continue }
      match base.examine(mine, sent) {
        :worked_out(known) => {
          untried.push(known)
          findings[at] = :worked_out(known)
        }
        :inconsistent => findings[at] = :inconsistent
        :too_short(_) => {}
      }
    }
  }

  findings
}

fn Finding.known(self) -> Known? {
  if self is :worked_out(known) { known } else { none }
}

// What can be told of another mirror from this one alone.
fn Known.examine(self, mine: [FileNumber], sent: Summary) -> Finding {
  proved require mine.is_sorted()

  found = reconcile.compare(@summary, sent) catch reason {
    return match reason {
      :too_short(at_least) => :too_short(at_least)
      :inconsistent => :inconsistent
    }
  }

  if @contradicts(mine, found) { return :inconsistent }
  :worked_out(@changed_by(found))
}

// Summaries alone can't show that a file was added twice, or removed without being there.
fn Known.contradicts(self, mine: [FileNumber], found: Differences) -> Bool {
  proved require mine.is_sorted()

  found.first_lacks.any(file => @holds(mine, file))
    or found.second_lacks.any(file => not @holds(mine, file))
}

fn Known.holds(self, mine: [FileNumber], file: FileNumber) -> Bool {
  proved require mine.is_sorted()

  file_list.has(mine, file) != @differing.has(file)
}

// The second mirror of a comparison in which this one was the first.
fn Known.changed_by(self, found: Differences) -> Known {
  proved require reconcile.rises(found.first_lacks), reconcile.rises(found.second_lacks)

  changed = Set.of(found.first_lacks + found.second_lacks)
  updated = @summary.with_files(found.first_lacks).without_files(found.second_lacks) catch _ {
    panic("a mirror loses only files that it holds, and its files fit in memory")
  }

  Known {
    differing: @differing.difference(changed).union(changed.difference(@differing)),
    summary: updated,
  }
}
