// Works out which files other mirrors hold, from my list and their summaries.
//
// Once a mirror's files are known, so is its summary at any capacity, however short the one that it
// sent. It can then stand in for my list, for the mirrors that are nearer to it than to me.
//
// The rule is here. The shortcuts that make it fast are in trials.stet.
import ./field { congruent, prime }
import ./file_list
import ./polynomial
import ./ratio { Factored, Ratio }
import ./reconcile { Differences, TooShort, not_in }
import ./summary { FileNumber, Summary, exact_value, first_point }

part trials, proofs/mirror_terms, proofs/mirrors, proofs/trials

// A mirror whose files are known, or I myself.
pub data Known {
  differing: Set<FileNumber>,  // The files that just one of it and my list has.
  summary: Summary,            // This is as long as the longest that any mirror sent.
}

pub type Finding =
  | worked_out(Known)
  | too_short(at_least: Size)  // It differs from my own list by at least this many files.
  | inconsistent

pub spec fn Known.files(self, mine: [FileNumber]) -> [FileNumber] {
  claim every file: FileNumber { result.has(file) == (mine.has(file) != @differing.has(file)) }
  claim if mine.all_distinct(file => file) { result.all_distinct(file => file) }

  not_in(mine, @differing.keys()) + not_in(@differing.keys(), mine)
}

// The lemmas about comparing are for any list that a program can hold.
pub const max_list_size = 1 << 48

// The summary was rightly made from `truth`, which is within its capacity of `files`.
pub spec fn is_within_reach(sent: Summary, truth: [FileNumber], files: [FileNumber]) -> Bool {
  files.size <= max_list_size
    and truth.all_distinct(file => file)
    and sent.describes(truth)
    and not_in(files, truth).size + not_in(truth, files).size <= sent.capacity()
}

pub spec fn Known.reaches(self, mine: [FileNumber], sent: Summary) -> Bool {
  any truth: List<FileNumber> { is_within_reach(sent, truth, @files(mine)) }
}

// Any list that gives the summary differs from `files` by that many, which is over its capacity.
pub spec fn is_true_refusal(sent: Summary, at_least: Int, files: [FileNumber]) -> Bool {
  at_least > sent.capacity() and every truth: List<FileNumber> {
    if truth.all_distinct(file => file) and sent.describes(truth) {
      at_least <= not_in(files, truth).size + not_in(truth, files).size
    }
  }
}

pub spec fn Finding.is_exactly(self, mine: [FileNumber], truth: [FileNumber]) -> Bool {
  self is :worked_out(known)
    and every file: FileNumber { known.files(mine).has(file) == truth.has(file) }
}

// Returns a finding for each summary.
pub fn work_out(mine: [FileNumber], summaries: [Summary]) -> List<Finding> {
  proved require mine.is_sorted(), mine.all_distinct(file => file)
  claim result.size == summaries.size

  // Whatever a summary holds, the files that are worked out give its count and all of its values.
  claim every at, sent in summaries {
    if result[at] is :worked_out(known) { sent.describes(known.files(mine)) }
  }

  claim every at, sent in summaries {
    every truth: List<FileNumber> {
      if is_within_reach(sent, truth, mine) { result[at].is_exactly(mine, truth) }
    }
  }

  // No mirror is left out that's within reach of one that was worked out, wherever each was named.
  claim every at, sent in summaries {
    every other in result {
      if other is :worked_out(base) and base.reaches(mine, sent) { result[at] is :worked_out(_) }
    }
  }

  claim every at, sent in summaries {
    if result[at] is :too_short(at_least) { is_true_refusal(sent, at_least, mine) }
  }

  longest = summaries.max_by(sent => sent.capacity()) else return []
  me = Known { differing: Set(), summary: summary.summarize(mine, longest.capacity()) }
  prove me.files(mine) == mine

  // Each known mirror has a turn to reach the rest, starting with me.
  var findings = summaries.map(sent => Finding.too_short(least_differences(mine, sent)))
  var untried: List<Known> = [me]
  var trials = Trials(summaries.size)
  spec var is_my_turn = true
  while untried.pop() is some(base) {
    invariant are_well_founded(findings, mine, summaries)
    invariant every known in untried { known.is_sound(mine, longest.capacity()) }
    invariant are_exhausted(findings, untried, mine, summaries)
    invariant trials.are_sound(mine, summaries, longest.capacity())
    invariant if is_my_turn { untried.size == 1 and untried[0].files(mine) == mine }
    invariant have_met_me(findings, mine, summaries, if is_my_turn { 0 } else { findings.size })

    var neighbors = List<Known>()  // The mirrors that are worked out in this turn.
    for at in 0..summaries.size {
      invariant are_well_founded(findings, mine, summaries)
      invariant every known in neighbors { known.is_sound(mine, longest.capacity()) }
      invariant are_exhausted(findings, untried + neighbors + [base], mine, summaries)
      invariant trials.are_sound(mine, summaries, longest.capacity())
      invariant have_met_me(findings, mine, summaries, if is_my_turn { at } else { findings.size })
      invariant every i in 0..at {
        findings[i] is :worked_out(_) or not base.reaches(mine, summaries[i])
      }

      // An inconsistent one is tried again, since a coincidence can make a good summary look so
      // from too far away.
      if findings[at] is :worked_out(_) { continue }
      finding = trials.examine(base, neighbors, mine, summaries, at) else continue
      if finding is :worked_out(known) { neighbors.push(known) }
      findings[at] = finding
    }

    untried.append(neighbors)
    spec is_my_turn = false
  }

  prove every at, sent in summaries {
    if findings[at] is :too_short(at_least) { is_true_refusal(sent, at_least, mine) }
  } by {
    counts_bound_differences(mine, sent)
  }

  findings
}

// If a summary is out of my list's reach, at least this many files differ.
fn least_differences(mine: [FileNumber], sent: Summary) -> Size {
  max(sent.capacity() + 1, (mine.size - sent.file_count).abs())
}

// What a ratio that was fitted to this mirror and a summary says of that summary's mirror.
fn Known.conclude(self, mine: [FileNumber], sent: Summary, fitted: Ratio) -> Finding {
  proved require @can_try(mine, sent), not fitted.top.is_zero(), not fitted.bottom.is_zero()
  claim result.is_conclusion(mine, sent, @summary.capacity())
  claim every truth: List<FileNumber> {
    if reconcile.factor(fitted, @summary, sent) returns found
        and is_difference(found, @files(mine), truth) {
      result.is_exactly(mine, truth)
    }
  }

  found = reconcile.factor(fitted, @summary, sent) catch _ { return :inconsistent }
  if @contradicts(mine, found) { return :inconsistent }
  known = @changed_by(found)

  // The new files give both the summary that was sent and the longer one that was just made.
  proof summary_follows(@files(mine), found, known.files(mine), @summary, sent)
  proof summary_follows(@files(mine), found, known.files(mine), @summary, known.summary)
  :worked_out(known)
}

// Summaries alone can't show that a file was added twice, or removed without being there.
fn Known.contradicts(self, mine: [FileNumber], found: Differences) -> Bool {
  proved require mine.is_sorted()
  claim result == not suits(@files(mine), found)

  found.first_lacks.any(file => @holds(mine, file))
    or found.second_lacks.any(file => not @holds(mine, file))
}

fn Known.holds(self, mine: [FileNumber], file: FileNumber) -> Bool {
  proved require mine.is_sorted()

  file_list.has(mine, file) != @differing.has(file)
}

// The second mirror of a comparison in which this one was the first.
fn Known.changed_by(self, found: Differences) -> Known {
  proved require reconcile.rises(found.first_lacks), reconcile.rises(found.second_lacks)
  claim result.summary.values.size == @summary.values.size
    and evens_out(found, @summary, result.summary)
  claim every file: FileNumber {
    result.differing.has(file)
      == (@differing.has(file) != (found.first_lacks.has(file) or found.second_lacks.has(file)))
  }

  changed = Set.of(found.first_lacks + found.second_lacks)
  updated = @summary.with_files(found.first_lacks).without_files(found.second_lacks) catch _ {
    panic("a mirror loses only files that it holds, and its files fit in memory")
  }

  Known {
    differing: @differing.difference(changed).union(changed.difference(@differing)),
    summary: updated,
  }
}
