// The terms that work_out's loop invariants, and the contracts of its helpers, are stated in.
part of mirrors

spec fn Known.is_sound(self, mine: [FileNumber], capacity: Int) -> Bool {
  @summary.describes(@files(mine)) and @summary.capacity() == capacity
}

// Trying other mirrors never replaces an answer from my own list, or its "at least" number.
spec fn Finding.follows(self, direct: Finding) -> Bool {
  if direct is :worked_out(_) or self is :too_short(_) { identical(self, direct) } else { true }
}

// `direct` has the findings from my own list alone.
spec fn are_well_founded(
  findings: [Finding],
  direct: [Finding],
  mine: [FileNumber],
  summaries: [Summary],
) -> Bool {
  findings.size == summaries.size
    and direct.size == summaries.size
    and (every i in 0..summaries.size { findings[i].follows(direct[i]) })
    and every i in 0..summaries.size {
      if findings[i] is :worked_out(known) { summaries[i].describes(known.files(mine)) }
    }
}

// Apart from the untried ones, no worked-out mirror can reach one that's still left out.
spec fn are_exhausted(
  findings: [Finding],
  untried: [Known],
  mine: [FileNumber],
  summaries: [Summary],
) -> Bool {
  findings.size == summaries.size and every finding in findings {
    if finding is :worked_out(known) and not untried.any(other => identical(other, known)) {
      every i in 0..summaries.size {
        findings[i] is :worked_out(_) or not known.reaches(mine, summaries[i])
      }
    }
  }
}

// As `is_within_reach`, for any number of differences.
spec fn is_within(limit: Int, sent: Summary, truth: [FileNumber], files: [FileNumber]) -> Bool {
  truth.all_distinct(file => file)
    and sent.describes(truth)
    and not_in(files, truth).size + not_in(truth, files).size <= limit
}

spec fn is_difference(found: Differences, files: [FileNumber], truth: [FileNumber]) -> Bool {
  every file: FileNumber {
    found.first_lacks.has(file) == (truth.has(file) and not files.has(file))
      and found.second_lacks.has(file) == (files.has(file) and not truth.has(file))
  }
}

spec fn Known.can_try(self, mine: [FileNumber], sent: Summary) -> Bool {
  mine.is_sorted()
    and mine.all_distinct(file => file)
    and @summary.describes(@files(mine))
    and sent.capacity() <= @summary.capacity()
}

spec fn Finding.is_conclusion(self, mine: [FileNumber], sent: Summary, capacity: Int) -> Bool {
  match self {
    :worked_out(known) => sent.describes(known.files(mine)) and known.is_sound(mine, capacity)
    :too_short(_) => false
    :inconsistent => true
  }
}

// All that holds of what `base` finds.
spec fn Finding.is_right(self, mine: [FileNumber], sent: Summary, base: Known) -> Bool {
  (every truth: List<FileNumber> {
    if is_within_reach(sent, truth, base.files(mine)) { @is_exactly(mine, truth) }
  })
    and if self is :too_short(at_least) {
      base.files(mine).size > max_list_size or is_true_refusal(sent, at_least, base.files(mine))
    } else {
      @is_conclusion(mine, sent, base.summary.capacity())
    }
}
