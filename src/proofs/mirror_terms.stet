// The terms that work_out's loop invariants, and the contracts of its helpers, are stated in.
part of mirrors

spec fn Known.is_sound(self, mine: [FileNumber], capacity: Int) -> Bool {
  @summary.describes(@files(mine)) and @summary.capacity() == capacity
}

// A worked-out mirror's files give its summary, and "too short" always goes by my own list.
spec fn are_well_founded(findings: [Finding], mine: [FileNumber], summaries: [Summary]) -> Bool {
  findings.size == summaries.size and every i in 0..summaries.size {
    match findings[i] {
      :worked_out(known) => summaries[i].describes(known.files(mine))
      :too_short(at_least) => at_least == least_differences(mine, summaries[i])
      :inconsistent => true
    }
  }
}

spec fn Finding.is_exact_near_me(self, mine: [FileNumber], sent: Summary) -> Bool {
  every truth: List<FileNumber> {
    if is_within_reach(sent, truth, mine) { @is_exactly(mine, truth) }
  }
}

// The summaries before `end` have been tried against my list, and no later one is worked out yet.
spec fn have_met_me(
  findings: [Finding],
  mine: [FileNumber],
  summaries: [Summary],
  end: Int,
) -> Bool {
  findings.size == summaries.size and every i in 0..findings.size {
    if i < end {
      findings[i].is_exact_near_me(mine, summaries[i])
    } else {
      findings[i] is not :worked_out(_)
    }
  }
}

// Apart from the untried ones, no worked-out mirror can reach one that's still left out.
spec fn are_exhausted(
  findings: [Finding],
  untried: [Known],
  mine: [FileNumber],
  summaries: [Summary],
) -> Bool {
  findings.size == summaries.size and every finding in findings {
    if finding is :worked_out(known) and not untried.any(other => identical(other, known)) {
      every i in 0..summaries.size {
        findings[i] is :worked_out(_) or not known.reaches(mine, summaries[i])
      }
    }
  }
}

// As `is_within_reach`, for any number of differences.
spec fn is_within(limit: Int, sent: Summary, truth: [FileNumber], files: [FileNumber]) -> Bool {
  truth.all_distinct(file => file)
    and sent.describes(truth)
    and not_in(files, truth).size + not_in(truth, files).size <= limit
}

spec fn is_difference(found: Differences, files: [FileNumber], truth: [FileNumber]) -> Bool {
  every file: FileNumber {
    found.first_lacks.has(file) == (truth.has(file) and not files.has(file))
      and found.second_lacks.has(file) == (files.has(file) and not truth.has(file))
  }
}

spec fn Known.can_try(self, mine: [FileNumber], sent: Summary) -> Bool {
  mine.is_sorted()
    and mine.all_distinct(file => file)
    and @summary.describes(@files(mine))
    and sent.capacity() <= @summary.capacity()
}

spec fn Finding.is_conclusion(self, mine: [FileNumber], sent: Summary, capacity: Int) -> Bool {
  match self {
    :worked_out(known) => sent.describes(known.files(mine)) and known.is_sound(mine, capacity)
    :too_short(_) => false
    :inconsistent => true
  }
}

// All that holds of what this mirror finds. It finds nothing only if the summary is out of reach.
spec fn Known.rightly_finds(self, found: Finding?, mine: [FileNumber], sent: Summary) -> Bool {
  (every truth: List<FileNumber> {
    if is_within_reach(sent, truth, @files(mine)) {
      found is some(finding) and finding.is_exactly(mine, truth)
    }
  })
    and if found is some(finding) {
      finding.is_conclusion(mine, sent, @summary.capacity())
    } else {
      true
    }
}
