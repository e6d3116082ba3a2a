// Compares a known mirror with a summary, using two shortcuts. They only save time: factoring a
// large ratio is slow, so both avoid it.
//
// - A long summary is first tried for just a few differences, against mirrors that may be near it.
// - One trial's finding is used for every other mirror that would only give the same.
part of mirrors

// A comparison of a known mirror with a summary that wasn't too short for it.
data Trial { from: Known, fitted: Ratio, finding: Finding }

// What can be told of another mirror from this one alone. The last two only save time: `reached`
// has the mirrors that this one has led to so far, and `kept` the summary's latest trial.
fn Known.examine(
  self,
  mine: [FileNumber],
  sent: Summary,
  reached: [Known],
  edit kept: Trial?,
) -> Finding {
  proved require @can_try(mine, sent)
  proved require every known in reached { known.is_sound(mine, @summary.capacity()) }
  proved require if kept is some(trial) { trial.is_sound(mine, sent, @summary.capacity()) }
  claim result.is_right(mine, sent, self)
  claim if kept is some(trial) { trial.is_sound(mine, sent, @summary.capacity()) }

  if kept is none { kept = @quick_trial(mine, sent, reached) }
  if kept is some(earlier) and earlier.stands_for(self, mine, sent) { return earlier.finding }
  latest = @trial(mine, sent, sent.capacity()) catch short { return :too_short(short.at_least) }
  kept = latest
  latest.finding
}

// With fewer differences than this, there's little time to save.
const least_quick_limit = 32

// A quick trial's limit is the capacity, halved some number of times.
const fewest_halvings = 2
const capacity_bits = 48

// How many neighbors are tried at the highest limit.
const fewest_neighbors = 8

// Compares the summary with this mirror and its neighbors at doubling limits, so that the trial is
// from about the nearest of them. It stops at a quarter of the capacity, and tries fewer neighbors
// as the limit rises, so that finding none costs about as much as one fit at the whole capacity.
fn Known.quick_trial(self, mine: [FileNumber], sent: Summary, neighbors: [Known]) -> Trial? {
  proved require @can_try(mine, sent)
  proved require every known in neighbors { known.is_sound(mine, @summary.capacity()) }
  claim if result is some(trial) { trial.is_sound(mine, sent, @summary.capacity()) }

  for halvings in reverse fewest_halvings..capacity_bits {
    limit = sent.capacity() >> halvings
    if limit < least_quick_limit { continue }
    if @trial_or_none(mine, sent, limit) is some(trial) { return trial }

    // Halving the limit makes a fit four times as quick, so twice the neighbors take half the time.
    neighbor_count = fewest_neighbors << (halvings - fewest_halvings)
    for neighbor in reverse neighbors.last_items(neighbor_count) {
      if neighbor.trial_or_none(mine, sent, limit) is some(trial) { return trial }
    }
  }

  none
}

fn Known.trial_or_none(self, mine: [FileNumber], sent: Summary, limit: Size) -> Trial? {
  proved require @can_try(mine, sent), limit <= sent.capacity()
  claim if result is some(trial) { trial.is_sound(mine, sent, @summary.capacity()) }

  @trial(mine, sent, limit) catch _ { none }
}

fn Known.trial(self, mine: [FileNumber], sent: Summary, limit: Size) -> Trial {
  proved require @can_try(mine, sent), limit <= sent.capacity()
  claim if succeeds { result.is_sound(mine, sent, @summary.capacity()) }
  claim every truth: List<FileNumber> {
    if is_within(limit, sent, truth, @files(mine)) {
      succeeds and result.finding.is_exactly(mine, truth)
    }
  }

  claim if fails TooShort(short)
      and limit == sent.capacity()
      and @files(mine).size <= max_list_size {
    is_true_refusal(sent, short.at_least, @files(mine))
  }

  proof comparison_is_right(@files(mine), @summary, sent, limit)
  fitted = reconcile.fit(@summary, sent, limit)
  Trial { from: self, fitted, finding: @conclude(mine, sent, fitted) }
}

// Whether the summary is within its capacity of `base` too, going by the ratio. A comparison with
// `base` would then find the same ratio, apart from the files in which the two mirrors differ.
fn Trial.stands_for(self, base: Known, mine: [FileNumber], sent: Summary) -> Bool {
  proved require base.can_try(mine, sent), @is_sound(mine, sent, base.summary.capacity())
  claim every truth: List<FileNumber> {
    if result and is_within_reach(sent, truth, base.files(mine)) {
      @finding.is_exactly(mine, truth)
    }
  }

  // The top's roots are the files that only the trial's mirror has, and the bottom's are those that
  // only the summary has. Going from that mirror to `base`, a gained file joins the top, and a lost
  // one the bottom. A file that's then on both sides cancels, and so comes off both counts.
  (gained, lost) = (base.files_not_in(@from, mine), @from.files_not_in(base, mine))
  canceled = lost.filter(file => @fitted.top.at(u64(file)) == 0)
    + gained.filter(file => @fitted.bottom.at(u64(file)) == 0)
  only_base = @fitted.top.degree() + gained.size - canceled.size
  only_sent = @fitted.bottom.degree() + lost.size - canceled.size
  if only_base + only_sent > sent.capacity() { return false }

  // A ratio comes from the values alone, and a summary's file count may disagree with them. The
  // counts choose the degrees of a fit, so one from `base` might then not find this ratio.
  if only_base - only_sent != base.summary.file_count - sent.file_count { return false }

  spec (before, after) = (@from.files(mine), base.files(mine))
  spec step = Differences { first_lacks: gained, second_lacks: lost }
  prove leads_to(before, step, after)
  prove cancel(canceled, step, @fitted)
  prove every truth: List<FileNumber> {
    if is_within_reach(sent, truth, after) { is_within(@fitted.degree(), sent, truth, before) }
  } by {
    reconcile.sizes_differ_by_surplus(after, truth)
    ratio_covers_truth(@fitted, @from.summary, sent, before, step, after, truth, canceled)
  }

  true
}

fn Known.files_not_in(self, other: Known, mine: [FileNumber]) -> List<FileNumber> {
  proved require mine.is_sorted()
  claim result.all_distinct(file => file)
  claim every file: FileNumber {
    result.has(file) == (@files(mine).has(file) and not other.files(mine).has(file))
  }

  candidates = @differing.keys() + other.differing.keys()
  var files = List<FileNumber>()
  for done, candidate in candidates {
    invariant every file: FileNumber {
      files.has(file)
        == (candidates[..done].has(file)
          and @files(mine).has(file)
          and not other.files(mine).has(file))
    }

    if @holds(mine, candidate) and not other.holds(mine, candidate) { files.push(candidate) }
  }

  file_list.without_repeats(files)
}
