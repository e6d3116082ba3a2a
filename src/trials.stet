// Compares a known mirror with a summary, using two shortcuts. They only save time: factoring a
// large ratio is slow, so both avoid it.
//
// - A long summary is first tried for just a few differences, against mirrors that may be near it.
// - One trial's finding is used for every other mirror that would only give the same.
part of mirrors

// A comparison of a known mirror with a summary that wasn't too short for it.
data Trial { from: Known, fitted: Ratio, finding: Finding }

// The latest trial of each summary, by its position.
data Trials { latest: List<Trial?> }

fn Trials.new(summary_count: Size) -> Trials { Trials { latest: List.filled(summary_count, none) } }

// What `base` can tell of the summary at that position, or none if that's too short for it.
fn Trials.examine(
  edit self,
  base: Known,
  neighbors: [Known],
  mine: [FileNumber],
  summaries: [Summary],
  at: Size,
) -> Finding? {
  spec capacity = base.summary.capacity()
  proved require at < summaries.size, base.can_try(mine, summaries[at])
  proved require every known in neighbors { known.is_sound(mine, capacity) }
  proved require @are_sound(mine, summaries, capacity)
  claim base.rightly_finds(result, mine, summaries[at])
  claim @are_sound(mine, summaries, capacity)

  sent = summaries[at]
  edit kept = @latest[at]
  if kept is none { kept = base.quick_trial(mine, sent, neighbors) }
  finding = if kept is some(earlier) and earlier.stands_for(base, mine, sent) {
    earlier.finding
  } else {
    full = try base.trial(mine, sent, sent.capacity())
    kept = full
    full.finding
  }

  // A trial holds copies of long summaries, so it's dropped once its mirror is worked out.
  if finding is :worked_out(_) { kept = none }
  finding
}

// With fewer differences than this, there's little time to save.
const least_quick_limit = 32

// A quick trial's limit is the capacity, halved some number of times.
const fewest_halvings = 2
const capacity_bits = 48

// How many neighbors are tried at the highest limit.
const fewest_neighbors = 8

// Compares the summary with this mirror and its neighbors at doubling limits, so that the trial is
// from about the nearest of them. It stops at a quarter of the capacity, and tries fewer neighbors
// as the limit rises, so that finding none costs about as much as one fit at the whole capacity.
fn Known.quick_trial(self, mine: [FileNumber], sent: Summary, neighbors: [Known]) -> Trial? {
  proved require @can_try(mine, sent)
  proved require every known in neighbors { known.is_sound(mine, @summary.capacity()) }
  claim if result is some(trial) { trial.is_sound(mine, sent, @summary.capacity()) }

  for halvings in reverse fewest_halvings..capacity_bits {
    limit = sent.capacity() >> halvings
    if limit < least_quick_limit { continue }
    if @trial(mine, sent, limit) is some(trial) { return trial }

    // Halving the limit makes a fit four times as quick, so twice the neighbors take half the time.
    neighbor_count = fewest_neighbors << (halvings - fewest_halvings)
    for neighbor in reverse neighbors.last_items(neighbor_count) {
      if neighbor.trial(mine, sent, limit) is some(trial) { return trial }
    }
  }

  none
}

// This is none if more than `limit` files differ.
fn Known.trial(self, mine: [FileNumber], sent: Summary, limit: Size) -> Trial? {
  proved require @can_try(mine, sent), limit <= sent.capacity()
  claim if result is some(trial) { trial.is_sound(mine, sent, @summary.capacity()) }
  claim every truth: List<FileNumber> {
    if is_within(limit, sent, truth, @files(mine)) {
      result is some(trial) and trial.finding.is_exactly(mine, truth)
    }
  }

  proof comparison_is_right(@files(mine), @summary, sent, limit)
  fitted = reconcile.fit(@summary, sent, limit) catch TooShort(_) { return none }
  Trial { from: self, fitted, finding: @conclude(mine, sent, fitted) }
}

// Whether the summary is within its capacity of `base` too, going by the ratio. A comparison with
// `base` would then find the same ratio, apart from the files in which the two mirrors differ.
fn Trial.stands_for(self, base: Known, mine: [FileNumber], sent: Summary) -> Bool {
  proved require base.can_try(mine, sent), @is_sound(mine, sent, base.summary.capacity())
  claim every truth: List<FileNumber> {
    if result and is_within_reach(sent, truth, base.files(mine)) {
      @finding.is_exactly(mine, truth)
    }
  }

  // The top's roots are the files that only the trial's mirror has, and the bottom's are those that
  // only the summary has. Going from that mirror to `base`, a gained file joins the top, and a lost
  // one the bottom. A file that's then on both sides cancels, and so comes off both counts.
  (gained, lost) = (base.files_not_in(@from, mine), @from.files_not_in(base, mine))
  canceled = lost.filter(file => @fitted.top.at(u64(file)) == 0)
    + gained.filter(file => @fitted.bottom.at(u64(file)) == 0)
  only_base = @fitted.top.degree() + gained.size - canceled.size
  only_sent = @fitted.bottom.degree() + lost.size - canceled.size
  if only_base + only_sent > sent.capacity() { return false }

  // A ratio comes from the values alone, and a summary's file count may disagree with them. The
  // counts choose the degrees of a fit, so one from `base` might then not find this ratio.
  if only_base - only_sent != base.summary.file_count - sent.file_count { return false }

  spec (before, after) = (@from.files(mine), base.files(mine))
  spec step = Differences { first_lacks: gained, second_lacks: lost }
  prove leads_to(before, step, after)
  prove cancel(canceled, step, @fitted)
  prove every truth: List<FileNumber> {
    if is_within_reach(sent, truth, after) { is_within(@fitted.degree(), sent, truth, before) }
  } by {
    reconcile.sizes_differ_by_surplus(after, truth)
    ratio_covers_truth(@fitted, @from.summary, sent, before, step, after, truth, canceled)
  }

  true
}

fn Known.files_not_in(self, other: Known, mine: [FileNumber]) -> List<FileNumber> {
  proved require mine.is_sorted()
  claim result.all_distinct(file => file)
  claim every file: FileNumber {
    result.has(file) == (@files(mine).has(file) and not other.files(mine).has(file))
  }

  candidates = @differing.keys() + other.differing.keys()
  var files = List<FileNumber>()
  for done, candidate in candidates {
    invariant every file: FileNumber {
      files.has(file)
        == (candidates[..done].has(file)
          and @files(mine).has(file)
          and not other.files(mine).has(file))
    }

    if @holds(mine, candidate) and not other.holds(mine, candidate) { files.push(candidate) }
  }

  file_list.without_repeats(files)
}
