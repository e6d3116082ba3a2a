// What `compare` and `plan` say of summaries that give no answer.

pub const inconsistency =
  "inconsistent, as when a file was added twice, or removed without being there"

// A summary that was named, and how long it is.
pub data Offer { name: Str, capacity: Size }

// Recovering this many differences takes half a minute, and the time grows with their square.
const max_suggested_capacity = 10_000

pub fn for_too_short(offered: [Offer], at_least: Size) -> Text {
  finding = "the lists differ by at least {at_least.with_noun("file")}"
  suggested = suggested_capacity(offered, at_least)
    else return "{finding}. That many would be slow to recover, so send the lists instead"

  too_short = offered.filter(offer => offer.capacity < at_least).map(offer => offer.name)
  "a longer summary is needed, since {finding}. "
    + "Make {too_short.join(" and ")} again with --capacity {suggested} or more"
}

// The true number of differences is unknown. Doubling finds it in a few rounds, but if one summary
// may be long enough already, then only the other has to be made again.
fn suggested_capacity(offered: [Offer], at_least: Size) -> Int? {
  claim (result is none) == (at_least > 10_000)
  claim if result is some(capacity) { at_least <= capacity <= 10_000 }

  if at_least > max_suggested_capacity { return none }
  long_enough = offered.first_where(offer => offer.capacity >= at_least)
  wanted = long_enough?.capacity else max(2 * (at_least - 1), at_least)
  min(wanted, max_suggested_capacity)
}
