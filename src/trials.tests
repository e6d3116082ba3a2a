import ./summary { summarize }

type FewFiles = Set<Slot>
type Slot = Int where 0 <= it < 6

fn files_of(slots: FewFiles) -> List<FileNumber> { slots.map(slot => FileNumber(slot)).sorted() }

// `again` and `unheld` are slips, unless the summary happens to lack or hold those files.
test "a trial stands for just the mirrors that would give the same finding" (
  lists: [FewFiles; 4],
  again: Slot?,
  unheld: Slot?,
) {
  (mine, capacity) = (files_of(lists[0]), each(1, 3, 5))
  [from, base] = [lists[1], lists[2]].map(slots => Known {
    differing: differing(mine, files_of(slots)),
    summary: summarize(files_of(slots), 5),
  }) else panic("there are two")

  var sent = summarize(files_of(lists[3]), capacity)
  if again is some(file) { sent = sent.with_files([file]) }
  if unheld is some(file) and sent.file_count > 0 { sent = sent.without_files([file]) }

  trial = from.trial(mine, sent, capacity) else return
  expect trial.stands_for(base, mine, sent)
    == (base.trial(mine, sent, capacity)?.finding == trial.finding)
}

test "a quick trial's answer is withheld if any one value disagrees" {
  var wrong = summarize([1, 2, 3], 128)
  near = summarize([1, 2], 128)
  wrong.values[each(0, 32, 33, 128, 132)] += 1
  expect work_out([1], [near, wrong])[1] is not :worked_out(_)
}
