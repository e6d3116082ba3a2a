# Reviews

## 2027-01-07, at 88923d7

One bug, which is a matter of time. I found no panic, no lost data, and no wrong answer outside the
gaps that are listed below.

### Bug: following `plan`'s advice makes it take five minutes, where 18 s would do

I hold a million files. Twenty mirrors are each 5,001 files ahead of me, and 2 from one another.

    seq 1 1000000 > mine.txt
    seq 1 1005000 | missing-files summarize - -o short
    seq 1 1005000 | missing-files summarize - -o long --capacity 10000
    for n in {1..20}; do for s in short long; do
      cp $s $s$n; missing-files add $s$n $((2000000 + n))
    done; done

    missing-files plan mine.txt short{1..20}        # For each: "Make ... again with --capacity 10000"
    missing-files plan mine.txt long{1..20}         # 293 s
    missing-files plan mine.txt long1 short{2..20}  # 18 s

**Right answer:** the second plan should take about as long as the third. It has the same 5,020
lines, names aside, and its summaries hold all that the short ones do. They're just what the first
run asked for, and being far behind mirrors that hardly differ is the case that `plan` is for.
`compare long1 long2` takes 0.6 s, so the capacity alone doesn't need that time.

**What it did:** it printed the right plan after 293 s of silence, on four cores.

### Gaps for the owner to decide

1. **Should a failed pipe pass for an empty list in `plan`?** If dropped.txt is missing,
   `cat dropped.txt | missing-files plan mine.txt west.summary --skip -` fetches every dropped file
   and exits with 1, so the fetch loop brings them back. A failed pipe for LIST likewise fetches
   all of a mirror that has no more files than its capacity. The tickets let both lists be empty.
2. **Should `/dev/stdin` count as a second `-`?**
   `cat mine.txt | missing-files plan - west.summary --skip /dev/stdin` isn't refused, and silently
   skips nothing. `cat dropped.txt | missing-files plan /dev/stdin west.summary --skip -` takes the
   dropped files for my list, and says to send those that the mirror lacks.
3. **Should a file behind `<` be watched for changes?** I added a number to dropped.txt during a
   plan. With `--skip dropped.txt` nothing was listed, but with `--skip - < dropped.txt` that file
   was fetched. README.md says that standard input is taken as it comes.
4. **Should a long summary be slow when little differs?** Comparing a summary of capacity 100,000
   with itself takes 43 s. README.md says that the time grows with the square of the capacity.
5. **Should a huge file that's named as a summary be read whole?** One of 2 GB was rightly left out
   of a plan, but took 2 GB of memory. I didn't try one that's larger than memory.

The owner has already accepted three more, and each is still there: a list that's cut just after a
line feed is taken as whole (for `--skip`, its lost files are then fetched), `compare` lists a file
wrongly after a slip with `add`, and chosen numbers can defeat the spare values.

### What I tried

- 1,500 generated plans against plain sets: chains of up to six mirrors at, under and over their
  capacities, with slips, repeated names, empty lists and up to two lists to skip. The numbers
  included 0, 2^63 - 1, powers of 2, and multiples of 2^32 and 2^32 - 1. About 1,200 of the cases
  also tried `compare`, and an update against a rebuild. All agreed.
- Odd lists, numbers and names, each way to write `--skip`, and a summary cut at every byte.
- Links, link loops, folders, named pipes, closed or full streams, and the program piped into itself.
- 200 updates at once, half through a link, updates during a rebuild, and killed updates.
- A list to skip that's added to, rewritten, replaced, removed or relinked during a plan.
