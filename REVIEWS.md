# Reviews

## 2027-01-07, at 88923d7

One bug, which is a matter of time. I found no panic, no lost data, and no wrong answer outside the
gaps that are listed below.

### Bug: following `plan`'s advice makes it take five minutes, where 18 s would do

I hold a million files. Twenty mirrors are each 5,001 files ahead of me, and 2 from one another.

    seq 1 1000000 > mine.txt
    seq 1 1005000 | missing-files summarize - -o short
    seq 1 1005000 | missing-files summarize - -o long --capacity 10000
    for n in {1..20}; do for s in short long; do
      cp $s $s$n; missing-files add $s$n $((2000000 + n))
    done; done

    missing-files plan mine.txt short{1..20}        # For each: "Make ... again with --capacity 10000"
    missing-files plan mine.txt long{1..20}         # 293 s
    missing-files plan mine.txt long1 short{2..20}  # 18 s

**Right answer:** the second plan should take about as long as the third. It has the same 5,020
lines, names aside, and its summaries hold all that the short ones do. They're just what the first
run asked for, and being far behind mirrors that hardly differ is the case that `plan` is for.
`compare long1 long2` takes 0.6 s, so the capacity alone doesn't need that time.

**What it did:** it printed the right plan after 293 s of silence, on four cores.

### Gaps for the owner to decide

1. **Should a failed pipe pass for an empty list in `plan`?** If dropped.txt is missing,
   `cat dropped.txt | missing-files plan mine.txt west.summary --skip -` fetches every dropped file
   and exits with 1, so the fetch loop brings them back. A failed pipe for LIST likewise fetches
   all of a mirror that has no more files than its capacity. The tickets let both lists be empty.
2. **Should `/dev/stdin` count as a second `-`?**
   `cat mine.txt | missing-files plan - west.summary --skip /dev/stdin` isn't refused, and silently
   skips nothing. `cat dropped.txt | missing-files plan /dev/stdin west.summary --skip -` takes the
   dropped files for my list, and says to send those that the mirror lacks.
3. **Should a file behind `<` be watched for changes?** I added a number to dropped.txt during a
   plan. With `--skip dropped.txt` nothing was listed, but with `--skip - < dropped.txt` that file
   was fetched. README.md says that standard input is taken as it comes.
4. **Should a long summary be slow when little differs?** Comparing a summary of capacity 100,000
   with itself takes 43 s. README.md says that the time grows with the square of the capacity.
5. **Should a huge file that's named as a summary be read whole?** One of 2 GB was rightly left out
   of a plan, but took 2 GB of memory. I didn't try one that's larger than memory.

The owner has already accepted three more, and each is still there: a list that's cut just after a
line feed is taken as whole (for `--skip`, its lost files are then fetched), `compare` lists a file
wrongly after a slip with `add`, and chosen numbers can defeat the spare values.

### What I tried

- 1,500 generated plans against plain sets: chains of up to six mirrors at, under and over their
  capacities, with slips, repeated names, empty lists and up to two lists to skip. The numbers
  included 0, 2^63 - 1, powers of 2, and multiples of 2^32 and 2^32 - 1. About 1,200 of the cases
  also tried `compare`, and an update against a rebuild. All agreed.
- Odd lists, numbers and names, each way to write `--skip`, and a summary cut at every byte.
- Links, link loops, folders, named pipes, closed or full streams, and the program piped into itself.
- 200 updates at once, half through a link, updates during a rebuild, and killed updates.
- A list to skip that's added to, rewritten, replaced, removed or relinked during a plan.

## 2027-01-07, at 2c526bc

A second look at the same code, so the bug and the gaps above are still open. I found one more bug,
which is also a matter of time. I found no panic, no lost data, and no wrong answer outside the gaps.

### Bug: one mirror's slip makes a plan take five minutes, where 19 s would do

I hold a million files. Nineteen mirrors are each one file ahead of me. One more is 5,000 behind, and
has sent the longer summary that `plan` asked it for. Then it adds a file that it already holds.

    seq 1 1000000 > mine.txt
    missing-files summarize mine.txt -o base
    for n in {1..19}; do cp base near$n; missing-files add near$n $((2000000 + n)); done
    seq 1 995000 | missing-files summarize - -o far --capacity 9998

    missing-files plan mine.txt near{1..19} far  # 19 s
    missing-files add far 7                      # The slip
    missing-files plan mine.txt near{1..19}      # 0.1 s
    missing-files plan mine.txt far              # 19 s, and far is called inconsistent
    missing-files plan mine.txt near{1..19} far  # 305 s

**Right answer:** the last plan should take about as long as the two before it together. It prints
just what they do: the 19 fetches, and that far is inconsistent. Catching such a slip is one of the
jobs that `plan` was added for, and one bad summary shouldn't hold up the plan for the good ones.
NOTES.md has a mirror tried against every other before it's left out, but even mirrors that hold
just my files, and so can show nothing new, add to the time. With four copies of base in place of
the nineteen, it takes 69 s.

**What it did:** it printed 19 lines and that message after 305 s, on four cores.

Unlike the bug above, this needs only one long summary, and its mirror is left out. Summaries that
are only too short show it too, though less. Ten of capacity 10,000, each made from
`seq 6001 1006000` and one more file, are left out in 11 s alone, and in 93 s beside near{1..10}.

### Gaps for the owner to decide

1. **Should a plan be printed when a list is named as a summary?** With two lists in dropped/,
   `plan mine.txt west.summary --skip dropped/*.txt` skips only the first. The second is taken for a
   mirror, and left out as "it isn't a summary" with exit code 2. But the plan still fetches its
   files, and README.md's loop doesn't look at the exit code, so it brings them back.
2. **Should the advice go by the nearest mirror that's worked out?** Mirrors a and b were 5,000 and
   10,000 files ahead of me, and were worked out. Mirror c was 150 ahead of b, at capacity 100.
   `plan` said to "send the lists instead", though c is worked out once it has capacity 150. The
   ticket asked for advice that goes by my own list.
3. **Should a long summary slow a plan that can't use it?** One of ten files at capacity 100,000
   made a plan for a million files take 33 s, and was then left out. `compare` refuses it in 2 ms.
   README.md says that one very long summary makes a plan slower.
4. **Should a rebuild keep the summary's capacity?** `summarize` without `--capacity` silently
   replaced a summary of capacity 2,000 with one of 100. The message about an inconsistent summary
   says to make it again, and names no capacity.
5. **Should README.md warn about hard links?** After `ln mine.summary published.summary`, an `add` to
   the first leaves the second as it was, so other mirrors would get an old summary.
6. **Should two mirrors ever be shown by one name?** The Latin-1 names `caf\xe9` and `caf\xe8` are
   both printed as "caf" and U+FFFD, so a plan's lines don't say which is meant.

### What I tried

- SIGINT, SIGTERM and SIGHUP while reading a list and while computing, a terminal that hangs up,
  non-blocking input and output, a late writer to a named pipe, and input that's already partly read.
- Limits on file size and on open files, a name of 255 bytes, a dangling link as the output, and
  whether an update keeps the owner and the mode.
- Each way to write `-o`, odd numbers for `--capacity` and `add`, and lists with NULs, bare CRs,
  UTF-16 or a second byte-order mark.
- 1,000 altered summaries whose checksums I mended, through `compare`, `plan` and `add`. None
  caused a panic, or changed the files that a plan fetched from a good mirror.
- 160 pairs of lists that are built to have equal power sums, all over the capacity. Each was called
  too short. Also 1,500 differences among squares, multiples of 2^48 and the largest numbers.
- Twenty million shuffled files (2 s), a million in orders that can slow a sort, and a plan for
  1,000 mirrors (0.2 s).
