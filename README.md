# missing-files

Finds exactly which files two mirrors lack, from a short summary of each. A summary of a million
files that can recover 100 differences is 860 bytes.

## Using it

Build it with `stet build -o tmp/missing-files`, and put that on your PATH. A list has one file
number on each line, from 0 to 2^63 - 1, in any order.

    $ seq 1 1000000 > east.txt
    $ seq 3 1000001 > west.txt
    $ missing-files summarize east.txt -o east.summary
    $ missing-files summarize west.txt -o west.summary
    $ missing-files compare east.summary west.summary
    east.summary lacks 1000001
    west.summary lacks 1
    west.summary lacks 2

Keep a summary up to date without reading the list again:

    $ missing-files add west.summary 1 2
    $ missing-files remove west.summary 1000001
    $ missing-files compare east.summary west.summary
    $ missing-files info west.summary
    files: 1000000
    capacity: 100

The *capacity* is the most differences that a summary can recover, counting both sides. It's 100
unless you give `--capacity`, and each one takes 8 bytes. Summaries with different capacities are
compared at the smaller. If that's too small, no file is listed:

    $ seq 1 999900 | missing-files summarize - -o north.summary --capacity 60
    $ missing-files compare east.summary north.summary
    missing-files: a longer summary is needed, since the lists differ by at least 100 files. Make north.summary again with --capacity 100 or more

| Exit code | Meaning |
|-|-|
| 0 | It's done. For `compare`, the lists are the same |
| 1 | The lists differ, and the differences were printed |
| 2 | An argument, a list or a summary is bad, or a file couldn't be read or written |
| 3 | A longer summary is needed |

**Only `add` a file that the summary doesn't hold, and only `remove` one that it does.** A summary
is too short to tell. After such a slip, `compare` may list that file wrongly or call the summaries
inconsistent, until you undo the slip or summarize the list again. If an update was interrupted,
check the count with `info` before you repeat it. The checks guard against accidents, and not
against a mirror that lies.

On four cores, summarizing a million files takes 0.2 s at capacity 100, and comparing takes a few
milliseconds. Both take about 2 s for 2,000 differences. Comparing grows with the square of the
capacity, so if many thousands of files differ, send the lists.

## How it works

A summary holds the number of files, and the product of `z - file` over them at capacity + 5 fixed
points `z`, modulo the prime 2^64 - 2^32 + 1 (src/summary.stet). Dividing two summaries cancels the
files that they share. `compare` (src/reconcile.stet) fits a ratio of polynomials to all but four of
the quotients (src/ratio.stet), tests it on those four spare values, and factors its top and bottom
(src/roots.stet). Their roots are the files that only one side has.

## What's proved, checked and tested

**Proved**
- A summary's values are the ones described above, whatever the order of the files. Repeated
  numbers are dropped, and no others.
- Adding files that a summary doesn't hold, or removing ones that it does, gives the same summary
  as rebuilding it.
- If two lists differ by no more than the capacity, then any answer that the comparison finds is
  exact: it has every missing file, on the side that lacks it, and no other file.
- A saved summary reads back unchanged.
- The modulus is prime, and the arithmetic modulo it is right.

**Checked on every comparison**
- Giving each side the files that it's said to lack makes the summaries agree, in their counts and
  in every value that both have, including the spare ones. It's proved that the comparison returns
  no answer that fails this check, and that nothing is listed until it has returned one.

**Only tested**
- That an answer is always found when the lists differ within the capacity. The fit and the
  factoring aren't proved, but a fault in them couldn't get a wrong answer past the check.
- That a longer summary is asked for when they differ by more. This rests on the spare values, so
  it's overwhelmingly likely, and not certain.
- The commands around the proved parts: reading lists and arguments, printing each file beside the
  right summary's name, and refusing a damaged summary.
- That a crash or a failing disk leaves the old summary or the new one, and that updates at the
  same time are all kept.
