# missing-files

This command finds exactly which files two software mirrors lack, without either sending its whole
list. Each maintainer makes a short *summary* of their list of numbered files, and anyone who has
both summaries can compare them. A summary of a million files that can recover 100 differences is
860 bytes. Given your own list and several mirrors' summaries, it can also plan what to fetch and
send.

## Comparing two mirrors

Build the command, and put it on your PATH:

    stet build -o tmp/missing-files
    export PATH="$PWD/tmp:$PATH"

A *list* is a text file with one file number on each line, in any order. Summarize each mirror's
list, and compare the summaries. You can run this page's `$` lines in order, in an empty folder.

    $ seq 1 1000000 > east.txt
    $ seq 3 1000001 > west.txt
    $ missing-files summarize east.txt -o east.summary
    $ missing-files summarize west.txt -o west.summary
    $ missing-files compare east.summary west.summary
    east.summary lacks 1000001
    west.summary lacks 1
    west.summary lacks 2

A summary's *capacity* is the most differences that it can recover, counting both sides. It's 100
unless you give `--capacity`, and each one takes 8 bytes. Summaries with different capacities are
compared at the smaller. If that's too small, no file is listed. Here `-` reads the list from
standard input:

    $ seq 1 999900 | missing-files summarize - -o north.summary --capacity 60
    $ missing-files compare east.summary north.summary
    missing-files: a longer summary is needed, since the lists differ by at least 100 files. Make north.summary again with --capacity 100 or more

Read [Limits and warnings](#limits-and-warnings) before you rely on it.

## Keeping a summary up to date

`add` and `remove` update a summary without reading the list again, and `info` shows its count and
capacity.

    $ missing-files add west.summary 1 2
    $ missing-files remove west.summary 1000001
    $ missing-files compare east.summary west.summary
    $ missing-files info west.summary
    files: 1000000
    capacity: 100

## Planning with several mirrors

`plan` takes your own list, or `-` for standard input, and other mirrors' summaries in your order of
preference. It changes no file.

    $ seq 1 4 > mine.txt
    $ seq 2 6 | missing-files summarize - -o west.summary --capacity 3
    $ seq 3 7 | missing-files summarize - -o north.summary --capacity 2
    $ missing-files plan mine.txt west.summary north.summary
    fetch 5 from west.summary
    fetch 6 from west.summary
    fetch 7 from north.summary
    send 1 to west.summary
    send 1 to north.summary
    send 2 to north.summary

Each file that you lack is fetched from the first mirror that holds it, and each that you hold is
sent to every mirror that lacks it.

A mirror is *worked out* if it's within its own summary's capacity of your list, or of any mirror
that's been worked out. Above, north differs from you by 5 files, but from west by only 2. So if
you're far behind, one long summary lets you use the short ones of the mirrors near it. Any other
mirror is left out, with a line on standard error, and the plan for the rest is still printed.

This loop fetches the files, and adds each one that arrives to your list. Put your own way to reach
a mirror in place of the `curl`.

    missing-files plan mine.txt west.summary north.summary > plan.txt
    while read -r action file _ summary; do
      [ "$action" = fetch ] || continue
      curl -fsS -o "files/$file" "https://${summary%.summary}.example/files/$file" < /dev/null &&
        echo "$file" >> mine.txt
    done < plan.txt

### Skipping files that you dropped

Keep the files that you deleted on purpose in a second list, and give it to `--skip`:

    $ printf '5\n7\n' > dropped.txt
    $ missing-files plan mine.txt west.summary north.summary --skip dropped.txt
    fetch 6 from west.summary
    send 1 to west.summary
    send 1 to north.summary
    send 2 to north.summary

Their fetches are silently left off, and the exit code goes by the lines that are left. A file
that's in both lists is one that you hold, and is still sent. The second list is read as yours is,
and may be empty. Repeat `--skip` to skip the files of several lists.

## Exit codes

| Code | Meaning |
|-|-|
| 0 | It's done. For `compare`, the lists are the same. For `plan`, there's nothing to fetch or send. |
| 1 | The lists differ, and the differences or the plan were printed. |
| 2 | An argument, a list or a summary is bad, or a file couldn't be read or written. |
| 3 | The summaries are too short, so make longer ones or send the lists. |
| 102 | Memory ran out. |

If `plan` leaves mirrors out, the code is 2 if any summary was unreadable, damaged or inconsistent,
and 3 if they were only too short. A plan that has lines never exits with 0, so don't join it to the
loop above with `&&`, or run it under `set -e`.

## Limits and warnings

The checks guard against accidents, and not against a mirror that lies.

### Lists
- A file number is from 0 to 2^63 - 1.
- Unless a list is empty, it has to end with a line feed, or it's refused as one that may be cut
  short.
- A list has no count or checksum. One that's cut just after a line feed, or has a changed digit, is
  read as the numbers that it now has. So is one whose writer died or stalled between two lines.
- If a list's file changes while `summarize` or `plan` is running, nothing is saved or listed, and
  the exit code is 2. You can run it again. A list on standard input is taken as it comes.

### Summaries
- **Only `add` a file that the summary doesn't hold, and only `remove` one that it does.** A summary
  is too short to tell. After such a *slip*, `compare` may list that file wrongly or call the
  summaries inconsistent, and `plan` leaves the mirror out, until you undo the slip or summarize the
  list again. If an update was interrupted, check the count with `info` before you repeat it.
- An update replaces the summary's file, so a hard link to it still has the old summary.
- `summarize` replaces a summary or an empty file, and refuses to overwrite anything else. If the
  summary changes while it's running, it saves nothing and exits with 2.
- A list with no files, such as a failed pipe gives, doesn't replace a summary that counts any, and
  `summarize` exits with 2. If the mirror really is empty, delete the summary first.
- A summary can come through a pipe only if it's just being read.

### Capacity
- `--capacity` can be up to 100,000.
- Summarizing again without `--capacity` goes back to 100, whatever the old summary had.
- No capacity over 10,000 is suggested. If the summaries are too short, and show that more files
  than that differ, you're told to send the lists instead. Summaries that are long enough always
  give their answer.
- A plan's advice goes by your own list, so a mirror that's near another may need less capacity than
  it's asked for.
- The files that you skip are still differences from the mirrors that hold them, so a summary's
  capacity has to cover them.

### Plans
- **`plan` takes a failed pipe for an empty list,** whether it's yours or one to skip. It may then
  tell you to fetch files that you hold, or that you dropped.
- If your list or one to skip is unreadable or refused, nothing is listed and the exit code is 2.
- The same happens if more than one of the lists is standard input. Only `-`, `/dev/stdin` and
  `/dev/fd/0` count as standard input, spelled just so. One pipe under any other name, such as
  `/proc/self/fd/0` or a link, leaves the second list silently empty.
- Each list needs its own `--skip`, so `--skip dropped/*.txt` names all but the first as summaries.
  With or without `--skip`, a file that's named as a summary counts as a list if its first line that
  isn't blank is a file number. `plan` then names the first such file, lists nothing and exits
  with 2. Any other bad summary, even an empty one, is only left out.

### Time and memory
These times are for four cores.
- At capacity 100, summarizing a million files takes 0.2 s, and comparing takes a few milliseconds.
  Both take about 2 s for 2,000 differences. If many thousands of files differ, send the lists.
- Comparing grows with the square of the smaller capacity. So a summary of capacity 100,000 is slow
  to compare with another as long, even if little differs. That takes about a minute.
- A plan for a million files and twenty summaries of capacity 100 takes about 0.4 s. Your list is
  summarized at the largest capacity among them, so one very long summary makes it slower.
- Recovering 5,000 differences makes that about 19 s. It's paid once for mirrors that are near one
  another, even if they all send long summaries. But it may be paid again for each summary that has
  a slip.
- Long summaries that are out of reach may also slow a plan, since each is tried against your list
  and every mirror that's worked out. At capacity 10,000, each try can take about a second.
- A list is read whole into memory, and so is a file that begins as a summary does. Any other file
  that's named as a summary is refused without that, so it can be any size.

## How it works

A summary holds the number of files, and the product of `z - file` over them at capacity + 5 fixed
points `z`, modulo the prime 2^64 - 2^32 + 1 (src/summary.stet). Dividing two summaries cancels the
files that they share. `compare` (src/reconcile.stet) fits a ratio of polynomials to all but four of
the quotients (src/ratio.stet), tests it on all of them, including those four spare values, and
factors its top and bottom (src/roots.stet). Their roots are the files that only one side has.

`plan` compares each summary with one of your list. An answer gives that mirror's files, and so its
summary at any capacity, which the remaining ones are then compared with (src/mirrors.stet).
Factoring is the slow part, so a long summary is first tried, for a few differences, against the
mirrors that have just been worked out. A ratio that fits also shows which other mirrors would give
the same finding, and those aren't compared again (src/trials.stet). The lines come from how each
mirror differs from your list (src/transfers.stet).

AGENTS.md says where the rest of the code and its tests are.

## What's proved, checked and tested

What's proved holds for every input, and `stet prove` confirms it. What's only tested has been tried
on examples and generated inputs, which `stet test --thorough --scripts` runs.

**Proved**
- If two lists differ by no more than the capacity, then comparing their summaries gives an answer,
  and it's exact: it has every missing file, on the side that lacks it, and no other file. They're
  never called too short or inconsistent.
- If they differ by 1 to 8 files more than the capacity, the summaries are called too short.
- When the comparison finds that two lists differ by at least N files, they do, and N is over the
  capacity.
- The capacity that's chosen as advice for "at least N" is from N to 10,000, and there's none just
  when N is over 10,000. Putting those numbers in the message is only tested.
- The comparison ends without a panic on any two summaries, even wrongly updated ones, as long as
  memory lasts. The proof doesn't say how soon.
- `compare` prints nothing of an answer until it has one. Each side's missing files are then sent to
  be printed under that side's name. It chooses exit code 0 for an empty answer, 1 for any other,
  and 3 just when it finds the summaries too short. Making a line for each file, and exiting with
  the code that was chosen, are only tested.
- A list is read as exactly the numbers on its lines, each of them once. It's refused just when a
  line is neither blank nor a file number, or has no line feed after it, and the first such line is
  the one that's reported. `summarize` then writes nothing.
- Wherever a list is cut, what's left is refused, or has only files of the whole list.
- No list, `add` or `remove` passes the same number twice to a summary. A number that's added in
  two separate commands isn't caught, as is said above.
- `summarize` never makes a summary with a capacity over 100,000. Its refusal of a larger one is
  only tested.
- A summary's values are the ones described above, whatever the order of the files.
- Adding files that a summary doesn't hold, or removing ones that it does, gives the same summary
  as rebuilding it.
- A saved summary reads back unchanged, and with any one byte changed it's refused. No bytes can
  make the reader of a list or of a summary panic.
- The modulus is prime, and the arithmetic modulo it is right.

The first three are about summaries that were made from the two lists, or rightly updated. The
proofs take std's claims as given, including those of its checksum, its binary format and its
parallel loops.

**Proved of `plan`**

`plan` changes no file, and prints no plan if your list, or one given to `--skip`, is refused. Nor
does it once it has found that a file named as a summary is a list. Finding that is only tested.

Its first step works out which files each mirror holds:
- A rightly made summary that's within its capacity of your list is worked out exactly.
- One that's within its capacity of a worked-out mirror is worked out too, in whatever order you
  name them. That answer is exact, unless a farther mirror gives a wrong one first, by the unlikely
  coincidence that's described under "Only tested".
- The files that are worked out for a mirror match its summary's count and all of its values,
  including the spare ones. This is checked on every answer, and one that fails isn't used.
- A mirror that's said to differ from your list by at least N files does, if its summary was rightly
  made, and N is over its capacity.

Its second step chooses what to fetch and send:
- Whatever the summaries hold, it never chooses to fetch a file that's in your list or in a list to
  skip, or to send one that your list lacks.
- Going by the files that it's told each mirror holds, it chooses exactly the fetches and sends
  that are described above, each once, in order of file and then of mirror. Skipping takes away no
  other fetch, and changes no send.

Handing each mirror's files from the first step to the second is only tested. So is printing the
right line for each fetch and send, and that `plan` always finishes without a panic.

**Checked on every comparison**
- Giving each side the files that it's said to lack makes the summaries agree, in their counts and
  in every value that both have, including the spare ones. It's proved that the comparison returns
  no answer that fails this check, whatever the summaries hold.

**Only tested**
- That summaries are called too short when the lists are more than 8 files over the capacity. This
  rests on the spare values, so it's overwhelmingly likely, and not certain. A coincidence could
  give a wrong answer there, or call the summaries inconsistent, and someone who chooses the file
  numbers can arrange one.
- That other damage to a summary is refused, such as a cut, or a run of bytes that's overwritten,
  inserted or dropped. This rests on a 32-bit checksum, so about one random change in four billion
  would pass it.
- The commands around the proved parts: reading arguments, opening the right files, having `add`
  and `remove` make the right update, saving the summary that was worked out, the wording of each
  line and message, and which capacity is suggested. Generated runs of the commands are compared
  with two plain lists.
- The rest of `plan`: matching each name to its summary, leaving out the mirrors that are out of
  reach, which reason and advice each gets, the wording of its lines, its exit code, refusing
  standard input for a second list, telling a list from a summary, and noticing a list that changes.
  Plans for generated chains of mirrors, some with slips, are compared with ones from plain lists,
  with and without `--skip`. An empty list to skip has to give the same lines, messages and exit
  code as no `--skip`.
- That long summaries of mirrors that are near one another take at most twice the time of one long
  one and the rest short, and that a slip in one takes at most twice the time that it does alone.
  The findings for generated long summaries are those that comparing every pair in full gives.
- That a crash or a failing disk leaves the old summary or the new one, and that updates at the
  same time are all kept, even during a rebuild. The compiler checks that every write goes through
  std's `io.update`.
- That `summarize` doesn't overwrite other files or wipe a summary with an empty list, and notices a
  list that changes while it runs.
- That every command treats a huge file that doesn't begin as a summary just as it does a small one.
