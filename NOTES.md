# Notes

## Open questions
- Should other ways to name one pipe for two lists be refused? Only `-`, `/dev/stdin` and
  `/dev/fd/0` count as standard input. With `/proc/self/fd/0`, or a link to one of those, the second
  list is silently empty.

## Rules that must always hold
1. If our lists differ by no more files than the summaries' capacity, I'm told exactly which files
   differ, each on the side that lacks it.
2. I'm never given an answer that disagrees with a spare check value, or a line of a plan that rests
   on one. If summaries are too short, I'm asked for longer ones or told to send the lists, and no
   file is listed from them.
3. Updating my summary for a file that I added or removed gives the same summary as rebuilding it.
4. My summary depends only on which files I hold, and not on the order of my list.
5. A damaged summary is refused. So is a list that has a bad line, or that stops partway through a
   line, wherever it was cut.
6. A command that fails or is interrupted never leaves half a summary. Two updates at once are both
   kept, and a rebuild never undoes one that was made while it ran.
7. If I'm told that our lists differ by at least some number of files, they do.
8. When `summarize` refuses my list or my capacity, the summary that I had is unchanged.
9. A capacity that `compare` or `plan` suggests is never over 10,000, and never below the "at least"
   number that it gives.
10. Whatever the summaries hold, a plan never tells me to fetch a file that my list has, or to send
    one that it lacks.
11. A rightly made summary that's within its capacity of my list, or of a mirror that's been worked
    out, is worked out exactly, in whatever order I name them.
12. `plan` changes no file.
13. I'm never told to fetch a file that I asked to skip.
14. An empty list of files to skip gives just the plan, messages and exit code that I get without
    `--skip`.
15. When a list is named as a summary, or standard input is named for two lists, a plan lists
    nothing.

These guard against accidents, and not against file numbers that are chosen to deceive.

## Other rules
- A list may have blank lines, spaces around a number, CR LF endings and a byte-order mark. Any
  other line that isn't one decimal number is refused, with its line number.
- A number that's repeated in a list, or in one `add` or `remove`, counts once.
- `compare` prints what the first summary lacks and then what the second does, each in rising order.
- When both summaries are too short, `compare` suggests doubling the capacity that's known to be too
  small. When only one is, it suggests the other's capacity. Either way, it stops at 10,000.
- A capacity of 0 only tests whether two lists are the same.
- A capacity over 100,000 is refused before the list is read. A saved summary opens and can be
  updated, whatever its capacity.
- A file is known not to be a summary by its first nine bytes, and is called damaged if it has the
  first four. One that has all nine is read whole, and so is a list.
- `summarize` replaces a summary or an empty file, and refuses to overwrite anything else. A damaged
  summary counts as one as long as its first nine bytes are whole.
- A list with no files may make a new summary, or replace an empty file, a damaged summary or one
  that counts no files.
- `add` and `remove` don't read the list. `remove` refuses to take away more files than the summary
  counts, but may take the last one.
- `plan` lists nothing and exits with 2 if my list or one given to `--skip` is unreadable or
  refused, if its file changes before the plan is ready, or if more than one is standard input.
- `--skip` silently takes away fetches, and the exit code goes by the lines that are left. A skipped
  file is sent only if my list has it, and mirrors are worked out from the files that I hold.
- If `--skip` is given more than once, the files in all of its lists are skipped.
- To `plan`, a name is repeated only if it's spelled the same, so `a` and `./a` are two mirrors.
- `plan` leaves a mirror out only after trying it against my list and every mirror that's worked
  out. It's then called inconsistent if any of those tries found it so.
- A slip in one summary costs a plan about what it costs alone. Summaries that each have a slip may
  each cost that, even if their mirrors are near one another.
- `plan` reports the mirrors that it left out before it prints the plan. If a list is refused, it
  reports only that. My own list is read first, then those to skip, and then the summaries.
- A file that's named as a summary counts as a list even if its first number has no line feed after
  it. To find that number, `plan` reads any amount of blank space or leading zeros, but keeps none.
