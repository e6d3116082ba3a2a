# Notes

## Rules that must always hold
These guard against accidents, and not against file numbers that are chosen to deceive.

1. If our lists differ by no more files than the summaries' capacity, I'm told exactly which files
   differ, each on the side that lacks it. In a plan, that goes for every rightly made summary
   that's within its capacity of my list, or of a mirror that's been worked out, in whatever order
   I name them.
2. I'm never given an answer that disagrees with a spare check value, or a line of a plan that rests
   on one. If summaries are too short, I'm asked for longer ones or told to send the lists, and no
   file is listed from them.
3. If I'm told that our lists differ by at least some number of files, they do. A capacity that's
   suggested is never below that number, and never over 10,000.
4. At a given capacity, my summary depends only on which files I hold. The order of my list makes no
   difference, and updating it for a file that I added or removed gives the same as rebuilding it.
5. A damaged summary is refused. So is a list that has a bad line, or that stops partway through a
   line, wherever it was cut.
6. A command that fails or is interrupted never leaves half a summary. When `summarize` refuses my
   list or my capacity, the summary that I had is unchanged.
7. Two updates at once are both kept, and a rebuild never undoes one that was made while it ran.
8. Whatever the summaries hold, a plan never tells me to fetch a file that my list has or that I
   asked to skip, or to send one that my list lacks.
9. An empty list of files to skip gives just the plan, messages and exit code that I get without
   `--skip`.
10. When a list is named as a summary, or standard input is named for two lists, a plan lists
    nothing.
11. `plan` changes no file.

## Other rules

### Lists and summaries
- A list may have blank lines, spaces around a number, CR LF endings and a byte-order mark. Any
  other line that isn't one decimal number is refused, with its line number.
- A number that's repeated in a list, or in one `add` or `remove`, counts once.
- A capacity of 0 only tests whether two lists are the same.
- A capacity over 100,000 is refused before the list is read. That limit is only for new summaries.
- A file is known not to be a summary by its first nine bytes, and is called damaged if it has the
  first four.
- `summarize` takes a damaged summary for one that it may replace, even from a list with no files,
  as long as its first nine bytes are whole.
- `remove` refuses to take away more files than the summary counts.

### Comparing
- `compare` prints what the first summary lacks and then what the second does, each in rising order.
- When both summaries are too short, `compare` suggests doubling the capacity that's known to be too
  small. When only one is, it suggests the other's capacity.

### Planning
- A summary's name that's repeated counts once, but only if it's spelled the same, so `a` and `./a`
  are two mirrors.
- A mirror that's left out is called inconsistent if it was found so against my list, or against any
  mirror that's worked out.
- `plan` reports the mirrors that it left out before it prints the plan. If a list is refused, it
  reports only that. My own list is read first, then those to skip, and then the summaries.
- A file that's named as a summary counts as a list even if its first number has no line feed after
  it. To find that number, `plan` reads any amount of blank space or leading zeros, but keeps none.
