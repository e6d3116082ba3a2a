# Notes

## Open questions
- **Can a summary refuse a wrong update?** It's too short to know which files it holds, so it can't
  tell that an added file was there already, or that a removed one never was. For now the
  maintainer answers for that, and README.md says so.
- **How large can a file number be?** The spec doesn't say, but each has to be below the prime. For
  now it's any number from 0 to 2^63 - 1.

## Rules that must always hold
1. If our lists differ by no more files than the summaries' capacity, I'm told exactly which files
   differ, each on the side that lacks it.
2. I'm never given an answer that disagrees with a spare check value. If the summaries are too
   short, I'm asked for longer ones, and no file is listed.
3. Updating my summary for a file that I added or removed gives the same summary as rebuilding it.
4. My summary depends only on which files I hold, and not on the order of my list.
5. A damaged list or summary is refused, and never read as some other set of files.
6. A command that fails or is interrupted never leaves half a summary, and two updates at once
   are both kept.
