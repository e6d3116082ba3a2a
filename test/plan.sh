#!/bin/sh
# A plan for a million files and twenty mirrors. The expected answer comes from comm.
set -eu
. "$(dirname "$0")/helpers.sh"
export LC_ALL=C

# Each mirror differs from the one before by 100 files, so only the first is near enough to me.
seq 1 1000000 > mine.txt
"$PROGRAM" summarize mine.txt -o moving
for n in $(seq 1 20); do
  "$PROGRAM" remove moving $(seq $((50 * n - 49)) $((50 * n)))
  "$PROGRAM" add moving $(seq $((50 * n + 999951)) $((50 * n + 1000000)))
  cp moving "m$n.summary"
done

# They're named from the farthest to the nearest.
sort mine.txt > mine.sorted
names=
for n in $(seq 20 -1 1); do
  seq $((50 * n + 1)) $((50 * n + 1000000)) | sort > theirs.sorted
  comm -13 mine.sorted theirs.sorted | sed "s/.*/fetch & from m$n.summary/" >> fetches
  comm -23 mine.sorted theirs.sorted | sed "s/.*/send & to m$n.summary/" >> sends
  names="$names m$n.summary"
done
{ awk '!seen[$2]++' fetches | sort -k2,2n; sort -s -k2,2n sends; } > expected

expect_exit 1 "$PROGRAM" plan mine.txt $names
mv out plan.txt
diff expected plan.txt

# Neither a folder nor a missing one stops the plan for the rest.
mkdir folder
expect_exit 2 "$PROGRAM" plan mine.txt folder $names gone/summary
diff expected out
expect_line_count err 2

# Of a million files to skip, I hold half, and those are still sent.
seq 1999999 -2 1 > dropped.txt
awk '$1 == "send" || $2 % 2 == 0' expected > expected.skipping
expect_exit 1 "$PROGRAM" plan mine.txt $names --skip dropped.txt
diff expected.skipping out
expect_empty err

# A folder isn't taken for an empty list of files to skip.
expect_exit 2 "$PROGRAM" plan mine.txt $names --skip folder
expect_empty out
echo "missing-files: folder: it's a folder" | diff - err

# A plan that couldn't be written is trouble.
if [ -w /dev/full ]; then
  expect_exit 2 sh -c '"$PROGRAM" plan mine.txt m1.summary > /dev/full'
fi

# After README.md's loop, with no real download, nothing is left to fetch.
while read -r action file _ summary; do
  [ "$action" = fetch ] || continue
  test -f "$summary" && echo "$file" >> mine.txt
done < plan.txt

# My list is now 1,000 files from each mirror, so it takes one long summary.
seq 51 1000050 | "$PROGRAM" summarize - -o m1.summary --capacity 1000
expect_exit 1 "$PROGRAM" plan mine.txt $names
cut -d ' ' -f 1 out | uniq > actions
echo send | diff - actions
