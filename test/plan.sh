#!/bin/sh
# A plan for a million files and twenty mirrors. The expected answer comes from comm.
set -eu
export LC_ALL=C

# Each mirror differs from the one before by 100 files, so only the first is near enough to me.
seq 1 1000000 > mine.txt
"$PROGRAM" summarize mine.txt -o moving
for n in $(seq 1 20); do
  "$PROGRAM" remove moving $(seq $((50 * n - 49)) $((50 * n)))
  "$PROGRAM" add moving $(seq $((50 * n + 999951)) $((50 * n + 1000000)))
  cp moving "m$n.summary"
done

# They're named from the farthest to the nearest.
sort mine.txt > mine.sorted
names=
for n in $(seq 20 -1 1); do
  seq $((50 * n + 1)) $((50 * n + 1000000)) | sort > theirs.sorted
  comm -13 mine.sorted theirs.sorted | sed "s/.*/fetch & from m$n.summary/" >> fetches
  comm -23 mine.sorted theirs.sorted | sed "s/.*/send & to m$n.summary/" >> sends
  names="$names m$n.summary"
done
{ awk '!seen[$2]++' fetches | sort -k2,2n; sort -s -k2,2n sends; } > expected

code=0
"$PROGRAM" plan mine.txt $names > plan.txt || code=$?
test "$code" = 1
diff expected plan.txt

# Neither a folder nor a missing one stops the plan for the rest.
mkdir folder
code=0
"$PROGRAM" plan mine.txt folder $names gone/summary > out 2> err || code=$?
test "$code" = 2
diff expected out
test "$(wc -l < err)" = 2

# Of a million files to skip, I hold half, and those are still sent.
seq 1999999 -2 1 > dropped.txt
awk '$1 == "send" || $2 % 2 == 0' expected > expected.skipping
code=0
"$PROGRAM" plan mine.txt $names --skip dropped.txt > out 2> err || code=$?
test "$code" = 1
diff expected.skipping out
test ! -s err

# A folder isn't taken for an empty list of files to skip.
code=0
"$PROGRAM" plan mine.txt $names --skip folder > out 2> err || code=$?
test "$code" = 2
test ! -s out
grep -q '^missing-files: folder: ' err

# A plan that couldn't be written is trouble.
if [ -w /dev/full ]; then
  code=0
  "$PROGRAM" plan mine.txt m1.summary > /dev/full 2> err || code=$?
  test "$code" = 2
fi

# After README.md's loop, with no real download, nothing is left to fetch.
while read -r action file _ summary; do
  [ "$action" = fetch ] || continue
  test -f "$summary" && echo "$file" >> mine.txt
done < plan.txt

# My list is now 1,000 files from each mirror, so it takes one long summary.
seq 51 1000050 | "$PROGRAM" summarize - -o m1.summary --capacity 1000
code=0
"$PROGRAM" plan mine.txt $names > out || code=$?
test "$code" = 1
test "$(cut -d ' ' -f 1 out | uniq)" = send
