#!/bin/sh
# Two mirrors of a million files each, through every command. The expected answers come from comm.
set -eu
. "$(dirname "$0")/helpers.sh"
export LC_ALL=C

# Checks that compare lists exactly the differences between a.txt and b.txt.
expect_exact() {
  sort a.txt > a.sorted
  sort b.txt > b.sorted
  comm -13 a.sorted b.sorted | sort -n | sed 's/^/a lacks /' > expected
  comm -23 a.sorted b.sorted | sort -n | sed 's/^/b lacks /' >> expected
  expect_exit 1 "$PROGRAM" compare a b
  diff expected out
}

summarize_both() {
  "$PROGRAM" summarize a.txt -o a --capacity "$1"
  "$PROGRAM" summarize b.txt -o b --capacity "$1"
}

# Each lacks a scattering of the other's files, 48 in all, and one list runs backward.
{ seq 1 1000000 | awk '$1 % 43477 != 7'; echo 9223372036854775807; } > a.txt
{ seq 1 1000000 | awk '$1 % 45454 != 0' | sort -rn; echo 0; } > b.txt
summarize_both 48
test "$(wc -c < a)" -lt 500 || { echo "the summary has $(wc -c < a) bytes" >&2; exit 1; }
expect_exact
expect_line_count out 48

# One fewer than is needed.
summarize_both 47
expect_exit 3 "$PROGRAM" compare a b
expect_empty out
expect_text err 'a longer summary is needed'

# Neither a failed pipe nor one that stops within a line changes the summary.
cp a kept
for writer in 'false' "head -c $(($(wc -c < a.txt) - 2)) a.txt"; do
  $writer | expect_exit 2 "$PROGRAM" summarize - -o a
  cmp a kept
done

# An empty mirror is too far from this one for any summary to help.
"$PROGRAM" summarize - -o empty --capacity 100000 < /dev/null
expect_exit 3 "$PROGRAM" compare a empty
expect_empty out
expect_text err 'send the lists'

# Twenty updates at once are all kept, and give what rebuilding does.
updates=
for n in 1 2 3 4 5 6 7 8 9 10; do
  "$PROGRAM" add a "$((2000000 + n))" &
  updates="$updates $!"
  "$PROGRAM" remove a "$((100 + n))" &
  updates="$updates $!"
done
for update in $updates; do wait "$update"; done
{ awk '$1 < 101 || $1 > 110' a.txt; seq 2000001 2000010; } > updated.txt
"$PROGRAM" summarize updated.txt -o rebuilt --capacity 47
cmp a rebuilt

# Far more than a few dozen, in two unbroken runs.
seq 1 1000000 > a.txt
seq 501 1000500 > b.txt
summarize_both 1000
expect_exact
