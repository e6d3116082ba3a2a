#!/bin/sh
# Two of test/speed.sh's plans at full size, with a million files and 5,000 differences.
# This is too slow for the gate. Run it in an empty folder, with the built program's path in PROGRAM.
set -eu

# Runs `plan mine.txt` on the other arguments, saves all it prints in $1, and prints its seconds.
timed_plan() (
  name=$1
  shift
  start=$(date +%s)
  "$PROGRAM" plan mine.txt "$@" > "$name" 2>&1 || echo "exit $?" >> "$name"
  echo $(($(date +%s) - start))
)

# Makes $2 mirrors from the summary $1, each with one file of its own.
make_mirrors() {
  for n in $(seq 1 "$2"); do
    cp "$1" "$1$n"
    "$PROGRAM" add "$1$n" $((2000000 + n))
  done
}

seq 1 1000000 > mine.txt
seq 1 1005000 | "$PROGRAM" summarize - -o short
seq 1 1005000 | "$PROGRAM" summarize - -o long --capacity 10000
make_mirrors short 20
make_mirrors long 20
one=$(timed_plan one.out long1 $(seq -f 'short%g' 2 20))
all=$(timed_plan all.out $(seq -f 'long%g' 1 20))
echo "one long summary: $one s, twenty: $all s"
test "$(grep -c '^fetch' all.out)" = 5020
sed s/short/long/ one.out | diff - all.out
test "$all" -le $((2 * one))

"$PROGRAM" summarize mine.txt -o near
make_mirrors near 19
seq 1 995000 | "$PROGRAM" summarize - -o far --capacity 9998
"$PROGRAM" add far 7
near=$(seq -f 'near%g' 1 19)
apart=$(($(timed_plan near.out $near) + $(timed_plan far.out far)))
{ grep inconsistent far.out; grep '^fetch' near.out; echo 'exit 2'; } > expected
for order in "far $near" "$near far"; do
  together=$(timed_plan both.out $order)
  echo "a slip apart: $apart s, together: $together s"
  diff expected both.out
  test "$together" -le $((2 * apart))
done
