#!/bin/sh
# Plans with long summaries, each against plans that do the same job and were never slow. It goes by
# processor time, so that a slow or busy machine makes no difference.
set -eu

# Runs `plan mine.txt` on the other arguments, saves its output in $1.out, $1.err and $1.exit, and
# prints the milliseconds that it took.
timed_plan() (
  name=$1
  shift
  code=0
  "$PROGRAM" plan mine.txt "$@" > "$name.out" 2> "$name.err" || code=$?
  echo "$code" > "$name.exit"
  times > "$name.times"
  awk -F '[ms]' 'NR == 2 { printf "%d\n", ($1 * 60 + $2) * 1000 }' "$name.times"
)

# The 100 ms are for the clock's ticks.
expect_at_most_twice() {
  test "$2" -le $((2 * $3 + 100)) || { echo "$1: took $2 ms, against $3 ms"; exit 1; }
}

# The mirror `far` has slipped. It should add just its own time and its own message to a plan.
expect_slip_costs_once() {
  near_time=$(timed_plan near m*.summary)
  far_time=$(timed_plan far far)
  grep -q inconsistent far.err
  for order in 'far m*.summary' 'm*.summary far'; do
    both_time=$(timed_plan both $order)
    expect_at_most_twice "$1, $order" "$both_time" $((near_time + far_time))
    diff near.out both.out
    diff far.err both.err
    diff far.exit both.exit
  done
}

seq 1 2000 > mine.txt

for n in $(seq 1 19); do
  { cat mine.txt; echo $((9000 + n)); } | "$PROGRAM" summarize - -o "m$n.summary"
done

seq 1 1200 | "$PROGRAM" summarize - -o far --capacity 1598
"$PROGRAM" add far 7
expect_slip_costs_once 'a mirror that added a file twice'

# Every kind of slip, in a mirror that's 300 files behind or ahead, at capacities from just enough
# to plenty. Each near mirror has gone a different 10 files of the way toward it.
for side in behind ahead; do
  if [ "$side" = behind ]; then last=1700 toward=remove; else last=2300 toward=add; fi
  first_differing=$((last < 2000 ? last + 1 : 2001))
  for n in $(seq 1 19); do
    { cat mine.txt; echo $((9000 + n)); } | "$PROGRAM" summarize - -o "m$n.summary"
    from=$((first_differing + 10 * n))
    "$PROGRAM" "$toward" "m$n.summary" $(seq "$from" $((from + 9)))
  done

  for capacity in 302 600 1500; do
    for slip in 'add 7' 'remove 5000' 'add 7, add 7' "$toward $first_differing"; do
      seq 1 "$last" | "$PROGRAM" summarize - -o far --capacity "$capacity"
      echo "$slip" | tr , '\n' | while read -r verb file; do "$PROGRAM" "$verb" far "$file"; done
      expect_slip_costs_once "$side, capacity $capacity, $slip"
    done
  done
done

# Makes the mirror $1 from the list on standard input. It has a summary of capacity $2 in long/, and
# one of capacity $3 in short/.
make_mirror() {
  cat > list.txt
  "$PROGRAM" summarize list.txt -o "long/$1" --capacity "$2"
  "$PROGRAM" summarize list.txt -o "short/$1" --capacity "$3"
}

# The short summaries are enough, so the long ones should give the same plan about as soon.
expect_length_costs_little() {
  what=$1
  shift
  short_time=$(cd short; timed_plan ../short "$@")
  long_time=$(cd long; timed_plan ../long "$@")
  expect_at_most_twice "$what" "$long_time" "$short_time"
  test "$(cat long.exit)" = 1
  diff short.out long.out
}

mkdir long short
cp mine.txt long
cp mine.txt short

for n in $(seq 1 20); do
  { seq 1 2600; echo $((9000 + n)); } | make_mirror "$n" 1200 $((n == 1 ? 1200 : 100))
done
expect_length_costs_little 'twenty long summaries' $(seq 1 20)

# Three groups of mirrors are 300 files ahead, behind, or half of each, and are named in turn. Each
# mirror has one file of its own, or many. With a bridge, they're within reach of it and not of me.
for own in 1 20; do
  for bridge in 0 400; do
    seq 3001 $((3000 + bridge)) > bridged.txt
    cat mine.txt bridged.txt | make_mirror bridge 400 400
    for n in $(seq 0 17); do
      case $((n % 3)) in
        0) seq 1 2300 ;;
        1) seq 1 1700 ;;
        2) seq 151 2150 ;;
      esac > group.txt
      seq $((9000 + own * n)) $((9000 + own * n + own - 1)) |
        cat - group.txt bridged.txt | make_mirror "$n" 600 $((n < 3 ? 600 : 100))
    done

    expect_length_costs_little "$own of their own, bridge $bridge first" bridge $(seq 0 17)
    expect_length_costs_little "$own of their own, bridge $bridge last" $(seq 17 -1 0) bridge
  done
done
