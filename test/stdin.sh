#!/bin/sh
# Standard input can be one of a plan's lists, by any of its names, but not two of them. The
# simulated machine has no /dev, so this needs the built program.
set -eu

echo 5 > list.txt
seq 5 6 | "$PROGRAM" summarize - -o west.summary
names='list.txt - /dev/stdin /dev/fd/0'

for mine in $names; do for first in $names; do for second in $names; do
  if [ "$(printf '%s\n' "$mine" "$first" "$second" | grep -cv list.txt)" -gt 1 ]; then
    expected='missing-files: only one list can be read from standard input
exit 2'
  else
    expected='fetch 6 from west.summary
exit 1'
  fi

  arguments="plan $mine west.summary --skip $first --skip $second"
  piped=$(echo 5 | "$PROGRAM" $arguments 2>&1 || echo "exit $?")
  redirected=$("$PROGRAM" $arguments < list.txt 2>&1 || echo "exit $?")
  for got in "$piped" "$redirected"; do
    test "$got" = "$expected" || { echo "$arguments gave: $got"; exit 1; }
  done
done; done; done
