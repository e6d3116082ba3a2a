#!/bin/sh
# A huge file that isn't a summary is refused without being read. It's sparse, so it takes no room.
set -eu

seq 1 4 > mine.txt
seq 2 7 | "$PROGRAM" summarize - -o west.summary

# Nothing could read this much in the time that's allowed.
truncate -s 64G huge
code=0
timeout 5 "$PROGRAM" plan mine.txt huge west.summary > out 2> err || code=$?
test "$code" = 2 || { echo "plan exited with $code"; exit 1; }
echo "missing-files: huge: it isn't a summary" | diff - err
{ seq 5 7 | sed 's/.*/fetch & from west.summary/'; echo 'send 1 to west.summary'; } | diff - out
