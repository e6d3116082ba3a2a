#!/bin/sh
# Tests the output and exit codes of the built program, $PROGRAM. It runs in an empty folder.
set -eu
. "$(dirname "$0")/helpers.sh"

seq 1 1000 > a.txt
expect_exit 0 "$PROGRAM" summarize a.txt -o a.summary
expect_exit 0 "$PROGRAM" info a.summary
expect_text out 'files: 1000'

# A summary can come through a pipe.
seq 2 1000 | "$PROGRAM" summarize - -o b.summary
cat b.summary | expect_exit 1 "$PROGRAM" compare a.summary /dev/stdin
expect_text out '/dev/stdin lacks 1'

# Its first bytes needn't come together.
{ head -c 6 b.summary; sleep 0.1; tail -c +7 b.summary; } |
  expect_exit 1 "$PROGRAM" plan a.txt /dev/stdin
expect_text out 'send 1 to /dev/stdin'

# A list can come through a pipe too, though a named pipe changes as it's written.
mkfifo list.pipe
{ seq 2 500; sleep 0.1; seq 501 1000; } > list.pipe &
expect_exit 0 "$PROGRAM" summarize list.pipe -o piped.summary
wait
cmp b.summary piped.summary

# An update doesn't wait for a pipe that nothing writes to.
expect_exit 2 timeout 5 "$PROGRAM" add list.pipe 7

# Output that couldn't be written is trouble, and not a plain difference or a crash.
if [ -w /dev/full ]; then
  expect_exit 2 sh -c '"$PROGRAM" compare a.summary b.summary > /dev/full'
  expect_exit 2 sh -c '"$PROGRAM" info a.summary > /dev/full'
fi

expect_exit 2 "$PROGRAM" info missing
expect_text err 'no such file or folder'

expect_exit 0 "$PROGRAM" --help
expect_text out usage
