#!/bin/sh
# A huge file that isn't a summary is refused without being read. It's sparse, so it takes no room.
set -eu
. "$(dirname "$0")/helpers.sh"

seq 1 4 > mine.txt
seq 2 7 | "$PROGRAM" summarize - -o west.summary

# Nothing could read this much in the time that's allowed.
truncate -s 64G huge
expect_exit 2 timeout 5 "$PROGRAM" plan mine.txt huge west.summary
echo "missing-files: huge: it isn't a summary" | diff - err
{ seq 5 7 | sed 's/.*/fetch & from west.summary/'; echo 'send 1 to west.summary'; } | diff - out

# Prints the output of each way to name the file `other` as a summary.
try_every_command() {
  while read -r arguments; do
    expect_exit 2 timeout 5 "$PROGRAM" $arguments < other
    cat err out
  done <<END
info other
info /dev/stdin
compare other west.summary
compare west.summary other
add other 7
remove other 7
summarize mine.txt -o other
plan mine.txt west.summary other
END
}

expect_size_is_ignored() {
  truncate -s 100 other
  try_every_command > small
  truncate -s 64G other
  try_every_command > large
  diff small large
  test "$(wc -c < other)" = $((64 << 30))
}

# However nearly it begins as a summary or a list does, it's treated as a small one is.
for shared in 0 1 2 3 4 5 6 7 8; do
  head -c "$shared" west.summary > other
  expect_size_is_ignored
done

for beginning in 'MFSS notes\n' '404 Not Found\n' '\n \n' '7' '7 ' '7\n' '\357\273\277\r\n7\r\n'; do
  printf "$beginning" > other
  expect_size_is_ignored
done

# The same goes for a pipe that never ends.
yes | expect_exit 2 timeout 5 "$PROGRAM" info /dev/stdin
echo "missing-files: /dev/stdin: it isn't a summary" | diff - err
