#!/bin/sh
# Summaries that are long enough give their answer, beyond any capacity that compare would suggest.
# This is too slow for the gate. Run it in an empty folder, with the built program's path in PROGRAM.
set -eu
. "$(dirname "$0")/../test/helpers.sh"

seq 1 5000 | "$PROGRAM" summarize - -o a --capacity 10001
seq 5001 10001 | "$PROGRAM" summarize - -o b --capacity 10001
{ seq 5001 10001 | sed 's/^/a lacks /'; seq 1 5000 | sed 's/^/b lacks /'; } > expected
expect_exit 1 "$PROGRAM" compare a b
diff expected out
