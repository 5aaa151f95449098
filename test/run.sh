#!/bin/sh
# Runs the built program, $PROGRAM, in an empty folder.
set -eu

expect_text() {
  grep -qF -- "$2" "$1" || { echo "expected '$2' in $1, but got: $(cat "$1")"; exit 1; }
}

# The largest cluster fills its counter hundreds of times, and no read suffers.
echo 'traffic 5000' | "$PROGRAM" play - -q -n 15 > out
expect_text out 'Writes: 5000, with 312 new labels'
expect_text out ' right, 0 uncertain, 0 wrong'
