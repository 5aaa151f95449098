#!/bin/sh
# Uses up all 65,536 label ids while one controller is away, which takes about a million writes.
set -eu

# Its label, L1, then passes for the newest. That's the limit of a bounded record, so the
# simulator has to have withdrawn its trust by then, and the next writes have to restore it.
"$PROGRAM" play - -q -n 3 --loss 0 --delay 1 > out <<END
write 1
unplug 2
traffic 1048564
wait 10
plug 2
unplug 1
read 2
plug 1
traffic 50
END

cat out
grep -q 'Writes: 1048615, with [0-9]* new labels' out
grep -q 'Reads while trustworthy: [0-9]* right, 0 uncertain, 0 wrong' out
grep -q 'Reads while in doubt: .* [1-9][0-9]* wrong' out
grep -q 'trustworthy again' out
