#!/bin/sh
# Swaps readers as the label ids wrap around, which takes about a million writes.
set -eu

# The first swap comes under L0, which the factory's label lists. The second comes at a version that's
# printed as L1.0, like the factory's. Neither may cause doubt, or spoil a read.
"$PROGRAM" play - -n 3 --loss 0 --delay 1 <<END | tail -n 60 > out
traffic 1048565
wait 9
replace 1
read 1
read 2
traffic 11
wait 9
replace 2
read 2
END

cat out
grep -A 99 'controller 1 is replaced' out | grep -q 'controller 1 read 1048565 '
grep -A 99 'controller 1 is replaced' out | grep -q 'controller 2 read 1048565 '
grep -q 'wrote 1048576 as L1\.0$' out
grep -A 99 'controller 2 is replaced' out | grep -q 'controller 2 read 1048576 '
grep -q 'Reads while trustworthy: [0-9]* right, 0 uncertain, 0 wrong' out
if grep -qi 'doubt' out; then exit 1; fi
