#!/bin/sh
# Runs the built program, $PROGRAM, in an empty folder. It exits with 1 if a trusted read fails.
set -eu

expect_text() {
  grep -qF -- "$2" "$1" || { echo "expected '$2' in $1, but got: $(cat "$1")"; exit 1; }
}

# The largest cluster fills its counter hundreds of times, and no read suffers.
echo 'traffic 5000' | "$PROGRAM" play - -q -n 15 > out
expect_text out 'Writes: 5000, with 312 new labels'
expect_text out ' right, 0 uncertain, 0 wrong'

# Every size of cluster recovers when everything is corrupted at once, on a bad network.
for size in 2 3 4 5 9 15; do
  for seed in $(seq 1 50); do
    "$PROGRAM" storm -q -n "$size" --seed "$seed" --loss 30 --after 30 \
      --scramble "$size" --max-counters "$size" --garble 1000 > out
    expect_text out 'trustworthy again'
  done
done

# With patrols, so does every size with no write at all, if the writer's memory is spared.
for size in 2 3 4 5 9 15; do
  for seed in $(seq 1 50); do
    { echo 'write 25'; seq -f 'scramble %g' $((size - 1)); printf 'garble 1000\nidle 2000\n'; } |
      "$PROGRAM" play - -q -n "$size" --seed "$seed" --loss 30 --patrol 20 > out
    expect_text out 'after 0 writes and '
    expect_text out 'trustworthy again'
  done
done

# A million patrols, which is more than there are tags or label ids, use up no version.
printf 'write 25\nwait 1000000\nwrite 30\n' | "$PROGRAM" play - -n 3 --patrol 1 > out
expect_text out 'wrote 30 as L1.2'
expect_text out 'Repairs: 0'

# The slowest network that the options allow still works, and so does the lossiest.
"$PROGRAM" storm -q -n 15 --delay 1000 > out
expect_text out 'trustworthy again'
echo 'write 25' | "$PROGRAM" play - -q -n 15 --loss 99 > out
expect_text out 'Writes: 1,'

# In the largest cluster, every reader is swapped again and again in traffic, long after the factory's
# label would be forgotten, and no trusted read suffers.
for _ in $(seq 1 100); do
  for id in $(seq 1 14); do printf 'traffic 1\nreplace %s\n' "$id"; done
done > swaps
{ echo 'traffic 600'; cat swaps; echo 'traffic 20'; } | "$PROGRAM" play - -n 15 --loss 30 > out
expect_text out 'Writes: 2020,'
expect_text out 'the run ends, and reads are trustworthy'
