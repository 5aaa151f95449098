# Reviews

## 2027-01-09, of 12f2e0f: no bug found
What I tried, all on the built program:
- 160,000 random scripts that mix every step, with 2 to 15 controllers, overlapping operations, repeated
  tariffs, patrols on and off, and swaps around the 528th write. None crashed, hung or had a bad trusted
  read. Each summary's writes and reads agreed with its timeline. With everyone plugged in, writes
  always restored trust, and so did patrols unless the writer had lost its tariff.
- 3,000 scripts without `replace` and 3,000 storms, which print what the build before swaps does.
- Odd scripts and options: empty, CRLF, a byte order mark, signs, numbers at and past their limits, bad
  UTF-8, a folder, and the program's own output.
- The extremes. Two million writes with 4,000 recoveries take 7 s. The slowest run was
  `storm -n 15 --delay 1000 --loss 99`, at 80 s for well over a hundred million ticks.

### For the owner to decide
These gaps are deliberate, and README.md or NOTES.md names them, but each could hurt a user. The simulator
withdraws its trust in 1 to 5, but a real controller would get no such warning. Steps are separated by
commas here, and run with `-n 3 --loss 0 --delay 1` unless other options are given.

1. **In a cluster that has had 528 writes, every swap ends trust,** though the ticket says that none does.
   After `traffic 528, wait 9, replace 1, idle 1000` with the default options, 100 of the 126 reads are
   uncertain, and only a write ends that. With `--patrol 20`, a repair ends it in 30 ticks.
   - It can come much sooner, with no scramble, which README.md doesn't say. After 33 times
     `max-counter 0, write 25`, the steps `wait 9, replace 1, read 1` give an uncertain read.
   - When the ids wrap around, the new controller's tariff 0 replaces the real one, on the writer too:
     `traffic 1048565, wait 9, replace 1, read 1, read 2` reads 0 twice.
2. **One routine swap can make a read return the factory's tariff.** With the default options,
   `write 25, wait 50, replace 1, idle 200` ends trust for 10 of the first 500 seeds, and 4 of those have
   a wrong read. With `--seed 129`, controller 2 reads 0. Two swaps in a row need no bad luck:
   `write 25, replace 1, replace 2, unplug 0, read 1` reads 0.
3. **Readers take garbage for a tariff, and spread it.** With `--patrol 20` and otherwise the defaults,
   after `write 25, scramble 0, idle 1000`, 126 of 127 reads are wrong and none is uncertain. The writer
   knows that it's scrambled, but still answers readers from that memory. Entries have no checksum.
4. **A full counter on a stale controller brings back an old tariff.**
   `write 25, unplug 2, write 30, max-counter 2, plug 2, unplug 0, read 1` reads 25.
5. **A controller that's away for too long spoils reads, with no fault at all.**
   `unplug 2, traffic 528, plug 2, unplug 1, read 2` is uncertain.
6. **A write is dropped if an earlier one is waiting for a majority.**
   `unplug 1, unplug 2, write 25, write 30, plug 1, plug 2, wait 50, read 1` reads 25, and calls that right.
   The timeline says that the writer "takes nothing new", but the summary doesn't, so `-q` hides it.

### What's called proved
In a scratch copy I made four slips at once, and all 154 claims were still proved: a panic as the writer
starts a repair, a `max-counter` that makes the writer lose its tariff, a new controller with serial
number 0, and a finished write that doesn't make the one before it out of date. The program has none of
them, but README.md could be read as ruling them out by proof.
