# Reviews

## 2027-01-09, of 12f2e0f: no bug found
What I tried, all on the built program:
- 160,000 random scripts that mix every step, with 2 to 15 controllers, overlapping operations, repeated
  tariffs, patrols on and off, and swaps around the 528th write. None crashed, hung or had a bad trusted
  read. Each summary's writes and reads agreed with its timeline. With everyone plugged in, writes
  always restored trust, and so did patrols unless the writer had lost its tariff.
- 3,000 scripts without `replace` and 3,000 storms, which print what the build before swaps does.
- Odd scripts and options: empty, CRLF, a byte order mark, signs, numbers at and past their limits, bad
  UTF-8, a folder, and the program's own output.
- The extremes. Two million writes with 4,000 recoveries take 7 s. The slowest run was
  `storm -n 15 --delay 1000 --loss 99`, at 80 s for well over a hundred million ticks.

### For the owner to decide
These gaps are deliberate, and README.md or NOTES.md names them, but each could hurt a user. The simulator
withdraws its trust in 1 to 5, but a real controller would get no such warning. Steps are separated by
commas here, and run with `-n 3 --loss 0 --delay 1` unless other options are given.

1. **In a cluster that has had 528 writes, every swap ends trust,** though the ticket says that none does.
   After `traffic 528, wait 9, replace 1, idle 1000` with the default options, 100 of the 126 reads are
   uncertain, and only a write ends that. With `--patrol 20`, a repair ends it in 30 ticks.
   - It can come much sooner, with no scramble, which README.md doesn't say. After 33 times
     `max-counter 0, write 25`, the steps `wait 9, replace 1, read 1` give an uncertain read.
   - When the ids wrap around, the new controller's tariff 0 replaces the real one, on the writer too:
     `traffic 1048565, wait 9, replace 1, read 1, read 2` reads 0 twice.
2. **One routine swap can make a read return the factory's tariff.** With the default options,
   `write 25, wait 50, replace 1, idle 200` ends trust for 10 of the first 500 seeds, and 4 of those have
   a wrong read. With `--seed 129`, controller 2 reads 0. Two swaps in a row need no bad luck:
   `write 25, replace 1, replace 2, unplug 0, read 1` reads 0.
3. **Readers take garbage for a tariff, and spread it.** With `--patrol 20` and otherwise the defaults,
   after `write 25, scramble 0, idle 1000`, 126 of 127 reads are wrong and none is uncertain. The writer
   knows that it's scrambled, but still answers readers from that memory. Entries have no checksum.
4. **A full counter on a stale controller brings back an old tariff.**
   `write 25, unplug 2, write 30, max-counter 2, plug 2, unplug 0, read 1` reads 25.
5. **A controller that's away for too long spoils reads, with no fault at all.**
   `unplug 2, traffic 528, plug 2, unplug 1, read 2` is uncertain.
6. **A write is dropped if an earlier one is waiting for a majority.**
   `unplug 1, unplug 2, write 25, write 30, plug 1, plug 2, wait 50, read 1` reads 25, and calls that right.
   The timeline says that the writer "takes nothing new", but the summary doesn't, so `-q` hides it.

### What's called proved
In a scratch copy I made four slips at once, and all 154 claims were still proved: a panic as the writer
starts a repair, a `max-counter` that makes the writer lose its tariff, a new controller with serial
number 0, and a finished write that doesn't make the one before it out of date. The program has none of
them, but README.md could be read as ruling them out by proof.

## 2027-01-09, second review, of 0bd779e: two bugs
Both break a promise in NOTES.md. In both the simulator prints DOUBT, and no trusted read fails. Steps are
separated by commas here, and options that aren't given have their defaults.

### Bugs, worst first
1. **Swaps can lose the tariff for good, though the writer is untouched and everyone is in reach.**
   - *Input:* `write 25, wait 50, replace 1, replace 2, idle 100000`, with `-n 3 --seed 21`. With `idle 1000`,
     36 of the first 500 seeds never read 25. It needs no luck with `-n 3 --loss 0 --delay 1` and
     `start write 25, wait 2, unplug 0, wait 1, plug 0, wait 9, replace 1, replace 2, idle 100000`.
   - *Right answer:* reads return 25 again, and trust comes back. NOTES.md says "After a swap has left too few
     copies, trust needs no new write", and that a read can bring it back. The ticket also asks for no new write.
   - *What it did:* it printed `wrote 25`, and then all 5,872 reads returned 0. The run ended "NOT trustworthy
     yet, since too few controllers hold the latest tariff". A new write heals it, and so does `--patrol 20`.
     This goes beyond gap 2 above, where the writer still had the tariff but was unplugged.
2. **A controller can't always be away for 512 writes.** This is minor: the worst that I saw was two writes short.
   - *Input:* `traffic 16, unplug 2, traffic 512, plug 2, unplug 1, read 2`, with `-n 3 --seed 11`.
   - *Right answer:* it reads 528, with no doubt. NOTES.md says "A controller may be away for 512 writes", and
     README.md adds "without causing doubt, if the others stay". They do stay, and there's no fault or swap.
   - *What it did:* it printed DOUBT, and the read was uncertain. The first three steps end trust for 125 of
     the first 500 seeds with the default options, and for 71 with `-n 3 --loss 0 --delay 1`.
     `traffic 17, unplug 2, traffic 511` does so with `-n 3 --seed 80`.

### For the owner to decide
7. **A scramble of the writer that has healed can still spoil a later swap.** README.md says "after some
   scrambles", and it's about one in six. After `traffic 20, wait 50, scramble 0, write 30, wait 50, write 35,
   wait 50, write 40, wait 50`, the steps `replace 1, idle 200` give uncertain reads and end in doubt for 81 of
   the first 500 seeds. Without the swap, none does.

### What else I tried
All on the built program, and with nothing more found:
- 40,000 random scripts, with delays to 60 and loss to 85%, whose 7.7 million reads I judged from the timeline
  by a checker of my own. It also checked each repair's tariff, the reports of a lost tariff, the periods of
  doubt and the summary. It disagreed in 15 runs, each by its own mistake about `traffic` after a dropped write.
- 12,000 runs with up to ten waves of faults. With no loss, two writes always healed them. So did patrols
  when the writer wasn't scrambled, with at most three repairs.
- 4,000 runs that swap the largest minority at once, 20 times over, with reads open. All kept trust.
- `--patrol 1` with `--delay 1000` or `--loss 99`, waits of 31 million ticks in doubt, and 100,000 writes with a
  read stuck open after a swap. None took over 9 s.
- Scripts through a link, a loop of links and a pipe, closed input, full output, and repeated options.
