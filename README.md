# meters

Simulates meter controllers that share a tariff in a quorum register whose versions can't run out.
It corrupts their memory and queued messages, and shows when reads become trustworthy again.

A version, such as `L2.7`, is a label and a 4-bit counter. A label has an id, and lists 32 ids that it
beats. Controller 0 writes. It records the rival labels that it hears of, and when its counter is full
or a rival isn't beaten, it makes a label that beats them all. The other controllers read.

## Running it

    stet build                 # writes tmp/main
    tmp/main storm             # traffic, then faults, then recovery
    tmp/main storm -n 7 --scramble 7 --garble 20 --loss 30 --seed 3
    tmp/main play examples/hidden-rival.txt -n 3

`--help` lists the options. `play -` takes its script from standard input:

    $ printf 'write 25\nmax-counter 0\nmax-counter 1\nread 1\nwrite 30\nread 2\n' | tmp/main play - -n 3
        16  wrote 25 as L1.1
        16  FAULT: controller 0's counter is set to its maximum
        16  FAULT: controller 1's counter is set to its maximum
        32  controller 1 read 25 (began at 16)
        39  L1.15 is full, so the writer makes label L2
        48  wrote 30 as L2.0
        48  RECOVERED: reads that begin from now on are trustworthy
        63  controller 2 read 30 (began at 48)
        73  the run ends, and reads are trustworthy

    Writes: 2, with 1 new label
    Reads while trustworthy: 1 right, 0 uncertain, 0 wrong
    Reads while in doubt: 1 right, 0 uncertain, 0 wrong
    In doubt from tick 16, and after 1 write, trustworthy again at tick 48

| In a script | It does this |
|-|-|
| `write TARIFF`, `read C` | Writes, or has controller C read, and waits for the end |
| `start write TARIFF`, `start read C` | The same without waiting, so that operations overlap |
| `traffic N` | Makes N writes, while the others read at random |
| `wait TICKS` | Lets time pass |
| `idle TICKS` | Lets time pass with no writes, while the others read at random |
| `unplug C`, `plug C` | Takes a controller off the network, or puts it back |
| `replace C` | Swaps reader C for a new one from the factory, and drops any read that it had open |
| `max-counter C` | Sets the counter that C holds to its maximum, and if C is the writer, its latest one too |
| `scramble C` | Replaces all of a controller's memory |
| `garble N` | Replaces up to N queued messages |
| `# …` | Nothing: it's a comment |

A read is *wrong* if its tariff was never written, or is older than a write or a read that had
finished when it began. Reads are *trustworthy* again once a write has finished since the fault, and no
controller or message has a leftover from before it. Until then they may be uncertain, or wrong.

If the script or the storm asked for writes that didn't finish, the summary's second line counts them, as
in `Writes not done: 1`. They were refused while an earlier one was waiting for a majority, forgotten in a
scramble, or still open at the end. `traffic N` asks for N, even if it stops early. Repairs don't count.

The exit code is 2 for a bad option or script, and 1 if a trustworthy read failed, which would be a bug.

## Healing with no new write
Without patrols, only a write heals a cluster. With `--patrol TICKS`, an idle writer asks everyone to
store its last entry, once every TICKS ticks. If any reply shows an entry that its last neither equals
nor beats, it *repairs*: it writes the same tariff again, under a version that beats the rival. No step
waits for a repair, and a write replaces one. For trust, a repair counts as a write, and so does a
patrol that was sent since the fault.

`storm --idle TICKS` puts a quiet spell after the faults. Here nothing is written after them:

    $ tmp/main storm -n 3 --before 1 --scramble 1 --max-counters 1 --patrol 20 --idle 60 --after 0 --seed 4
        22  controller 1 read 0 (began at 8)
        23  controller 2 read 0 (began at 8)
        25  wrote 1 as L1.1
        25  FAULT: controller 2's memory is scrambled
        25  FAULT: controller 1's counter is set to its maximum
        25  FAULT: 2 queued messages are garbled
        34  controller 2 finished an operation that nobody asked for
        48  controller 0 reports rival L3.15, so the writer starts a repair
        51  controller 1 read 35377, which is WRONG (began at 25)
        56  L1.1 has a rival, so the writer makes label L3
        60  repaired 1 as L3.0
        60  RECOVERED: reads that begin from now on are trustworthy
        79  controller 2 read 1 (began at 64)
        95  the run ends, and reads are trustworthy

    Writes: 1, with 1 new label
    Repairs: 1
    Reads while trustworthy: 3 right, 0 uncertain, 0 wrong
    Reads while in doubt: 0 right, 0 uncertain, 1 wrong
    In doubt from tick 25, and after 0 writes and 1 repair, trustworthy again at tick 60

Patrols can't heal:
- **A scrambled writer.** It keeps a checksum with its last entry, and so notices that it has lost its
  tariff. It then starts no patrol or repair, and reads stay in doubt until it's asked for a write.
- **What's out of reach.** A leftover on an unplugged controller keeps reads in doubt until it's back,
  and a repair needs a majority. A controller that's away gets no patrols, so it may be away no longer
  than before.
- **The reads that come first.** Until recovery, they may be wrong and spread garbage, as at tick 51.

## How long a controller can be away
The writer's record has 32 labels, and a label lasts for 16 writes. So a controller can be away for
**512 writes, counted from the oldest version that it still has,** whether it holds that or an open read is
working with it. After that, the writer may forget its label. A DOUBT line then says so, and a read that
includes it is uncertain until a write or a repair beats it. The factory's version doesn't count, so a
controller that has only that can be away for any number of writes.

It can have fewer than 512 writes from when it's unplugged:
- **It was already behind.** A write only waits for a majority, so with loss or delay, or a read open, its
  oldest version may be from some writes earlier. Those count too.
- **Another controller reports an older label meanwhile,** because it has been away too, or has fallen far
  behind. The writer then keeps that label for longer, and each one can cost 16 writes.
- **Faults and repairs use up the record.** Each label that's made before a counter has run its course, and
  each label of garbage that the writer hears of, can cost 16 writes. A repair counts as a write, and after
  a scramble of the writer, nothing of the record is left.

## Swapping a controller
`replace C` takes no ticks. The new reader holds tariff 0 as L1.0, is unplugged if the old one was, and
catches up from writes, reads and patrols. The factory's version is older than every other, however old
the cluster is, so a new controller is never a rival.

A swap isn't a fault, and reads stay trustworthy, unless it leaves **too few copies,** so that a majority
could miss the latest tariff. Then a DOUBT line says so. The writer keeps a copy of each write, so reads
spread it again, and trust comes back. To avoid the doubt, let the others catch up before each swap. Here
the first swap is safe, and so is the second, but not the third:

    $ printf 'write 25\nreplace 1\nread 1\nreplace 2\nreplace 1\nread 2\n' |
        tmp/main play - -n 3 --loss 0 --delay 1
         4  wrote 25 as L1.1
         4  controller 1 is replaced
         8  controller 1 read 25 (began at 4)
         8  controller 2 is replaced
         8  controller 1 is replaced
         8  DOUBT: after a swap, a read could miss the latest tariff
        11  RECOVERED: reads that begin from now on are trustworthy
        12  controller 2 read 25 (began at 8)
        …

A new controller uses the old one's tags again, so each reply is addressed to the serial number that
asked for it. Real controllers would need that too.

## What's proved
The proofs cover single steps. That trustworthy reads are right in a whole run, and that trust comes back
in the end, are only tested.

**Of a controller,** one message at a time, whatever its memory and the message contain. A *quorum* is
the majority that answered one round of requests.
- A new label can always be made, and beats every label in the writer's record. The record takes in
  each rival that a reply shows, and only loses its oldest labels. While replies show nothing new, it
  loses none, except one when the writer retires its own label.
- The writer stores the tariff that it was asked for. Its version beats the writer's last one, its
  record and all that its quorum reported, even with full counters.
- The factory's version beats no other, and every other beats it. The writer never makes it. Hearing of it
  doesn't change the record, and isn't enough to cost a label. It starts no repair, unless the writer's last
  entry has that version too, with another tariff.
- Labels and the record are arrays of a fixed size. Taking in a message never makes a counter overflow,
  or a controller crash. That starting a repair afterward can't crash is only tested.
- A reader goes on with its quorum's single newest version, and reports uncertainty if there's none.
  It asks everyone to store that entry, and returns the tariff exactly when a majority has answered,
  each holding that entry or a newer one.
- A write is done exactly when a majority has answered its store, each holding that very entry.
- Each round begins with no replies and the next tag, and counts only replies with that tag, one for
  each controller. Any two majorities share a controller.
- A controller takes each newer version that it's asked to store, and so does the writer as it finishes
  a write or a repair. It gives up its own for nothing else. It reports what it holds, and passes on
  just what its reader or writer decided.
- The writer starts a patrol or a repair only while it's idle and hasn't lost its tariff. A patrol has the
  entry of its last finished write or repair. A repair starts exactly if it's shown a rival of that entry,
  and has the same tariff. No reply changes that tariff, or brings back one that was lost.

These take "beats" as the code defines it. That no two versions beat each other is proved, as is the
factory's place, and the rest of that definition is tested. They say what controllers *reported*, and a garbled reply can lie. They
don't cover the network, so that no reply outlives the 65,536 tags is only argued, in a comment.

**Of the simulator:**
- Every fault ends trust, except a `garble` that hits nothing. Garbage that's made for a message
  differs from it.
- Trust comes back at the first tick when there's no leftover anywhere, the writer is idle, a majority
  holds the entry of the last write, repair or patrol, and a round trip has passed since the fault. For
  as long as it lasts, there's no leftover.
- If the writer has a tariff for patrols and repairs, it's the last one that it was asked for, or 0 before
  any, unless `scramble 0` has fooled its checksum. That nothing but `scramble 0` makes it lose its
  tariff is only tested.
- A patrol sends nothing but the writer's last entry, and uses up no version. An idle writer stays idle
  and makes no version, unless a reply shows it a rival.
- A swap leaves a factory reader with no operation open. It changes no other controller, no queued
  message and no plug, and never grants trust. A controller ignores replies to any other serial number.
- If the check for too few copies passes and there's no leftover, no majority can give a read an
  out-of-date tariff from the entries that were checked.
- A read's tariff is called right exactly if the simulator's history has it, and didn't count it as out of
  date when the read began. Later reads may then not be older (NOTES.md has the case of a repeated tariff).
- If the report is told of a trustworthy read that isn't right, it gives exit code 1.

These rely on the simulator's bookkeeping, which is only tested:
- Which versions count as leftovers, after a fault or a swap.
- When the check for too few copies runs, and which entries it's given.
- That a new controller gets a new serial number, and that messages carry the right one.
- That the history has every write, and counts older tariffs as out of date once a write has finished.
- Which reads count as trustworthy, and that every read is judged and reaches the report that sets the
  exit code.

## What's checked as it runs
- That trustworthy reads are right. The simulator judges every read, and exits with 1 if one isn't.
- That a reply's sender is in the cluster, and that a busy controller is given no new operation. The
  simulator isn't proved free of crashes.

## What's only tested
- That trustworthy reads are right in every run. One test audits each verdict of random runs against a
  record of its own, on networks with fast and slow links, and with swaps.
- That a swap keeps trust while enough copies are left, whatever labels are in use, and that runs without
  one are unaffected.
- That with no fault, reads alone bring back the last write and trust after any swaps.
- That further writes restore trust once every controller is in reach. With no loss and a quiet
  network, two are enough. With loss there's no fixed number.
- That patrols restore trust with no write once every controller is in reach, unless the writer has lost
  its tariff.
- That the summary's writes, done and not done, add up to those that were asked for.
- When patrols and repairs begin, and that no step waits for them.
- That a scrambled writer notices. A scramble draws all 64 bits of the checksum at random and only one
  value fits, so the chance of being fooled is one in 2^64.
- That one controller can be away for 512 writes from the oldest version that it has, with loss and delay
  too, if the others stay.
- That recoveries don't slow down with the number of writes that came before.
- That each fault damages what it says and nothing else, and that a scramble reaches all of memory.
- The network's loss and unplugging, scripts, options and what's printed.

## The code
The controllers' rules are in src/: `labels`, `versions`, `register`, `rounds`, `memo`, `writer`,
`reader` and `controller`. The simulator is `network`, `noise`, `history`, `trust`, `simulation` and
`scenario`, and the command is `script`, `storm`, `report` and `main`, which hear of `events`.
