# meters

Simulates meter controllers that share a tariff in a quorum register whose versions can't run out.
It corrupts their memory and queued messages, and shows when reads become trustworthy again.

A version, such as `L2.7`, is a label and a 4-bit counter. A label has an id, and lists 32 ids that it
beats. Controller 0 writes. It records the rival labels that it hears of, and when its counter is full
or a rival isn't beaten, it makes a label that beats them all. The other controllers read.

## Running it

    stet build                 # writes tmp/main
    tmp/main storm             # traffic, then faults, then recovery
    tmp/main storm -n 7 --scramble 7 --garble 20 --loss 30 --seed 3
    tmp/main play examples/hidden-rival.txt -n 3

`--help` lists the options. `play -` takes its script from standard input:

    $ printf 'write 25\nmax-counter 0\nmax-counter 1\nread 1\nwrite 30\nread 2\n' | tmp/main play - -n 3
        16  wrote 25 as L1.1
        16  FAULT: controller 0's counter is set to its maximum
        16  FAULT: controller 1's counter is set to its maximum
        32  controller 1 read 25 (began at 16)
        39  L1.15 is full, so the writer makes label L2
        48  wrote 30 as L2.0
        48  RECOVERED: reads that begin from now on are trustworthy
        63  controller 2 read 30 (began at 48)
        73  the run ends, and reads are trustworthy

    Writes: 2, with 1 new label
    Reads while trustworthy: 1 right, 0 uncertain, 0 wrong
    Reads while in doubt: 1 right, 0 uncertain, 0 wrong
    In doubt from tick 16, and after 1 write, trustworthy again at tick 48

| In a script | It does this |
|-|-|
| `write TARIFF`, `read C` | Writes, or has controller C read, and waits for the end |
| `start write TARIFF`, `start read C` | The same without waiting, so that operations overlap |
| `traffic N` | Makes N writes, while the others read at random |
| `wait TICKS` | Lets time pass |
| `idle TICKS` | Lets time pass with no writes, while the others read at random |
| `unplug C`, `plug C` | Takes a controller off the network, or puts it back |
| `max-counter C` | Sets the counter that C holds to its maximum, and if C is the writer, its latest one too |
| `scramble C` | Replaces all of a controller's memory |
| `garble N` | Replaces up to N queued messages |
| `# …` | Nothing: it's a comment |

A read is *wrong* if its tariff was never written, or is older than a write or a read that had
finished when it began. Reads are *trustworthy* again once a write has finished since the fault, and no
controller or message has a leftover from before it. Until then they may be uncertain, or wrong.

The exit code is 2 for a bad option or script, and 1 if a trustworthy read failed, which would be a bug.

## What's proved
**Of a controller,** one message at a time, whatever its memory and the message contain:
- A new label can always be made, and beats every label in the writer's record. The record takes in
  each rival that a reply shows, and only loses its oldest labels. While replies show nothing new, it
  loses none, except one when the writer retires its own label.
- The writer stores the tariff that it was asked for. Its version beats the writer's last one, its
  record and all that its quorum reported, even with full counters.
- Labels and the record are arrays of a fixed size. No message makes a counter overflow, or a
  controller crash.
- A reader goes on with its quorum's single newest version, and reports uncertainty if there's none.
  It returns that tariff exactly when a majority has answered its write-back, each with that version
  or a newer one.
- A write is done exactly when a majority has answered its store, each holding that very entry.
- Each round begins with no replies and the next tag, and counts only replies with that tag, one for
  each controller. Any two majorities share a controller.
- A controller takes each newer version that it's asked to store, and gives up its own for nothing
  else. It reports what it holds, and passes on just what its reader or writer decided.

These take "beats" as the code defines it. That no two versions beat each other is proved, and the rest
of that definition is tested. They say what controllers *reported*, and a garbled reply can lie. They
don't cover the network, so that no reply outlives the 65,536 tags is only argued, in a comment.

**Of the simulator:**
- Every fault ends trust, except a `garble` that hits nothing. Garbage that's made for a message
  differs from it.
- Trust comes back at the first tick when nothing held, queued or in an open operation is a leftover,
  the writer is idle, a majority holds the last write, and a round trip has passed since the fault.
  For as long as it lasts, there's no leftover.
- A read's tariff is called right exactly if it's among the writes that the history allowed when the
  read began. It then rules out older writes for later reads (NOTES.md has the case of a repeated tariff).
- The report remembers any trustworthy read that isn't right, and the exit code is then 1.

These stop at the bookkeeping that feeds them, which is only tested: which versions count as made for a
real write since the fault, and so aren't leftovers; that the history hears of each write and read;
which reads count as trustworthy; that each verdict reaches the report; and that the exit code is taken
from that same report.

## What's checked as it runs
- That trustworthy reads are right. The simulator judges every read, and exits with 1 if one isn't.
- That a reply's sender is in the cluster, and that a busy controller is given no new operation. The
  simulator isn't proved free of crashes, as a controller's handling of a message is.

## What's only tested
- That trustworthy reads are right in every run. One test audits each verdict of random runs against a
  record of its own, on networks with fast and slow links.
- That further writes restore trust once every controller is in reach. With no loss and a quiet
  network, two are enough. With loss there's no fixed number.
- That one controller can be away for 512 writes without causing doubt, if the others stay.
- That recoveries don't slow down with the number of writes that came before.
- That each fault damages what it says and nothing else, and that a scramble reaches all of memory.
- The network's loss and unplugging, scripts, options and what's printed.

A bounded record has a limit: a controller that's away for too long comes back as a rival, with no
corruption at all. NOTES.md has the numbers.

## The code
The controllers' rules are in src/: `labels`, `versions`, `register`, `rounds`, `writer`, `reader` and
`controller`. The simulator is `network`, `noise`, `history`, `trust`, `simulation` and `scenario`, and
the command is `script`, `storm`, `report` and `main`, which hear of `events`.
