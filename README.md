# meters

A solar meter maker keeps one shared tariff on several small controllers. Each copy has a version, so that
a reader can tell which is the newest. A plain counter won't do for that, because the controllers' counters
are tiny. Once one fills up, or corruption sets it to its maximum, no later tariff can count as newer.

This program has the rules for controllers whose versions can't run out, and a simulator to try them in. It
runs 2 to 15 controllers on a network that loses and delays messages, corrupts their memory and their queued
messages, and shows when reads become trustworthy again.

## Running it
Build the program, which writes tmp/main, and then run a *storm*. That makes a few writes, injects several
faults at once, and goes on writing while the cluster recovers.

    stet build
    tmp/main storm
    tmp/main storm -n 7 --scramble 7 --garble 20 --loss 30 --seed 3

Each run prints a timeline, with the time in ticks, and then a summary. The same seed gives the same run.
`tmp/main --help` and `tmp/main storm --help` list the options.

To choose the steps yourself, play a script from a file, or from standard input with `-`:

    tmp/main play examples/hidden-rival.txt -n 3

In this script, two counters are set to their maximum, and the next write gets past them:

    $ printf 'write 25\nmax-counter 0\nmax-counter 1\nread 1\nwrite 30\nread 2\n' | tmp/main play - -n 3
        16  wrote 25 as L1.1
        16  FAULT: controller 0's counter is set to its maximum
        16  FAULT: controller 1's counter is set to its maximum
        32  controller 1 read 25 (began at 16)
        39  L1.15 is full, so the writer makes label L2
        48  wrote 30 as L2.0
        48  RECOVERED: reads that begin from now on are trustworthy
        63  controller 2 read 30 (began at 48)
        73  the run ends, and reads are trustworthy

    Writes: 2, with 1 new label
    Reads while trustworthy: 1 right, 0 uncertain, 0 wrong
    Reads while in doubt: 1 right, 0 uncertain, 0 wrong
    In doubt from tick 16, and after 1 write, trustworthy again at tick 48

| In a script | It does this |
|-|-|
| `write TARIFF`, `read C` | Writes a tariff from 0 to 4294967295, or has controller C read, and waits for the end |
| `start write TARIFF`, `start read C` | Does the same without waiting, so that operations overlap |
| `traffic N` | Makes N writes, while the others read at random |
| `wait TICKS` | Lets time pass |
| `idle TICKS` | Lets time pass with no writes, while the others read at random |
| `unplug C`, `plug C` | Takes a controller off the network, or puts it back |
| `replace C` | Swaps reader C for a new one from the factory, and drops any read that it had open |
| `max-counter C` | Sets the counter that C holds to its maximum, and if C is the writer, its latest one too |
| `scramble C` | Replaces all of a controller's memory |
| `garble N` | Replaces up to N queued messages |
| `# …` | Does nothing, since it's a comment |

The exit code is 2 for a bad option or script, and 1 if a trustworthy read failed, which would be a bug.

## How it works
Controller 0 writes, and the others read. Each holds one *entry*, which is a tariff and its version. They
all start with the factory's entry, which is tariff 0 as version L1.0. A write or a read needs answers from
a majority of the controllers, which is called a *quorum*. A reader takes the newest entry in its quorum.
If no single entry is the newest, it says that it's *uncertain*, and doesn't pick one.

A version, such as `L2.7`, is a *label* and a 4-bit counter. Under one label, the higher counter *beats* the
lower. A label has a 16-bit id, and lists 32 ids of labels that it beats.

A *rival* is an entry that the writer's last one neither equals nor beats, such as garbage from a fault. The
writer keeps a *record* of the last 32 labels that it has retired or heard of in replies, rivals' among
them. When its counter is full, or its label doesn't beat all of those, it makes a new label that does, and
starts its counter again.

## Reading the results
A read is *wrong* if its tariff was never written, or is older than a write or a read that had finished
when it began.

A *leftover* is an entry that later versions aren't sure to beat. After a fault, the simulator takes every
entry from before it for one, since any of them may be damaged. Reads are *trustworthy* again once a write
has finished since the fault, and no controller or message has a leftover. Until then they're *in doubt*,
and may be uncertain or wrong. Only the simulator can tell whether they're trustworthy, since it sees inside
every controller and message at once. A real controller gets no such warning.

If the script or the storm asked for writes that didn't finish, the summary's second line counts them, as
in `Writes not done: 1`. They were refused while an earlier one was waiting for a majority, forgotten in a
scramble, or still open at the end. `traffic N` asks for N, even if it stops early. Repairs don't count.

## Healing with no new write
Without patrols, only a write heals a cluster. With `--patrol TICKS`, an idle writer asks everyone to
store its last entry, once every TICKS ticks. That's a *patrol*. If any reply shows a rival, the writer
*repairs*: it writes the same tariff again, under a version that beats the rival. No step waits for a
repair, and a write replaces one. For trust, a repair counts as a write, and so does a patrol that was
sent since the fault.

`storm --idle TICKS` puts a quiet spell after the faults. Here nothing is written after them:

    $ tmp/main storm -n 3 --before 1 --scramble 1 --max-counters 1 --patrol 20 --idle 60 --after 0 --seed 4
        22  controller 1 read 0 (began at 8)
        23  controller 2 read 0 (began at 8)
        25  wrote 1 as L1.1
        25  FAULT: controller 2's memory is scrambled
        25  FAULT: controller 1's counter is set to its maximum
        25  FAULT: 2 queued messages are garbled
        34  controller 2 finished an operation that nobody asked for
        48  controller 0 reports rival L3.15, so the writer starts a repair
        51  controller 1 read 35377, which is WRONG (began at 25)
        56  L1.1 has a rival, so the writer makes label L3
        60  repaired 1 as L3.0
        60  RECOVERED: reads that begin from now on are trustworthy
        79  controller 2 read 1 (began at 64)
        95  the run ends, and reads are trustworthy

    Writes: 1, with 1 new label
    Repairs: 1
    Reads while trustworthy: 3 right, 0 uncertain, 0 wrong
    Reads while in doubt: 0 right, 0 uncertain, 1 wrong
    In doubt from tick 25, and after 0 writes and 1 repair, trustworthy again at tick 60

There are three things that patrols can't heal.
- **A scrambled writer needs a new write.** It keeps a checksum with its last entry, and so notices that it
  has lost its tariff. It then starts no patrol or repair, and reads stay in doubt until it's asked to write.
- **An unplugged controller is out of reach.** A leftover there keeps reads in doubt until it's back, and a
  repair needs a majority. A controller that's away gets no patrols, so they don't let it stay away longer.
- **Some reads come too soon.** Until recovery, they may be wrong and spread garbage, as at tick 51.

## How long a controller can be away
The writer's record has 32 labels, and a label lasts for 16 writes. So a controller can be away for
**512 writes, counted from the oldest version that it still has,** whether it holds that or an open read is
working with it. After that, the writer may forget its label. A DOUBT line then says so, and a read that
includes it is uncertain until a write or a repair beats it. The factory's version doesn't count, so a
controller that has only that can be away for any number of writes.

Three things can leave it fewer than 512 writes from when it's unplugged.
- **It was already behind.** A write only waits for a majority, so with loss or delay, or a read open, its
  oldest version may be from some writes earlier. Those count too.
- **Another controller reports an older label meanwhile,** because it has been away too, or has fallen far
  behind. The writer then keeps that label for longer, and each one can cost 16 writes.
- **Faults and repairs use up the record.** Each label that's made before a counter has run its course, and
  each label of garbage that the writer hears of, can cost 16 writes. A repair counts as a write, and after
  a scramble of the writer, nothing of the record is left.

After about a million writes, the labels' ids wrap around. For up to 512 writes, the label of a controller
that has been away all that time passes for the newest, so a read can be wrong, and spread the old tariff.
Corruption can bring that on sooner.

## Swapping a controller
`replace C` swaps a reader for a new one, and takes no ticks. The new reader holds the factory's entry, is
unplugged if the old one was, and catches up from writes, reads and patrols. The factory's version is older
than every other, however old the cluster is, so a new controller never brings in a rival.

A swap isn't a fault, and reads stay trustworthy, unless it leaves **too few copies,** so that a majority
could miss the latest tariff. Then a DOUBT line says so. The writer keeps a copy of each write, so reads
spread it again, and trust comes back. To avoid the doubt, let the others catch up before each swap. Here
the first swap is safe, and so is the second, but not the third:

    $ printf 'write 25\nreplace 1\nread 1\nreplace 2\nreplace 1\nread 2\n' |
        tmp/main play - -n 3 --loss 0 --delay 1
         4  wrote 25 as L1.1
         4  controller 1 is replaced
         8  controller 1 read 25 (began at 4)
         8  controller 2 is replaced
         8  controller 1 is replaced
         8  DOUBT: after a swap, a read could miss the latest tariff
        11  RECOVERED: reads that begin from now on are trustworthy
        12  controller 2 read 25 (began at 8)
        14  the run ends, and reads are trustworthy

    Writes: 1, with 0 new labels
    Reads while trustworthy: 1 right, 0 uncertain, 0 wrong
    Reads while in doubt: 1 right, 0 uncertain, 0 wrong
    In doubt from tick 8, and after 0 writes, trustworthy again at tick 11

A controller numbers its requests with *tags*, so that it can ignore late replies. A new controller uses the
old one's tags again, so each reply is also addressed to the serial number that asked for it. Real
controllers would need that too.

## What's proved, and what's only tested
The proofs cover single steps, whatever a controller's memory and its messages hold. The writer can always
make a version that beats all that its quorum reported and all of its record, in a fixed size. A reader
that finds no single newest version is uncertain, and a write is done only once a majority reports holding it.

Whole runs are only tested, mostly on random scripts. That includes the two things that a user most relies on:
trustworthy reads are right, and trust comes back in the end. The simulator also judges every read as it
runs, and exits with 1 if a trustworthy one isn't right.

The rest of this section has the details.

### Proved of a controller
These hold for one message at a time.
- A new label can always be made, and beats every label in the writer's record. The record takes in
  each rival that a reply shows, and only loses its oldest labels. While replies show nothing new, it
  loses none, except one when the writer retires its own label.
- The writer stores the tariff that it was asked for. Its version beats the writer's last one, its
  record and all that its quorum reported, even with full counters.
- The factory's version beats no other, and every other beats it. The writer never makes it. Hearing of it
  doesn't change the record, and isn't enough to cost a label. It starts no repair, unless the writer's last
  entry has that version too, with another tariff.
- Labels and the record are arrays of a fixed size. Taking in a message never makes a counter overflow,
  or a controller crash. That starting a repair afterward can't crash is only tested.
- A reader goes on with its quorum's single newest version, and reports uncertainty if there's none.
  It asks everyone to store that entry, and returns the tariff exactly when a majority has answered,
  each holding that entry or a newer one.
- A write is done exactly when a majority has answered its store, each holding that very entry.
- Each round begins with no replies and the next tag, and counts only replies with that tag, one for
  each controller. Any two majorities share a controller.
- A controller takes each newer version that it's asked to store, and so does the writer as it finishes
  a write or a repair. It gives up its own for nothing else. It reports what it holds, and passes on
  just what its reader or writer decided.
- The writer starts a patrol or a repair only while it's idle and hasn't lost its tariff. A patrol has the
  entry of its last finished write or repair. A repair starts exactly if it's shown a rival of that entry,
  and has the same tariff. No reply changes that tariff, or brings back one that was lost.

These take "beats" as the code defines it. It's proved that no two versions beat each other and that the
factory's is the oldest, and the rest of that definition is tested. The proofs say what controllers
*reported*, and a garbled reply can lie. They don't cover the network, so only a comment argues that no reply
outlives the 65,536 tags.

### Proved of the simulator
- Every fault ends trust, except a `garble` that hits nothing. Garbage that's made for a message
  differs from it.
- Trust comes back at the first tick when there's no leftover anywhere, the writer is idle, a majority
  holds the entry of the last write, repair or patrol, and a round trip has passed since the fault. For
  as long as it lasts, there's no leftover.
- If the writer has a tariff for patrols and repairs, it's the last one that it was asked for, or 0 before
  any, unless `scramble 0` has fooled its checksum. That nothing but `scramble 0` makes it lose its
  tariff is only tested.
- A patrol sends nothing but the writer's last entry, and uses up no version. An idle writer stays idle
  and makes no version, unless a reply shows it a rival.
- A swap leaves a factory reader with no operation open. It changes no other controller, no queued
  message and no plug, and never grants trust. A controller ignores replies to any other serial number.
- If the check for too few copies passes and there's no leftover, no majority can give a read an
  out-of-date tariff from the entries that were checked.
- A read's tariff is called right exactly if the simulator's history has it, and didn't count it as out of
  date when the read began. Later reads may then not be older (NOTES.md has the case of a repeated tariff).
- If the report is told of a trustworthy read that isn't right, it gives exit code 1.

These rely on the simulator's bookkeeping, which is only tested.
- It works out which versions count as leftovers, after a fault or a swap.
- It decides when the check for too few copies runs, and which entries that's given.
- It gives a new controller a new serial number, and puts the right one on each message.
- It puts every write in the history, and counts older tariffs as out of date once a write has finished.
- It decides which reads count as trustworthy, and has every read judged and passed to the report that sets
  the exit code.

The simulator isn't proved free of crashes. It checks as it runs that a reply's sender is in the cluster, and
that a busy controller is given no new operation.

### Only tested
- Trustworthy reads are right. An auditor checks each verdict of random runs against a record of its own, on
  networks with fast and slow links, and with swaps.
- Further writes restore trust once every controller is in reach. With no loss and a quiet network, two are
  enough. With loss there's no fixed number.
- Patrols restore trust with no write once every controller is in reach, unless the writer has lost its
  tariff. Patrols and repairs begin when they should, and no step waits for them.
- A scrambled writer notices. A scramble draws all 64 bits of the checksum at random and only one value fits,
  so the chance of being fooled is one in 2^64.
- A swap keeps trust while enough copies are left, whatever labels are in use. With no fault, reads alone
  bring back the last write and trust after any swaps.
- One controller can be away for 512 writes from the oldest version that it has, with loss and delay too, if
  the others stay.
- Recoveries don't slow down with the number of writes that came before.
- Each fault damages what it says and nothing else, and a scramble reaches all of memory.
- The summary's writes, done and not done, add up to those that were asked for.
- The network's loss and unplugging, the scripts, the options and the output work as this page says.

## The code
The controllers' rules are in src/, in `labels`, `versions`, `register`, `rounds`, `memo`, `writer`, `reader`
and `controller`. The simulator is `network`, `noise`, `history`, `trust`, `scenario` and `simulation`, which
has a part for each of its jobs in src/simulation/. The command is `script`, `storm`, `report` and `main`, and
hears of the simulator's `events`. NOTES.md has the rules that must always hold, and the finer ones that this
page leaves out.

Each module's tests are beside it. The tests of whole runs are in src/runs/, with a file for each subject, and
the scripts in test/ give the built program its largest inputs. These commands check everything:

    stet prove --thorough
    stet test --thorough --scripts
