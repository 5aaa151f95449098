# Notes

## Rules that must always hold
1. A new label beats every label in the writer's record of rivals.
2. The writer never runs out of versions. Whatever its memory holds, its next version beats its last
   one and all that a quorum reported, even if their counters are full.
3. Labels, counters and the record never exceed their fixed sizes.
4. A reader that finds no single newest version says that it's uncertain, and never picks one.
5. A write is done only when a majority of the controllers has reported holding it.
6. While the simulator calls reads trustworthy, each one returns a tariff, and never one that's
   older than a write or a read that had finished when it began.
7. After corruption, further writes make reads trustworthy again, once every controller is in reach.
8. The writer starts patrols and repairs only with the tariff that it was last asked to write (0 before
   any), whatever the other controllers and the messages hold. If it's scrambled itself, it notices,
   with at most a one in a billion chance of being fooled, and starts none until it's asked for a write.
9. With patrols on and every controller in reach, reads become trustworthy again after any faults with
   no new write, unless the writer has lost its tariff.
10. While no reply shows a rival, patrols use up no version, however long they run.
11. From the moment that a write or a repair is done, the writer holds its entry, just as if it had been
    asked to store it then.
12. A swap keeps nothing of the old controller's memory, and changes no other controller's. It ends trust
    if it leaves too few copies, and in no other way. With no fault and nobody away for too long, swaps
    never lose a finished write: once everyone is in reach, reads alone bring back the tariff and trust.
13. The factory's version never beats another, and every other beats it, even garbage. The writer never
    makes it, and it causes no new label and takes no room in the record. It causes a repair in just one
    case: before any write, garbage has that version and another tariff, which no patrol could replace.
14. Writes done and not done add up to those that the script asked for.

## Other rules
### Versions and numbers
- Only the version that controllers start with is the factory's. A later one that's printed as L1.0 is an
  ordinary one, and so is the factory's label with any other counter. If a scrambled writer's new label is
  the factory's own, its counter starts at 1.
- Every number in the timeline and the summary is printed as plain digits.

### Reads and writes
- A request is sent again after each longest round trip, until a majority answers.
- An operation that can't reach a majority stays open, and the script goes on. Until it ends, that
  controller takes no other, and if it's the writer, `traffic` stops.
- `traffic` makes each tariff one more than the last one written.
- A read is also uncertain if two tariffs have the newest version, or if its write-back meets a version
  that's neither the chosen one nor newer.
- Reads are judged by tariffs alone, so one whose tariff was written more than once is taken for the
  earliest write that fits. If it began in doubt and ends in trust, it only holds later reads to the
  first write of that tariff that wasn't out of date at the last fault, or DOUBT after a swap.

### Faults
- Even with no fault, trust ends as soon as a new version doesn't beat one that's still held.
- Entries have no checksum, so until recovery, one controller's garbage may spread to all of them.
- A scrambled controller forgets the operation that it was asked for, and may carry out one that
  nobody asked for. If that's a write, the writer stores its entry at the end, as for any other, but it
  doesn't get a tariff from it, and it isn't taken for a repair.
- Faults leave alone a controller's role and serial number, the cluster's size and a message's address.
  `max-counter` also leaves the versions that an open operation is working with, and the last entry that
  the writer keeps for patrols.

### Patrols
- A patrol goes out at each multiple of the period but tick 0, after that tick's messages have arrived, so
  a write that ends on that tick is in it. It's sent only once, and counts for trust even if all of its
  messages are lost.
- No patrol or repair begins after the script's last step.
- The writer's lost tariff is reported once for each scramble, at the first patrol that it misses while
  idle.

### Swaps
- Too few copies end trust as soon as a read could go wrong, whether or not one does. That's at the swap,
  or when an operation that counted the old controller's answer ends. Unplugged controllers count, since
  they may come back, and queued stores don't, since they may be lost.
- A new controller answers the requests that were queued for the old one, and those that the old one had
  sent still arrive.
- After a fault, every copy of the factory's entry is a leftover until something has been written, repaired
  or sent in a patrol, and while a copy from before the fault remains. Until the last of those is gone, a
  copy passes for one unless it's on a controller that was swapped in since. After that the entry is just
  out of date. A patrol that sends the factory's entry itself clears every copy at once.
