# Notes

## Open questions
**May the factory's version cause a repair when it comes with another tariff?** The ticket says that it
never causes one. But before any write, a fault can leave garbage under that very version. The writer's
patrols carry the same version, so they can't replace it, and reads would stay uncertain. That would
break rule 9, so in this one case the rule wins over rule 15, and the writer repairs.

## Rules that must always hold
1. A new label beats every label in the writer's record of rivals.
2. The writer never runs out of versions. Whatever its memory holds, its next version beats its last
   one and all that a quorum reported, even if their counters are full.
3. Labels, counters and the record never exceed their fixed sizes.
4. A reader that finds no single newest version says that it's uncertain, and never picks one.
5. A write is done only when a majority of the controllers has reported holding it.
6. While the simulator calls reads trustworthy, each one returns a tariff, and never one that's
   older than a write or a read that had finished when it began.
7. After corruption, further writes make reads trustworthy again, once every controller is in reach.
8. The writer starts patrols and repairs only with the tariff that it was last asked to write (0 before
   any), whatever the other controllers and the messages hold. If it's scrambled itself, it notices,
   with at most a one in a billion chance of being fooled, and starts none until it's asked for a write.
9. With patrols on and every controller in reach, reads become trustworthy again after any faults with
   no new write, unless the writer has lost its tariff.
10. While no reply shows a rival, patrols use up no version, however long they run.
11. A new controller keeps nothing of the old one's memory, and the swap changes no other controller's.
12. Swaps have no effect on a run without `replace`. The rules here hold with or without one.
13. From the moment that a write or a repair is done, the writer holds its entry, just as if it had been
    asked to store it then.
14. With no fault and nobody away for too long, swaps never lose a finished write: once everyone is in
    reach, reads alone bring back the tariff and trust.
15. The factory's version never beats another, and every other beats it, even garbage. It's never a rival:
    it causes no repair (except as above) or new label, and takes no room in the record. The writer never
    makes it.
16. A swap ends trust if it leaves too few copies, and in no other way.
17. Writes done and not done add up to those that the script asked for.

## Other rules
- Between a fault and recovery, reads may be wrong, and one controller's garbage may spread to all of
  them. Entries have no checksum.
- A counter has 4 bits, a label has 33 numbers of 16 bits, and the writer's record has 32 labels.
- A controller may be away for 512 writes, counted from the oldest version that it still has, other than
  the factory's. README.md says what can shorten that. After about a million writes the ids wrap around, and
  for up to 512 writes its old label passes for the newest, so a read can be wrong, and spread the old
  tariff. Corruption can bring that on sooner. The simulator withdraws its trust as soon as a new
  version doesn't beat one that's still held.
- There are 2 to 15 controllers, so that the record has room for two labels from each.
- Controllers start with tariff 0 as the factory's version, L1.0. A later version that's printed as L1.0
  is an ordinary one, and so is the factory's label with any other counter. If a scrambled writer's new
  label is the factory's own, its counter starts at 1.
- A tariff is a whole number of 32 bits.
- Every number in the timeline and the summary is printed as plain digits.
- A request is sent again after each longest round trip, until a majority answers. A patrol is sent
  only once.
- An operation that can't reach a majority stays open, and the script goes on. Until it ends, that
  controller takes no other, and if it's the writer, `traffic` stops. A repair is the exception: no
  step waits for one, and a write takes its place at once.
- A read is also uncertain if its write-back meets a version that's neither the chosen one nor newer.
- Two tariffs under the newest version make a read uncertain.
- A scrambled controller forgets the operation that it was asked for, and may carry out one that
  nobody asked for. If that's a write, the writer stores its entry at the end, as for any other. Its role
  and the cluster's size aren't scrambled, and nor is a message's address.
- `max-counter` leaves alone the versions that an open operation is working with, and the last entry
  that the writer keeps for patrols.
- Reads are judged by tariffs alone, so one whose tariff was written more than once is taken for the
  earliest write that fits. If it began in doubt and ends in trust, it only holds later reads to the
  first write of that tariff that wasn't out of date at the last fault, or DOUBT after a swap.
- Any fault ends trust, even a harmless one, except a `garble` that finds no messages.
- `traffic` makes each tariff one more than the last one written.
- With patrols on, an idle writer asks everyone to store its last entry at each multiple of the period,
  and repairs as soon as any reply shows an entry that its last neither equals nor beats. Neither begins
  after the script's last step.
- A patrol goes out after its tick's messages have arrived, so a write that ends on that tick is in it.
  There's none at tick 0.
- For trust, a repair counts as a write, and so does a patrol that was sent since the fault, even if
  all of its messages are lost.
- The writer's lost tariff is reported once for each scramble, at the first patrol that it misses while
  idle. An operation that nobody asked for doesn't give it a tariff, and isn't taken for a repair.
- A swap ends trust as soon as a read could go wrong, whether or not one does. That's at the swap, or
  when an operation that counted the old controller's answer ends. Unplugged controllers count, since
  they may come back, and queued stores don't, since they may be lost.
- After a swap has left too few copies, trust needs no new write. It's back once the writer is idle,
  there's no leftover and a majority holds the last entry, which a read or a patrol can bring about.
- After a fault, every copy of the factory's entry is a leftover until something has been written, repaired
  or sent in a patrol, and while a copy from before the fault remains. Until the last of those is gone, a
  copy passes for one unless it's on a controller that was swapped in since. After that the entry is just
  out of date. A patrol that sends the factory's entry itself clears every copy at once.
- A reply is addressed to the very controller that asked, by a serial number that faults leave alone.
  So a new controller ignores replies to the old one, whose tags it uses again. It does answer the
  requests that were queued for the old one, and those that the old one had sent still arrive.
