# Notes

## Open questions
- **May a read be wrong just after corruption?** Here it may. A scrambled version can look like the
  newest one, and no reader can tell. The simulator marks such reads, and says when they can no
  longer happen.
- **May one scrambled controller replace the tariff on all of them?** Here it may. Readers write back
  what looks newest, and a scrambled writer may carry out a write that nobody asked for. With five
  controllers, garbage is then read until the next write after about half of the scrambles of a reader,
  and three quarters of the writer's. A checksum on each entry and on the writer's memory would stop
  most of that, but the spec asks for recovery by labels, and doesn't mention one.
- **Should the register heal with no new write?** Here it doesn't. The writer's own copy of the
  tariff may be the scrambled one, so an idle writer never republishes it. So even a write that's done
  *after* a fault can be undone, by a rival that its quorum missed. With five controllers and one
  reader's counter at its maximum, about one such write in six is, and it takes another to recover.
  The writer could store its tariff again when a late reply shows a rival, at the risk of spreading a
  scrambled one.
- **How large are the fixed sizes?** The spec gives none. A counter has 4 bits, a label has 33
  numbers of 16 bits, and the writer's record has 32 labels.
- **How long may a controller be away?** A bounded record can't cover it forever. After 32 new labels
  (512 writes, with no faults) the writer has forgotten its label, and a read that includes it is
  uncertain until a write beats it. That comes sooner if others return with older labels meanwhile.
  After about a million writes the ids wrap around, and for up to 512 writes its old label passes for
  the newest, so a read can be wrong, and spread the old tariff. Corruption can bring both on sooner.
  The simulator withdraws its trust as soon as a new version doesn't beat one that's still held. Is
  that enough, or should a controller that has been away for long be reset before it rejoins?

## Rules that must always hold
1. A new label beats every label in the writer's record of rivals.
2. The writer never runs out of versions. Whatever its memory holds, its next version beats its last
   one and all that a quorum reported, even if their counters are full.
3. Labels, counters and the record never exceed their fixed sizes.
4. A reader that finds no single newest version says that it's uncertain, and never picks one.
5. A write is done only when a majority of the controllers has reported holding it.
6. While the simulator calls reads trustworthy, each one returns a tariff, and never one that's
   older than a write or a read that had finished when it began.
7. After corruption, further writes make reads trustworthy again, once every controller is in reach.

## Other rules
- There are 2 to 15 controllers, so that the record has room for two labels from each.
- Controllers start with tariff 0 as version L1.0. A tariff is a whole number of 32 bits.
- A request is sent again after each longest round trip, until a majority answers.
- An operation that can't reach a majority stays open, and the script goes on. Until it ends, that
  controller takes no other, and if it's the writer, `traffic` stops.
- A read is also uncertain if its write-back meets a version that's neither the chosen one nor newer.
- Two tariffs under the newest version make a read uncertain.
- A scrambled controller forgets the operation that it was asked for, and may carry out one that
  nobody asked for. Its role and the cluster's size aren't scrambled, and nor is a message's address.
- `max-counter` leaves alone the versions that an open operation is working with.
- Reads are judged by tariffs alone, so one whose tariff was written more than once is taken for the
  earliest write that fits. If it began in doubt and ends in trust, it only holds later reads to the
  first write of that tariff that wasn't out of date at the last fault.
- Any fault ends trust, even a harmless one, except a `garble` that finds no messages.
- `traffic` makes each tariff one more than the last one written.
