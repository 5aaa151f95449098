# Notes

## Open questions
- **May a read be wrong just after corruption?** Here it may. A scrambled version can look like the
  newest one, and no reader can tell. The simulator marks such reads, and says when they can no
  longer happen.
- **Should the register heal with no new write?** Here it doesn't. The writer's own copy of the
  tariff may be the scrambled one, so it never republishes it unasked.
- **How large are the fixed sizes?** The spec gives none. A counter has 4 bits, a label has 33
  numbers of 16 bits, and the writer's record has 32 labels.

## Rules that must always hold
1. A new label beats every label in the writer's record of rivals.
2. The writer never runs out of versions. Whatever its memory holds, its next version beats its last
   one and all that a quorum reported, even if their counters are full.
3. Labels, counters and the record never exceed their fixed sizes.
4. A reader that finds no single newest version says that it's uncertain, and never picks one.
5. A write is done only when a majority of the controllers has reported holding it.
6. While the simulator calls reads trustworthy, each one returns a tariff, and never one that's
   older than a write or a read that had finished when it began.
7. After corruption, further writes make reads trustworthy again, once every controller is in reach.
