// The rule for the factory's entry. After a fault, it's a leftover until no copy from before the
// fault remains, and some other entry is sound. From then on it's only out of date, wherever a swap
// brings it back. If a patrol sends it, it's sound at once, like any entry that a patrol sends.
part of trust

// No other entry can come back once it's gone from everywhere.
fn can_come_back(entry: Entry) -> Bool { entry == factory_entry }

// Whether a copy from before the last fault may remain. Copies look alike, so each one is suspected
// unless it's on a controller that has been swapped in since.
type OldCopies = gone | suspected(swapped_in: Set<Size>)

// It's inline because every tick in doubt calls it.
inline fn OldCopies.look_for(edit self, snapshot: Snapshot) {
  :suspected(swapped_in) = self else return
  is_any_left = snapshot.sightings.any(seen => {
    seen.entry == factory_entry and not (seen.place is :controller(id) and swapped_in.has(id))
  })

  if not is_any_left { self = :gone }
}

// The snapshot is from just after the swap. By the next review, the new controller may have passed
// its entry on, and that copy would be suspected.
pub fn Trust.note_swap(edit self, id: Size, snapshot: Snapshot) {
  // A swap doesn't stand in for a write, and makes nothing sound.
  claim @since == old @since and @drained_at == old @drained_at and @sound == old @sound

  if edit @old_copies is :suspected(swapped_in) { swapped_in.add(id) }
  @old_copies.look_for(snapshot)
}

// Each review begins with this. Every other version beats the factory's, so its place is the first.
fn Trust.admit_factory_entry(edit self, snapshot: Snapshot) {
  // It doesn't stand in for a write, makes nothing else sound, and forgets nothing.
  claim @since == old @since and @drained_at == old @drained_at
  claim @sound.last() == (old @sound).last()
  claim every entry in @sound { entry == factory_entry or (old @sound).has(entry) }
  claim every entry in old @sound { @sound.has(entry) }

  @old_copies.look_for(snapshot)
  if @old_copies is :suspected(_) { return }
  oldest = @sound.first() else return
  is_there_already = oldest.version == factory_entry.version
  if not is_there_already { @sound.insert(0, factory_entry) }
}

spec fn Trust.with_factory_entry_admitted(self, snapshot: Snapshot) -> Trust {
  var trust = copy self
  trust.admit_factory_entry(snapshot)
  trust
}
