// Versions, and the writer's rule for making the next one.
import ./labels { Label, capacity }

pub const max_counter = 15

pub type Counter = Int where 0 <= it <= max_counter
pub data Version { label: Label, counter: Counter }

// This fills the places of the writer's record until there are rivals.
const blank = Label { id: 0, beaten: [0; capacity] }

// Every controller leaves the factory with this version, whose label beats the blank one. Once the
// ids wrap around, a later label has the same id, but lists others.
pub const factory_version = Version { label: Label { id: 1, beaten: [0; capacity] }, counter: 0 }

// Counters are compared only under the same label. The factory's version is older than every other,
// whatever their labels list, since a swap can bring it back at any time.
pub fn Version.beats(self, other: Version) -> Bool {
  if @label == other.label { return @counter > other.counter }
  self != factory_version and (other == factory_version or @label.beats(other.label))
}

// No two versions beat each other, and so none beats itself.
pub proof fn winner_is_unique(a: Version, b: Version) { claim not (a.beats(b) and b.beats(a)) }

// This holds whatever labels the writer has forgotten.
pub proof fn factory_version_is_oldest(other: Version) {
  claim not factory_version.beats(other)
  claim other == factory_version or other.beats(factory_version)
}

// What the writer keeps in order to make versions. `rivals` is its bounded record, with the label
// that it saw most recently first. The fields are public because corruption can set them to
// anything, and the claims below assume nothing about them.
pub data Issuer { latest: Version = factory_version, rivals: [Label; capacity] = [blank; capacity] }

// Each label but the last is still in the record, and at most one place further back.
spec fn has_slipped_at_most_one(before: [Label; capacity], after: [Label; capacity]) -> Bool {
  every at in 0..capacity - 1 {
    before[at] == after[0] or before[at] == after[at] or before[at] == after[at + 1]
  }
}

// Whether the labels that were among the `newest` in the record are all still in it.
pub spec fn Issuer.still_records(self, before: Issuer, newest: Int) -> Bool {
  every at, rival in before.rivals {
    if at < newest { @rivals.has(rival) }
  }
}

// Whether the writer can take this version into account with no more room in its record.
pub spec fn Issuer.knows(self, version: Version) -> Bool {
  @has_passed(version) or @rivals.has(version.label)
}

// Whether it has forgotten nothing, or just one label if it has retired its own.
pub spec fn Issuer.has_only_made_room_to_retire(self, before: Issuer) -> Bool {
  every lost in before.rivals {
    if not @rivals.has(lost) {
      @latest.label != before.latest.label
        and every other in before.rivals { other == lost or @rivals.has(other) }
    }
  }
}

// Moves a label to the front of the record. If it's new there, the last one is forgotten.
fn remember(edit rivals: [Label; capacity], label: Label) {
  claim never panics
  claim rivals[0] == label
  claim has_slipped_at_most_one(old rivals, rivals)
  claim if (old rivals).has(label) {
    every rival in old rivals { rivals.has(rival) }
  }

  freed = rivals.find(label) else capacity - 1
  for at in reverse 0..freed { rivals[at + 1] = rivals[at] }
  rivals[0] = label
}

// Whether this is the factory's version, or one that the writer has already counted up to under its
// current label. Neither is a rival.
pub fn Issuer.has_passed(self, version: Version) -> Bool {
  (version.label == @latest.label and version.counter <= @latest.counter)
    or version == factory_version
}

// Records a version that some controller holds. If its counter has run ahead of the writer's, this
// puts the writer's own label in the record. A label doesn't beat itself, so that retires it.
pub fn Issuer.observe(edit self, version: Version) {
  claim @latest == old @latest
  claim @has_passed(version) or @rivals[0] == version.label
  claim has_slipped_at_most_one(old @rivals, @rivals)
  claim if (old self).knows(version) { @still_records(old self, capacity) }
  claim if version == factory_version { @rivals == old @rivals }

  if not @has_passed(version) { remember(edit @rivals, version.label) }
}

// Makes the next version, given those that a quorum holds. The record needs room for all of them,
// and for the label that's retired.
pub fn Issuer.issue(edit self, quorum: [Version]) -> Version {
  proved require quorum.size < capacity
  claim never panics
  claim terminates
  claim result == @latest
  claim result.beats(old @latest)
  claim every version in quorum { result.beats(version) }
  claim every rival in @rivals { result.label.beats(rival) }

  // It never makes the factory's version, and that costs it neither a label nor room in the record.
  claim result != factory_version
  claim if old @latest.counter < max_counter
      and (every rival in old @rivals { (old @latest).label.beats(rival) })
      and every version in quorum { version == factory_version or (old self).has_passed(version) } {
    result.label == old @latest.label and @rivals == old @rivals
  }

  // It can't get there by forgetting rivals, beyond the oldest, which have to make room.
  claim @still_records(old self, capacity - quorum.size - 1)
  claim if quorum.all(version => (old self).knows(version)) {
    @has_only_made_room_to_retire(old self)
  }

  spec before = @rivals
  for at, version in quorum {
    // Each version pushes the others back one place at most, so none of the quorum is forgotten.
    invariant every seen in quorum[..at] {
      @has_passed(seen) or any place in 0..at { @rivals[place] == seen.label }
    }

    // The same goes for the labels that were there already.
    invariant every was in 0..capacity - at {
      any place in 0..=was + at { @rivals[place] == before[was] }
    }

    // And while the versions are all known, nothing is lost.
    invariant if quorum.all(seen => (old self).knows(seen)) { @still_records(old self, capacity) }

    // While none of them is a rival, nothing moves.
    invariant if quorum.all(seen => (old self).has_passed(seen)) { @rivals == before }

    @observe(version)
  }

  if @latest.counter < max_counter and @rivals.all(rival => @latest.label.beats(rival)) {
    @latest.counter += 1
  } else {
    remember(edit @rivals, @latest.label)
    @latest = Version { label: labels.beating(@rivals, @latest.label.id), counter: 0 }

    // A scrambled record can lead back to the factory's label, whose first version beats nothing.
    if @latest == factory_version { @latest.counter = 1 }
  }

  @latest
}
