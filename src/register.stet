// What a controller stores, and the rules for keeping and choosing among copies of it.
import ./versions { Version }

pub type Tariff = u32
pub data Entry { version: Version, tariff: Tariff }

pub const factory_entry = Entry { version: versions.factory_version, tariff: 0 }

// Whether this is the other entry, or a newer one. Two tariffs under one version can only come from
// corruption, and neither covers the other.
pub fn Entry.covers(self, other: Entry) -> Bool { self == other or @version.beats(other.version) }

// A controller gives up what it holds only for a version that beats it.
pub fn keep_newer(edit held: Entry, offered: Entry) {
  claim held == if offered.version.beats((old held).version) { offered } else { old held }
  claim held.covers(old held)

  if offered.version.beats(held.version) { held = offered }
}

pub spec fn is_newest(entry: Entry, entries: [Entry]) -> Bool {
  entries.has(entry)
    and every other in entries { other == entry or entry.version.beats(other.version) }
}

// Returns the single newest entry, or none if there's no such thing. Beating isn't transitive, so
// each candidate has to be compared with all of the others.
pub fn newest(entries: [Entry]) -> Entry? {
  claim if result is some(entry) { is_newest(entry, entries) }
  claim every entry in entries {
    if is_newest(entry, entries) { result == entry }
  }

  entries.first_where(entry => entries.all(other => entry.covers(other)))
}

// The order in which replies arrive can't decide which tariff a reader sees.
pub proof fn order_is_ignored(a: [Entry], b: [Entry]) {
  require is_permutation(a, b)
  claim newest(a) == newest(b)
}
