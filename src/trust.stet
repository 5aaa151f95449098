// Decides when reads are trustworthy, by looking inside every controller and message at once, as
// only a simulator can. It doesn't go by how reads have turned out, since a run of right ones says
// nothing about a rival that's still hidden. The controllers never consult it.
import ./register { Entry }

pub type Place = controller(id: Size) | network

// Every entry that could still affect a read, and where it is.
pub data Sighting { place: Place, entry: Entry }
pub data Snapshot { sightings: List<Sighting>, held: List<Entry>, is_writing: Bool }

pub type Doubt =
  | needs_write      // No write has finished on a majority since the trouble began.
  | leftover(Place)  // An entry there is one that later versions aren't sure to beat.
  | late_replies     // Replies from before the fault may be on their way, with tags that now match.

// `sound` has the entries that were made for real writes since the last fault, and that every later
// one has beaten. So among themselves, they're in the order that they were made.
pub type Trust {
  pub readonly since: Int? = 0,
  sound: List<Entry> = [register.factory_entry],
  drained_at: Int = 0,
}

pub fn Trust.new() -> Trust { Trust {} }

// Whether a read that began at this tick, and ends now, has to be right.
pub fn Trust.covers(self, began_at: Int) -> Bool { @since is some(since) and since <= began_at }

// `drained_at` is when all that was in the network, and every reply to it, will be gone.
pub fn Trust.note_fault(edit self, drained_at: Int) {
  self = Trust { since: none, sound: [], drained_at }
}

pub fn Trust.note_issued(edit self, entry: Entry) {
  @sound.retain(earlier => entry.version.beats(earlier.version))
  @sound.push(entry)
}

// Why reads aren't trustworthy, if they aren't. Trust lasts for as long as every entry is sound. To
// come back, it also needs the last write on a majority, since rivals may have undone it there.
pub fn Trust.doubt(self, now: Int, snapshot: Snapshot) -> Doubt? {
  latest = @sound.last() else return :needs_write
  if snapshot.sightings.first_where(sighting => not @sound.has(sighting.entry)) is some(found) {
    return :leftover(found.place)
  }

  if @since is not none { return none }
  holders = snapshot.held.count(entry => entry == latest)
  if snapshot.is_writing or 2 * holders <= snapshot.held.size { return :needs_write }
  if now < @drained_at { :late_replies } else { none }
}

// Grants or withdraws trust, and returns the doubt if there is one.
pub fn Trust.review(edit self, now: Int, snapshot: Snapshot) -> Doubt? {
  doubt = @doubt(now, snapshot)
  @since = if doubt is none { @since else now } else { none }

  // An entry that's gone from everywhere can't come back.
  latest = @sound.last()
  @sound.retain(entry => entry == latest or snapshot.sightings.any(seen => seen.entry == entry))
  doubt
}
