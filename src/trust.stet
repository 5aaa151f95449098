// Decides when reads are trustworthy, by looking inside every controller and message at once, as
// only a simulator can. It doesn't go by how reads have turned out, since a run of right ones says
// nothing about a rival that's still hidden. The controllers never consult it.
part trust/factory

import ./register { Entry, Tariff, factory_entry }
import ./rounds { Round }

pub type Place = controller(id: Size) | network

// Every entry that could still affect a read, and where it is.
pub data Sighting { place: Place, entry: Entry }

// What lies ahead of a read: the tariffs that it may rightly return, and for each controller, the
// entries that it could be counted with, short of catching up.
pub data Outlook { allowed: List<Tariff>, reports: List<List<Entry>> }

// What the writer is doing, and what it could do that would count as a write. `patrolling` is idle
// too, but with patrols on and a tariff to send.
pub table Activity | is_busy: Bool | next_step: Doubt {
  idle             | false         | :needs_write
  patrolling       | false         | :needs_patrol
  writing          | true          | :needs_write
  repairing        | true          | :needs_repair
}

// `outlooks` is for the reads that a swap may have put at risk.
pub data Snapshot {
  sightings: List<Sighting>,
  held: List<Entry>,
  writer: Activity,
  outlooks: List<Outlook> = [],
}

// How a read could go wrong. Apart from a fault, only these end trust.
pub type Risk =
  | leftover(Place)  // An entry there is one that later versions aren't sure to beat.
  | too_few_copies   // Since a swap, a majority could give a read nothing but out-of-date entries.

// Why reads aren't trustworthy. All but a risk only keep trust from coming back.
pub type Doubt =
  | risk(Risk)
  | needs_write   // No write has finished on a majority since the trouble began.
  | needs_patrol  // The same, but the writer is idle and has its tariff, so a patrol may do.
  | needs_repair  // The same, but a repair is open.
  | late_replies  // Replies from before the fault may be on their way, with tags that now match.

pub type Change = lost(Risk) | regained

// `sound` has the entries that were made for real writes or repairs, or sent in a patrol, since the
// last fault, and that every later one has beaten. So among themselves, they're in the order that
// they were made. When the factory's entry may come before them is decided in trust/factory.stet.
pub type Trust {
  pub readonly since: Int? = 0,
  pub readonly sound: List<Entry> = [factory_entry],
  pub readonly drained_at: Int = 0,
  old_copies: OldCopies = :gone,
}
  claim every later, entry in @sound {
    every earlier in 0..later { entry.version.beats(@sound[earlier].version) }
  }

  claim @since is none or not @sound.is_empty()

pub fn Trust.new() -> Trust { Trust {} }

// Whether a read that began at this tick, and ends now, has to be right.
pub fn Trust.covers(self, began_at: Int) -> Bool { @since is some(since) and since <= began_at }

// `drained_at` is when all that was in the network, and every reply to it, will be gone.
pub fn Trust.note_fault(edit self, drained_at: Int) {
  claim @since is none and @sound.is_empty() and @drained_at == drained_at

  self = Trust { since: none, sound: [], drained_at, old_copies: :suspected(Set()) }
}

// The writer has made this entry for a write or a repair, or has sent it in a patrol.
pub fn Trust.note_sound(edit self, entry: Entry) {
  claim @sound.last() == entry and @since == old @since and @drained_at == old @drained_at
  claim every kept in @sound { kept == entry or (old @sound).has(kept) }

  @sound.retain(earlier => entry.version.beats(earlier.version))
  @sound.push(entry)
}

// Whether the last write is over, and more than half of the controllers hold it.
pub spec fn Trust.is_written(self, held: [Entry], is_writing: Bool) -> Bool {
  @sound.last() is some(latest)
    and not is_writing
    and 2 * held.count(entry => entry == latest) > held.size
}

// Whether a majority could report nothing newer than an entry whose tariff is out of date.
pub fn Trust.could_mislead(self, outlook: Outlook) -> Bool {
  @sound.any(stale => {
    behind = outlook.reports.count(entries => entries.any(entry => stale.covers(entry)))
    2 * behind > outlook.reports.size and not outlook.allowed.has(stale.tariff)
  })
}

// The harm that this rules out: whichever majority answers, the reader picks no out-of-date tariff.
pub proof fn no_quorum_misleads(trust: Trust, outlook: Outlook, round: Round, chosen: Entry) {
  require not trust.could_mislead(outlook)
  require round.has_quorum(), round.replies.size == outlook.reports.size
  require every id, reply in round.replies {
    if reply is some(held) { outlook.reports[id].has(held) }
  }

  require register.newest(round.answers()) == chosen, trust.sound.has(chosen)
  claim outlook.allowed.has(chosen.tariff)

  prove round.replies.count(reply => reply is not none)
    <= outlook.reports.count(entries => entries.any(entry => chosen.covers(entry)))
}

fn Trust.find_leftover(self, snapshot: Snapshot) -> Place? {
  snapshot.sightings.first_where(seen => not @sound.has(seen.entry))?.place
}

fn Trust.has_too_few_copies(self, snapshot: Snapshot) -> Bool {
  snapshot.outlooks.any(outlook => @could_mislead(outlook))
}

// Trust lasts until there's one of these.
fn Trust.risk(self, snapshot: Snapshot) -> Risk? {
  if @find_leftover(snapshot) is some(place) { return :leftover(place) }
  if @has_too_few_copies(snapshot) { :too_few_copies } else { none }
}

// The first thing that keeps trust from coming back, if anything does.
fn Trust.obstacle(self, now: Int, snapshot: Snapshot) -> Doubt? {
  // With nothing sound, every entry is a leftover, and only the writer can change that.
  latest = @sound.last() else return snapshot.writer.next_step
  if @find_leftover(snapshot) is some(place) { return :risk(:leftover(place)) }

  // The last write has to be on a majority, since rivals or swaps may have undone it there. If
  // swaps have left too few copies, that's the better reason, since a read may mend it with no help
  // from the writer.
  holders = snapshot.held.count(entry => entry == latest)
  if snapshot.writer.is_busy or 2 * holders <= snapshot.held.size {
    if @has_too_few_copies(snapshot) { return :risk(:too_few_copies) }
    return snapshot.writer.next_step
  }

  if now < @drained_at { :late_replies } else { none }
}

// Why reads aren't trustworthy, if they aren't.
pub fn Trust.doubt(self, now: Int, snapshot: Snapshot) -> Doubt? {
  if @since is none { @obstacle(now, snapshot) } else { :risk(try @risk(snapshot)) }
}

// Grants or withdraws trust, and returns the change if there is one.
pub fn Trust.review(edit self, now: Int, snapshot: Snapshot) -> Change? {
  claim (result is some(:lost(_))) == (old @since is not none and @since is none)
  claim (result == :regained) == (old @since is none and @since is not none)

  spec admitted = (old self).with_factory_entry_admitted(snapshot)
  claim (@since is not none)
    == (not (old @sound).is_empty()
      and (every seen in snapshot.sightings { admitted.sound.has(seen.entry) })
      and if old @since is not none {
        not snapshot.outlooks.any(outlook => admitted.could_mislead(outlook))
      } else {
        (old self).is_written(snapshot.held, snapshot.writer.is_busy) and now >= @drained_at
      })

  // Trust is never backdated. A review makes nothing sound but the factory's entry, and forgets
  // nothing that's in sight.
  claim if @since is some(since) { since == (old @since else now) }
  claim @drained_at == old @drained_at and @sound.last() == (old @sound).last()
  claim every entry in @sound { admitted.sound.has(entry) }
  claim every seen in snapshot.sightings {
    @sound.has(seen.entry) == admitted.sound.has(seen.entry)
  }

  @admit_factory_entry(snapshot)
  var change: Change? = none
  if @since is none {
    if @obstacle(now, snapshot) is none {
      @since = now
      change = :regained
    }
  } else if @risk(snapshot) is some(risk) {
    @since = none
    change = :lost(risk)
  }

  @forget_unseen(snapshot)
  change
}

fn Trust.forget_unseen(edit self, snapshot: Snapshot) {
  latest = @sound.last()
  @sound.retain(entry => {
    entry == latest or can_come_back(entry) or snapshot.sightings.any(seen => seen.entry == entry)
  })
}
