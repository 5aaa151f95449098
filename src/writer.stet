// The single writer. It collects versions from a quorum, makes one that beats them all, and stores
// it. If a controller turns that down for a rival, the writer beats the rival too, and stores
// again.
import ./labels
import ./memo { Memo }
import ./register { Entry, Tariff }
import ./rounds { Progress, Reply, Request, Round }
import ./versions { Issuer }

pub type Phase = idle | collecting(Tariff) | storing(Entry)

pub data Writer {
  round: Round,
  phase: Phase = :idle,
  issuer: Issuer = Issuer {},
  memo: Memo = memo.factory_memo,
}

// The tariff that the writer is working on.
pub spec fn Phase.tariff(self) -> Tariff? {
  match self {
    :idle => none
    :collecting(tariff) => tariff
    :storing(entry) => entry.tariff
  }
}

// If a repair is open, this drops it.
pub fn Writer.start(edit self, tariff: Tariff) {
  claim @phase == :collecting(tariff) and @round.is_fresh_after(old @round)
  claim @issuer == old @issuer
  claim @memo.tariff() == tariff

  @memo = Memo(:asked(tariff))
  @phase = :collecting(tariff)
  @round.restart()
}

pub fn Writer.request(self) -> Request? {
  match @phase {
    :idle => none
    :collecting(_) => :query
    :storing(entry) => :store(entry)
  }
}

// The entry that a patrol asks everyone to store. There's none while the writer is busy, or once it
// has lost its tariff.
pub fn Writer.last_entry(self) -> Entry? {
  if @phase == :idle { @memo.last_entry() } else { none }
}

// Begins to write its last tariff again, if a reply has shown it a rival while it's idle. From here
// on, a repair is like any other write.
pub fn Writer.start_repair(edit self, shown: Entry) -> Bool {
  claim result
    == (old @phase == :idle
      and (old @memo).last_entry() is some(last)
      and shown != last
      and not last.version.beats(shown.version))

  // The factory's version is no rival, unless it's the writer's last too, with another tariff.
  claim if result and shown.version == versions.factory_version {
    @memo.last_entry() is some(last) and last.version == shown.version and last != shown
  }

  // The tariff is the one that it was asked for, whatever was shown.
  claim @memo == old @memo and @issuer == old @issuer
  claim if result {
    @phase is :collecting(tariff) and tariff == @memo.tariff() and @round.is_fresh_after(old @round)
  } else {
    identical(self, old self)
  }

  last = @last_entry() else return false
  if last.covers(shown) { return false }
  @phase = :collecting(last.tariff)
  @round.restart()
  true
}

pub fn Writer.receive(edit self, sender: Size, reply: Reply) -> Progress {
  require sender < @round.replies.size

  // It moves on as soon as its round has a quorum, and until then it keeps to what it was doing.
  spec heard = (old @round).with_reply(sender, reply)
  claim (result != :waiting)
    == (old @phase != :idle and reply.tag == heard.tag and heard.has_quorum())
  claim if result == :waiting { @phase == old @phase }

  // It stores the tariff that it was asked for, under a version that beats all that the quorum
  // reported, its own last one and its whole record. Only that changes its last version.
  claim if result == :new_round {
    @phase is :storing(entry)
      and (old @phase).tariff() == entry.tariff
      and entry.version == @issuer.latest
      and entry.version.beats(old @issuer.latest)
      and (every answer in heard.answers() { entry.version.beats(answer.version) })
      and every rival in @issuer.rivals { entry.version.label.beats(rival) }
  } else {
    @issuer.latest == old @issuer.latest
  }

  // Any reply's rival is recorded. The record only loses its oldest labels, to make room for that
  // one, and at a new round for the quorum's and a label that's retired.
  claim (old @issuer).has_passed(reply.held.version) or @issuer.rivals.has(reply.held.version.label)
  spec room = if result == :new_round { heard.answers().size + 2 } else { 1 }
  claim @issuer.still_records(old @issuer, labels.capacity - room)

  // Replies that show nothing new don't wear the record away, however many there are.
  claim if (old @issuer).knows(reply.held.version)
      and (result != :new_round or heard.answers().all(held => (old @issuer).knows(held.version))) {
    @issuer.has_only_made_room_to_retire(old @issuer)
  }

  // A write is done only when a majority has reported holding that very entry, and then it is.
  claim if result is :finished(outcome) {
    old @phase is :storing(entry)
      and outcome == :written(entry)
      and @phase == :idle
      and heard.has_quorum()
      and every answer in heard.answers() { answer == entry }
  }

  claim if old @phase is :storing(entry) and result == :new_round {
    any answer in heard.answers() { answer != entry }
  }

  // No reply changes the tariff in its memo, or brings back one that was lost. The memo only takes
  // the entry of a write that's done, and then just if that has the tariff that was asked for.
  claim @memo.tariff() == (old @memo).tariff()
  claim if result is :finished(:written(entry)) and entry.tariff == (old @memo).tariff() {
    @memo.last_entry() == entry
  } else {
    @memo == old @memo
  }

  // A new round keeps nothing of the old one. Otherwise, this reply is all that's added.
  claim if result == :new_round {
    @round.is_fresh_after(old @round)
  } else {
    identical(@round, heard)
  }

  // Even a late reply may show a rival, on a controller that's always too slow for the quorum.
  @issuer.observe(reply.held.version)

  quorum = @round.add(sender, reply) else return :waiting
  match @phase {
    :idle => :waiting
    :collecting(tariff) => @store(tariff, quorum)
    :storing(entry) => {
      if quorum.any(answer => answer != entry) { return @store(entry.tariff, quorum) }
      @phase = :idle

      // An operation that nobody asked for mustn't give garbage a good checksum.
      if entry.tariff == @memo.tariff() { @memo = Memo(:written(entry)) }
      :finished(:written(entry))
    }
  }
}

fn Writer.store(edit self, tariff: Tariff, quorum: [Entry]) -> Progress {
  proved require quorum.size <= rounds.max_controllers
  claim result == :new_round
  claim @phase is :storing(entry)
    and entry.tariff == tariff
    and every answer in quorum { entry.version.beats(answer.version) }

  version = @issuer.issue(quorum.map(answer => answer.version))
  @phase = :storing(Entry { version, tariff })
  @round.restart()
  :new_round
}
