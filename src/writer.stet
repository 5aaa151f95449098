// The single writer. It collects versions from a quorum, makes one that beats them all, and stores
// it. If a controller turns that down for a rival, the writer beats the rival too, and stores
// again.
import ./register { Entry, Tariff }
import ./rounds { Progress, Reply, Request, Round }
import ./versions { Issuer }

pub type Phase = idle | collecting(Tariff) | storing(Entry)
pub data Writer { round: Round, phase: Phase = :idle, issuer: Issuer = Issuer {} }

pub fn Writer.start(edit self, tariff: Tariff) {
  claim @phase == :collecting(tariff) and @round.is_fresh_after(old @round)
  claim @issuer == old @issuer

  @phase = :collecting(tariff)
  @round.restart()
}

pub fn Writer.request(self) -> Request? {
  match @phase {
    :idle => none
    :collecting(_) => :query
    :storing(entry) => :store(entry)
  }
}

pub fn Writer.receive(edit self, sender: Size, reply: Reply) -> Progress {
  require sender < @round.replies.size

  // Collecting ends as soon as there's a quorum, and what's stored then beats all that it reported.
  spec heard = (old @round).with_reply(sender, reply)
  claim if old @phase is :collecting(_) {
    (result == :new_round) == (reply.tag == heard.tag and heard.has_quorum())
  }

  claim if result == :new_round {
    @phase is :storing(entry)
      and every answer in heard.answers() { entry.version.beats(answer.version) }
  }

  // A write is done only when a majority has reported holding that very entry.
  claim if result is :finished(_) {
    old @phase is :storing(entry)
      and heard.has_quorum()
      and every answer in heard.answers() { answer == entry }
  }

  // A new round keeps nothing of the old one. Otherwise, this reply is all that's added.
  claim if result == :new_round {
    @round.is_fresh_after(old @round)
  } else {
    identical(@round, heard)
  }

  // Even a late reply may show a rival, on a controller that's always too slow for the quorum.
  @issuer.observe(reply.held.version)

  quorum = @round.add(sender, reply) else return :waiting
  match @phase {
    :idle => :waiting
    :collecting(tariff) => @store(tariff, quorum)
    :storing(entry) => {
      if quorum.any(answer => answer != entry) { return @store(entry.tariff, quorum) }
      @phase = :idle
      :finished(:written(entry))
    }
  }
}

fn Writer.store(edit self, tariff: Tariff, quorum: [Entry]) -> Progress {
  proved require quorum.size <= rounds.max_controllers
  claim result == :new_round
  claim @phase is :storing(entry)
    and entry.tariff == tariff
    and every answer in quorum { entry.version.beats(answer.version) }

  version = @issuer.issue(quorum.map(answer => answer.version))
  @phase = :storing(Entry { version, tariff })
  @round.restart()
  :new_round
}
