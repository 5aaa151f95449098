// A reader collects entries from a quorum and picks the single newest. Before it returns that
// tariff, it writes the entry back to a quorum, so that no later read can return an older one.
import ./register { Entry, is_newest }
import ./rounds { Progress, Reply, Request, Round }

pub type Phase = idle | collecting | confirming(Entry)
pub data Reader { round: Round, phase: Phase = :idle }

pub fn Reader.start(edit self) {
  claim @phase == :collecting and @round.is_fresh_after(old @round)

  @phase = :collecting
  @round.restart()
}

pub fn Reader.request(self) -> Request? {
  match @phase {
    :idle => none
    :collecting => :query
    :confirming(entry) => :store(entry)
  }
}

pub fn Reader.receive(edit self, sender: Size, reply: Reply) -> Progress {
  require sender < @round.replies.size

  // Once a quorum is collected, the reader goes on with its single newest entry, and is uncertain
  // exactly when there's none.
  spec heard = (old @round).with_reply(sender, reply)
  claim if old @phase is :collecting {
    if reply.tag != heard.tag or not heard.has_quorum() {
      result == :waiting and @phase == :collecting
    } else if any entry in heard.answers() { is_newest(entry, heard.answers()) } {
      result == :new_round and @phase is :confirming(chosen) and is_newest(chosen, heard.answers())
    } else {
      result == :finished(:uncertain) and @phase == :idle
    }
  }

  // A tariff is returned only when a majority has reported holding the chosen entry, or a newer
  // one.
  claim if result is :finished(:tariff(tariff)) {
    old @phase is :confirming(chosen)
      and tariff == chosen.tariff
      and heard.has_quorum()
      and every answer in heard.answers() {
        answer == chosen or answer.version.beats(chosen.version)
      }
  }

  // And then it is returned. The only other way for a write-back to end is to meet a rival.
  claim if old @phase is :confirming(chosen) {
    if reply.tag != heard.tag or not heard.has_quorum() {
      result == :waiting and @phase == old @phase
    } else if heard.answers().all(held => held == chosen or held.version.beats(chosen.version)) {
      result == :finished(:tariff(chosen.tariff)) and @phase == :idle
    } else {
      result == :finished(:uncertain) and @phase == :idle
    }
  }

  claim if old @phase == :idle { result == :waiting and @phase == :idle }

  // A new round keeps nothing of the old one. Otherwise, this reply is all that's added.
  claim if result == :new_round {
    @round.is_fresh_after(old @round)
  } else {
    identical(@round, heard)
  }

  quorum = @round.add(sender, reply) else return :waiting
  match @phase {
    :idle => :waiting
    :collecting => {
      chosen = register.newest(quorum) else return @finish(:uncertain)
      @phase = :confirming(chosen)
      @round.restart()
      :new_round
    }
    :confirming(chosen) => {
      is_confirmed = quorum.all(answer => answer.covers(chosen))
      @finish(if is_confirmed { :tariff(chosen.tariff) } else { :uncertain })
    }
  }
}

fn Reader.finish(edit self, outcome: rounds.Outcome) -> Progress {
  @phase = :idle
  :finished(outcome)
}
