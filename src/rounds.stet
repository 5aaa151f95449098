// A round sends one request to every controller, and gathers replies until a majority has answered.
import ./labels
import ./register { Entry, Tariff }

// The writer's record then has room for two labels from each controller, the one that it holds and
// the one that it's passing on.
pub const max_controllers = (labels.capacity - 1) / 2

pub type ClusterSize = Int where 2 <= it <= max_controllers

// Both are answered with the entry that the controller holds afterward.
pub type Request = query | store(Entry)

// The tag tells a round's replies from late ones to earlier rounds.
pub data Reply { tag: u16, held: Entry }

// There's a place for each controller, so that one that answers twice is counted once.
pub type Replies = List<Entry?> where it.size <= max_controllers
pub data Round { tag: u16, replies: Replies }

pub type Outcome = written(Entry) | tariff(Tariff) | uncertain
pub type Progress = waiting | new_round | finished(Outcome)

pub fn Round.new(controllers: ClusterSize) -> Round {
  claim result.replies.size == controllers

  Round { tag: 0, replies: List.filled(controllers, none) }
}

// Whether this round starts afresh after that one. It has the next tag, so that late replies don't
// count, and an empty place for each of the same controllers.
pub spec fn Round.is_fresh_after(self, before: Round) -> Bool {
  @tag == before.tag +% 1
    and @replies.size == before.replies.size
    and every reply in @replies { reply is none }
}

// The tag wraps around, long after any reply that had the same one has arrived or been lost.
pub fn Round.restart(edit self) {
  claim @is_fresh_after(old self)

  @tag = @tag +% 1
  @replies = List.filled(@replies.size, none)
}

pub fn Round.answers(self) -> List<Entry> {
  claim result.size <= max_controllers
  claim result.size == @replies.count(reply => reply is not none)
  claim every reply in @replies {
    if reply is some(held) { result.has(held) }
  }

  claim every held in result { @replies.has(some(held)) }

  @replies.filter_map(reply => reply)
}

// Whether more than half of the controllers have answered.
pub spec fn Round.has_quorum(self) -> Bool { 2 * @answers().size > @replies.size }

// Some controller has answered in both of any two quorums.
pub proof fn quorums_overlap(a: Round, b: Round) {
  require a.replies.size == b.replies.size, a.has_quorum(), b.has_quorum()
  claim any id in 0..a.replies.size { a.replies[id] is not none and b.replies[id] is not none }
}

// A reply fills its sender's place, unless it answers another round.
pub fn Round.with_reply(self, sender: Size, reply: Reply) -> Round {
  require sender < @replies.size
  claim result.tag == @tag and result.replies.size == @replies.size
  claim every at, answer in result.replies {
    answer == if at == sender and reply.tag == @tag { some(reply.held) } else { @replies[at] }
  }

  var round = copy self
  if reply.tag == @tag { round.replies[sender] = reply.held }
  round
}

// Counts a reply if it belongs to this round, and returns the answers once there's a quorum.
pub fn Round.add(edit self, sender: Size, reply: Reply) -> List<Entry>? {
  require sender < @replies.size
  claim identical(self, (old self).with_reply(sender, reply))
  claim (result is not none) == (reply.tag == @tag and @has_quorum())
  claim if result is some(quorum) { quorum == @answers() }

  if reply.tag != @tag { return none }
  @replies[sender] = reply.held
  answers = @answers()
  if 2 * answers.size > @replies.size { answers } else { none }
}
