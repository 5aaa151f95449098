// The rules that one meter controller follows. It has no clock and does no input or output: it's
// handed a message, and says what to send.
import ./reader { Reader }
import ./register { Entry, Tariff }
import ./rounds { ClusterSize, Outcome, Progress, Reply, Request, Round }
import ./writer { Writer }

// Controllers are numbered from 0. This one writes, and the others read.
pub const writer_id = 0

pub type Role = writer(Writer) | reader(Reader)
pub data Controller { held: Entry, role: Role }

pub type Message = request(tag: u16, Request) | reply(Reply)
pub type Action = nothing | answer(Message) | broadcast | finished(Outcome)

pub fn Controller.new(id: Size, controllers: ClusterSize) -> Controller {
  claim result.round().replies.size == controllers
  claim (result.role is :writer(_)) == (id == writer_id)

  round = Round(controllers)
  role: Role = if id == writer_id { :writer(Writer { round }) } else { :reader(Reader { round }) }
  Controller { held: register.factory_entry, role }
}

pub fn Controller.start_write(edit self, tariff: Tariff) {
  require @role is :writer(_)
  claim @role is :writer(started) and started.phase == :collecting(tariff)
  claim old @role is :writer(before) and @role is :writer(after) and after.issuer == before.issuer
  claim @role is :writer(asked) and asked.memo.tariff() == tariff
  claim @round().is_fresh_after((old self).round()) and @held == old @held

  if edit @role is :writer(role) { role.start(tariff) }
}

pub fn Controller.start_read(edit self) {
  require @role is :reader(_)
  claim @role is :reader(started) and started.phase == :collecting
  claim @round().is_fresh_after((old self).round()) and @held == old @held

  if edit @role is :reader(role) { role.start() }
}

spec fn Role.after_showing(self, shown: Entry) -> (Bool, Role) {
  :writer(before) = self else return (false, self)
  var role = copy before
  has_begun = role.start_repair(shown)
  (has_begun, :writer(role))
}

// With patrols on, this follows each reply that led to nothing else. Returns whether a repair
// began.
pub fn Controller.start_repair(edit self, shown: Entry) -> Bool {
  // It leaves the decision to its writer, and a reader never repairs.
  claim @held == old @held and (result, @role) == (old @role).after_showing(shown)

  if edit @role is :writer(role) { role.start_repair(shown) } else { false }
}

pub fn Controller.round(self) -> read Round {
  match @role {
    :writer(role) => role.round
    :reader(role) => role.round
  }
}

pub spec fn Role.is_idle(self) -> Bool {
  match self {
    :writer(role) => role.phase == :idle
    :reader(role) => role.phase == :idle
  }
}

// The entry that a writer is storing, or that a reader is writing back.
pub spec fn Role.offer(self) -> Entry? {
  match self {
    :writer(role) => if role.phase is :storing(entry) { entry } else { none }
    :reader(role) => if role.phase is :confirming(entry) { entry } else { none }
  }
}

// The request of the round that's under way, if any. It goes to every controller, this one too, on
// a `:broadcast` and again whenever replies are overdue. Even those that have answered get it
// again, since a corrupted round that seemed to have every answer would otherwise wait forever.
pub fn Controller.request(self) -> Message? {
  // It asks the others to store the very entry that it's waiting to hear of, under the round's tag.
  claim if @role.is_idle() {
    result is none
  } else if @role.offer() is some(entry) {
    result == :request(@round().tag, :store(entry))
  } else {
    result == :request(@round().tag, :query)
  }

  request = match @role {
    :writer(role) => role.request()
    :reader(role) => role.request()
  }

  :request(@round().tag, try request)
}

// A patrol's request, which goes to every controller once. It opens no round and changes nothing,
// so it uses up no version. Its replies have the last round's tag, and can't count in the next.
pub fn Controller.patrol(self) -> Message? {
  claim if @role is :writer(role) and role.phase == :idle and role.memo.last_entry() is some(last) {
    result == :request(@round().tag, :store(last))
  } else {
    result is none
  }

  :writer(role) = @role else return none
  :request(role.round.tag, :store(try role.last_entry()))
}

pub spec fn Message.carries(self, entry: Entry) -> Bool {
  self is :request(_, :store(offered)) and offered == entry
    or self is :reply(reply) and reply.held == entry
}

pub fn Message.entry(self) -> Entry? {
  claim every entry: Entry { (result == entry) == @carries(entry) }

  match self {
    :request(_, :query) => none
    :request(_, :store(entry)) => entry
    :reply(reply) => reply.held
  }
}

// Whether it holds this entry, or its operation is working with it. An idle controller's replies
// don't count, since its next operation begins by dropping them.
pub spec fn Controller.keeps(self, entry: Entry) -> Bool {
  @held == entry
    or @role.offer() == entry
    or (not @role.is_idle() and @round().replies.has(some(entry)))
}

pub fn Controller.entries(self) -> List<Entry> {
  claim every entry: Entry { result.has(entry) == @keeps(entry) }

  request = @request() else return [@held]
  var entries = @round().answers() + [@held]
  if request.entry() is some(offered) { entries.push(offered) }
  entries
}

// What a writer or a reader makes of a reply, and the state that it's left in.
spec fn Role.after_reply(self, sender: Size, reply: Reply) -> (Progress, Role) {
  match self {
    :writer(before) => {
      var role = copy before
      progress = role.receive(sender, reply)
      (progress, :writer(role))
    }
    :reader(before) => {
      var role = copy before
      progress = role.receive(sender, reply)
      (progress, :reader(role))
    }
  }
}

pub fn Controller.receive(edit self, sender: Size, message: Message) -> Action {
  require sender < @round().replies.size

  // Whatever its memory and the message hold, it doesn't crash, and so no counter overflows.
  claim never panics

  // A controller reports what it really holds, and only gives that up for a version that beats it.
  claim if message is :request(tag, _) { result == :answer(:reply(Reply { tag, held: @held })) }
  claim @held == old @held or @held.version.beats((old @held).version)

  // It takes each newer version that it's asked to store or has finished writing, and nothing else.
  claim if message is :request(_, :store(offered)) and offered.version.beats((old @held).version) {
    @held == offered
  } else if result is :finished(:written(done)) and done.version.beats((old @held).version) {
    @held == done
  } else {
    @held == old @held
  }

  // Only a reply affects its own operation. That goes to its writer or reader just as it came, and
  // what they decide is passed on unchanged.
  claim if message is :reply(reply) {
    (progress, role) = (old @role).after_reply(sender, reply)
    @role == role and match progress {
      :waiting => result == :nothing
      :new_round => result == :broadcast
      :finished(outcome) => result == :finished(outcome)
    }
  } else {
    @role == old @role
  }

  // No entry comes from nowhere, except when the writer begins a round.
  claim every entry: Entry {
    if @keeps(entry) and not (@role is :writer(_) and result == :broadcast) {
      (old self).keeps(entry) or message.carries(entry)
    }
  }

  match message {
    :request(tag, request) => {
      if request is :store(offered) { register.keep_newer(edit @held, offered) }
      :answer(:reply(Reply { tag, held: @held }))
    }
    :reply(reply) => {
      progress = match edit @role {
        :writer(role) => role.receive(sender, reply)
        :reader(role) => role.receive(sender, reply)
      }

      match progress {
        :waiting => :nothing
        :new_round => :broadcast
        :finished(outcome) => {
          // The majority may not include the writer, whose copy is the one that no swap can take.
          if outcome is :written(done) { register.keep_newer(edit @held, done) }
          :finished(outcome)
        }
      }
    }
  }
}
