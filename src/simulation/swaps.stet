// Swaps a reader for a new one, and works out which reads that puts at risk.
part of simulation

// A swap isn't a fault, so it only ends trust if a read could now go wrong.
pub fn Simulation.replace_reader(edit self, id: Size) {
  require id != writer_id

  // The new controller is as it left the factory, and nobody is waiting for its answer.
  claim @nodes[id].call is none and @nodes[id].controller.held == register.factory_entry
  claim @nodes[id].controller.role is :reader(role)
    and role.phase == :idle
    and role.round.tag == 0
    and role.round.replies == List.filled(@size(), none)

  // No other controller changes, nor any message, nor who's plugged in.
  claim @nodes.size == (old @nodes).size
    and every other, node in @nodes { other == id or node == (old @nodes)[other] }

  claim identical(@network, old @network) and @now == old @now

  // It never grants trust, or begins a trusted period again.
  claim @trust.since is none or @trust.since == old @trust.since

  @has_swapped = true
  @last_serial += 1
  @nodes[id] = Node { controller: Controller(id, @size()), serial: @last_serial }
  @note(:replaced(id))
  @trust.note_swap(id, @snapshot())
  if @trust.since is not none { @review_trust() }
}

// For a read that begins now, and for each trusted one that has yet to choose its entry. Until the
// first swap, no controller has gone back to an older entry without a fault, so none is at risk.
fn Simulation.outlooks(self) -> List<Outlook> {
  if not @has_swapped { return [] }

  held: List<List<Entry>> = @nodes.map(node => [node.controller.held])
  var outlooks: List<Outlook> = [
    Outlook { allowed: @history.writes[@history.floor..], reports: held },
  ]
  for id, node in @nodes {
    call = node.call else continue
    if node.controller.role is :reader(role)
        and role.phase == :collecting
        and @trust.covers(call.began_at) {
      reports = List.filled_by(@size(), sender => held[sender] + @answers_to(id, sender))
      outlooks.push(Outlook { allowed: @history.writes[call.floor..], reports })
    }
  }

  outlooks
}

// What one controller has told another's open round, whether or not that has arrived.
fn Simulation.answers_to(self, id: Size, sender: Size) -> List<Entry> {
  round = @nodes[id].controller.round()
  var answers = List<Entry>()
  if round.replies[sender] is some(counted) { answers.push(counted) }
  for envelope in @network.queue {
    if (envelope.sender, envelope.recipient, envelope.asker) == (sender, id, @nodes[id].serial)
        and envelope.message is :reply(reply)
        and reply.tag == round.tag {
      answers.push(reply.held)
    }
  }

  answers
}
