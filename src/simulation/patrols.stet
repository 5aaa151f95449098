// Runs the writer's patrols, and the repairs that they lead to.
part of simulation

pub fn Simulation.note_script_over(edit self) { @is_script_over = true }

fn Simulation.may_patrol_or_repair(self) -> Bool { @patrol_period > 0 and not @is_script_over }

fn Simulation.is_patrol_due(self) -> Bool {
  @may_patrol_or_repair() and @now % @patrol_period == 0 and @is_idle(writer_id)
}

fn Simulation.patrol(edit self) {
  // It brings in no leftover. If it changes what's sound, trust is reviewed.
  claim if not @needs_review {
    not old @needs_review and identical(@trust, old @trust) and every entry: Entry {
      if @has_anywhere(entry) { (old self).has_anywhere(entry) or @trust.sound.has(entry) }
    }
  }

  // It changes no controller, and so uses up no version. All that it sends is the writer's last
  // entry.
  claim identical(@nodes, old @nodes)
  claim every envelope in @network.queue {
    (old @network.queue).has(envelope)
      or (envelope.message is :request(_, :store(sent)) and sent == @writer().memo.last_entry())
  }

  request = @nodes[writer_id].controller.patrol() else {
    if not replace(edit @has_reported_loss, true) { @note(:lost_tariff) }
    return
  }

  for recipient in 0..@size() { @network.send(@now, writer_id, recipient, request) }

  // The first patrol since a fault stands in for a write, unless there has been one.
  entry = request.entry() else panic("a patrol is always a store")
  if @trust.sound.last() != entry {
    @trust.note_sound(entry)
    @needs_review = true
  }
}

// The history doesn't hear of a repair, since its tariff is that of the last write, which is done.
fn Simulation.repair_if_rival(edit self, id: Size, reporter: Size, shown: Entry) {
  if not @nodes[id].controller.start_repair(shown) { return }
  @note(:rival_reported(reporter, shown.version))
  @begin_call(id, is_repair: true)
}

// Whether the writer's tariff for patrols and repairs, if it has one, is the last one asked for.
spec fn Simulation.is_memo_true(self) -> Bool {
  @nodes.get(writer_id)?.controller.role is some(:writer(role))
    and (role.memo.tariff() is none or role.memo.tariff() == @history.latest())
}
