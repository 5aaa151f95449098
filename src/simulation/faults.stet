// Corrupts controllers and queued messages.
part of simulation

pub type Fault =
  | max_counter(id: Size)  // Fills the counter that a controller holds, and the writer's own.
  | scramble(id: Size)     // Replaces all of a controller's memory.
  | garble(limit: Size)    // Replaces that many queued messages, or all if there are fewer.

pub fn Simulation.corrupt(edit self, fault: Fault, seed: u64) {
  // Every fault that hits something ends trust, for a round trip at least.
  claim if fault is :garble(limit) and min(limit, (old @network.queue).size) == 0 {
    identical(@trust, old @trust) and identical(@history, old @history)
  } else {
    @trust.since is none
      and @trust.sound.is_empty()
      and @history.lookback_floor == old @history.floor
      and @trust.drained_at == @now + 2 * @network.conditions.max_delay
  }

  // Only a scramble of the writer touches its memo, or could fool it.
  claim if fault != :scramble(writer_id) and (old self).is_memo_true() { @is_memo_true() }

  var noise = Noise { rng: random.new(seed), real: @writer().issuer.latest }
  damage = match fault {
    :max_counter(id) => @fill_counters(id)
    :scramble(id) => @scramble(id, edit noise)
    :garble(limit) => @garble(limit, edit noise) else return @note(:nothing_garbled)
  }

  @note_fault()
  @note(:corrupted(damage))
}

fn Simulation.fill_counters(edit self, id: Size) -> Damage {
  edit victim = @nodes[id].controller
  victim.held.version.counter = versions.max_counter
  if edit victim.role is :writer(role) { role.issuer.latest.counter = versions.max_counter }
  :filled_counter(id)
}

fn Simulation.scramble(edit self, id: Size, edit noise: Noise) -> Damage {
  @nodes[id].controller = noise.controller(@nodes[id].controller)
  @nodes[id].call = none  // It has forgotten what it was asked to do.
  if id == writer_id { @has_reported_loss = false }
  :scrambled(id)
}

// The shuffle also changes the order of arrival within a tick, even with a limit of 0.
fn Simulation.garble(edit self, limit: Size, edit noise: Noise) -> Damage? {
  noise.rng.shuffle(edit @network.queue)
  count = try MessageCount.of(min(limit, @network.queue.size))
  for edit envelope in @network.queue[..count] {
    envelope.message = noise.message(envelope.message)
  }

  :garbled(count)
}

fn Simulation.note_fault(edit self) {
  @trust.note_fault(@now + @round_trip())
  @history.limit_lookback()
}
