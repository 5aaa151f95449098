// Corrupts controllers and queued messages.
part of simulation

pub fn Simulation.corrupt(edit self, fault: Fault, seed: u64) {
  // Every fault that hits something ends trust, for a round trip at least.
  claim if fault is :garble(limit) and min(limit, (old @network.queue).size) == 0 {
    identical(@trust, old @trust) and identical(@history, old @history)
  } else {
    @trust.since is none
      and @trust.sound.is_empty()
      and @history.lookback_floor == old @history.floor
      and @trust.drained_at == @now + 2 * @network.conditions.max_delay
  }

  // Only a scramble of the writer touches its memo, or could fool it.
  claim if fault != :scramble(writer_id) and (old self).is_memo_true() { @is_memo_true() }

  var noise = Noise { rng: random.new(seed), real: @writer().issuer.latest }
  match fault {
    :max_counter(id) => {
      edit victim = @nodes[id].controller
      victim.held.version.counter = versions.max_counter
      if edit victim.role is :writer(role) { role.issuer.latest.counter = versions.max_counter }
    }
    :scramble(id) => {
      @nodes[id].controller = noise.controller(@nodes[id].controller)
      @nodes[id].call = none  // It has forgotten what it was asked to do.
      if id == writer_id { @has_reported_loss = false }
    }
    :garble(limit) => {
      noise.rng.shuffle(edit @network.queue)
      count = min(limit, @network.queue.size)
      for edit envelope in @network.queue[..count] {
        envelope.message = noise.message(envelope.message)
      }

      if count > 0 { @note_fault() }
      return @note(:corrupted(:garble(count)))
    }
  }

  @note_fault()
  @note(:corrupted(fault))
}

fn Simulation.note_fault(edit self) {
  @trust.note_fault(@now + @round_trip())
  @history.limit_lookback()
}
