// Shows `trust` all that the controllers and the network hold, and reports what it decides.
part of simulation

fn Simulation.review_trust(edit self) {
  claim if @trust.since is not none { @has_no_leftover() }
  claim if old @trust.since is none { (@trust.since is not none) == @has_recovered() }

  change = @trust.review(@now, @snapshot()) else return
  match change {
    :regained => @note(:trusted)
    :lost(risk) => {
      // As after a fault, `judge` looks back no further than this. If a lucky read then rules out
      // too much, the outlooks show it.
      if @has_swapped { @history.limit_lookback() }
      @note(:doubted(risk))
    }
  }
}

fn Simulation.snapshot(self) -> Snapshot {
  claim every entry: Entry {
    result.sightings.any(seen => seen.entry == entry) == @has_anywhere(entry)
  }

  var sightings = List<Sighting>()
  for id, node in @nodes {
    for entry in node.controller.entries() {
      sightings.push(Sighting { place: :controller(id), entry })
    }
  }

  for envelope in @network.queue {
    if envelope.message.entry() is some(entry) {
      sightings.push(Sighting { place: :network, entry })
    }
  }

  held = @nodes.map(node => node.controller.held)
  Snapshot { sightings, held, writer: @writer_activity(), outlooks: @outlooks() }
}

fn Simulation.writer_activity(self) -> Activity {
  if @is_idle(writer_id) {
    if @patrol_period > 0 and @writer().last_entry() is not none { :patrolling } else { :idle }
  } else {
    if @is_repairing(writer_id) { :repairing } else { :writing }
  }
}

// Whether any controller or queued message has this entry.
spec fn Simulation.has_anywhere(self, entry: Entry) -> Bool {
  (any node in @nodes { node.controller.keeps(entry) })
    or any envelope in @network.queue { envelope.message.carries(entry) }
}

spec fn Simulation.has_no_leftover(self) -> Bool {
  every entry: Entry {
    if @has_anywhere(entry) { @trust.sound.has(entry) }
  }
}

spec fn Simulation.is_trust_earned(self) -> Bool { @trust.since is none or @has_no_leftover() }

// What has to be so before trust comes back.
spec fn Simulation.has_recovered(self) -> Bool {
  @has_no_leftover()
    and @trust.sound.last() is some(latest)
    and @nodes[writer_id].controller.role.is_idle()
    and 2 * @nodes.count(node => node.controller.held == latest) > @nodes.size
    and @now >= @trust.drained_at
}
