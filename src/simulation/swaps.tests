import ../helpers { Recorder, answers, steady }

with Journal = Recorder {}

test "a swap leaves a factory controller, and changes no other, and no message" (seed: u64) {
  var before = storing()
  before.tick()
  before.corrupt(:scramble(2), seed)
  if not before.is_busy(2) { before.start_read(2) }
  var simulation = copy before
  simulation.replace_reader(2)

  expect simulation.nodes[2].controller == Simulation(steady).nodes[2].controller
  expect simulation.nodes[2].call is none
  expect simulation.nodes[..2] == before.nodes[..2]
  expect simulation.network.queue == before.network.queue
}

test "slow replies to the old controller don't count in the new one's read" {
  // The old one is left with replies on their way to its query, or to its write-back.
  var simulation = Simulation(steady)
  simulation.start_read(2)
  simulation.wait(each(1, 3))
  slow = replace(edit simulation.network.queue, [])
  simulation.replace_reader(2)
  simulation.start_write(25)
  simulation.wait(4)

  simulation.start_read(2)
  simulation.wait(each(0..4))
  simulation.network.queue = slow + simulation.network.queue
  simulation.wait(4)
  expect Journal.events().last() is some(:answered(reading))
    and reading.was_trusted
    and reading.answer == :right(25)
}

test "a new controller answers a request that was queued for the old one" {
  var simulation = storing()
  simulation.unplug(1)
  simulation.replace_reader(2)
  simulation.wait(2)
  expect Journal.events().last() == :wrote(simulation.nodes[2].controller.held)
}

test "a swap doesn't hold up a recovery whose write has gone out" {
  var simulation = nearly_recovered()
  simulation.replace_reader(2)
  simulation.tick()
  expect simulation.trust.since == 4
}

test "trust ends with a read that counted the old controller, and is on too few others" {
  // The write gets no further than controller 1, and the read passes it on to controller 2.
  var simulation = storing()
  simulation.network.queue.retain(envelope => envelope.recipient == 1)
  simulation.unplug(0)
  simulation.start_read(1)
  simulation.wait(3)
  simulation.replace_reader(2)
  expect simulation.trust.since is not none
  simulation.tick()
  expect answers(Journal.events()) == [:right(1_000_000)]
  expect Journal.events().last() == :doubted(:too_few_copies)
}

test "a swap ends trust in an open read that has an old answer from a controller that's caught up" {
  // Controller 1 misses the write. It has only its own answer, or that's still on its way.
  var simulation = Simulation(steady)
  simulation.unplug(1)
  simulation.start_write(25)
  simulation.wait(4)
  simulation.plug(1)
  simulation.start_read(1)
  simulation.network.queue.retain(envelope => envelope.recipient == 1)
  simulation.wait(each(1, 2))
  simulation.nodes[1].controller.held = simulation.nodes[0].controller.held
  simulation.unplug(0)
  simulation.replace_reader(2)
  expect Journal.events().last() == :doubted(:too_few_copies)

  // Reads that begin later are safe, so trust is back at once, but not for this one. Here the new
  // controller is the next to answer it.
  simulation.network.queue.retain(
    envelope => envelope.sender == 1 and envelope.message is :reply(_)
  )
  simulation.network.send(simulation.now, 1, 2, :request(1, :query))
  simulation.wait(6)
  expect simulation.trust.since is not none
  expect Journal.events().last()
    == :answered(Reading { reader: 1, began_at: 4, answer: :wrong(0), was_trusted: false })
}

// This runs into the test's limit on steps if each swap, write or read searches the whole history.
// So don't give it a time limit, which would lift that.
test "recoveries from swaps are no slower after a million writes" {
  var simulation = Simulation(steady)
  for _ in 0..1_000_000 { simulation.history.begin_write(0) }
  simulation.start_write(1)
  simulation.wait(4)

  for tariff in 2..=20_000 {
    for id in [1, 2] { simulation.replace_reader(id) }
    simulation.start_write(u32(tariff))
    simulation.wait(3)
    simulation.start_read(1)
    simulation.wait(4)
    expect simulation.trust.since == simulation.now - 3
  }
}
