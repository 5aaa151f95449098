import ../helpers { Recorder, steady }

with Journal = Recorder {}

test "garble replaces as many messages as it says, and nothing else" (seed: u64) {
  limit = each(0..=4)
  before = storing()
  var simulation = copy before
  simulation.corrupt(:garble(limit), seed)

  queue = simulation.network.queue
  expect Journal.events().last()
    == if limit == 0 { :nothing_garbled } else { :corrupted(:garbled(min(limit, 3))) }
  expect queue.count(envelope => not before.network.queue.has(envelope)) == min(limit, 3)
  expect queue.map(envelope => (envelope.sender, envelope.recipient, envelope.due)).sorted()
    == [(0, 0, 3), (0, 1, 3), (0, 2, 3)]
  expect simulation.nodes == before.nodes
  expect (simulation.trust.since is none) == (limit > 0)
}

test "garble changes every message that it counts, at any point in an operation" (seed: u64) {
  var simulation = Simulation(steady)
  simulation.start_write(25)
  simulation.start_read(1)
  simulation.wait(each(0..4))
  before = copy simulation.network.queue
  simulation.corrupt(:garble(100), seed)

  expect Journal.events().last() == :corrupted(:garbled(6))
  expect simulation.network.queue.all(envelope => not before.has(envelope))
}

test "garble may hit any of the queued messages" {
  before = storing()
  var recipients = Set<Size>()
  for seed in 0..30 {
    var simulation = copy before
    simulation.corrupt(:garble(1), u64(seed))
    for envelope in simulation.network.queue {
      if not before.network.queue.has(envelope) { recipients.add(envelope.recipient) }
    }
  }

  expect recipients.size == 3
}

test "garbage is made to rival the version that's in use" {
  var simulation = Simulation(steady)
  for tariff in 0..40 {
    simulation.start_write(u32(tariff))
    simulation.wait(4)
  }

  in_use = simulation.writer().issuer.latest
  garbage = List.filled_by(50, seed => {
    simulation.corrupt(:scramble(1), u64(seed))
    simulation.nodes[1].controller.held.version
  })

  expect garbage.any(version => version.label == in_use.label and version.beats(in_use))
}

test "max-counter fills one controller's counters, and changes nothing else" {
  id = each(0..3)
  var simulation = storing()
  var expected = copy simulation.nodes
  expected[id].controller.held.version.counter = 15
  if edit expected[id].controller.role is :writer(role) { role.issuer.latest.counter = 15 }

  simulation.corrupt(:max_counter(id), 1)
  expect simulation.nodes == expected
  expect simulation.network.queue == storing().network.queue
}

test "scramble replaces one controller's memory, and it forgets what it was asked" (seed: u64) {
  id = each(0, 1)
  var before = storing()
  before.tick()
  before.start_read(1)
  var simulation = copy before
  simulation.corrupt(:scramble(id), seed)

  victim = simulation.nodes[id]
  expect victim.call is none
  expect victim.controller.held != before.nodes[id].controller.held
  expect (simulation.writer().issuer.rivals != before.writer().issuer.rivals) == (id == writer_id)
  for other in 0..3 {
    expect other == id or simulation.nodes[other] == before.nodes[other]
  }

  expect simulation.network.queue == before.network.queue
}
