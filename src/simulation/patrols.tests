import ../helpers { Recorder, entry, patrolled }

with Journal = Recorder {}

fn Simulation.stores(self) -> List<(Int, Entry)> {
  @network.queue.filter_map(envelope => {
    if envelope.message is :request(_, :store(sent)) { (envelope.recipient, sent) } else { none }
  })
}

test "a patrol goes to everyone once, at each multiple of the period, and leaves no trace" {
  var simulation = Simulation(patrolled)
  before = copy simulation.nodes
  for now in 1..=35 {
    simulation.tick()
    everyone = List.filled_by(3, id => (id, register.factory_entry))
    expect simulation.stores() == if now % 10 == 0 { everyone } else { [] }
    expect simulation.is_idle(writer_id)
  }

  expect simulation.nodes.map(node => node.controller.held) == before.map(n => n.controller.held)
  expect Journal.events().is_empty()
}

test "a busy writer sends no patrol, and one whose write ends on that tick sends the new entry" {
  (began_at, sent) = each((9, 0), (6, 3))
  var simulation = Simulation(patrolled)
  simulation.wait(began_at)
  simulation.start_write(25)
  simulation.wait(10 - began_at)
  expect simulation.stores() == List.filled_by(sent, id => (id, entry(1, [0], 1, 25)))
}

test "a patrol brings a controller that fell behind up to date" {
  var simulation = Simulation(patrolled)
  simulation.unplug(2)
  simulation.start_write(25)
  simulation.wait(4)
  simulation.plug(2)
  simulation.wait(6)
  expect simulation.nodes[2].controller.held == register.factory_entry
  simulation.tick()
  expect simulation.nodes[2].controller.held == entry(1, [0], 1, 25)
}

test "replies to a patrol don't count in the write that follows it" {
  var simulation = Simulation(patrolled)
  simulation.wait(11)
  simulation.start_write(25)
  simulation.tick()
  expect simulation.writer().phase == :collecting(25)
  expect simulation.writer().round.answers().is_empty()
}

test "a patrol stands in for a write only if it's sent after the fault" {
  var simulation = Simulation(patrolled)
  simulation.wait(11)
  simulation.note_fault()
  simulation.wait(8)
  expect simulation.trust.since is none
  simulation.tick()
  expect simulation.trust.since == 20
}

test "after a patrol, trust still waits for late replies" {
  var simulation = Simulation(patrolled)
  simulation.wait(9)
  simulation.note_fault()
  simulation.tick()
  expect simulation.doubt() == :late_replies
}

test "a scrambled writer sends nothing of its own until it's asked for a write" (seed: u64) {
  var simulation = Simulation(patrolled)
  simulation.corrupt(:scramble(0), seed)
  simulation.wait(9)
  while simulation.is_busy(writer_id) { simulation.tick() }
  simulation.wait(2)
  for _ in 0..30 {
    simulation.tick()
    expect simulation.network.queue.is_empty()
  }

  expect Journal.events().count(event => event == :lost_tariff) == 1
  expect simulation.trust.since is none

  simulation.start_write(25)
  simulation.wait(30)
  while simulation.now % 10 != 0 { simulation.tick() }
  expect simulation.stores().map(((_, sent)) => sent.tariff) == [25, 25, 25]
}
