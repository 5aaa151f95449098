// What the tests of the simulation's parts share.
import ./helpers { entry, steady }
import ./versions { Issuer }

fn Simulation.wait(edit self, ticks: Size) {
  for _ in 0..ticks { @tick() }
}

fn Simulation.doubt(self) -> trust.Doubt? { @trust.doubt(@now, @snapshot()) }

// One tick before the end of the first write after a fault. Every controller holds its entry.
fn nearly_recovered() -> Simulation {
  var simulation = Simulation(steady)
  simulation.corrupt(:max_counter(0), 1)
  simulation.start_write(25)
  simulation.wait(3)
  simulation
}

const leftover = entry(1, [0], 15, 0)

// A write whose three stores are in the queue.
fn storing() -> Simulation {
  var simulation = Simulation(steady)
  simulation.start_write(1_000_000)
  simulation.wait(2)
  simulation
}

// The rest is all that the auditor may see or change inside a simulation.

pub fn controller_of(simulation: Simulation, id: Size) -> read Controller {
  simulation.nodes[id].controller
}

// Makes the messages on fast links, which go by sender and recipient, arrive at the next tick.
pub fn hurry(edit simulation: Simulation, is_fast: fn(Size, Size) -> Bool) {
  for edit envelope in simulation.network.queue {
    if is_fast(envelope.sender, envelope.recipient) { envelope.due = simulation.now + 1 }
  }
}

pub fn set_issuer(edit simulation: Simulation, issuer: Issuer) {
  if edit simulation.nodes[writer_id].controller.role is :writer(role) { role.issuer = issuer }
}
