// The steps that drive a simulation.
import random
import ./controller { writer_id }
import ./register { Tariff }
import ./simulation { Fault, Setup, Simulation }

pub type Step =
  | start_write(Tariff)
  | start_read(id: Size)
  | finish(id: Size)  // Waits for that controller's operation.
  | traffic(writes: Size)
  | wait(ticks: Size)
  | idle(ticks: Size)  // Nothing is written, while the others read at random.
  | unplug(id: Size)
  | plug(id: Size)
  | replace(id: Size)  // Swaps a reader for a new one from the factory.
  | corrupt(Fault)

// How many writes these steps ask for. Enough `traffic` can ask for more than fit in an Int.
pub fn writes_asked(steps: [Step]) -> i128 {
  var asked: i128 = 0
  for step in steps {
    if step is :start_write(_) { asked += 1 }
    if step is :traffic(writes) { asked += writes }
  }

  asked
}

type Player { simulation: Simulation, rng: random.Rng }

// Takes the steps, and tells the Journal what happens.
pub fn play(setup: Setup, steps: [Step]) {
  var player = Player { simulation: Simulation(setup), rng: random.stream(setup.seed, 1) }
  for step in steps { player.perform(step) }
  player.simulation.note_script_over()
  player.finish_repair()
  for id in 0..setup.controllers { player.perform(:finish(id)) }
  player.simulation.end()
}

fn Player.perform(edit self, step: Step) {
  match step {
    :start_write(tariff) => if @make_ready(writer_id) { @simulation.start_write(tariff) }
    :start_read(id) => if @make_ready(id) { @simulation.start_read(id) }
    :finish(id) => if not @await_idle(id) { @simulation.note(:stuck(id)) }
    :traffic(writes) => @run_traffic(writes)
    :wait(ticks) => for _ in 0..ticks { @simulation.tick() }
    :idle(ticks) => for _ in 0..ticks { @tick_with_reads() }
    :unplug(id) => @simulation.unplug(id)
    :plug(id) => @simulation.plug(id)
    :replace(id) => @simulation.replace_reader(id)
    :corrupt(fault) => @simulation.corrupt(fault, @rng.next())
  }
}

// Lets a controller's operation end. Returns false if it can't, for want of a majority.
fn Player.await_idle(edit self, id: Size) -> Bool {
  while @simulation.is_busy(id) and @simulation.can_reach_majority(id) { @simulation.tick() }
  not @simulation.is_busy(id)
}

// No step waits for a repair, but the end of the run does, as it would for a write.
fn Player.finish_repair(edit self) {
  while @simulation.is_repairing(writer_id) {
    if not @simulation.can_reach_majority(writer_id) { return @simulation.note(:stuck(writer_id)) }
    @simulation.tick()
  }
}

// A controller does one operation at a time.
fn Player.make_ready(edit self, id: Size) -> Bool {
  is_ready = @await_idle(id)
  if not is_ready { @simulation.note(:skipped(id)) }
  is_ready
}

// Writes rising tariffs, with a pause before each, while the other controllers read at random. It
// returns as the last write ends, so there are messages in the queue for a fault to hit.
fn Player.run_traffic(edit self, writes: Size) {
  for _ in 0..writes {
    for _ in 0..@rng.below(3 * @simulation.round_trip()) { @tick_with_reads() }
    if not @make_ready(writer_id) { return }
    @simulation.start_write(@simulation.latest_tariff() +% 1)
    if not @simulation.can_reach_majority(writer_id) { return @simulation.note(:stuck(writer_id)) }
    while @simulation.is_busy(writer_id) { @tick_with_reads() }
  }
}

fn Player.tick_with_reads(edit self) {
  for id in writer_id + 1..@simulation.size() {
    if @simulation.is_busy(id) or @rng.below(2 * @simulation.round_trip()) != 0 { continue }
    if @simulation.can_reach_majority(id) { @simulation.start_read(id) }
  }

  @simulation.tick()
}
