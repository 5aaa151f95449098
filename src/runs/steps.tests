// Helpers that make up a scenario's steps, play them and look at the events.
import random
import ../events { Event, Journal }
import ../helpers { Recorder }
import ../network { Conditions, LossPercent }
import ../rounds { ClusterSize }
import ../scenario { Step, play }
import ../simulation { Setup }

pub fn record(setup: Setup, steps: [Step]) -> Recorder {
  var recorder = Recorder {}
  with Journal = edit recorder { play(setup, steps) }
  recorder
}

pub fn events_of(setup: Setup, steps: [Step]) -> List<Event> { record(setup, steps).events() }

pub fn cluster(controllers: ClusterSize, seed: u64, loss: LossPercent = 20) -> Setup {
  Setup { controllers, conditions: Conditions { max_delay: 4, loss }, seed }
}

// A step of any kind, on small numbers, so that controllers and tariffs often coincide.
fn random_step(edit rng: random.Rng, controllers: ClusterSize) -> Step {
  id = rng.below(controllers)
  match rng.below(16) {
    0 | 1 => :start_write(u32(rng.below(3)))
    2 | 3 | 4 => :start_read(rng.between(1, controllers - 1))
    5 | 6 => :traffic(rng.below(5))
    7 | 8 => :wait(rng.below(8))
    9 => :unplug(id)
    10 | 11 | 12 => :plug(id)
    13 => :corrupt(:max_counter(id))
    14 => :corrupt(:scramble(id))
    else => :corrupt(:garble(rng.below(20)))
  }
}

pub fn random_steps(seed: u64, controllers: ClusterSize) -> List<Step> {
  var rng = random.new(seed)
  List.filled_by(40, _ => random_step(edit rng, controllers))
}

pub fn without_faults(steps: [Step]) -> List<Step> { steps.filter(step => step is not :corrupt(_)) }

pub fn with_swaps(steps: [Step], controllers: ClusterSize, edit rng: random.Rng) -> List<Step> {
  var mixed = List<Step>()
  for step in steps {
    mixed.push(step)
    while rng.below(3) == 0 { mixed.push(:replace(rng.between(1, controllers - 1))) }
  }

  mixed
}

pub fn plug_everyone(controllers: ClusterSize) -> List<Step> {
  List.filled_by(controllers, id => Step.plug(id))
}

pub fn expect_trusted_reads_right(events: [Event]) {
  for event in events {
    if event is :answered(reading) and reading.was_trusted { expect reading.answer is :right(_) }
  }
}
