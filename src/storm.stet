// A ready-made scenario: ordinary traffic, then several faults at once, and then more traffic.
import cli
import random
import ./rounds { ClusterSize }
import ./scenario { Step }

pub data Storm {
  before: Size = 3,        // how many writes come before the faults
  after: Size = 6,         // how many writes follow them
  scramble: Size = 2,      // how many controllers have their memory scrambled
  max_counters: Size = 2,  // how many have their counters set to the maximum
  garble: Size = 4,        // the most queued messages that are garbled
  idle: Size = 0,          // how many ticks pass after the faults, with reads but no writes
}

pub Storm is cli.Cli { idle as "--idle TICKS" }

// Returns none if the storm names more controllers than there are.
pub fn Storm.steps(self, controllers: ClusterSize, seed: u64) -> List<Step>? {
  if max(@scramble, @max_counters) > controllers { return none }

  // A read has just begun when the faults strike, so that its requests are in the queue.
  var steps: List<Step> = [:traffic(@before), :start_read(1)]
  var rng = random.stream(seed, 2)
  ids = List.filled_by(controllers, id => id)
  for id in rng.sample(ids, @scramble) { steps.push(:corrupt(:scramble(id))) }
  for id in rng.sample(ids, @max_counters) { steps.push(:corrupt(:max_counter(id))) }
  if @garble > 0 { steps.push(:corrupt(:garble(@garble))) }
  if @idle > 0 { steps.push(:idle(@idle)) }
  steps.push(:traffic(@after))
  steps
}
