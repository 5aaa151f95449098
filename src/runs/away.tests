// Whole runs in which a controller is away for many writes.
import random
import ../events { Journal }
import ../helpers { Recorder }
import ../simulation { controller_of }
import ./auditor { Auditor }

with Journal = Recorder {}

// The auditor's tariffs number the writes, and with no fault, each write makes one version.
test "with loss and delay, a controller can be away for 512 writes from its oldest version" (
  seed: u64,
) {
  var rng = random.stream(seed, 2)
  var auditor = Auditor(rng.between(3, 5), seed, delay: 6, loss: 40)

  // It leaves around the end of label L2, where being one write behind matters most.
  leaves_at = rng.between(30, 35)
  while auditor.asked.size <= leaves_at { auditor.run(1) }
  auditor.simulation.unplug(2)
  tariffs = controller_of(auditor.simulation, 2).entries().map(kept => kept.tariff)
  oldest = tariffs.filter(tariff => tariff != 0).min() else panic("it has heard of a write")

  while auditor.newest_known < oldest + 512 or auditor.simulation.is_busy(0) {
    auditor.run(1, writes: auditor.asked.last() != oldest + 512)
    expect auditor.is_trusted
  }

  // The writer forgets its label within the next 16 writes, unless it comes back.
  comes_back = rng.below(2) == 0
  if comes_back {
    auditor.simulation.plug(2)
    auditor.simulation.unplug(1)
    auditor.run(200, writes: false)
  } else {
    while auditor.newest_known < oldest + 528 { auditor.run(1) }
  }

  expect Journal.events().has(:doubted(:leftover(:controller(2)))) == not comes_back
}
