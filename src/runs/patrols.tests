// Whole runs with patrols and repairs.
import random
import ../events { Journal }
import ../helpers { Recorder }
import ./auditor { Auditor, SmallCluster }

with Journal = Recorder {}

test "the audit holds with patrols too, and trust comes back with no write" (
  controllers: SmallCluster,
  seed: u64,
) {
  var rng = random.stream(seed, 2)
  var auditor = Auditor(controllers, seed, patrol: rng.between(1, 30))
  for _ in 0..10 {
    auditor.run(rng.below(100), writes: rng.below(3) == 0)
    auditor.corrupt()
  }

  auditor.expect_trusted_reads(writes: false)  // Rule 9.
}
