// Whole runs with faults, which writes have to heal.
import ../events { Journal }
import ../helpers { Recorder }
import ./auditor { Auditor, SmallCluster }

with Journal = Recorder {}

test "an independent audit agrees with every verdict, and finds trusted reads right" (
  controllers: SmallCluster,
  seed: u64,
) {
  var auditor = Auditor(controllers, seed)
  for _ in 0..10 {
    auditor.run(auditor.rng.below(100))
    auditor.corrupt()
  }

  auditor.expect_trusted_reads(writes: true)  // Rule 7.
}
