// Whole runs in which readers are swapped for new ones.
import ../events { Journal }
import ../helpers { Recorder }
import ../simulation { set_issuer }
import ../versions { Issuer }
import ./auditor { Auditor, SmallCluster }

with Journal = Recorder {}

test "the audit holds while readers are swapped, and trust comes back when that stops" (
  controllers: SmallCluster,
  seed: u64,
) {
  patrol = each(0, 15)
  var auditor = Auditor(controllers, seed, patrol)
  for _ in 0..60 {
    auditor.run(auditor.rng.below(20), writes: auditor.rng.below(3) > 0)
    if auditor.rng.below(20) == 0 { auditor.corrupt() }
    auditor.swap()
  }

  auditor.expect_trusted_reads(writes: patrol == 0)
}

test "whatever labels are in use, a swap ends trust only by leaving too few copies" (
  controllers: SmallCluster,
  seed: u64,
  in_use: Issuer,
) {
  var auditor = Auditor(controllers, seed, patrol: each(0, 15))
  set_issuer(edit auditor.simulation, in_use)
  auditor.simulation.corrupt(:scramble(1), seed)
  auditor.catch_up()
  for _ in 0..10 {
    auditor.run_until(audit => audit.is_trusted)
    auditor.swap()
    expect Journal.events().last() is some(:replaced(_) | :doubted(:too_few_copies))
    if auditor.rng.below(2) == 0 { auditor.corrupt() }
    auditor.run(auditor.rng.below(50))
  }
}
