// Whole runs with faults, which writes have to heal.
import server/scenarios { CommandResult, run_command }
import ../events { Answer, Journal }
import ../helpers { Recorder, answers, steady }
import ../main { expect_played, steady_network, with_tool }
import ../rounds { ClusterSize }
import ../scenario { Step }
import ../simulation { Setup }
import ./auditor { Auditor, SmallCluster }
import ./steps { cluster, events_of, expect_trusted_reads_right, plug_everyone, random_steps }

with Journal = Recorder {}

// Full counters.

test "the summary says when reads became trustworthy again" with scenarios {
  input = "write 25\nmax-counter 0\nmax-counter 1\nread 1\nwrite 30\nread 2"
  with_tool(() => {
    expect run_command("-n 3 {steady_network} play -", input: input) == CommandResult {
      stdout: """
             4  wrote 25 as L1.1
             4  FAULT: controller 0's counter is set to its maximum
             4  FAULT: controller 1's counter is set to its maximum
             8  controller 1 read 25 (began at 4)
            10  L1.15 is full, so the writer makes label L2
            12  wrote 30 as L2.0
            12  RECOVERED: reads that begin from now on are trustworthy
            16  controller 2 read 30 (began at 12)
            18  the run ends, and reads are trustworthy

        Writes: 2, with 1 new label
        Reads while trustworthy: 1 right, 0 uncertain, 0 wrong
        Reads while in doubt: 1 right, 0 uncertain, 0 wrong
        In doubt from tick 4, and after 1 write, trustworthy again at tick 12

        """,
    }
  })
}

test "one write recovers from every counter at its maximum" (seed: u64) {
  var steps: List<Step> = [:start_write(25), :finish(0)]
  for id in 0..5 { steps.push(:corrupt(:max_counter(id))) }
  steps += [:start_write(30), :finish(0)]
  for id in 1..5 { steps.push(:start_read(id)) }

  events = events_of(cluster(5, seed), steps)
  expect events.any(event => event is :relabeled(before, _) and before.counter == 15)
  expect answers(events) == List.filled(4, Answer.right(30))
}

test "a full counter on a stale controller brings back an old tariff" with scenarios {
  script = "write 25\nunplug 2\nwrite 30\nmax-counter 2\nplug 2\nunplug 0\nread 1\n"
    + "plug 0\nwrite 35\nread 2"
  expect_played("-n 3", script, """
         4  wrote 25 as L1.1
         4  controller 2 is unplugged
         8  wrote 30 as L1.2
         8  FAULT: controller 2's counter is set to its maximum
         8  controller 2 is plugged in
         8  controller 0 is unplugged
        12  controller 1 read 25, which is WRONG (began at 8)
        12  controller 0 is plugged in
        14  L1.2 has a rival, so the writer makes label L2
        16  wrote 35 as L2.0
        16  RECOVERED: reads that begin from now on are trustworthy
        20  controller 2 read 35 (began at 16)
        22  the run ends, and reads are trustworthy

    Writes: 3, with 1 new label
    Reads while trustworthy: 1 right, 0 uncertain, 0 wrong
    Reads while in doubt: 0 right, 0 uncertain, 1 wrong
    In doubt from tick 8, and after 1 write, trustworthy again at tick 16

    """)
}

test "a full counter on a stale controller misleads reads until the next write" (seed: u64) {
  events = events_of(cluster(3, seed), [
    :unplug(2),
    :start_write(25),
    :finish(0),
    :wait(10),
    :corrupt(:max_counter(2)),
    :plug(2),
    :unplug(0),
    :start_read(1),
    :finish(1),
    :plug(0),
    :start_write(30),
    :finish(0),
    :start_read(1),
  ])
  expect answers(events) == [:wrong(0), :right(30)]
}

// Garbage.

test "the garbage that a fault leaves depends on the seed" {
  // With no writes, a reader can only come by a new tariff from garbage.
  steps: List<Step> = [:corrupt(:scramble(1)), :unplug(0), :start_read(2)]
  seen = List.filled_by(50, seed => answers(events_of(Setup { ..steady, seed: u64(seed) }, steps)))
  expect Set.of(seen).size >= 5
}

test "no more messages are garbled than were asked for, or than are queued" {
  garbled = events_of(cluster(5, 1, loss: 0), [
    :start_write(25),
    :corrupt(:garble(2)),
    :corrupt(:garble(9)),
  ])
  expect garbled[..2] == [:corrupted(:garbled(2)), :corrupted(:garbled(5))]
}

test "a garble that hits nothing is in the timeline, but causes no doubt" with scenarios {
  script = "write 25\nwait 5\ngarble 3\nread 1"
  expect_played("-n 3", script, """
         4  wrote 25 as L1.1
         9  FAULT: 0 queued messages are garbled
        13  controller 1 read 25 (began at 9)
        15  the run ends, and reads are trustworthy

    Writes: 1, with 0 new labels
    Reads while trustworthy: 1 right, 0 uncertain, 0 wrong

    """)
}

// Rivals that are out of reach.

test "a rival on an unplugged controller keeps reads in doubt, however right they are" (seed: u64) {
  events = events_of(cluster(3, seed), [:unplug(2), :corrupt(:max_counter(2)), :traffic(10)])
  expect answers(events).all(answer => answer is :right(_))
  expect not events.has(:trusted)
  expect events.last() == :ended(:risk(:leftover(:controller(2))))
}

test "the summary says why reads aren't trustworthy yet" with scenarios {
  with_tool(() => {
    expect run_command(
      "-n 3 {steady_network} -q play -",
      input: "unplug 2\nscramble 2\nwrite 25",
    ).stdout
      .ends_with(
        "tick 0, and after 1 write, NOT trustworthy yet, since controller 2 has a leftover version\n"
      )
    expect not run_command("-n 3 {steady_network} -q play -", input: "garble 5").stdout
      .contains("doubt")
  })
}

// Random runs with faults.

// The first write shows the writer every rival, and the second beats them all.
test "with no loss, two writes on a quiet network recover from total corruption" (
  controllers: ClusterSize,
  seed: u64,
) {
  var steps: List<Step> = [:traffic(2)]
  for id in 0..controllers { steps.push(:corrupt(:scramble(id))) }
  steps += [:corrupt(:garble(1000)), :wait(200)]
  steps += [:start_write(25), :finish(0), :wait(10), :start_write(30), :finish(0), :wait(10)]
  steps.push(:start_read(1))

  events = events_of(cluster(controllers, seed, loss: 0), steps)
  expect events.last_items(2) is [:answered(reading), :ended(none)]
    and reading.answer == :right(30)
    and reading.was_trusted
}

test "trusted reads are right, and traffic restores trust, whatever came before" (
  controllers: ClusterSize,
  seed: u64,
) {
  var steps = random_steps(seed, controllers) + plug_everyone(controllers)
  steps += [:traffic(20), :start_read(1)]

  events = events_of(cluster(controllers, seed), steps)
  expect_trusted_reads_right(events)
  expect events.any(event => event is :answered(reading) and reading.was_trusted)
  expect events.last() == :ended(none)
}

test "an independent audit agrees with every verdict, and finds trusted reads right" (
  controllers: SmallCluster,
  seed: u64,
) {
  var auditor = Auditor(controllers, seed)
  for _ in 0..10 {
    auditor.run(auditor.rng.below(100))
    auditor.corrupt()
  }

  auditor.expect_trusted_reads(writes: true)  // Rule 7.
}
