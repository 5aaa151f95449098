// Whole runs in which readers are swapped for new ones.
import random
import server/scenarios { run_command }
import ../events { Journal }
import ../helpers { Recorder, answers, patrolled, steady }
import ../main { expect_played, with_tool, writes }
import ../rounds { ClusterSize }
import ../scenario { Step }
import ../simulation { Setup, set_issuer }
import ../versions { Issuer }
import ./auditor { Auditor, SmallCluster }
import ./steps {
  cluster, events_of, expect_trusted_reads_right, plug_everyone, random_steps, record, with_swaps,
  without_faults,
}

with Journal = Recorder {}

// Swaps that keep trust.

test "a new controller can read at once, and a swap is no fault" with scenarios {
  script = "write 25\nreplace 2\nread 2\nread 1"
  expect_played("-n 3", script, """
         4  wrote 25 as L1.1
         4  controller 2 is replaced
         8  controller 2 read 25 (began at 4)
        12  controller 1 read 25 (began at 8)
        14  the run ends, and reads are trustworthy

    Writes: 1, with 0 new labels
    Reads while trustworthy: 2 right, 0 uncertain, 0 wrong

    """)
}

test "a swap drops an open read, and leaves the new controller unplugged" with scenarios {
  script = "write 25\nunplug 2\nread 2\nwait 3\nreplace 2\nread 2\nplug 2\nwait 10"
  expect_played("-n 3", script, """
         4  wrote 25 as L1.1
         4  controller 2 is unplugged
         4  controller 2 is waiting for a majority
         7  controller 2 is replaced
         7  controller 2 is waiting for a majority
         7  controller 2 is plugged in
        13  controller 2 read 25 (began at 7)
        19  the run ends, and reads are trustworthy

    Writes: 1, with 0 new labels
    Reads while trustworthy: 1 right, 0 uncertain, 0 wrong

    """)
}

test "with a patrol after each swap, every reader can be replaced" with scenarios {
  script = "write 25\nreplace 1\nwait 11\nreplace 2\nwait 10\nreplace 3\n"
    + "wait 10\nreplace 4\nwait 10\nunplug 0\nread 4"
  expect_played("-n 5 --patrol 10", script, """
         4  wrote 25 as L1.1
         4  controller 1 is replaced
        15  controller 2 is replaced
        25  controller 3 is replaced
        35  controller 4 is replaced
        45  controller 0 is unplugged
        49  controller 4 read 25 (began at 45)
        51  the run ends, and reads are trustworthy

    Writes: 1, with 0 new labels
    Repairs: 0
    Reads while trustworthy: 1 right, 0 uncertain, 0 wrong

    """)
}

test "with an even number of controllers, one swap between writes causes no doubt, however busy" (
  seed: u64,
) {
  controllers = each(2, 4, 6)
  var rng = random.new(seed), steps = List<Step>()
  for _ in 0..10 {
    id = rng.between(1, controllers - 1)
    steps += [:traffic(2), :start_read(id), :wait(rng.below(8)), :replace(id), :start_read(id)]
    steps.push(:finish(id))
  }

  // Half of them are enough to meet every majority, so a write has a copy to spare.
  events = events_of(cluster(controllers, seed, loss: 0), steps)
  expect_trusted_reads_right(events)
  expect not events.any(event => event is :doubted(_))
}

// Swaps that leave too few copies.

test "swaps keep trust for as long as every majority has a controller with the tariff" {
  controllers = each(2..=7)
  swaps = each(1..controllers)
  tariff = each(u32(0), 25)
  var steps: List<Step> = [:start_write(tariff), :finish(0)]
  for id in 1..=swaps { steps.push(:replace(id)) }

  // A new controller's tariff is 0, so losing a write of 0 misleads nobody.
  events = events_of(Setup { ..steady, controllers }, steps)
  is_short = 2 * swaps > controllers and tariff != 0
  expect events.has(:doubted(:too_few_copies)) == is_short
  expect events.last() == :ended(if is_short { :risk(:too_few_copies) } else { none })
}

test "of four controllers, two may be swapped at once, but not three" with scenarios {
  script = "write 25\nreplace 1\nreplace 2\nread 3\nreplace 1\nreplace 2\nreplace 3"
  expect_played("-n 4", script, """
         4  wrote 25 as L1.1
         4  controller 1 is replaced
         4  controller 2 is replaced
         8  controller 3 read 25 (began at 4)
         8  controller 1 is replaced
         8  controller 2 is replaced
         8  controller 3 is replaced
         8  DOUBT: after a swap, a read could miss the latest tariff
        10  the run ends, and reads aren't trustworthy: too few controllers hold the latest tariff

    Writes: 1, with 0 new labels
    Reads while trustworthy: 1 right, 0 uncertain, 0 wrong
    Reads while in doubt: 0 right, 0 uncertain, 0 wrong
    In doubt from tick 8, and after 0 writes, NOT trustworthy yet, since too few controllers hold the latest tariff

    """)
}

test "swaps that leave too few copies end trust, until the tariff spreads again" with scenarios {
  script = "write 25\nreplace 1\nreplace 2\nunplug 0\nread 1\nplug 0\nread 1\nreplace 2\nreplace 1"
  expect_played("-n 3", script, """
         4  wrote 25 as L1.1
         4  controller 1 is replaced
         4  controller 2 is replaced
         4  DOUBT: after a swap, a read could miss the latest tariff
         4  controller 0 is unplugged
         8  controller 1 read 0, which is WRONG (began at 4)
         8  controller 0 is plugged in
        11  RECOVERED: reads that begin from now on are trustworthy
        12  controller 1 read 25 (began at 8)
        12  controller 2 is replaced
        12  controller 1 is replaced
        12  DOUBT: after a swap, a read could miss the latest tariff
        14  the run ends, and reads aren't trustworthy: too few controllers hold the latest tariff

    Writes: 1, with 0 new labels
    Reads while trustworthy: 0 right, 0 uncertain, 0 wrong
    Reads while in doubt: 1 right, 0 uncertain, 1 wrong
    In doubt from tick 4, and after 0 writes, trustworthy again at tick 11
    In doubt from tick 12, and after 0 writes, NOT trustworthy yet, since too few controllers hold the latest tariff

    """)
}

test "one swap is too many if the write reached a bare majority, and a write or a patrol mends that" {
  heal: Step = each(:start_write(30), :wait(10))
  var steps: List<Step> = [:unplug(1), :start_write(25), :finish(0), :replace(2), :plug(1), heal]
  run = record(patrolled, steps)
  expect run.ticks_of(:doubted(:too_few_copies)) == [4]
  expect run.ticks_of(:trusted) == [if heal is :wait(_) { 11 } else { 8 }]
}

test "trust ends with a write that counted the old controller, and is on too few others" {
  run = record(steady, [:unplug(1), :start_write(25), :wait(3), :replace(2), :finish(0)])
  expect run.ticks_of(:doubted(:too_few_copies)) == [4]
}

test "the writer has a write whose store it missed, so swaps can't lose it" with scenarios {
  script = "start write 25\nwait 2\nunplug 0\nwait 1\nplug 0\nwait 9\n"
    + "replace 1\nreplace 2\nread 1\nread 2"
  expect_played("-n 3", script, """
         2  controller 0 is unplugged
         3  controller 0 is plugged in
         4  wrote 25 as L1.1
        12  controller 1 is replaced
        12  controller 2 is replaced
        12  DOUBT: after a swap, a read could miss the latest tariff
        15  RECOVERED: reads that begin from now on are trustworthy
        16  controller 1 read 25 (began at 12)
        20  controller 2 read 25 (began at 16)
        22  the run ends, and reads are trustworthy

    Writes: 1, with 0 new labels
    Reads while trustworthy: 1 right, 0 uncertain, 0 wrong
    Reads while in doubt: 1 right, 0 uncertain, 0 wrong
    In doubt from tick 12, and after 0 writes, trustworthy again at tick 15

    """)
}

test "reads bring back a write whose store to the writer was lost" with scenarios {
  input = "write 25\nwait 50\nreplace 1\nreplace 2\nidle 1000"
  with_tool(() => {
    timeline = run_command("play - -n 3 --seed 21", input: input).stdout
    (_, some(recovered)) = timeline.cut_text("RECOVERED") else panic("trust never came back")
    expect recovered.contains(" read 25 ")

    // One read that began in doubt ends after the recovery.
    expect recovered.lines().filter(line => line.contains(" read ") and not line.contains(" 25 "))
      == ["    97  controller 1 read 0, which is WRONG (began at 85)"]
    expect recovered.contains("the run ends, and reads are trustworthy")
  })
}

// Swaps in an older cluster, whose labels have left the factory's behind.

test "in an older cluster, a swap spoils no read" with scenarios {
  script = writes(1, 528) + "replace 1\nread 1\nreplace 2\nwrite 600\nread 2"
  expect_played("-n 3 -q", script, """
    Writes: 529, with 33 new labels
    Reads while trustworthy: 2 right, 0 uncertain, 0 wrong

    """)

  with_tool(() => {
    summary = run_command("play - -q", input: "traffic 528\nwait 9\nreplace 1\nidle 1000").stdout
    expect summary.ends_with(" right, 0 uncertain, 0 wrong\n") and not summary.contains("doubt")
  })
}

test "in an older cluster, a swap causes no repair" with scenarios {
  script = writes(1, 528) + "replace 1\nwait 40\nreplace 2\nwait 40\nunplug 0\nread 1"
  expect_played("-n 5 --patrol 20 -q", script, """
    Writes: 528, with 33 new labels
    Repairs: 0
    Reads while trustworthy: 1 right, 0 uncertain, 0 wrong

    """)
}

test "a swap causes no doubt, whether or not the writer has forgotten the factory's label" {
  writes = each(527, 528)
  next: Step = each(:start_write(25), :wait(0))
  events = events_of(patrolled, [
    :traffic(writes),
    :wait(10),
    :replace(2),
    :start_read(2),
    :finish(2),
    next,
    :wait(30),
  ])

  expect_trusted_reads_right(events)
  expect not events.any(event => event is :doubted(_) | :rival_reported(_, _))
  expect events.last() == :ended(none)
}

test "a swap spoils no read after a scramble of the writer has healed" {
  var steps: List<Step> = [:traffic(20), :wait(50), :corrupt(:scramble(0))]
  for tariff in [30, 35, 40] { steps += [:start_write(u32(tariff)), :finish(0), :wait(50)] }
  events = events_of(cluster(5, u64(each(1..=20)), loss: 0), steps + [:replace(1), :idle(200)])

  swapped = events.find(:replaced(1)) else panic("the script ends")
  expect not events.any(event => event is :doubted(_)) and events.last() == :ended(none)
  expect answers(events[swapped..]).all(answer => answer == :right(40))
}

test "whatever labels are in use, a swap ends trust only by leaving too few copies" (
  controllers: SmallCluster,
  seed: u64,
  in_use: Issuer,
) {
  var auditor = Auditor(controllers, seed, patrol: each(0, 15))
  set_issuer(edit auditor.simulation, in_use)
  auditor.simulation.corrupt(:scramble(1), seed)
  auditor.catch_up()
  for _ in 0..10 {
    auditor.run_until(audit => audit.is_trusted)
    auditor.swap()
    expect Journal.events().last() is some(:replaced(_) | :doubted(:too_few_copies))
    if auditor.rng.below(2) == 0 { auditor.corrupt() }
    auditor.run(auditor.rng.below(50))
  }
}

// Swaps after a fault, when the factory's entry may be a leftover.

test "a swap doesn't end the doubt that a fault began" with scenarios {
  script = "write 25\nmax-counter 2\nreplace 2\nread 1\nwrite 30\nread 2"
  expect_played("-n 3", script, """
         4  wrote 25 as L1.1
         4  FAULT: controller 2's counter is set to its maximum
         4  controller 2 is replaced
         8  controller 1 read 25 (began at 4)
        12  wrote 30 as L1.2
        12  RECOVERED: reads that begin from now on are trustworthy
        16  controller 2 read 30 (began at 12)
        18  the run ends, and reads are trustworthy

    Writes: 2, with 0 new labels
    Reads while trustworthy: 1 right, 0 uncertain, 0 wrong
    Reads while in doubt: 1 right, 0 uncertain, 0 wrong
    In doubt from tick 4, and after 1 write, trustworthy again at tick 12

    """)
}

test "after a fault and a swap, a patrol restores trust" with scenarios {
  script = "write 25\nwait 5\nmax-counter 2\nreplace 2\nwait 20\nread 2"
  expect_played("-n 3 --patrol 10", script, """
         4  wrote 25 as L1.1
         9  FAULT: controller 2's counter is set to its maximum
         9  controller 2 is replaced
        11  RECOVERED: reads that begin from now on are trustworthy
        33  controller 2 read 25 (began at 29)
        35  the run ends, and reads are trustworthy

    Writes: 1, with 0 new labels
    Repairs: 0
    Reads while trustworthy: 1 right, 0 uncertain, 0 wrong
    Reads while in doubt: 0 right, 0 uncertain, 0 wrong
    In doubt from tick 9, and after 0 writes and 0 repairs, trustworthy again at tick 11

    """)
}

test "a swap after a recovery keeps trust" with scenarios {
  script = "max-counter 0\nwrite 25\nreplace 3\nread 1\nwrite 30\nread 3"
  expect_played("-n 5", script, """
         0  FAULT: controller 0's counter is set to its maximum
         2  L1.15 is full, so the writer makes label L2
         4  wrote 25 as L2.0
         4  RECOVERED: reads that begin from now on are trustworthy
         4  controller 3 is replaced
         8  controller 1 read 25 (began at 4)
        12  wrote 30 as L2.1
        16  controller 3 read 30 (began at 12)
        18  the run ends, and reads are trustworthy

    Writes: 2, with 1 new label
    Reads while trustworthy: 2 right, 0 uncertain, 0 wrong
    Reads while in doubt: 0 right, 0 uncertain, 0 wrong
    In doubt from tick 0, and after 1 write, trustworthy again at tick 4

    """)
}

test "a new controller that stays unplugged is a leftover only until a write or a patrol" {
  heal: Step = each(:start_write(30), :wait(10), :wait(0))
  var steps: List<Step> = [:start_write(25), :finish(0), :unplug(2), :corrupt(:max_counter(2))]
  events = events_of(patrolled, steps + [:replace(2), heal])
  expect events.last() == :ended(if heal == :wait(0) { :needs_patrol } else { none })
}

test "a swap doesn't clear a leftover on another controller, though it's the factory's entry too" {
  id = each(3, 4)
  events = events_of(Setup { ..steady, controllers: 5 }, [
    :unplug(4),
    :corrupt(:max_counter(1)),
    :traffic(2),
    :wait(10),
    :replace(id),
  ])

  expect events.has(:trusted) == (id == 4)
}

test "the factory's entry is a leftover until the last copy from before the fault is gone" {
  // Controllers 3 and 4 have such copies. A swap takes one away, and so does catching up.
  last: Step = each(:replace(4), :plug(4), :replace(3))
  events = events_of(Setup { ..patrolled, controllers: 5 }, [
    :unplug(3),
    :unplug(4),
    :corrupt(:max_counter(1)),
    :traffic(2),
    :replace(3),
    :wait(20),
    :plug(0),
    last,
    :wait(20),
  ])

  expect not events[..events.find(:plugged(0)) else panic("the script ends")].has(:trusted)
  expect events.last()
    == :ended(if last == :replace(3) { :risk(:leftover(:controller(3))) } else { none })
}

test "trust comes back once the last old copy of the factory's entry is swapped out"
    with scenarios {
  script = "unplug 3\nunplug 4\nmax-counter 1\nwrite 25\nreplace 3\nwait 20\nread 1\n"
    + "replace 4\nread 2"
  expect_played("-n 5 --patrol 10", script, """
         0  controller 3 is unplugged
         0  controller 4 is unplugged
         0  FAULT: controller 1's counter is set to its maximum
         2  L1.0 has a rival, so the writer makes label L2
         4  wrote 25 as L2.0
         4  controller 3 is replaced
        28  controller 1 read 25 (began at 24)
        28  controller 4 is replaced
        29  RECOVERED: reads that begin from now on are trustworthy
        32  controller 2 read 25 (began at 28)
        34  the run ends, and reads are trustworthy

    Writes: 1, with 1 new label
    Repairs: 0
    Reads while trustworthy: 0 right, 0 uncertain, 0 wrong
    Reads while in doubt: 2 right, 0 uncertain, 0 wrong
    In doubt from tick 0, and after 1 write and 0 repairs, trustworthy again at tick 29

    """)
}

// Random runs with swaps.

test "trusted reads are right whatever is swapped or unplugged, and traffic restores trust" (
  controllers: ClusterSize,
  seed: u64,
) {
  var rng = random.stream(seed, 2)
  var steps = with_swaps(random_steps(seed, controllers), controllers, edit rng)
  if each(true, false) { steps = without_faults(steps) }
  steps += plug_everyone(controllers) + [:traffic(20)]

  events = events_of(Setup { ..cluster(controllers, seed), patrol: 10 * rng.below(2) }, steps)
  expect_trusted_reads_right(events)
  expect events.last() == :ended(none)
}

test "with no fault, reads alone bring back the last write and trust, whatever was swapped" (
  controllers: ClusterSize,
  seed: u64,
) {
  // One in `odds` of the readers is spared after the last write. With 0, none is.
  odds = each(0, 3)
  var rng = random.stream(seed, 2)
  var steps = without_faults(with_swaps(random_steps(seed, controllers), controllers, edit rng))
  steps += plug_everyone(controllers)
  steps += [:start_write(25), :finish(0), :wait(rng.below(10))]
  for id in 1..controllers {
    if odds == 0 or rng.below(odds) > 0 { steps.push(:replace(id)) }
  }

  steps += [:idle(600), :finish(1), :start_read(1)]
  events = events_of(cluster(controllers, seed), steps)
  expect_trusted_reads_right(events)
  expect events.last() == :ended(none) and answers(events).last() == :right(25)
}

test "the audit holds while readers are swapped, and trust comes back when that stops" (
  controllers: SmallCluster,
  seed: u64,
) {
  patrol = each(0, 15)
  var auditor = Auditor(controllers, seed, patrol)
  for _ in 0..60 {
    auditor.run(auditor.rng.below(20), writes: auditor.rng.below(3) > 0)
    if auditor.rng.below(20) == 0 { auditor.corrupt() }
    auditor.swap()
  }

  auditor.expect_trusted_reads(writes: patrol == 0)
}
