// Whole runs with patrols and repairs.
import random
import server/scenarios { CommandResult, run_command }
import ../events { Event, Journal }
import ../helpers { Recorder, answers, entry, patrolled, steady }
import ../main { expect_played, steady_network, with_tool }
import ../register { Entry, factory_entry }
import ../rounds { ClusterSize }
import ../scenario { Step }
import ../simulation { Setup }
import ./auditor { Auditor, SmallCluster }
import ./steps {
  cluster, events_of, expect_trusted_reads_right, plug_everyone, random_steps, record,
}

with Journal = Recorder {}

// A reply to the patrol at tick 10 shows a rival, and the repair takes from tick 12 to tick 16.
const into_repair: List<Step> = [:start_write(25), :finish(0), :corrupt(:max_counter(2)), :wait(8)]

fn repairs(events: [Event]) -> List<Entry> {
  events.filter_map(event => if event is :repaired(repaired) { repaired } else { none })
}

// Patrols that need no repair.

test "with no rival, patrols use up no version" (seed: u64) {
  setup = Setup { ..cluster(5, seed), patrol: each(1, 7) }
  events = events_of(setup, [:start_write(25), :idle(300), :start_write(30)])
  expect events.filter(event => event is not :answered(_))
    == [:wrote(entry(1, [0], 1, 25)), :wrote(entry(1, [0], 2, 30)), :ended(none)]
  expect answers(events).all(answer => answer is :right(_))
}

test "a patrol heals a leftover that its entry beats, with no repair" with scenarios {
  script = "unplug 2\nmax-counter 0\nwrite 25\nmax-counter 2\nplug 2\nwait 1000\nread 2\nwrite 30"
  expect_played("-n 3 --patrol 10", script, """
         0  controller 2 is unplugged
         0  FAULT: controller 0's counter is set to its maximum
         2  L1.15 is full, so the writer makes label L2
         4  wrote 25 as L2.0
         4  FAULT: controller 2's counter is set to its maximum
         4  controller 2 is plugged in
        11  RECOVERED: reads that begin from now on are trustworthy
      1008  controller 2 read 25 (began at 1004)
      1012  wrote 30 as L2.1
      1014  the run ends, and reads are trustworthy

    Writes: 2, with 1 new label
    Repairs: 0
    Reads while trustworthy: 1 right, 0 uncertain, 0 wrong
    Reads while in doubt: 0 right, 0 uncertain, 0 wrong
    In doubt from tick 0, and after 1 write and 0 repairs, trustworthy again at tick 11

    """)
}

// What starts a repair.

test "a patrol finds a rival, and a repair beats it" with scenarios {
  script = "write 25\nmax-counter 2\nwait 20\nread 1"
  expect_played("-n 3 --patrol 10", script, """
         4  wrote 25 as L1.1
         4  FAULT: controller 2's counter is set to its maximum
        12  controller 2 reports rival L1.15, so the writer starts a repair
        14  L1.1 has a rival, so the writer makes label L2
        16  repaired 25 as L2.0
        16  RECOVERED: reads that begin from now on are trustworthy
        28  controller 1 read 25 (began at 24)
        30  the run ends, and reads are trustworthy

    Writes: 1, with 1 new label
    Repairs: 1
    Reads while trustworthy: 1 right, 0 uncertain, 0 wrong
    Reads while in doubt: 0 right, 0 uncertain, 0 wrong
    In doubt from tick 4, and after 0 writes and 1 repair, trustworthy again at tick 16

    """)
}

test "a late reply starts a repair, and the script goes on" with scenarios {
  script = "write 25\nmax-counter 2\nwrite 30\nread 1"
  expect_played("-n 3 --patrol 100", script, """
         4  wrote 25 as L1.1
         4  FAULT: controller 2's counter is set to its maximum
         8  wrote 30 as L1.2
         8  controller 2 reports rival L1.15, so the writer starts a repair
        10  L1.2 has a rival, so the writer makes label L2
        12  repaired 30 as L2.0
        12  controller 1 read 30 (began at 8)
        12  RECOVERED: reads that begin from now on are trustworthy
        14  the run ends, and reads are trustworthy

    Writes: 2, with 1 new label
    Repairs: 1
    Reads while trustworthy: 0 right, 0 uncertain, 0 wrong
    Reads while in doubt: 1 right, 0 uncertain, 0 wrong
    In doubt from tick 4, and after 1 write and 1 repair, trustworthy again at tick 12

    """)
}

test "each period of doubt has its own count of repairs" with scenarios {
  script = "write 25\nunplug 2\nmax-counter 2\nmax-counter 1\nwait 20\nread 1\n"
    + "plug 2\nwait 20\nmax-counter 1\nread 1\nwait 20\nread 2"
  expect_played("-n 3 --patrol 7", script, """
         4  wrote 25 as L1.1
         4  controller 2 is unplugged
         4  FAULT: controller 2's counter is set to its maximum
         4  FAULT: controller 1's counter is set to its maximum
         9  controller 1 reports rival L1.15, so the writer starts a repair
        11  L1.1 has a rival, so the writer makes label L2
        13  repaired 25 as L2.0
        28  controller 1 read 25 (began at 24)
        28  controller 2 is plugged in
        29  RECOVERED: reads that begin from now on are trustworthy
        48  FAULT: controller 1's counter is set to its maximum
        51  controller 1 reports rival L2.15, so the writer starts a repair
        52  controller 1 read 25 (began at 48)
        53  L2.0 has a rival, so the writer makes label L3
        55  repaired 25 as L3.0
        55  RECOVERED: reads that begin from now on are trustworthy
        76  controller 2 read 25 (began at 72)
        78  the run ends, and reads are trustworthy

    Writes: 1, with 2 new labels
    Repairs: 2
    Reads while trustworthy: 1 right, 0 uncertain, 0 wrong
    Reads while in doubt: 2 right, 0 uncertain, 0 wrong
    In doubt from tick 4, and after 0 writes and 1 repair, trustworthy again at tick 29
    In doubt from tick 48, and after 0 writes and 1 repair, trustworthy again at tick 55

    """)
}

test "garbage under the factory's version is repaired, if nothing has been written" {
  // Those seeds whose scramble leaves the factory's version, with another tariff.
  steps: List<Step> = [:corrupt(:scramble(2)), :idle(100), :start_read(2)]
  runs = List
    .filled_by(50, seed => events_of(Setup { ..patrolled, seed: u64(seed) }, steps))
    .filter(events => events.has(:rival_reported(2, factory_entry.version)))
  expect not runs.is_empty()
  expect runs.all(events => events.last() == :ended(none) and answers(events).last() == :right(0))
}

// Repairs among other steps.

test "no step waits for a repair" {
  step: Step = each(:finish(0), :start_write(30), :start_read(1), :traffic(0), :idle(0))
  run = record(patrolled, into_repair + [step, :plug(1)])
  expect run.ticks_of(:plugged(1)) == [12]
}

test "a write drops an open repair at any point, and takes no longer for it" {
  ticks = each(0..4)
  run = record(patrolled, into_repair + [:wait(ticks), :start_write(30), :wait(50), :start_read(1)])
  expect repairs(run.events()).is_empty()
  expect run.ticks_where(event => event is :wrote(_)) == [4, 16 + ticks]
  expect answers(run.events()) == [:right(30)] and run.events().last() == :ended(none)
}

test "traffic goes on while the writer would be repairing" (seed: u64) {
  var steps = copy into_repair
  for _ in 0..5 { steps += [:corrupt(:max_counter(2)), :traffic(1)] }
  events = events_of(Setup { ..patrolled, seed }, steps)
  expect events.count(event => event is :wrote(_)) == 6
}

test "a write takes the place of a repair that has no majority" with scenarios {
  script = "write 25\nunplug 1\nunplug 2\nunplug 3\nmax-counter 4\nwait 20\n"
    + "write 30\nplug 1\nplug 2\nplug 3\nwait 10\nread 4"
  expect_played("-n 5 --patrol 10", script, """
         4  wrote 25 as L1.1
         4  controller 1 is unplugged
         4  controller 2 is unplugged
         4  controller 3 is unplugged
         4  FAULT: controller 4's counter is set to its maximum
        12  controller 4 reports rival L1.15, so the writer starts a repair
        24  controller 0 is waiting for a majority
        24  controller 1 is plugged in
        24  controller 2 is plugged in
        24  controller 3 is plugged in
        26  L1.1 has a rival, so the writer makes label L2
        28  wrote 30 as L2.0
        28  RECOVERED: reads that begin from now on are trustworthy
        38  controller 4 read 30 (began at 34)
        40  the run ends, and reads are trustworthy

    Writes: 2, with 1 new label
    Repairs: 0
    Reads while trustworthy: 1 right, 0 uncertain, 0 wrong
    Reads while in doubt: 0 right, 0 uncertain, 0 wrong
    In doubt from tick 4, and after 1 write and 0 repairs, trustworthy again at tick 28

    """)
}

// A writer that has lost its tariff.

test "the timeline says when the writer has lost its tariff" with scenarios {
  with_tool(() => {
    timeline =
      run_command("-n 3 {steady_network} play - --patrol 50", input: "scramble 0\nwait 200").stdout
    expect timeline.lines().filter(line => line.contains("lost"))
      == ["    50  the writer has lost its tariff, and needs a new write"]
    expect not run_command("-n 3 {steady_network} play -", input: "scramble 0\nwait 200").stdout
      .contains("lost")
  })
}

test "a lost tariff is reported once for each scramble, at the first patrol missed while idle" (
  seed: u64,
) {
  // A stray operation can't end until tick 25, when the writer is plugged in again.
  run = record(Setup { ..patrolled, seed }, [
    :unplug(0),
    :corrupt(:scramble(0)),
    :wait(25),
    :plug(0),
    :wait(75),
    :corrupt(:scramble(1)),
    :wait(100),
    :corrupt(:scramble(0)),
    :wait(100),
  ])

  strays = run.ticks_of(:strayed(0))
  expect run.ticks_of(:lost_tariff) == [0, 200].map(scrambled_at => {
    idle_at = strays.first_where(tick => scrambled_at < tick < scrambled_at + 100)
    (idle_at else scrambled_at + 1).round_up(10)
  })
}

test "a scramble makes the writer forget its repair" (seed: u64) {
  steps = into_repair + [:wait(each(0..4)), :corrupt(:scramble(0)), :wait(100)]
  events = events_of(Setup { ..patrolled, seed }, steps)
  expect events.count(event => event is :rival_reported(_, _)) == 1
  expect repairs(events).is_empty() and events.has(:lost_tariff)
}

test "after a storm that scrambles the writer, only a write brings recovery" with scenarios {
  storm = "storm -n 3 --before 1 --scramble 3 --max-counters 1 --patrol 20 --idle 40 --after 2"
  with_tool(() => {
    expect run_command("{storm} --seed 2") == CommandResult {
      stdout: """
            13  controller 2 read 0 (began at 3)
            18  controller 1 read 0 (began at 8)
            28  wrote 1 as L1.1
            35  controller 1 read 1 (began at 21)
            35  FAULT: controller 0's memory is scrambled
            35  FAULT: controller 1's memory is scrambled
            35  FAULT: controller 2's memory is scrambled
            35  FAULT: controller 1's counter is set to its maximum
            35  FAULT: 2 queued messages are garbled
            42  L1.11 has a rival, so the writer makes label L8
            47  controller 0 finished an operation that nobody asked for
            53  controller 1 finished an operation that nobody asked for
            60  the writer has lost its tariff, and needs a new write
            70  controller 2 is UNCERTAIN: no single newest version (began at 64)
            74  controller 1 is UNCERTAIN: no single newest version (began at 68)
            78  controller 2 is UNCERTAIN: no single newest version (began at 72)
            87  L8.0 has a rival, so the writer makes label L9
            93  wrote 2 as L9.0
            94  controller 2 is UNCERTAIN: no single newest version (began at 85)
           100  RECOVERED: reads that begin from now on are trustworthy
           102  controller 1 read 2 (began at 94)
           122  controller 2 read 2 (began at 113)
           127  wrote 3 as L9.1
           129  controller 1 read 2 (began at 115)
           139  the run ends, and reads are trustworthy

        Writes: 3, with 2 new labels
        Repairs: 0
        Reads while trustworthy: 5 right, 0 uncertain, 0 wrong
        Reads while in doubt: 1 right, 4 uncertain, 0 wrong
        In doubt from tick 35, and after 1 write and 0 repairs, trustworthy again at tick 100

        """,
    }
  })
}

// The end of the script.

test "no patrol begins or is missed after the script's last step" {
  events =
    events_of(patrolled, [:start_write(25), :corrupt(each(:garble(1), :scramble(0))), :wait(9)])
  expect not events.has(:lost_tariff)

  // This fault changes nothing but trust, so one patrol would be enough.
  var steps: List<Step> = [:traffic(15), :wait(4), :corrupt(:max_counter(2))]
  fault_at = record(steady, steps).ticks_of(:corrupted(:filled_counter(2)))[0]
  ticks = each(0, 1)
  steps.push(:wait(ticks))
  expect events_of(Setup { ..steady, patrol: fault_at + 1 }, steps).has(:trusted) == (ticks == 1)
}

test "no repair begins after the script's last step" {
  events = events_of(patrolled, [:corrupt(:max_counter(2)), :wait(each(10, 11))])
  expect events == [:corrupted(:filled_counter(2)), :ended(:risk(:leftover(:controller(2))))]
}

test "the factory's tariff is repaired, though the script ends first" with scenarios {
  script = "max-counter 0\nwait 13"
  expect_played("-n 3 --patrol 10", script, """
         0  FAULT: controller 0's counter is set to its maximum
        12  controller 0 reports rival L1.15, so the writer starts a repair
        14  L1.15 is full, so the writer makes label L2
        16  repaired 0 as L2.0
        16  RECOVERED: reads that begin from now on are trustworthy
        18  the run ends, and reads are trustworthy

    Writes: 0, with 1 new label
    Repairs: 1
    Reads while trustworthy: 0 right, 0 uncertain, 0 wrong
    Reads while in doubt: 0 right, 0 uncertain, 0 wrong
    In doubt from tick 0, and after 0 writes and 1 repair, trustworthy again at tick 16

    """)
}

test "a repair that's open at the end, and has no majority, is left waiting" {
  events = events_of(patrolled, into_repair + [:unplug(0)])
  expect events.last_items(2) == [:stuck(0), :ended(:risk(:leftover(:controller(2))))]
}

test "a run that ends in doubt asks for a new write only if nothing less would do" {
  fault = Step.corrupt(:max_counter(1))
  expect events_of(steady, [fault]).last() == :ended(:needs_write)
  expect events_of(patrolled, [fault]).last() == :ended(:needs_patrol)
  expect events_of(patrolled, into_repair + [:unplug(0), fault]).last() == :ended(:needs_repair)
  expect events_of(patrolled, [:unplug(0), :start_write(25), fault]).last() == :ended(:needs_write)
  expect events_of(patrolled, [:corrupt(:scramble(0)), :wait(50)]).last() == :ended(:needs_write)
}

// Random runs with patrols.

test "with patrols, a quiet spell restores trust and the tariff, unless the writer has lost it" (
  controllers: ClusterSize,
  seed: u64,
) {
  setup = Setup { ..cluster(controllers, seed), patrol: 3 + Int(seed % 20) }
  var steps = random_steps(seed, controllers) + plug_everyone(controllers)
  steps += [:idle(600), :finish(1), :start_read(1)]

  events = events_of(setup, steps)
  expect_trusted_reads_right(events)
  scrambled = events.find_last_where(event => event == :corrupted(:scrambled(0)))
  since = events[scrambled else 0..]
  last = since.filter_map(event => if event is :wrote(done) { done.tariff } else { none }).last()
  if scrambled is not none and last is none {
    expect since.has(:lost_tariff) and events.last() == :ended(:needs_write)
  } else {
    expect events.last() == :ended(none) and answers(events).last() == :right(last else 0)
  }
}

test "patrols heal total corruption of the readers and the messages" (
  controllers: ClusterSize,
  seed: u64,
) {
  var steps: List<Step> = [:traffic(2), :start_write(25), :wait(Int(seed % 16))]
  for id in 1..controllers { steps.push(:corrupt(:scramble(id))) }
  steps += [:corrupt(:max_counter(0)), :corrupt(:garble(1000)), :idle(600), :start_read(1)]

  events = events_of(Setup { ..cluster(controllers, seed), patrol: 10 }, steps)
  expect_trusted_reads_right(events)
  expect repairs(events).all(repaired => repaired.tariff == 25)
  expect events.last() == :ended(none) and answers(events).last() == :right(25)
}

test "the audit holds with patrols too, and trust comes back with no write" (
  controllers: SmallCluster,
  seed: u64,
) {
  var rng = random.stream(seed, 2)
  var auditor = Auditor(controllers, seed, patrol: rng.between(1, 30))
  for _ in 0..10 {
    auditor.run(rng.below(100), writes: rng.below(3) == 0)
    auditor.corrupt()
  }

  auditor.expect_trusted_reads(writes: false)  // Rule 9.
}
