// Whole runs in which a controller is away for many writes.
import random
import server/scenarios { run_command }
import ../events { Journal }
import ../helpers { Recorder, answers, steady }
import ../main { expect_played, with_tool, writes }
import ../scenario { Step }
import ../simulation { Setup, controller_of }
import ./auditor { Auditor }
import ./steps { cluster, events_of, expect_trusted_reads_right }

with Journal = Recorder {}

// The limit of 512 writes, and what shortens it.

// It leaves with a label's last version, so the writer forgets that label as soon as it can.
test "a controller can be away for 512 writes, and no more, before it causes doubt" {
  writes = each(512, 513)
  events = events_of(Setup { ..steady, controllers: each(3, 15) }, [
    :traffic(15),
    :unplug(2),
    :traffic(writes),
    :plug(2),
    :start_read(2),
  ])
  expect_trusted_reads_right(events)
  expect events.any(event => event is :doubted(_)) == (writes > 512)
}

test "a controller can be away for 512 writes from the version that it has" with scenarios {
  script = "{writes(1, 15)}unplug 2\n{writes(16, 527)}plug 2\nunplug 1\nread 2"
  expect_played("-n 3 -q", script, """
    Writes: 527, with 32 new labels
    Reads while trustworthy: 1 right, 0 uncertain, 0 wrong

    """)
}

// The auditor's tariffs number the writes, and with no fault, each write makes one version.
test "with loss and delay, a controller can be away for 512 writes from its oldest version" (
  seed: u64,
) {
  var rng = random.stream(seed, 2)
  var auditor = Auditor(rng.between(3, 5), seed, delay: 6, loss: 40)

  // It leaves around the end of label L2, where being one write behind matters most.
  leaves_at = rng.between(30, 35)
  while auditor.asked.size <= leaves_at { auditor.run(1) }
  auditor.simulation.unplug(2)
  tariffs = controller_of(auditor.simulation, 2).entries().map(kept => kept.tariff)
  oldest = tariffs.filter(tariff => tariff != 0).min() else panic("it has heard of a write")

  while auditor.newest_known < oldest + 512 or auditor.simulation.is_busy(0) {
    auditor.run(1, writes: auditor.asked.last() != oldest + 512)
    expect auditor.is_trusted
  }

  // The writer forgets its label within the next 16 writes, unless it comes back.
  comes_back = rng.below(2) == 0
  if comes_back {
    auditor.simulation.plug(2)
    auditor.simulation.unplug(1)
    auditor.run(200, writes: false)
  } else {
    while auditor.newest_known < oldest + 528 { auditor.run(1) }
  }

  expect Journal.events().has(:doubted(:leftover(:controller(2)))) == not comes_back
}

test "a controller that's behind as it leaves has fewer than 512 writes left" with scenarios {
  input = "traffic 16\nunplug 2\ntraffic 512\nplug 2\nunplug 1\nread 2"
  with_tool(() => {
    timeline = run_command("play - -n 3 --seed 11", input: input).stdout
    expect timeline.contains("DOUBT: the writer's record no longer covers everyone: controller 2")
    expect timeline.contains("controller 2 is UNCERTAIN")
  })
}

test "another controller that comes back with an older label takes 16 writes off that limit" {
  writes = each(496, 497)
  var steps = List<Step>()
  for tariff in 1..=31 + writes {
    steps += [:start_write(u32(tariff)), :finish(0)]
    if tariff == 1 { steps.push(:unplug(4)) }
    if tariff == 31 { steps.push(:unplug(3)) }
    if tariff == 40 { steps.push(:plug(4)) }
  }

  events = events_of(Setup { ..steady, controllers: 5 }, steps)
  expect events.has(:doubted(:leftover(:controller(3)))) == (writes > 496)
}

test "a controller may be away since before the first write, for any number of them"
    with scenarios {
  script = "unplug 2\n{writes(1, 540)}plug 2\nwait 100\nunplug 0\nread 2"
  expect_played("-n 3 --patrol 50 -q", script, """
    Writes: 540, with 33 new labels
    Repairs: 0
    Reads while trustworthy: 1 right, 0 uncertain, 0 wrong

    """)
}

test "a full counter under the factory's label is an ordinary leftover" with scenarios {
  expect_played(
    "-n 3 -q",
    "write 1\nunplug 2\nmax-counter 2\n{writes(2, 1001)}",
    """
      Writes: 1001, with 62 new labels
      Reads while trustworthy: 0 right, 0 uncertain, 0 wrong
      Reads while in doubt: 0 right, 0 uncertain, 0 wrong
      In doubt from tick 4, and after 1000 writes, NOT trustworthy yet, since controller 2 has a leftover version

      """,
  )
}

// Coming back too late.

test "a controller that was away for more labels than the record holds makes reads uncertain" {
  events = events_of(cluster(3, 1, loss: 0), [
    :traffic(1),
    :wait(10),
    :unplug(2),
    :traffic(600),
    :wait(50),
    :plug(2),
    :unplug(1),
    :start_read(2),
    :finish(2),
    :start_write(25),
    :finish(0),
    :wait(10),
    :start_read(2),
  ])
  expect_trusted_reads_right(events)
  expect events.has(:doubted(:leftover(:controller(2))))
  expect answers(events).last_items(2) == [:uncertain, :right(25)]
}

test "writes heal a controller that was away for too long" with scenarios {
  script = "write 1\nunplug 2\n{writes(2, 528)}plug 2\nunplug 1\nread 2\n"
    + "plug 1\nwrite 600\nwrite 601\nread 2"
  expect_played("-n 3 -q", script, """
    Writes: 530, with 34 new labels
    Reads while trustworthy: 1 right, 0 uncertain, 0 wrong
    Reads while in doubt: 0 right, 1 uncertain, 0 wrong
    In doubt from tick 2110, and after 3 writes, trustworthy again at tick 2122

    """)
}

test "a repair heals a controller that was away for too long" with scenarios {
  script = "{writes(1, 15)}unplug 2\n{writes(16, 528)}plug 2\nwait 100\nunplug 0\nread 2"
  expect_played("-n 3 --patrol 50 -q", script, """
    Writes: 528, with 34 new labels
    Repairs: 1
    Reads while trustworthy: 1 right, 0 uncertain, 0 wrong
    Reads while in doubt: 0 right, 0 uncertain, 0 wrong
    In doubt from tick 2110, and after 1 write and 1 repair, trustworthy again at tick 2156

    """)
}
