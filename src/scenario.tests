import ./events { Answer, Event, Journal }
import ./helpers { Recorder, answers, entry, patrolled, steady }
import ./register
import ./rounds { ClusterSize }
import ./runs/steps {
  cluster, events_of, expect_trusted_reads_right, plug_everyone, random_steps, record, with_swaps,
  without_faults,
}

test "every reader sees a write that has finished" (seed: u64) {
  var steps: List<Step> = [:start_read(1), :finish(1), :start_write(25), :finish(0)]
  for id in 1..5 { steps.push(:start_read(id)) }
  expect answers(events_of(cluster(5, seed), steps))
    == [:right(0), :right(25), :right(25), :right(25), :right(25)]
}

test "with no corruption, every read is right while counters fill up" (
  controllers: ClusterSize,
  seed: u64,
) {
  events = events_of(cluster(controllers, seed), [:traffic(33)])
  expect events.count(event => event is :wrote(_)) == 33
  expect events.count(event => event is :relabeled(_, _)) == 2
  expect answers(events).size > 0 and answers(events).all(answer => answer is :right(_))
}

test "a write waits for a majority, and ends when there's one again" (seed: u64) {
  events = events_of(cluster(3, seed), [
    :unplug(1),
    :unplug(2),
    :start_write(25),
    :finish(0),
    :wait(100),
    :start_write(30),
    :plug(2),
    :finish(0),
    :start_read(2),
  ])
  expect events[2..5] == [:stuck(0), :skipped(0), :plugged(2)]
  expect events[5] is :wrote(written) and written.tariff == 25
  expect answers(events) == [:right(25)]
}

test "traffic stops at a write that can't reach a majority" {
  events = events_of(cluster(3, 1), [:unplug(0), :traffic(5)])
  expect events.count(event => event is :wrote(_)) == 0

  // The timeline says so as the traffic stops, and again as the run ends.
  expect events.count(event => event == :stuck(0)) == 2
}

// If the tariffs were all the same, no read could be told from an older one.
test "traffic makes each tariff one more than the last, and wraps around" {
  events = events_of(cluster(3, 1), [:start_write(4_294_967_293), :traffic(4)])
  expect events.filter_map(event => if event is :wrote(done) { done.tariff } else { none })
    == [4_294_967_293, 4_294_967_294, 4_294_967_295, 0, 1]
}

test "in traffic, every reader begins some reads in the middle of a write" {
  run = record(steady, [:traffic(30)])
  write_ends = run.ticks_where(event => event is :wrote(_))
  var readers = Set<Size>()
  for event in run.events() {
    if event is :answered(reading) and write_ends.any(end => end - 4 < reading.began_at < end) {
      readers.add(reading.reader)
    }
  }

  expect readers == Set.of([1, 2])
}

test "a wait lets just that many ticks pass" {
  run = record(steady, [:unplug(1), :wait(7), :plug(1)])
  expect run.ticks_of(:unplugged(1)) == [0] and run.ticks_of(:plugged(1)) == [7]
}

test "in an idle spell, just that many ticks pass, every reader reads and nothing is written" {
  run = record(steady, [:plug(1), :idle(100), :plug(2)])
  expect run.ticks_of(:plugged(2)) == [100]
  expect not run.events().any(event => event is :wrote(_))
  for id in [1, 2] {
    expect run.events().any(event => event is :answered(reading) and reading.reader == id)
  }
}

test "the garbage that a fault leaves depends on the seed" {
  // With no writes, a reader can only come by a new tariff from garbage.
  steps: List<Step> = [:corrupt(:scramble(1)), :unplug(0), :start_read(2)]
  seen = List.filled_by(50, seed => answers(events_of(Setup { ..steady, seed: u64(seed) }, steps)))
  expect Set.of(seen).size >= 5
}

test "the same seed gives the same run" (seed: u64) {
  expect events_of(cluster(5, seed), [:traffic(5)]) == events_of(cluster(5, seed), [:traffic(5)])
}

test "one write recovers from every counter at its maximum" (seed: u64) {
  var steps: List<Step> = [:start_write(25), :finish(0)]
  for id in 0..5 { steps.push(:corrupt(:max_counter(id))) }
  steps += [:start_write(30), :finish(0)]
  for id in 1..5 { steps.push(:start_read(id)) }

  events = events_of(cluster(5, seed), steps)
  expect events.any(event => event is :relabeled(before, _) and before.counter == 15)
  expect answers(events) == List.filled(4, Answer.right(30))
}

test "a full counter on a stale controller misleads reads until the next write" (seed: u64) {
  events = events_of(cluster(3, seed), [
    :unplug(2),
    :start_write(25),
    :finish(0),
    :wait(10),
    :corrupt(:max_counter(2)),
    :plug(2),
    :unplug(0),
    :start_read(1),
    :finish(1),
    :plug(0),
    :start_write(30),
    :finish(0),
    :start_read(1),
  ])
  expect answers(events) == [:wrong(0), :right(30)]
}

test "no more messages are garbled than were asked for, or than are queued" {
  garbled = events_of(cluster(5, 1, loss: 0), [
    :start_write(25),
    :corrupt(:garble(2)),
    :corrupt(:garble(9)),
  ])
  expect garbled[..2] == [:corrupted(:garble(2)), :corrupted(:garble(5))]
}

test "trusted reads are right, and traffic restores trust, whatever came before" (
  controllers: ClusterSize,
  seed: u64,
) {
  var steps = random_steps(seed, controllers) + plug_everyone(controllers)
  steps += [:traffic(20), :start_read(1)]

  events = events_of(cluster(controllers, seed), steps)
  expect_trusted_reads_right(events)
  expect events.any(event => event is :answered(reading) and reading.was_trusted)
  expect events.last() == :ended(none)
}

// The first write shows the writer every rival, and the second beats them all.
test "with no loss, two writes on a quiet network recover from total corruption" (
  controllers: ClusterSize,
  seed: u64,
) {
  var steps: List<Step> = [:traffic(2)]
  for id in 0..controllers { steps.push(:corrupt(:scramble(id))) }
  steps += [:corrupt(:garble(1000)), :wait(200)]
  steps += [:start_write(25), :finish(0), :wait(10), :start_write(30), :finish(0), :wait(10)]
  steps.push(:start_read(1))

  events = events_of(cluster(controllers, seed, loss: 0), steps)
  expect events.last_items(2) is [:answered(reading), :ended(none)]
    and reading.answer == :right(30)
    and reading.was_trusted
}

test "with no corruption, unplugging controllers never spoils a read" (seed: u64) {
  controllers = each(3, 4, 5)
  steps = without_faults(random_steps(seed, controllers))
  for event in events_of(cluster(controllers, seed, loss: 40), steps) {
    if event is :answered(reading) { expect reading.answer is :right(_) and reading.was_trusted }
  }
}

test "a rival on an unplugged controller keeps reads in doubt, however right they are" (seed: u64) {
  events = events_of(cluster(3, seed), [:unplug(2), :corrupt(:max_counter(2)), :traffic(10)])
  expect answers(events).all(answer => answer is :right(_))
  expect not events.has(:trusted)
  expect events.last() == :ended(:leftover(:controller(2)))
}

test "a lost tariff is reported once for each scramble, at the first patrol missed while idle" (
  seed: u64,
) {
  // A stray operation can't end until tick 25, when the writer is plugged in again.
  run = record(Setup { ..patrolled, seed }, [
    :unplug(0),
    :corrupt(:scramble(0)),
    :wait(25),
    :plug(0),
    :wait(75),
    :corrupt(:scramble(1)),
    :wait(100),
    :corrupt(:scramble(0)),
    :wait(100),
  ])

  strays = run.ticks_of(:strayed(0))
  expect run.ticks_of(:lost_tariff) == [0, 200].map(scrambled_at => {
    idle_at = strays.first_where(tick => scrambled_at < tick < scrambled_at + 100)
    (idle_at else scrambled_at + 1).round_up(10)
  })
}

test "no patrol begins or is missed after the script's last step" {
  events =
    events_of(patrolled, [:start_write(25), :corrupt(each(:garble(1), :scramble(0))), :wait(9)])
  expect not events.has(:lost_tariff)

  // This fault changes nothing but trust, so one patrol would be enough.
  var steps: List<Step> = [:traffic(15), :wait(4), :corrupt(:max_counter(2))]
  fault_at = record(steady, steps).ticks_of(:corrupted(:max_counter(2)))[0]
  ticks = each(0, 1)
  steps.push(:wait(ticks))
  expect events_of(Setup { ..steady, patrol: fault_at + 1 }, steps).has(:trusted) == (ticks == 1)
}

test "with no rival, patrols use up no version" (seed: u64) {
  setup = Setup { ..cluster(5, seed), patrol: each(1, 7) }
  events = events_of(setup, [:start_write(25), :idle(300), :start_write(30)])
  expect events.filter(event => event is not :answered(_))
    == [:wrote(entry(1, [0], 1, 25)), :wrote(entry(1, [0], 2, 30)), :ended(none)]
  expect answers(events).all(answer => answer is :right(_))
}

// A reply to the patrol at tick 10 shows a rival, and the repair takes from tick 12 to tick 16.
const into_repair: List<Step> = [:start_write(25), :finish(0), :corrupt(:max_counter(2)), :wait(8)]

fn repairs(events: [Event]) -> List<register.Entry> {
  events.filter_map(event => if event is :repaired(repaired) { repaired } else { none })
}

test "no step waits for a repair" {
  step: Step = each(:finish(0), :start_write(30), :start_read(1), :traffic(0), :idle(0))
  run = record(patrolled, into_repair + [step, :plug(1)])
  expect run.ticks_of(:plugged(1)) == [12]
}

test "a write drops an open repair at any point, and takes no longer for it" {
  ticks = each(0..4)
  run = record(patrolled, into_repair + [:wait(ticks), :start_write(30), :wait(50), :start_read(1)])
  expect repairs(run.events()).is_empty()
  expect run.ticks_where(event => event is :wrote(_)) == [4, 16 + ticks]
  expect answers(run.events()) == [:right(30)] and run.events().last() == :ended(none)
}

test "traffic goes on while the writer would be repairing" (seed: u64) {
  var steps = copy into_repair
  for _ in 0..5 { steps += [:corrupt(:max_counter(2)), :traffic(1)] }
  events = events_of(Setup { ..patrolled, seed }, steps)
  expect events.count(event => event is :wrote(_)) == 6
}

test "no repair begins after the script's last step" {
  events = events_of(patrolled, [:corrupt(:max_counter(2)), :wait(each(10, 11))])
  expect events == [:corrupted(:max_counter(2)), :ended(:leftover(:controller(2)))]
}

test "a repair that's open at the end, and has no majority, is left waiting" {
  events = events_of(patrolled, into_repair + [:unplug(0)])
  expect events.last_items(2) == [:stuck(0), :ended(:leftover(:controller(2)))]
}

test "a scramble makes the writer forget its repair" (seed: u64) {
  steps = into_repair + [:wait(each(0..4)), :corrupt(:scramble(0)), :wait(100)]
  events = events_of(Setup { ..patrolled, seed }, steps)
  expect events.count(event => event is :rival_reported(_, _)) == 1
  expect repairs(events).is_empty() and events.has(:lost_tariff)
}

test "a run that ends in doubt asks for a new write only if nothing less would do" {
  fault = Step.corrupt(:max_counter(1))
  expect events_of(steady, [fault]).last() == :ended(:needs_write)
  expect events_of(patrolled, [fault]).last() == :ended(:needs_patrol)
  expect events_of(patrolled, into_repair + [:unplug(0), fault]).last() == :ended(:needs_repair)
  expect events_of(patrolled, [:unplug(0), :start_write(25), fault]).last() == :ended(:needs_write)
  expect events_of(patrolled, [:corrupt(:scramble(0)), :wait(50)]).last() == :ended(:needs_write)
}

test "with patrols, a quiet spell restores trust and the tariff, unless the writer has lost it" (
  controllers: ClusterSize,
  seed: u64,
) {
  setup = Setup { ..cluster(controllers, seed), patrol: 3 + Int(seed % 20) }
  var steps = random_steps(seed, controllers) + plug_everyone(controllers)
  steps += [:idle(600), :finish(1), :start_read(1)]

  events = events_of(setup, steps)
  expect_trusted_reads_right(events)
  scrambled = events.find_last_where(event => event == :corrupted(:scramble(0)))
  since = events[scrambled else 0..]
  last = since.filter_map(event => if event is :wrote(done) { done.tariff } else { none }).last()
  if scrambled is not none and last is none {
    expect since.has(:lost_tariff) and events.last() == :ended(:needs_write)
  } else {
    expect events.last() == :ended(none) and answers(events).last() == :right(last else 0)
  }
}

test "patrols heal total corruption of the readers and the messages" (
  controllers: ClusterSize,
  seed: u64,
) {
  var steps: List<Step> = [:traffic(2), :start_write(25), :wait(Int(seed % 16))]
  for id in 1..controllers { steps.push(:corrupt(:scramble(id))) }
  steps += [:corrupt(:max_counter(0)), :corrupt(:garble(1000)), :idle(600), :start_read(1)]

  events = events_of(Setup { ..cluster(controllers, seed), patrol: 10 }, steps)
  expect_trusted_reads_right(events)
  expect repairs(events).all(repaired => repaired.tariff == 25)
  expect events.last() == :ended(none) and answers(events).last() == :right(25)
}

test "garbage under the factory's version is repaired, if nothing has been written" {
  // Those seeds whose scramble leaves the factory's version, with another tariff.
  steps: List<Step> = [:corrupt(:scramble(2)), :idle(100), :start_read(2)]
  runs = List
    .filled_by(50, seed => events_of(Setup { ..patrolled, seed: u64(seed) }, steps))
    .filter(events => events.has(:rival_reported(2, register.factory_entry.version)))
  expect not runs.is_empty()
  expect runs.all(events => events.last() == :ended(none) and answers(events).last() == :right(0))
}
