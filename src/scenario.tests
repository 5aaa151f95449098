import ./events { Answer, Event, Journal }
import ./helpers { Recorder, answers, entry, patrolled, steady }
import ./rounds { ClusterSize }
import ./runs/steps {
  cluster, events_of, expect_trusted_reads_right, plug_everyone, random_steps, record, with_swaps,
  without_faults,
}

test "every reader sees a write that has finished" (seed: u64) {
  var steps: List<Step> = [:start_read(1), :finish(1), :start_write(25), :finish(0)]
  for id in 1..5 { steps.push(:start_read(id)) }
  expect answers(events_of(cluster(5, seed), steps))
    == [:right(0), :right(25), :right(25), :right(25), :right(25)]
}

test "with no corruption, every read is right while counters fill up" (
  controllers: ClusterSize,
  seed: u64,
) {
  events = events_of(cluster(controllers, seed), [:traffic(33)])
  expect events.count(event => event is :wrote(_)) == 33
  expect events.count(event => event is :relabeled(_, _)) == 2
  expect answers(events).size > 0 and answers(events).all(answer => answer is :right(_))
}

test "a write waits for a majority, and ends when there's one again" (seed: u64) {
  events = events_of(cluster(3, seed), [
    :unplug(1),
    :unplug(2),
    :start_write(25),
    :finish(0),
    :wait(100),
    :start_write(30),
    :plug(2),
    :finish(0),
    :start_read(2),
  ])
  expect events[2..5] == [:stuck(0), :skipped(0), :plugged(2)]
  expect events[5] is :wrote(written) and written.tariff == 25
  expect answers(events) == [:right(25)]
}

test "traffic stops at a write that can't reach a majority" {
  events = events_of(cluster(3, 1), [:unplug(0), :traffic(5)])
  expect events.count(event => event is :wrote(_)) == 0

  // The timeline says so as the traffic stops, and again as the run ends.
  expect events.count(event => event == :stuck(0)) == 2
}

// If the tariffs were all the same, no read could be told from an older one.
test "traffic makes each tariff one more than the last, and wraps around" {
  events = events_of(cluster(3, 1), [:start_write(4_294_967_293), :traffic(4)])
  expect events.filter_map(event => if event is :wrote(done) { done.tariff } else { none })
    == [4_294_967_293, 4_294_967_294, 4_294_967_295, 0, 1]
}

test "in traffic, every reader begins some reads in the middle of a write" {
  run = record(steady, [:traffic(30)])
  write_ends = run.ticks_where(event => event is :wrote(_))
  var readers = Set<Size>()
  for event in run.events() {
    if event is :answered(reading) and write_ends.any(end => end - 4 < reading.began_at < end) {
      readers.add(reading.reader)
    }
  }

  expect readers == Set.of([1, 2])
}

test "a wait lets just that many ticks pass" {
  run = record(steady, [:unplug(1), :wait(7), :plug(1)])
  expect run.ticks_of(:unplugged(1)) == [0] and run.ticks_of(:plugged(1)) == [7]
}

test "in an idle spell, just that many ticks pass, every reader reads and nothing is written" {
  run = record(steady, [:plug(1), :idle(100), :plug(2)])
  expect run.ticks_of(:plugged(2)) == [100]
  expect not run.events().any(event => event is :wrote(_))
  for id in [1, 2] {
    expect run.events().any(event => event is :answered(reading) and reading.reader == id)
  }
}

test "the garbage that a fault leaves depends on the seed" {
  // With no writes, a reader can only come by a new tariff from garbage.
  steps: List<Step> = [:corrupt(:scramble(1)), :unplug(0), :start_read(2)]
  seen = List.filled_by(50, seed => answers(events_of(Setup { ..steady, seed: u64(seed) }, steps)))
  expect Set.of(seen).size >= 5
}

test "the same seed gives the same run" (seed: u64) {
  expect events_of(cluster(5, seed), [:traffic(5)]) == events_of(cluster(5, seed), [:traffic(5)])
}

test "one write recovers from every counter at its maximum" (seed: u64) {
  var steps: List<Step> = [:start_write(25), :finish(0)]
  for id in 0..5 { steps.push(:corrupt(:max_counter(id))) }
  steps += [:start_write(30), :finish(0)]
  for id in 1..5 { steps.push(:start_read(id)) }

  events = events_of(cluster(5, seed), steps)
  expect events.any(event => event is :relabeled(before, _) and before.counter == 15)
  expect answers(events) == List.filled(4, Answer.right(30))
}

test "a full counter on a stale controller misleads reads until the next write" (seed: u64) {
  events = events_of(cluster(3, seed), [
    :unplug(2),
    :start_write(25),
    :finish(0),
    :wait(10),
    :corrupt(:max_counter(2)),
    :plug(2),
    :unplug(0),
    :start_read(1),
    :finish(1),
    :plug(0),
    :start_write(30),
    :finish(0),
    :start_read(1),
  ])
  expect answers(events) == [:wrong(0), :right(30)]
}

test "no more messages are garbled than were asked for, or than are queued" {
  garbled = events_of(cluster(5, 1, loss: 0), [
    :start_write(25),
    :corrupt(:garble(2)),
    :corrupt(:garble(9)),
  ])
  expect garbled[..2] == [:corrupted(:garble(2)), :corrupted(:garble(5))]
}

test "trusted reads are right, and traffic restores trust, whatever came before" (
  controllers: ClusterSize,
  seed: u64,
) {
  var steps = random_steps(seed, controllers) + plug_everyone(controllers)
  steps += [:traffic(20), :start_read(1)]

  events = events_of(cluster(controllers, seed), steps)
  expect_trusted_reads_right(events)
  expect events.any(event => event is :answered(reading) and reading.was_trusted)
  expect events.last() == :ended(none)
}

// The first write shows the writer every rival, and the second beats them all.
test "with no loss, two writes on a quiet network recover from total corruption" (
  controllers: ClusterSize,
  seed: u64,
) {
  var steps: List<Step> = [:traffic(2)]
  for id in 0..controllers { steps.push(:corrupt(:scramble(id))) }
  steps += [:corrupt(:garble(1000)), :wait(200)]
  steps += [:start_write(25), :finish(0), :wait(10), :start_write(30), :finish(0), :wait(10)]
  steps.push(:start_read(1))

  events = events_of(cluster(controllers, seed, loss: 0), steps)
  expect events.last_items(2) is [:answered(reading), :ended(none)]
    and reading.answer == :right(30)
    and reading.was_trusted
}

test "with no corruption, unplugging controllers never spoils a read" (seed: u64) {
  controllers = each(3, 4, 5)
  steps = without_faults(random_steps(seed, controllers))
  for event in events_of(cluster(controllers, seed, loss: 40), steps) {
    if event is :answered(reading) { expect reading.answer is :right(_) and reading.was_trusted }
  }
}

test "a rival on an unplugged controller keeps reads in doubt, however right they are" (seed: u64) {
  events = events_of(cluster(3, seed), [:unplug(2), :corrupt(:max_counter(2)), :traffic(10)])
  expect answers(events).all(answer => answer is :right(_))
  expect not events.has(:trusted)
  expect events.last() == :ended(:leftover(:controller(2)))
}
