// What each step does in a run with no fault. The other whole runs are in runs/, by subject.
import ./helpers { answers, steady }
import ./rounds { ClusterSize }
import ./runs/steps { cluster, events_of, random_steps, record, without_faults }

// Reads and writes.

test "every reader sees a write that has finished" (seed: u64) {
  var steps: List<Step> = [:start_read(1), :finish(1), :start_write(25), :finish(0)]
  for id in 1..5 { steps.push(:start_read(id)) }
  expect answers(events_of(cluster(5, seed), steps))
    == [:right(0), :right(25), :right(25), :right(25), :right(25)]
}

test "with no corruption, every read is right while counters fill up" (
  controllers: ClusterSize,
  seed: u64,
) {
  events = events_of(cluster(controllers, seed), [:traffic(33)])
  expect events.count(event => event is :wrote(_)) == 33
  expect events.count(event => event is :relabeled(_, _)) == 2
  expect answers(events).size > 0 and answers(events).all(answer => answer is :right(_))
}

test "with no corruption, unplugging controllers never spoils a read" (seed: u64) {
  controllers = each(3, 4, 5)
  steps = without_faults(random_steps(seed, controllers))
  for event in events_of(cluster(controllers, seed, loss: 40), steps) {
    if event is :answered(reading) { expect reading.answer is :right(_) and reading.was_trusted }
  }
}

test "a write waits for a majority, and ends when there's one again" (seed: u64) {
  events = events_of(cluster(3, seed), [
    :unplug(1),
    :unplug(2),
    :start_write(25),
    :finish(0),
    :wait(100),
    :start_write(30),
    :plug(2),
    :finish(0),
    :start_read(2),
  ])
  expect events[2..5] == [:stuck(0), :skipped(0), :plugged(2)]
  expect events[5] is :wrote(written) and written.tariff == 25
  expect answers(events) == [:right(25)]
}

test "the same seed gives the same run" (seed: u64) {
  expect events_of(cluster(5, seed), [:traffic(5)]) == events_of(cluster(5, seed), [:traffic(5)])
}

// Traffic.

// If the tariffs were all the same, no read could be told from an older one.
test "traffic makes each tariff one more than the last, and wraps around" {
  events = events_of(cluster(3, 1), [:start_write(4_294_967_293), :traffic(4)])
  expect events.filter_map(event => if event is :wrote(done) { done.tariff } else { none })
    == [4_294_967_293, 4_294_967_294, 4_294_967_295, 0, 1]
}

test "in traffic, every reader begins some reads in the middle of a write" {
  run = record(steady, [:traffic(30)])
  write_ends = run.ticks_where(event => event is :wrote(_))
  var readers = Set<Size>()
  for event in run.events() {
    if event is :answered(reading) and write_ends.any(end => end - 4 < reading.began_at < end) {
      readers.add(reading.reader)
    }
  }

  expect readers == Set.of([1, 2])
}

test "traffic stops at a write that can't reach a majority" {
  events = events_of(cluster(3, 1), [:unplug(0), :traffic(5)])
  expect events.count(event => event is :wrote(_)) == 0

  // The timeline says so as the traffic stops, and again as the run ends.
  expect events.count(event => event == :stuck(0)) == 2
}

// Letting time pass.

test "a wait lets just that many ticks pass" {
  run = record(steady, [:unplug(1), :wait(7), :plug(1)])
  expect run.ticks_of(:unplugged(1)) == [0] and run.ticks_of(:plugged(1)) == [7]
}

test "in an idle spell, just that many ticks pass, every reader reads and nothing is written" {
  run = record(steady, [:plug(1), :idle(100), :plug(2)])
  expect run.ticks_of(:plugged(2)) == [100]
  expect not run.events().any(event => event is :wrote(_))
  for id in [1, 2] {
    expect run.events().any(event => event is :answered(reading) and reading.reader == id)
  }
}
