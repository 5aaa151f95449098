import ./events { Answer, Event, Journal }
import ./network { Conditions }
import ./rounds

type Recorder { events: List<Event> = [] }

Recorder is Journal {
  fn note(edit self, _tick: Int, event: Event) { @events.push(event) }
}

fn events_of(setup: Setup, steps: [Step]) -> List<Event> {
  var recorder = Recorder {}
  with Journal = edit recorder { play(setup, steps) }
  recorder.events
}

fn answers(events: [Event]) -> List<Answer> {
  events.filter_map(event => if event is :answered(_, answer, _) { answer } else { none })
}

fn cluster(controllers: rounds.ClusterSize, seed: u64, loss: network.LossPercent = 20) -> Setup {
  Setup { controllers, conditions: Conditions { max_delay: 4, loss }, seed }
}

test "every reader sees a write that has finished" (seed: u64) {
  var steps: List<Step> = [:start_read(1), :finish(1), :start_write(25), :finish(0)]
  for id in 1..5 { steps.push(:start_read(id)) }
  expect answers(events_of(cluster(5, seed), steps))
    == [:right(0), :right(25), :right(25), :right(25), :right(25)]
}

test "with no corruption, every read is right while counters fill up" (
  controllers: rounds.ClusterSize,
  seed: u64,
) {
  events = events_of(cluster(controllers, seed), [:traffic(33)])
  expect events.count(event => event is :wrote(_)) == 33
  expect events.count(event => event is :relabeled(_, _)) == 2
  expect answers(events).size > 0 and answers(events).all(answer => answer is :right(_))
}

test "a write waits for a majority, and ends when there's one again" (seed: u64) {
  events = events_of(cluster(3, seed), [
    :unplug(1),
    :unplug(2),
    :start_write(25),
    :finish(0),
    :wait(100),
    :start_write(30),
    :plug(2),
    :finish(0),
    :start_read(2),
  ])
  expect events[2..5] == [:stuck(0), :skipped(0), :plugged(2)]
  expect events[5] is :wrote(entry) and entry.tariff == 25
  expect answers(events) == [:right(25)]
}

test "traffic stops at a write that can't reach a majority" {
  expect events_of(cluster(3, 1), [:unplug(0), :traffic(5)]).count(event => event is :wrote(_)) == 0
}

test "the same seed gives the same run" (seed: u64) {
  expect events_of(cluster(5, seed), [:traffic(5)]) == events_of(cluster(5, seed), [:traffic(5)])
}

test "one write recovers from every counter at its maximum" (seed: u64) {
  var steps: List<Step> = [:start_write(25), :finish(0)]
  for id in 0..5 { steps.push(:corrupt(:max_counter(id))) }
  steps += [:start_write(30), :finish(0)]
  for id in 1..5 { steps.push(:start_read(id)) }

  events = events_of(cluster(5, seed), steps)
  expect events.any(event => event is :relabeled(before, _) and before.counter == 15)
  expect answers(events) == List.filled(4, Answer.right(30))
}

test "a full counter on a stale controller misleads reads until the next write" (seed: u64) {
  events = events_of(cluster(3, seed), [
    :unplug(2),
    :start_write(25),
    :finish(0),
    :wait(10),
    :corrupt(:max_counter(2)),
    :plug(2),
    :unplug(0),
    :start_read(1),
    :finish(1),
    :plug(0),
    :start_write(30),
    :finish(0),
    :start_read(1),
  ])
  expect answers(events) == [:wrong(0), :right(30)]
}

test "no more messages are garbled than were asked for, or than are queued" {
  garbled = events_of(cluster(5, 1, loss: 0), [
    :start_write(25),
    :corrupt(:garble(2)),
    :corrupt(:garble(9)),
  ])
  expect garbled[..2] == [:corrupted(:garble(2)), :corrupted(:garble(5))]
}
