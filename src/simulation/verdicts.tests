import ../helpers { Recorder, answers, steady }

with Journal = Recorder {}

// The controllers' rules don't allow this without a fault, so the outcomes are made up.
test "a read that's older than an earlier read is wrong, unless they overlap" {
  overlaps = each(false, true)
  var simulation = Simulation(steady)
  if each(false, true) { simulation.corrupt(:max_counter(2), 1) }
  simulation.start_write(25)
  simulation.start_read(1)
  if overlaps { simulation.start_read(2) }
  simulation.finish_call(1, :tariff(25))
  if not overlaps { simulation.start_read(2) }
  simulation.finish_call(2, :tariff(0))
  expect answers(Journal.events()) == [:right(25), if overlaps { :right(0) } else { :wrong(0) }]
}

test "corruption can take reads back to before an earlier read, and that's called wrong" {
  var simulation = Simulation(steady)
  simulation.start_write(25)
  simulation.wait(2)
  simulation.unplug(2)
  simulation.tick()

  // Controllers 0 and 1 hold 25, but the writer never hears so.
  simulation.network.queue.clear()
  simulation.unplug(0)
  simulation.plug(2)
  simulation.start_read(1)
  simulation.wait(4)
  simulation.nodes[2].controller.held = leftover
  simulation.corrupt(:max_counter(2), 1)
  simulation.start_read(1)
  simulation.wait(4)
  expect simulation.is_busy(writer_id)
  expect answers(Journal.events()) == [:right(25), :wrong(0)]
}

test "a read that began in doubt binds trusted reads too, unless it may be right by luck" {
  // A read of 15 might be a stale one. A read of 0 can't be, since the factory's entry is a
  // leftover, and trust has come back.
  (tariff, verdict) = each((u32(30), Answer.wrong(25)), (0, :wrong(25)), (15, :right(25)))
  var simulation = Simulation(steady)
  simulation.start_write(10)
  simulation.wait(4)
  simulation.corrupt(:max_counter(0), 1)
  simulation.unplug(2)
  for in_doubt in [15, 20] {
    simulation.start_write(u32(in_doubt))
    simulation.wait(4)
  }

  simulation.plug(2)
  simulation.start_write(25)
  simulation.wait(3)
  simulation.start_read(1)
  simulation.tick()
  expect simulation.trust.since == 16

  simulation.start_write(tariff)
  simulation.finish_call(1, :tariff(tariff))
  simulation.start_read(2)
  simulation.finish_call(2, :tariff(25))
  expect answers(Journal.events()) == [:right(tariff), verdict]
}

// This runs into the test's limit on steps if each fault, write or read searches the whole history.
// So don't give it a time limit, which would lift that.
test "recoveries are no slower after a million writes" {
  var simulation = Simulation(steady)
  for _ in 0..1_000_000 { simulation.history.begin_write(0) }
  simulation.history.finish_write()

  for tariff in 1..=20_000 {
    simulation.corrupt(:max_counter(0), 1)
    simulation.start_write(u32(tariff))
    simulation.wait(3)
    simulation.start_read(1)
    simulation.wait(4)
    expect simulation.trust.since == simulation.now - 3
  }

  expect answers(Journal.events()) == List.filled_by(20_000, at => Answer.right(u32(at + 1)))
}
