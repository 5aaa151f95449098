import ./controller { Message, Role }
import ./events { Event }
import ./helpers { Recorder, answers, entry, steady }

with Journal = Recorder {}

fn Simulation.wait(edit self, ticks: Size) {
  for _ in 0..ticks { @tick() }
}

fn Simulation.doubt(self) -> trust.Doubt? { @trust.doubt(@now, @snapshot()) }

// One tick before the end of the first write after a fault. Every controller holds its entry.
fn nearly_recovered() -> Simulation {
  var simulation = Simulation(steady)
  simulation.corrupt(:max_counter(0), 1)
  simulation.start_write(25)
  simulation.wait(3)
  simulation
}

const leftover = entry(1, [0], 15, 0)

// A write whose three stores are in the queue.
fn storing() -> Simulation {
  var simulation = Simulation(steady)
  simulation.start_write(1_000_000)
  simulation.wait(2)
  simulation
}

// Rules 5, 6 and 8 once more, from the words of NOTES.md, with no help from `history` or `trust`.
// Tariffs rise, so an older one is a smaller one, and they start above any that garbage has.
type Auditor {
  asked: List<Tariff> = [0],
  newest_known: Tariff = 0,
  is_trusted: Bool = true,
  open_reads: Map<Size, OpenRead> = Map(),
  trusted_reads: Int = 0,
  events_heard: Size = 0,
  has_tariff: Bool = true,
  swapped_in_write: Set<Size> = Set(),
}

data OpenRead { oldest_allowed: Tariff, is_trusted: Bool }

fn Auditor.start(edit self, edit simulation: Simulation, id: Size) {
  if id == writer_id {
    tariff = u32(1_000_000 + @asked.size)
    @asked.push(tariff)
    @has_tariff = true
    @swapped_in_write = Set()
    simulation.start_write(tariff)
  } else {
    @open_reads[id] = OpenRead { oldest_allowed: @newest_known, is_trusted: @is_trusted }
    simulation.start_read(id)
  }
}

fn Auditor.catch_up(edit self, simulation: Simulation) {
  for record in Journal.records[@events_heard..] { @hear(simulation, record.event) }
  @events_heard = Journal.records.size
}

fn Auditor.hear(edit self, simulation: Simulation, event: Event) {
  match event {
    :corrupted(:garble(0)) => {}
    :corrupted(_) | :doubted(_) => {
      @is_trusted = false
      if event == :corrupted(:scramble(writer_id)) { @has_tariff = false }
      for _, edit open in @open_reads { open.is_trusted = false }
    }
    :trusted => @is_trusted = true
    :wrote(written) => {
      expect written.tariff == @asked.last()

      // A controller may report holding it, and then be replaced.
      holders = List.filled_by(simulation.size(), id => id).count(id => {
        simulation.nodes[id].controller.held == written or @swapped_in_write.has(id)
      })

      if @is_trusted { expect 2 * holders > simulation.size() }
      @newest_known = written.tariff
    }
    :rival_reported(_, _) => expect @has_tariff and not @is_trusted
    :repaired(repaired) => expect @has_tariff and repaired.tariff == @asked.last()
    :lost_tariff => expect not @has_tariff
    :replaced(id) => {
      _ = @open_reads.swap_remove(id)
      @swapped_in_write.add(id)
    }
    :answered(reading) => @check(reading)
    else => {}
  }
}

fn Auditor.check(edit self, reading: Reading) {
  open = @open_reads.swap_remove(reading.reader) else panic("nobody asked for this read")
  expect reading.was_trusted == open.is_trusted
  if open.is_trusted {
    expect reading.answer is :right(_)
    @trusted_reads += 1
  }

  if reading.answer is :right(tariff) | :wrong(tariff) {
    is_right = @asked.has(tariff) and tariff >= open.oldest_allowed
    expect (reading.answer is :right(_)) == is_right
    if is_right { @newest_known = max(@newest_known, tariff) }
  }
}

// Starts operations at random, on a network where some links are as fast as can be, and the others
// slow. Unlike evenly spread delays, that often leaves a write on just a few controllers while
// whole reads come and go.
fn Auditor.run(
  edit self,
  edit simulation: Simulation,
  edit rng: random.Rng,
  ticks: Size,
  writes: Bool = true,
) {
  size = simulation.size()
  var is_fast = List.filled_by(size * size, _ => rng.below(3) > 0)
  for _ in 0..ticks {
    is_fast[rng.below(size * size)] = rng.below(3) > 0
    for id in 0..size {
      if id == writer_id and not writes { continue }
      if not simulation.is_busy(id) and rng.below(3) == 0 { @start(edit simulation, id) }
    }

    for edit envelope in simulation.network.queue {
      if is_fast[envelope.sender * size + envelope.recipient] { envelope.due = simulation.now + 1 }
    }

    simulation.tick()
    @catch_up(simulation)
    if simulation.nodes[writer_id].controller.patrol() is some(request) {
      expect @has_tariff and request.entry()?.tariff == @asked.last()
    }
  }
}

fn Auditor.corrupt(edit self, edit simulation: Simulation, edit rng: random.Rng) {
  id = rng.below(simulation.size())
  fault: Fault = match rng.below(3) {
    0 => :max_counter(id)
    1 => :scramble(id)
    else => :garble(rng.below(20))
  }

  simulation.corrupt(fault, rng.next())
  @catch_up(simulation)
}

type SmallCluster = Int where 2 <= it <= 6

test "an independent audit agrees with every verdict, and finds trusted reads right" (
  controllers: SmallCluster,
  seed: u64,
) {
  var rng = random.stream(seed, 1), auditor = Auditor {}
  conditions = Conditions { max_delay: rng.between(1, 20), loss: rng.below(30) }
  var simulation = Simulation(Setup { controllers, conditions, seed })
  for _ in 0..10 {
    auditor.run(edit simulation, edit rng, rng.below(100))
    auditor.corrupt(edit simulation, edit rng)
  }

  // Rule 7. This also shows that the audit isn't passed by never trusting anything.
  wanted = auditor.trusted_reads + 10
  while auditor.trusted_reads < wanted {
    expect simulation.now < 20_000
    auditor.run(edit simulation, edit rng, 50)
  }
}

test "the audit holds with patrols too, and trust comes back with no write" (
  controllers: SmallCluster,
  seed: u64,
) {
  var rng = random.stream(seed, 1), auditor = Auditor {}
  conditions = Conditions { max_delay: rng.between(1, 20), loss: rng.below(30) }
  var simulation = Simulation(Setup { controllers, conditions, seed, patrol: rng.between(1, 30) })
  for _ in 0..10 {
    auditor.run(edit simulation, edit rng, rng.below(100), writes: rng.below(3) == 0)
    auditor.corrupt(edit simulation, edit rng)
  }

  // Rule 9. A write is only asked for if the writer has lost its tariff.
  wanted = auditor.trusted_reads + 10
  while auditor.trusted_reads < wanted {
    expect simulation.now < 20_000
    auditor.run(edit simulation, edit rng, 1 + rng.below(20), writes: not auditor.has_tariff)
  }
}

test "the audit holds while readers are swapped, and trust comes back when that stops" (
  controllers: SmallCluster,
  seed: u64,
) {
  var rng = random.stream(seed, 1), auditor = Auditor {}
  conditions = Conditions { max_delay: rng.between(1, 20), loss: rng.below(30) }
  patrol = each(0, 15)
  var simulation = Simulation(Setup { controllers, conditions, seed, patrol })
  for _ in 0..60 {
    auditor.run(edit simulation, edit rng, rng.below(20), writes: rng.below(3) > 0)
    if rng.below(20) == 0 { auditor.corrupt(edit simulation, edit rng) }
    simulation.replace_reader(rng.between(1, controllers - 1))
    auditor.catch_up(simulation)
  }

  wanted = auditor.trusted_reads + 10
  while auditor.trusted_reads < wanted {
    expect simulation.now < 20_000
    writes = patrol == 0 or not auditor.has_tariff
    auditor.run(edit simulation, edit rng, 1 + rng.below(20), writes: writes)
  }
}

test "whatever labels are in use, a swap ends trust only by leaving too few copies" (
  controllers: SmallCluster,
  seed: u64,
  in_use: versions.Issuer,
) {
  var rng = random.stream(seed, 1), auditor = Auditor {}
  conditions = Conditions { max_delay: rng.between(1, 20), loss: rng.below(30) }
  var simulation = Simulation(Setup { controllers, conditions, seed, patrol: each(0, 15) })
  if edit simulation.nodes[writer_id].controller.role is :writer(role) { role.issuer = in_use }
  simulation.corrupt(:scramble(1), seed)
  auditor.catch_up(simulation)
  for _ in 0..10 {
    while not auditor.is_trusted {
      expect simulation.now < 20_000
      auditor.run(edit simulation, edit rng, 10)
    }

    simulation.replace_reader(rng.between(1, controllers - 1))
    expect Journal.events().last() is some(:replaced(_) | :doubted(:too_few_copies))
    auditor.catch_up(simulation)
    if rng.below(2) == 0 { auditor.corrupt(edit simulation, edit rng) }
    auditor.run(edit simulation, edit rng, rng.below(50))
  }
}

// The auditor's tariffs number the writes, and with no fault, each write makes one version.
test "with loss and delay, a controller can be away for 512 writes from its oldest version" (
  seed: u64,
) {
  var rng = random.stream(seed, 1), auditor = Auditor {}
  conditions = Conditions { max_delay: rng.between(1, 6), loss: rng.below(40) }
  var simulation = Simulation(Setup { controllers: rng.between(3, 5), conditions, seed })

  // It leaves around the end of label L2, where being one write behind matters most.
  leaves_at = rng.between(30, 35)
  while auditor.asked.size <= leaves_at { auditor.run(edit simulation, edit rng, 1) }
  simulation.unplug(2)
  tariffs = simulation.nodes[2].controller.entries().map(kept => kept.tariff)
  oldest = tariffs.filter(tariff => tariff != 0).min() else panic("it has heard of a write")

  while auditor.newest_known < oldest + 512 or simulation.is_busy(writer_id) {
    auditor.run(edit simulation, edit rng, 1, writes: auditor.asked.last() != oldest + 512)
    expect auditor.is_trusted
  }

  // The writer forgets its label within the next 16 writes, unless it comes back.
  comes_back = rng.below(2) == 0
  if comes_back {
    simulation.plug(2)
    simulation.unplug(1)
    auditor.run(edit simulation, edit rng, 200, writes: false)
  } else {
    while auditor.newest_known < oldest + 528 { auditor.run(edit simulation, edit rng, 1) }
  }

  expect Journal.events().has(:doubted(:leftover(:controller(2)))) == not comes_back
}
