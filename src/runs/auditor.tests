// Rules 5, 6 and 8 once more, from the words of NOTES.md, with no help from `history` or `trust`.
import random
import ../controller { writer_id }
import ../events { Event, Journal, Reading }
import ../helpers { Recorder }
import ../network { Conditions }
import ../register { Tariff }
import ../simulation { Fault, Setup, Simulation, controller_of, hurry }

with Journal = Recorder {}

// Drives a simulation at random, and checks each event against a record of its own. Tariffs rise,
// so an older one is a smaller one, and they start above any that garbage has.
pub data Auditor {
  simulation: Simulation,
  rng: random.Rng,
  ticks_run: Int = 0,
  asked: List<Tariff> = [0],
  newest_known: Tariff = 0,
  is_trusted: Bool = true,
  open_reads: Map<Size, OpenRead> = Map(),
  trusted_reads: Int = 0,
  events_heard: Size = 0,
  has_tariff: Bool = true,
  swapped_in_write: Set<Size> = Set(),
}

pub data OpenRead { oldest_allowed: Tariff, is_trusted: Bool }

pub type SmallCluster = Int where 2 <= it <= 6

// The seed chooses the network, with a delay of at most `delay` and a loss that's under `loss`.
pub fn Auditor.new(
  controllers: SmallCluster,
  seed: u64,
  patrol: Size = 0,
  delay: Size = 20,
  loss: Size = 30,
) -> Auditor {
  var rng = random.stream(seed, 1)
  conditions = Conditions { max_delay: rng.between(1, delay), loss: rng.below(loss) }
  Auditor { simulation: Simulation(Setup { controllers, conditions, seed, patrol }), rng }
}

// Starts operations at random, on a network where some links are as fast as can be, and the others
// slow. Unlike evenly spread delays, that often leaves a write on just a few controllers while
// whole reads come and go.
pub fn Auditor.run(edit self, ticks: Size, writes: Bool = true) {
  size = @simulation.size()
  var is_fast = List.filled_by(size * size, _ => @rng.below(3) > 0)
  for _ in 0..ticks {
    is_fast[@rng.below(size * size)] = @rng.below(3) > 0
    for id in 0..size {
      if id == writer_id and not writes { continue }
      if not @simulation.is_busy(id) and @rng.below(3) == 0 { @start(id) }
    }

    hurry(edit @simulation, (sender, recipient) => is_fast[sender * size + recipient])
    @simulation.tick()
    @ticks_run += 1
    @catch_up()
    if controller_of(@simulation, writer_id).patrol() is some(request) {
      expect @has_tariff and request.entry()?.tariff == @asked.last()
    }
  }
}

// Fails if it takes too long. Without `writes`, it only asks for one if the writer has lost its
// tariff.
pub fn Auditor.run_until(edit self, is_done: fn(Auditor) -> Bool, writes: Bool = true) {
  while not is_done(self) {
    expect @ticks_run < 20_000
    @run(1 + @rng.below(20), writes: writes or not @has_tariff)
  }
}

// This shows that the audit isn't passed by never trusting anything.
pub fn Auditor.expect_trusted_reads(edit self, writes: Bool) {
  wanted = @trusted_reads + 10
  @run_until(auditor => auditor.trusted_reads >= wanted, writes: writes)
}

pub fn Auditor.corrupt(edit self) {
  id = @rng.below(@simulation.size())
  fault: Fault = match @rng.below(3) {
    0 => :max_counter(id)
    1 => :scramble(id)
    else => :garble(@rng.below(20))
  }

  @simulation.corrupt(fault, @rng.next())
  @catch_up()
}

pub fn Auditor.swap(edit self) {
  @simulation.replace_reader(@rng.between(1, @simulation.size() - 1))
  @catch_up()
}

fn Auditor.start(edit self, id: Size) {
  if id == writer_id {
    tariff = u32(1_000_000 + @asked.size)
    @asked.push(tariff)
    @has_tariff = true
    @swapped_in_write = Set()
    @simulation.start_write(tariff)
  } else {
    @open_reads[id] = OpenRead { oldest_allowed: @newest_known, is_trusted: @is_trusted }
    @simulation.start_read(id)
  }
}

pub fn Auditor.catch_up(edit self) {
  for record in Journal.records[@events_heard..] { @hear(record.event) }
  @events_heard = Journal.records.size
}

fn Auditor.hear(edit self, event: Event) {
  match event {
    :corrupted(_) | :doubted(_) => {
      @is_trusted = false
      if event == :corrupted(:scrambled(writer_id)) { @has_tariff = false }
      for _, edit open in @open_reads { open.is_trusted = false }
    }
    :trusted => @is_trusted = true
    :wrote(written) => {
      expect written.tariff == @asked.last()

      // A controller may report holding it, and then be replaced.
      holders = List.filled_by(@simulation.size(), id => id).count(id => {
        controller_of(@simulation, id).held == written or @swapped_in_write.has(id)
      })

      if @is_trusted { expect 2 * holders > @simulation.size() }
      @newest_known = written.tariff
    }
    :rival_reported(_, _) => expect @has_tariff and not @is_trusted
    :repaired(repaired) => expect @has_tariff and repaired.tariff == @asked.last()
    :lost_tariff => expect not @has_tariff
    :replaced(id) => {
      _ = @open_reads.swap_remove(id)
      @swapped_in_write.add(id)
    }
    :answered(reading) => @check(reading)
    else => {}
  }
}

fn Auditor.check(edit self, reading: Reading) {
  open = @open_reads.swap_remove(reading.reader) else panic("nobody asked for this read")
  expect reading.was_trusted == open.is_trusted
  if open.is_trusted {
    expect reading.answer is :right(_)
    @trusted_reads += 1
  }

  if reading.answer is :right(tariff) | :wrong(tariff) {
    is_right = @asked.has(tariff) and tariff >= open.oldest_allowed
    expect (reading.answer is :right(_)) == is_right
    if is_right { @newest_known = max(@newest_known, tariff) }
  }
}
