// Judges reads from the outside, by tariffs and timing alone. It never looks at a version.
import ./register { Tariff }

// `writes` has the factory's tariff, and then that of each write that has begun. `floor` is the
// position there of the newest one that's known to have taken effect. `lookback_floor` is that of
// the oldest one that a read which began in doubt is taken to have returned.
pub type History {
  pub readonly writes: List<Tariff>,
  pub readonly floor: Size = 0,
  pub readonly lookback_floor: Size = 0,
}
  claim @lookback_floor <= @floor < @writes.size

pub fn History.new(factory: Tariff) -> History { History { writes: [factory] } }

pub fn History.latest(self) -> Tariff { @writes[@writes.size - 1] }

pub fn History.begin_write(edit self, tariff: Tariff) { @writes.push(tariff) }
pub fn History.finish_write(edit self) { @floor = @writes.size - 1 }
pub fn History.limit_lookback(edit self) { @lookback_floor = @floor }

// Finds the write that a read returned, given the floor when that read began. With none, the read
// is wrong: its tariff was out of date, or was never written. If a tariff was written more than
// once, the earliest that fits is the one that rules out the fewest later reads.
pub fn History.source(self, tariff: Tariff, floor_at_start: Size) -> Size? {
  require floor_at_start <= @writes.size
  claim (result is not none) == @writes[floor_at_start..].has(tariff)
  claim if result is some(write) {
    floor_at_start <= write < @writes.size
      and @writes[write] == tariff
      and every earlier in floor_at_start..write { @writes[earlier] != tariff }
  }

  floor_at_start + try @writes[floor_at_start..].find(tariff)
}

// Once a read has returned a write, no later read may return an older one.
pub fn History.mark_seen(edit self, write: Size) {
  require write < @writes.size

  @floor = max(@floor, write)
}
