import ./helpers { entry }
import ./register { factory_entry }

fn writing(tariff: Tariff, controllers: rounds.ClusterSize = 3) -> Writer {
  var writer = Writer { round: Round(controllers) }
  writer.start(tariff)
  writer
}

fn Writer.hear(edit self, sender: Size, held: Entry) -> Progress {
  @receive(sender, Reply { tag: @round.tag, held })
}

fn Writer.offer(self) -> Entry {
  :storing(offered) = @phase else panic("the writer isn't storing")
  offered
}

test "a write collects from a majority, and then stores on one" {
  controllers = each(2..=15)
  var writer = writing(25, controllers)
  expect writer.request() == :query
  for sender in 0..controllers / 2 { expect writer.hear(sender, factory_entry) == :waiting }
  expect writer.hear(controllers - 1, factory_entry) == :new_round

  offered = entry(1, [0], 1, 25)
  expect writer.request() == :store(offered)
  for sender in 0..controllers / 2 { expect writer.hear(sender, offered) == :waiting }
  expect writer.hear(controllers - 1, offered) == :finished(:written(offered))
  expect writer.request() is none
  expect writer.hear(0, offered) == :waiting
}

test "a repeated reply, or one to another round, doesn't make a quorum" {
  var writer = writing(25)
  expect writer.hear(1, factory_entry) == :waiting
  expect writer.hear(1, factory_entry) == :waiting
  expect writer.receive(2, Reply { tag: writer.round.tag -% 1, held: factory_entry }) == :waiting
}

test "a rival that turns up while storing is beaten, and the tariff is stored again" {
  rival = each(entry(1, [0], 15, 99), entry(1, [0], 1, 99), entry(7, [1, 2], 0, 99))
  var writer = writing(25)
  for sender in [0, 1] { _ = writer.hear(sender, factory_entry) }
  _ = writer.hear(0, writer.offer())
  expect writer.hear(2, rival) == :new_round
  expect writer.offer().tariff == 25 and writer.offer().version.beats(rival.version)
}

test "a rival in a late reply is beaten by the next write" {
  rival = entry(7, [1, 2], 0, 99)
  var writer = Writer { round: Round(3) }
  expect writer.receive(2, Reply { tag: 77, held: rival }) == :waiting
  writer.start(25)
  for sender in [0, 1] { _ = writer.hear(sender, factory_entry) }
  expect writer.offer().version.beats(rival.version)
}

test "the replies to one round, and its tag, don't count in the next" {
  rival = entry(7, [1, 2], 0, 99)
  var writer = writing(25), old_tags = List<u16>()

  // These rounds collect, store and meet a rival, and store again.
  for round in 0..3 {
    held = match round {
      0 => factory_entry
      1 => rival
      else => writer.offer()
    }

    for tag in old_tags {
      for sender in 0..3 {
        expect writer.receive(sender, Reply { tag, held }) == :waiting
      }
    }

    old_tags.push(writer.round.tag)
    expect writer.hear(0, held) == :waiting
    expect writer.hear(1, held) == if round < 2 { :new_round } else { :finished(:written(held)) }
  }

  writer.start(30)
  expect not old_tags.has(writer.round.tag)
  expect writer.hear(2, factory_entry) == :waiting
}

test "a write beats the writer's last version and its record, though no reply shows either" {
  last = entry(40, [39], each(0, 15), 10).version
  rival = entry(7, [40, 41], 0, 99).version
  var writer = writing(25)
  writer.issuer.latest = last
  writer.issuer.observe(rival)
  for sender in [0, 1] { _ = writer.hear(sender, factory_entry) }

  offered = writer.offer()
  expect offered.tariff == 25 and offered.version.beats(last) and offered.version.beats(rival)
}

// Answers the open operation from two controllers that take whatever they're offered.
fn Writer.finish(edit self) -> Entry {
  for sender in [0, 1] { _ = @hear(sender, factory_entry) }
  offered = @offer()
  for sender in [0, 1] { _ = @hear(sender, offered) }
  expect @phase == :idle
  offered
}

test "the writer remembers its last finished write" {
  expect Writer { round: Round(3) }.memo.last_entry() == factory_entry

  var writer = writing(25)
  expect writer.memo.last_entry() is none
  written = writer.finish()
  expect writer.memo.last_entry() == written
}

test "a lost tariff comes back with a write, and not with an operation that nobody asked for" {
  lost = Memo { note: :asked(each(99, 25)), checksum: 7 }
  var writer = Writer { round: Round(3), phase: :collecting(99), memo: lost }
  _ = writer.finish()
  expect writer.memo.tariff() is none and writer.memo.last_entry() is none

  writer.start(30)
  written = writer.finish()
  expect written.tariff == 30 and writer.memo.last_entry() == written
}

test "an idle writer repairs, with its own tariff, just what its last entry doesn't cover" {
  (shown, is_rival) = each(
    (entry(1, [0], 1, 25), false),
    (entry(1, [0], 0, 99), false),
    (entry(0, [7], 15, 99), false),
    (entry(1, [0], 1, 99), true),
    (entry(1, [0], 2, 25), true),
    (entry(7, [1], 0, 99), true),
    (entry(7, [8], 0, 99), true),
  )

  var writer = writing(25)
  expect not writer.start_repair(shown)
  last = writer.finish()
  expect writer.hear(2, shown) == :waiting
  expect writer.start_repair(shown) == is_rival
  if not is_rival { return }

  expect writer.last_entry() is none and not writer.start_repair(shown)
  repaired = writer.finish()
  expect repaired.tariff == 25 and writer.last_entry() == repaired
  expect repaired.version.beats(shown.version) and repaired.version.beats(last.version)
}

test "a writer that has lost its tariff starts no repair" {
  var writer = Writer { round: Round(3), memo: Memo { ..memo.factory_memo, checksum: 7 } }
  expect not writer.start_repair(entry(7, [1], 0, 99))
}
