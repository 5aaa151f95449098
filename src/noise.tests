test "garbage may beat a real version, lose to it, tie with it or be unrelated" {
  real = Version { ..versions.factory_version, counter: 1 }
  var noise = Noise { rng: random.new(1), real }
  garbage = List.filled_by(200, _ => noise.version())
  expect garbage.any(version => version.label != real.label and version.beats(real))
  expect garbage.any(version => real.beats(version))
  expect garbage.has(real) and garbage.has(Version { ..real, counter: max_counter })
  expect garbage.any(
    version => version != real and not version.beats(real) and not real.beats(version)
  )
}

// What 200 scrambles make of one of three new controllers.
fn scrambled(id: Size) -> List<Controller> {
  var noise = Noise { rng: random.new(1), real: versions.factory_version }
  List.filled_by(200, _ => noise.controller(Controller(id, 3)))
}

// Whether these take many values, as no fixed or untouched field would.
fn varies<T: Key + Copy>(values: [T]) -> Bool { Set.of(values).size >= 10 }

fn are_garbage(entries: [Entry]) -> Bool {
  varies(entries.map(entry => entry.tariff))
    and varies(entries.map(entry => entry.version.counter))
    and varies(entries.map(entry => entry.version.label.id))
    and varies(entries.map(entry => entry.version.label.beaten[capacity - 1]))
}

test "a scramble reaches the held entry, the tag and each reply" {
  victims = scrambled(each(0, 1))
  expect are_garbage(victims.map(victim => victim.held))
  expect varies(victims.map(victim => victim.round().tag))
  for id in 0..3 {
    expect are_garbage(victims.filter_map(victim => victim.round().replies[id]))
    expect victims.any(victim => victim.round().replies[id] is none)
  }
}

test "a scramble reaches the writer's latest version, all of its record, and each phase" {
  writers =
    scrambled(0).filter_map(victim => if victim.role is :writer(role) { role } else { none })
  expect varies(writers.map(role => role.issuer.latest.counter))
  expect varies(writers.map(role => role.issuer.latest.label.id))
  expect writers.any(role => role.issuer.latest.counter == max_counter)
  for at in 0..capacity {
    expect varies(writers.map(role => role.issuer.rivals[at].id))
  }

  expect writers.any(role => role.phase == :idle)
  expect varies(writers.filter_map(role => if role.phase is :collecting(t) { t } else { none }))
  expect are_garbage(writers.filter_map(role => if role.phase is :storing(e) { e } else { none }))
}

test "a scramble reaches the writer's memo and each bit of its checksum, and is noticed" {
  memos = scrambled(0).filter_map(victim => if victim.role is :writer(w) { w.memo } else { none })
  expect varies(memos.filter_map(kept => if kept.note is :asked(t) { t } else { none }))
  expect are_garbage(memos.filter_map(kept => if kept.note is :written(e) { e } else { none }))
  for bit in 0..64 {
    expect 70 <= memos.count(kept => ((kept.checksum >> bit) & 1) == 1) <= 130
  }

  expect memos.size == 200 and memos.all(kept => kept.tariff() is none)
}

test "a scramble leaves a reader in any phase" {
  phases = scrambled(1).filter_map(victim => if victim.role is :reader(r) { r.phase } else { none })
  expect phases.has(:idle) and phases.has(:collecting)
  expect are_garbage(phases.filter_map(phase => if phase is :confirming(e) { e } else { none }))
}

test "a garbled message may be of any kind, and may keep its tag or not" {
  real: Message =
    each(:request(500, :query), :reply(Reply { tag: 500, held: register.factory_entry }))

  var noise = Noise { rng: random.new(1), real: versions.factory_version }
  var tags = List<u16>(), offered = List<Entry>(), reported = List<Entry>(), queries = 0
  for _ in 0..200 {
    match noise.message(real) {
      :request(tag, request) => {
        tags.push(tag)
        if request is :store(entry) { offered.push(entry) } else { queries += 1 }
      }
      :reply(reply) => {
        tags.push(reply.tag)
        reported.push(reply.held)
      }
    }
  }

  expect queries > 0 and are_garbage(offered) and are_garbage(reported)
  expect varies(tags) and tags.count(tag => tag == 500) >= 80
}
