import ./helpers { label }

test "the counter fills up, and then the label changes" {
  var issuer = Issuer {}
  for count in 1..100 {
    version = issuer.issue([issuer.latest])
    expect (Int(version.label.id), version.counter) == (1 + count / 16, count % 16)
  }
}

test "a counter that has run ahead retires the label" {
  var issuer = Issuer {}
  ahead = Version { ..factory_version, counter: each(1, max_counter) }
  version = issuer.issue([factory_version, ahead])
  expect version.label.id == 2 and version.counter == 0 and version.beats(ahead)
}

test "a controller that only lags doesn't cost a label" {
  var issuer = Issuer {}
  for _ in 0..20 { _ = issuer.issue([]) }
  before = issuer.latest
  expect issuer.issue([factory_version, before])
    == Version { ..before, counter: before.counter + 1 }
}

test "a rival that was seen outside the quorum is beaten too" {
  var issuer = Issuer {}
  rival = Version { label: label(9, [1, 2]), counter: 3 }
  issuer.observe(rival)
  expect issuer.issue([factory_version]).beats(rival)
}

test "the record has the labels that were seen most recently" (ids: List<u8>) {
  var issuer = Issuer {}, model = List<Label>()
  for id in List.filled_by(capacity, id => id) + ids.map(id => Int(id) % 50) {
    rival = label(u16(100 + id), [0])
    issuer.observe(Version { label: rival, counter: 0 })
    model.retain(seen => seen != rival)
    model.insert(0, rival)
  }

  expect issuer.rivals[..] == model[..capacity]
}

test "versions go on after the ids wrap around" {
  var issuer = Issuer { latest: Version { label: label(65_534, [0]), counter: 0 } }
  var made = [issuer.latest] + List<Version>()
  for _ in 0..100 {
    version = issuer.issue([])
    expect made.all(earlier => version.beats(earlier))
    made.push(version)
  }

  expect issuer.latest.label.id < 10
}

test "a label that the writer has forgotten doesn't pass for a newer one" {
  var issuer = Issuer {}
  forgotten = issuer.issue([])
  for _ in 0..16 * 200 { expect not forgotten.beats(issuer.issue([])) }
  expect not issuer.latest.beats(forgotten)
}

test "a later version that's only printed like the factory's is an ordinary one" {
  alike = Version { label: label(1, [0, 65_535]), counter: 0 }
  expect alike.beats(factory_version)
    and alike.beats(Version { label: label(0, [65_535]), counter: 15 })
  expect not Version { label: label(9, [8]), counter: 0 }.beats(alike)

  var issuer = Issuer {}
  issuer.observe(alike)
  expect issuer.rivals[0] == alike.label
}

test "a writer whose labels all have id 0 doesn't make the factory's version" {
  var issuer = Issuer { latest: Version { label: blank, counter: max_counter } }
  expect issuer.issue([factory_version]) == Version { ..factory_version, counter: 1 }
}

test "counters aren't compared under labels that only share an id" {
  low = Version { label: label(5, [4]), counter: 1 }
  high = Version { label: label(5, [3]), counter: 9 }
  expect not high.beats(low) and not low.beats(high)
}
