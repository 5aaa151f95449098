import ./helpers { entry }

// A reader among three controllers, which has heard from the first.
fn reading(first: Entry) -> Reader {
  var reader = Reader { round: Round(3) }
  reader.start()
  expect reader.request() == :query
  expect reader.hear(0, first) == :waiting
  reader
}

fn Reader.hear(edit self, sender: Size, held: Entry) -> Progress {
  @receive(sender, Reply { tag: @round.tag, held })
}

test "a read writes the newest entry back before it returns the tariff" {
  newest = entry(2, [1], 0, 20)
  var reader = reading(entry(1, [0], 15, 10))
  expect reader.hear(1, newest) == :new_round
  expect reader.request() == :store(newest)
  expect reader.hear(0, newest) == :waiting
  expect reader.hear(2, each(newest, entry(2, [1], 1, 30))) == :finished(:tariff(20))
  expect reader.request() is none
}

test "a read is uncertain if its quorum has no single newest version" {
  var reader = reading(entry(1, [0], 3, 10))
  expect reader.hear(1, each(entry(5, [4], 9, 20), entry(1, [0], 3, 20))) == :finished(:uncertain)
  expect reader.request() is none
  expect reader.hear(2, entry(1, [0], 3, 10)) == :waiting
}

test "a read is uncertain if its write-back meets a rival" {
  chosen = entry(1, [0], 3, 10)
  var reader = reading(chosen)
  expect reader.hear(1, chosen) == :new_round
  expect reader.hear(0, chosen) == :waiting
  expect reader.hear(2, entry(5, [4], 9, 20)) == :finished(:uncertain)
}

test "a late reply to the query doesn't confirm the write-back" {
  chosen = entry(1, [0], 3, 10)
  var reader = reading(chosen)
  late = Reply { tag: reader.round.tag, held: chosen }
  expect reader.hear(1, chosen) == :new_round
  for sender in 0..3 { expect reader.receive(sender, late) == :waiting }
}

test "the replies to one read, and its tags, don't count in the next" {
  held = entry(1, [0], 3, 10)
  var reader = reading(held)
  query_tag = reader.round.tag
  expect reader.hear(1, held) == :new_round
  write_back_tag = reader.round.tag
  expect reader.hear(0, held) == :waiting
  expect reader.hear(1, held) == :finished(:tariff(10))

  reader.start()
  for tag in [query_tag, write_back_tag] {
    for sender in 0..3 {
      expect reader.receive(sender, Reply { tag, held }) == :waiting
    }
  }

  expect reader.hear(2, held) == :waiting
}
