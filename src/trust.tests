import ./helpers { entry }

fn holding(held: [Entry]) -> Snapshot {
  sightings = List.filled_by(held.size, id => Sighting { place: :controller(id), entry: held[id] })
  Snapshot { sightings, held, writer: :idle }
}

fn Trust.doubt_after_review(edit self, now: Int, snapshot: Snapshot) -> Doubt? {
  _ = @review(now, snapshot)
  doubt = @doubt(now, snapshot)
  expect @covers(now) == (doubt is none)
  doubt
}

test "after a fault, trust needs a write, no leftovers and a drained network" {
  before = factory_entry
  after = entry(2, [1], 0, 25)
  var trust = Trust()
  expect trust.covers(0)

  trust.note_fault(20)
  expect trust.doubt_after_review(10, holding([before, before, before])) == :needs_write
  trust.note_sound(after)
  expect trust.doubt_after_review(11, holding([after, after, before]))
    == :risk(:leftover(:controller(2)))
  expect trust.doubt_after_review(19, holding([after, after, after])) == :late_replies
  expect not trust.covers(19)
  expect trust.doubt_after_review(20, holding([after, after, after])) is none
  expect trust.covers(20) and not trust.covers(19)
}

test "trust doesn't come back until the last write is done and on a majority" {
  earlier = entry(2, [1], 0, 25)
  last = entry(2, [1], 1, 30)
  var trust = Trust()
  trust.note_fault(0)
  for issued in [earlier, last] { trust.note_sound(issued) }
  expect trust.doubt_after_review(1, holding([last, earlier, earlier])) == :needs_write
  expect trust.doubt_after_review(2, Snapshot {
    ..holding([last, last, earlier]),
    writer: :writing,
  }) == :needs_write

  expect trust.doubt_after_review(3, holding([last, last, earlier])) is none
}

test "trust is lost when a new version doesn't beat one that's still held" {
  unrelated = entry(40, [39], 0, 25)
  earlier = entry(1, [0], 1, 10)
  var trust = Trust()
  for issued in [earlier, unrelated] { trust.note_sound(issued) }
  expect trust.review(5, holding([unrelated, earlier])) == :lost(:leftover(:controller(1)))
  expect not trust.covers(5)
}

test "a second fault makes a write since the first a leftover, and starts the wait again" {
  earlier = entry(2, [1], 0, 25)
  later = entry(2, [1], 1, 30)
  var trust = Trust()
  trust.note_fault(10)
  trust.note_sound(earlier)
  trust.note_fault(20)
  trust.note_sound(later)
  expect trust.doubt_after_review(15, holding([later, later, earlier]))
    == :risk(:leftover(:controller(2)))
  expect trust.doubt_after_review(16, holding([later, later, later])) == :late_replies
}

test "half of the controllers aren't enough for trust to come back" {
  earlier = entry(2, [1], 0, 25)
  last = entry(2, [1], 1, 30)
  var trust = Trust()
  trust.note_fault(0)
  for issued in [earlier, last] { trust.note_sound(issued) }
  expect trust.doubt_after_review(1, holding([last, last, earlier, earlier])) == :needs_write
}

test "the factory's entry doesn't stand in for a write" {
  var trust = Trust()
  trust.note_fault(0)
  snapshot = holding([entry(2, [1], 0, 25), factory_entry])
  trust.note_swap(1, snapshot)
  expect trust.doubt_after_review(1, snapshot) == :needs_write
}

test "a swap keeps trust whether or not the versions in sight list the factory's label" {
  earlier = entry(40, [39], 0, 25)
  last = entry(41, [40, 1], 0, 30)
  var trust = Trust()
  for issued in [earlier, last] { trust.note_sound(issued) }
  snapshot = holding([last, each(earlier, last), factory_entry])
  trust.note_swap(2, snapshot)
  expect trust.doubt_after_review(1, snapshot) is none
}

test "the factory's entry is only out of date when a swap brings it back after a recovery" {
  last = entry(2, [1], 0, 25)
  var trust = Trust()
  trust.note_fault(0)
  trust.note_sound(last)
  expect trust.doubt_after_review(1, holding([last, last, factory_entry]))
    == :risk(:leftover(:controller(2)))
  expect trust.doubt_after_review(2, holding([last, last, last])) is none

  trust.note_swap(2, holding([last, last, factory_entry]))
  expect trust.doubt_after_review(3, holding([last, factory_entry, factory_entry])) is none
}
