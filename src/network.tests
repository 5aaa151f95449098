// Sends messages from 0 to 1, and returns their tags in the order that they arrive within 10 ticks.
fn arrivals(edit network: Network, count: u16) -> List<u16> {
  for tag in 0..count { network.send(0, 0, 1, :request(tag, :query)) }
  expect network.deliver(0).is_empty()

  var tags = List<u16>()
  for now in 1..=10 {
    for envelope in network.deliver(now) {
      if envelope.message is :request(tag, _) { tags.push(tag) }
    }
  }

  expect network.queue.is_empty()
  tags
}

test "with no loss, each message arrives once and in time, but out of order" (seed: u64) {
  var network = Network(Conditions { max_delay: 10, loss: 0 }, seed)
  tags = arrivals(edit network, 100)
  expect tags.sorted() == List.filled_by(100, tag => u16(tag))
  expect not tags.is_sorted()
}

test "about the stated share of messages is lost" {
  var network = Network(Conditions { max_delay: 10, loss: 30 }, 1)
  expect 650 <= arrivals(edit network, 1000).size <= 750
}

test "an unplugged controller neither sends nor receives" {
  id = each(0, 1)
  var network = Network(Conditions { max_delay: 10, loss: 0 }, 1)
  network.unplug(id)
  expect arrivals(edit network, 5).is_empty()
  network.plug(id)
  expect arrivals(edit network, 5).size == 5
}

test "messages take each delay from one tick to the longest" {
  var network = Network(Conditions { max_delay: 4, loss: 0 }, 1)
  for _ in 0..100 { network.send(10, 0, 1, :request(0, :query)) }
  expect Set.of(network.queue.map(envelope => envelope.due)) == Set.of([11, 12, 13, 14])
}
