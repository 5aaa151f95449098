import ./helpers { entry }

test "a controller answers each request with what it holds afterward" {
  var node = Controller(each(0, 1), 3)
  newer = entry(1, [0], 1, 25)
  rival = entry(9, [8], 1, 30)
  expect node.receive(2, :request(5, :query))
    == :answer(:reply(Reply { tag: 5, held: register.factory_entry }))
  expect node.receive(2, :request(6, :store(newer)))
    == :answer(:reply(Reply { tag: 6, held: newer }))
  expect node.receive(2, :request(7, :store(rival)))
    == :answer(:reply(Reply { tag: 7, held: newer }))
  expect node.request() is none
}

// Delivers one controller's requests to these others at once, until its operation ends.
fn finish(edit nodes: [Controller], caller: Size, reachable: [Size]) -> Outcome {
  loop {
    request = nodes[caller].request() else panic("no operation is under way")
    for other in reachable {
      :answer(reply) = nodes[other].receive(caller, request) else panic("a request got no answer")
      if nodes[caller].receive(other, reply) is :finished(outcome) { return outcome }
    }
  }
}

test "a read through another majority sees the write" {
  var nodes = List.filled_by(3, id => Controller(id, 3))
  nodes[0].start_write(25)
  expect finish(edit nodes, 0, [0, 1]) == :written(entry(1, [0], 1, 25))
  nodes[2].start_read()
  expect finish(edit nodes, 2, [2, 1]) == :tariff(25)
  expect nodes[2].held.tariff == 25
}

test "a corrupted round that seems to have every answer still ends" {
  var nodes = List.filled_by(3, id => Controller(id, 3))
  round = Round { tag: 9, replies: List.filled(3, some(entry(7, [1], 15, 99))) }
  nodes[0].role = :writer(Writer { round, phase: :collecting(25) })
  expect finish(edit nodes, 0, [0, 1]) is :written(stored) and stored.tariff == 25
}

test "a controller passes on its reader's uncertainty" {
  var nodes = List.filled_by(3, id => Controller(id, 3))
  nodes[1].held = entry(9, [8], 1, 30)
  nodes[2].held = entry(1, [0], 1, 25)
  nodes[2].start_read()
  expect finish(edit nodes, 2, [2, 1]) == :uncertain
}
