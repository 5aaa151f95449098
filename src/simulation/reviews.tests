import ../controller { Message, Role }
import ../helpers { Recorder }
import ../reader { Reader }
import ../rounds { Reply, Round }

with Journal = Recorder {}

test "with no leftover, trust comes back as the write ends" {
  var simulation = nearly_recovered()
  expect simulation.trust.since is none
  simulation.tick()
  expect simulation.trust.since == 4
}

test "a leftover in a queued message keeps reads in doubt until it's gone" {
  message: Message = each(:request(9, :store(leftover)), :reply(Reply { tag: 9, held: leftover }))
  var simulation = nearly_recovered()
  simulation.network.queue.push(Envelope { sender: 1, recipient: 2, due: 20, message })
  simulation.wait(16)
  expect simulation.trust.since is none and simulation.doubt() == :risk(:leftover(:network))
  simulation.tick()
  expect simulation.trust.since == 20
}

test "a leftover in an open operation keeps reads in doubt until that ends" {
  has_answer = Round { tag: 9, replies: [none, leftover, none] }
  role: Role = each(
    :reader(Reader { round: has_answer, phase: :collecting }),
    :reader(Reader { round: Round(3), phase: :confirming(leftover) }),
  )

  var simulation = nearly_recovered()
  simulation.unplug(2)
  simulation.nodes[2].controller.role = role
  simulation.wait(20)
  expect simulation.trust.since is none and simulation.doubt() == :risk(:leftover(:controller(2)))
  simulation.plug(2)
  simulation.wait(10)
  expect simulation.trust.since is not none
}

test "a leftover among an idle controller's old replies does no harm" {
  var simulation = nearly_recovered()
  round = Round { tag: 9, replies: List.filled(3, some(leftover)) }
  simulation.nodes[2].controller.role = :reader(Reader { round })
  simulation.tick()
  simulation.start_read(2)
  simulation.wait(4)
  expect Journal.events().last()
    == :answered(Reading { reader: 2, began_at: 4, answer: :right(25), was_trusted: true })
}

test "after any fault, trust waits for late replies, however soon a write ends" {
  fault: Fault = each(:max_counter(0), :max_counter(2), :scramble(2), :garble(1))
  conditions = Conditions { max_delay: 50, loss: 0 }
  var simulation = Simulation(Setup { controllers: 3, conditions, seed: 1 })
  simulation.wait(7)
  simulation.start_write(25)
  simulation.corrupt(fault, 1)

  // From here on, every message takes the shortest time that it could.
  for _ in 1..100 {
    for edit envelope in simulation.network.queue { envelope.due = simulation.now + 1 }
    if simulation.now == 30 { simulation.start_write(30) }
    simulation.tick()
  }

  expect simulation.trust.since is none and simulation.doubt() == :late_replies
  simulation.tick()
  expect simulation.trust.since == 107
}
