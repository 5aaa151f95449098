import ./helpers { label }

test "a label beats one that it lists, unless that lists it too" {
  expect label(2, [1]).beats(label(1, [0]))
  expect not label(1, [0]).beats(label(2, [1]))
  expect not label(2, [1]).beats(label(1, [2]))
  expect not label(2, [0]).beats(label(1, [0]))
  expect not label(1, [1]).beats(label(1, [1]))
}

test "a new label beats three that form a cycle" {
  cycle = [label(1, [3]), label(2, [1]), label(3, [2])]
  expect cycle[1].beats(cycle[0]) and cycle[2].beats(cycle[1]) and cycle[0].beats(cycle[2])

  var rivals = [cycle[0]; capacity]
  rivals[1] = cycle[1]
  rivals[2] = cycle[2]
  made = beating(rivals, 0)
  expect made.id == 4
  expect cycle.all(rival => made.beats(rival))
}

test "an id is found when rivals list the next 1,024, even past the largest" {
  previous: u16 = each(0, 65_000, 65_535)
  var rivals = [label(0, [0]); capacity]
  for at, edit rival in rivals {
    rival.id = u16(at)
    for slot in 0..capacity {
      rival.beaten[slot] = previous +% u16(1 + at * capacity + slot)
    }
  }

  made = beating(rivals, previous)
  expect made.id == previous +% 1025
  expect rivals.all(rival => made.beats(rival))
}

test "each place in a label's list counts, for it and against its rival" {
  at = each(0..capacity)
  var winner = label(2, [0]), loser = label(1, [0])
  winner.beaten[at] = 1
  expect winner.beats(loser)
  loser.beaten[at] = 2
  expect not winner.beats(loser) and not loser.beats(winner)
}
