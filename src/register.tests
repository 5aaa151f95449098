import ./helpers { entry }

test "a higher counter is newer, and a better label outranks any counter" {
  low = entry(1, [0], 2, 10)
  full = entry(1, [0], 15, 20)
  relabeled = entry(2, [1], 0, 30)
  expect newest([low, full, low]) == full
  expect newest([full, relabeled, low]) == relabeled
  expect newest([low, low]) == low
}

test "there's no newest among labels that list each other, or neither" {
  expect newest([entry(1, [2], 0, 10), entry(2, [1], 5, 20)]) is none
  expect newest([entry(1, [0], 1, 10), entry(2, [0], 5, 20)]) is none
  expect newest([]) is none
}

test "there's no newest in a cycle, or in a chain whose head doesn't beat its tail" {
  middle = entry(2, [1], 0, 20)
  head = entry(3, [2], 0, 30)
  expect newest([entry(1, [each(3, 0)], 1, 10), middle, head]) is none
}

test "two tariffs under the newest version are uncertain, but not under an older one" {
  expect newest([entry(1, [0], 4, 10), entry(1, [0], 4, 11)]) is none
  expect newest([entry(1, [0], 4, 10), entry(1, [0], 4, 11), entry(1, [0], 5, 12)])?.tariff == 12
}

test "a controller keeps its entry unless the offer beats it" {
  kept = entry(2, [1], 4, 10)
  var held = copy kept
  for offered in [entry(2, [1], 3, 20), entry(2, [1], 4, 20), entry(7, [0], 9, 20)] {
    keep_newer(edit held, offered)
    expect held == kept
  }

  keep_newer(edit held, entry(3, [2], 0, 20))
  expect held.tariff == 20
}
