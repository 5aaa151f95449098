test "a read may return the old tariff or the new one, until the write is done" {
  var history = History(0)
  history.begin_write(25)
  during = history.floor
  history.finish_write()
  expect history.source(0, during) == 0
  expect history.source(25, during) == 1
  expect history.source(0, history.floor) is none
  expect history.source(25, history.floor) == 1
}

test "a tariff that was never written is wrong" { expect History(0).source(25, 0) is none }

test "after one read has returned the new tariff, the next can't return the old" {
  var history = History(0)
  history.begin_write(25)
  history.mark_seen(1)
  history.mark_seen(0)  // An earlier, slower read doesn't undo that.
  expect history.source(0, history.floor) is none
}

test "a repeated tariff is taken for the earliest write that fits" {
  var history = History(0)
  for tariff in [25, 30, 25] { history.begin_write(u32(tariff)) }
  expect history.source(25, 0) == 1
  expect history.source(25, 2) == 3
}
