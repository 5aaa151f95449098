test "each instruction becomes its steps" {
  expect parse("write 25\n\n  read\t2 # why\r\n# start\n", 3)
    == [:start_write(25), :finish(0), :start_read(2), :finish(2)]
  expect parse("start write 4294967295\nstart read 1", 3)
    == [:start_write(4294967295), :start_read(1)]
  expect parse("traffic 9\nwait 0\nunplug 0\nplug 2", 3)
    == [:traffic(9), :wait(0), :unplug(0), :plug(2)]
  expect parse("idle 0\nidle 300", 3) == [:idle(0), :idle(300)]
  expect parse("replace 2", 3) == [:replace(2)]
  expect parse("max-counter 1\nscramble 0\ngarble 8", 3)
    == [:corrupt(:max_counter(1)), :corrupt(:scramble(0)), :corrupt(:garble(8))]
}

test "a mistake is reported with its line" {
  expect parse("write 1\n\nwrite", 3) fails Mistake { line: 3, problem: :unknown }
  expect parse(each("write -1", "write 4294967296", "write 2.5"), 3) fails Mistake {
    line: 1,
    problem: :bad_tariff,
  }

  expect parse(each("wait -1", "idle -1"), 3) fails Mistake { line: 1, problem: :bad_count }
  expect parse(each("read 3", "plug -1"), 3) fails Mistake { line: 1, problem: :bad_controller }
  expect parse("read 0", 3) fails Mistake { line: 1, problem: :writer_reads }
  expect parse("replace 0", 3) fails Mistake { line: 1, problem: :writer_replaced }
  expect parse(each("replace 3", "replace -1"), 3) fails Mistake {
    line: 1,
    problem: :bad_controller,
  }
}
