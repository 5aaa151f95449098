import ./helpers { entry }
import ./register

test "only a bad answer to a trusted read breaks trust" {
  answer: Answer = each(:right(1), :wrong(1), :uncertain)
  was_trusted = each(false, true)
  var report = Report(false)
  with Journal = edit report {
    Journal.note(1, :answered(Reading { reader: 1, began_at: 0, answer, was_trusted }))
  }

  expect report.has_broken_trust() == (was_trusted and answer != :right(1))
}

fn reading(answer: Answer) -> Event {
  :answered(Reading { reader: 2, began_at: 7, answer, was_trusted: false })
}

test "the timeline tells right, wrong and uncertain reads apart" {
  expect describe(reading(:right(25))) == "controller 2 read 25 (began at 7)"
  expect describe(reading(:wrong(25))) == "controller 2 read 25, which is WRONG (began at 7)"
  expect describe(reading(:uncertain))
    == "controller 2 is UNCERTAIN: no single newest version (began at 7)"
}

test "the timeline says how many messages are garbled" {
  expect describe(:corrupted(:garbled(1))) == "FAULT: 1 queued message is garbled"
  expect describe(:corrupted(:garbled(4))) == "FAULT: 4 queued messages are garbled"
}

test "the timeline says why the writer makes a label" {
  made = entry(2, [1], 0, 0).version
  expect describe(:relabeled(entry(1, [0], 15, 0).version, made))
    == "L1.15 is full, so the writer makes label L2"
  expect describe(:relabeled(entry(1, [0], 14, 0).version, made))
    == "L1.14 has a rival, so the writer makes label L2"
}

test "the timeline says why reads aren't trustworthy" {
  (doubt, why) = each(
    (Doubt.needs_write, "a new write has to finish first"),
    (:needs_patrol, "a patrol, a repair or a write has to come first"),
    (:needs_repair, "the repair, or a write in its place, has to finish first"),
    (:risk(:leftover(:controller(2))), "controller 2 has a leftover version"),
    (:risk(:leftover(:network)), "a queued message has a leftover version"),
    (:risk(:too_few_copies), "too few controllers hold the latest tariff"),
    (:late_replies, "replies from before the fault may still arrive"),
  )

  expect describe(:ended(doubt)) == "the run ends, and reads aren't trustworthy: {why}"
}

test "the timeline says what has ended trust" {
  forgotten = "DOUBT: the writer's record no longer covers everyone"
  expect describe(:doubted(:leftover(:controller(2))))
    == "{forgotten}: controller 2 has a leftover version"
  expect describe(:doubted(:leftover(:network)))
    == "{forgotten}: a queued message has a leftover version"
  expect describe(:doubted(:too_few_copies))
    == "DOUBT: after a swap, a read could miss the latest tariff"
}

test "each kind of answer is counted by itself" {
  var tally = Tally {}
  for answer in [Answer.right(1), :uncertain, :uncertain, :wrong(1), :wrong(1), :wrong(2)] {
    tally.add(answer)
  }

  expect tally.summary() == "1 right, 2 uncertain, 3 wrong"
}

test "a period of doubt runs from the first fault or doubt until trust is back" {
  wrote = Event.wrote(register.factory_entry)
  var report = Report(false)
  with Journal = edit report {
    events: List<Event> = [
      wrote,
      :corrupted(:scrambled(1)),
      wrote,
      :corrupted(:garbled(1)),
      wrote,
      :trusted,
      :doubted(:leftover(:network)),
      wrote,
      :trusted,
    ]
    for tick, event in events { Journal.note(tick, event) }
  }

  expect report.past_outages == [
    "In doubt from tick 1, and after 2 writes, trustworthy again at tick 5",
    "In doubt from tick 6, and after 1 write, trustworthy again at tick 8",
  ]
}

test "large counts are printed as plain digits" {
  expect describe(:corrupted(:garbled(1200))) == "FAULT: 1200 queued messages are garbled"

  var report = Report { ..Report(false, shows_repairs: true), writes: 1_048_565, repairs: 1000 }
  report.outage = Outage { began_at: 1000, writes_before: 0, repairs_before: 0 }
  report.end_outage("done")
  expect report.past_outages
    == ["In doubt from tick 1000, and after 1048565 writes and 1000 repairs, done"]
}
