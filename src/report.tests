test "only a bad answer to a trusted read breaks trust" {
  answer: Answer = each(:right(1), :wrong(1), :uncertain)
  was_trusted = each(false, true)
  var report = Report(false)
  with Journal = edit report {
    Journal.note(1, :answered(Reading { reader: 1, began_at: 0, answer, was_trusted }))
  }

  expect report.has_broken_trust() == (was_trusted and answer != :right(1))
}
