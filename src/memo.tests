import ./helpers { entry }
import ./labels

test "a memo has a tariff at once, and an entry when the write is done" {
  expect factory_memo.tariff() == 0 and factory_memo.last_entry() == register.factory_entry
  expect Memo(:asked(25)).tariff() == 25 and Memo(:asked(25)).last_entry() is none

  written = entry(2, [1], 3, 25)
  expect Memo(:written(written)).tariff() == 25 and Memo(:written(written)).last_entry() == written
}

test "damage to any one part of a memo is noticed" {
  written = entry(2, [1], 3, 25)
  notes: List<Note> = [
    :asked(25),
    :written(entry(3, [1], 3, 25)),
    :written(entry(2, [1], 15, 25)),
    :written(entry(2, [1], 3, 24)),
  ]

  memo = Memo(:written(written))
  var damaged = notes.map(note => Memo { ..memo, note })
  damaged.push(Memo { ..memo, checksum: memo.checksum ^ 1 })
  damaged.push(Memo { ..Memo(:asked(25)), note: :asked(24) })
  for at in 0..labels.capacity {
    var changed = written
    changed.version.label.beaten[at] = 0
    damaged.push(Memo { ..memo, note: :written(changed) })
  }

  for lost in damaged { expect lost.tariff() is none and lost.last_entry() is none }
}

test "memory that's wiped to zeros isn't taken for a memo" {
  note: Note = each(:asked(0), :written(entry(0, [0], 0, 0)))
  expect not Memo { note, checksum: 0 }.is_intact()
}
