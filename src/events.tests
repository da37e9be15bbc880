import ./helpers { at, reading_event }

test "each file's lines" {
  scrap = Scrap { reason: :unreadable, bytes: ['a', ' ', 0x1b, '\\', 0xff] }
  history: List<Event> = [
    reading_event("10k", bib: 7, second: 5),
    :publish(at(5)),
    reading_event("start", bib: 8, second: 4),
    :scrap(ReceivedScrap { checkpoint: "10k", scrap, received: at(9) }),
  ]
  var ledger = Ledger.new(), output = Output {}
  for event in history { event.apply(edit ledger, edit output) }

  expect output.text(:feed) == "2027-03-01T09:00:05.000Z 10k 7 #1\n"
  expect output.text(:late)
    == "2027-03-01T09:00:04.000Z start 8 #2 too_late received=2027-03-01T09:00:05.000Z\n"
  expect output.text(:scraps) == "2027-03-01T09:00:09.000Z 10k unreadable a \\x1b\\x5c\\xff\n"
}

test "a repeat's line is in the late file" {
  history: List<Event> = [
    :once_within(5s),
    reading_event("10k", bib: 7, second: 5),
    reading_event("10k", bib: 7, second: 6),
    :publish(at(6)),
  ]
  var ledger = Ledger.new(), output = Output {}
  for event in history { event.apply(edit ledger, edit output) }

  expect output.text(:feed) == "2027-03-01T09:00:05.000Z 10k 7 #1\n"
  expect output.text(:late)
    == "2027-03-01T09:00:06.000Z 10k 7 #2 repeat received=2027-03-01T09:00:07.000Z\n"
}
