import ./trips

test "the sample has something of everything that the page reports" {
  office = Office.of(morning().taps)
  expect office.queue(:filing).unidentified_walkouts.size > 0
  expect office.queue(:cashier).walkouts.size > 0
    and office.queue(:cashier).unidentified_walkouts.is_empty()
  expect trips.repeats(office).trips > 10 and office.still_there() > 0
}

test "the sample has priority at every line, and a few calls out of turn of both kinds" {
  office = Office.of(morning().taps)
  expect Line.all.all(line => office.queue(line).stays().any(stay => stay.has_priority))
  expect office.calls_out_of_turn() == 4
  expect 0 < Line.all.sum(line => office.queue(line).calls_past_priority) < 4
}
