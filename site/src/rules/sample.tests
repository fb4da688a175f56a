import ./office { Office }
import ./trips

test "the sample has something of everything that the page reports" {
  office = Office.of(morning().taps)
  expect office.queue(:filing).unseen_walkouts.size > 0
  expect office.queue(:cashier).walkouts.size > 0
    and office.queue(:cashier).unseen_walkouts.is_empty()
  expect trips.repeats(office).trips > 10 and office.still_there() > 0
}
