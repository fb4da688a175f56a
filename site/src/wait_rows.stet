// Every individual wait, as a row for the table and for a spreadsheet.
import csv
import fields
import ./rules/estimates
import ./rules/office { Office }
import ./rules/queue { Queue, Stay }
import ./rules/tap { Line, Second }
import ./rules/trips
import ./wording

pub data WaitRow {
  id: Text,
  visitor: Int,
  line: Text,
  joined: Text,
  waited: Int,
  certainty: Text,
  service: Int?,
  trip: Text,
  outcome: Text,
  // Whether `visitor` and `trip` are certain, which they may not be even if the wait is.
  trip_certainty: Text,
  priority: Text,
}

pub WaitRow is fields.Fields

pub const estimate = "Estimate"

// They're in the order in which people joined.
pub fn of(office: Office, start_of_day: Int) -> List<WaitRow> {
  // Each line has one row for each arrival that was tapped.
  claim every line: Line {
    result.count(row => row.line == line.label) == office.taps.count(tap => tap.arrives_at(line))
  }

  claim result.size == office.stays().size
  claim result.sum(row => row.waited) == office.total_wait()

  // The rows have just the office's waits, each with its own label.
  claim is_permutation(
    result.map(row => (row.visitor, row.waited, row.certainty == estimate)),
    office.stays().map(stay => (stay.visitor, stay.waited, stay.is_estimate())),
  )

  stays = with_outcomes(office.queue(:reception))
    + with_outcomes(office.queue(:cashier))
    + with_outcomes(office.queue(:filing))

  // The steps carry each line's count, the total and the waits through the sort, and into the rows.
  prove stays.map(((stay, _)) => stay) == office.stays()
  prove every line: Line {
    stays.count(((stay, _)) => stay.line == line) == office.stays().count(stay => stay.line == line)
  }

  prove stays.sum(((stay, _)) => stay.waited) == office.total_wait()
  spec facts = stays.map(((stay, _)) => (stay.visitor, stay.waited, stay.is_estimate()))
  prove facts == office.stays().map(stay => (stay.visitor, stay.waited, stay.is_estimate()))
  in_order = stays.sorted_by(((stay, _)) => (stay.joined, stay.id()))
  prove is_permutation(
    in_order.map(((stay, _)) => (stay.visitor, stay.waited, stay.is_estimate())),
    facts,
  )
  guessed_from = estimates.visitors_guessed_from(office)
  rows = in_order.map(((stay, outcome)) => row_for(stay, outcome, start_of_day, guessed_from))
  prove rows.map(row => (row.visitor, row.waited, row.certainty == estimate))
    == in_order.map(((stay, _)) => (stay.visitor, stay.waited, stay.is_estimate()))
  prove every line: Line {
    rows.count(row => row.line == line.label) == in_order.count(((stay, _)) => stay.line == line)
  }

  prove rows.sum(row => row.waited) == in_order.sum(((stay, _)) => stay.waited)
  rows
}

fn with_outcomes(queue: Queue) -> List<(Stay, Outcome)> {
  claim result.map(((stay, _)) => stay) == queue.stays()

  queue.served.map(stay => (stay, Outcome.served))
    + queue.walkouts.map(stay => (stay, Outcome.gave_up))
    + queue.at_windows().map(stay => (stay, Outcome.at_window))
    + queue.waiting.map(stay => (stay, Outcome.waiting))
}

table Outcome | label: Str            | has_reached_window: Bool {
  served      | "Served"              | true
  gave_up     | "Gave up"             | false
  at_window   | "Still at the window" | true
  waiting     | "Still waiting"       | false
}

fn row_for(stay: Stay, outcome: Outcome, start_of_day: Int, guessed_from: Second?) -> WaitRow {
  claim result.visitor == stay.visitor and result.line == stay.line.label
  claim result.waited == stay.waited and (result.certainty == estimate) == stay.is_estimate()

  WaitRow {
    id: "{stay.visitor}-{stay.earlier.size}",
    visitor: stay.visitor,
    line: stay.line.label,
    joined: wording.exact_clock(start_of_day + stay.joined),
    waited: stay.waited,
    certainty: certainty(stay.is_estimate()),
    service: if outcome.has_reached_window { stay.service } else { none },
    trip: trips.trip_of(stay).label,
    outcome: outcome.label,
    trip_certainty: certainty(estimates.marks_visitor(stay, guessed_from)),
    priority: if stay.has_priority { "Yes" } else { "No" },
  }
}

fn certainty(is_estimate: Bool) -> Text {
  if is_estimate { estimate } else { "Exact" }
}

pub fn to_csv(rows: [WaitRow]) -> Text {
  var sheet = csv.Writer.for_people(',')
  sheet.write_row([
    "Visitor", "Line", "Joined", "Seconds waited", "Wait is", "Seconds at window", "Trip",
    "Outcome", "Visitor and trip are", "Priority",
  ])
  for row in rows {
    service = row.service.map(seconds => "{seconds}") else ""
    sheet.write_row([
      "{row.visitor}",
      row.line,
      row.joined,
      "{row.waited}",
      row.certainty,
      service,
      row.trip,
      row.outcome,
      row.trip_certainty,
      row.priority,
    ])
  }

  sheet.take_text()
}
