// Every individual wait, as a row for the table and for a spreadsheet.
import csv
import fields
import ./rules/office { Office }
import ./rules/queue { Stay }
import ./rules/tap { Line }
import ./rules/trips
import ./wording

pub data WaitRow {
  id: Text,
  visitor: Int,
  line: Text,
  joined: Text,
  waited: Int,
  certainty: Text,
  service: Int?,
  trip: Text,
  outcome: Text,
}

pub WaitRow is fields.Fields

pub const estimate = "Estimate"

// They're in the order in which people joined.
pub fn of(office: Office, start_of_day: Int) -> List<WaitRow> {
  var stays = List<(Stay, Outcome)>()
  for line in Line.all {
    queue = office.queue(line)
    for stay in queue.served { stays.push((stay, :served)) }
    for stay in queue.walkouts { stays.push((stay, :gave_up)) }
    for stay in queue.at_windows() { stays.push((stay, :at_window)) }
    for stay in queue.waiting { stays.push((stay, :waiting)) }
  }

  stays
    .sorted_by(((stay, _)) => (stay.joined, stay.id()))
    .map(((stay, outcome)) => row_for(stay, outcome, start_of_day))
}

table Outcome | label: Str            | has_reached_window: Bool {
  served      | "Served"              | true
  gave_up     | "Gave up"             | false
  at_window   | "Still at the window" | true
  waiting     | "Still waiting"       | false
}

fn row_for(stay: Stay, outcome: Outcome, start_of_day: Int) -> WaitRow {
  claim result.waited == stay.waited and (result.certainty == estimate) == stay.is_estimate

  WaitRow {
    id: "{stay.visitor}-{stay.earlier.size}",
    visitor: stay.visitor,
    line: stay.line.label,
    joined: wording.exact_clock(start_of_day + stay.joined),
    waited: stay.waited,
    certainty: if stay.is_estimate { estimate } else { "Exact" },
    service: if outcome.has_reached_window { stay.service } else { none },
    trip: trips.trip_of(stay).label,
    outcome: outcome.label,
  }
}

pub fn to_csv(rows: [WaitRow]) -> Text {
  var sheet = csv.Writer.for_people(',')
  sheet.write_row([
    "Visitor", "Line", "Joined", "Seconds waited", "Wait is", "Seconds at window", "Trip",
    "Outcome",
  ])
  for row in rows {
    service = row.service.map(seconds => "{seconds}") else ""
    sheet.write_row([
      "{row.visitor}",
      row.line,
      row.joined,
      "{row.waited}",
      row.certainty,
      service,
      row.trip,
      row.outcome,
    ])
  }

  sheet.take_text()
}
