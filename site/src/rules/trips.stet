// The time that's lost to being sent between windows.
import ./office { Office }
import ./queue { Stay }
import ./tap { Line }

// Why a visitor is in a line. A repeat trip is one to a line that they've been through before.
pub table Trip | label: Str {
  first        | "First line"
  onward       | "Sent on"
  repeat       | "Repeat trip"
}

pub fn trip_of(stay: Stay) -> Trip {
  if stay.earlier.is_empty() { return :first }
  if stay.earlier.has(stay.line) { :repeat } else { :onward }
}

pub data WaitingByTrip { first: Int, onward: Int, repeat: Int }

pub fn waiting_by_trip(office: Office) -> WaitingByTrip {
  claim result.first + result.onward + result.repeat == office.total_wait()

  var split = WaitingByTrip { first: 0, onward: 0, repeat: 0 }
  stays = office.stays()
  for index, stay in stays {
    invariant split.first + split.onward + split.repeat == stays[..index].sum(it => it.waited)

    match trip_of(stay) {
      :first => split.first += stay.waited
      :onward => split.onward += stay.waited
      :repeat => split.repeat += stay.waited
    }
  }

  split
}

// `seconds` is the time that those trips took, in line and at the window.
pub data Repeats { trips: Int, seconds: Int }

pub fn repeats(office: Office) -> Repeats {
  stays = office.stays().filter(stay => trip_of(stay) == :repeat)
  Repeats { trips: stays.size, seconds: stays.sum(stay => stay.waited + stay.service) }
}

// How often people were sent from one line to another, and how long they then waited in all.
pub data Transfer { from: Line, to: Line, people: Int, repeats: Int, waited: Int }

// The costliest comes first.
pub fn transfers(office: Office) -> List<Transfer> {
  var found = List<Transfer>()
  for to in Line.all {
    stays = office.queue(to).stays()
    for from in Line.all {
      sent = stays.filter(stay => stay.earlier.last() == from)
      if sent.is_empty() { continue }
      repeats = sent.count(stay => trip_of(stay) == :repeat)
      found.push(Transfer {
        from,
        to,
        people: sent.size,
        repeats,
        waited: sent.sum(stay => stay.waited),
      })
    }
  }

  found.sorted_by(transfer => -transfer.waited)
}

// Each visitor's stays in order, starting with the first visitor's.
pub fn journeys(office: Office) -> List<List<Stay>> {
  var found = List.filled(office.visitors, List<Stay>())
  for stay in office.stays().sorted_by(stay => stay.earlier.size) {
    found[stay.visitor - 1].push(stay)
  }

  found
}

// One stop on a route, with its visitors' average times.
pub data Stop { line: Line, is_repeat: Bool, waited: Int, service: Int }

// `seconds` is the average for the whole route. The stops' rounded times may add up to less.
pub data Route { visitors: Int, seconds: Int, stops: List<Stop> }

// The routes of the visitors who finished and went home. The longest comes first.
pub fn routes(office: Office) -> List<Route> {
  served = Set.of(Line.all.flat_map(line => office.queue(line).served.map(stay => stay.id())))
  finished = journeys(office).filter(stays => stays.all(stay => served.has(stay.id())))
  finished
    .group_by(stays => stays.map(stay => stay.line))
    .values()
    .map(alike => average_route(alike))
    .sorted_by(route => -route.seconds)
}

fn average_route(alike: [List<Stay>]) -> Route {
  var stops = List<Stop>()
  for index, stay in alike[0] {
    stops.push(Stop {
      line: stay.line,
      is_repeat: trip_of(stay) == :repeat,
      waited: alike.sum(stays => stays[index].waited) / alike.size,
      service: alike.sum(stays => stays[index].service) / alike.size,
    })
  }

  total = alike.sum(stays => stays.sum(stay => stay.waited + stay.service))
  Route { visitors: alike.size, seconds: total / alike.size, stops }
}
