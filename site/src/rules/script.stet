// What a replay takes from a study: when each visitor came, where they had to go and how long each
// window took over them. Their waits are left out, since those are what a replay works out.
import random
import ./office { Office }
import ./queue { Queue, Stay }
import ./tap { Line, Second, Tap }
import ./trips
import ./waits { median }

// One thing that a visitor has to do.
pub data Errand {
  line: Line,
  pause: Int,
  service: Int,
  // How long they'll wait, if they'd ever give up.
  patience: Int? = none,
  // The study stopped during this errand, so nobody knows where they went next.
  is_cut_short: Bool = false,
}

pub data Script {
  arrivals: List<Tap>,
  // This has a list for each of the `arrivals`.
  errands: List<List<Errand>>,
  until: Second,
}

// The lines that people joined, but where nobody has been served yet. There's no telling how long
// their windows take, so the study can't be replayed.
pub fn unmeasured_lines(office: Office) -> List<Line> {
  Line.all.filter(line => office.queue(line).arrivals > 0 and office.queue(line).served.is_empty())
}

pub fn Script.of(office: Office) -> Script? {
  claim if result is some(script) {
    script.arrivals == office.taps.filter(tap => tap.act.is_join())
  }

  if office.visitors == 0 or not unmeasured_lines(office).is_empty() { return none }
  var by_stay = Map<(Int, Int), Errand>()
  for line in Line.all { add_errands(edit by_stay, line, office.queue(line)) }
  Script {
    arrivals: office.taps.filter(tap => tap.act.is_join()),
    errands: trips.journeys(office).map(stays => stays.map(stay => by_stay[stay.id()])),
    until: office.now,
  }
}

// Whoever wasn't seen to finish at the window is given the line's median times.
fn add_errands(edit by_stay: Map<(Int, Int), Errand>, line: Line, queue: Queue) {
  usual = Errand {
    line,
    pause: median(queue.served.map(stay => stay.pause)) else return,
    service: median(queue.served.map(stay => stay.service)) else return,
  }

  for stay in queue.served {
    by_stay[stay.id()] = Errand { line, pause: stay.pause, service: stay.service }
  }

  for stay in queue.at_windows() {
    by_stay[stay.id()] = Errand {
      line,
      pause: stay.pause,
      service: max(usual.service, stay.service + 1),
      is_cut_short: true,
    }
  }

  for stay in queue.walkouts {
    by_stay[stay.id()] = Errand { ..usual, patience: stay.waited }
  }

  for stay in queue.waiting { by_stay[stay.id()] = Errand { ..usual, is_cut_short: true } }
}

// Each visitor's first errand is at the line that they come in to.
pub fn Script.starts_right(self) -> Bool {
  @errands.size == @arrivals.size
    and every visitor, arrival in @arrivals { @errands[visitor].first()?.line == arrival.line }
}

// The errand at that stop of a visitor's route, if there's such a visitor and such a stop.
pub spec fn Script.errand_at(self, visitor: Int, stop: Int) -> Errand? {
  (try @errands.get(visitor - 1)).get(stop)
}

pub fn Script.errand(self, stay: Stay) -> Errand { @errands[stay.visitor - 1][stay.earlier.size] }

pub fn Script.line_after(self, stay: Stay) -> Line? {
  @errands[stay.visitor - 1].get(stay.earlier.size + 1)?.line
}

// Another day with the same arrivals and routes. Each service time is drawn from those at its line.
pub fn Script.redrawn(self, seed: Int) -> Script {
  claim result.arrivals == @arrivals and result.until == @until
  claim result.errands.size == @errands.size
  claim every visitor, journey in @errands {
    result.errands[visitor].size == journey.size and every stop, errand in journey {
      result.errands[visitor][stop].line == errand.line
        and result.errands[visitor][stop].patience == errand.patience
    }
  }

  all = @errands.flatten()
  pools = Line.all.map(line => all.filter(errand => errand.line == line))
  var rng = random.new(seed), errands = @errands
  for edit journey in errands {
    for edit errand in journey {
      pool = pools[Int(errand.line)]
      errand.service = pool[rng.below(pool.size)].service
    }
  }

  Script { ..self, errands }
}
