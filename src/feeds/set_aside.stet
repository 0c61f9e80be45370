// A departure or a check-in that's heard too early can't be a record of what has happened. So it's
// set aside for good: it doesn't count when its time comes, or if its line is written another way.
part of feeds

// How far ahead of the board's clock a line may be dated.
const clock_tolerance = 60s

fn is_too_early(dated: Moment, now: Moment) -> Bool { dated > now + clock_tolerance }

pub fn Listener.is_set_aside(self, line: Event) -> Bool { @set_aside.has(line) }

// Returns whether the check-in takes effect now.
fn Listener.hear_check_in(edit self, scan: CheckIn, now: Moment) -> Bool {
  // It's set aside for good when it's heard over a minute early, and nothing else is.
  claim every other: Event {
    @set_aside.has(other)
      == ((old @set_aside).has(other) or (other == :check_in(scan) and scan.at - now > 60s))
  }

  claim result == (not (old @heard).has(:check_in(scan)) and not @set_aside.has(:check_in(scan)))

  line = Event.check_in(scan)
  if is_too_early(scan.at, now) { @set_aside.add(line) }
  not @is_set_aside(line) and @heard.add(line)
}

// Returns whether the flight takes effect now, and adds a flaw if it's dated too far ahead. An
// early arrival isn't set aside, since it's safer to look for someone who may not have come.
fn Listener.hear_flight(edit self, flight: Flight, now: Moment, edit flaws: List<Text>) -> Bool {
  spec is_new = not (old @heard).has(:flight(flight))

  // A departure is set aside for good when it's heard over a minute early, and nothing else is.
  claim every other: Event {
    @set_aside.has(other)
      == ((old @set_aside).has(other)
        or (other == :flight(flight)
          and is_new
          and not flight.is_arrival
          and flight.at - now > 60s))
  }

  claim result == (is_new and flight.at <= now and not @set_aside.has(:flight(flight)))

  // A flight that has counted isn't early, even if the board's clock has gone back since.
  line = Event.flight(flight)
  is_early = is_too_early(flight.at, now) and not @heard.has(line)
  if is_early and not flight.is_arrival { @set_aside.add(line) }
  is_set_aside = @is_set_aside(line)
  if is_early or is_set_aside { flaws.push(queries.early_flight(flight)) }
  if is_set_aside { return false }

  if flight.at > now { @flights_not_due += 1 }
  flight.at <= now and @heard.add(line)
}

// The rest is how these lines outlast a restart. Saved drills fix that: a journal lists the
// departures, and has a check-in only as the query that it raised.

fn save_departures(set_aside: Set<Event>, edit journal: Journal) {
  for line in set_aside {
    if line is :flight(flight) { journal.planned_departures.add(flight) }
  }
}

fn saved_departures(journal: Journal) -> Set<Event> {
  Set.of(journal.planned_departures.map(flight => Event.flight(flight)))
}

fn saved_check_in(event: Event, stations: [Station]) -> Event? {
  :problem(query) = event else return none
  line = try queries.line_of_early_check_in(query)
  scan = parse_check_in(line, stations) catch _ { return none }
  :check_in(scan)
}
