// What it means for the muster to agree with everything that the board has heard. Only proofs use
// this, and it calls none of the code that it judges.
import ./board { Event, Flight }
import ./muster { Muster }
import ./person { Person }
import ./plan { Member }

pub spec data Heard { event: Event, at: Moment }

// The flights are listed again by themselves, since the order in which they're heard doesn't count.
pub spec data History { crew: Map<Text, Member>, flights: List<Flight>, log: List<Heard> }

pub spec fn History.with_flight(self, flight: Flight) -> History {
  History { ..self, flights: @flights + [flight] }
}

pub spec fn History.with_event(self, event: Event, at: Moment) -> History {
  History { ..self, log: @log + [Heard { event, at }] }
}

pub spec fn flights_in(events: [Event]) -> [Flight] {
  last = events.last() else return []
  earlier = flights_in(events[..events.size - 1])
  if last is :flight(flight) { earlier + [flight] } else { earlier }
}

// They've arrived and not left since, or else they started aboard and have never flown.
pub spec fn History.lists_aboard(self, badge: Str) -> Bool {
  has_landed = any arrival in @flights {
    arrival.badge == badge and arrival.is_arrival and every other in @flights {
      if other.badge == badge { other.at <= arrival.at }
    }
  }

  has_landed or (not @has_flown(badge) and @starts_aboard(badge))
}

pub spec fn History.has_flown(self, badge: Str) -> Bool {
  any flight in @flights { flight.badge == badge }
}

pub spec fn History.starts_aboard(self, badge: Str) -> Bool {
  @crew.get(badge) is some(member) and member.starts_aboard
}

pub spec fn History.has_confirmed(self, badge: Str) -> Bool {
  any heard in @log { heard.event is :order(:confirm(named, _)) and named == badge }
}

pub spec fn History.explains_who_is_aboard(self, muster: Muster) -> Bool {
  opaque
  every badge: Text { @explains_last_move(badge, muster.known(badge)) }
}

// None of their flights is later than their last move, which is a flight or a confirmation.
spec fn History.explains_last_move(self, badge: Str, each: Person) -> Bool {
  moved =
    each.moved_at else return not @has_flown(badge) and each.is_aboard == @starts_aboard(badge)
  is_latest = every flight in @flights {
    flight.badge != badge
      or flight.at < moved
      or (flight.at == moved and (each.is_aboard or not flight.is_arrival))
  }

  is_a_flight = any flight in @flights {
    flight.badge == badge and flight.at == moved and flight.is_arrival == each.is_aboard
  }

  is_latest and (is_a_flight or (each.is_aboard and @has_confirmed(badge)))
}

// Whoever the flights put aboard is looked for, in whatever order they were heard, and nobody else
// is unless they were confirmed in person.
pub proof fn flights_decide(history: History, muster: Muster, badge: Str) {
  require history.explains_who_is_aboard(muster)

  claim if history.lists_aboard(badge) { muster.known(badge).is_aboard }
  claim if muster.known(badge).is_aboard {
    history.lists_aboard(badge) or history.has_confirmed(badge)
  }
}
