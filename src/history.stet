// What it means for the muster to agree with everything that the board has heard. Only proofs use
// this.
import ./board { Event, Flight }
import ./muster { Muster, with_capacity }
import ./person { Person, Sighting }
import ./plan { Member, Station }

// The board picks the searchers itself, so whom it `sent` is kept beside the order.
pub spec data Heard { event: Event, at: Moment, sent: List<Text> }

// It's a ruling that sends them out or finds them injured.
spec fn Heard.gives_role(self, badge: Str) -> Bool {
  @sent.has(badge) or (@event is :order(:injured(named)) and named == badge)
}

spec fn Heard.is_ruling_on(self, badge: Str) -> Bool {
  @gives_role(badge) or (@event is :order(:confirm(named, _) | :discount(named)) and named == badge)
}

// The flights are listed again by themselves, since the order in which they're heard doesn't count.
pub spec data History {
  alarm: Moment,
  crew: Map<Text, Member>,
  flights: List<Flight>,
  log: List<Heard>,
}

pub spec fn History.with_flight(self, flight: Flight) -> History {
  History { ..self, flights: @flights + [flight] }
}

pub spec fn History.with_event(self, event: Event, at: Moment, sent: [Text]) -> History {
  History { ..self, log: @log + [Heard { event, at, sent }] }
}

// The log has gained just these events, and only an order for a party has sent anyone out.
pub spec fn History.has_logged(self, was: History, events: [Event], now: Moment) -> Bool {
  @log.size == was.log.size + events.size
    and was.log.is_prefix_of(@log)
    and every index, event in events {
      heard = @log[was.log.size + index]
      heard.event == event
        and heard.at == now
        and (heard.sent.is_empty() or event is :order(:search(_)))
    }
}

pub spec fn flights_in(events: [Event]) -> [Flight] {
  last = events.last() else return []
  earlier = flights_in(events[..events.size - 1])
  if last is :flight(flight) { earlier + [flight] } else { earlier }
}

pub spec fn last_outages(events: [Event], earlier: [Text]) -> [Text] {
  last = events.last() else return earlier
  if last is :outages(outages) { outages } else { last_outages(events[..events.size - 1], earlier) }
}

// Each station has the last number of places that it was given.
pub spec fn stations_after(events: [Event], earlier: [Station]) -> [Station] {
  last = events.last() else return earlier
  with_places_set(stations_after(events[..events.size - 1], earlier), last)
}

// Only an order to set a station's places changes anything.
pub spec fn with_places_set(stations: [Station], event: Event) -> [Station] {
  :order(:set_places(station, places)) = event else return stations
  with_capacity(stations, station, places)
}

// They've arrived and not left since, or else they started aboard and have never flown.
pub spec fn History.lists_aboard(self, badge: Str) -> Bool {
  has_landed = any arrival in @flights {
    arrival.badge == badge and arrival.is_arrival and every other in @flights {
      if other.badge == badge { other.at <= arrival.at }
    }
  }

  has_landed or (not @has_flown(badge) and @starts_aboard(badge))
}

pub spec fn History.has_flown(self, badge: Str) -> Bool {
  any flight in @flights { flight.badge == badge }
}

pub spec fn History.starts_aboard(self, badge: Str) -> Bool {
  @crew.get(badge) is some(member) and member.starts_aboard
}

// They've been confirmed at a station, sent out or found injured.
pub spec fn History.has_ruled_aboard(self, badge: Str) -> Bool {
  any heard in @log {
    heard.gives_role(badge) or (heard.event is :order(:confirm(named, _)) and named == badge)
  }
}

pub spec fn History.explains(self, muster: Muster) -> Bool {
  @explains_who_is_aboard(muster)
    and @explains_sightings(muster)
    and @explains_stations(muster)
    and @explains_casualties(muster)
}

spec fn History.explains_who_is_aboard(self, muster: Muster) -> Bool {
  opaque
  every badge: Text {
    each = muster.known(badge)
    (@crew.get(badge) else each.member) == each.member and @explains_last_move(badge, each)
  }
}

// None of their flights is later than their last move, which is a flight, or a ruling that put
// them aboard.
spec fn History.explains_last_move(self, badge: Str, each: Person) -> Bool {
  moved =
    each.moved_at else return not @has_flown(badge) and each.is_aboard == @starts_aboard(badge)
  is_latest = every flight in @flights {
    flight.badge != badge
      or flight.at < moved
      or (flight.at == moved and (each.is_aboard or not flight.is_arrival))
  }

  is_a_flight = any flight in @flights {
    flight.badge == badge and flight.at == moved and flight.is_arrival == each.is_aboard
  }

  is_latest and (is_a_flight or (each.is_aboard and @has_ruled_aboard(badge)))
}

// Whoever the flights put aboard is looked for, in whatever order they were heard, and nobody else
// is unless they were confirmed in person, sent out or found injured.
pub proof fn flights_decide(history: History, muster: Muster, badge: Str) {
  require history.explains(muster)

  claim if history.lists_aboard(badge) { muster.known(badge).is_aboard }
  claim if muster.known(badge).is_aboard {
    history.lists_aboard(badge) or history.has_ruled_aboard(badge)
  }
}

spec data Appearance { station: Size, at: Moment, heard_at: Moment, is_in_person: Bool = false }

spec fn Appearance.is_kept_as(self, seen: Sighting) -> Bool {
  seen.station == @station and seen.at == @at and seen.heard_at == @heard_at
}

// Their own badge's check-ins since the last ruling on them, after that one if it confirmed them.
spec fn appearances(log: [Heard], badge: Str) -> [Appearance] {
  last = log.last() else return []
  if last.gives_role(badge) { return [] }
  earlier = appearances(log[..log.size - 1], badge)
  match last.event {
    :check_in(scan) if scan.badge == badge =>
      earlier + [Appearance { station: scan.station, at: scan.at, heard_at: last.at }]
    :order(:confirm(named, station)) if named == badge => [
      Appearance { station, at: last.at, heard_at: last.at, is_in_person: true },
    ]
    :order(:discount(named)) if named == badge => []
    else => earlier
  }
}

spec fn last_ruling(log: [Heard], badge: Str, alarm: Moment) -> Moment {
  last = log.last() else return alarm
  earlier = last_ruling(log[..log.size - 1], badge, alarm)
  if last.is_ruling_on(badge) { max(earlier, last.at) } else { earlier }
}

spec fn last_flight(flights: [Flight], badge: Str, alarm: Moment) -> Moment {
  last = flights.last() else return alarm
  earlier = last_flight(flights[..flights.size - 1], badge, alarm)
  if last.badge == badge { max(earlier, last.at) } else { earlier }
}

// A check-in counts unless it's dated before the alarm, one of their flights or a ruling on them.
// None that counts is lost, and none is made up or borrowed from another badge.
spec fn History.explains_sightings(self, muster: Muster) -> Bool {
  opaque
  every badge: Text {
    each = muster.known(badge)
    each.counts_from == max(last_ruling(@log, badge, @alarm), last_flight(@flights, badge, @alarm))
      and has_just(each, appearances(@log, badge))
  }
}

spec fn has_just(each: Person, heard: [Appearance]) -> Bool {
  none_is_lost = every one in heard {
    one.at < each.counts_from or any seen in each.sightings { one.is_kept_as(seen) }
  }

  none_is_lost and every seen in each.sightings {
    any one in heard {
      one.is_kept_as(seen) and (one.is_in_person or one.at >= each.counts_from)
    }
  }
}

spec fn is_closed(log: [Heard], station: Size) -> Bool {
  last = log.last() else return false
  match last.event {
    :order(:close(named)) if named == station => true
    :order(:reopen(named)) if named == station => false
    else => is_closed(log[..log.size - 1], station)
  }
}

// Their own badge was seen there while it was open, and since then it hasn't been closed, nor have
// their check-ins been thrown out.
pub spec fn has_reported(log: [Heard], badge: Str, station: Size) -> Bool {
  last = log.last() else return false
  if last.gives_role(badge) { return false }
  earlier = log[..log.size - 1]
  match last.event {
    :check_in(scan) if scan.badge == badge and scan.station == station =>
      not is_closed(earlier, station)
    :order(:confirm(named, at)) if named == badge =>
      at == station and not is_closed(earlier, station)
    :order(:discount(named)) if named == badge => false
    :order(:close(closed)) if closed == station => false
    else => has_reported(earlier, badge, station)
  }
}

spec fn History.explains_stations(self, muster: Muster) -> Bool {
  opaque
  (every station: Size { muster.closed.has(station) == is_closed(@log, station) })
    and every badge: Text {
      each = muster.known(badge)
      if each.seems_present {
        each.last_seen is some(last) and has_reported(@log, badge, last.station)
      }
    }
}

// The last ruling on them found them injured.
pub spec fn was_found_injured(log: [Heard], badge: Str) -> Bool {
  last = log.last() else return false
  if last.is_ruling_on(badge) { return last.event is :order(:injured(_)) }
  was_found_injured(log[..log.size - 1], badge)
}

spec fn History.explains_casualties(self, muster: Muster) -> Bool {
  opaque
  every badge: Text {
    if muster.known(badge).is_casualty() { was_found_injured(@log, badge) }
  }
}
