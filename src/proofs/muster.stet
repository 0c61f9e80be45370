// The terms that the muster's claims use. Some look like its code, and have to stay apart from it.
part of muster

// What's known of a badge, even if it has never been heard of.
pub spec fn Muster.known(self, badge: Str) -> Person { @people.get(badge) else stranger(@alarm) }

// Only places have changed, and check-ins may have lapsed.
pub spec fn Muster.has_same_news(self, was: Muster) -> Bool {
  @alarm == was.alarm and every badge: Text { @known(badge).has_same_news(was.known(badge)) }
}

pub spec fn Muster.has_same_roles(self, was: Muster) -> Bool {
  every badge: Text { @known(badge).role == was.known(badge).role }
}

// Nobody's state has changed, and nobody who had a place has been turned round.
pub spec fn Muster.has_only_sent(self, was: Muster) -> Bool {
  every badge: Text {
    (each, earlier) = (@known(badge), was.known(badge))
    each.status() == earlier.status() and (earlier.place is none or each.place == earlier.place)
  }
}

pub spec fn Muster.accounts_for_no_more_than(self, was: Muster) -> Bool {
  every badge: Text {
    if @known(badge).status() is :accounted { was.known(badge).status() is :accounted }
  }
}

// Whoever has lost a place at the station is marked as turned away from it.
pub spec fn Muster.remembers_who_lost(self, was: Muster, station: Size) -> Bool {
  every badge: Text {
    if was.known(badge).place == station and @known(badge).place != station {
      @known(badge).turned_away_from.has(station)
    }
  }
}

pub spec fn with_capacity(stations: [Station], index: Size, capacity: Size) -> [Station] {
  station = stations.get(index) else return stations
  stations[..index] + [Station { ..station, capacity }] + stations[index + 1..]
}

// No searcher counts as accounted for once their call is due.
pub spec fn Muster.is_up_to_date(self, now: Moment) -> Bool {
  every badge: Text {
    each = @known(badge)
    if each.role is :searching(search) and search.call_due <= now { each.status() is :missing }
  }
}

pub spec fn Muster.differs_only_in(self, was: Muster, badge: Str) -> Bool {
  @alarm == was.alarm
    and identical(@closed, was.closed)
    and @known(badge).member == was.known(badge).member
    and every other: Text { other == badge or identical(@known(other), was.known(other)) }
}

// The check-in is at an open station, and is later than all that could make it stale.
pub spec fn Muster.is_news(self, each: Person, station: Size, at: Moment, now: Moment) -> Bool {
  not @closed.has(station)
    and (@reopened_at.get(station) else at) <= at
    and each.counts_from <= at
    and every seen in each.sightings { seen.made_by() < min(at, now) }
}

pub spec fn Muster.has_turned_away(self, each: Person, station: Size) -> Bool {
  each.turned_away_from.has(station) and not @ignores_turning_away
}

// The station has turned them away, and the check-in is dated before its places last changed.
pub spec fn Muster.is_from_before_change(self, each: Person, station: Size, at: Moment) -> Bool {
  @has_turned_away(each, station) and at < (@places_changed_at.get(station) else at)
}

// There's no room at any open station for someone who isn't already standing there.
pub spec fn Muster.is_full(self) -> Bool {
  every index in 0..@stations.size { @is_closed_or_full(index) }
}

spec fn Muster.is_closed_or_full(self, index: Size) -> Bool {
  @closed.has(index)
    or (@stations.get(index) is some(station)
      and at_or_bound_for(@people, index) >= station.capacity)
}

pub spec fn Muster.has_placed_all_it_can(self) -> Bool {
  every _, each in @people {
    if each.is_aboard and each.place is none and each.role is not :casualty(_) { @is_full() }
  }
}

// This is kept apart from `crowd`, so that a slip there can't change the claim too.
spec fn at_or_bound_for(people: Map<Text, Person>, station: Int) -> Int {
  people.values().count(each => {
    each.place == station or (each.last_seen is some(last) and last.station == station)
  })
}
