// Closing a station or changing its places, and finding a place for those who have none.
part of muster

// Those who had a place there are missing until they check in somewhere else.
pub fn Muster.close(edit self, station: Size) {
  claim every index: Size {
    @closed.has(index) == (index == station or (old @closed).has(index))
  }

  claim @has_same_news(old self) and @remembers_who_lost(old self, station)

  for _, edit each in @people { each.turn_out_of(station) }

  // Those people have lost their places and their check-ins there, and nothing else has changed.
  prove every badge, each in @people {
    (old @people).get(badge) is some(was)
      and each.has_same_news(was)
      and each.is_turned_out(was, station)
  }

  // Nobody has been added or dropped.
  prove every badge: Text { @people.has(badge) == (old @people).has(badge) }

  // No station has gained anyone. Without these steps, the proof takes far longer.
  prove every index in 0..@stations.size {
    @people.values().count(each => each.place == index)
      <= (old @people).values().count(each => each.place == index)
  }

  @closed.add(station)
}

pub fn Muster.reopen(edit self, station: Size, now: Moment) {
  claim every index: Size {
    @closed.has(index) == (index != station and (old @closed).has(index))
  }

  claim if (old @closed).has(station) { @reopened_at.get(station) == now }
  claim identical(@people, old @people)

  if @closed.swap_remove(station) { @reopened_at[station] = now }
}

// If more places have been given than there now are, just enough people are turned out.
pub fn Muster.set_places(edit self, station: Size, places: Size, now: Moment) {
  claim @stations == with_capacity(old @stations, station, places)
  claim identical(@closed, old @closed) and @has_same_news(old self) and @has_same_roles(old self)
  claim @accounts_for_no_more_than(old self) and @remembers_who_lost(old self, station)
  claim if places != (old @stations)[station].capacity { @places_changed_at.get(station) == now }

  // No more people lose their places than have to, and nobody else is touched.
  claim @people.values().count(each => each.place == station)
    == min((old @people).values().count(each => each.place == station), places)
  claim every badge: Text {
    was = (old self).known(badge)
    identical(@known(badge), was) or (was.place == station and @known(badge).place is none)
  }

  holders = @first_to_make_way(station)
  for at, badge in holders {
    invariant every other, each in @people {
      if each.place == station { holders[at..].has(other) }
    }

    invariant @remembers_who_lost(old self, station)
    invariant @places_given(station) >= min((old self).places_given(station), places)
    invariant @places_given(station) <= (old self).places_given(station)
    invariant every other: Text {
      was = (old self).known(other)
      identical(@known(other), was) or (was.place == station and @known(other).place is none)
    }

    if @places_given(station) <= places { break }
    @people[badge].turn_out_of(station)
  }

  if places != @stations[station].capacity { @places_changed_at[station] = now }
  @stations[station].capacity = places
}

// Finds a place for everyone who needs one, as far as there's room. Those who can go to their
// own station go first, so that nobody else takes their place.
pub fn Muster.send_waiting(edit self) {
  // Sending people never takes a station's crowd past its capacity.
  claim @stations == old @stations and identical(@closed, old @closed)
  claim @has_same_news(old self) and @has_same_roles(old self)
  claim every index, station in @stations {
    at_or_bound_for(@people, index) <= max(at_or_bound_for(old @people, index), station.capacity)
  }

  claim @has_only_sent(old self)

  // Nobody is left without a place while an open station has room.
  claim @has_placed_all_it_can()

  for badge in @waiting() {
    if @people[badge].member.home is some(home) { _ = @send_if_room(badge, home) }
  }

  waiting = @waiting()
  for at, badge in waiting {
    invariant @is_full() or every other, each in @people {
      if each.needs_place() { waiting[at..].has(other) }
    }

    if @people[badge].place is none { @send_to_nearest(badge) }
  }
}

fn Muster.waiting(self) -> List<Text> {
  claim every badge, each in @people { result.has(badge) == each.needs_place() }

  @people.filter_map((badge, each) => if each.needs_place() { badge } else { none })
}

// Everyone who has a place there. Those who have yet to arrive come before those who are in, then
// visitors before its own people, and then the last on the crew list comes first.
fn Muster.first_to_make_way(self, station: Size) -> List<Text> {
  claim every badge: Text { result.has(badge) == (@people.get(badge)?.place == station) }

  holders = @people.keys().filter(badge => @people[badge].place == station)
  holders.reversed().sorted_by(badge => {
    each = @people[badge]
    (each.last_seen?.station == station, each.is_at_station(), each.member.home == station)
  })
}

fn Muster.nearest_first(self, walker: Person) -> List<Size> {
  claim every index in 0..@stations.size { result.has(index) }

  from = @stations[walker.last_seen?.station else walker.member.home else 0].position
  var indexes = List<Size>()
  for index in 0..@stations.size { indexes.push(index) }
  indexes.sorted_by(index => walk_meters(from, @stations[index].position))
}

fn Muster.send_to_nearest(edit self, badge: Str) {
  claim @differs_only_in(old self, badge) and @has_same_news(old self) and @has_same_roles(old self)
  claim @has_only_sent(old self)
  claim every index, each in @stations {
    at_or_bound_for(@people, index) <= max(at_or_bound_for(old @people, index), each.capacity)
  }

  claim if @known(badge).needs_place() { @is_full() }
  claim if (old self).is_full() and (old self).known(badge).place is none { @is_full() }

  nearest = @nearest_first(@people[badge])
  for at, station in nearest {
    invariant identical(self, old self)
    invariant every tried in nearest[..at] {
      not @known(badge).needs_place() or @is_closed_or_full(tried)
    }

    if @send_if_room(badge, station) { return }
  }
}

fn Muster.send_if_room(edit self, badge: Str, station: Size) -> Bool {
  claim @stations == old @stations and identical(@closed, old @closed)
  claim @has_same_news(old self) and @has_same_roles(old self) and @has_only_sent(old self)
  claim every index, each in @stations {
    at_or_bound_for(@people, index) <= max(at_or_bound_for(old @people, index), each.capacity)
  }

  if not @people[badge].needs_place() or not @has_room_for(@people[badge], station) { return false }
  @people[badge].send_to(station)
  true
}

// Someone who's already standing there is in the crowd, and needs no more room.
fn Muster.has_room_for(self, walker: Person, station: Size) -> Bool {
  newcomers = if walker.takes_room_at(station) { 0 } else { 1 }
  not @closed.has(station) and @crowd(station) + newcomers <= @stations[station].capacity
}
