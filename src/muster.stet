// Everyone that the board knows of, and the places that the stations keep for them.
part muster/admission, muster/places, proofs/muster

import ./person { Person, Search, Sighting, Status, walk_meters }
import ./plan { Member, Plan, Station }
import ./search { is_fit_to_go }

// This is a record of its sending. Whether each searcher is still out is part of their role.
pub data Party { target: Text, sent_at: Moment, searchers: [Text; 2] }

pub type Muster {
  pub readonly alarm: Moment,
  // As in the plan, apart from the capacities that have been changed since.
  pub readonly stations: List<Station>,
  pub readonly closed: Set<Size> = Set(),
  // When each station that has been closed was last reopened.
  pub readonly reopened_at: Map<Size, Moment> = Map(),
  // When each station's number of places last changed.
  pub readonly places_changed_at: Map<Size, Moment> = Map(),
  // When the latest check-in was heard. It doesn't go back, even if the board's clock does.
  heard_until: Moment,
  // By badge.
  pub readonly people: Map<Text, Person>,
  // Every party that has been sent, in order.
  pub readonly parties: List<Party> = [],
  // This is false but for the replay of an old drill, which drill/old_drills.stet explains.
  pub readonly ignores_turning_away: Bool = false,
}
  // Nobody is sent out alone.
  claim every party in @parties { party.searchers[0] != party.searchers[1] }
  // Whoever is out belongs to one party, which lists them.
  claim every badge, each in @people {
    if each.role is :searching(search) {
      @parties.get(search.party) is some(party) and party.searchers.has(badge)
    }
  }
  // No station has promised more places than it has, and a closed one has promised none.
  claim every index, station in @stations {
    @people.values().count(each => each.place == index) <= station.capacity
  }
  claim every _, each in @people {
    if each.place is some(index) { index < @stations.size and not @closed.has(index) }
  }
  // Someone only seems to be at a station if it has been open since their check-in is dated.
  claim every _, each in @people {
    if each.seems_present {
      each.last_seen is some(last)
        and not @closed.has(last.station)
        and (@reopened_at.get(last.station) else last.at) <= last.at
    }
  }
  // Disputes are judged by where the stations really are.
  claim every _, each in @people {
    every sighting in each.sightings {
      @stations.get(sighting.station)?.position == sighting.position
    }
  }
  // Nothing about a station changes but its capacity.
  claim every method {
    @stations.size == old @stations.size and every index, station in @stations {
      station == Station { ..(old @stations)[index], capacity: station.capacity }
    }
  }
  // It's remembered when each capacity last changed.
  claim every method {
    every index, station in @stations {
      if station.capacity == (old @stations)[index].capacity {
        @places_changed_at.get(index) == (old @places_changed_at).get(index)
      }
    }
  }
  // Nobody is given a place at a station that's full, whether they're sent there or walk in.
  claim every method {
    every badge, each in @people {
      if each.place is some(index) and (old @people).get(badge)?.place != index {
        at_or_bound_for(@people, index) <= @stations[index].capacity
      }
    }
  }

// `heads` is what counting the badges at the open stations would give, whoever they belong to,
// apart from those of casualties.
pub data Tally { aboard: Int, accounted: Int, missing: Int, disputed: Int, strays: Int, heads: Int }

// Nobody has a place until `send_waiting`.
pub fn Muster.new(plan: Plan, alarm: Moment) -> Muster {
  claim result.alarm == alarm and result.closed.is_empty() and not result.ignores_turning_away
  claim every _, each in result.people { each.counts_from == alarm and each.sightings.is_empty() }
  claim every badge: Text { result.people.get(badge)?.member == plan.crew.get(badge) }
  claim every _, each in result.people {
    each.moved_at is none and each.is_aboard == each.member.starts_aboard
  }

  var people = Map<Text, Person>()
  for badge, member in plan.crew { people[badge] = Person.new(member, alarm) }
  Muster { alarm, heard_until: alarm, stations: plan.stations, people }
}

pub fn Muster.tally(self) -> Tally {
  claim result.aboard == result.accounted + result.missing + result.disputed

  // Nobody is left out, or counted under another state.
  claim result.aboard == @people.values().count(each => each.is_aboard)
  claim result.accounted == @people.values().count(each => each.status() is :accounted)
  claim result.missing == @people.values().count(each => each.status() is :missing)

  Tally {
    aboard: @people.count((_, each) => each.is_aboard),
    accounted: @people.count((_, each) => each.status() is :accounted),
    missing: @people.count((_, each) => each.status() is :missing),
    disputed: @people.count((_, each) => each.status() is :disputed),
    strays: @people.count((_, each) => each.status() is :stray),
    heads: @people.count((_, each) => each.seems_present and not each.is_casualty()),
  }
}

pub fn Muster.casualties(self) -> Int { @people.count((_, each) => each.is_casualty()) }

pub fn Muster.still_out(self, party: Size) -> List<Text> {
  @parties[party].searchers.filter(badge => @people[badge].search()?.party == party)
}

// Partners share their calls, so either's will do. It's none once both have left the party.
pub fn Muster.search_of(self, party: Size) -> Search? {
  @people[try @still_out(party).first()].search()
}

// When the next party will fall overdue, unless it calls in.
pub fn Muster.next_call_due(self) -> Moment? {
  @parties_out()
    .filter_map(party => @search_of(party))
    .filter(search => not search.is_overdue)
    .map(search => search.call_due)
    .min()
}

pub fn Muster.parties_out(self) -> List<Size> {
  var out = List<Size>()
  for party in 0..@parties.size {
    if not @still_out(party).is_empty() { out.push(party) }
  }

  out
}

pub fn Muster.is_lost(self, badge: Str) -> Bool {
  @people.get(badge) is some(each) and each.status() is :missing | :disputed
}

pub fn Muster.needs_party(self, badge: Str) -> Bool {
  @is_lost(badge) and not @parties_out().any(party => @parties[party].target == badge)
}

pub fn Muster.places_given(self, station: Size) -> Int {
  @people.count((_, each) => each.place == station)
}

// The people who are at a station or on their way to it.
pub fn Muster.crowd(self, station: Size) -> Int {
  claim result == at_or_bound_for(@people, station)

  @people.count((_, each) => each.takes_room_at(station))
}

pub fn Muster.check_in(edit self, badge: Str, station: Size, at: Moment, now: Moment) {
  // A check-in never accounts for anyone but the owner of that badge.
  claim every other: Text {
    other == badge or @people.get(other) == (old @people).get(other)
  }

  // A new check-in at an open station is enough, if their place is there or there's room for them.
  spec was = (old self).known(badge)
  claim if was.is_aboard
      and not was.is_casualty()
      and not @known(badge).has_clash
      and (old self).is_news(was, station, at, now)
      and not (old self).is_from_before_change(was, station, at) {
    (@known(badge).status() is :accounted)
        == (was.place == station
          or at_or_bound_for(@people, station) <= @stations[station].capacity)
      and (@known(badge).is_at_station() or @known(badge).turned_away_from.has(station))
  }

  // Someone who was turned away may have left before the station's places changed.
  claim if (old self).is_from_before_change(was, station, at) { not @known(badge).is_at_station() }

  claim @differs_only_in(old self, badge)
  claim @known(badge).last_move() == was.last_move()
    and @known(badge).counts_from == was.counts_from
  claim @known(badge).has_added(was, station, at, now)
  claim @known(badge).is_casualty() == was.is_casualty()
  claim @known(badge).is_no_more_present_than(was) or @known(badge).last_seen?.station == station

  @heard_until = max(@heard_until, now)
  @enroll(badge)
  sighting = @sighting(station, at, now, @heard_until)
  seems_present = @seems_present_after(@people[badge], station, at)
  is_latest = @people[badge].see(sighting, seems_present)

  // Without this step, the proof takes far longer.
  prove if (old self).is_news(was, station, at, now)
      and not (old self).is_from_before_change(was, station, at) {
    is_latest
      and @known(badge).last_seen == sighting
      and @known(badge).seems_present
      and not @is_old_news(:check_in, @known(badge), station, at)
  }

  if is_latest { @admit_or_refuse(badge, :check_in) }
}

pub fn Muster.fly(edit self, badge: Str, is_arrival: Bool, at: Moment) {
  // A flight never accounts for anyone at a station that turned them away.
  claim if @known(badge).is_at_station() {
    @known(badge).place is some(station)
      and not (old self).has_turned_away((old self).known(badge), station)
  }

  claim @differs_only_in(old self, badge)
  claim @known(badge).has_moved((old self).known(badge), is_arrival, at)
  claim @known(badge).keeps_sightings_since((old self).known(badge), at)
  claim @known(badge).is_no_more_present_than((old self).known(badge))
  claim (old self).known(badge).is_casualty() or not @known(badge).is_casualty()

  @enroll(badge)

  // The flight may be reported after they've checked in.
  if @people[badge].fly(is_arrival, at) { @admit_or_refuse(badge, :flight) }
}

pub fn Muster.confirm(edit self, badge: Str, station: Size, now: Moment) {
  spec was = (old self).known(badge)
  claim @differs_only_in(old self, badge) and @known(badge).role is :mustering
  claim @known(badge).is_aboard and @known(badge).counts_from == max(was.counts_from, now)
  claim @known(badge).sightings is [only]
    and only.station == station
    and only.at == now
    and only.heard_at == now
  claim @known(badge).moved_at
    == if was.is_aboard { was.moved_at } else { max(was.moved_at else now, now) }
  claim @known(badge).place == station
    or @known(badge).turned_away_from.has(station)
    or (@reopened_at.get(station) else now) > now

  @enroll(badge)
  sighting = @sighting(station, now, now, now)
  seems_present = @has_been_open_since(station, now)
  @people[badge].confirm(sighting, seems_present)
  @admit_or_refuse(badge, :confirmation)
}

pub fn Muster.discount(edit self, badge: Str, now: Moment) {
  claim @differs_only_in(old self, badge)
  claim @known(badge).last_move() == (old self).known(badge).last_move()
  claim @known(badge).sightings.is_empty() and @known(badge).role is :mustering
  claim @known(badge).counts_from == max((old self).known(badge).counts_from, now)

  @enroll(badge)
  @people[badge].discount(now)
}

pub fn Muster.find_injured(edit self, badge: Str, now: Moment) {
  claim @differs_only_in(old self, badge)
  claim @known(badge).is_ruled_aboard((old self).known(badge), now)

  @enroll(badge)
  @people[badge].find_injured(now)
}

pub fn Muster.send_party(edit self, target: Str, first: Str, second: Str, now: Moment) {
  // Nobody is taken out of another party, or sent out injured.
  proved require first != second and is_fit_to_go(@people, first) and is_fit_to_go(@people, second)
  claim @parties == old @parties + [Party { target, sent_at: now, searchers: [first, second] }]
  claim @alarm == old @alarm and identical(@closed, old @closed)
  claim every badge: Text {
    if badge == first or badge == second {
      @known(badge).is_ruled_aboard((old self).known(badge), now)
        and @known(badge).search()?.party == old @parties.size
    } else {
      identical(@known(badge), (old self).known(badge))
    }
  }

  @people[first].send_out(@parties.size, now)
  @people[second].send_out(@parties.size, now)
  @parties.push(Party { target, sent_at: now, searchers: [first, second] })
}

pub fn Muster.call_in(edit self, party: Size, now: Moment) {
  claim @has_same_news(old self) and identical(@closed, old @closed)

  for _, edit each in @people { each.call_in(party, now) }
}

pub fn Muster.pass_time(edit self, now: Moment) {
  claim @has_same_news(old self) and identical(@closed, old @closed)
  claim @is_up_to_date(now) and @accounts_for_no_more_than(old self)

  for _, edit each in @people { each.pass_time(now) }
}

pub fn Muster.ignore_turning_away(edit self, is_ignored: Bool) {
  claim identical(self, Muster { ..old self, ignores_turning_away: is_ignored })

  @ignores_turning_away = is_ignored
}

fn Muster.sighting(
  self,
  station: Size,
  at: Moment,
  heard_at: Moment,
  heard_until: Moment,
) -> Sighting {
  Sighting { station, position: @stations[station].position, at, heard_at, heard_until }
}

// A badge that isn't on the crew list may still be on somebody, so it's followed like any other.
fn Muster.enroll(edit self, badge: Str) {
  claim @people.has(badge)
    and every other: Text { identical(@known(other), (old self).known(other)) }

  if not @people.has(badge) { @people[badge] = stranger(@alarm) }
}

fn stranger(alarm: Moment) -> Person {
  Person.new(Member { name: "Unknown badge", home: none, skills: [], starts_aboard: false }, alarm)
}
