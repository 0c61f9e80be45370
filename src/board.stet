// The state of a drill, the events that change it, and the rule for the all clear.
import ./history {
  History, flights_decide, flights_in, has_reported, last_outages, stations_after,
  was_found_injured, with_places_set,
}
import ./muster { Muster }
import ./plan { Plan }
import ./roster { Roster }
import ./search { is_fit_to_go, pick }

pub data Flight { at: Moment, name: Text, is_arrival: Bool, badge: Text }
pub data CheckIn { at: Moment, station: Size, badge: Text }

pub type Places = Int where 0 <= it <= 9999

// What the person at the board can decide.
pub type Order =
  | close(station: Size)
  | reopen(station: Size)
  | confirm(badge: Text, station: Size)
  | discount(badge: Text)
  | dismiss(problem: Text)
  | injured(badge: Text)
  | search(target: Text)
  | called_in(party: Size)
  | set_places(station: Size, places: Places)

pub type Event =
  | flight(Flight)
  | check_in(CheckIn)
  | order(Order)
  // Input that couldn't be used, and may have been about somebody. It stays until it's dismissed.
  | problem(Text)
  // All the reasons why the board may not be hearing everything just now.
  | outages(List<Text>)

pub type Board {
  pub readonly muster: Muster,
  pub readonly roster: Roster,
  pub readonly problems: List<Text> = [],
  pub readonly outages: List<Text> = [],
  // All that it has been told, which only proofs keep.
  history: ProofOnly<History>,
}
  claim @roster.is_sound(@muster.people) and @roster.is_fullest(@muster.people)
  claim @history.explains(@muster)

pub fn Board.new(plan: Plan, alarm: Moment) -> Board {
  claim result.muster.stations == plan.stations and result.roster.duties == plan.duties
  claim not result.muster.ignores_turning_away
  claim identical(result.history, History { alarm, crew: plan.crew, flights: [], log: [] })

  Board {
    muster: Muster.new(plan, alarm),
    roster: Roster.new(plan.duties),
    history: proof_only(History { alarm, crew: plan.crew, flights: [], log: [] }),
  }
}

pub fn Board.is_all_clear(self) -> Bool {
  // Each person aboard was last seen at an open station, and never in two places at once, or else
  // is a casualty whose badge hasn't been seen since.
  claim if result {
    every _, each in @muster.people {
      if each.is_aboard and each.role is not :casualty(_) {
        each.last_seen is some(last) and not @muster.closed.has(last.station) and not each.has_clash
      } else {
        each.sightings.is_empty()
      }
    }
  }

  // Everyone that the crew list and the flights put aboard has reported, under their own badge, or
  // has been found injured.
  claim every badge: Text {
    if result and @history.lists_aboard(badge) {
      was_found_injured(@history.log, badge)
        or (@muster.known(badge).place is some(station)
          and has_reported(@history.log, badge, station))
    }
  }

  // Nobody is left out searching.
  claim if result {
    every _, each in @muster.people { each.role is not :searching(_) }
  }

  claim if result { @problems.is_empty() and @outages.is_empty() }
  claim if result {
    every _, each in @muster.people { each.status() is not :missing | :disputed | :stray }
  }

  // It does come, once there's nobody to look for and nothing to ask.
  claim result
    or not @problems.is_empty()
    or not @outages.is_empty()
    or any _, each in @muster.people {
      each.status() is :missing | :disputed | :stray or each.role is :searching(_)
    }

  // The board is looking for everyone that the flights put aboard.
  prove every badge: Text {
    if @history.lists_aboard(badge) { @muster.known(badge).is_aboard }
  } by {
    // This is where the flights come in, though the prover can find it unaided.
    flights_decide(@history, @muster, badge)
  }

  @muster.people.all((_, each) => each.status() is :accounted | :ashore and each.search() is none)
    and @problems.is_empty()
    and @outages.is_empty()
}

// Applies events that were heard together. Flights go first, so that a helicopter frees its places
// before it fills them, and its passengers have theirs before anyone else can walk in and take one.
pub fn Board.apply(edit self, events: [Event], now: Moment) {
  claim @muster.has_placed_all_it_can() and @muster.is_up_to_date(now)
  claim @roster.duties == old @roster.duties
  claim @muster.ignores_turning_away == old @muster.ignores_turning_away

  // The stations change just as they're ordered to.
  claim @muster.stations == stations_after(events, old @muster.stations)

  // Changing a station's places never accounts for anyone by itself.
  claim if every event in events { event is :order(:set_places(..)) } {
    @muster.accounts_for_no_more_than(old @muster)
  }

  // A query stays open until it's dismissed.
  claim every problem: Text {
    if ((old @problems).has(problem) or events.has(:problem(problem)))
        and not events.has(:order(:dismiss(problem))) {
      @problems.has(problem)
    }
  }

  // Trouble with the files stands until the next report of it.
  claim @outages == last_outages(events, old @outages)

  // The history is just what it has been given.
  claim @history.alarm == old @history.alarm and identical(@history.crew, old @history.crew)
  claim @history.flights == old @history.flights + flights_in(events)
  claim @history.has_logged(old @history, events, now)

  for index, event in events {
    invariant identical(@history, History {
      ..old @history,
      flights: old @history.flights + flights_in(events[..index]),
    })

    invariant if every each in events { each is :order(:set_places(..)) } {
      identical(@muster, old @muster)
    }

    if event is :flight(flight) { fly(edit @muster, edit @history, flight) }
  }

  send_waiting(edit @muster, @history)
  for index, event in events {
    invariant @history.alarm == old @history.alarm and identical(@history.crew, old @history.crew)
    invariant @history.flights == old @history.flights + flights_in(events)
    invariant @history.has_logged(old @history, events[..index], now)
    invariant every problem: Text {
      if ((old @problems).has(problem) or events[..index].has(:problem(problem)))
          and not events.has(:order(:dismiss(problem))) {
        @problems.has(problem)
      }
    }

    invariant @outages == last_outages(events[..index], old @outages)
    invariant @muster.stations == stations_after(events[..index], old @muster.stations)
    invariant if every each in events { each is :order(:set_places(..)) } {
      @muster.accounts_for_no_more_than(old @muster)
    }

    if event is :order(:search(target)) {
      search_for(edit @muster, edit @roster, edit @history, target, now)
    } else {
      update(edit @muster, edit @history, event, now)
    }

    match event {
      :order(:dismiss(dismissed)) => @problems.retain(problem => problem != dismissed)
      :problem(problem) => _ = @problems.push_unique(problem)
      :outages(outages) => @outages = outages
      :flight(_) | :check_in(_) | :order(_) => {}
    }
  }

  pass_time(edit @muster, @history, now)
  send_waiting(edit @muster, @history)
  @roster.refill(@muster.people)
}

// Only drill/old_drills.stet uses this.
pub fn Board.ignore_turning_away(edit self, is_ignored: Bool) {
  @muster.ignore_turning_away(is_ignored)
}

// These are apart from `apply` so that each has a small proof.
fn fly(edit muster: Muster, edit history: ProofOnly<History>, flight: Flight) {
  proved require history.explains(muster)
  claim history.explains(muster)
  claim identical(history, (old history).with_flight(flight))

  muster.fly(flight.badge, flight.is_arrival, flight.at)
  history = proof_only(history.with_flight(flight))
}

fn send_waiting(edit muster: Muster, history: ProofOnly<History>) {
  proved require history.explains(muster)
  claim history.explains(muster) and muster.has_placed_all_it_can()
  claim muster.has_same_roles(old muster) and muster.accounts_for_no_more_than(old muster)

  muster.send_waiting()
}

fn pass_time(edit muster: Muster, history: ProofOnly<History>, now: Moment) {
  proved require history.explains(muster)
  claim history.explains(muster) and muster.is_up_to_date(now)
  claim muster.accounts_for_no_more_than(old muster)

  muster.pass_time(now)
}

fn update(edit muster: Muster, edit history: ProofOnly<History>, event: Event, now: Moment) {
  proved require history.explains(muster)
  claim history.explains(muster)
  claim identical(history, (old history).with_event(event, now, []))
  claim muster.stations == with_places_set(old muster.stations, event)
  claim if event is :order(:set_places(..)) { muster.accounts_for_no_more_than(old muster) }

  match event {
    :check_in(scan) => muster.check_in(scan.badge, scan.station, scan.at, now)
    :order(:close(station)) => muster.close(station)
    :order(:reopen(station)) => muster.reopen(station, now)
    :order(:confirm(badge, station)) => muster.confirm(badge, station, now)
    :order(:discount(badge)) => muster.discount(badge, now)
    :order(:injured(badge)) => muster.find_injured(badge, now)
    :order(:called_in(party)) => muster.call_in(party, now)
    :order(:set_places(station, places)) => muster.set_places(station, places, now)
    :flight(_) | :order(:dismiss(_) | :search(_)) | :problem(_) | :outages(_) => {}
  }

  history = proof_only(history.with_event(event, now, []))
}

fn send_party(
  edit muster: Muster,
  edit history: ProofOnly<History>,
  target: Str,
  first: Str,
  second: Str,
  now: Moment,
) {
  proved require history.explains(muster)
  proved require first != second
    and is_fit_to_go(muster.people, first)
    and is_fit_to_go(muster.people, second)
  claim history.explains(muster)
  claim identical(history, (old history).with_event(:order(:search(target)), now, [first, second]))

  muster.send_party(target, first, second, now)
  history = proof_only(history.with_event(:order(:search(target)), now, [first, second]))
}

// Sends a party if one is needed and can be spared.
fn search_for(
  edit muster: Muster,
  edit roster: Roster,
  edit history: ProofOnly<History>,
  target: Str,
  now: Moment,
) {
  proved require history.explains(muster)
  claim history.explains(muster) and roster.duties == old roster.duties
  claim if muster.parties.get(old muster.parties.size) is some(party) {
    identical(history, (old history).with_event(:order(:search(target)), now, party.searchers))
  } else {
    identical(history, (old history).with_event(:order(:search(target)), now, []))
  }

  // News that was heard with the order may have changed the duties.
  roster.refill(muster.people)
  if muster.needs_party(target) and pick(roster, muster.people) is :pair(first, second) {
    before = roster
    send_party(edit muster, edit history, target, first, second, now)
    roster.refill(muster.people)
    if not roster.fills_all_that(before) { panic("a party never leaves a filled duty vacant") }
  } else {
    update(edit muster, edit history, :order(:search(target)), now)
  }
}
