// Phrases that the screen, the timeline and the review share.
import ./board { Board }
import ./muster { Muster, Tally }
import ./person { Clash, Person, Reckoning, Sighting }
import ./plan { Duty }
import ./search { can_search, standing }

// The time since the alarm, such as +02:14.
pub fn drill_time(muster: Muster, at: Moment) -> Text {
  seconds = (at - muster.alarm).seconds()
  sign = if seconds < 0 { "-" } else { "+" }
  "{sign}{(seconds.abs() / 60).zero_pad(2)}:{(seconds.abs() % 60).zero_pad(2)}"
}

// Two people can share a name, so the badge always goes with it.
pub fn who(muster: Muster, badge: Str) -> Text { "{muster.people[badge].member.name} ({badge})" }

pub fn station_name(muster: Muster, station: Size) -> Text {
  "{muster.stations[station].code} {muster.stations[station].name}"
}

// It's written as it's typed, without the commas that `with_noun` would add.
pub fn count_of_places(count: Size) -> Text {
  if count == 1 { "1 place" } else { "{count} places" }
}

pub fn load(muster: Muster, station: Size) -> Text {
  "{muster.places_given(station)} of {muster.stations[station].capacity} places given"
}

pub fn duty_name(duty: Duty) -> Text { "{duty.team}: {duty.skill}" }

pub fn duty_holder(board: Board, index: Size) -> Text {
  usual = board.roster.duties[index].usual_holder
  badge = board.roster.holders[index] else return "VACANT: nobody qualified is present and free"
  "{who(board.muster, badge)}{if usual == badge { "" } else { ", standing in" }}"
}

pub fn counts(tally: Tally) -> Text {
  "{tally.aboard} aboard: {tally.accounted} accounted for, {tally.missing} missing, {tally.disputed} disputed"
}

// Where someone is, or what's known that would help to find them. Their place comes first, since a
// row may have no room for the rest.
pub fn whereabouts(muster: Muster, badge: Str) -> Text {
  known = muster.people[badge]
  match known.role {
    :mustering => place_and_sightings(muster, known)
    :searching(errand) => {
      target = muster.parties[errand.party].target
      "{place_and_sightings(muster, known)}, searching for {who(muster, target)}"
    }
    :casualty(found_at) => {
      found = "casualty, found injured {drill_time(muster, found_at)}"
      last = known.last_seen else return found
      "{found}, badge seen at {seen(muster, last, :as_dated)}"
    }
  }
}

fn place_and_sightings(muster: Muster, known: Person) -> Text {
  place: Text = match known.place {
    some(station) if known.is_at_station() => "at {station_name(muster, station)}"
    some(station) if known.member.home == station => "due at {station_name(muster, station)}"
    some(station) => "sent to {station_name(muster, station)}"
    none => if known.is_aboard { "NO ROOM anywhere" } else { "not listed aboard" }
  }

  if known.is_aboard and known.clash() is some(Clash { first, second, reckoning }) {
    return "{place}, seen at {seen(muster, first, reckoning)} and {seen(muster, second, reckoning)}"
  }

  last = known.last_seen else return place
  if known.is_at_station() { return "{place} {drill_time(muster, last.at)}" }
  "{place}, seen at {seen(muster, last, :as_dated)}"
}

fn seen(muster: Muster, sighting: Sighting, reckoning: Reckoning) -> Text {
  "{muster.stations[sighting.station].code} {drill_time(muster, sighting.time(reckoning))}"
}

// What the menu for a person says of them.
pub fn person_report(muster: Muster, badge: Str) -> Text {
  "Now {muster.people[badge].status().label}: {whereabouts(muster, badge)}"
}

pub fn parties_are(count: Int) -> Text { count.with_noun("search party is", "search parties are") }

pub fn party_name(muster: Muster, party: Size) -> Text {
  "party for {who(muster, muster.parties[party].target)}"
}

// A party's row only has room for the searchers' badges.
pub fn party_whereabouts(muster: Muster, party: Size) -> Text {
  call_and_searchers(muster, party, muster.still_out(party))
}

// What the menu for a party says of it.
pub fn party_report(muster: Muster, party: Size) -> Text {
  searchers = muster.still_out(party).map(badge => who(muster, badge))
  target = who(muster, muster.parties[party].target)
  "For {target}\n{standing(muster, party).label}: {call_and_searchers(muster, party, searchers)}"
}

// A party can come back while its menu is open.
fn call_and_searchers(muster: Muster, party: Size, searchers: [Text]) -> Text {
  search = muster.search_of(party) else return "nobody is out"
  "call due {drill_time(muster, search.call_due)}, out: {searchers.join(", ")}"
}

// Says why the board sends nobody, if it's asked for a party just now.
pub fn refusal(board: Board, target: Str) -> Text? {
  muster = board.muster
  reason: Text = match search.pick(board.roster, muster.people) {
    _ if not muster.is_lost(target) => "they aren't missing or disputed"
    _ if not muster.needs_party(target) => "a party is already out for them"
    :pair(..) => return none
    :only(badge) => "it takes two, and only {who(muster, badge)} can be spared"
    :nobody if muster.people.any((_, each) => can_search(each)) => {
      "no searcher can be spared without leaving a duty vacant"
    }
    :nobody => "nobody at a station has the search skill"
  }

  "Nobody was sent for {who(muster, target)}: {reason}"
}

// How an all clear ends.
pub fn and_casualties(muster: Muster) -> Text {
  count = muster.casualties()
  if count == 0 { "" } else { ", {count.with_noun("casualty", "casualties")}" }
}

// Says whether everyone is accounted for, and if not, why a head count would mislead.
pub fn verdict(board: Board) -> Text {
  if board.is_all_clear() {
    return "ALL CLEAR: everyone is accounted for by name{and_casualties(board.muster)}"
  }

  tally = board.muster.tally()
  if tally.accounted == tally.aboard {
    out = board.muster.parties_out().size
    if out == 0 { return "NOT CLEAR: questions are still open" }
    return "NOT CLEAR: {parties_are(out)} still out"
  }

  if tally.heads == tally.aboard {
    return "NOT CLEAR: the head count of {tally.heads} matches, but not every name is accounted for"
  }

  "NOT CLEAR: {tally.aboard - tally.accounted} still to account for, head count {tally.heads}"
}
