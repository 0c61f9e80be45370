// Tells the story of a drill. It compares the board before and after each step, so the rules don't
// have to report on themselves.
import ./board { Board, Event, Order }
import ./muster { Muster }
import ./search { standing }
import ./wording {
  and_casualties, count_of_places, counts, drill_time, duty_name, party_name, refusal, station_name,
  whereabouts, who,
}

pub type Tone = routine | decision | trouble | good_news

// `at` is when the board learned of it.
pub data Entry { at: Moment, tone: Tone, text: Text }

type Line = (Tone, Text)

// When the board opens, everyone is missing, so it only tells of those who aren't where they should
// be.
pub fn narrate(
  before: Board,
  events: [Event],
  after: Board,
  now: Moment,
  is_opening: Bool = false,
) -> List<Entry> {
  var lines = events.flat_map(event => tell_event(before, event, after.muster, now))
  for badge, _ in after.muster.people {
    if tell_role_ended(before.muster, after.muster, badge, now) is some(line) { lines.push(line) }
  }

  for party in 0..before.muster.parties.size {
    if tell_party(before.muster, after.muster, party) is some(line) { lines.push(line) }
  }

  for badge, _ in after.muster.people {
    if tell_person(before.muster, after.muster, badge, is_opening) is some(line) {
      lines.push(line)
    }
  }

  for duty in 0..after.roster.duties.size {
    if tell_duty(before, after, duty) is some(line) { lines.push(line) }
  }

  if after.is_all_clear() != (before.is_all_clear() and not is_opening) {
    lines.push(
      if after.is_all_clear() {
        (:good_news, "ALL CLEAR. {counts(after.muster.tally())}{and_casualties(after.muster)}")
      } else {
        (:trouble, "The all clear is withdrawn")
      }
    )
  }

  lines.map(((tone, text)) => Entry { at: now, tone, text })
}

fn tell_event(before: Board, event: Event, muster: Muster, now: Moment) -> List<Line> {
  match event {
    :flight(flight) => {
      movement = if flight.is_arrival { "arrived" } else { "left" }

      // A flight that counted would have ended their role.
      is_stale = muster.people[flight.badge].role is not :mustering
      remark = if is_stale { ", too early to count" } else { "" }
      which = "{flight.name}{when(muster, flight.at, now)}"
      [(:routine, "{who(muster, flight.badge)} {movement} on {which}{remark}")]
    }
    :check_in(scan) => {
      is_stale = scan.at < muster.people[scan.badge].counts_from
      remark = if is_stale { ", too early to count" } else { "" }
      where = "{station_name(muster, scan.station)}{when(muster, scan.at, now)}"
      [(:routine, "{who(muster, scan.badge)} checked in at {where}{remark}")]
    }
    :order(order) => [(:decision, tell_order(before, order, muster))]
    :problem(problem) => [(:trouble, problem)]
    :outages([]) => [(:good_news, "Both files can be heard again")]
    :outages(outages) =>
      outages.filter(outage => not before.outages.has(outage)).map(outage => (Tone.trouble, outage))
  }
}

// Gives an event's own time, if that isn't about when it was heard.
fn when(muster: Muster, at: Moment, now: Moment) -> Text {
  if now - 2s <= at <= now + 2s { "" } else { " ({drill_time(muster, at)})" }
}

fn tell_order(before: Board, order: Order, muster: Muster) -> Text {
  match order {
    :close(station) => "Closed {station_name(muster, station)}"
    :reopen(station) => "Reopened {station_name(muster, station)}"
    :confirm(badge, station) => "Confirmed {who(muster, badge)} at {station_name(muster, station)}"
    :discount(badge) => "Threw out the check-ins of {who(muster, badge)}"
    :dismiss(problem) => "Dismissed: {problem}"
    :injured(badge) => "Found {who(muster, badge)} injured"
    :search(target) => refusal(before, target) else {
      sent = muster.parties[before.muster.parties.size].searchers.map(badge => who(muster, badge))
      "Sent {sent.join(" and ")} to search for {who(muster, target)}"
    }
    :called_in(party) => "The {party_name(muster, party)} called in"
    :set_places(station, places) => {
      was = before.muster.stations[station].capacity
      "{station_name(muster, station)} now has {count_of_places(places)}, was {was}"
    }
  }
}

fn tell_role_ended(before: Muster, after: Muster, badge: Str, now: Moment) -> Line? {
  match (try before.people.get(badge)).role {
    :searching(search) => {
      left = try after.people[badge].left_party_at(search.party)
      party = party_name(after, search.party)
      (:routine, "{who(after, badge)} left the {party}{when(after, left, now)}")
    }
    :casualty(_) if not after.people[badge].is_casualty() => {
      (:routine, "{who(after, badge)} is no longer a casualty")
    }
    :casualty(_) | :mustering => none
  }
}

fn tell_party(before: Muster, after: Muster, party: Size) -> Line? {
  if standing(after, party) == standing(before, party) { return none }
  match standing(after, party) {
    :searching => none  // Its call, or the news of the person it's for, says it all.
    :overdue => (:trouble, "The {party_name(after, party)} is OVERDUE")
    :recall => (:good_news, "RECALL the {party_name(after, party)}")
    :back => (:good_news, "The {party_name(after, party)} is no longer out")
  }
}

fn tell_person(before: Muster, after: Muster, badge: Str, is_opening: Bool) -> Line? {
  known = after.people[badge]
  earlier = before.people.get(badge)
  was = earlier.map(each => each.status()) else :ashore
  match known.status() {
    :ashore => none
    :accounted if known.is_casualty() => {
      if was is :accounted and earlier?.role is some(:casualty(_)) { return none }
      (:good_news, "{who(after, badge)} is accounted for as a casualty")
    }
    :accounted if known.role is :searching(_) => {
      if was is :accounted and earlier?.place == known.place { return none }
      (:routine, "{who(after, badge)} is accounted for: {whereabouts(after, badge)}")
    }
    :accounted if was is :accounted | :missing => none  // Their check-in says it all.
    :accounted => (:good_news, "{who(after, badge)} is accounted for {whereabouts(after, badge)}")
    :disputed | :stray if known.status() == was and earlier?.place == known.place => none
    :disputed | :stray => {
      (:trouble, "{who(after, badge)} is {known.status().label}: {whereabouts(after, badge)}")
    }
    :missing => {
      is_expected = if is_opening {
        known.place is some(station) and known.member.home == station and known.last_seen is none
      } else {
        was is :missing and earlier?.place == known.place and earlier?.last_seen == known.last_seen
      }

      if is_expected { return none }
      (:trouble, "{who(after, badge)} is missing: {whereabouts(after, badge)}")
    }
  }
}

fn tell_duty(before: Board, after: Board, index: Size) -> Line? {
  if after.roster.holders[index] == before.roster.holders[index] { return none }
  duty = after.roster.duties[index]
  badge = after.roster.holders[index] else return (:trouble, "{duty.team} now lacks {duty.skill}")
  action = if duty.usual_holder == badge { "takes up" } else { "stands in for" }
  (:routine, "{who(after.muster, badge)} {action} {duty_name(duty)}")
}
