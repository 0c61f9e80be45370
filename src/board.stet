// The state of a drill, the events that change it, and the rule for the all clear.
import ./muster { Muster }
import ./plan { Plan }
import ./roster { Roster }

pub data Flight { at: Moment, name: Text, is_arrival: Bool, badge: Text }
pub data CheckIn { at: Moment, station: Size, badge: Text }

// What the person at the board can decide.
pub type Order =
  | close(station: Size)
  | reopen(station: Size)
  | confirm(badge: Text, station: Size)
  | discount(badge: Text)
  | dismiss(problem: Text)

pub type Event =
  | flight(Flight)
  | check_in(CheckIn)
  | order(Order)
  // Input that couldn't be used, and may have been about somebody. It stays until it's dismissed.
  | problem(Text)
  // All the reasons why the board may not be hearing everything just now.
  | outages(List<Text>)

pub type Board {
  pub readonly muster: Muster,
  pub readonly roster: Roster,
  pub readonly problems: List<Text> = [],
  pub readonly outages: List<Text> = [],
}
  claim @roster.is_sound(@muster.people)

pub fn Board.new(plan: Plan, alarm: Moment) -> Board {
  Board { muster: Muster.new(plan, alarm), roster: Roster.new(plan.duties) }
}

pub fn Board.is_all_clear(self) -> Bool {
  // Each person aboard was last seen at an open station, and never in two places at once.
  claim if result {
    every _, each in @muster.people {
      if each.is_aboard {
        each.last_seen is some(last) and not @muster.closed.has(last.station) and not each.has_clash
      } else {
        each.sightings.is_empty()
      }
    }
  }

  claim if result { @problems.is_empty() and @outages.is_empty() }

  @muster.people.all((_, each) => each.status() is :accounted | :ashore)
    and @problems.is_empty()
    and @outages.is_empty()
}

// Applies events that were heard together. Flights go first, so that a helicopter frees its places
// before it fills them, and its passengers have theirs before anyone else can walk in and take one.
pub fn Board.apply(edit self, events: [Event], now: Moment) {
  for event in events {
    if event is :flight(flight) { @muster.fly(flight.badge, flight.is_arrival, flight.at) }
  }

  @muster.send_waiting()
  for event in events {
    match event {
      :flight(_) => {}
      :check_in(scan) => @muster.check_in(scan.badge, scan.station, scan.at, now)
      :order(:close(station)) => @muster.close(station)
      :order(:reopen(station)) => @muster.reopen(station, now)
      :order(:confirm(badge, station)) => @muster.confirm(badge, station, now)
      :order(:discount(badge)) => @muster.discount(badge, now)
      :order(:dismiss(dismissed)) => @problems.retain(problem => problem != dismissed)
      :problem(problem) => _ = @problems.push_unique(problem)
      :outages(outages) => @outages = outages
    }
  }

  @muster.send_waiting()
  @roster.refill(@muster.people)
}
