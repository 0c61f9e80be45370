// What the board knows about one person, and the state that follows from it.
import ./plan { Member, Position }

const hurrying_meters_per_second = 3
const shortest_walk = 5s
const time_between_calls = 3m

// A stray is a badge that has checked in, though the flights say that its owner isn't aboard.
pub table Status | label: Str {
  accounted      | "accounted for"
  missing        | "missing"
  disputed       | "disputed"
  stray          | "unexpected"
  ashore         | "ashore"
}

// `at` is by the scanner's clock, and `heard_at` by the board's. `heard_until` is the same as
// `heard_at` unless the board's clock has been set back, and keeps the check-ins in order then.
pub data Sighting {
  station: Size,
  position: Position,
  at: Moment,
  heard_at: Moment,
  heard_until: Moment,
}

// A scanner's clock may be ahead, but no check-in is made after it's heard.
pub fn Sighting.made_by(self) -> Moment { min(@at, @heard_until) }

// The two ways to time a check-in, when asking whether it's too close to another.
pub type Reckoning = as_dated | as_heard

pub fn Sighting.time(self, reckoning: Reckoning) -> Moment {
  match reckoning {
    :as_dated => @at
    :as_heard => min(@at, @heard_at)
  }
}

// The latest sighting has the greatest key.
fn Sighting.order_key(self) -> (Moment, Moment) { (@made_by(), @at) }

// Only someone who's mustering is accounted for by checking in.
pub type Role = mustering | searching(Search) | casualty(found_at: Moment)

// A party is known by its index in the muster's list. Once it's overdue it stays so until it calls
// in, even if the board's clock is set back.
pub data Search { party: Size, call_due: Moment, is_overdue: Bool = false }

data Return { party: Size, at: Moment }

pub type Person {
  pub readonly member: Member,
  pub readonly is_aboard: Bool,
  pub readonly role: Role = :mustering,
  // When they left each party that they've been in.
  returns: List<Return> = [],
  // When they last came aboard or left, or a ruling gave them their role.
  pub readonly moved_at: Moment? = none,
  // The latest of the alarm, their last flight and the last ruling on them. An earlier check-in
  // says nothing about where they are now.
  pub readonly counts_from: Moment,
  pub readonly sightings: List<Sighting> = [],
  pub readonly last_seen: Sighting? = none,
  // Whether their badge seems to be still where it was last seen, which is what the head count goes
  // by. If not, `last_seen` is only a hint of where to look.
  pub readonly seems_present: Bool = false,
  pub readonly has_clash: Bool = false,
  // The station that's keeping a place for them.
  pub readonly place: Size? = none,
  // This is stored, since a sighting from before they were given the place doesn't count.
  pub readonly is_at_place: Bool = false,
  // The stations that have turned them out or refused them, since they were last taken in at one or
  // found injured. They may have left, so old news can't account for them there.
  pub readonly turned_away_from: List<Size> = [],
}
  claim (@last_seen is none) == @sightings.is_empty()
  claim if @last_seen is some(last) {
    @sightings.has(last)
      and every sighting in @sightings { sighting.order_key() <= last.order_key() }
  }
  claim @has_clash == any a in @sightings {
    any b in @sightings { is_impossible(a, b) }
  }
  claim if @seems_present { @last_seen is not none }
  claim if @is_at_place {
    @seems_present and @last_seen is some(last) and @place == last.station
  }
  claim if @is_at_place { @turned_away_from.is_empty() }
  claim if @place is not none { @is_aboard }
  claim if @moved_at is some(moved) { moved <= @counts_from }
  claim if @role is not :mustering { @is_aboard and not @is_at_place }
  claim if @role is :casualty(_) { @place is none }
  claim if @role is :searching(_) { @last_seen is none }
  // It's only forgotten that they were turned away once they're accounted for.
  claim every method {
    every station in old @turned_away_from {
      @turned_away_from.has(station) or (@status() is :accounted and @role is not :searching(_))
    }
  }

// Walkways run along and across the platform, so there are no diagonals.
pub fn walk_meters(from: Position, to: Position) -> Int {
  (Int(from.east) - to.east).abs() + (Int(from.north) - to.north).abs()
}

pub fn walk_time(from: Position, to: Position) -> Duration {
  micros = (walk_meters(from, to) * 1_000_000).ceil_div(hurrying_meters_per_second)
  max(micros * 1us, shortest_walk)
}

// One person can't have made both appearances, going by their own dates, or taking each to be no
// later than when it was heard. It shares no helper or constant with the code.
pub spec fn is_impossible(a: Sighting, b: Sighting) -> Bool {
  is_too_quick(a, a.at, b, b.at) or is_too_quick(a, min(a.at, a.heard_at), b, min(b.at, b.heard_at))
}

// They're at different stations, and either under 5 seconds apart or too far apart to cover at
// 3 m/s.
spec fn is_too_quick(a: Sighting, a_time: Moment, b: Sighting, b_time: Moment) -> Bool {
  micros = (a_time.micros() - b_time.micros()).abs()
  east = (Int(a.position.east) - Int(b.position.east)).abs()
  north = (Int(a.position.north) - Int(b.position.north)).abs()
  a.station != b.station and (micros < 5_000_000 or 3 * micros < (east + north) * 1_000_000)
}

pub fn clashes(a: Sighting, b: Sighting) -> Bool {
  claim result == is_impossible(a, b)

  // Nobody is in two places at the same instant, or at odds with a second scan at one station.
  claim if a.at == b.at and a.station != b.station { result }
  claim if a.station == b.station { not result }

  // No scanner that's ahead can hide two scans that are made and heard at the same instant.
  claim if a.heard_at == b.heard_at and min(a.at, b.at) >= a.heard_at and a.station != b.station {
    result
  }

  clashes_by(a, b, :as_dated) or clashes_by(a, b, :as_heard)
}

fn clashes_by(a: Sighting, b: Sighting, reckoning: Reckoning) -> Bool {
  a.station != b.station
    and (a.time(reckoning) - b.time(reckoning)).abs() < walk_time(a.position, b.position)
}

pub fn Person.new(take member: Member, alarm: Moment) -> Person {
  Person { is_aboard: member.starts_aboard, member, counts_from: alarm }
}

pub fn Person.status(self) -> Status {
  claim @is_aboard == (result is :accounted | :missing | :disputed)
  claim if result is :accounted and @role is :mustering {
    @last_seen is some(last) and @place == last.station
  }

  claim if @is_aboard and not @is_casualty() {
    (result is :disputed) == any a in @sightings {
      any b in @sightings { is_impossible(a, b) }
    }
  }

  claim if @role is :casualty(_) {
    if @sightings.is_empty() { result is :accounted } else { result is :disputed }
  }

  claim (result is :stray) == (not @is_aboard and not @sightings.is_empty())

  if not @is_aboard {
    return if @last_seen is none { :ashore } else { :stray }
  }

  match @role {
    :mustering => if @has_clash { :disputed } else if @is_at_place { :accounted } else { :missing }
    :searching(search) => if search.is_overdue { :missing } else { :accounted }
    // Someone else may be carrying their badge.
    :casualty(_) => if @last_seen is none { :accounted } else { :disputed }
  }
}

pub fn Person.is_at_station(self) -> Bool { @role is :mustering and @status() is :accounted }

pub fn Person.search(self) -> Search? {
  if @role is :searching(search) { search } else { none }
}

pub fn Person.left_party_at(self, party: Size) -> Moment? {
  @returns.first_where(each => each.party == party)?.at
}

pub fn Person.is_casualty(self) -> Bool { @role is :casualty(_) }

pub fn Person.needs_place(self) -> Bool { @is_aboard and @place is none and not @is_casualty() }

// Two appearances that can't both be theirs, the earlier first by the reckoning that shows it.
pub data Clash { first: Sighting, second: Sighting, reckoning: Reckoning }

// It goes by the check-ins' own dates, if any of those clash.
pub fn Person.clash(self) -> Clash? {
  claim (result is not none) == @has_clash
  claim if result is some(clash) {
    @is_clash(clash) and is_impossible(clash.first, clash.second)
  }

  if not @has_clash { return none }
  @clash_by(:as_dated) else @clash_by(:as_heard)
}

fn Person.clash_by(self, reckoning: Reckoning) -> Clash? {
  claim if result is some(clash) {
    @is_clash(clash)
  } else {
    every a in @sightings {
      every b in @sightings { not clashes_by(a, b, reckoning) }
    }
  }

  for a in @sightings {
    for b in @sightings {
      if clashes_by(a, b, reckoning) {
        is_in_order = (a.time(reckoning), a.at) <= (b.time(reckoning), b.at)
        (first, second) = if is_in_order { (a, b) } else { (b, a) }
        return Clash { first, second, reckoning }
      }
    }
  }

  none
}

spec fn Person.is_clash(self, clash: Clash) -> Bool {
  Clash { first, second, reckoning } = clash
  @sightings.has(first)
    and @sightings.has(second)
    and is_too_quick(first, first.time(reckoning), second, second.time(reckoning))
}

// Someone who's standing at a station crowds it, even if their place is elsewhere.
pub fn Person.takes_room_at(self, station: Size) -> Bool {
  @place == station or (@last_seen is some(last) and last.station == station)
}

// Records a check-in, and returns whether it's the latest news of them.
pub fn Person.see(edit self, sighting: Sighting, seems_present: Bool) -> Bool {
  claim if sighting.at < old @counts_from {
    self == old self
  } else {
    @sightings == old @sightings + [sighting]
  }

  claim @place == old @place and @is_aboard == old @is_aboard

  // A check-in that counts ends a search, but doesn't end their being a casualty.
  claim @role
    == if old @role is :searching(_) and sighting.at >= old @counts_from {
      Role.mustering
    } else {
      old @role
    }

  if sighting.at < @counts_from { return false }
  if @role is :searching(_) { @end_role(sighting.made_by()) }
  if @sightings.any(earlier => clashes(earlier, sighting)) { @has_clash = true }
  @sightings.push(sighting)
  if @last_seen is some(last) and sighting.order_key() < last.order_key() { return false }
  (@last_seen, @seems_present) = (sighting, seems_present)
  if not seems_present or @place != sighting.station { @is_at_place = false }
  true
}

// Records a flight, unless there's later news. If an arrival and a departure have the same time,
// they stay aboard, since it's safer to look for someone who has left than the other way round.
pub fn Person.fly(edit self, is_arrival: Bool, at: Moment) -> Bool {
  claim if result { @is_aboard == is_arrival } else { self == old self }
  claim @place is none or @place == old @place
  claim if old @moved_at is some(moved) and at < moved { not result }
  claim if result { @role is :mustering }

  if @moved_at is some(last) and (at < last or (at == last and not is_arrival)) { return false }
  @end_role(at)
  if not is_arrival { @lose_place() }
  if @last_seen is some(last) and last.made_by() < at { @lapse() }
  (@is_aboard, @moved_at) = (is_arrival, at)
  @counts_from = max(@counts_from, at)

  @sightings.retain(sighting => sighting.at >= at)
  @has_clash = @sightings.any(a => @sightings.any(b => clashes(a, b)))
  if @last_seen is some(last) and last.at < at {
    // In a tie, the one that was heard later wins, as it does in `see`.
    @last_seen = @sightings.reversed().max_by(sighting => sighting.order_key())
  }

  true
}

// Throws out their check-ins so far, which leaves them missing or ashore.
pub fn Person.discount(edit self, now: Moment) {
  claim @status() is :missing | :ashore

  @lapse()
  @end_role(now)
  (@sightings, @last_seen, @has_clash) = ([], none, false)
  @counts_from = max(@counts_from, now)
}

// Someone has seen them face to face, which overrules the check-ins and the flights so far.
pub fn Person.confirm(edit self, sighting: Sighting, seems_present: Bool) {
  claim @is_aboard and not @has_clash and @last_seen == sighting

  @discount(sighting.at)
  if not @is_aboard {
    (@is_aboard, @moved_at) = (true, max(@moved_at else sighting.at, sighting.at))
  }

  (@sightings, @last_seen, @seems_present) = ([sighting], sighting, seems_present)
}

pub fn Person.find_injured(edit self, now: Moment) {
  claim @status() is :accounted and @role == :casualty(now) and @is_ruled_aboard(old self, now)

  @rule_aboard(now)
  @lose_place()
  (@role, @turned_away_from) = (:casualty(now), [])
}

pub fn Person.send_out(edit self, party: Size, now: Moment) {
  claim @role == :searching(Search { party, call_due: now + 3m }) and @place == old @place
  claim @is_ruled_aboard(old self, now)

  @rule_aboard(now)
  @role = :searching(Search { party, call_due: now + time_between_calls })
}

pub fn Person.call_in(edit self, party: Size, now: Moment) {
  claim @has_same_news(old self) and @place == old @place
  claim @role
    == if (old self).search()?.party == party {
      Role.searching(Search { party, call_due: now + 3m })
    } else {
      old @role
    }

  if @search()?.party == party {
    @role = :searching(Search { party, call_due: now + time_between_calls })
  }
}

pub fn Person.pass_time(edit self, now: Moment) {
  claim @has_same_news(old self) and @place == old @place

  if @role is :searching(search) and search.call_due <= now {
    @role = :searching(Search { ..search, is_overdue: true })
  }
}

fn Person.end_role(edit self, at: Moment) {
  if @role is :searching(search) { @returns.push(Return { party: search.party, at }) }
  @role = :mustering
}

// They're aboard just now, so no check-in or flight that's dated earlier can say otherwise.
fn Person.rule_aboard(edit self, now: Moment) {
  @discount(now)
  (@is_aboard, @moved_at) = (true, max(@moved_at else now, now))
}

pub fn Person.send_to(edit self, station: Size) {
  proved require @needs_place()

  (@place, @is_at_place) = (station, false)
}

// Gives them a place at the station where they were last seen.
pub fn Person.admit(edit self) {
  proved require @is_aboard and @seems_present and @role is :mustering and not @has_clash

  if @last_seen is some(last) {
    (@place, @is_at_place, @turned_away_from) = (last.station, true, [])
  }
}

pub fn Person.turn_away(edit self, station: Size) {
  proved require not @is_at_place

  _ = @turned_away_from.push_unique(station)
}

fn Person.lose_place(edit self) { (@place, @is_at_place) = (none, false) }

pub fn Person.turn_out_of(edit self, station: Size) {
  claim @has_same_news(old self) and @is_turned_out(old self, station)

  if @place == station {
    @lose_place()
    @turn_away(station)
  }

  if @last_seen?.station == station { @lapse() }
}

// Only a new check-in can account for them after this.
fn Person.lapse(edit self) { (@seems_present, @is_at_place) = (false, false) }

// The rest compare a person with what they were, for the claims that history.stet builds on.

pub spec fn Person.has_same_news(self, was: Person) -> Bool {
  (@member, @is_aboard, @moved_at, @counts_from)
      == (was.member, was.is_aboard, was.moved_at, was.counts_from)
    and (@sightings, @last_seen, @is_casualty())
      == (was.sightings, was.last_seen, was.is_casualty())
    and (was.seems_present or not @seems_present)
}

// Their check-ins so far are thrown out, and no earlier check-in or flight can count.
pub spec fn Person.is_ruled_aboard(self, was: Person, now: Moment) -> Bool {
  @member == was.member
    and @is_aboard
    and @moved_at == max(was.moved_at else now, now)
    and @counts_from == max(was.counts_from, now)
    and @sightings.is_empty()
}

// They have no place at the station and don't seem to be there. If they lost a place, it's
// remembered.
pub spec fn Person.is_turned_out(self, was: Person, station: Size) -> Bool {
  (@last_seen?.station != station or not @seems_present)
    and if was.place == station {
      @place is none and @turned_away_from.has(station)
    } else {
      @place == was.place
    }
}

pub spec fn Person.last_move(self) -> (Moment?, Bool) { (@moved_at, @is_aboard) }

// The later of the two moves stands, and in a tie the arrival does.
pub spec fn Person.has_moved(self, was: Person, is_arrival: Bool, at: Moment) -> Bool {
  if was.moved_at is some(last) and (last > at or (last == at and was.is_aboard)) {
    @last_move() == was.last_move()
  } else {
    @moved_at == at and @is_aboard == is_arrival
  }
}

pub spec fn Person.has_added(self, was: Person, station: Size, at: Moment, now: Moment) -> Bool {
  if at < was.counts_from { return @sightings == was.sightings }
  @sightings.last() is some(seen)
    and seen.station == station
    and seen.at == at
    and seen.heard_at == now
    and @sightings == was.sightings + [seen]
}

pub spec fn Person.keeps_sightings_since(self, was: Person, at: Moment) -> Bool {
  @counts_from == max(was.counts_from, at)
    and (every seen in was.sightings { seen.at < at or @sightings.has(seen) })
    and every seen in @sightings {
      was.sightings.has(seen) and (seen.at >= at or at <= was.counts_from)
    }
}

pub spec fn Person.is_no_more_present_than(self, was: Person) -> Bool {
  not @seems_present or (was.seems_present and @last_seen == was.last_seen)
}
