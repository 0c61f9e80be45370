// Runs drawn stories through the board and through a plain model of the rules, and compares them.
// The model forgets nothing, and works each answer out from all that it has heard.
import random
import ./board { Board, Event }
import ./person { Status }
import ./plan { Plan }
import ./samples { Stop, sample_plan, second }
import ./search { Standing, standing }

// The sample crew are 0 to 4 here, and 5 is an unknown badge.
type Who = Int where 0 <= it <= 5
type PartyIndex = Int where 0 <= it <= 3
type Capacity = Int where 0 <= it <= 5

// Time goes in ticks of 5 seconds, so that there are ties.
const tick = 5
type Ticks = Int where 0 <= it <= 8
type Skew = Int where -8 <= it <= 12

// A scan is dated this far from when it's heard, and a flight is reported this late.
type Step =
  | scan(Who, Stop, Skew)
  | fly(Who, Bool, Ticks)
  | close(Stop)
  | reopen(Stop)
  | confirm(Who, Stop)
  | discount(Who)
  | injured(Who)
  | search(Who)
  | called_in(PartyIndex)
  | set_places(Stop, Capacity)

// After a wait, these steps are heard together.
type Round = (Ticks, List<Step>)

const walk_seconds = [[0, 10, 30], [10, 0, 20], [30, 20, 0]]
const homes: List<Stop?> = [0, 0, 1, 2, 1, none]

// There are no duties here, so it's in this order that they're sent. search.tests covers the
// duties.
const searchers: List<Who> = [1, 2, 4, 0]

fn plan_with_searchers() -> Plan {
  var given = Plan { ..sample_plan(), duties: [] }
  for who in searchers { given.crew[badge_of(who)].skills.push("search") }
  given
}

type Ruling = ordinary | injured | sent(party: Size)

data Party { target: Who, called_at: Int }

// `turn` is its position among all the steps.
data Scan { station: Stop, dated: Int, heard: Int, turn: Int }

data Story {
  starts_aboard: Bool,
  // Each is a second, and whether they came aboard.
  moves: List<(Int, Bool)> = [],
  scans: List<Scan> = [],
  ruled_at: Int = 0,
  ruled_in_turn: Int = 0,
  ruling: Ruling = :ordinary,
  // The turn of the last flight that wasn't old news.
  flown_in_turn: Int = 0,
  place: Stop? = none,
  // The turn of the scan by which they took up their place.
  taken_in_by: Int? = none,
  // Each is a station where they had to make way, and the turn.
  made_way: List<(Stop, Int)> = [],
  // Each is a station that turned them out or refused them, and the turn.
  rebuffs: List<(Stop, Int)> = [],
  // The last turn in which they were taken in at a station, or found injured.
  found_in_turn: Int = 0,
}

data Door { is_open: Bool = true, opened_at: Int = 0, opened_in_turn: Int = 0 }

type Model {
  stories: List<Story>,
  doors: List<Door>,
  capacities: List<Int> = [3, 2, 2],
  // Each is a station whose number of places changed, and the second.
  changes: List<(Stop, Int)> = [],
  parties: List<Party> = [],
  turn: Int = 0,
  clock: Int = 0,
}

fn Story.is_aboard(self) -> Bool { @moves.max()?.1 else @starts_aboard }

fn Story.counting(self) -> List<Scan> {
  @scans.filter(scan => {
    scan.turn >= @ruled_in_turn
      and scan.dated >= @ruled_at
      and @moves.all(move => scan.dated >= move.0)
  })
}

fn Story.is_casualty(self) -> Bool { @ruling is :injured and @flown_in_turn < @ruled_in_turn }

fn Story.party(self) -> Size? {
  :sent(party) = @ruling else return none
  if @flown_in_turn < @ruled_in_turn and @counting().is_empty() { party } else { none }
}

fn Story.latest(self) -> Scan? {
  copy @counting().max_by(scan => (min(scan.dated, scan.heard), scan.dated, scan.turn))
}

fn Story.is_impossible(self) -> Bool {
  scans = @counting()
  scans.any(a => scans.any(b => {
    gaps = [a.dated - b.dated, min(a.dated, a.heard) - min(b.dated, b.heard)]
    gaps.any(gap => gap.abs() < walk_seconds[a.station][b.station])
  }))
}

// Returns their latest scan, if it shows that they're at an open station now.
fn Model.evidence(self, who: Who) -> Scan? {
  scan = try @stories[who].latest()
  door = @doors[scan.station]
  is_since_opening = scan.turn > door.opened_in_turn and scan.dated >= door.opened_at
  is_since_flying = @stories[who].moves.all(move => scan.heard >= move.0)
  if @stories[who].made_way.any(((station, turn)) => station == scan.station and turn > scan.turn) {
    return none
  }

  if door.is_open and is_since_opening and is_since_flying { scan } else { none }
}

fn Model.status(self, who: Who) -> Status {
  story = @stories[who]
  if not story.is_aboard() {
    return if story.counting().is_empty() { :ashore } else { :stray }
  }

  if story.is_casualty() {
    return if story.counting().is_empty() { :accounted } else { :disputed }
  }

  if story.party() is some(party) {
    return if @is_overdue(party) { :missing } else { :accounted }
  }

  if story.is_impossible() { return :disputed }
  if @evidence(who) is some(scan) and story.taken_in_by == scan.turn {
    :accounted
  } else {
    :missing
  }
}

fn Model.is_overdue(self, party: Size) -> Bool { @clock - @parties[party].called_at >= 180 }

fn Model.standing(self, party: Size) -> Standing {
  if @stories.all(story => story.party() != party) { return :back }
  if @is_overdue(party) { return :overdue }
  target = @parties[party].target
  if @status(target) is :accounted or not @stories[target].is_aboard() {
    :recall
  } else {
    :searching
  }
}

fn Model.rule(edit self, who: Who, ruling: Ruling, now: Int) {
  edit story = @stories[who]
  (story.ruling, story.ruled_at, story.ruled_in_turn) = (ruling, now, @turn)
  if ruling is not :ordinary { story.moves.push((now, true)) }
}

fn Model.search_for(edit self, target: Who, now: Int) {
  if @status(target) is not :missing | :disputed { return }
  if @stories.any(story => story.party() is some(party) and @parties[party].target == target) {
    return
  }

  able = searchers.filter(who => {
    @status(who) is :accounted and not @stories[who].is_casualty() and @stories[who].party() is none
  })

  if able.size < 2 { return }
  for who in able[..2] { @rule(who, :sent(@parties.size), now) }
  @parties.push(Party { target, called_at: now })
}

fn Model.has_room(self, who: Who, station: Stop) -> Bool {
  var others = 0
  for other, story in @stories {
    if other != who and (story.place == station or story.latest()?.station == station) {
      others += 1
    }
  }

  @doors[station].is_open and others < @capacities[station]
}

fn Model.take_in(edit self, who: Who, by: Step) {
  scan = @stories[who].latest() else return
  if @stories[who].is_casualty() { return }
  if not @stories[who].is_aboard() or @stories[who].is_impossible() { return }
  if @stories[who].place != scan.station and not @has_room(who, scan.station) {
    return @stories[who].rebuffs.push((scan.station, @turn))
  }

  is_rebuffed = @stories[who].rebuffs.any(((station, turn)) => {
    station == scan.station and turn > @stories[who].found_in_turn
  })

  change = @changes.last_where(((station, _)) => station == scan.station)
  is_before_change = change is some((_, changed_at)) and scan.dated < changed_at
  if @evidence(who) is none or (is_rebuffed and (by is :fly(..) or is_before_change)) { return }
  edit story = @stories[who]
  (story.place, story.taken_in_by, story.found_in_turn) = (scan.station, scan.turn, @turn)
}

fn Model.send(edit self, who: Who, station: Stop) {
  if @stories[who].is_casualty() { return }
  if @stories[who].is_aboard() and @stories[who].place is none and @has_room(who, station) {
    (@stories[who].place, @stories[who].taken_in_by) = (station, none)
  }
}

fn Model.send_waiting(edit self) {
  for who, home in homes {
    if home is some(station) { @send(who, station) }
  }

  for who, home in homes {
    from = @stories[who].latest()?.station else home else 0
    for station in [0, 1, 2].sorted_by(to => walk_seconds[from][to]) { @send(who, station) }
  }
}

// The places are handed out again among those who have them, with the best right first.
fn Model.set_places(edit self, station: Stop, places: Capacity, now: Int) {
  var rights = List<(Int, Bool, Who)>()
  for who, story in @stories {
    if story.place != station { continue }
    is_in = @status(who) is :accounted and story.party() is none
    distance = if is_in { 0 } else if story.latest()?.station == station { 1 } else { 2 }
    rights.push((distance, homes[who] != station, who))
  }

  for rank, (_, _, who) in rights.sorted() {
    if rank < places { continue }
    @stories[who].place = none
    @stories[who].made_way.push((station, @turn))
    @stories[who].rebuffs.push((station, @turn))
  }

  if places != @capacities[station] { @changes.push((station, now)) }
  @capacities[station] = places
}

fn Model.take_step(edit self, step: Step, now: Int) {
  @turn += 1
  match step {
    :scan(who, station, skew) => {
      @stories[who].scans.push(Scan { station, dated: now + skew * tick, heard: now, turn: @turn })
      if @stories[who].latest()?.turn == @turn { @take_in(who, step) }
    }
    :fly(who, is_arrival, delay) => {
      move = (now - delay * tick, is_arrival)
      is_latest = @stories[who].moves.all(other => other <= move)
      @stories[who].moves.push(move)
      if is_latest { @stories[who].flown_in_turn = @turn }
      if not @stories[who].is_aboard() { @stories[who].place = none }
      if not is_arrival and is_latest { @stories[who].taken_in_by = none }
      if is_latest { @take_in(who, step) }
    }
    :close(station) => {
      @doors[station].is_open = false
      for edit story in @stories {
        if story.place != station { continue }
        story.place = none
        story.rebuffs.push((station, @turn))
      }
    }
    :reopen(station) => if not @doors[station].is_open {
      @doors[station] = Door { opened_at: now, opened_in_turn: @turn }
    }
    :confirm(who, station) => {
      @rule(who, :ordinary, now)
      edit story = @stories[who]
      if not story.is_aboard() { story.moves.push((now, true)) }
      story.scans.push(Scan { station, dated: now, heard: now, turn: @turn })
      @take_in(who, step)
    }
    :discount(who) => @rule(who, :ordinary, now)
    :injured(who) => {
      @rule(who, :injured, now)
      (@stories[who].place, @stories[who].found_in_turn) = (none, @turn)
    }
    :search(who) => @search_for(who, now)
    :called_in(party) => if party < @parties.size { @parties[party].called_at = now }
    :set_places(station, places) => @set_places(station, places, now)
  }
}

fn Model.hear(edit self, steps: [Step], now: Int) {
  for step in steps.filter(step => step is :fly(..)) { @take_step(step, now) }
  @send_waiting()
  for step in steps.filter(step => step is not :fly(..)) { @take_step(step, now) }
  @send_waiting()
  @clock = now
}

fn badge_of(who: Who) -> Text { "{who + 1}" }

fn to_event(step: Step, now: Int) -> Event {
  match step {
    :scan(who, station, skew) => samples.scan(badge_of(who), station, now + skew * tick)
    :fly(who, is_arrival, delay) => samples.flight(badge_of(who), is_arrival, now - delay * tick)
    :close(station) => :order(:close(station))
    :reopen(station) => :order(:reopen(station))
    :confirm(who, station) => :order(:confirm(badge_of(who), station))
    :discount(who) => :order(:discount(badge_of(who)))
    :injured(who) => :order(:injured(badge_of(who)))
    :search(who) => :order(:search(badge_of(who)))
    :called_in(party) => :order(:called_in(party))
    :set_places(station, places) => :order(:set_places(station, places))
  }
}

fn compare(rounds: [Round]) {
  var board = Board.new(plan_with_searchers(), second(0)), now = 0
  var model = Model {
    stories: List.filled_by(6, who => Story { starts_aboard: who < 4 }),
    doors: List.filled(3, Door {}),
  }

  for (wait, steps) in rounds {
    now += wait * tick
    board.apply(steps.map(step => to_event(step, now)), second(now))
    model.hear(steps, now)
    statuses = List.filled_by(6, who => model.status(who))
    standings = List.filled_by(model.parties.size, party => model.standing(party))
    expect List.filled_by(board.muster.parties.size, party => standing(board.muster, party))
      == standings
    expect board.is_all_clear()
      == (statuses.all(status => status is :accounted | :ashore)
        and standings.all(each => each is :back))
    expect board.muster.stations.map(station => station.capacity) == model.capacities
    expect board.muster.casualties() == model.stories.count(story => story.is_casualty())
    for who, story in model.stories {
      known = board.muster.people.get(badge_of(who))
      expect (known.map(each => each.status()) else :ashore) == statuses[who]
      expect known?.place == story.place
      expect known?.search()?.party == story.party()
      expect (known?.sightings.size else 0) == story.counting().size
      expect known?.last_seen?.station == story.latest()?.station
    }
  }
}

test "the board agrees with the model, however late or early its news comes" (rounds: List<Round>) {
  compare(rounds)
}

// Most steps are prompt scans by a few people, so that a rare step has something to disturb.
fn draw_step(edit rng: random.Rng, cast: Int) -> Step {
  who = (5 + rng.below(cast) * 5) % 6
  station = rng.below(3)
  match rng.below(12) {
    0..=2 => :scan(who, station, 0)
    3..=4 => :scan(who, station, rng.below(21) - 8)
    5..=7 => :fly(who, rng.below(3) > 0, rng.below(9))
    8 => :close(station)
    9..=10 => :reopen(station)
    else => if rng.below(2) == 0 { :confirm(who, station) } else { :discount(who) }
  }
}

test "the board agrees with the model over a long drill" (seed: Int) {
  var rng = random.new(seed), rounds = List<Round>()
  cast = 1 + rng.below(6)
  for _ in 0..60 {
    var steps = List<Step>()
    for _ in 0..=rng.below(3) { steps.push(draw_step(edit rng, cast)) }
    rounds.push((rng.below(5), steps))
  }

  compare(rounds)
}

// Searchers have to be at their stations to be sent, and then be left alone to fall overdue.
fn draw_search_step(edit rng: random.Rng) -> Step {
  who = rng.below(6)
  match rng.below(12) {
    0..=3 => :scan(who, homes[who] else 0, 0)
    4..=6 => :search(who)
    7 => :called_in(rng.below(4))
    8 => :injured(who)
    else => draw_step(edit rng, 6)
  }
}

test "the board agrees with the model over a long drill with searches and casualties" (seed: Int) {
  var rng = random.new(seed), rounds = List<Round>()
  for _ in 0..80 {
    var steps = List<Step>()
    for _ in 0..rng.below(3) { steps.push(draw_search_step(edit rng)) }
    rounds.push((rng.below(9), steps))
  }

  compare(rounds)
}

test "the board agrees with the model over a long drill in which places come and go" (seed: Int) {
  var rng = random.new(seed), rounds = List<Round>()
  for _ in 0..80 {
    var steps = List<Step>()
    for _ in 0..rng.below(3) { steps.push(draw_search_step(edit rng)) }
    if rng.below(3) == 0 { steps.push(:set_places(rng.below(3), rng.below(6))) }
    rng.shuffle(edit steps)
    rounds.push((rng.below(9), steps))
  }

  compare(rounds)
}

// B and C keep filling up and getting room again, and most news of them is late.
fn draw_crowded_step(edit rng: random.Rng) -> Step {
  (who, station) = (rng.below(6), 1 + rng.below(2))
  match rng.below(12) {
    0..=4 => :scan(who, station, 0 - rng.below(9))
    5..=6 => :fly(who, rng.below(4) > 0, 8)
    7..=9 => :set_places(station, rng.below(5))
    else => draw_search_step(edit rng)
  }
}

test "the board agrees with the model when late lines follow people who were turned away" (
  seed: Int,
) {
  var rng = random.new(seed), rounds = List<Round>()
  for _ in 0..80 {
    var steps = List<Step>()
    for _ in 0..=rng.below(2) { steps.push(draw_crowded_step(edit rng)) }
    rounds.push((rng.below(5), steps))
  }

  compare(rounds)
}
