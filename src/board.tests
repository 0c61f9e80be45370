import ./person { Status }
import ./samples { Badge, Stop, flight, sample_plan, scan, second }

fn after(events: [Event]) -> Board {
  var board = Board.new(sample_plan(), second(0))
  for event in events { board.apply([event], second(100)) }
  board
}

// Hears each event at its own second.
fn Board.hear(edit self, script: [(Int, Event)]) {
  for (time, event) in script { @apply([event], second(time)) }
}

fn Board.status_of(self, badge: Str) -> Status { @muster.people[badge].status() }

fn all_but_di() -> List<Event> { [scan("1", 0, 5), scan("2", 0, 5), scan("3", 1, 5)] }
fn everyone() -> List<Event> { all_but_di() + [scan("4", 2, 5)] }

test "the all clear comes with the last name" {
  expect not after(all_but_di()).is_all_clear() and after(everyone()).is_all_clear()
  expect after(all_but_di() + [flight("4", false, 9)]).is_all_clear()
}

test "no other badge makes up for a missing one" {
  other = each("1", "5", "X")
  expect not after(all_but_di() + [scan(other, 2, 60)]).is_all_clear()
  expect not after(all_but_di() + [scan(other, 2, 60), :order(:confirm(other, 2))]).is_all_clear()
}

test "anything that raises a doubt withdraws the all clear until it's settled" {
  (doubt, answer): (Event, Event) = match each(0..6) {
    0 => (scan("1", 1, 6), :order(:confirm("1", 0)))
    1 => (scan("X", 1, 6), :order(:discount("X")))
    2 => (flight("5", true, 6), scan("5", 1, 60))
    3 => (:order(:close(2)), scan("4", 1, 60))
    4 => (:problem("smudged"), :order(:dismiss("smudged")))
    else => (:outages(["unplugged"]), :outages([]))
  }

  expect not after(everyone() + [doubt]).is_all_clear()
  expect after(everyone() + [doubt, answer]).is_all_clear()
}

test "a disputed person loses their duty to a stand-in" {
  expect after(everyone()).roster.holders[0] == "1"
  expect after(everyone() + [scan("1", 1, 6)]).roster.holders[0] == "2"
}

// Ed, who is listed ashore, is the last to be found. B is closed at 20 s and reopened at 40 s.
test "a check-in from before a station reopened accounts for nobody, whenever it's heard" {
  (dated, heard) = each((10, 10), (10, 30), (10, 50), (30, 30), (30, 50), (40, 40), (45, 10))
  var script: List<(Int, Event)> = [
    (heard, scan("5", 1, dated)),
    (20, :order(:close(1))),
    (40, :order(:reopen(1))),
    (each(5, 25, 45, 55), flight("5", true, -60)),
  ]

  var board = after([scan("1", 0, 5), scan("2", 0, 5), scan("3", 0, 5), scan("4", 2, 5)])
  board.hear(script.sorted_by(line => line.0))
  expect board.status_of("5") is :missing and board.muster.tally().heads == 4

  board.apply([scan("5", 1, 60)], second(60))
  expect board.is_all_clear()
}

test "a scanner whose clock is ahead doesn't outrank the check-ins that follow it" {
  var board = after([])
  board.hear([(5, scan("1", 0, 60)), (10, :order(:close(0))), (20, scan("1", 1, 20))])
  expect board.status_of("1") is :accounted

  board = after([])
  board.hear([(5, scan("1", 0, 60)), (10, :order(:close(1))), (20, scan("1", 1, 20))])
  expect board.status_of("1") is :missing
}

test "check-ins from the future that are heard together are disputed, and ordered by their dates" {
  var board = after([])
  board.apply([scan("1", 1, 50), scan("1", 0, 30)], second(5))
  expect board.muster.people["1"].place == 1 and board.status_of("1") is :disputed
  expect board.muster.people["1"].last_seen?.station == 1
}

test "of two check-ins that tie, the later line is the last one, even after a flight" {
  var board = after([])
  board.apply([scan("1", 0, 160), scan("1", 1, 160), scan("1", 2, 105)], second(100))
  board.hear([(110, scan("1", 2, 110)), (120, flight("1", true, 120))])
  expect board.muster.people["1"].last_seen?.station == 1
}

test "setting the board's clock back doesn't make a new check-in seem old" {
  var board = after([])
  board.hear([(50, scan("1", 0, 50)), (20, scan("1", 1, 65))])
  expect board.muster.people["1"].place == 1
}

test "a badge that was heard before its owner landed doesn't account for them, whatever its date" {
  var board = after([])
  board.hear([(5, scan("5", 1, 60)), (20, flight("5", true, 20))])
  expect board.status_of("5") is :missing
  board.hear([(25, scan("5", 1, 80))])
  expect board.status_of("5") is :accounted
}

test "a flight that settles a dispute lets a later check-in count, in whatever order it's listed" {
  (left, landed) = (flight("1", false, 10), flight("1", true, 20))
  flights = if each(false, true) { [left, landed] } else { [landed, left] }
  expect after([scan("1", 0, 5), scan("1", 2, 6), scan("1", 0, 40)] + flights).status_of("1")
    is :accounted
}

test "a helicopter frees its places before it fills them" {
  var board = after([scan("1", 1, 5)])
  board.apply([flight("5", true, 9), flight("3", false, 9)], second(10))
  expect board.muster.people["5"].place == 1
}

type Seconds = Int where 0 <= it <= 40

// A scan is reported this many seconds late.
type Step =
  | wait(Seconds)
  | scan(Badge, Stop, Seconds)
  | fly(Badge, Bool)
  | close(Stop)
  | reopen(Stop)
  | confirm(Badge, Stop)
  | discount(Badge)

// One person's story, kept without any of the board's code. `scans` are (station, second).
type Story { is_aboard: Bool, since: Int = 0, scans: List<(Int, Int)> = [] }

const walks = [[0, 10, 30], [10, 0, 20], [30, 20, 0]]
const capacities = [3, 2, 2]

fn Story.is_impossible(self) -> Bool {
  @scans.any(a => @scans.any(b => (a.1 - b.1).abs() < walks[a.0][b.0]))
}

fn Story.is_at(self, station: Int) -> Bool { @scans.max_by(a => a.1)?.0 == station }

// Adds the step to the stories, and returns what the board hears of it.
fn tell(step: Step, now: Int, edit stories: List<Story>) -> List<Event> {
  match step {
    :wait(_) => []
    :close(station) => [:order(:close(station))]
    :reopen(station) => [:order(:reopen(station))]
    :scan(badge, station, delay) => {
      if now - delay >= stories[badge - 1].since {
        stories[badge - 1].scans.push((station, now - delay))
      }

      [scan("{badge}", station, now - delay)]
    }
    :fly(badge, is_arrival) => {
      stories[badge - 1] = Story { is_aboard: is_arrival, since: now }
      [flight("{badge}", is_arrival, now)]
    }
    :confirm(badge, station) => {
      stories[badge - 1] = Story { is_aboard: true, since: now, scans: [(station, now)] }
      [:order(:confirm("{badge}", station))]
    }
    :discount(badge) => {
      stories[badge - 1] = Story { is_aboard: stories[badge - 1].is_aboard, since: now }
      [:order(:discount("{badge}"))]
    }
  }
}

test "whatever happens, the board agrees with each person's story" (steps: List<Step>) {
  var board = Board.new(sample_plan(), second(0)), now = 0
  var stories = List.filled_by(6, index => Story { is_aboard: index < 4 })
  for step in steps {
    now += if step is :wait(seconds) { seconds + 1 } else { 1 }
    board.apply(tell(step, now, edit stories), second(now))
    for index, story in stories {
      known = board.muster.people.get("{index + 1}") else continue
      status = known.status()
      expect known.is_aboard == story.is_aboard
      expect (status is :disputed) == (story.is_aboard and story.is_impossible())
      expect (status is :stray) == (not story.is_aboard and not story.scans.is_empty())
      if status is :accounted { expect story.is_at(known.place else -1) }

      // A prompt scan at their own place is always enough.
      if step is :scan(badge, station, 0) and badge == index + 1 and known.place == station {
        expect status is :accounted | :disputed
      }

      // Nobody is left without a place while an open station has room.
      if known.is_aboard and known.place is none {
        for station, capacity in capacities {
          expect board.muster.closed.has(station) or board.muster.crowd(station) >= capacity
        }
      }
    }
  }
}
