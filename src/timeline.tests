import ./samples { Badge, Capacity, Stop, flight, sample_plan, scan, second }

// Returns what's said of the last event, which is heard a minute after the alarm.
fn story(earlier: [Event], last: Event) -> List<Text> {
  var board = Board.new(sample_plan(), second(0))
  board.apply(earlier, second(30))
  before = board
  board.apply([last], second(60))
  narrate(before, [last], board, second(60)).map(entry => entry.text)
}

test "a check-in is told with the duty that it fills" {
  expect story([], scan("2", 0, 60))
    == ["Bo (2) checked in at A Forward", "Bo (2) stands in for Fire: fire"]
  expect story([], scan("4", 2, -75)) == ["Di (4) checked in at C Aft (-01:15), too early to count"]
}

test "a double appearance and its ruling are told" {
  expect story([scan("3", 1, 55)], scan("3", 2, 60)) == [
    "Cy (3) checked in at C Aft",
    "Cy (3) is disputed: due at B Galley, seen at B +00:55 and C +01:00",
    "Medical now lacks medic",
  ]
  expect story([scan("4", 1, 25), scan("4", 2, 25)], :order(:confirm("4", 2)))
    == ["Confirmed Di (4) at C Aft", "Di (4) is accounted for at C Aft +01:00"]
}

test "a closure is told with each redirection" {
  expect story([:order(:close(2)), scan("2", 0, 5)], :order(:close(0))) == [
    "Closed A Forward",
    "Ann (1) is missing: NO ROOM anywhere",
    "Bo (2) is missing: NO ROOM anywhere, seen at A +00:05",
    "Fire now lacks fire",
  ]
  expect story([], :order(:close(2))) == ["Closed C Aft", "Di (4) is missing: sent to B Galley"]
}

test "the all clear is told, and so is its withdrawal" {
  three = [scan("1", 0, 5), scan("2", 0, 5), scan("3", 1, 5)]
  expect story(three, scan("4", 2, 60)).last()
    == "ALL CLEAR. 4 aboard: 4 accounted for, 0 missing, 0 disputed"
  expect story(three + [scan("4", 2, 5)], flight("5", true, 60))
    == ["Ed (5) arrived on H1", "Ed (5) is missing: due at B Galley", "The all clear is withdrawn"]
}

test "a stray is told" {
  expect story([], scan("X", 2, 60)).last()
    == "Unknown badge (X) is unexpected: not listed aboard, seen at C +01:00"
}

test "the opening tells only of those who can't go to their own station" {
  var small = sample_plan()
  for edit station in small.stations { station.capacity = 1 }
  before = Board.new(small, second(0))
  var board = copy before
  board.apply([], second(0))
  expect narrate(before, [], board, second(0), is_opening: true).map(entry => entry.text)
    == ["Bo (2) is missing: NO ROOM anywhere"]
}

test "someone who had no room is told of when their own station reopens" {
  expect story([:order(:close(1)), :order(:close(2))], :order(:reopen(2)))
    == ["Reopened C Aft", "Di (4) is missing: due at C Aft"]
}

type Step =
  | scan(Badge, Stop)
  | fly(Badge, Bool)
  | close(Stop)
  | reopen(Stop)
  | confirm(Badge, Stop)
  | discount(Badge)
  | set_places(Stop, Capacity)

fn to_event(step: Step, time: Int) -> Event {
  match step {
    :scan(badge, station) => scan("{badge}", station, time)
    :fly(badge, is_arrival) => flight("{badge}", is_arrival, time)
    :close(station) => :order(:close(station))
    :reopen(station) => :order(:reopen(station))
    :confirm(badge, station) => :order(:confirm("{badge}", station))
    :discount(badge) => :order(:discount("{badge}"))
    :set_places(station, places) => :order(:set_places(station, places))
  }
}

test "everyone aboard can be told where to go, and each change of that is on the timeline" (
  steps: List<Step>,
) {
  var board = Board.new(sample_plan(), second(0))
  board.apply([], second(0))
  for time, step in steps {
    (before, event) = (board, to_event(step, time))
    board.apply([event], second(time))
    told = narrate(before, [event], board, second(time))
    for badge, known in board.muster.people {
      if not known.is_aboard { continue }
      place = known.place.map(station => ["A Forward", "B Galley", "C Aft"][station]) else "NO ROOM"
      expect whereabouts(board.muster, badge).contains(place)

      // Someone who's accounted for is there already.
      if known.status() is not :accounted
          and known.place != before.muster.people.get(badge)?.place {
        expect told.any(entry => entry.text.contains("({badge})") and entry.text.contains(place))
      }
    }
  }
}
