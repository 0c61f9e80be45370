import ./plan { Position }
import ./samples { sample_plan, second }

fn started() -> Muster {
  var muster = Muster.new(sample_plan(), second(0))
  muster.send_waiting()
  muster
}

// Each person's station, or a dash, in the order of the crew list.
fn Muster.places(self) -> Text {
  @people
    .map((_, each) => if each.place is some(index) { @stations[index].code } else { "-" })
    .join("")
}

fn Muster.scan(edit self, badge: Str, station: Size, time: Int) {
  @check_in(badge, station, second(time), now: second(time))
}

fn Muster.status_of(self, badge: Str) -> Status { @people[badge].status() }

test "everyone aboard starts out missing, with a place at their own station" {
  expect started().places() == "AABC-"
  expect started().tally()
    == Tally { aboard: 4, accounted: 0, missing: 4, disputed: 0, strays: 0, heads: 0 }
}

test "those who don't fit their own station go to the nearest with room, after its own people" {
  var small = sample_plan()
  (small.stations[0].capacity, small.stations[1].capacity) = (1, 1)
  var muster = Muster.new(small, second(0))
  muster.send_waiting()
  expect muster.places() == "ACBC-"
}

test "the nearer of two stations is chosen, even if both are a short walk away" {
  var close_together = sample_plan()
  close_together.stations[0].position = Position { east: 46, north: 30 }
  close_together.stations[1].position = Position { east: 57, north: 30 }
  var muster = Muster.new(close_together, second(0))
  muster.close(2)
  muster.send_waiting()
  expect muster.places() == "AABB-"
}

test "the head count can match while the names don't" {
  var muster = started()
  for (badge, station) in [("1", 0), ("2", 0), ("3", 1), ("5", 1)] {
    muster.scan(badge, station, 5)
  }

  expect muster.tally()
    == Tally { aboard: 4, accounted: 3, missing: 1, disputed: 0, strays: 1, heads: 4 }
}

test "someone at the wrong station is taken in only if it has a place to spare" {
  var muster = started()
  muster.scan("1", 1, 5)
  muster.scan("2", 1, 6)
  expect muster.places() == "BABC-"
  expect muster.status_of("1") is :accounted and muster.status_of("2") is :missing
}

test "a station that a stray has filled takes no walk-in, however the board learns of them" {
  var muster = started()
  muster.scan("3", 1, 5)
  muster.scan("X", 1, 5)
  walk_in = each("1", "5")
  if each(false, true) {
    muster.confirm(walk_in, 1, second(6))
  } else {
    muster.scan(walk_in, 1, 6)
    muster.fly(walk_in, true, second(1))
  }

  expect muster.status_of(walk_in) is :missing and muster.places_given(1) == 1
}

test "strays can't crowd someone out of the place that's kept for them" {
  var muster = started()
  for badge in ["X", "Y", "3"] { muster.scan(badge, 1, 5) }
  expect muster.status_of("3") is :accounted
}

test "closing a station redirects its people, who are missing until they check in again" {
  var muster = started()
  muster.scan("1", 0, 5)
  muster.close(0)
  muster.send_waiting()
  expect muster.places() == "BCBC-" and muster.status_of("1") is :missing

  muster.scan("1", 0, 20)
  expect muster.status_of("1") is :missing
  muster.scan("1", 1, 40)
  expect muster.status_of("1") is :accounted
}

test "with no room anywhere, a person waits until a place comes free" {
  var muster = started()
  muster.close(0)
  muster.close(2)
  muster.send_waiting()
  expect muster.places() == "B-B--"

  muster.fly("3", false, second(10))
  muster.send_waiting()
  expect muster.places() == "BB---"
}

test "reopening a station doesn't revive its old check-ins, or turn people round" {
  var muster = started()
  muster.scan("2", 0, 5)
  for station in [0, 2] { muster.close(station) }
  muster.send_waiting()
  muster.reopen(0, second(10))
  muster.send_waiting()
  expect muster.places() == "BABA-" and muster.status_of("2") is :missing
}

test "a stray takes up room, so nobody is sent to stand on them" {
  var muster = started()
  muster.scan("X", 1, 5)
  muster.close(0)
  muster.send_waiting()
  expect muster.places() == "C-BC--"
}

test "a stray is accounted for once a flight or a ruling puts them aboard" {
  var muster = started()
  muster.scan("5", 1, 20)
  muster.scan("X", 2, 20)
  muster.fly("5", true, second(10))
  muster.confirm("X", 2, second(30))
  expect muster.status_of("5") is :accounted and muster.status_of("X") is :accounted
  expect muster.tally().aboard == 6
}

test "an unknown badge that flies in has to be found too" {
  var muster = started()
  muster.fly("X", true, second(10))
  muster.send_waiting()
  expect muster.status_of("X") is :missing and muster.places() == "AABC-A"
}
