import ./samples { sample_plan, second }

fn ann() -> Person { Person.new(sample_plan().crew["1"], second(0)) }
fn ed() -> Person { Person.new(sample_plan().crew["5"], second(0)) }

fn seen(station: Size, time: Int) -> Sighting {
  Sighting {
    station,
    position: sample_plan().stations[station].position,
    at: second(time),
    heard_at: second(time),
    heard_until: second(time),
  }
}

fn Person.scan(edit self, station: Size, time: Int) -> Bool {
  @see(seen(station, time), seems_present: true)
}

test "a person is missing until they're seen at their place" {
  var person = ann()
  person.send_to(0)
  expect person.status() is :missing
  expect person.scan(0, 5)
  person.admit()
  expect person.status() is :accounted
  expect person.scan(1, 60) and person.status() is :missing
}

test "two appearances clash if there was no time to walk between them" {
  expect clashes(seen(0, 0), seen(1, 9)) and not clashes(seen(0, 0), seen(1, 10))
  expect clashes(seen(2, 29), seen(0, 0)) and not clashes(seen(2, 30), seen(0, 0))

  // Even stations on the same spot, as on two decks, are a walk apart.
  expect clashes(seen(0, 0), Sighting { ..seen(0, 4), station: 1 })
}

test "a walk isn't rounded down to whole seconds" {
  // 32 m take 10.67 s.
  far = Sighting { ..seen(1, 11), at: second(10), position: Position { east: 20, north: -12 } }
  expect clashes(seen(0, 0), far)
  expect clashes(seen(0, 0), Sighting { ..far, at: far.at + 666ms })
  expect not clashes(seen(0, 0), Sighting { ..far, at: far.at + 667ms })
}

test "a clash is found when check-ins come out of order, and another scan doesn't settle it" {
  var person = ann()
  expect person.scan(0, 20) and person.scan(0, 90) and not person.scan(1, 15)
  expect person.status() is :disputed
    and person.clash() == Clash { first: seen(1, 15), second: seen(0, 20), reckoning: :as_dated }
  expect person.scan(0, 500) and person.status() is :disputed
}

test "a ruling settles a dispute, and check-ins from before it don't reopen it" {
  var person = ann()
  expect person.scan(0, 20) and person.scan(1, 20)
  person.confirm(seen(1, 30), seems_present: true)
  person.admit()
  expect not person.scan(0, 29) and person.status() is :accounted
  person.discount(second(40))
  expect person.status() is :missing
}

test "a check-in from before the alarm or their arrival doesn't count" {
  var person = ed()
  expect not person.scan(1, -1) and person.status() is :ashore
  expect person.scan(1, 5) and person.status() is :stray
  expect person.fly(true, second(10)) and person.status() is :missing and person.last_seen is none
}

test "the latest flight decides, in whatever order they're listed" {
  var person = ed()
  expect person.fly(true, second(-10)) and not person.fly(false, second(-20)) and person.is_aboard
  expect not person.fly(false, second(-10)) and person.is_aboard
  expect person.fly(false, second(-5)) and not person.is_aboard
  expect person.fly(true, second(-5)) and person.is_aboard
}

test "a check-in after a departure that's reported late makes a stray" {
  var person = ann()
  expect person.scan(0, 20)
  person.admit()
  expect person.fly(false, second(10)) and person.status() is :stray and person.place is none
}

test "a confirmation outranks the flights so far, even if the board's clock has gone back" {
  var person = ann()
  expect person.fly(false, second(30))
  person.confirm(seen(0, 20), seems_present: true)
  expect not person.fly(false, second(25)) and person.is_aboard
}
