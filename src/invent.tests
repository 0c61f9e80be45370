import ./samples { new_drill, second }

test "an invented platform is valid, and has room for everyone with any one station closed" (
  seed: Int,
  extra: u8,
  closed: u8,
) {
  invented = platform(seed, 15 + Int(extra) % 50, second(0))
  files = samples.files("", invented.flights, invented.plan)
  var drill = new_drill(invented.plan)
  drill.hear(files, second(60))
  drill.decide(:close(closed % 4), second(60))
  expect drill.board.problems.is_empty() and drill.board.muster.tally().aboard == 13 + extra % 50
  expect drill.board.muster.people.all((_, each) => each.is_aboard == (each.place is not none))
}

test "a seed always gives the same crew" {
  expect platform(1, 40, second(0)) == platform(1, 40, second(0))
  expect platform(1, 40, second(0)) != platform(2, 40, second(0))
}

test "an invented crew has at least six searchers aboard" (seed: Int, extra: u8) {
  invented = platform(seed, 15 + Int(extra) % 50, second(0))
  var drill = new_drill(invented.plan)
  drill.hear(samples.files("", invented.flights, invented.plan), second(60))
  people = drill.board.muster.people
  expect people.count((_, each) => each.is_aboard and each.member.skills.has("search")) >= 6
}
