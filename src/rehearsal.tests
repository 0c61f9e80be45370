import ./muster { Tally }
import ./samples { files, new_drill, second }

type Stage { drill: Drill, flights: Text, scanned: Text = "", clock: Int = 0 }

fn Stage.new() -> Stage {
  invented = invent.platform(7, 40, second(0))
  Stage { drill: new_drill(invented.plan), flights: invented.flights }
}

fn Stage.play_until(edit self, end: Int) {
  while @clock < end {
    @scanned += check_ins(@drill, second(@clock))
    @drill.hear(files(@scanned, @flights, @drill.journal.plan), second(@clock))
    @clock += 1
  }
}

// Throws out the check-ins of the disputed person and the stray.
fn Stage.settle(edit self) {
  for badge in ["P106", "P102"] { @drill.decide(:discount(badge), second(@clock)) }
}

test "the rehearsal shows each mishap, and needs rulings to reach the all clear" {
  var stage = Stage.new()
  stage.play_until(45)
  expect stage.drill.board.muster.tally()
    == Tally { aboard: 37, accounted: 35, missing: 1, disputed: 1, strays: 1, heads: 37 }
  expect stage.drill.board.roster.teams().flat_map(team => team.lacks).has("medic")

  stage.play_until(120)
  expect not stage.drill.board.is_all_clear()
  stage.settle()
  stage.play_until(150)
  expect stage.drill.board.is_all_clear() and not stage.drill.board.roster.holders.has(none)
}

test "the crew follow a redirection, whenever it comes" {
  var stage = Stage.new()
  stage.play_until(each(1, 15, 60))
  stage.drill.decide(:close(each(0..4)), second(stage.clock))
  stage.play_until(120)
  stage.settle()
  stage.play_until(180)
  expect stage.drill.board.is_all_clear()
}

test "searchers check in again after half a minute, wherever they've been sent meanwhile" {
  var stage = Stage.new()
  sent = each(31, 45, 59)
  stage.play_until(sent)
  stage.drill.decide(:search("P114"), second(sent))
  for station in 0..each(0, 2, 4) { stage.drill.decide(:close(3 - station), second(sent)) }
  stage.play_until(sent + 30)
  expect stage.drill.board.muster.still_out(0).size == 2
  stage.play_until(sent + 31)
  expect stage.drill.board.muster.parties_out().is_empty()
}

test "a rehearsal with a search and a casualty reaches the all clear" {
  var stage = Stage.new()
  stage.play_until(45)
  stage.drill.decide(:search("P114"), second(45))
  stage.play_until(60)
  stage.drill.decide(:injured("P114"), second(60))
  stage.settle()
  stage.play_until(150)
  expect stage.drill.board.is_all_clear() and stage.drill.board.muster.casualties() == 1
}
