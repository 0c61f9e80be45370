// Drills that earlier releases saved.
import json
import ./drill { Drill, Journal }
import ./samples { files, restarted, second }

// Every release has to open the drills that earlier ones saved, so don't bring this up to date.
const journal_without_planned_departures = `{"alarm":"2027-01-09T10:00:00.000Z","plan":{"stations":"station,name,capacity,east,north\nA,Fore,4,0,0\n","crew":"badge,name,station,aboard,skills\n1,Ann,A,yes,\n2,Bo,A,yes,\n","duties":"team,skill,badge\n"},"is_rehearsal":false,"steps":[{"at":"2027-01-09T10:00:05.000Z","events":[{"check_in":{"at":"2027-01-09T10:00:05.000Z","station":0,"badge":"1"}}]}],"flaws":{"flights.csv":[],"checkins.csv":[]}}`

test "a drill that an earlier release saved still opens, and its planned departure is queried" {
  journal = json.decode<Journal>(journal_without_planned_departures)
  var drill = Drill.resume(journal)
  drill.hear(files("", "2027-01-09T10:05:00Z,H7,departed,2\n", journal.plan), second(10))
  expect drill.board.muster.people["1"].status() is :accounted
  expect drill.board.problems is [query] and query.starts_with("2 on H7")
}

// These two were saved before late lines were kept from accounting for anyone. In both, P4 was
// turned out of B and then accounted for by one. Here P5's early check-in was also respelled.
const journal_with_a_false_all_clear = `{"alarm":"2027-01-09T15:05:52.000Z","plan":{"stations":"station,name,capacity,east,north\nA,Fore,2,0,0\nB,Mid,2,30,0\nC,Aft,2,90,0\n","crew":"badge,name,station,aboard,skills\nP1,Ann,A,yes,\nP2,Bo,A,yes,\nP3,Cy,B,yes,search\nP4,Di,B,yes,search\nP5,Ed,C,yes,\n","duties":"team,skill,badge\n"},"is_rehearsal":false,"steps":[{"at":"2027-01-09T15:15:52.000Z","events":[{"check_in":{"at":"2027-01-09T15:06:02.000Z","station":0,"badge":"P1"}},{"check_in":{"at":"2027-01-09T15:06:02.000Z","station":0,"badge":"P2"}},{"check_in":{"at":"2027-01-09T15:06:02.000Z","station":1,"badge":"P3"}},{"check_in":{"at":"2027-01-09T15:06:02.000Z","station":1,"badge":"P4"}}]},{"at":"2027-01-09T15:15:53.000Z","events":[{"order":{"set_places":[1,1]}}]},{"at":"2027-01-09T15:15:54.000Z","events":[{"order":{"set_places":[1,2]}}]},{"at":"2027-01-09T15:15:54.000Z","events":[{"check_in":{"at":"2027-01-09T15:06:04.000Z","station":1,"badge":"P4"}}]},{"at":"2027-01-09T15:15:55.000Z","events":[{"problem":"checkins.csv: it's dated in the future, so this line was skipped: 2027-01-09T15:16:57Z,C,P5"}]},{"at":"2027-01-09T15:15:55.000Z","events":[{"order":{"dismiss":"checkins.csv: it's dated in the future, so this line was skipped: 2027-01-09T15:16:57Z,C,P5"}}]},{"at":"2027-01-09T15:15:59.000Z","events":[{"check_in":{"at":"2027-01-09T15:16:57.000Z","station":2,"badge":"P5"}}]}],"flaws":{"flights.csv":[],"checkins.csv":[],"stations.csv":[],"crew.csv":[],"duties.csv":[]},"planned_departures":[]}`

// Here P4 was then sent to search for P5, and the party called in.
const journal_with_a_party_after_a_late_line = `{"alarm":"2027-01-09T15:05:52.000Z","plan":{"stations":"station,name,capacity,east,north\nA,Fore,2,0,0\nB,Mid,2,30,0\nC,Aft,2,90,0\n","crew":"badge,name,station,aboard,skills\nP1,Ann,A,yes,\nP2,Bo,A,yes,\nP3,Cy,B,yes,search\nP4,Di,B,yes,search\nP5,Ed,C,yes,\n","duties":"team,skill,badge\n"},"is_rehearsal":false,"steps":[{"at":"2027-01-09T15:16:00.000Z","events":[{"check_in":{"at":"2027-01-09T15:06:02.000Z","station":0,"badge":"P1"}},{"check_in":{"at":"2027-01-09T15:06:02.000Z","station":0,"badge":"P2"}},{"check_in":{"at":"2027-01-09T15:06:02.000Z","station":1,"badge":"P3"}},{"check_in":{"at":"2027-01-09T15:06:02.000Z","station":1,"badge":"P4"}}]},{"at":"2027-01-09T15:16:01.000Z","events":[{"order":{"set_places":[1,1]}}]},{"at":"2027-01-09T15:16:02.000Z","events":[{"order":{"set_places":[1,2]}}]},{"at":"2027-01-09T15:16:02.000Z","events":[{"check_in":{"at":"2027-01-09T15:06:04.000Z","station":1,"badge":"P4"}}]},{"at":"2027-01-09T15:16:03.000Z","events":[{"order":{"search":"P5"}}]},{"at":"2027-01-09T15:16:03.000Z","events":[{"order":{"called_in":0}}]}],"flaws":{"flights.csv":[],"checkins.csv":[],"stations.csv":[],"crew.csv":[],"duties.csv":[]},"planned_departures":[]}`

test "an earlier release's drill opens without its false all clear" {
  var drill = Drill.resume(json.decode<Journal>(journal_with_a_false_all_clear))
  if each(false, true) { drill = restarted(drill) }
  respelled = "2027-01-09T15:16:57Z,c,P5\n"
  drill.hear(files(respelled, plan: drill.journal.plan), drill.journal.alarm + 1h)
  expect drill.board.muster.people.map((_, each) => each.status())
    == [:accounted, :accounted, :accounted, :missing, :missing]
}

test "an earlier release's drill keeps the party that it sent" {
  var journal = json.decode<Journal>(journal_with_a_party_after_a_late_line)
  has_called = each(true, false)
  if not has_called { _ = journal.steps.pop() }
  var drill = Drill.resume(journal)
  if each(false, true) { drill = restarted(drill) }
  expect drill.board.muster.still_out(0) == ["P3", "P4"]
}

test "an earlier release's late line doesn't stand if the party would have gone without it" {
  var journal = json.decode<Journal>(journal_with_a_party_after_a_late_line)
  journal.plan.crew = journal.plan.crew.replace("Ann,A,yes,", "Ann,A,yes,search")
  drill = restarted(Drill.resume(journal))
  expect drill.board.muster.still_out(0) == ["P1", "P3"]
  expect drill.board.muster.people["P4"].status() is :missing
}

test "a late line accounts for nobody in a new drill, even if that keeps a party from going" {
  earlier = json.decode<Journal>(journal_with_a_party_after_a_late_line)
  var journal = Drill.resume(Journal { alarm: earlier.alarm, plan: earlier.plan }).journal
  journal.steps = earlier.steps[..earlier.steps.size - 1]
  expect Drill.resume(journal).board.muster.parties.is_empty()
}

test "a drill that has been opened keeps its count of steps by the old rules, under the saved name" {
  saved = journal_with_a_party_after_a_late_line.trim_suffix("}") + `,"lenient_steps":5}`
  drill = Drill.resume(json.decode<Journal>(journal_with_a_party_after_a_late_line))
  expect json.encode(drill.journal) == saved
  expect Drill.resume(json.decode<Journal>(saved)).timeline == drill.timeline
}

test "an old drill goes on by today's rules, even if its last step was by the old ones" {
  var journal = json.decode<Journal>(journal_with_a_party_after_a_late_line)
  _ = journal.steps.pop()
  var drill = Drill.resume(journal)
  now = journal.alarm + 11m
  for places in [1, 2] { drill.decide(:set_places(0, places), now) }
  drill.hear(files("2027-01-09T15:06:04Z,A,P2\n", plan: journal.plan), now)
  expect drill.board.muster.people["P2"].status() is :missing
}
