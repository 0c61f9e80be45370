import ./samples { sample_files, sample_plan }

fn problem(files: PlanFiles) -> Text {
  _ = parse(files) catch e { return "{e.file}:{e.line}: {e.problem}" }
  "none"
}

fn problem_with_station(line: Str) -> Text {
  problem(PlanFiles { ..sample_files(), stations: sample_files().stations + line })
}

fn problem_with_member(line: Str) -> Text {
  problem(PlanFiles { ..sample_files(), crew: sample_files().crew + line })
}

fn problem_with_duty(line: Str) -> Text {
  problem(PlanFiles { ..sample_files(), duties: sample_files().duties + line })
}

test "the three files make a plan" {
  read = sample_plan()
  expect read.stations[2]
    == Station { code: "C", name: "Aft", capacity: 2, position: Position { east: 60, north: 30 } }
  expect read.crew["1"]
    == Member { name: "Ann", home: 0, skills: ["fire", "medic"], starts_aboard: true }
  expect read.crew["4"].skills.is_empty() and not read.crew["5"].starts_aboard
  expect read.duties.map(duty => duty.usual_holder) == [some("1"), some("3"), none]
}

test "columns can come in any order, and case and padding don't count" {
  crew = "Name,Cabin,Badge,Skills,Aboard,Station\r\n\"Roy, Al\",7, k9 , Fire ; ,YES,b\r\n"
  read = parse(PlanFiles { ..sample_files(), crew, duties: "team,skill,badge\nFire,FIRE,K9" })
  expect read.crew["K9"]
    == Member { name: "Roy, Al", home: 1, skills: ["fire"], starts_aboard: true }
  expect read.duties == [Duty { team: "Fire", skill: "fire", usual_holder: "K9" }]
}

test "a mistake in a station is reported with its line" {
  expect problem_with_station("a,Again,1,0,0") == "stations.csv:5: A is listed twice"
  expect problem_with_station("D,Deck,-1,0,0") == "stations.csv:5: capacity is out of range"
  expect problem_with_station("D,Deck,x,0,0") == "stations.csv:5: capacity isn't a whole number"
  expect problem_with_station("D,Deck,1,9999999999,0") == "stations.csv:5: east is out of range"
  expect problem_with_station("D,Deck").starts_with("stations.csv:5: ")
}

test "a mistake in the crew list is reported with its line" {
  expect problem_with_member("1,Twin,A,yes,") == "crew.csv:7: 1 is listed twice"
  expect problem_with_member("6,Flo,Z,yes,") == "crew.csv:7: there's no station Z"
  expect problem_with_member("6,Flo,A,,") == "crew.csv:7: aboard has to be yes or no"
  expect problem_with_member("6, ,A,yes,") == "crew.csv:7: name is blank"
}

test "a duty's usual holder has to be known, qualified and free" {
  expect problem_with_duty("Fire,fire,9") == "duties.csv:5: 9 isn't on the crew list"
  expect problem_with_duty("Fire,fire,4") == "duties.csv:5: 4 isn't qualified in fire"
  expect problem_with_duty("Medical,medic,1") == "duties.csv:5: 1 already has a duty"
}

test "a plan needs its columns, stations and crew" {
  expect problem(PlanFiles { ..sample_files(), stations: "" }) == "stations.csv:1: no stations"
  expect problem(PlanFiles { ..sample_files(), crew: "badge\n" }) == "crew.csv:1: no crew"
  expect problem(PlanFiles { ..sample_files(), crew: "badge\n1\n" })
    == "crew.csv:1: there's no column called name"
}
