// What the board and the Duties page say of teams whose names are long.
import ./desk { Desk }
import ./plan { PlanFiles }
import ./samples { two_places_each }

// Each line of `duties` is like "Medical,medic,".
fn with_duties(duties: [Text]) -> Desk {
  lines = duties.map(duty => "{duty}\n").join("")
  Desk.new(PlanFiles { ..two_places_each(), duties: "team,skill,badge\n" + lines }, absent: [])
}

// The lines of the board's panel of teams, without its border.
fn Desk.team_lines(edit self) -> List<Text> {
  @screen().lines().filter_map(line => line.cut_text("││").1.map(rest => without_border(rest)))
}

fn without_border(line: Str) -> Text { line.replace("│", "").words().list().join(" ") }

test "the board and the Duties page show long names whole, each with its skill" {
  teams = [
    ("Emergency Response Team 1", "medic"),
    ("Emergency Response Team 2", "coxswain"),
    ("Helideck Emergency Response Team", "firefighter"),
  ]

  var desk = with_duties(teams.map(((name, skill)) => "{name},{skill},"))
  board = desk.team_lines().join(" ")
  duties = without_border(desk.press("3").replace("\n", " "))
  for (name, skill) in teams {
    expect board.contains("{name} 0/1 lacks {skill}") and duties.contains("{name}: {skill} VACANT")
  }
}

test "the board says how many of 20 teams it doesn't show, and the Duties page scrolls to them all" {
  var desk = with_duties(List.filled_by(20, team => "Emergency Response Team {team},medic,"))
  lines = desk.team_lines()
  shown = lines.join(" ").count("0/1 lacks medic")
  expect shown == 3 and lines.last() == "17 more with vacancies not shown"

  var pages = desk.press("3")
  for _ in 0..3 { pages += desk.press("\x1b[6~") }
  for team in 0..20 {
    expect pages.contains("Emergency Response Team {team}: medic")
  }
}
