// What the board and the Duties page say of the teams, even if their names are long.
import ./desk { Desk, page_down }
import ./plan { PlanFiles }
import ./samples { two_places_each }

// Each line of `duties` is like "Medical,medic,".
fn with_duties(duties: [Text]) -> Desk {
  lines = duties.map(duty => "{duty}\n").join("")
  Desk.new(PlanFiles { ..two_places_each(), duties: "team,skill,badge\n" + lines }, absent: [])
}

// The lines of the board's panel of teams, without its border.
fn Desk.team_lines(edit self) -> List<Text> {
  @screen().lines().filter_map(line => line.cut_text("││").1.map(rest => without_border(rest)))
}

fn without_border(line: Str) -> Text { line.replace("│", "").words().list().join(" ") }

test "a stand-in hands a duty back when its usual holder checks in" {
  var given = two_places_each()
  for medic in ["Ann,A,yes,", "Ed,C,yes,"] {
    given.crew = given.crew.replace(medic, "{medic}medic")
  }

  given.duties += "Medical,medic,P5\n"
  var desk = Desk.new(given, absent: ["P5"])
  expect desk.told_since("00:10").has("+00:10 Ann (P1) stands in for Medical: medic")
  desk.scan("C,P5", "10:00")
  expect desk.told_since("10:00").has("+10:00 Ed (P5) takes up Medical: medic")
  duties = desk.press("3")
  expect duties.contains("Medical: medic Ed (P5)") and not duties.contains("standing in")
}

test "the board and the Duties page show long names whole, each with its skill" {
  teams = [
    ("Emergency Response Team 1", "medic"),
    ("Emergency Response Team 2", "coxswain"),
    ("Helideck Emergency Response Team", "firefighter"),
  ]

  var desk = with_duties(teams.map(((name, skill)) => "{name},{skill},"))
  board = desk.team_lines().join(" ")
  duties = without_border(desk.press("3").replace("\n", " "))
  for (name, skill) in teams {
    expect board.contains("{name} 0/1 lacks {skill}") and duties.contains("{name}: {skill} VACANT")
  }
}

test "the board says how many of 20 teams it doesn't show, and the Duties page scrolls to them all" {
  var desk = with_duties(List.filled_by(20, team => "Emergency Response Team {team},medic,"))
  lines = desk.team_lines()
  shown = lines.join(" ").count("0/1 lacks medic")
  expect shown == 3 and lines.last() == "17 more with vacancies not shown"

  var pages = desk.press("3")
  for _ in 0..3 { pages += desk.press(page_down) }
  for team in 0..20 {
    expect pages.contains("Emergency Response Team {team}: medic")
  }
}

type Words = Int where 1 <= it <= 9
type Letters = Int where 1 <= it <= 14
type SkillCount = Int where 1 <= it <= 3
type Columns = Int where 80 <= it <= 130
type Rows = Int where 12 <= it <= 60

// Its name, each of its skills and each holder's name have the same shape. It's ready if it's
// staffed, and otherwise lacks every skill.
data Sample { words: Words, letters: Letters, is_wide: Bool, skills: SkillCount, is_staffed: Bool }

fn Sample.phrase(self, id: Str) -> Text {
  word = (if @is_wide { "港" } else { "w" }).repeat(@letters)
  "<{"{word} ".repeat(@words)}{id}>"
}

fn Sample.skill_names(self, team: Int) -> List<Text> {
  List.filled_by(@skills, skill => @phrase("{team}.{skill}"))
}

fn badge_of(team: Int, skill: Int) -> Text { "{team}X{skill}".pad_start(20, 'B') }

fn with_teams(samples: [Sample]) -> Desk {
  var given = two_places_each()
  given.stations = given.stations.replace(",2,", ",99,")
  for team, sample in samples {
    for index, skill in sample.skill_names(team) {
      given.duties += "{sample.phrase("{team}")},{skill},\n"
      if sample.is_staffed {
        given.crew += "{badge_of(team, index)},{sample.phrase("hand")},A,yes,{skill}\n"
      }
    }
  }

  Desk.new(given, absent: [])
}

// A line may be broken anywhere.
fn squeezed(text: Str) -> Text { without_border(text.replace("\n", " ")).replace(" ", "") }

test "the board shows each team that lacks something whole, or counts it, in half of the page" (
  drawn: List<Sample>,
  columns: Columns,
  rows: Rows,
) {
  samples = drawn.first_items(12)
  var desk = with_teams(samples), hidden = 0
  desk.resize(columns, rows)
  lines = desk.team_lines()
  panel = squeezed(lines.join(" "))
  for team, sample in samples {
    name = sample.phrase("{team}")
    lacks = "{name} 0/{sample.skills} lacks {sample.skill_names(team).join(", ")}"
    if not sample.is_staffed and not panel.contains(squeezed(lacks)) { hidden += 1 }
  }

  expect lines.filter(line => line.contains("not shown"))
    == if hidden == 0 { [] } else { ["{hidden} more with vacancies not shown"] }
  expect panel.count("<") == panel.count(">")

  // The heading, the footer and the panel's border have two rows each.
  expect lines.size + 2 <= (rows - 4) / 2
}

test "with room enough, both pages show every team and duty whole, however long the names are" (
  drawn: List<Sample>,
  columns: Columns,
) {
  samples = drawn.first_items(4)
  var desk = with_teams(samples)
  desk.resize(columns, 400)
  (panel, duties) = (squeezed(desk.team_lines().join(" ")), squeezed(desk.press("3")))
  for team, sample in samples {
    (name, skills) = (sample.phrase("{team}"), sample.skill_names(team))
    state = if sample.is_staffed {
      "{skills.size}/{skills.size} ready"
    } else {
      "0/{skills.size} lacks {skills.join(", ")}"
    }

    expect panel.contains(squeezed("{name} {state}"))
    for index, skill in skills {
      holder: Text = if sample.is_staffed {
        "{sample.phrase("hand")} ({badge_of(team, index)})"
      } else {
        "VACANT"
      }

      expect duties.contains(squeezed("{name}: {skill} {holder}"))
    }
  }
}

test "a tab, a line break or a control code in a name can't push a team off the board unseen" {
  odd = each("\t", "\n", "\r", "\x01", "\x1b", "\u{85}", "\u{202e}", "\u{2028}").repeat(each(1, 9))
  var desk = with_duties(List.filled_by(8, team => "\"Response{odd}Team {team}\",medic,"))
  lines = desk.team_lines()
  shown = squeezed(lines.join(" ")).count("lacksmedic")
  expect shown == 8 or lines.has("{8 - shown} more with vacancies not shown")
}

test "a team that just fits isn't cut short for the sake of one that's ready" {
  short = Sample { words: 1, letters: 1, is_wide: false, skills: 1, is_staffed: false }
  tall = Sample { words: 3, letters: 4, is_wide: true, skills: 3, is_staffed: false }
  var desk = with_teams([Sample { ..short, is_staffed: true }, short, short, tall])
  desk.resize(80, 22)
  expect desk.team_lines().last() == "3.2>" and desk.screen().contains("…─╯")
}
