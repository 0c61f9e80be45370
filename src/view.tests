import ./desk { Desk, all_clear, down, escape, home, line, mustered }
import ./plan { PlanFiles }
import ./samples { sample_files }

// It's +01:00, and nobody has checked in.
fn nobody_in(given: PlanFiles = sample_files()) -> Desk {
  var desk = Desk.at_alarm(given)
  desk.poll("01:00")
  desk
}

test "the missing list shrinks as people check in" {
  var desk = nobody_in()
  desk.wait_until("01:05")
  expect desk.screen().contains("+01:05 4 aboard: 0 accounted for, 4 missing, 0 disputed")
  expect desk.screen().contains("missing 1 Ann due at A Forward")

  desk.scan("A,1 B,3", "01:00")
  screen = desk.screen()
  expect screen.contains("Outstanding: 2") and not screen.contains("missing 1 Ann")
  expect screen.contains("A Forward 1/2 in 1 free") and screen.contains("NOT CLEAR: 2 still")
  desk.scan("A,2 C,4", "01:00")
  expect desk.screen().contains("ALL CLEAR")
}

test "teams show the skills that they lack" {
  var desk = nobody_in()
  desk.scan("A,2", "01:00")
  screen = desk.screen()
  expect screen.contains("Fire 1/1 ready") and screen.contains("Medical 0/1 lacks medic")
}

test "a team is ready only when all its duties are filled, and names each skill that it lacks" {
  var files = sample_files()
  files.duties = "team,skill,badge\nFire,fire,\nFire,medic,\nFire,fire,\nAid,medic,\n"
  var desk = nobody_in(files)
  expect desk.screen().contains("Fire 0/3 lacks fire, medic")
  desk.scan("A,2 B,3", "01:00")
  expect desk.screen().contains("Fire 2/3 lacks fire ")
  desk.scan("A,1", "01:00")
  screen = desk.screen()
  expect screen.contains("Fire 3/3 ready") and screen.contains("Aid 0/1 lacks medic")
}

test "a matching head count is called out, and isn't an all clear" {
  var desk = nobody_in()
  desk.scan("A,1 A,2 B,3 B,5", "01:00")
  screen = desk.screen()
  expect screen.contains("NOT CLEAR: the head count of 4 matches")
  expect screen.contains("unexpected 5 Ed not listed aboard, seen at B +01:00")
}

test "the cursor stays on its person as the list shrinks" {
  var desk = nobody_in()
  _ = desk.press(down + down)
  desk.scan("A,1", "01:00")
  expect ui.highlighted_text(desk.frame()).contains("Cy")
}

test "c closes a station and redirects its people, and reopens it" {
  var desk = nobody_in()
  expect desk.press("c").contains("1 Close A Forward (2 of 3 places given)")
  screen = desk.press("1")
  expect screen.contains("A Forward CLOSED") and screen.contains("B Galley 0/2 in FULL")
  expect screen.contains("Ann sent to B Galley") and screen.contains("Bo sent to C Aft")
  expect desk.press("c").contains("1 Reopen A Forward")
  expect desk.press(down + "\r").contains("A Forward 0/0 in 3 free")
}

test "someone who's disputed is redirected too" {
  var desk = nobody_in()
  desk.scan("C,4 A,4", "01:00")
  expect desk.press("c3").contains("disputed 4 Di sent to A Forward, seen at C +01:00 and A +01:00")
  expect desk.app.drill.timeline.any(entry => entry.text.contains("sent to A Forward"))
}

test "a station that shows FULL takes nobody else in" {
  var desk = nobody_in()
  desk.scan("B,3 B,X", "01:00")
  expect desk.screen().contains("B Galley 1/1 in FULL")
  desk.scan("B,1", "01:00")
  expect desk.screen().contains("missing 1 Ann due at A Forward, seen at B +01:00")
}

test "a double appearance comes first, and Enter settles it" {
  var desk = nobody_in()
  desk.scan("A,4 C,4", "01:00")
  expect desk.screen().contains("disputed 4 Di sent to A Forward, seen at A +01:00 and C +01:00")
  expect desk.press(home + "\r").contains("Di (4)")
  expect desk.press("3").contains("1 accounted for, 3 missing, 0 disputed")
}

test "a stray's check-in can be thrown out, and a query dismissed" {
  var desk = nobody_in()
  desk.scan("A,1 A,2 B,3 C,4 B,5 Z,1", "01:00")
  expect desk.screen().contains("questions are still open")
  expect desk.press(home + "\r").contains("no such station")
  expect desk.press("1\r4").contains("ALL CLEAR")
}

test "there's no all clear while a line is waiting for its line break" {
  var desk = mustered()
  desk.check_ins += line("10:00", "A,P1").trim()
  desk.poll("10:00")
  expect desk.screen().lines()[1..3] == [
    "NOT CLEAR: questions are still open",
    "The last line of checkins.csv is waiting for its line break",
  ]

  desk.check_ins += "\n"
  desk.poll("10:01")
  expect desk.told_since("10:01").has("+10:01 Both files can be heard again")
  expect desk.screen().contains(all_clear) and desk.screen().contains("Nobody is missing.")
}

test "Enter twice, Escape and a key that isn't on the menu decide nothing" {
  var desk = nobody_in()
  _ = desk.press(each("\r\r", "c\r", "\r{escape}", "c90"))
  expect desk.app.menu is none and desk.app.drill.journal.steps.size == 1
}

test "a ruling is about the person that it was opened for, whatever is heard meanwhile" {
  var desk = nobody_in()
  _ = desk.press("\r")
  desk.scan("A,1 A,4 C,4", "01:00")
  _ = desk.press("1")
  expect desk.app.drill.journal.steps.last()?.events == [:order(:confirm("1", 0))]
}

test "any keys can be pressed, on a screen of any size" (presses: List<u8>, size: (u8, u8)) {
  var desk = nobody_in()
  desk.resize(size.0 % 100, size.1 % 40)
  desk.scan("A,1 A,4 C,4 B,X Z,1", "01:00")
  _ = desk.frame()
  for press in presses.first_items(30) {
    events = desk.session.active_events()
    desk.session.send_event(events[press % events.size])
    _ = desk.frame()
  }
}

test "the other pages list everyone, the duties and the timeline" {
  var desk = nobody_in()
  desk.scan("A,2", "01:00")
  expect desk.screen().contains("+01:00 Bo (2) checked in at A Forward")

  people = desk.press("2")
  expect people.contains("accounted for 2 Bo at A Forward") and people.contains("ashore 5 Ed")
  duties = desk.press("3")
  expect duties.contains("Fire: fire Bo (2), standing in") and duties.contains("medic VACANT")
  expect desk.press("4").contains("+00:00 The alarm sounded")
}

test "a mistaken confirmation can be taken back from the list of everyone" {
  var desk = nobody_in()
  expect desk.press("\r1").contains("1 accounted for")
  expect desk.press("2\r4").contains("0 accounted for")
}

test "a short screen still shows who is missing" {
  var desk = nobody_in()
  desk.resize(60, 14)
  expect desk.screen().contains("missing 2 Bo")
}

fn namesakes_and_a_dispute() -> Desk {
  plan = PlanFiles {
    stations: """
      station,name,capacity,east,north
      A,Forward lifeboat,4,0,0
      B,Galley refuge,4,30,0
      C,Aft lifeboat,4,90,0

      """,
    crew: """
      badge,name,station,aboard,skills
      04A2B3C4D5E680,John Smith,A,yes,
      04A2B3C4D5E681,John Smith,A,yes,
      P3,Alexandra Featherstone,B,yes,

      """,
    duties: "team,skill,badge\n",
  }

  var desk = Desk.at_alarm(plan)
  desk.check_ins = line("00:05", "A,P3") + line("00:06", "B,P3")
  desk.poll("00:06")
  desk.decide(:close(1), "00:07")
  desk
}

test "namesakes can be told apart by their long badges" {
  var desk = namesakes_and_a_dispute()
  screen = desk.press(each("1", "2"))
  expect screen.contains("04A2B3C4D5E680 John Smith")
    and screen.contains("04A2B3C4D5E681 John Smith")
}

test "a disputed person's whereabouts begin with where they're to go" {
  var desk = namesakes_and_a_dispute()
  expect desk.press(each("1", "2")).contains("disputed P3 Alexandra Featherstone sent to A ")
  expect desk.review()
    .contains("disputed  sent to A Forward lifeboat, seen at A +00:05 and B +00:06\n")
}

type BadgeLength = Int where 1 <= it <= 20
type CodeLength = Int where 1 <= it <= 4
type NameLength = Int where 1 <= it <= 40
type Closures = Int where 0 <= it <= 2
type Columns = Int where 80 <= it <= 100

// A wide character takes two columns.
fn word(length: Int, is_wide: Bool, last: Str) -> Text {
  if is_wide { "港".repeat(length - 1) + last } else { "W".repeat(length - 1) + last }
}

// The first of the three is accounted for, the second disputed and the third missing, until the
// stations close. To take up room, an overlong badge is scanned, someone is accounted for at the
// second station, and the rest of the crew make the lists scroll.
fn expect_whole_rows(
  badges: [Text],
  name: Str,
  codes: [Text],
  closures: Closures,
  columns: Columns,
) {
  var plan = PlanFiles {
    stations: "station,name,capacity,east,north\n{codes[0]},Fore,99,0,0\n{codes[1]},Aft,99,30,0\n",
    crew: "badge,name,station,aboard,skills\n",
    duties: "team,skill,badge\n",
  }

  for badge in badges { plan.crew += "{badge},A{name},{codes[0]},yes,\n" }
  for badge in 0..30 { plan.crew += "{badge},Zed,{codes[0]},yes,\n" }
  scans = [(0, badges[0]), (0, badges[1]), (1, badges[1]), (1, "0"), (1, "9".repeat(70))]

  var desk = Desk.at_alarm(plan)
  desk.resize(columns, 24)
  desk.scan(scans.map(((station, badge)) => "{codes[station]},{badge}").join(" "), "00:05")
  for station in 0..closures { desk.decide(:close(station), "00:06") }

  place: Text = if closures == 2 { "NO ROOM" } else { codes[closures] }
  for key in ["1", "2"] {
    rows = copy desk.press(key).lines().map(row => copy row)
    for badge in badges[if key == "1" and closures == 0 { 1 } else { 0 }..] {
      expect rows.any(row => row.contains(" {badge} ") and row.contains(" {place}"))
    }
  }
}

test "both lists show each badge whole, and each place, however long the names are" (
  lengths: [BadgeLength; 3],
  name_length: NameLength,
  code_length: CodeLength,
  is_wide: [Bool; 3],
  closures: Closures,
  columns: Columns,
) {
  badges = List.filled_by(3, who => word(lengths[who], is_wide[0], ["Q", "U", "V"][who]))
  codes = ["X", "Y"].map(last => word(code_length, is_wide[1], last))
  expect_whole_rows(badges, word(name_length, is_wide[2], "n"), codes, closures, columns)
}

test "the widest badges and codes fit 80 columns together" {
  badges = ["一", "二", "三"].map(last => word(20, true, last))
  codes = ["甲", "乙"].map(last => word(4, true, last))
  expect_whole_rows(badges, word(40, each(false, true), "n"), codes, each(0..3), 80)
}
