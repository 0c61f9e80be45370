// A Session runs the view with no terminal.
import time
import ./drill { Drill, Journal }
import ./plan { PlanFiles }
import ./review
import ./samples { sample_files, second }

type Desk { app: App, session: ui.Session }

fn Desk.new() -> Desk {
  drill = Drill.resume(Journal { alarm: second(0), plan: sample_files() })
  var desk = Desk { app: App { drill }, session: ui.Session.new((80, 24)) }
  _ = desk.scan([])
  desk
}

fn Desk.frame(edit self) -> tui.Frame {
  @session.render((edit provider) => with ui.View = edit provider { show(edit @app, second(65)) })
}

// Types the keys, and returns the screen with each run of spaces as one.
fn Desk.press(edit self, keys: Str) -> Text {
  @session.send_keys(keys)
  @frame().text().lines().map(line => line.words().list().join(" ")).join("\n")
}

// Hears check-ins such as "A,1", all made a minute after the alarm.
fn Desk.scan(edit self, scans: [Str]) -> Text {
  lines = scans.map(scan => "{time.format(second(60))},{scan}\n").join("")
  @app.drill.hear(samples.files(lines), second(60))
  @press("")
}

const down = "\x1b[B"

test "the missing list shrinks as people check in" {
  var desk = Desk.new()
  expect desk.press("").contains("+01:05 4 aboard: 0 accounted for, 4 missing, 0 disputed")
  expect desk.press("").contains("missing 1 Ann due at A Forward")

  screen = desk.scan(["A,1", "B,3"])
  expect screen.contains("Outstanding: 2") and not screen.contains("missing 1 Ann")
  expect screen.contains("A Forward 1/2 in 1 free") and screen.contains("NOT CLEAR: 2 still")
  expect desk.scan(["A,2", "C,4"]).contains("ALL CLEAR")
}

test "teams show the skills that they lack" {
  var desk = Desk.new()
  screen = desk.scan(["A,2"])
  expect screen.contains("Fire 1/1 ready") and screen.contains("Medical 0/1 lacks medic")
}

test "a team is ready only when all its duties are filled, and names each skill that it lacks" {
  var files = sample_files(), desk = Desk.new()
  files.duties = "team,skill,badge\nFire,fire,\nFire,medic,\nFire,fire,\nAid,medic,\n"
  desk.app.drill = Drill.resume(Journal { alarm: second(0), plan: files })
  expect desk.scan([]).contains("Fire 0/3 lacks fire, medic")
  expect desk.scan(["A,2", "B,3"]).contains("Fire 2/3 lacks fire ")
  screen = desk.scan(["A,1"])
  expect screen.contains("Fire 3/3 ready") and screen.contains("Aid 0/1 lacks medic")
}

test "a matching head count is called out, and isn't an all clear" {
  var desk = Desk.new()
  screen = desk.scan(["A,1", "A,2", "B,3", "B,5"])
  expect screen.contains("NOT CLEAR: the head count of 4 matches")
  expect screen.contains("unexpected 5 Ed not listed aboard, seen at B +01:00")
}

test "the cursor stays on its person as the list shrinks" {
  var desk = Desk.new()
  _ = desk.press(down + down)
  _ = desk.scan(["A,1"])
  expect ui.highlighted_text(desk.frame()).contains("Cy")
}

test "c closes a station and redirects its people, and reopens it" {
  var desk = Desk.new()
  expect desk.press("c").contains("1 Close A Forward (2 of 3 places given)")
  screen = desk.press("1")
  expect screen.contains("A Forward CLOSED") and screen.contains("B Galley 0/2 in FULL")
  expect screen.contains("Ann sent to B Galley") and screen.contains("Bo sent to C Aft")
  expect desk.press("c").contains("1 Reopen A Forward")
  expect desk.press(down + "\r").contains("A Forward 0/0 in 3 free")
}

test "someone who's disputed is redirected too" {
  var desk = Desk.new()
  _ = desk.scan(["C,4", "A,4"])
  expect desk.press("c3").contains("disputed 4 Di sent to A Forward, seen at C +01:00 and A +01:00")
  expect desk.app.drill.timeline.any(entry => entry.text.contains("sent to A Forward"))
}

test "a station that shows FULL takes nobody else in" {
  var desk = Desk.new()
  expect desk.scan(["B,3", "B,X"]).contains("B Galley 1/1 in FULL")
  expect desk.scan(["B,1"]).contains("missing 1 Ann due at A Forward, seen at B +01:00")
}

test "a double appearance comes first, and Enter settles it" {
  var desk = Desk.new()
  expect desk.scan(["A,4", "C,4"])
    .contains("disputed 4 Di sent to A Forward, seen at A +01:00 and C +01:00")
  expect desk.press("\x1b[H\r").contains("Di (4)")
  expect desk.press("3").contains("1 accounted for, 3 missing, 0 disputed")
}

test "a stray's check-in can be thrown out, and a query dismissed" {
  var desk = Desk.new()
  expect desk.scan(["A,1", "A,2", "B,3", "C,4", "B,5", "Z,1"]).contains("questions are still open")
  expect desk.press("\x1b[H\r").contains("no such station")
  expect desk.press("1\r4").contains("ALL CLEAR")
}

test "Enter twice, Escape and a key that isn't on the menu decide nothing" {
  var desk = Desk.new()
  _ = desk.press(each("\r\r", "c\r", "\r\x1b", "c90"))
  expect desk.app.menu is none and desk.app.drill.journal.steps.size == 1
}

test "a ruling is about the person that it was opened for, whatever is heard meanwhile" {
  var desk = Desk.new()
  _ = desk.press("\r")
  _ = desk.scan(["A,1", "A,4", "C,4"])
  _ = desk.press("1")
  expect desk.app.drill.journal.steps.last()?.events == [:order(:confirm("1", 0))]
}

test "any keys can be pressed, on a screen of any size" (presses: List<u8>, size: (u8, u8)) {
  var desk = Desk.new()
  desk.session.resize((size.0 % 100, size.1 % 40))
  _ = desk.scan(["A,1", "A,4", "C,4", "B,X", "Z,1"])
  for press in presses.first_items(30) {
    events = desk.session.active_events()
    desk.session.send_event(events[press % events.size])
    _ = desk.frame()
  }
}

test "the other pages list everyone, the duties and the timeline" {
  var desk = Desk.new()
  expect desk.scan(["A,2"]).contains("+01:00 Bo (2) checked in at A Forward")

  people = desk.press("2")
  expect people.contains("accounted for 2 Bo at A Forward") and people.contains("ashore 5 Ed")
  duties = desk.press("3")
  expect duties.contains("Fire: fire Bo (2), standing in") and duties.contains("medic VACANT")
  expect desk.press("4").contains("+00:00 The alarm sounded")
}

test "a mistaken confirmation can be taken back from the list of everyone" {
  var desk = Desk.new()
  expect desk.press("\r1").contains("1 accounted for")
  expect desk.press("2\r4").contains("0 accounted for")
}

test "a short screen still shows who is missing" {
  var desk = Desk.new()
  desk.session.resize((60, 14))
  expect desk.press("").contains("missing 2 Bo")
}

fn namesakes_and_a_dispute() -> Desk {
  plan = PlanFiles {
    stations: """
      station,name,capacity,east,north
      A,Forward lifeboat,4,0,0
      B,Galley refuge,4,30,0
      C,Aft lifeboat,4,90,0

      """,
    crew: """
      badge,name,station,aboard,skills
      04A2B3C4D5E680,John Smith,A,yes,
      04A2B3C4D5E681,John Smith,A,yes,
      P3,Alexandra Featherstone,B,yes,

      """,
    duties: "team,skill,badge\n",
  }

  var desk = Desk.new()
  desk.app.drill = Drill.resume(Journal { alarm: second(0), plan })
  scans = "{time.format(second(5))},A,P3\n{time.format(second(6))},B,P3\n"
  desk.app.drill.hear(samples.files(scans, plan: plan), second(6))
  desk.app.drill.decide(:close(1), second(7))
  desk
}

test "namesakes can be told apart by their long badges" {
  var desk = namesakes_and_a_dispute()
  screen = desk.press(each("1", "2"))
  expect screen.contains("04A2B3C4D5E680 John Smith")
    and screen.contains("04A2B3C4D5E681 John Smith")
}

test "a disputed person's whereabouts begin with where they're to go" {
  var desk = namesakes_and_a_dispute()
  expect desk.press(each("1", "2")).contains("disputed P3 Alexandra Featherstone sent to A ")
  expect review.text(desk.app.drill)
    .contains("disputed  sent to A Forward lifeboat, seen at A +00:05 and B +00:06\n")
}

type BadgeLength = Int where 1 <= it <= 20
type CodeLength = Int where 1 <= it <= 4
type NameLength = Int where 1 <= it <= 40
type Closures = Int where 0 <= it <= 2
type Columns = Int where 80 <= it <= 100

// A wide character takes two columns.
fn word(length: Int, is_wide: Bool, last: Str) -> Text {
  if is_wide { "港".repeat(length - 1) + last } else { "W".repeat(length - 1) + last }
}

// The first of the three is accounted for, the second disputed and the third missing, until the
// stations close. To take up room, an overlong badge is scanned, someone is accounted for at the
// second station, and the rest of the crew make the lists scroll.
fn expect_whole_rows(
  badges: [Text],
  name: Str,
  codes: [Text],
  closures: Closures,
  columns: Columns,
) {
  var plan = PlanFiles {
    stations: "station,name,capacity,east,north\n{codes[0]},Fore,99,0,0\n{codes[1]},Aft,99,30,0\n",
    crew: "badge,name,station,aboard,skills\n",
    duties: "team,skill,badge\n",
  }

  for badge in badges { plan.crew += "{badge},A{name},{codes[0]},yes,\n" }
  for badge in 0..30 { plan.crew += "{badge},Zed,{codes[0]},yes,\n" }
  scans = [(0, badges[0]), (0, badges[1]), (1, badges[1]), (1, "0"), (1, "9".repeat(70))]
  lines = scans.map(((station, badge)) => "{time.format(second(5))},{codes[station]},{badge}\n")

  var desk = Desk.new()
  desk.session.resize((columns, 24))
  desk.app.drill = Drill.resume(Journal { alarm: second(0), plan })
  desk.app.drill.hear(samples.files(lines.join(""), plan: plan), second(5))
  for station in 0..closures { desk.app.drill.decide(:close(station), second(6)) }

  // TMP
  place: Text = if closures == 2 { "NO ROOM" } else { codes[closures] }
  for key in ["1", "2"] {
    rows = copy desk.press(key).lines().map(row => copy row)
    for badge in badges[if key == "1" and closures == 0 { 1 } else { 0 }..] {
      expect rows.any(row => row.contains(" {badge} ") and row.contains(" {place}"))
    }
  }
}

test "both lists show each badge whole, and each place, however long the names are" (
  lengths: [BadgeLength; 3],
  name_length: NameLength,
  code_length: CodeLength,
  is_wide: [Bool; 3],
  closures: Closures,
  columns: Columns,
) {
  badges = List.filled_by(3, who => word(lengths[who], is_wide[0], ["Q", "U", "V"][who]))
  codes = ["X", "Y"].map(last => word(code_length, is_wide[1], last))
  expect_whole_rows(badges, word(name_length, is_wide[2], "n"), codes, closures, columns)
}

test "the widest badges and codes fit 80 columns together" {
  badges = ["一", "二", "三"].map(last => word(20, true, last))
  codes = ["甲", "乙"].map(last => word(4, true, last))
  expect_whole_rows(badges, word(40, each(false, true), "n"), codes, each(0..3), 80)
}
