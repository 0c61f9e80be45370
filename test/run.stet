// Runs a drill for 2,000 people, more than any real platform holds, through the built program. It
// types into a terminal of its own, and checks what's drawn and saved.
import exec
import io
import net
import settings
import tasks
import extra/tui

const crew_size = 2000

// Plays the program's output on `screen`, which is a terminal emulator, until that shows `text`.
fn wait_for(terminal: net.Conn, edit screen: tui.Pane, text: Str) {
  deadline = Clock.monotonic() + 20s
  while not screen.frame(0).text().contains(text) {
    output = tasks.limit_waits(10s, () => terminal.next()) catch _ { none }
    if output is some(bytes) and Clock.monotonic() < deadline {
      _ = screen.push(bytes)
    } else {
      panic("it didn't show {text}, but {screen.frame(0).text()}")
    }
  }
}

fn station(badge: Int) -> Str { ["A", "B", "C", "D"][badge % 4] }

// If a station closes, the other three have room for only 300 of its 500 people.
fn write_drill() {
  var stations = "station,name,capacity,east,north\n", crew = "badge,name,station,aboard,skills\n"
  var duties = "team,skill,badge\n"
  for index in 0..4 { stations += "{station(index)},Lifeboat,600,{index * 30},0\n" }
  for badge in 0..crew_size {
    crew += "{badge},Hand,{station(badge)},yes,skill {badge % 25};search\n"
  }

  for badge in 0..100 {
    duties += "Emergency Response Team {badge % 50},skill {badge % 25},{badge}\n"
  }

  io.make_folders("drill")
  io.save("drill/stations.csv", stations)
  io.save("drill/crew.csv", crew)
  io.save("drill/duties.csv", duties)
  io.save("drill/flights.csv", "")
  io.save("drill/checkins.csv", "")
}

fn everyone_checking_in() -> Text {
  var lines = ""
  for badge in 0..crew_size { lines += "{Clock.now()},{station(badge)},{badge}\n" }
  lines
}

fn main() {
  write_drill()
  program = settings.program("PROGRAM") else panic("PROGRAM isn't set")
  options = exec.Start {
    input: :terminal,
    output: :terminal,
    rows: 24,
    columns: 80,
    input_permit: exec.any_input(),
  }

  :started(child) = exec.start("{program} run drill", options) else panic("it didn't start")
  terminal = Exec.stream(child, :input) else panic("it has no terminal")
  var screen = tui.Pane.new(80, 24, 0)
  wait_for(terminal, edit screen, "2000 missing")
  wait_for(terminal, edit screen, "47 more with vacancies not shown")
  io.append_lines("drill/checkins.csv", everyone_checking_in())
  wait_for(terminal, edit screen, "ALL CLEAR")

  // The check-in that's added under the old name isn't heard, or there would be no all clear again.
  io.rename("drill", "away")
  write_drill()
  io.append_lines("drill/checkins.csv", "{Clock.now()},A,stranger\n")
  wait_for(terminal, edit screen, "Not saved: its folder has been moved")
  if io.exists("drill/journal.json") { panic("it saved in another drill's folder") }
  io.rename("drill", "newer")
  io.rename("away", "drill")
  wait_for(terminal, edit screen, " ALL CLEAR: everyone")
  terminal.add("c1".bytes)
  wait_for(terminal, edit screen, " 500 missing")

  // The first row is searched for, and then found injured. With four stations, those are 7 and 6.
  terminal.add("\x1b[H\r7".bytes)
  wait_for(terminal, edit screen, "search party")
  terminal.add("\r6".bytes)
  wait_for(terminal, edit screen, "party RECALL")

  // C and D are full, and one is a casualty, so the other 799 go to B and then lose their places.
  terminal.add("p29999\r".bytes)
  wait_for(terminal, edit screen, " 9200 free")
  terminal.add("p20\r".bytes)
  wait_for(terminal, edit screen, "0/0 in")
  terminal.add("q".bytes)

  // Read to the end, since it can't end while the terminal's buffer is full.
  while tasks.limit_waits(10s, () => terminal.next()) is not none {}
  if not exec.wait_for_end(child) is :exited(0) { panic("it didn't end cleanly") }
  review = io.read_text("drill/timeline.txt")
  if review.count("is still out") != 2 { panic("the review doesn't have two searchers out") }
  (closure, some(changes)) =
    review.cut_text("now has 9999 places, was 600") else panic("it has no change")
  stranded = closure.count("is missing: NO ROOM")
  if stranded != 200 { panic("the timeline says that {stranded} had no room") }

  // One of the 799 is out searching, and stays accounted for.
  turned_out = (changes.count("is missing: NO ROOM"), changes.count("is accounted for: NO ROOM"))
  if turned_out != (798, 1) {
    panic("the timeline says that {turned_out} lost their places")
  }
}
