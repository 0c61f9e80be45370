// A drill on a screen with no terminal, for tests that go from the files or the keys to the
// verdict. Its times are like "10:40", in minutes and seconds from the alarm.
import time
import extra/term_ui as ui
import extra/tui
import ./app { App }
import ./board { Order }
import ./muster { Muster, Tally }
import ./person { Person, Status }
import ./plan { PlanFiles }
import ./review
import ./samples { files, new_drill, restarted, second, two_places_each }
import ./view
import ./wording

pub const all_clear = "ALL CLEAR: everyone is accounted for by name"

pub const down = "\x1b[B"
pub const page_down = "\x1b[6~"
pub const home = "\x1b[H"
pub const end = "\x1b[F"
pub const escape = "\x1b"
pub const backspace = "\x7f"

pub fn at(when: Str) -> Moment {
  [some(minutes), some(seconds)] =
    when.split(':').map(part => part.to_int()) else panic("a time is like 10:40")
  second(minutes * 60 + seconds)
}

pub fn clock(seconds: Int) -> Text { "{seconds / 60}:{seconds % 60}" }

// A line of flights.csv or checkins.csv.
pub fn line(dated: Str, rest: Str) -> Text { "{time.format(at(dated))},{rest}\n" }

pub fn platform() -> PlanFiles {
  PlanFiles {
    stations: "station,name,capacity,east,north\nA,Fore,4,0,0\nB,Mid,4,30,0\nC,Aft,4,90,0\n",
    crew: """
      badge,name,station,aboard,skills
      P1,Ann,A,yes,
      P2,Bo,A,yes,search;medic
      P3,Cy,B,yes,search;fire
      P4,Di,B,yes,fire
      P5,Ed,C,yes,search
      P6,Flo,C,yes,

      """,
    duties: "team,skill,badge\nMedical,medic,P2\nFire,fire,P3\n",
  }
}

pub type Desk {
  pub app: App,
  pub session: ui.Session,
  now: Moment,
  // What the two files hold. The board hears a change at the next poll.
  pub check_ins: Text = "",
  pub flights: Text = "",
}

// The alarm has sounded, but the files haven't been read yet.
pub fn Desk.at_alarm(given: PlanFiles) -> Desk {
  Desk { app: App { drill: new_drill(given) }, session: ui.Session.new((80, 24)), now: second(0) }
}

// Everyone who isn't absent has checked in at their own station at +00:10.
pub fn Desk.new(given: PlanFiles = platform(), absent: [Str] = ["P1"]) -> Desk {
  read = plan.parse(given)
  var desk = Desk.at_alarm(given)
  for badge, member in read.crew {
    if not absent.has(badge) and member.home is some(own) {
      desk.check_ins += line("00:10", "{read.stations[own].code},{badge}")
    }
  }

  desk.poll("00:10")
  desk
}

// The same for the crew of `two_places_each`, at +10:00.
pub fn mustered(absent: [Str] = []) -> Desk {
  var desk = Desk.new(two_places_each(), absent)
  desk.poll("10:00")
  desk
}

pub fn Desk.poll(edit self, when: Str) {
  @now = at(when)
  @app.drill.hear(files(@check_ins, @flights, @app.drill.journal.plan), @now)
}

// The clock moves, but the files aren't read.
pub fn Desk.wait_until(edit self, when: Str) { @now = at(when) }

// The scans are like "A,P1", or "A,P1 B,P3" for two that are heard together.
pub fn Desk.scan(edit self, scans: Str, dated: Str, heard: Str? = none) {
  for scan in scans.words() { @check_ins += line(dated, scan) }
  @poll(heard else dated)
}

// The movement is like "departed,P1".
pub fn Desk.fly(edit self, movement: Str, dated: Str, heard: Str? = none) {
  @flights += line(dated, "H1,{movement}")
  @poll(heard else dated)
}

pub fn Desk.decide(edit self, order: Order, when: Str) {
  @now = at(when)
  @app.drill.decide(order, @now)
}

pub fn Desk.dismiss_all(edit self, when: Str) {
  for query in copy @queries() { @decide(:dismiss(query), when) }
}

pub fn Desk.restart(edit self, when: Str) {
  @app = App { drill: restarted(@app.drill) }
  @poll(when)
}

pub fn Desk.resize(edit self, columns: Size, rows: Size) { @session.resize((columns, rows)) }

pub fn Desk.frame(edit self) -> tui.Frame {
  @session.render((edit provider) => with ui.View = edit provider { view.show(edit @app, @now) })
}

// The screen's text, with each run of spaces as one.
pub fn Desk.screen(edit self) -> Text {
  @frame().text().lines().map(row => row.words().list().join(" ")).join("\n")
}

// Types the keys, and returns the screen.
pub fn Desk.press(edit self, keys: Str) -> Text {
  _ = @frame()
  @session.send_keys(keys)
  @screen()
}

pub fn Desk.told_since(self, when: Str) -> List<Text> {
  @app.drill.timeline
    .filter(entry => entry.at >= at(when))
    .map(entry => "{wording.drill_time(@app.drill.board.muster, entry.at)} {entry.text}")
}

// Each duty's holder, or a dash.
pub fn Desk.holders(self) -> Text {
  @app.drill.board.roster.holders.map(holder => holder else "-").join(" ")
}

pub fn Desk.person(self, badge: Str) -> Person { @app.drill.board.muster.people[badge] }
pub fn Desk.status_of(self, badge: Str) -> Status { @person(badge).status() }
pub fn Desk.queries(self) -> [Text] { @app.drill.board.problems }
pub fn Desk.is_all_clear(self) -> Bool { @app.drill.board.is_all_clear() }
pub fn Desk.muster(self) -> read Muster { @app.drill.board.muster }
pub fn Desk.tally(self) -> Tally { @app.drill.board.muster.tally() }
pub fn Desk.verdict(self) -> Text { wording.verdict(@app.drill.board) }
pub fn Desk.review(self) -> Text { review.text(@app.drill) }

pub fn Desk.whereabouts(self, badge: Str) -> Text {
  wording.whereabouts(@app.drill.board.muster, badge)
}
