// Flights and check-ins whose times are wrong, from the files to the verdict.
import json
import time
import extra/term_ui as ui
import ./app { App }
import ./drill { Drill, Journal }
import ./person { Status }
import ./plan { PlanFiles }
import ./review
import ./samples { files, second }
import ./view
import ./wording { whereabouts }

// The times here are seconds from ten minutes after the alarm.
fn at(offset: Int) -> Moment { second(600 + offset) }

// From A it takes 10 s to reach B.
fn platform() -> PlanFiles {
  PlanFiles {
    stations: "station,name,capacity,east,north\nA,Fore,4,0,0\nB,Mid,4,30,0\nC,Aft,4,90,0\n",
    crew: """
      badge,name,station,aboard,skills
      P1,Ann,A,yes,
      P2,Bo,B,yes,
      P3,Cy,C,yes,
      P4,Di,C,no,

      """,
    duties: "team,skill,badge\n",
  }
}

// A line of either file.
fn line(dated: Int, rest: Str) -> Text { "{time.format(at(dated))},{rest}\n" }

type Desk { drill: Drill, check_ins: Text, flights: Text = "" }

// P1 is missing, and P4 is ashore.
fn Desk.new() -> Desk {
  var desk = Desk {
    drill: Drill.resume(Journal { alarm: second(0), plan: platform() }),
    check_ins: line(-590, "B,P2") + line(-590, "C,P3"),
  }

  desk.hear(-590)
  desk
}

fn Desk.hear(edit self, now: Int) {
  @drill.hear(files(@check_ins, @flights, platform()), at(now))
}

fn Desk.add_flights(edit self, lines: Str, now: Int) {
  @flights += lines
  @hear(now)
}

fn Desk.add_check_ins(edit self, lines: Str, now: Int) {
  @check_ins += lines
  @hear(now)
}

fn Desk.restart(edit self, now: Int) {
  @drill = Drill.resume(json.decode<Journal>(json.encode(@drill.journal)))
  @hear(now)
}

fn Desk.dismiss_all(edit self, now: Int) {
  for query in copy @queries() { @drill.decide(:dismiss(query), at(now)) }
}

fn Desk.screen(self, now: Int) -> Text {
  var app = App { drill: @drill }, session = ui.Session.new((80, 24))
  session
    .render((edit provider) => with ui.View = edit provider { view.show(edit app, at(now)) })
    .text()
}

fn Desk.whereabouts(self, badge: Str) -> Text { whereabouts(@drill.board.muster, badge) }
fn Desk.queries(self) -> [Text] { @drill.board.problems }
fn Desk.aboard(self) -> Int { @drill.board.muster.tally().aboard }
fn Desk.is_all_clear(self) -> Bool { @drill.board.is_all_clear() }
fn Desk.status_of(self, badge: Str) -> Status { @drill.board.muster.people[badge].status() }

test "a planned departure is queried and never counts, but a later line does" {
  var desk = Desk.new()
  desk.add_flights(line(70, "H7,departed,P1"), now: 0)
  expect desk.queries().size == 1 and desk.status_of("P1") is :missing
  for words in ["P1", "H7", "2027-01-09T10:11:10Z", "new line", "once they've really left"] {
    expect desk.queries()[0].contains(words)
  }

  expect desk.drill.timeline.last()?.text == desk.queries()[0]
  expect desk.drill.flights_not_due() == 0

  desk.dismiss_all(now: 5)
  desk.restart(now: 80)
  expect desk.aboard() == 3 and desk.status_of("P1") is :missing
  expect desk.queries().is_empty() and not desk.is_all_clear()

  desk.add_flights(line(95, "H7,departed,P1"), now: 100)
  expect desk.aboard() == 2 and desk.is_all_clear()
}

test "a departure that's a minute ahead waits for its time, with no query" {
  var desk = Desk.new()
  desk.add_flights(line(60, "H7,departed,P1"), now: 0)
  desk.hear(59)
  expect desk.queries().is_empty() and desk.status_of("P1") is :missing
  desk.hear(60)
  expect desk.aboard() == 2 and desk.is_all_clear()
}

test "a departure that's a second further ahead is a query, and never counts" {
  var desk = Desk.new()
  desk.add_flights(line(61, "H7,departed,P1"), now: 0)
  for now in [0, 1, 61, 3600] {
    desk.hear(now)
    expect desk.queries().size == 1 and desk.status_of("P1") is :missing
  }
}

// It was all clear until P4's arrival was heard, dated an hour ahead.
fn after_misdated_arrival() -> Desk {
  var desk = Desk.new()
  desk.add_check_ins(line(-10, "A,P1"), now: -10)
  expect desk.is_all_clear()
  desk.add_flights(line(3600, "H8,arrived,P4"), now: 0)
  desk
}

test "a misdated arrival is queried once, and still counts when its time comes" {
  var desk = after_misdated_arrival()
  expect not desk.is_all_clear() and desk.queries().size == 1
  expect desk.screen(0).lines().any(row => {
    row.contains("query") and row.contains("P4 on H8 at 2027-01-09T11:10:00Z")
  })

  expect review.text(desk.drill)
    .contains("+10:00  {desk.queries()[0]}\n+10:00  The all clear is withdrawn\n")

  desk.dismiss_all(now: 5)
  if each(false, true) { desk.restart(now: each(10, 3599)) }
  expect desk.is_all_clear() and desk.aboard() == 3

  desk.hear(3600)
  expect desk.aboard() == 4 and desk.status_of("P4") is :missing
  expect desk.whereabouts("P4") == "due at C Aft" and desk.queries().is_empty()
}

test "a misdated arrival counts as soon as it's corrected, with no second query" {
  var desk = after_misdated_arrival()
  first = copy desk.queries()
  desk.flights = line(-1800, "H8,arrived,P4")
  desk.hear(5)
  expect desk.aboard() == 4 and desk.status_of("P4") is :missing
  expect first.size == 1 and desk.queries() == first
}

test "a check-in that was dated in the future doesn't count once it's respelled" {
  var desk = Desk.new()
  others = copy desk.check_ins
  desk.add_check_ins(line(64, "A,P1"), now: 0)
  spellings = [
    "\"2027-01-09T10:11:04Z\",\"A\",\"P1\"\n",
    "2027-01-09T10:11:04Z,A,p1\n",
    "2027-01-09T11:11:04+01:00,A,P1\n",
  ]

  for index, spelling in spellings {
    desk.dismiss_all(now: 10 + index)
    if index > 0 { desk.restart(now: 10 + index) }
    desk.check_ins = others + spelling
    desk.hear(10 + index)
    expect desk.status_of("P1") is :missing
  }

  desk.dismiss_all(now: 20)
  desk.add_check_ins(line(70, "A,P1"), now: 70)
  expect desk.is_all_clear()
}

test "a scanner whose clock is ahead doesn't hide a double appearance" {
  var desk = Desk.new()
  (honest, fast) = (line(0, "A,P1"), line(40, "B,P1"))
  desk.add_check_ins(each(honest + fast, fast + honest), now: 0)
  if each(false, true) { desk.restart(now: 10) }
  expect desk.status_of("P1") is :disputed and not desk.is_all_clear()
  expect desk.whereabouts("P1").contains("seen at A +10:00 and B +10:00")

  desk.drill.decide(:confirm("P1", 1), at(20))
  expect desk.is_all_clear()
  desk.restart(now: 50)
  expect desk.is_all_clear()
}

test "a scanner whose clock is ahead raises no dispute if there was time to walk either way" {
  var desk = Desk.new()
  desk.add_check_ins(line(40, "A,P1"), now: 0)
  desk.add_check_ins(line(15, "B,P1"), now: 15)
  expect desk.status_of("P1") is :accounted and desk.whereabouts("P1") == "at B Mid +10:15"
}

test "late check-ins aren't a double appearance just because they're heard together" {
  var desk = Desk.new()
  desk.add_check_ins(line(-300, "A,P1") + line(-240, "B,P1"), now: 0)
  expect desk.status_of("P1") is :accounted and desk.whereabouts("P1") == "at B Mid +06:00"
}

test "a dispute is told by the check-ins' own dates, if any of those clash" {
  var desk = Desk.new()
  desk.add_check_ins(line(0, "A,P1") + line(40, "B,P1"), now: 0)
  desk.add_check_ins(line(35, "A,P1"), now: 1)
  expect desk.whereabouts("P1").contains("seen at A +10:35 and B +10:40")
}

test "a double appearance isn't hidden after the board's clock has been set back" {
  var desk = Desk.new()
  desk.add_check_ins(line(50, "B,P2"), now: 50)
  desk.add_check_ins(line(0, "A,P1") + line(40, "B,P1"), now: 0)
  expect desk.status_of("P1") is :disputed
}

// Time goes in ticks of 20 seconds, so that flights often have the same date, or are just a minute
// ahead.
const tick = 20
type Ticks = Int where 0 <= it <= 5
type Lead = Int where -2 <= it <= 6

// `delete` and `put_back` pick from the lines that are there, and that have ever been.
type Change =
  | add(Lead)
  | delete(u8)
  | put_back(u8)
  | export_again
  | wait(Ticks)
  | dismiss
  | restart(after: Ticks)

// All that has happened to flights.csv, kept without any of the board's code. Its lines are all
// P4's arrivals or all P1's departures, so a flight is known by its date.
type Logbook {
  has_arrivals: Bool,
  now: Int = 0,
  lines: List<Int> = [],
  is_exported: Bool = false,
  first_heard: Map<Int, Int> = Map(),
  counted: Set<Int> = Set(),
}

fn Logbook.never_counts(self, dated: Int) -> Bool {
  not @has_arrivals and dated - @first_heard[dated] > 60
}

// Each of these returns whether the person at the board has to be asked about it.
fn Logbook.add(edit self, dated: Int) -> Bool {
  @lines.push(dated)
  _ = @first_heard.get_or_insert(dated, @now)
  dated - @now > 60 or @never_counts(dated)
}

fn Logbook.delete(edit self, index: Size) -> Bool {
  dated = @lines.remove(index)
  @counted.has(dated) and not @lines.has(dated)
}

fn Logbook.change(edit self, change: Change) -> Bool {
  var is_queried = false
  match change {
    :add(lead) => is_queried = @add(@now + lead * tick)
    :delete(pick) => is_queried = not @lines.is_empty() and @delete(pick % @lines.size)
    :put_back(pick) => if not @first_heard.is_empty() {
      is_queried = @add(@first_heard.keys()[pick % @first_heard.size])
    }
    :export_again => @is_exported = not @is_exported
    :wait(ticks) | :restart(ticks) => @now += ticks * tick
    :dismiss => {}
  }

  @counted.extend(@lines.filter(dated => dated <= @now and not @never_counts(dated)))
  is_queried
}

// An export has the same flights, in another order and spelled another way.
fn Logbook.text(self) -> Text {
  rest = if @has_arrivals { "arrived,P4" } else { "departed,P1" }
  if not @is_exported {
    return @lines.map(dated => line(dated, "H7,{rest}")).join("")
  }

  @lines.reversed().map(dated => line(dated, "\"H7\", {rest.lower_ascii()}\r")).join("")
}

test "a flight counts and is queried by when it was first heard, whatever happens afterward" (
  has_arrivals: Bool,
  changes: List<Change>,
) {
  var desk = Desk.new(), book = Logbook { has_arrivals }, is_query_open = false
  if has_arrivals { desk.check_ins += line(-10, "A,P1") }
  for change in changes.first_items(30) {
    (is_queried, told) = (book.change(change), desk.drill.timeline.size)
    desk.flights = book.text()
    if change is :restart(_) { desk.restart(book.now) } else { desk.hear(book.now) }
    if change is :dismiss { desk.dismiss_all(book.now) }
    is_query_open = (is_query_open or is_queried) and change is not :dismiss

    is_aboard = book.counted.is_empty() != has_arrivals
    status = desk.status_of(if has_arrivals { "P4" } else { "P1" })
    expect status == if is_aboard { :missing } else { :ashore }
    expect desk.is_all_clear() == (not is_aboard and not is_query_open)
    expect desk.queries().is_empty() != is_query_open
    expect desk.drill.timeline[told..].count(entry => desk.queries().has(entry.text))
      == Int(is_queried)
  }
}

// A scan is its date, and whether it's P1's or P4's. `forget` empties the file.
type Edit = scan(Lead, Bool) | scan_again(u8) | respell(Spelling) | forget | wait(Ticks) | restart
type Spelling = plain | quoted | lower_case | padded | offset

fn spelled(dated: Int, badge: Str, spelling: Spelling) -> Text {
  stamp = time.format(at(dated))
  match spelling {
    :plain => "{stamp},A,{badge}\n"
    :quoted => "\"{stamp}\",\"A\",\"{badge}\"\r\n"
    :lower_case => "{stamp},a,{badge.lower_ascii()}\n"
    :padded => "\u{feff}{stamp} , A , {badge}\n"
    :offset => "{time.format(at(dated) + 1h).replace("Z", "+01:00")},A,{badge}\n"
  }
}

test "a check-in counts just when it was first heard in time, however it's written afterward" (
  edits: List<Edit>,
) {
  var desk = Desk.new(), now = 0, spelling = Spelling.plain
  var lines = List<(Int, Text)>(), first_heard = Map<(Int, Text), Int>()
  for change in edits.first_items(30) {
    match change {
      :scan(lead, is_p1) => lines.push((now + lead * tick, if is_p1 { "P1" } else { "P4" }))
      :scan_again(pick) => if not first_heard.is_empty() {
        lines.push(first_heard.keys()[pick % first_heard.size])
      }
      :respell(another) => spelling = another
      :forget => lines.clear()
      :wait(ticks) => now += ticks * tick
      :restart => desk.restart(now)
    }

    for scan in lines { _ = first_heard.get_or_insert(scan, now) }
    desk.check_ins = lines.map(((dated, badge)) => spelled(dated, badge, spelling)).join("")
    desk.hear(now)
    desk.dismiss_all(now)
    for badge in ["P1", "P4"] {
      in_time = first_heard.filter_map((scan, heard) => {
        if scan.1 == badge and scan.0 - heard <= 60 { at(scan.0) } else { none }
      })

      expect desk.drill.board.muster.people[badge].sightings.map(seen => seen.at) == in_time
    }
  }
}
