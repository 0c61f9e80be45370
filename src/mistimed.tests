// Flights and check-ins whose times are wrong, from the files to the verdict.
import time
import ./desk { Desk, all_clear, clock, line, mustered }
import ./plan { PlanFiles }
import ./samples { second }

// From A it takes 10 s to reach B.
fn four_names() -> PlanFiles {
  PlanFiles {
    stations: "station,name,capacity,east,north\nA,Fore,4,0,0\nB,Mid,4,30,0\nC,Aft,4,90,0\n",
    crew: """
      badge,name,station,aboard,skills
      P1,Ann,A,yes,
      P2,Bo,B,yes,
      P3,Cy,C,yes,
      P4,Di,C,no,

      """,
    duties: "team,skill,badge\n",
  }
}

// P1 is missing, and P4 is ashore.
fn one_missing() -> Desk { Desk.new(four_names(), absent: ["P1", "P4"]) }

test "a planned departure is queried and never counts, but a later line does" {
  var desk = one_missing()
  desk.fly("departed,P1", "11:10", heard: "10:00")
  expect desk.queries().size == 1 and desk.status_of("P1") is :missing
  for words in ["P1", "H1", "2027-01-09T10:11:10Z", "new line", "once they've really left"] {
    expect desk.queries()[0].contains(words)
  }

  expect desk.app.drill.timeline.last()?.text == desk.queries()[0]
  expect desk.app.drill.flights_not_due() == 0

  desk.dismiss_all("10:05")
  desk.restart("11:20")
  expect desk.tally().aboard == 3 and desk.status_of("P1") is :missing
  expect desk.queries().is_empty() and not desk.is_all_clear()

  desk.fly("departed,P1", "11:35", heard: "11:40")
  expect desk.tally().aboard == 2 and desk.is_all_clear()
}

test "a departure that's a minute ahead waits for its time, with no query" {
  var desk = one_missing()
  desk.fly("departed,P1", "11:00", heard: "10:00")
  desk.poll("10:59")
  expect desk.queries().is_empty() and desk.status_of("P1") is :missing
  desk.poll("11:00")
  expect desk.tally().aboard == 2 and desk.is_all_clear()
}

test "an unknown badge's arrival is shown as not due yet, and then they have to be found" {
  var desk = mustered()
  desk.fly("arrived,X1", "10:20", heard: "10:00")
  expect desk.verdict() == all_clear and desk.screen().contains("Not due yet: 1 line of flights")
  desk.poll("10:20")
  expect desk.tally().aboard == 6 and not desk.screen().contains("Not due yet")
  expect desk.screen().contains("missing X1 Unknown badge sent to C Aft")
}

test "a departure that's a second further ahead is a query, and never counts" {
  var desk = one_missing()
  desk.fly("departed,P1", "11:01", heard: "10:00")
  for now in ["10:00", "10:01", "11:01", "70:00"] {
    desk.poll(now)
    expect desk.queries().size == 1 and desk.status_of("P1") is :missing
  }
}

// It was all clear until P4's arrival was heard, dated an hour ahead.
fn after_misdated_arrival() -> Desk {
  var desk = one_missing()
  desk.scan("A,P1", "09:50")
  expect desk.is_all_clear()
  desk.fly("arrived,P4", "70:00", heard: "10:00")
  desk
}

test "a misdated arrival is queried once, and still counts when its time comes" {
  var desk = after_misdated_arrival()
  expect not desk.is_all_clear() and desk.queries().size == 1
  expect desk.screen().lines().any(row => {
    row.contains("query") and row.contains("P4 on H1 at 2027-01-09T11:10:00Z")
  })

  expect desk.review().contains("+10:00  {desk.queries()[0]}\n+10:00  The all clear is withdrawn\n")

  desk.dismiss_all("10:05")
  if each(false, true) { desk.restart(each("10:10", "69:59")) }
  expect desk.is_all_clear() and desk.tally().aboard == 3

  desk.poll("70:00")
  expect desk.tally().aboard == 4 and desk.status_of("P4") is :missing
  expect desk.whereabouts("P4") == "due at C Aft" and desk.queries().is_empty()
}

test "a misdated arrival counts as soon as it's corrected, with no second query" {
  var desk = after_misdated_arrival()
  first = copy desk.queries()
  desk.flights = line("-20:00", "H1,arrived,P4")
  desk.poll("10:05")
  expect desk.tally().aboard == 4 and desk.status_of("P4") is :missing
  expect first.size == 1 and desk.queries() == first
}

test "a check-in that was dated in the future doesn't count once it's respelled" {
  var desk = one_missing()
  others = copy desk.check_ins
  desk.scan("A,P1", "11:04", heard: "10:00")
  spellings = [
    "\"2027-01-09T10:11:04Z\",\"A\",\"P1\"\n",
    "2027-01-09T10:11:04Z,A,p1\n",
    "2027-01-09T11:11:04+01:00,A,P1\n",
  ]

  for index, spelling in spellings {
    now = "10:{10 + index}"
    desk.dismiss_all(now)
    if index > 0 { desk.restart(now) }
    desk.check_ins = others + spelling
    desk.poll(now)
    expect desk.status_of("P1") is :missing
  }

  desk.dismiss_all("10:20")
  desk.scan("A,P1", "11:10")
  expect desk.is_all_clear()
}

test "a scanner whose clock is ahead doesn't hide a double appearance" {
  var desk = one_missing()
  (honest, fast) = (line("10:00", "A,P1"), line("10:40", "B,P1"))
  desk.check_ins += each(honest + fast, fast + honest)
  desk.poll("10:00")
  if each(false, true) { desk.restart("10:10") }
  expect desk.status_of("P1") is :disputed and not desk.is_all_clear()
  expect desk.whereabouts("P1").contains("seen at A +10:00 and B +10:00")

  desk.decide(:confirm("P1", 1), "10:20")
  expect desk.is_all_clear()
  desk.restart("10:50")
  expect desk.is_all_clear()
}

test "a scanner whose clock is ahead raises no dispute if there was time to walk either way" {
  var desk = one_missing()
  desk.scan("A,P1", "10:40", heard: "10:00")
  desk.scan("B,P1", "10:15")
  expect desk.status_of("P1") is :accounted and desk.whereabouts("P1") == "at B Mid +10:15"
}

test "late check-ins aren't a double appearance just because they're heard together" {
  var desk = one_missing()
  desk.check_ins += line("05:00", "A,P1") + line("06:00", "B,P1")
  desk.poll("10:00")
  expect desk.status_of("P1") is :accounted and desk.whereabouts("P1") == "at B Mid +06:00"
}

test "a dispute is told by the check-ins' own dates, if any of those clash" {
  var desk = one_missing()
  desk.check_ins += line("10:00", "A,P1") + line("10:40", "B,P1")
  desk.poll("10:00")
  desk.scan("A,P1", "10:35", heard: "10:01")
  expect desk.whereabouts("P1").contains("seen at A +10:35 and B +10:40")
}

test "a double appearance isn't hidden after the board's clock has been set back" {
  var desk = one_missing()
  desk.scan("B,P2", "10:50")
  desk.check_ins += line("10:00", "A,P1") + line("10:40", "B,P1")
  desk.poll("10:00")
  expect desk.status_of("P1") is :disputed
}

// The models count seconds from the alarm, and begin at +10:00. Time goes in ticks of 20 seconds,
// so that flights often have the same date, or are just a minute ahead.
const tick = 20
const ten_minutes = 600
type Ticks = Int where 0 <= it <= 5
type Lead = Int where -2 <= it <= 6

// `delete` and `put_back` pick from the lines that are there, and that have ever been.
type Change =
  | add(Lead)
  | delete(u8)
  | put_back(u8)
  | export_again
  | wait(Ticks)
  | dismiss
  | restart(after: Ticks)

// All that has happened to flights.csv, kept without any of the board's code. Its lines are all
// P4's arrivals or all P1's departures, so a flight is known by its date.
type Logbook {
  has_arrivals: Bool,
  now: Int = ten_minutes,
  lines: List<Int> = [],
  is_exported: Bool = false,
  first_heard: Map<Int, Int> = Map(),
  counted: Set<Int> = Set(),
}

fn Logbook.never_counts(self, dated: Int) -> Bool {
  not @has_arrivals and dated - @first_heard[dated] > 60
}

// Each of these returns whether the person at the board has to be asked about it.
fn Logbook.add(edit self, dated: Int) -> Bool {
  @lines.push(dated)
  _ = @first_heard.get_or_insert(dated, @now)
  dated - @now > 60 or @never_counts(dated)
}

fn Logbook.delete(edit self, index: Size) -> Bool {
  dated = @lines.remove(index)
  @counted.has(dated) and not @lines.has(dated)
}

fn Logbook.change(edit self, change: Change) -> Bool {
  var is_queried = false
  match change {
    :add(lead) => is_queried = @add(@now + lead * tick)
    :delete(pick) => is_queried = not @lines.is_empty() and @delete(pick % @lines.size)
    :put_back(pick) => if not @first_heard.is_empty() {
      is_queried = @add(@first_heard.keys()[pick % @first_heard.size])
    }
    :export_again => @is_exported = not @is_exported
    :wait(ticks) | :restart(ticks) => @now += ticks * tick
    :dismiss => {}
  }

  @counted.extend(@lines.filter(dated => dated <= @now and not @never_counts(dated)))
  is_queried
}

// An export has the same flights, in another order and spelled another way.
fn Logbook.text(self) -> Text {
  rest = if @has_arrivals { "arrived,P4" } else { "departed,P1" }
  if not @is_exported {
    return @lines.map(dated => line(clock(dated), "H1,{rest}")).join("")
  }

  @lines.reversed().map(dated => line(clock(dated), "\"H1\", {rest.lower_ascii()}\r")).join("")
}

test "a flight counts and is queried by when it was first heard, whatever happens afterward" (
  has_arrivals: Bool,
  changes: List<Change>,
) {
  var desk = one_missing(), book = Logbook { has_arrivals }, is_query_open = false
  if has_arrivals { desk.check_ins += line("09:50", "A,P1") }
  for change in changes.first_items(30) {
    (is_queried, told) = (book.change(change), desk.app.drill.timeline.size)
    desk.flights = book.text()
    now = clock(book.now)
    if change is :restart(_) { desk.restart(now) } else { desk.poll(now) }
    if change is :dismiss { desk.dismiss_all(now) }
    is_query_open = (is_query_open or is_queried) and change is not :dismiss

    is_aboard = book.counted.is_empty() != has_arrivals
    status = desk.status_of(if has_arrivals { "P4" } else { "P1" })
    expect status == if is_aboard { :missing } else { :ashore }
    expect desk.is_all_clear() == (not is_aboard and not is_query_open)
    expect desk.queries().is_empty() != is_query_open
    expect desk.app.drill.timeline[told..].count(entry => desk.queries().has(entry.text))
      == Int(is_queried)
  }
}

// A scan is its date, and whether it's P1's or P4's. `forget` empties the file.
type Edit = scan(Lead, Bool) | scan_again(u8) | respell(Spelling) | forget | wait(Ticks) | restart
type Spelling = plain | quoted | lower_case | padded | offset

fn spelled(dated: Int, badge: Str, spelling: Spelling) -> Text {
  stamp = time.format(second(dated))
  match spelling {
    :plain => "{stamp},A,{badge}\n"
    :quoted => "\"{stamp}\",\"A\",\"{badge}\"\r\n"
    :lower_case => "{stamp},a,{badge.lower_ascii()}\n"
    :padded => "\u{feff}{stamp} , A , {badge}\n"
    :offset => "{time.format(second(dated) + 1h).replace("Z", "+01:00")},A,{badge}\n"
  }
}

test "a check-in counts just when it was first heard in time, however it's written afterward" (
  edits: List<Edit>,
) {
  var desk = one_missing(), now = ten_minutes, spelling = Spelling.plain
  var lines = List<(Int, Text)>(), first_heard = Map<(Int, Text), Int>()
  for change in edits.first_items(30) {
    match change {
      :scan(lead, is_p1) => lines.push((now + lead * tick, if is_p1 { "P1" } else { "P4" }))
      :scan_again(pick) => if not first_heard.is_empty() {
        lines.push(first_heard.keys()[pick % first_heard.size])
      }
      :respell(another) => spelling = another
      :forget => lines.clear()
      :wait(ticks) => now += ticks * tick
      :restart => desk.restart(clock(now))
    }

    for scan in lines { _ = first_heard.get_or_insert(scan, now) }
    desk.check_ins = lines.map(((dated, badge)) => spelled(dated, badge, spelling)).join("")
    desk.poll(clock(now))
    desk.dismiss_all(clock(now))
    for badge in ["P1", "P4"] {
      in_time = first_heard.filter_map((scan, heard) => {
        if scan.1 == badge and scan.0 - heard <= 60 { second(scan.0) } else { none }
      })

      expect desk.person(badge).sightings.map(seen => seen.at) == in_time
    }
  }
}
