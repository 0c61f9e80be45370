import ./samples { sample_plan, scan, second }

fn Listener.check_ins(edit self, text: Str, now: Int = 100) -> List<Event> {
  @news(:text(""), :text(text), sample_plan().stations, second(now))
}

fn Listener.flights(edit self, text: Str, now: Int = 100) -> List<Event> {
  @news(:text(text), :text(""), sample_plan().stations, second(now))
}

fn is_problem(events: [Event], words: Str) -> Bool {
  events is [:problem(problem)] and problem.contains(words)
}

const ann = "2027-01-09T10:00:05Z,A,1\n"
const bo = "2027-01-09T11:00:06+01:00, b ,\"2\"\r\n"
const arrival = "2027-01-09T10:01:00Z,H1,Arrived,5\n"

test "each check-in is heard once, even if the file is rewritten" {
  var listener = Listener {}
  expect listener.check_ins("\u{feff}Time, Station, Badge\n\n" + ann) == [scan("1", 0, 5)]
  expect listener.check_ins("").is_empty()
  expect listener.check_ins(bo + ann + bo) == [scan("2", 1, 6)]
}

test "a file gives the same check-ins wherever it's cut as it grows" {
  text = "time,station,badge\n" + ann + bo + "2027-01-09T10:00:07Z,C,123\n"
  cut = each(0..text.size)
  var listener = Listener {}
  expect listener.check_ins(text[..cut]) + listener.check_ins(text)
    == [scan("1", 0, 5), scan("2", 1, 6), scan("123", 2, 7)]
}

test "a line with two byte-order marks isn't queried afresh when the whole file is read" {
  text = ann + "\u{feff}\u{feff}oops\n"
  var listener = Listener {}
  _ = listener.check_ins(ann) + listener.check_ins(text)
  expect listener.check_ins(bo + text) == [scan("2", 1, 6)]
}

type Marks = Int where 0 <= it <= 3
type LineKind = header | good | bad | blank

table sample_line(kind: LineKind) -> Str {
  :header => "time,station,badge"
  :good   => "2027-01-09T10:00:05Z,A,1"
  :bad    => "oops"
  :blank  => ""
}

test "a line means the same wherever it is in the file, and however much is read at once" (
  lines: List<(Marks, LineKind, Bool)>,
) {
  var text = "", by_lines = Listener {}, heard = Set<Event>()
  for (marks, kind, is_crlf) in lines {
    text += "\u{feff}".repeat(marks) + sample_line(kind)
    text += if is_crlf { "\r\n" } else { "\n" }
    heard.extend(by_lines.check_ins(text))
  }

  var at_once = Listener {}
  expect Set.of(at_once.check_ins(text)) == heard
}

test "an unfinished line or an unreadable file is an outage" {
  expect outage(:flights, :text(arrival)) is none and outage(:flights, :text("")) is none
  expect outage(:flights, :text(arrival.trim()))
    == "The last line of flights.csv is waiting for its line break"
  expect outage(:flights, :unreadable("it")) == "Can't read it"
}

test "a line that makes no sense is a problem, once" {
  var listener = Listener {}
  expect listener.check_ins("oops\n")
    == [:problem("checkins.csv: it isn't time,station,badge, so this line was skipped: oops")]
  expect listener.check_ins(ann + "oops\n") == [scan("1", 0, 5)]
  expect is_problem(listener.check_ins("10:00,A,1\n"), "the time isn't like")
  expect is_problem(listener.check_ins("2027-01-09T10:00:05Z,Z,1\n"), "no such station")
  expect is_problem(listener.check_ins("2027-01-09T10:00:05Z,A,\n"), "the badge is blank")
  expect is_problem(listener.check_ins("2027-01-09T10:00:05Z,A,\"1\n"), "quote")
  expect is_problem(listener.flights("2027-01-09T10:00:05Z,H1,hovered,1\n"), "the movement")
}

test "a check-in from the future never counts" {
  var listener = Listener {}
  expect is_problem(listener.check_ins(ann, now: -56), "dated in the future")
  expect listener.check_ins(bo + ann, now: -54) == [scan("2", 1, 6)]
}

test "a flight waits for its time" {
  var listener = Listener {}
  expect listener.flights(arrival, now: 59).is_empty() and listener.flights_not_due == 1
  expect listener.flights(arrival, now: 60)
    == [:flight(Flight { at: second(60), name: "H1", is_arrival: true, badge: "5" })]
  expect listener.flights_not_due == 0 and listener.flights(arrival).is_empty()
}

test "removing a flight that has counted is a problem" {
  var listener = Listener {}
  _ = listener.flights(arrival)
  expect is_problem(listener.flights(""), "5 on H1 has gone from flights.csv")
}

test "a damaged line is never passed over in silence" (position: u8, replacement: Char) {
  cut = Int(position) % (ann.size - 1)
  damaged = "{ann[..cut]}{replacement}{ann[cut + 1..]}"
  var listener = Listener {}
  expect not listener.check_ins(damaged).is_empty()
}

test "setting the board's clock back doesn't make a plan of a flight that has counted" {
  flight = arrival.replace("Arrived", each("arrived", "departed"))
  var listener = Listener {}
  expect listener.flights(flight, now: 60) is [:flight(_)]
  expect listener.flights(flight, now: -60).is_empty()
}

// Saved drills depend on these words, so don't bring this up to date.
test "each query about a line has the words that earlier releases saved" {
  var listener = Listener {}
  _ = listener.flights(arrival)
  flights = """
    x
    2027-01-09T10:00:05Z,H1,hovered,1
    2027-01-09T11:00:00Z,H2,arrived,1
    2027-01-09T11:00:00Z,H2,departed,2

    """
  check_ins = """
    10:00,A,1
    2027-01-09T10:00:05Z,Z,1
    2027-01-09T10:00:05Z,A,
    2027-01-09T11:00:00Z,A,1

    """
  events = listener.news(:text(flights), :text(check_ins), sample_plan().stations, second(100))
  saved: List<Text> = [
    "flights.csv: it isn't time,flight,movement,badge, so this line was skipped: x",
    "flights.csv: the movement isn't arrived or departed, so this line was skipped: 2027-01-09T10:00:05Z,H1,hovered,1",
    "1 on H2 at 2027-01-09T11:00:00Z: this arrival was dated in the future, so it only counts from then. If that's wrong, correct its time in flights.csv",
    "2 on H2 at 2027-01-09T11:00:00Z: this departure was dated in the future, so it will never count. Add a new line to flights.csv once they've really left",
    "5 on H1 has gone from flights.csv (arrived 2027-01-09T10:01:00Z), but still counts. To correct it, add a later line",
    "checkins.csv: the time isn't like 2027-01-09T10:00:00Z, so this line was skipped: 10:00,A,1",
    "checkins.csv: there's no such station, so this line was skipped: 2027-01-09T10:00:05Z,Z,1",
    "checkins.csv: the badge is blank, so this line was skipped: 2027-01-09T10:00:05Z,A,",
    "checkins.csv: it's dated in the future, so this line was skipped: 2027-01-09T11:00:00Z,A,1",
  ]

  expect events == saved.map(words => Event.problem(words))
}
