// Turns the two files that grow during a drill into events.
//
// A line is known by what it says and not by where it is, so a file can be sorted, trimmed or
// replaced without anything being heard twice or missed.
part feeds/set_aside

import csv
import time
import unicode
import ./board { CheckIn, Event, Flight }
import ./drill { Journal }
import ./plan { Station, find_station, to_code }
import ./queries { BadLine }

pub table Feed | file: Str      | header: Str {
  flights      | "flights.csv"  | "time,flight,movement,badge"
  check_ins    | "checkins.csv" | "time,station,badge"
}

pub type Contents = text(Text) | unreadable(reason: Text)

// All that was wrong with each file when it was last read, by the file's name. A query is raised
// when a flaw appears, so dismissing it can't silence another that reads the same.
pub type Flaws = Map<Text, List<Text>>

pub type Listener {
  heard: Set<Event> = Set(),
  // The lines that never count, since they were heard too early.
  set_aside: Set<Event> = Set(),
  pub readonly flaws: Flaws = Map(),
  // The whole lines of check-ins that were read last time, which needn't be parsed again, and the
  // flaws in them.
  digested: Text = "",
  digested_flaws: List<Text> = [],
  pub readonly flights_not_due: Int = 0,
}

// It has heard nothing until it `recall`s the journal's events.
pub fn Listener.resume(journal: Journal) -> Listener {
  Listener { flaws: journal.flaws, set_aside: saved_departures(journal) }
}

// Takes an event from the journal.
pub fn Listener.recall(edit self, event: Event, stations: [Station]) {
  @heard.add(event)
  if saved_check_in(event, stations) is some(line) { @set_aside.add(line) }
}

// Saves what it knows that isn't in the journal's events.
pub fn Listener.write_to(self, edit journal: Journal) {
  journal.flaws = @flaws
  save_departures(@set_aside, edit journal)
}

// Takes all of a file's flaws, and returns those that it has more of than last time.
pub fn Listener.notice(edit self, file: Str, flaws: [Text]) -> List<Text> {
  var gained = Map<Text, Int>()
  for flaw in flaws { gained.increment(flaw) }
  for flaw in replace(edit @flaws.get_or_insert(file, []), flaws) {
    gained.get_or_insert(flaw, 0) -= 1
  }

  gained.keys().filter(flaw => gained[flaw] > 0)
}

// Returns the flights and check-ins that it hasn't returned before, and a problem for each new
// flaw.
pub fn Listener.news(
  edit self,
  flights: Contents,
  check_ins: Contents,
  stations: [Station],
  now: Moment,
) -> List<Event> {
  var events = List<Event>()
  if flights is :text(text) { events += @read_flights(whole_lines(text), now) }
  if check_ins is :text(text) { events += @read_check_ins(whole_lines(text), stations, now) }
  events
}

// Returns why part of this file can't be heard just now.
pub fn outage(feed: Feed, contents: Contents) -> Text? {
  match contents {
    :unreadable(reason) => "Can't read {reason}"
    :text(text) if text[whole_lines(text).size..].is_blank() => none
    :text(_) => "The last line of {feed.file} is waiting for its line break"
  }
}

fn Listener.read_flights(edit self, text: Str, now: Moment) -> List<Event> {
  var events = List<Event>(), flaws = List<Text>(), listed = Set<Flight>()
  @flights_not_due = 0
  for line in data_lines(:flights, text) {
    flight = parse_flight(line) catch e {
      flaws.push(queries.bad_line(:flights, line, e))
      continue
    }

    listed.add(flight)
    if @hear_flight(flight, now, edit flaws) { events.push(:flight(flight)) }
  }

  for event in @heard {
    if event is :flight(flight) and not listed.has(flight) {
      flaws.push(queries.deleted_flight(flight))
    }
  }

  events + @raise(:flights, flaws)
}

fn Listener.read_check_ins(edit self, text: Str, stations: [Station], now: Moment) -> List<Event> {
  if not text.starts_with(@digested) { (@digested, @digested_flaws) = ("", []) }
  var events = List<Event>()
  for line in data_lines(:check_ins, text[@digested.size..]) {
    scan = parse_check_in(line, stations) catch e {
      @digested_flaws.push(queries.bad_line(:check_ins, line, e))
      continue
    }

    if @hear_check_in(scan, now) {
      events.push(:check_in(scan))
    } else if @is_set_aside(:check_in(scan)) {
      @digested_flaws.push(queries.early_check_in(line))
    }
  }

  @digested = text
  events + @raise(:check_ins, @digested_flaws)
}

fn Listener.raise(edit self, feed: Feed, flaws: [Text]) -> List<Event> {
  @notice(feed.file, flaws).map(flaw => Event.problem(flaw))
}

// The rest may still be being written, and badge 12 is the start of badge 123.
fn whole_lines(text: Str) -> Str {
  if text.find_last('\n') is some(last) { text[..last + 1] } else { "" }
}

// A file may be several exports joined together, each with its byte-order mark and its header.
fn data_lines(feed: Feed, text: Str) -> List<Str> {
  text.lines()
    .map(line => without_marks(line))
    .filter(
      line => not line.is_blank()
        and line.replace(" ", "").replace("\"", "").lower_ascii() != feed.header
    )
}

// `lines` drops a mark only from the first line that it's given, so the rest all have to go too.
fn without_marks(line: Str) -> Str {
  var rest = line
  while rest.strip_prefix("\u{feff}") is some(shorter) { rest = shorter }
  rest
}

fn parse_flight(line: Str) -> Flight {
  [at, name, movement, badge] = cells(line) else fail BadLine.wrong_shape
  is_arrival = match movement.lower_ascii() {
    "arrived" => true
    "departed" => false
    else => fail BadLine.unknown_movement
  }

  Flight { at: parse_time(at), name, is_arrival, badge: parse_badge(badge) }
}

fn parse_check_in(line: Str, stations: [Station]) -> CheckIn {
  [at, code, badge] = cells(line) else fail BadLine.wrong_shape
  station = find_station(stations, to_code(code)) else fail BadLine.unknown_station
  CheckIn { at: parse_time(at), station, badge: parse_badge(badge) }
}

fn cells(line: Str) -> List<Text> {
  rows = csv.rows(line, ',') catch e { fail BadLine.not_csv("{e.kind.message()}") }
  rows.flat_map(row => row.map(cell => copy unicode.trim(cell)))
}

fn parse_time(cell: Str) -> Moment { time.parse(cell) else fail BadLine.bad_time }

fn parse_badge(cell: Str) -> Text {
  if cell.is_empty() { fail BadLine.blank_badge }
  to_code(cell)
}
