// The queries about lines of flights.csv and checkins.csv.
//
// DON'T REWORD ANY OF THESE, since saved drills depend on them:
// - A journal knows a flaw by its words, so a reworded one would be raised again, even if it had
//   been dismissed.
// - Its query is a journal's only record of a check-in that was heard too early. If that weren't
//   recognized, the check-in would count.
import time
import ./board { Flight }
import ./feeds { Feed }

pub type BadLine =
  | not_csv(reason: Text)
  | wrong_shape
  | bad_time
  | unknown_movement
  | unknown_station
  | blank_badge

pub fn bad_line(feed: Feed, line: Str, fault: BadLine) -> Text {
  reason: Text = match fault {
    :not_csv(message) => message
    :wrong_shape => "it isn't {feed.header}"
    :bad_time => "the time isn't like 2027-01-09T10:00:00Z"
    :unknown_movement => "the movement isn't arrived or departed"
    :unknown_station => "there's no such station"
    :blank_badge => "the badge is blank"
  }

  "{feed.file}: {reason}, so this line was skipped: {line}"
}

const before_early_check_in = "checkins.csv: it's dated in the future, so this line was skipped: "

pub fn early_check_in(line: Str) -> Text { "{before_early_check_in}{line}" }

pub fn line_of_early_check_in(query: Str) -> Str? { query.strip_prefix(before_early_check_in) }

// It starts with who and when, since a row may have no room for the rest.
pub fn early_flight(flight: Flight) -> Text {
  subject = "{flight.badge} on {flight.name} at {time.Timestamp.of(flight.at)}"
  if flight.is_arrival {
    "{subject}: this arrival was dated in the future, so it only counts from then. If that's wrong, correct its time in {Feed.flights.file}"
  } else {
    "{subject}: this departure was dated in the future, so it will never count. Add a new line to {Feed.flights.file} once they've really left"
  }
}

// Whoever removed a line may believe that they've undone it.
pub fn deleted_flight(flight: Flight) -> Text {
  movement =
    "{if flight.is_arrival { "arrived" } else { "departed" }} {time.Timestamp.of(flight.at)}"
  "{flight.badge} on {flight.name} has gone from {Feed.flights.file} ({movement}), but still counts. To correct it, add a later line"
}
