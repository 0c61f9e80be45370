// Plays an invented crew. They go where the board sends them, apart from a few scripted mishaps.
//
// It keeps no state of its own, so a rehearsal can be resumed like any other drill.
import time
import ./drill { Drill }
import ./invent { departed_coxswain }
import ./muster { Muster }
import ./person { Person, walk_time }

// Each person gets a chance to check in once in this many seconds.
const round_seconds = 29
const search_time = 30s

// The mishaps, by index in the crew list. Someone has kept the departed coxswain's badge, so while
// the heavy sleeper is missing, the head count is right.
const lends_their_badge = 5
const goes_to_the_wrong_station = 12
const heavy_sleeper = 13
const sleeps_until = 75s

// Returns the lines that the stations' scanners write in this second.
pub fn check_ins(drill: Drill, now: Moment) -> Text {
  muster = drill.board.muster
  elapsed = now - muster.alarm
  var lines = ""
  for index in 0..muster.people.size {
    is_their_turn = (elapsed.seconds() + index * 11) % round_seconds == 0 and elapsed >= 1s
    stations = if muster.people.value_at(index).role is :searching(search) {
      searcher_scans(muster, index, search.party, now)
    } else if is_their_turn {
      scans(drill, index, now)
    } else {
      continue
    }

    badge = muster.people.key_at(index)
    for station in stations {
      lines += "{time.Timestamp.of(now)},{muster.stations[station].code},{badge}\n"
    }
  }

  lines
}

fn scans(drill: Drill, index: Size, now: Moment) -> List<Size> {
  muster = drill.board.muster
  walker = muster.people.value_at(index)
  badge = muster.people.key_at(index)
  if index == departed_coxswain and not has_scanned(drill, badge) { return [0] }
  if index == heavy_sleeper and now - muster.alarm < sleeps_until { return [] }

  place = walker.place else return []
  if walker.status() is not :missing or not could_have_walked(muster, walker, place, now) {
    return []
  }

  next_door = (place + 1) % muster.stations.size
  if index == lends_their_badge and not has_scanned(drill, badge) { return [place, next_door] }
  if index == goes_to_the_wrong_station and not has_scanned(drill, badge) { return [next_door] }
  [place]
}

// A searcher doesn't wait for their turn, and comes back even if there's no room for them.
fn searcher_scans(muster: Muster, index: Size, party: Size, now: Moment) -> List<Size> {
  if now - muster.parties[party].sent_at < search_time { return [] }
  walker = muster.people.value_at(index)
  station = walker.place else walker.member.home else return []
  [station]
}

fn could_have_walked(muster: Muster, walker: Person, station: Size, now: Moment) -> Bool {
  last = walker.last_seen else return true
  now - last.at >= walk_time(last.position, muster.stations[station].position)
}

fn has_scanned(drill: Drill, badge: Str) -> Bool {
  drill.journal.steps.any(
    step => step.events.any(event => event is :check_in(scan) and scan.badge == badge)
  )
}
