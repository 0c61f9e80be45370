// A drill's folder, and all the reading and saving in it.
import io
import json
import ./drill { Drill, Files, Journal }
import ./feeds { Contents, Feed }
import ./invent { Invention }
import ./plan { PlanError, PlanFiles, crew_file, duties_file, stations_file }
import ./review

const journal_file = "journal.json"
pub const review_file = "timeline.txt"
const lock_file = "board.lock"

pub data Failure { message: Text }

// It only uses a new or empty folder, so it can't replace a real crew list. A board that failed to
// start there may have left its lock.
pub fn create(folder: Path, invented: Invention) {
  {
    io.make_folders(folder)
    if io.list_names(folder).any(name => name != lock_file) { fail io.error(folder, :not_empty) }
    io.save_new("{folder}/{stations_file}", invented.plan.stations)
    io.save_new("{folder}/{crew_file}", invented.plan.crew)
    io.save_new("{folder}/{duties_file}", invented.plan.duties)
    io.save_new("{folder}/{Feed.flights.file}", invented.flights)
    io.save_new("{folder}/{Feed.check_ins.file}", "{Feed.check_ins.header}\n")
  } catch e {
    fail Failure { message: e.unquoted() }
  }
}

// Two boards on one folder would overwrite each other's journal.
pub fn lock(folder: Path) -> io.Lock {
  io.lock("{folder}/{lock_file}", wait: 0s) catch e {
    if e.reason is :busy {
      fail Failure { message: "another board is running in that folder" }
    }

    fail Failure { message: e.unquoted() }
  }
}

// Returns the folder's journal, if its drill has already begun.
pub fn read_journal(folder: Path) -> Journal? {
  bytes = io.read("{folder}/{journal_file}") catch e {
    if e.reason is :missing { return none }
    fail Failure { message: e.unquoted() }
  }

  json.decode<Journal>(bytes) catch e { fail Failure { message: "{journal_file} is damaged: {e}" } }
}

pub fn new_journal(folder: Path, alarm: Moment, is_rehearsal: Bool) -> Journal {
  Journal { alarm, plan: read_plan(folder), is_rehearsal } catch e {
    fail Failure { message: e.unquoted() }
  }
}

pub fn resume(journal: Journal) -> Drill {
  Drill.resume(journal) catch e {
    fail Failure {
      message: match e {
        PlanError(mistake) => "{mistake.file}, line {mistake.line}: {mistake.problem}"
        drill.DamagedJournal(damage) =>
          "{journal_file} is damaged: it names an unknown {damage.unknown.name}"
      },
    }
  }
}

// The journal goes first, since the review can be made again from it.
pub fn save(folder: Path, current: Drill) {
  io.save("{folder}/{journal_file}", json.encode(current.journal))
  io.save("{folder}/{review_file}", review.text(current))
}

pub fn add_check_ins(folder: Path, lines: Str) {
  if not lines.is_empty() {
    io.append_lines("{folder}/{Feed.check_ins.file}", lines, wait: 0s)
  }
}

pub fn read_files(folder: Path) -> Files {
  Files {
    stations: read_contents(folder, stations_file),
    crew: read_contents(folder, crew_file),
    duties: read_contents(folder, duties_file),
    flights: read_contents(folder, Feed.flights.file),
    check_ins: read_contents(folder, Feed.check_ins.file),
  }
}

fn read_plan(folder: Path) -> PlanFiles {
  PlanFiles {
    stations: io.read_text("{folder}/{stations_file}"),
    crew: io.read_text("{folder}/{crew_file}"),
    duties: io.read_text("{folder}/{duties_file}"),
  }
}

// One line that isn't UTF-8 mustn't silence the rest.
fn read_contents(folder: Path, file: Str) -> Contents {
  bytes = io.read("{folder}/{file}") catch e { return :unreadable(e.unquoted()) }
  :text(bytes.utf8_lossy())
}
