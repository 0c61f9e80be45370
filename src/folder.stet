// A drill's folder before the board is running: filling one, and reading what a drill starts from.
import io
import json
import ./drill { Journal }
import ./feeds { Feed }
import ./invent { Invention }
import ./plan { PlanFiles, crew_file, duties_file, stations_file }

pub const journal_file = "journal.json"
pub const review_file = "timeline.txt"
pub const lock_file = "board.lock"

pub data Failure { message: Text }

// It only uses a new or empty folder, so it can't replace a real crew list. A board that failed to
// start there may have left its lock.
pub fn create(folder: Path, invented: Invention) {
  {
    io.make_folders(folder)
    if io.list_names(folder).any(name => name != lock_file) { fail io.error(folder, :not_empty) }
    io.save_new("{folder}/{stations_file}", invented.plan.stations)
    io.save_new("{folder}/{crew_file}", invented.plan.crew)
    io.save_new("{folder}/{duties_file}", invented.plan.duties)
    io.save_new("{folder}/{Feed.flights.file}", invented.flights)
    io.save_new("{folder}/{Feed.check_ins.file}", "{Feed.check_ins.header}\n")
  } catch e {
    fail Failure { message: e.unquoted() }
  }
}

// Returns the folder's journal, if its drill has already begun.
pub fn read_journal(folder: Path) -> Journal? {
  bytes = io.read("{folder}/{journal_file}") catch e {
    if e.reason is :missing { return none }
    fail Failure { message: e.unquoted() }
  }

  json.decode<Journal>(bytes) catch e { fail Failure { message: "{journal_file} is damaged: {e}" } }
}

pub fn new_journal(folder: Path, alarm: Moment, is_rehearsal: Bool) -> Journal {
  Journal { alarm, plan: read_plan(folder), is_rehearsal } catch e {
    fail Failure { message: e.unquoted() }
  }
}

fn read_plan(folder: Path) -> PlanFiles {
  PlanFiles {
    stations: io.read_text("{folder}/{stations_file}"),
    crew: io.read_text("{folder}/{crew_file}"),
    duties: io.read_text("{folder}/{duties_file}"),
  }
}
