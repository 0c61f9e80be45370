// All that a running board reads and saves. The path that it was given can come to lead to another
// folder, so it knows its own by the lock that it holds there, and by the journal.
import io
import json
import system { Disk }
import ./drill { Drill, Files, Journal }
import ./feeds { Contents, Feed }
import ./folder { Failure, journal_file, lock_file, review_file }
import ./plan { crew_file, duties_file, stations_file }
import ./review

pub type OwnFolder {
  path: Path,
  lock_stat: io.Stat,
  // As journal.json was when it was last known to be this drill's.
  journal_stat: io.Stat? = none,
}

// What's at the path isn't the board's own folder just now, or can't be shown to be.
pub data Lost { reason: Text }

// Two boards on one folder would overwrite each other's journal.
pub fn lock(folder: Path) -> (io.Lock, OwnFolder) {
  held = io.lock("{folder}/{lock_file}", wait: 0s) catch e {
    if e.reason is :busy {
      fail Failure { message: "another board is running in that folder" }
    }

    fail Failure { message: e.unquoted() }
  }

  :ok(stat) = Disk.stat_file(held.file) else fail Failure { message: "can't look at {lock_file}" }
  (held, OwnFolder { path: folder, lock_stat: stat })
}

pub fn OwnFolder.check(edit self, journal: Journal) { _ = @open(journal) }

// The journal goes first, since the review can be made again from it.
pub fn OwnFolder.save(edit self, current: Drill) {
  opened = @open(current.journal)

  // The folder may be emptied at any moment, so a new drill mustn't be saved there between the last
  // look and the save.
  _turn = opened.lock(wait: 0s)
  if not @recognizes(opened, current.journal) { fail replaced() }
  opened.save(journal_file, json.encode(current.journal))
  @journal_stat = opened.stat(journal_file) else fail replaced()
  opened.save(review_file, review.text(current))
}

pub fn OwnFolder.add_check_ins(edit self, journal: Journal, lines: Str) {
  if lines.is_empty() { return }
  opened = @open(journal)

  // The screen mustn't wait for another program that has locked the file.
  _ = opened.open_appender(Feed.check_ins.file, wait: 0s)
  opened.append_lines(Feed.check_ins.file, lines)
}

// They're read by path, so that a link works. So the folder could go, or come back, meanwhile.
pub fn OwnFolder.read_files(edit self, journal: Journal) -> Files {
  @check(journal)
  files = Files {
    stations: read_contents(@path, stations_file),
    crew: read_contents(@path, crew_file),
    duties: read_contents(@path, duties_file),
    flights: read_contents(@path, Feed.flights.file),
    check_ins: read_contents(@path, Feed.check_ins.file),
  }

  @check(journal)
  files
}

// What's saved through the result goes to the board's own folder, even if that's renamed meanwhile.
fn OwnFolder.open(edit self, journal: Journal) -> io.Folder {
  {
    opened = io.Folder.open_to_edit(@path)
    if @recognizes(opened, journal) { return opened }
  } catch e {
    if e.reason is not :missing | :not_folder { fail Lost { reason: e.unquoted() } }
  }

  fail replaced()
}

fn replaced() -> Lost {
  Lost { reason: "its folder has been moved, replaced or emptied" }
}

fn OwnFolder.recognizes(edit self, opened: io.Folder, journal: Journal) -> Bool {
  if not (opened.stat(lock_file) is some(found) and found.is_same_file(@lock_stat)) { return false }

  // Once the drill has been saved, a folder with none of its record has been emptied.
  stat = opened.stat(journal_file) else return @journal_stat is none or opened.exists(review_file)
  if stat != @journal_stat {
    bytes = opened.read(journal_file)
    saved = json.decode<Journal>(bytes) catch _ { return false }
    if not journal.continues(saved) { return false }
    @journal_stat = stat
  }

  true
}

// One line that isn't UTF-8 mustn't silence the rest.
fn read_contents(folder: Path, file: Str) -> Contents {
  bytes = io.read("{folder}/{file}") catch e { return :unreadable(e.unquoted()) }
  :text(bytes.utf8_lossy())
}
