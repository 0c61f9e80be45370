// muster
//
// A drill board that reconciles check-ins at muster stations with who is really aboard.
import cli
import io
import screen_io { ScreenIo }
import system
import terminal
import time
import extra/term_ui as ui
import ./app { App }
import ./drill { DamagedJournal, Drill, Journal }
import ./folder { Failure }
import ./invent
import ./own_folder { Lost, OwnFolder }
import ./plan { PlanError }
import ./rehearsal
import ./review
import ./view
import ./wording

// Shows who is accounted for during an offshore emergency drill.
data Options { command: Command }

type Command =
  | invent(folder: cli.File, InventOptions)  // fill a new folder with a made-up platform
  // invent a platform, and play its crew through a drill
  | rehearse(folder: cli.File, InventOptions)
  | run(folder: cli.File, RunOptions)  // sound the alarm, or resume the folder's drill

data InventOptions {
  crew: invent.CrewSize = 40,  // how many names are on the crew list
  seed: Int?,                  // the same seed gives the same crew
}

data RunOptions {
  alarm: time.Timestamp?,  // when the alarm sounded, if that was earlier
}

Options is cli.Cli { command as "COMMAND" }
InventOptions is cli.Cli
RunOptions is cli.Cli { alarm as "--alarm TIME" }

const poll_interval = 250ms

// How long the program has to finish after a signal such as SIGTERM.
const time_to_stop = 5s

// `saved_steps` is the journal's length at this run's last save. A resumed drill is saved again, in
// case it was stopped between its journal and its review.
type State { app: App, own: OwnFolder, saved_steps: Size = 0 }

// Check-ins are stamped in whole seconds. If the board's times were finer, one that was made just
// after the alarm or a ruling could seem to come before it.
fn whole_second(at: Moment) -> Moment { Moment.from_seconds(at.seconds()) }

fn now() -> Moment { whole_second(Clock.now()) }

fn create(path: Path, options: InventOptions) {
  seed = options.seed else Random.below(Int.max_value())
  folder.create(path, invent.platform(seed, options.crew, now()))
}

fn resume(journal: Journal) -> Drill {
  Drill.resume(journal) catch e {
    fail Failure {
      message: match e {
        PlanError(mistake) => "{mistake.file}, line {mistake.line}: {mistake.problem}"
        DamagedJournal(damage) =>
          "{folder.journal_file} is damaged: it names an unknown {damage.unknown.name}"
      },
    }
  }
}

fn open(path: Path, take own: OwnFolder, alarm: Moment?, is_rehearsal: Bool) -> State {
  saved = folder.read_journal(path)
  if saved is some(begun) and alarm is not none and alarm != begun.alarm {
    fail Failure { message: "that drill has already begun, with its alarm at {begun.alarm}" }
  }

  if alarm is some(given) and given > now() { fail Failure { message: "--alarm is in the future" } }
  journal = saved else folder.new_journal(path, alarm else now(), is_rehearsal)
  var state = State { app: App { drill: resume(journal) }, own }
  _ = in_own_folder(edit state, hear)
  state
}

// All that a running board does in its folder goes through here. Returns why the work failed, if it
// did. If the folder is lost the drill is told at once, so that nothing can give the all clear.
fn in_own_folder(
  edit state: State,
  work: fn(edit OwnFolder, edit Drill) fails Lost | io.Error,
) -> Text? {
  work(edit state.own, edit state.app.drill) catch e {
    match e {
      Lost(lost) => {
        state.app.drill.lose_folder(now())
        return lost.reason
      }
      io.Error(error) => return error.unquoted()
    }
  }

  none
}

fn hear(edit own: OwnFolder, edit drill: Drill) {
  files = own.read_files(drill.journal)
  drill.hear(files, now())
}

fn save_changes(edit state: State) {
  steps = state.app.drill.journal.steps.size
  if steps == state.saved_steps { return }
  failure = in_own_folder(edit state, (edit own, edit drill) => own.save(drill))
  if failure is some(message) { fail Failure { message } }
  state.saved_steps = steps
}

fn play_crew(edit own: OwnFolder, drill: Drill) {
  // The board never makes up a check-in in a real drill.
  claim if not drill.journal.is_rehearsal { OwnFolder.add_check_ins never called }

  if drill.journal.is_rehearsal {
    own.add_check_ins(drill.journal, rehearsal.check_ins(drill, now()))
  }
}

// The drill won't wait for a full disk, so it goes on after a failure, and the next poll tries
// again.
fn try_to_save(edit state: State) {
  save_changes(edit state) catch e { state.app.save_failure = e.message }
}

fn poll(edit state: State) {
  state.app.save_failure =
    in_own_folder(edit state, (edit own, edit drill) => play_crew(edit own, drill))

  // Hearing only fails if the folder is lost, and then the save fails too, and says why.
  _ = in_own_folder(edit state, hear)
  try_to_save(edit state)
}

fn show_and_save(edit state: State) {
  if ui.every("poll", poll_interval) { poll(edit state) }
  view.show(edit state.app, now())

  // A decision is saved before it's drawn, since unlike a check-in it can't be heard again.
  if ui.has_changed("steps", "{state.app.drill.journal.steps.size}") { try_to_save(edit state) }
}

fn run_board(path: Path, alarm: Moment?, is_rehearsal: Bool = false) -> u8 {
  (_lock, locked) = own_folder.lock(path)
  var state = open(path, locked, alarm, is_rehearsal)
  (ending, received) = terminal.full_screen(time_to_stop, screen => with ScreenIo = screen.io() {
    // The alarm is saved before it's drawn, but not if the terminal can't be used.
    try_to_save(edit state)
    ui.run(edit state, (edit draft, edit provider) => with ui.View = edit provider {
      show_and_save(edit draft)
    })
  }) catch e {
    fail Failure { message: "can't use the terminal: {e}" }
  }

  // If a signal stopped the program, it exits by that signal once main has returned.
  if received is some(signal) { Signals.exit_with_signal(signal) }

  // The folder may have gone since the last poll.
  _ = in_own_folder(edit state, (edit own, edit drill) => own.check(drill.journal))
  save_changes(edit state) catch e {
    Console.print(review.text(state.app.drill))
    fail Failure { message: "can't save the timeline, so it's printed above: {e.message}" }
  }

  Console.print(wording.verdict(state.app.drill.board))
  Console.print("The timeline is in {folder.review_file}, in the drill's folder.")
  match ending {
    :quit => 0
    :interrupted => 130  // as a shell reports Ctrl-C
  }
}

fn run_command_line(command: Command) -> u8 {
  match command {
    :invent(place, options) => {
      create(place.path(), options)
      0
    }
    :rehearse(place, options) => {
      create(place.path(), options)
      run_board(place.path(), none, is_rehearsal: true)
    }
    :run(place, options) => {
      run_board(place.path(), options.alarm.map(alarm => whole_second(alarm.moment())))
    }
  }
}

fn main() -> u8 {
  options = cli.read<Options>("muster") catch e { return cli.report(e) }
  run_command_line(options.command) catch failure {
    io.report(1, "muster: {system.unquoted_line(failure.message)}")
  }
}
