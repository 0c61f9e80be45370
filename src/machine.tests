// Runs the real main on a simulated machine, with a drill in the folder "drill".
import time
import extra/tui
import server/scenarios {
  HostProcess, becomes_true, read_file, run_command, start_command, write_file,
}
import ./main
import ./plan { PlanFiles }
import ./samples { sample_files }

pub fn with_sample_drill(scene: fn()) { with_drill(sample_files(), scene) }

pub fn with_drill(plan: PlanFiles, scene: fn()) {
  files: List<(Str, [u8])> = [
    ("drill/stations.csv", plan.stations.bytes),
    ("drill/crew.csv", plan.crew.bytes),
    ("drill/duties.csv", plan.duties.bytes),
    ("drill/flights.csv", "".bytes),
    ("drill/checkins.csv", "".bytes),
  ]

  scenarios.run(main.main, autostart: false, files: files, scene)
}

pub fn screen(board: HostProcess) -> Text {
  var pane = tui.Pane.new(80, 24, 0)
  _ = pane.push(board.terminal_output().bytes)
  pane.frame(0).text()
}

pub fn shows(board: HostProcess, text: Str) -> Bool {
  becomes_true(2s, () => screen(board).contains(text))
}

pub fn start_board(arguments: Str = "run drill") -> HostProcess {
  board = start_command(arguments, has_terminal: true)
  expect shows(board, "aboard")
  board
}

// The machine's time, in whole seconds as a scanner would give it.
pub fn scanner_time() -> Moment { Moment.from_seconds(Clock.now().seconds()) }

// The scans are like "A,1 B,3".
pub fn add_scans(scans: Str, age: Duration = 0s) {
  lines = scans.words().map(scan => "{time.format(scanner_time() - age)},{scan}\n").join("")
  write_file("drill/checkins.csv", ((read_file("drill/checkins.csv") else "").bytes) + lines)
}

pub fn refusal(arguments: Str = "run drill") -> Text {
  result = run_command(arguments)
  expect result.exit_code == 1
  result.stderr
}

// It's +10:00, and the crew of `two_places_each` have been in since +00:10.
pub fn all_clear_board() -> HostProcess {
  board = start_board("run drill --alarm {time.format(scanner_time() - 10m)}")
  add_scans("A,P1 A,P2 B,P3 B,P4 C,P5", age: 590s)
  expect shows(board, "ALL CLEAR")
  board
}
