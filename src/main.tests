// These tests run the real main on a simulated machine.
import sim
import extra/tui
import server/scenarios {
  HostProcess, becomes_true, read_file, run_command, start_command, write_file,
}
import ./plan { PlanFiles }
import ./samples { sample_files, two_places_each }

fn with_sample_drill(scene: fn()) { with_drill(sample_files(), scene) }

fn with_drill(plan: PlanFiles, scene: fn()) {
  files: List<(Str, [u8])> = [
    ("drill/stations.csv", plan.stations.bytes),
    ("drill/crew.csv", plan.crew.bytes),
    ("drill/duties.csv", plan.duties.bytes),
    ("drill/flights.csv", "".bytes),
    ("drill/checkins.csv", "".bytes),
  ]

  scenarios.run(main, autostart: false, files: files, scene)
}

fn screen(board: HostProcess) -> Text {
  var pane = tui.Pane.new(80, 24, 0)
  _ = pane.push(board.terminal_output().bytes)
  pane.frame(0).text()
}

fn shows(board: HostProcess, text: Str) -> Bool {
  becomes_true(2s, () => screen(board).contains(text))
}

fn start_board(arguments: Str = "run drill") -> HostProcess {
  board = start_command(arguments, has_terminal: true)
  expect shows(board, "aboard")
  board
}

// Adds check-ins such as "A,1" to the file.
fn scan(scans: [Str], age: Duration = 0s) {
  lines = scans.map(each => "{time.format(now() - age)},{each}\n").join("")
  write_file("drill/checkins.csv", ((read_file("drill/checkins.csv") else "").bytes) + lines)
}

fn refusal(arguments: Str = "run drill") -> Text {
  result = run_command(arguments)
  expect result.exit_code == 1
  result.stderr
}

test "the board follows the file of check-ins to the all clear" with scenarios {
  with_sample_drill(() => {
    board = start_board()
    scan(["A,1", "A,2", "B,3"])
    expect shows(board, "3 accounted for, 1 missing")
    scan(["C,4"])
    expect shows(board, "ALL CLEAR")
    board.type_text("q")
    expect board.wait_for_exit(1s) == 0
  })
}

test "earlier check-ins count only if the alarm was earlier still" with scenarios {
  is_late = each(false, true)
  with_sample_drill(() => {
    scan(["A,1"], age: 1m)
    board =
      start_board("run drill" + if is_late { " --alarm {time.format(now() - 2m)}" } else { "" })
    expect shows(board, if is_late { "1 accounted for" } else { "0 accounted for" })
  })
}

test "a second board on the same folder is refused" with scenarios {
  with_sample_drill(() => {
    _ = start_board()
    expect refusal() == "muster: another board is running in that folder\n"
  })
}

test "it says why it can't start, and leaves a damaged journal alone" with scenarios {
  with_sample_drill(() => {
    expect refusal().contains("can't use the terminal") and read_file("drill/journal.json") is none
    expect refusal("run nowhere").contains("no such file or folder")
    expect refusal("run drill --alarm 2999-01-01T00:00:00Z") == "muster: --alarm is in the future\n"
    write_file("drill/crew.csv", sample_files().crew + "1,Twin,A,yes,\n")
    expect refusal() == "muster: crew.csv, line 7: 1 is listed twice\n"
    write_file("drill/journal.json", "shopping list")
    expect refusal().contains("journal.json is damaged")
    expect read_file("drill/journal.json") == "shopping list"
  })
}

test "a full disk is reported, and the save is tried again" with scenarios {
  with_sample_drill(() => {
    board = start_board()
    scan(["A,1"])
    scenarios.set_disk_fault(:full)
    expect shows(board, "Not saved") and shows(board, "1 accounted for")
    scenarios.set_disk_fault(:ok)
    expect becomes_true(2s, () => not screen(board).contains("Not saved"))
    expect scenarios.holds(read_file("drill/journal.json"), "check_in")
  })
}

test "after a kill, a signal or Ctrl-C, the drill carries on where it was" with scenarios {
  stop = each(0..3)
  with_sample_drill(() => {
    first = start_board()
    scan(["B,3"])
    first.type_text("c1")
    expect shows(first, "CLOSED") and shows(first, "1 accounted for")
    if stop == 2 {
      first.type_text("\x03")
    } else {
      first.signal(if stop == 0 { :kill } else { :term })
    }

    expect first.wait_for_exit(10s) == [137, 143, 130][stop]

    scenarios.wait(10m)
    scan(["C,4"], age: 5m)
    second = start_board()
    expect shows(second, "+10:0") and shows(second, "CLOSED") and shows(second, "2 accounted for")
  })
}

test "a decision just before a quit or a signal is on the saved timeline" with scenarios {
  is_signal = each(false, true)
  with_sample_drill(() => {
    board = start_board()
    board.type_text("c1")
    scenarios.wait(10ms)
    if is_signal { board.signal(:term) } else { board.type_text("q") }
    expect board.wait_for_exit(10s) == if is_signal { 143 } else { 0 }
    expect scenarios.holds(read_file("drill/timeline.txt"), "Closed A Forward")
  })
}

test "a timeline that can't be saved is printed at the end" with scenarios {
  with_sample_drill(() => {
    board = start_board()
    scenarios.set_disk_fault(:full)
    board.type_text("c1q")
    expect board.wait_for_exit(1s) == 1
    expect board.terminal_output().contains("ROLL CALL")
  })
}

test "a power cut at any moment keeps what was saved, and the rest is heard again" (delay: u8)
    with scenarios {
  with_sample_drill(() => {
    board = start_board()
    scan(["B,3"])
    board.type_text("c1")
    expect becomes_true(2s, () => scenarios.holds(read_file("drill/timeline.txt"), "Closed"))
    scan(["C,4"])
    scenarios.wait(2ms * delay)
    scenarios.power_loss()

    again = start_board()
    expect shows(again, "CLOSED") and shows(again, "2 accounted for")
  })
}

test "invent makes a folder that the board can run, and never overwrites one" with scenarios {
  with_sample_drill(() => {
    expect run_command("invent new --crew 20").exit_code == 0
    expect shows(start_board("run new"), "17 aboard")  // Two have left, and one has yet to land.
    expect refusal("invent drill").contains("empty")
    expect read_file("drill/crew.csv") == sample_files().crew
    expect run_command("invent tiny --crew 14").exit_code == 2
  })
}

test "an empty folder can still be filled after the board was run there too soon" with scenarios {
  with_sample_drill(() => {
    scenarios.main_host().edit_disk(disk => { disk.folders["new"] = true })
    expect refusal("run new").contains("stations.csv")
    expect run_command("invent new").exit_code == 0
  })
}

test "after any refusal, a folder can be filled just when it has no file of the user's"
    with scenarios {
  refused = each("run new", "run new --alarm 2999-01-01T00:00:00Z", "invent new --crew 1")
  theirs = each("", "crew.csv", "journal.json", "other.lock")
  with_sample_drill(() => {
    scenarios.main_host().edit_disk(disk => { disk.folders["new"] = true })
    if theirs != "" { write_file("new/{theirs}", "mine") }
    expect run_command(refused).exit_code != 0
    expect run_command("invent new").exit_code == if theirs == "" { 0 } else { 1 }
  })
}

test "a rehearsal writes its check-ins to the file, and goes on when it's resumed" with scenarios {
  with_sample_drill(() => {
    board = start_board("rehearse new --crew 15")
    expect shows(board, "REHEARSAL")
    board.type_text("q")
    expect board.wait_for_exit(1s) == 0

    again = start_board("run new")
    expect becomes_true(40s, () => screen(again).contains("1 disputed"))
    expect scenarios.holds(read_file("new/checkins.csv"), "P106")
    expect scenarios.holds(read_file("new/timeline.txt"), "REHEARSAL")
  })
}

test "a decision that has been shown survives a power cut straight afterward" with scenarios {
  with_sample_drill(() => {
    board = start_board()
    board.type_text("c1")
    while not screen(board).contains("CLOSED") { scenarios.wait(1ms) }
    scenarios.power_loss()
    expect shows(start_board(), "CLOSED")
  })
}

test "the alarm, or a line that has been shown, survives a power cut and the loss of its file"
    with scenarios {
  (file, line, shown) = each(
    ("checkins.csv", "A,1\n", "1 accounted for"),
    ("flights.csv", "H1,arrived,5\n", "5 aboard"),
    ("checkins.csv", "Z,1\n", "no such station"),
  )

  with_sample_drill(() => {
    first = start_command("run drill", has_terminal: true)
    while not screen(first).contains("aboard") { scenarios.wait(1ms) }
    scenarios.power_loss()
    scenarios.wait(10m)

    board = start_board()
    expect shows(board, "+10:0")
    write_file("drill/{file}", "{time.format(now())},{line}")
    while not screen(board).contains(shown) { scenarios.wait(1ms) }
    scenarios.power_loss()
    write_file("drill/{file}", "")
    expect shows(start_board(), shown)
  })
}

test "a late arrival doesn't revive a check-in after a reopening, even across a restart"
    with scenarios {
  with_sample_drill(() => {
    first = start_board()
    scan(["B,5"])
    expect shows(first, "unexpected")
    first.type_text("c2c2q")
    expect first.wait_for_exit(1s) == 0

    board = start_board()
    write_file("drill/flights.csv", "{time.format(now() - 1h)},H1,arrived,5\n")
    expect shows(board, "5 aboard: 0 accounted for")
    scan(["B,5"])
    expect shows(board, "5 aboard: 1 accounted for")
  })
}

test "a planned departure that has been shown doesn't count after a power cut" with scenarios {
  with_sample_drill(() => {
    first = start_board()
    scan(["A,1", "A,2", "B,3"])
    planned = "{time.format(now() + 70s)},H7,departed,4\n"
    write_file("drill/flights.csv", planned)
    expect shows(first, "4 on H7")
    scenarios.power_loss()
    write_file("drill/flights.csv", planned)
    scenarios.wait(80s)

    board = start_board()
    board.type_text("\r1")
    expect shows(board, "Dismissed") and shows(board, "4 aboard: 3 accounted for, 1 missing")
  })
}

test "the board goes on hearing while a number is typed, and q doesn't quit" with scenarios {
  with_sample_drill(() => {
    board = start_board()
    board.type_text("p21q")
    scan(["B,3"])
    write_file("drill/flights.csv", "{time.format(now())},H1,arrived,5\n")
    expect shows(board, "5 aboard: 1 accounted for") and shows(board, "places: 1_")
    board.type_text("4\r")
    expect shows(board, "now has 14 places, was 2")
    expect read_file("drill/stations.csv") == sample_files().stations

    write_file("drill/stations.csv", sample_files().stations.replace("Galley,2", "Galley,14"))
    expect shows(board, "stations.csv has changed")
  })
}

test "a change of places that has been shown survives a kill or a power cut, with its effects"
    with scenarios {
  is_power_cut = each(false, true)
  with_sample_drill(() => {
    first = start_board()
    first.type_text("c1c3")
    expect shows(first, "NO ROOM")
    first.type_text("p24\r")
    while not screen(first).contains("0/4 in") { scenarios.wait(1ms) }
    if is_power_cut {
      scenarios.power_loss()
    } else {
      first.signal(:kill)
      expect first.wait_for_exit(10s) == 137
    }

    board = start_board()
    scan(["B,1", "B,2", "B,3", "B,4"])
    expect shows(board, "4/4 in") and shows(board, "ALL CLEAR")
    expect (read_file("drill/timeline.txt") else "").count("B Galley now has 4 places, was 2") == 1
    board.type_text("p")
    expect shows(board, "Choose a station")
    expect screen(board)
      .lines()
      .any(row => row.contains("2  B Galley") and row.contains("4 places"))
  })
}

test "a party survives a power cut, falls overdue while the board is off, and calls in"
    with scenarios {
  with_sample_drill(() => {
    write_file("drill/crew.csv", sample_files().crew + "6,Flo,B,yes,search\n7,Gus,C,yes,search\n")
    first = start_board()
    scan(["B,6", "C,7"])
    expect shows(first, "2 accounted for")
    first.type_text("\r6")
    while not screen(first).contains("search party 1") { scenarios.wait(1ms) }
    scenarios.power_loss()
    scenarios.wait(10m)

    board = start_board()
    expect shows(board, "OVERDUE") and shows(board, "0 accounted for")
    expect scenarios.holds(
      read_file("drill/timeline.txt"),
      "+03:00  The party for Ann (1) is OVERDUE",
    )
    board.type_text("\r1")
    expect shows(board, "2 accounted for") and shows(board, "call due +13:0")

    // It needs no key or news to fall overdue again.
    scenarios.wait(3m)
    expect shows(board, "OVERDUE") and shows(board, "0 accounted for")
    expect (read_file("drill/timeline.txt") else "").count("OVERDUE") == 2
  })
}

fn rename(from: Path, to: Path) {
  scenarios.main_host().run_function(() => io.rename(from, to) catch e { panic("{e}") })
}

const csv_files: List<Text> = [
  "stations.csv", "crew.csv", "duties.csv", "flights.csv", "checkins.csv",
]

fn copy_files(from: Str, to: Str, files: [Text]) {
  for file in files {
    write_file("{to}/{file}", (read_file("{from}/{file}") else panic("{file} is there")).bytes)
  }
}

// It's +10:00, and the crew of `two_places_each` have been in since +00:10.
fn all_clear_board() -> HostProcess {
  board = start_board("run drill --alarm {time.format(now() - 10m)}")
  scan(["A,P1", "A,P2", "B,P3", "B,P4", "C,P5"], age: 590s)
  expect shows(board, "ALL CLEAR")
  board
}

test "a board that's left running doesn't take over a new drill under its folder's name"
    with scenarios {
  with_drill(two_places_each(), () => {
    first = all_clear_board()
    rename("drill", "last")
    copy_files("last", "drill", csv_files)
    scenarios.wait(2s)
    for page in ["2", "3", "4", "1"] {
      first.type_text(page)
      scenarios.wait(100ms)
      expect screen(first).contains("can't save") and screen(first).contains("NOT CLEAR")
    }

    second = start_board()
    expect shows(second, "5 missing")
    second.type_text("\x1b[F\r5c1q")
    expect second.wait_for_exit(1s) == 0
    scan(["B,P3"])
    scenarios.wait(1s)
    first.type_text("q")
    expect first.wait_for_exit(1s) == 1

    resumed = start_board()
    for words in [
      "2 accounted for, 3 missing",
      "CLOSED",
      "missing P1",
      "missing P2",
      "missing P4",
    ] {
      expect screen(resumed).words().list().join(" ").contains(words)
    }

    expect scenarios.holds(read_file("drill/timeline.txt"), "Found Ed (P5) injured")
    expect shows(start_board("run last"), " ALL CLEAR: everyone")
  })
}

test "a board carries on when its own folder comes back, and saves what was decided meanwhile"
    with scenarios {
  with_drill(two_places_each(), () => {
    board = all_clear_board()
    rename("drill", "away")
    expect shows(board, "Not saved")
    board.type_text("c1")
    expect shows(board, "CLOSED")
    rename("away", "drill")
    expect becomes_true(2s, () => not screen(board).contains("save"))
    expect shows(board, "Outstanding: 2")
    board.signal(:kill)
    expect board.wait_for_exit(1s) == 137
    expect shows(start_board(), "CLOSED")
  })
}

type Loss = renamed | emptied | emptied_but_for_the_lock | swapped_for_a_copy | copied_over

const drill_files: List<Text> = ["journal.json", "timeline.txt", "checkins.csv"]

// What's left at "drill" has the CSV files, and isn't the running board's own folder.
fn lose_folder(loss: Loss) {
  match loss {
    :renamed | :swapped_for_a_copy => rename("drill", "away")
    :emptied | :emptied_but_for_the_lock => {
      write_file("away/other", "")
      for file in csv_files + ["journal.json", "timeline.txt"] { move("drill", "away", file) }
      if loss is :emptied { move("drill", "away", "board.lock") }
    }
    :copied_over => {
      copy_files("drill", "away", csv_files + drill_files)
      copy_files("other", "drill", drill_files)
    }
  }

  if loss is not :copied_over { copy_files("away", "drill", csv_files) }
  if loss is :swapped_for_a_copy { copy_files("away", "drill", drill_files) }
}

fn bring_folder_back(loss: Loss) {
  if loss is :renamed | :swapped_for_a_copy {
    rename("drill", "newer")
    return rename("away", "drill")
  }

  for file in csv_files + ["journal.json", "timeline.txt"] { move("away", "drill", file) }
  if loss is :emptied { move("away", "drill", "board.lock") }
}

fn move(from: Str, to: Str, file: Str) { rename("./{from}/{file}", "./{to}/{file}") }

fn record() -> List<Text?> { drill_files.map(file => read_file("drill/{file}")) }

// It has the same plan and the same alarm as the one that's begun next, so those can't tell them
// apart.
fn save_another_drill() {
  copy_files("drill", "other", csv_files)
  other = start_board("run other --alarm {time.format(now() - 10m)}")
  other.type_text("c3q")
  expect other.wait_for_exit(1s) == 0
}

test "however its folder is lost, a board neither hears nor saves there until that's back"
    with scenarios {
  loss = each(Loss.all)
  has_rival = loss is :renamed | :emptied | :swapped_for_a_copy and each(false, true)
  with_drill(two_places_each(), () => {
    save_another_drill()
    board = all_clear_board()
    lose_folder(loss)
    scan(["C,X9"])
    if has_rival {
      rival = start_board()
      rival.type_text("c2q")
      expect rival.wait_for_exit(1s) == 0
    }

    theirs = record()
    expect shows(board, "can't save") and shows(board, "NOT CLEAR")
    board.type_text("p17\r")
    scenarios.wait(1s)
    expect record() == theirs and not screen(board).contains("X9")

    bring_folder_back(loss)
    expect shows(board, " ALL CLEAR: everyone") and not screen(board).contains("save")
    expect scenarios.holds(read_file("drill/timeline.txt"), "A Fore now has 7 places")
  })
}

test "a board that's quit just as its folder is lost gives no all clear, and prints its timeline"
    with scenarios {
  loss = each(Loss.all)
  with_drill(two_places_each(), () => {
    save_another_drill()
    board = all_clear_board()
    lose_folder(loss)
    theirs = record()
    board.type_text("q")
    expect board.wait_for_exit(1s) == 1 and record() == theirs
    (_, some(printed)) = board.terminal_output().cut_text("Alarm at") else panic("it printed none")
    expect printed.contains("NOT CLEAR")
  })
}

const most_file_operations = 70

test "wherever a board is held up in its reading or saving, it leaves the next drill alone"
    with scenarios {
  run_as_written()  // The shorter tests above try the same code on damaged files.
  (loss, operation) = (each(Loss.renamed, Loss.emptied), each(1..=most_file_operations))
  with_drill(two_places_each(), () => {
    board = all_clear_board()
    (_, held_up) = sim.pause_at_file_operation(
      operation,
      1m,
      () => {
        board.type_text("c1")
        scenarios.wait(10s)  // The board is only held up for as long as this lasts.
      },
      _ => {
        lose_folder(loss)
        scan(["C,X9"])
        rival = start_board()
        rival.type_text("c2")
        expect shows(rival, "CLOSED")
        record()
      },
    )

    // These operations include the whole of the closure's save, and a poll after it.
    if operation >= most_file_operations - 25 {
      expect scenarios.holds(read_file("away/timeline.txt"), "Closed A")
    }

    theirs = held_up else panic("it was held up")
    expect shows(board, "can't save") and not screen(board).contains("X9")

    // The rival doesn't begin its record while the other board is in the middle of a save there.
    if theirs[0] is not none { expect record() == theirs }
    expect theirs[0] is not none or loss is :emptied
  })
}

test "a folder is still the board's own if just its journal is deleted, or put back from a copy"
    with scenarios {
  is_deleted = each(false, true)
  with_drill(two_places_each(), () => {
    board = all_clear_board()
    write_file("drill/checkins.csv", "{time.Timestamp.of(now() + 1234us)},A,P1\n")
    scenarios.wait(1s)
    copy_files("drill", "backup", ["journal.json"])
    board.type_text("p17\r")
    expect shows(board, "5 free")
    if is_deleted {
      scenarios.remove_file("drill/journal.json")
    } else {
      move("backup", "drill", "journal.json")
    }

    scenarios.wait(1s)
    board.type_text("c3q")
    expect board.wait_for_exit(1s) == 0
    expect shows(start_board(), "CLOSED")
  })
}

test "a rehearsal makes up no check-ins in the drill that takes its folder's name" with scenarios {
  with_sample_drill(() => {
    board = start_board("rehearse new --crew 15")
    rename("new", "last")
    rename("drill", "new")
    scenarios.wait(30s)
    expect shows(board, "can't save") and read_file("new/checkins.csv") == ""
  })
}
