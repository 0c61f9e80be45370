// A running board whose folder is moved, replaced or emptied, on a simulated machine.
import io
import sim
import time
import server/scenarios { becomes_true, read_file, write_file }
import ./desk { end }
import ./machine {
  add_scans, all_clear_board, scanner_time, screen, shows, start_board, with_drill,
  with_sample_drill,
}
import ./samples { two_places_each }

fn rename(from: Path, to: Path) {
  scenarios.main_host().run_function(() => io.rename(from, to) catch e { panic("{e}") })
}

const csv_files: List<Text> = [
  "stations.csv", "crew.csv", "duties.csv", "flights.csv", "checkins.csv",
]

fn copy_files(from: Str, to: Str, files: [Text]) {
  for file in files {
    write_file("{to}/{file}", (read_file("{from}/{file}") else panic("{file} is there")).bytes)
  }
}

test "a board that's left running doesn't take over a new drill under its folder's name"
    with scenarios {
  with_drill(two_places_each(), () => {
    first = all_clear_board()
    rename("drill", "last")
    copy_files("last", "drill", csv_files)
    scenarios.wait(2s)
    for page in ["2", "3", "4", "1"] {
      first.type_text(page)
      scenarios.wait(100ms)
      expect screen(first).contains("can't save") and screen(first).contains("NOT CLEAR")
    }

    second = start_board()
    expect shows(second, "5 missing")
    second.type_text(end + "\r5c1q")
    expect second.wait_for_exit(1s) == 0
    add_scans("B,P3")
    scenarios.wait(1s)
    first.type_text("q")
    expect first.wait_for_exit(1s) == 1

    resumed = start_board()
    for words in [
      "2 accounted for, 3 missing",
      "CLOSED",
      "missing P1",
      "missing P2",
      "missing P4",
    ] {
      expect screen(resumed).words().list().join(" ").contains(words)
    }

    expect scenarios.holds(read_file("drill/timeline.txt"), "Found Ed (P5) injured")
    expect shows(start_board("run last"), " ALL CLEAR: everyone")
  })
}

test "a board carries on when its own folder comes back, and saves what was decided meanwhile"
    with scenarios {
  with_drill(two_places_each(), () => {
    board = all_clear_board()
    rename("drill", "away")
    expect shows(board, "Not saved")
    board.type_text("c1")
    expect shows(board, "CLOSED")
    rename("away", "drill")
    expect becomes_true(2s, () => not screen(board).contains("save"))
    expect shows(board, "Outstanding: 2")
    board.signal(:kill)
    expect board.wait_for_exit(1s) == 137
    expect shows(start_board(), "CLOSED")
  })
}

type Loss = renamed | emptied | emptied_but_for_the_lock | swapped_for_a_copy | copied_over

const drill_files: List<Text> = ["journal.json", "timeline.txt", "checkins.csv"]

// What's left at "drill" has the CSV files, and isn't the running board's own folder.
fn lose_folder(loss: Loss) {
  match loss {
    :renamed | :swapped_for_a_copy => rename("drill", "away")
    :emptied | :emptied_but_for_the_lock => {
      write_file("away/other", "")
      for file in csv_files + ["journal.json", "timeline.txt"] { move("drill", "away", file) }
      if loss is :emptied { move("drill", "away", "board.lock") }
    }
    :copied_over => {
      copy_files("drill", "away", csv_files + drill_files)
      copy_files("other", "drill", drill_files)
    }
  }

  if loss is not :copied_over { copy_files("away", "drill", csv_files) }
  if loss is :swapped_for_a_copy { copy_files("away", "drill", drill_files) }
}

fn bring_folder_back(loss: Loss) {
  if loss is :renamed | :swapped_for_a_copy {
    rename("drill", "newer")
    return rename("away", "drill")
  }

  for file in csv_files + ["journal.json", "timeline.txt"] { move("away", "drill", file) }
  if loss is :emptied { move("away", "drill", "board.lock") }
}

fn move(from: Str, to: Str, file: Str) { rename("./{from}/{file}", "./{to}/{file}") }

fn record() -> List<Text?> { drill_files.map(file => read_file("drill/{file}")) }

// It has the same plan and the same alarm as the one that's begun next, so those can't tell them
// apart.
fn save_another_drill() {
  copy_files("drill", "other", csv_files)
  other = start_board("run other --alarm {time.format(scanner_time() - 10m)}")
  other.type_text("c3q")
  expect other.wait_for_exit(1s) == 0
}

test "however its folder is lost, a board neither hears nor saves there until that's back"
    with scenarios {
  loss = each(Loss.all)
  has_rival = loss is :renamed | :emptied | :swapped_for_a_copy and each(false, true)
  with_drill(two_places_each(), () => {
    save_another_drill()
    board = all_clear_board()
    lose_folder(loss)
    add_scans("C,X9")
    if has_rival {
      rival = start_board()
      rival.type_text("c2q")
      expect rival.wait_for_exit(1s) == 0
    }

    theirs = record()
    expect shows(board, "can't save") and shows(board, "NOT CLEAR")
    board.type_text("p17\r")
    scenarios.wait(1s)
    expect record() == theirs and not screen(board).contains("X9")

    bring_folder_back(loss)
    expect shows(board, " ALL CLEAR: everyone") and not screen(board).contains("save")
    expect scenarios.holds(read_file("drill/timeline.txt"), "A Fore now has 7 places")
  })
}

test "a board that's quit just as its folder is lost gives no all clear, and prints its timeline"
    with scenarios {
  loss = each(Loss.all)
  with_drill(two_places_each(), () => {
    save_another_drill()
    board = all_clear_board()
    lose_folder(loss)
    theirs = record()
    board.type_text("q")
    expect board.wait_for_exit(1s) == 1 and record() == theirs
    (_, some(printed)) = board.terminal_output().cut_text("Alarm at") else panic("it printed none")
    expect printed.contains("NOT CLEAR")
  })
}

test "a board whose lock is deleted saves nothing more, and prints its timeline" with scenarios {
  with_drill(two_places_each(), () => {
    board = all_clear_board()
    scenarios.remove_file("drill/board.lock")
    expect shows(board, "can't save") and shows(board, "NOT CLEAR")
    board.type_text("c1q")
    expect board.wait_for_exit(1s) == 1
    (_, some(printed)) = board.terminal_output().cut_text("Alarm at") else panic("it printed none")
    expect printed.contains("Closed A Fore")

    again = start_board()
    expect shows(again, " ALL CLEAR: everyone") and not screen(again).contains("CLOSED")
  })
}

const most_file_operations = 70

test "wherever a board is held up in its reading or saving, it leaves the next drill alone"
    with scenarios {
  run_as_written()  // The shorter tests above try the same code on damaged files.
  (loss, operation) = (each(Loss.renamed, Loss.emptied), each(1..=most_file_operations))
  with_drill(two_places_each(), () => {
    board = all_clear_board()
    (_, held_up) = sim.pause_at_file_operation(
      operation,
      1m,
      () => {
        board.type_text("c1")
        scenarios.wait(10s)  // The board is only held up for as long as this lasts.
      },
      _ => {
        lose_folder(loss)
        add_scans("C,X9")
        rival = start_board()
        rival.type_text("c2")
        expect shows(rival, "CLOSED")
        record()
      },
    )

    // These operations include the whole of the closure's save, and a poll after it.
    if operation >= most_file_operations - 25 {
      expect scenarios.holds(read_file("away/timeline.txt"), "Closed A")
    }

    theirs = held_up else panic("it was held up")
    expect shows(board, "can't save") and not screen(board).contains("X9")

    // The rival doesn't begin its record while the other board is in the middle of a save there.
    if theirs[0] is not none { expect record() == theirs }
    expect theirs[0] is not none or loss is :emptied
  })
}

test "a folder is still the board's own if just its journal is deleted, or put back from a copy"
    with scenarios {
  is_deleted = each(false, true)
  with_drill(two_places_each(), () => {
    board = all_clear_board()
    write_file("drill/checkins.csv", "{time.Timestamp.of(scanner_time() + 1234us)},A,P1\n")
    scenarios.wait(1s)
    copy_files("drill", "backup", ["journal.json"])
    board.type_text("p17\r")
    expect shows(board, "5 free")
    if is_deleted {
      scenarios.remove_file("drill/journal.json")
    } else {
      move("backup", "drill", "journal.json")
    }

    scenarios.wait(1s)
    board.type_text("c3q")
    expect board.wait_for_exit(1s) == 0
    expect shows(start_board(), "CLOSED")
  })
}

test "a rehearsal makes up no check-ins in the drill that takes its folder's name" with scenarios {
  with_sample_drill(() => {
    board = start_board("rehearse new --crew 15")
    rename("new", "last")
    rename("drill", "new")
    scenarios.wait(30s)
    expect shows(board, "can't save") and read_file("new/checkins.csv") == ""
  })
}
