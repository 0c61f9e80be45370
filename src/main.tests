// These tests run the real main on a simulated machine. Those of a lost folder are in
// own_folder.tests.
import server/scenarios { becomes_true, read_file, run_command, start_command, write_file }
import ./machine { add_scans, refusal, screen, shows, start_board, with_drill, with_sample_drill }
import ./samples { sample_files, two_places_each }

test "the board follows the file of check-ins to the all clear" with scenarios {
  with_sample_drill(() => {
    board = start_board()
    add_scans("A,1 A,2 B,3")
    expect shows(board, "3 accounted for, 1 missing")
    add_scans("C,4")
    expect shows(board, "ALL CLEAR")
    board.type_text("q")
    expect board.wait_for_exit(1s) == 0
  })
}

test "earlier check-ins count only if the alarm was earlier still" with scenarios {
  is_late = each(false, true)
  with_sample_drill(() => {
    add_scans("A,1", age: 1m)
    board =
      start_board("run drill" + if is_late { " --alarm {time.format(now() - 2m)}" } else { "" })
    expect shows(board, if is_late { "1 accounted for" } else { "0 accounted for" })
  })
}

test "quitting prints the verdict, and the drill resumes with its own alarm but no other"
    with scenarios {
  with_drill(two_places_each(), () => {
    alarm = now() - 10m
    board = start_board("run drill --alarm {time.format(alarm)}")
    add_scans("A,P1 A,P2 B,P3 B,P4", age: 590s)
    expect shows(board, "4 accounted for")
    board.type_text("q")
    expect board.wait_for_exit(1s) == 0
    expect board.terminal_output().replace("\r", "").ends_with("""
      NOT CLEAR: 1 still to account for, head count 4
      The timeline is in timeline.txt, in the drill's folder.

      """)

    journal = read_file("drill/journal.json")
    expect refusal("run drill --alarm {time.format(alarm + 1m)}")
      .contains("that drill has already begun")
    expect journal is not none and read_file("drill/journal.json") == journal
    write_file("drill/checkins.csv", "")
    expect shows(start_board("run drill --alarm {time.format(alarm)}"), "4 accounted for")
  })
}

test "a second board on the same folder is refused" with scenarios {
  with_sample_drill(() => {
    _ = start_board()
    expect refusal() == "muster: another board is running in that folder\n"
  })
}

test "it says why it can't start, and leaves a damaged journal alone" with scenarios {
  with_sample_drill(() => {
    expect refusal().contains("can't use the terminal") and read_file("drill/journal.json") is none
    expect refusal("run nowhere").contains("no such file or folder")
    expect refusal("run drill --alarm 2999-01-01T00:00:00Z") == "muster: --alarm is in the future\n"
    write_file("drill/crew.csv", sample_files().crew + "1,Twin,A,yes,\n")
    expect refusal() == "muster: crew.csv, line 7: 1 is listed twice\n"
    write_file("drill/journal.json", "shopping list")
    expect refusal().contains("journal.json is damaged")
    expect read_file("drill/journal.json") == "shopping list"
  })
}

test "a full disk is reported, and the save is tried again" with scenarios {
  with_sample_drill(() => {
    board = start_board()
    add_scans("A,1")
    scenarios.set_disk_fault(:full)
    expect shows(board, "Not saved") and shows(board, "1 accounted for")
    scenarios.set_disk_fault(:ok)
    expect becomes_true(2s, () => not screen(board).contains("Not saved"))
    expect scenarios.holds(read_file("drill/journal.json"), "check_in")
  })
}

test "after a kill, a signal or Ctrl-C, the drill carries on where it was" with scenarios {
  stop = each(0..3)
  with_sample_drill(() => {
    first = start_board()
    add_scans("B,3")
    first.type_text("c1")
    expect shows(first, "CLOSED") and shows(first, "1 accounted for")
    if stop == 2 {
      first.type_text("\x03")
    } else {
      first.signal(if stop == 0 { :kill } else { :term })
    }

    expect first.wait_for_exit(10s) == [137, 143, 130][stop]

    scenarios.wait(10m)
    add_scans("C,4", age: 5m)
    second = start_board()
    expect shows(second, "+10:0") and shows(second, "CLOSED") and shows(second, "2 accounted for")
  })
}

test "a decision just before a quit or a signal is on the saved timeline" with scenarios {
  is_signal = each(false, true)
  with_sample_drill(() => {
    board = start_board()
    board.type_text("c1")
    scenarios.wait(10ms)
    if is_signal { board.signal(:term) } else { board.type_text("q") }
    expect board.wait_for_exit(10s) == if is_signal { 143 } else { 0 }
    expect scenarios.holds(read_file("drill/timeline.txt"), "Closed A Forward")
  })
}

test "a timeline that can't be saved is printed at the end" with scenarios {
  with_sample_drill(() => {
    board = start_board()
    scenarios.set_disk_fault(:full)
    board.type_text("c1q")
    expect board.wait_for_exit(1s) == 1
    expect board.terminal_output().contains("ROLL CALL")
  })
}

test "a power cut at any moment keeps what was saved, and the rest is heard again" (delay: u8)
    with scenarios {
  with_sample_drill(() => {
    board = start_board()
    add_scans("B,3")
    board.type_text("c1")
    expect becomes_true(2s, () => scenarios.holds(read_file("drill/timeline.txt"), "Closed"))
    add_scans("C,4")
    scenarios.wait(2ms * delay)
    scenarios.power_loss()

    again = start_board()
    expect shows(again, "CLOSED") and shows(again, "2 accounted for")
  })
}

test "invent makes a folder that the board can run, and never overwrites one" with scenarios {
  with_sample_drill(() => {
    expect run_command("invent new --crew 20").exit_code == 0
    expect shows(start_board("run new"), "17 aboard")  // Two have left, and one has yet to land.
    expect refusal("invent drill").contains("empty")
    expect read_file("drill/crew.csv") == sample_files().crew
    expect run_command("invent tiny --crew 14").exit_code == 2
  })
}

test "an empty folder can still be filled after the board was run there too soon" with scenarios {
  with_sample_drill(() => {
    scenarios.main_host().edit_disk(disk => { disk.folders["new"] = true })
    expect refusal("run new").contains("stations.csv")
    expect run_command("invent new").exit_code == 0
  })
}

test "after any refusal, a folder can be filled just when it has no file of the user's"
    with scenarios {
  refused = each("run new", "run new --alarm 2999-01-01T00:00:00Z", "invent new --crew 1")
  theirs = each("", "crew.csv", "journal.json", "other.lock")
  with_sample_drill(() => {
    scenarios.main_host().edit_disk(disk => { disk.folders["new"] = true })
    if theirs != "" { write_file("new/{theirs}", "mine") }
    expect run_command(refused).exit_code != 0
    expect run_command("invent new").exit_code == if theirs == "" { 0 } else { 1 }
  })
}

test "a rehearsal writes its check-ins to the file, and goes on when it's resumed" with scenarios {
  with_sample_drill(() => {
    board = start_board("rehearse new --crew 15")
    expect shows(board, "REHEARSAL")
    board.type_text("q")
    expect board.wait_for_exit(1s) == 0

    again = start_board("run new")
    expect becomes_true(40s, () => screen(again).contains("1 disputed"))
    expect scenarios.holds(read_file("new/checkins.csv"), "P106")
    expect scenarios.holds(read_file("new/timeline.txt"), "REHEARSAL")
  })
}

test "a decision that has been shown survives a power cut straight afterward" with scenarios {
  with_sample_drill(() => {
    board = start_board()
    board.type_text("c1")
    while not screen(board).contains("CLOSED") { scenarios.wait(1ms) }
    scenarios.power_loss()
    expect shows(start_board(), "CLOSED")
  })
}

test "the alarm, or a line that has been shown, survives a power cut and the loss of its file"
    with scenarios {
  (file, line, shown) = each(
    ("checkins.csv", "A,1\n", "1 accounted for"),
    ("flights.csv", "H1,arrived,5\n", "5 aboard"),
    ("checkins.csv", "Z,1\n", "no such station"),
  )

  with_sample_drill(() => {
    first = start_command("run drill", has_terminal: true)
    while not screen(first).contains("aboard") { scenarios.wait(1ms) }
    scenarios.power_loss()
    scenarios.wait(10m)

    board = start_board()
    expect shows(board, "+10:0")
    write_file("drill/{file}", "{time.format(now())},{line}")
    while not screen(board).contains(shown) { scenarios.wait(1ms) }
    scenarios.power_loss()
    write_file("drill/{file}", "")
    expect shows(start_board(), shown)
  })
}

test "a late arrival doesn't revive a check-in after a reopening, even across a restart"
    with scenarios {
  with_sample_drill(() => {
    first = start_board()
    add_scans("B,5")
    expect shows(first, "unexpected")
    first.type_text("c2c2q")
    expect first.wait_for_exit(1s) == 0

    board = start_board()
    write_file("drill/flights.csv", "{time.format(now() - 1h)},H1,arrived,5\n")
    expect shows(board, "5 aboard: 0 accounted for")
    add_scans("B,5")
    expect shows(board, "5 aboard: 1 accounted for")
  })
}

test "a planned departure that has been shown doesn't count after a power cut" with scenarios {
  with_sample_drill(() => {
    first = start_board()
    add_scans("A,1 A,2 B,3")
    planned = "{time.format(now() + 70s)},H7,departed,4\n"
    write_file("drill/flights.csv", planned)
    expect shows(first, "4 on H7")
    scenarios.power_loss()
    write_file("drill/flights.csv", planned)
    scenarios.wait(80s)

    board = start_board()
    board.type_text("\r1")
    expect shows(board, "Dismissed") and shows(board, "4 aboard: 3 accounted for, 1 missing")
  })
}

test "the board goes on hearing while a number is typed, and q doesn't quit" with scenarios {
  with_sample_drill(() => {
    board = start_board()
    board.type_text("p21q")
    add_scans("B,3")
    write_file("drill/flights.csv", "{time.format(now())},H1,arrived,5\n")
    expect shows(board, "5 aboard: 1 accounted for") and shows(board, "places: 1_")
    board.type_text("4\r")
    expect shows(board, "now has 14 places, was 2")
    expect read_file("drill/stations.csv") == sample_files().stations

    write_file("drill/stations.csv", sample_files().stations.replace("Galley,2", "Galley,14"))
    expect shows(board, "stations.csv has changed")
  })
}

test "a change of places that has been shown survives a kill or a power cut, with its effects"
    with scenarios {
  is_power_cut = each(false, true)
  with_sample_drill(() => {
    first = start_board()
    first.type_text("c1c3")
    expect shows(first, "NO ROOM")
    first.type_text("p24\r")
    while not screen(first).contains("0/4 in") { scenarios.wait(1ms) }
    if is_power_cut {
      scenarios.power_loss()
    } else {
      first.signal(:kill)
      expect first.wait_for_exit(10s) == 137
    }

    board = start_board()
    add_scans("B,1 B,2 B,3 B,4")
    expect shows(board, "4/4 in") and shows(board, "ALL CLEAR")
    expect (read_file("drill/timeline.txt") else "").count("B Galley now has 4 places, was 2") == 1
    board.type_text("p")
    expect shows(board, "Choose a station")
    expect screen(board)
      .lines()
      .any(row => row.contains("2  B Galley") and row.contains("4 places"))
  })
}

test "a party survives a power cut, falls overdue while the board is off, and calls in"
    with scenarios {
  with_sample_drill(() => {
    write_file("drill/crew.csv", sample_files().crew + "6,Flo,B,yes,search\n7,Gus,C,yes,search\n")
    first = start_board()
    add_scans("B,6 C,7")
    expect shows(first, "2 accounted for")
    first.type_text("\r6")
    while not screen(first).contains("search party 1") { scenarios.wait(1ms) }
    scenarios.power_loss()
    scenarios.wait(10m)

    board = start_board()
    expect shows(board, "OVERDUE") and shows(board, "0 accounted for")
    expect scenarios.holds(
      read_file("drill/timeline.txt"),
      "+03:00  The party for Ann (1) is OVERDUE",
    )
    board.type_text("\r1")
    expect shows(board, "2 accounted for") and shows(board, "call due +13:0")

    // It needs no key or news to fall overdue again.
    scenarios.wait(3m)
    expect shows(board, "OVERDUE") and shows(board, "0 accounted for")
    expect (read_file("drill/timeline.txt") else "").count("OVERDUE") == 2
  })
}
