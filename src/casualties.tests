// People who are found injured, from the files to the verdict.
import ./desk { Desk, all_clear, at, down }

// P1 is found injured at +10:40.
fn with_casualty() -> Desk {
  var desk = Desk.new()
  desk.decide(:injured("P1"), "10:40")
  desk
}

test "a casualty is accounted for without a station, and the all clear says so" {
  var desk = with_casualty()
  expect desk.whereabouts("P1") == "casualty, found injured +10:40"
  expect desk.verdict() == "{all_clear}, 1 casualty"
  expect desk.screen().contains("A Fore 1/1 in 3 free")
  expect desk.told_since("10:40") == [
    "+10:40 Found Ann (P1) injured",
    "+10:40 Ann (P1) is accounted for as a casualty",
    "+10:40 ALL CLEAR. 6 aboard: 6 accounted for, 0 missing, 0 disputed, 1 casualty",
  ]

  desk.decide(:injured("P6"), "10:50")
  desk.restart("11:00")
  expect desk.verdict() == "{all_clear}, 2 casualties" and desk.tally().heads == 4
  expect desk.review().contains("Flo (P6)  accounted for  casualty, found injured +10:50\n")
}

test "a casualty gives up their place and their duty, and gets no other" {
  var desk = Desk.new()
  for badge in ["P2", "P3"] { desk.decide(:injured(badge), "10:00") }
  desk.decide(:close(2), "10:10")
  expect desk.holders() == "- P4"
  expect desk.person("P2").place is none and desk.person("P3").place is none
}

test "a casualty's place goes to someone who had no room" {
  var desk = Desk.new()
  for station in [1, 2] { desk.decide(:close(station), "10:00") }
  expect desk.person("P5").place is none
  desk.decide(:injured("P1"), "10:10")
  expect desk.person("P5").place == 0
}

test "a casualty whose badge checks in is disputed, until they're found injured again" {
  var desk = with_casualty()
  desk.scan("A,P1", "12:00")
  expect desk.told_since("12:00") == [
    "+12:00 Ann (P1) checked in at A Fore",
    "+12:00 Ann (P1) is disputed: casualty, found injured +10:40, badge seen at A +12:00",
    "+12:00 The all clear is withdrawn",
  ]
  expect desk.person("P1").place is none and desk.tally().heads == 5

  desk.decide(:injured("P1"), "12:30")
  expect desk.verdict() == "{all_clear}, 1 casualty"
  expect desk.whereabouts("P1") == "casualty, found injured +12:30"
}

test "any other ruling, or a flight, ends their being a casualty" {
  var desk = with_casualty()
  if each(false, true) { desk.scan("A,P1", "10:50") }
  ending = each(0..4)
  match ending {
    0 => desk.decide(:confirm("P1", 0), "11:00")
    1 => desk.decide(:discount("P1"), "11:00")
    2 => desk.fly("arrived,P1", "11:00")
    else => desk.fly("departed,P1", "11:00")
  }

  expect desk.status_of("P1").name == ["accounted", "missing", "missing", "ashore"][ending]
  expect desk.person("P1").place == if ending < 3 { some(0) } else { none }
  expect desk.told_since("11:00").has("+11:00 Ann (P1) is no longer a casualty")
  expect not desk.verdict().contains("casualty")
}

test "a check-in counts as usual once a late arrival has ended their being a casualty" {
  var desk = with_casualty()
  desk.scan("A,P1", "12:00")
  desk.fly("arrived,P1", "11:00", heard: "13:00")
  expect desk.verdict() == all_clear
}

test "lines that are dated before they were found change nothing, however late they're heard" {
  var desk = with_casualty()
  if each(false, true) {
    desk.scan("A,P1", "10:39", heard: "59:00")
  } else {
    desk.fly("{each("arrived", "departed")},P1", "10:39", heard: "59:00")
  }

  expect desk.person("P1") == with_casualty().person("P1")
  expect desk.told_since("59:00") is [only] and only.ends_with("(+10:39), too early to count")
}

test "someone who's found injured is aboard, whatever was heard of their flights" {
  var desk = Desk.new()
  desk.fly("departed,P1", "10:00")
  desk.decide(:injured("P1"), "10:40")
  desk.fly("departed,P1", "10:40")
  expect desk.tally().aboard == 6 and desk.person("P1").role == :casualty(at("10:40"))
}

test "the menu for anyone aboard offers Found injured, after the older choices" {
  var desk = Desk.new()
  menu = desk.press("\r")
  expect menu.contains("4 Not seen: throw out") and menu.contains("5 Found injured")
  expect desk.press("5").contains("{all_clear}, 1 casualty")
  expect desk.press("2").contains("accounted for P1 Ann casualty, found injured +00:10")
  expect desk.press(down + "\r5").contains("{all_clear}, 2 casualties")

  desk.fly("departed,P2", "01:00")
  menu_ashore = desk.press("\r")
  expect menu_ashore.contains("Now ashore") and not menu_ashore.contains("Found injured")
}

test "Found injured stays under the cursor if a departure is heard while the menu is open" {
  var desk = Desk.new()
  _ = desk.press("\r" + down.repeat(5))
  desk.fly("departed,P1", "01:00")
  expect desk.press("\r").contains("{all_clear}, 1 casualty")
}
