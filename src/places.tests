// Changing a station's number of places, from the order to the screen.
import json
import ./desk { Desk, all_clear, backspace, down, escape, mustered }
import ./drill { Journal }
import ./samples { two_places_each }

// Each person's station, or a dash, in the order of the crew list.
fn places_of(desk: Desk) -> Text {
  desk.muster().people.map((_, each) => each.place.map(at => ["A", "B", "C"][at]) else "-").join("")
}

test "added places are shown and told, and raise no query" {
  var desk = mustered()
  desk.decide(:set_places(1, 5), "10:00")
  desk.poll("10:01")
  expect desk.screen().contains("B Mid 2/2 in 3 free") and desk.verdict() == all_clear
  expect desk.told_since("10:00") == ["+10:00 B Mid now has 5 places, was 2"]
  expect desk.app.drill.journal.plan == two_places_each()
}

test "an added place goes to someone with no room, turns nobody round, and outlasts a restart" {
  var desk = mustered()
  desk.decide(:close(0), "10:00")
  expect places_of(desk) == "C-BBC"
  desk.decide(:set_places(1, 3), "10:10")
  expect places_of(desk) == "CBBBC" and desk.tally().missing == 2
  expect desk.screen().contains("B Mid 2/3 in FULL")
  expect desk.told_since("10:10") == [
    "+10:10 B Mid now has 3 places, was 2",
    "+10:10 Bo (P2) is missing: sent to B Mid, seen at A +00:10",
  ]

  for line in ["C,P1", "B,P2"] { desk.scan(line, "10:40") }
  expect desk.verdict() == all_clear
  told = desk.told_since("00:00")
  desk.restart("11:00")
  expect desk.screen().contains("B Mid 3/3 in FULL") and desk.verdict() == all_clear
  expect desk.told_since("00:00") == told
}

test "a walk-in who was refused has to check in again once a place is added" {
  var desk = mustered(absent: ["P5"])
  desk.scan("B,P5", "10:00")
  desk.decide(:set_places(1, 3), "10:10")
  expect desk.screen().contains("missing P5 Ed due at C Aft")
  desk.scan("B,P5", "10:20")
  expect desk.screen().contains("B Mid 3/3 in FULL") and desk.verdict() == all_clear
}

test "someone with no room isn't accounted for by a place that's added where they stand" {
  var desk = mustered()
  desk.decide(:close(0), "10:00")
  desk.scan("B,P2", "10:20")
  desk.decide(:set_places(1, 3), "10:30")
  expect desk.screen().contains("missing P2 Bo sent to B Mid, seen at B +10:20")
}

test "a spare place that's taken away is given to nobody" {
  var desk = mustered()
  desk.decide(:set_places(2, 1), "10:00")
  expect desk.screen().contains("C Aft 1/1 in FULL") and desk.verdict() == all_clear
  expect desk.told_since("10:00") == ["+10:00 C Aft now has 1 place, was 2"]
  desk.decide(:close(0), "10:10")
  expect places_of(desk) == "--BBC"
}

test "a closed station can be changed, and stays closed" {
  var desk = mustered()
  desk.decide(:close(0), "10:00")
  desk.decide(:set_places(0, 6), "10:10")
  expect desk.screen().contains("A Fore CLOSED") and places_of(desk) == "C-BBC"
  desk.decide(:reopen(0), "10:20")
  expect desk.screen().contains("A Fore 0/1 in 4 free") and places_of(desk) == "CABBC"
}

test "someone who no longer fits is sent on, and is missing until they check in there" {
  var desk = mustered()
  desk.decide(:set_places(1, 1), "10:00")
  expect desk.screen().contains("B Mid 1/1 in FULL")
  expect desk.verdict() == "NOT CLEAR: 1 still to account for, head count 4"
  expect desk.told_since("10:00") == [
    "+10:00 B Mid now has 1 place, was 2",
    "+10:00 Di (P4) is missing: sent to C Aft, seen at B +00:10",
    "+10:00 The all clear is withdrawn",
  ]

  desk.scan("B,P4", "10:05")
  expect desk.tally().missing == 1
  desk.scan("C,P4", "10:40")
  expect desk.verdict() == all_clear
}

test "putting the number back accounts for nobody who was turned out" {
  var desk = mustered()
  desk.decide(:set_places(1, 0), "10:00")
  expect desk.screen().contains("B Mid 0/0 in FULL") and places_of(desk) == "AAC-C"
  desk.decide(:set_places(1, 2), "10:10")
  expect places_of(desk) == "AACBC" and desk.tally().missing == 2

  // Nor does old news of their arrival bring their check-in back.
  desk.fly("arrived,P4", "00:01", heard: "10:15")
  expect desk.tally().missing == 2
  for line in ["B,P3", "B,P4"] { desk.scan(line, "10:20") }
  expect desk.verdict() == all_clear
}

test "those who haven't arrived make way first, then visitors, and then the last on the list" {
  var desk = mustered(absent: ["P3"])
  desk.decide(:set_places(1, 4), "10:00")
  for line in ["B,P1", "B,P2"] { desk.scan(line, "10:00") }
  desk.decide(:close(0), "10:00")
  desk.decide(:set_places(2, 1), "10:00")
  for (places, left) in [(4, "BBBBC"), (3, "BB-BC"), (2, "B--BC"), (1, "---BC"), (0, "----C")] {
    desk.decide(:set_places(1, places), "10:10")
    expect places_of(desk) == left
  }
}

test "a stray doesn't cost anyone their place when the number is lowered" {
  var desk = mustered()
  desk.scan("C,X", "10:00")
  desk.decide(:set_places(2, 1), "10:10")
  expect places_of(desk) == "AABBC-" and desk.tally().accounted == 5
}

test "a searcher who makes way stays accounted for, and one who was in loses their duty" {
  var desk = Desk.new()
  desk.decide(:search("P1"), "10:00")
  expect desk.holders() == "P2 P4"
  desk.decide(:set_places(1, 1), "10:10")
  expect desk.told_since("10:10") == [
    "+10:10 B Mid now has 1 place, was 4",
    "+10:10 Cy (P3) is accounted for: sent to A Fore, searching for Ann (P1)",
  ]

  desk.decide(:set_places(1, 0), "10:20")
  expect desk.holders() == "P2 -"
}

test "a journal with a number of places that couldn't be typed is refused" {
  var desk = mustered()
  desk.decide(:set_places(1, 9999), "10:00")
  damaged = json.encode(desk.app.drill.journal).replace("9999", each("10000", "-1"))
  expect json.decode<Journal>(damaged) fails _
}

fn places_at_b(desk: Desk) -> Size { desk.muster().stations[1].capacity }

test "p lists the stations with their places, and a number that's typed replaces one" {
  var desk = mustered()
  expect desk.screen().contains("p places")
  desk.decide(:close(0), "10:00")
  desk.decide(:set_places(2, 1), "10:00")
  menu = desk.press("p")
  for row in ["1 A Fore 2 places", "2 B Mid 2 places", "3 C Aft 1 place"] {
    expect menu.contains(row)
  }

  expect desk.press(each("2", "{down}{down}\r")).contains("New number of places: _")
  expect desk.press("5").contains("New number of places: 5_") and places_at_b(desk) == 2
  screen = desk.press("\r")
  expect screen.contains("B Mid 2/4 in 1 free") and not screen.contains("New number")
  expect desk.press("p").contains("2 B Mid 5 places")
}

test "Backspace removes the last digit, and letters and a fifth digit are ignored" {
  var desk = mustered()
  _ = desk.press("p212{backspace}qc4\r")
  expect places_at_b(desk) == 14 and desk.app.page is :overview and desk.app.menu is none
  _ = desk.press("p212345\r")
  expect places_at_b(desk) == 1234
  _ = desk.press("p2{backspace}99999{backspace}0\r")
  expect desk.told_since("10:00").last() == "+10:00 B Mid now has 9990 places, was 1234"
  _ = desk.press("p20\r")
  expect places_at_b(desk) == 0
}

test "Backspace works on a terminal that sends it as Ctrl-H" {
  var desk = mustered()
  expect desk.press("p212\x08").contains("places: 1_")
}

test "a long name doesn't hide a station's number of places" {
  var given = two_places_each()
  given.stations = given.stations.replace("Mid,2", "{"Mid".repeat(30)},1234")
  var desk = Desk.new(given)
  expect desk.press("p").contains("… 1234 places")
}

test "Escape, an empty number and the number that it already has change nothing" {
  var desk = mustered()
  before = desk.app.drill.journal
  for keys in ["p27{escape}", "p2\r", "p22\r", "p2002\r", "p27{backspace}\r", "p\r", "p90"] {
    _ = desk.press(keys)
    expect desk.app.typing is none and desk.app.menu is none
  }

  expect places_at_b(desk) == 2 and desk.app.drill.journal == before
}

test "no other key does anything while a number is being typed" {
  var desk = mustered(absent: ["P1", "P2", "P5"])
  if each(false, true) { _ = desk.press("2") }
  typing = desk.press(down + "p21")
  selected = desk.app.selected
  moves = ["A", "B", "C", "D", "H", "F", "Z", "3~", "5~", "6~"].map(key => "\x1b[{key}")
  for key in moves + ["q", "c", "p", "-", " ", "\t", "٣", "\x15", "\x1b[200~7\x1b[201~"] {
    expect desk.press(key) == typing and desk.app.selected == selected
  }
}

test "a late line doesn't account for someone who was turned out, even after a restart" {
  var desk = mustered()
  desk.decide(:set_places(1, 1), "10:00")
  desk.decide(:set_places(1, 2), "10:10")
  for dated in ["00:12", "10:05"] {
    desk.scan("B,P4", dated, heard: "10:15")
    expect desk.screen().contains("missing P4 Di sent to C Aft, seen at B +{dated}")
    expect desk.verdict() == "NOT CLEAR: 1 still to account for, head count 4"
  }

  desk.restart("10:16")
  expect desk.screen().contains("missing P4 Di sent to C Aft")
  desk.scan("B,P4", "10:20")
  expect desk.verdict() == all_clear
}

test "a late check-in at another station accounts for someone who was turned out" {
  var desk = mustered()
  desk.decide(:set_places(1, 1), "10:00")
  desk.scan("C,P4", "01:40", heard: "10:05")
  expect desk.verdict() == all_clear
}

// P5 was refused at B at +00:20.
fn with_refusal() -> Desk {
  var desk = Desk.new(two_places_each(), absent: ["P5"])
  desk.scan("B,P5", "00:20")
  desk
}

test "neither an old flight nor a late line accounts for a walk-in who was refused" {
  var desk = with_refusal()
  desk.decide(:set_places(1, 3), "10:00")
  desk.fly("arrived,P5", "-1440:00", heard: "10:05")
  expect desk.screen().contains("missing P5 Ed due at C Aft")
  desk.scan("B,P5", "00:22", heard: "10:10")
  expect desk.screen().contains("missing P5 Ed due at C Aft") and desk.tally().heads == 5
  desk.scan("B,P5", "10:20")
  expect desk.verdict() == all_clear
}

test "a line that's too old to account for someone can still raise a dispute" {
  var desk = with_refusal()
  desk.decide(:set_places(1, 3), "10:00")
  desk.scan("A,P5", "00:40", heard: "10:05")
  desk.scan("B,P5", "00:42", heard: "10:10")
  expect desk.status_of("P5") is :disputed
}

test "if room came free some other way, a late check-in counts, but a flight doesn't" {
  var desk = with_refusal()
  desk.fly("departed,P4", "10:00")
  desk.fly("arrived,P5", "-1440:00", heard: "10:05")
  expect desk.screen().contains("missing P5 Ed due at C Aft")
  desk.scan("B,P5", "00:22", heard: "10:10")
  expect desk.verdict() == all_clear
}

test "a line from before a change of places counts for someone who wasn't turned away" {
  var desk = mustered(absent: ["P4"])
  desk.decide(:set_places(1, 3), "10:00")
  desk.scan("B,P4", "00:12", heard: "10:05")
  expect desk.verdict() == all_clear
}

test "a closure turns people out, so a line from before the places changed doesn't bring them in" {
  var desk = mustered()
  desk.decide(:close(2), "10:00")
  desk.decide(:reopen(2), "10:01")
  desk.decide(:set_places(2, 3), "10:20")
  desk.scan("C,P5", "10:10", heard: "10:21")
  expect desk.screen().contains("missing P5 Ed due at C Aft")
  desk.scan("C,P5", "10:30")
  expect desk.verdict() == all_clear
}
