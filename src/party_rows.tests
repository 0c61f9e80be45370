// Search parties on the screen, which is 80 columns wide.
import ./desk { Desk, all_clear, down, end, home, platform }
import ./plan { PlanFiles }
import ./samples { two_places_each }

// The rows of Outstanding, without the panel's border.
fn Desk.rows(edit self) -> List<Text> {
  (_, some(below)) = @screen().cut_text("Whereabouts") else return []
  below.cut_text("╰").0
    .lines()[1..]
    .map(row => copy row.replace("│", "").trim())
    .filter(row => not row.is_empty())
}

test "a missing person's menu sends a party, which has a row at the top, and is then not offered" {
  var desk = Desk.new()
  desk.scan("Z,P1", "10:00")
  expect desk.press(down + "\r").contains("6 Send a search party")
  _ = desk.press("6")
  expect desk.rows() is [party, query, missing]
    and party == "search party P1 Ann call due +13:00, out: P5, P3"
    and query.starts_with("query")
    and missing == "missing P1 Ann due at A Fore"

  menu = desk.press("\r")
  expect menu.contains("5 Found injured") and not menu.contains("Send a search party")
}

test "a party is offered for someone who's disputed, but not for anyone who's found or ashore" {
  var desk = Desk.new()
  match each(0..4) {
    0 => desk.scan("A,P1", "10:00")
    1 => desk.decide(:injured("P1"), "10:00")
    2 => desk.fly("departed,P1", "10:00")
    else => {
      for line in ["A,P1", "B,P1"] { desk.scan(line, "10:00") }
    }
  }

  expect desk.press("2\r").contains("Send a search party") == (desk.status_of("P1") is :disputed)
}

test "the screen says why nobody went, on either list, until something else is opened" {
  var desk = Desk.new(absent: ["P1", "P4"])
  why = "\nNobody was sent for Ann (P1): it takes two, and only Ed (P5) can be spared\n"
  expect desk.press("{each("1", "2")}\r6").contains(why)
  expect not desk.press(each("\r", "3")).contains(why)
  expect desk.person("P5").is_at_station() and desk.holders() == "P2 P3"
}

test "nobody goes, and nobody is found injured, if the person checks in while their menu is open" {
  var desk = Desk.new()
  _ = desk.press("\r" + down.repeat(6))
  desk.scan("A,P1", "10:00")
  expect desk.press("\r").contains("Nobody was sent for Ann (P1): they aren't missing or disputed")
  expect desk.verdict() == all_clear
}

test "a party is OVERDUE as soon as the screen's clock says so, and Enter takes its call" {
  var desk = Desk.new()
  desk.decide(:search("P1"), "10:00")
  desk.scan("A,P1", "10:30")
  expect desk.rows() == ["party RECALL P1 Ann call due +13:00, out: P5, P3"]

  desk.wait_until("13:00")
  expect desk.rows() == [
    "party OVERDUE P1 Ann call due +13:00, out: P5, P3",
    "missing P3 Cy due at B Mid, searching for Ann (P1)",
    "missing P5 Ed due at C Aft, searching for Ann (P1)",
  ]

  menu = desk.press(home + "\r")
  for words in ["For Ann (P1)", "OVERDUE: call due +13:00, out: Ed (P5), Cy (P3)", "1 Called in"] {
    expect menu.contains(words)
  }

  _ = desk.press("1")
  desk.scan("B,P3", "13:10")
  expect desk.rows() == ["party RECALL P1 Ann call due +16:00, out: P5"]
}

test "overdue parties come first, and a call is for its own party alone" {
  crew = platform().crew + "P7,Gus,A,yes,search\nP8,Hal,C,yes,search\n"
  var desk = Desk.new(PlanFiles { ..platform(), crew }, absent: ["P1", "P6"])
  desk.decide(:search("P1"), "10:00")
  desk.decide(:search("P6"), "10:10")
  desk.decide(:called_in(0), "12:00")
  desk.poll("13:10")
  expect desk.rows()[..2] == [
    "party OVERDUE P6 Flo call due +13:10, out: P8, P3",
    "search party P1 Ann call due +15:00, out: P5, P7",
  ]
}

test "two parties hold back the all clear after both people have been found" {
  var given = two_places_each()
  for own in ["A", "B"] {
    given.crew = given.crew.replace("{own},yes,", "{own},yes,search")
  }

  given.crew += "P6,Flo,C,yes,\n"
  var desk = Desk.new(given, absent: ["P5", "P6"])
  for badge in ["P5", "P6"] { desk.decide(:search(badge), "10:00") }
  desk.scan("C,P5 C,P6", "10:10")
  expect desk.screen().contains("6 aboard: 6 accounted for")
  expect desk.screen().lines()[1] == "NOT CLEAR: 2 search parties are still out"
  expect desk.rows() == [
    "party RECALL P5 Ed call due +13:00, out: P1, P2",
    "party RECALL P6 Flo call due +13:00, out: P3, P4",
  ]
}

test "a party can come back while its menu is open" {
  var desk = Desk.new()
  desk.decide(:search("P1"), "10:00")
  _ = desk.press(home + "\r")
  for line in ["B,P3", "C,P5"] { desk.scan(line, "11:00") }
  expect desk.screen().contains("party back: nobody is out")
  _ = desk.press("1")
  expect desk.rows() == ["missing P1 Ann due at A Fore"]
}

test "long badges and names hide neither word, nor a searcher's place, and Enter shows the rest" {
  long = "W".repeat(18)
  name = "Alexandra Featherstonehaugh"
  crew = platform().crew.replace("P", "{long}P").replace("Ann", name)
  var desk = Desk.new(PlanFiles { ..platform(), crew, duties: "team,skill,badge\n" }, ["{long}P1"])
  desk.decide(:search("{long}P1"), "10:00")
  desk.scan("A,{long}P1", "10:30")
  expect desk.rows()[0].starts_with("party RECALL {long}P1")
  desk.poll("13:00")
  expect desk.rows()[0].starts_with("party OVERDUE {long}P1")
  expect desk.rows()[1].contains("{long}P2 Bo due at A")

  menu = desk.press(home + "\r")
  for words in [name, "({long}P1)", "({long}P5)", "({long}P2)", "call due +13:00"] {
    expect menu.contains(words)
  }
}

// H0 to H31. The first `searchers` of them have the skill, and have checked in.
fn long_list(searchers: Int) -> Desk {
  var given = PlanFiles {
    stations: platform().stations.replace(",4,", ",20,"),
    crew: "badge,name,station,aboard,skills\n",
    duties: "team,skill,badge\n",
  }

  for hand in 0..32 {
    skill = if hand < searchers { "search" } else { "" }
    given.crew += "H{hand},Hand,{["A", "B", "C"][hand % 3]},yes,{skill}\n"
  }

  absent = List.filled_by(32 - searchers, index => "H{searchers + index}")
  Desk.new(given, absent.map(badge => badge[..]))
}

test "every page says that a party is overdue, though its row is out of view, until it calls in" {
  var desk = long_list(searchers: 2)
  desk.poll("10:00")
  _ = desk.press(end + "\r6")
  for line in ["C,H2", "A,H3", "B,H4"] { desk.scan(line, "13:00") }
  for page in ["", "2", "3", "4", "1"] {
    expect desk.press(page).lines()[2] == "1 search party is OVERDUE"
  }

  expect not desk.press(home + "\r1").lines()[2].contains("OVERDUE")
}

type Hand = Int where 0 <= it <= 7
type Minutes = Int where 1 <= it <= 3
type Happening = send(Hand) | call(u8) | come_back(Hand) | wait(Minutes) | turn_page(u8) | scroll

test "whatever page is shown and however it's scrolled, it counts the overdue parties" (
  happenings: List<Happening>,
) {
  var desk = long_list(searchers: 8), minute = 10, last_calls = List<Int>()
  for happening in [:send(0), :send(1)] + happenings.first_items(20) {
    clock = "{minute}:00"
    match happening {
      :send(hand) => {
        desk.decide(:search("H{31 - hand}"), clock)
        last_calls.grow_to(desk.muster().parties.size, minute)
      }
      :call(pick) => {
        desk.decide(:called_in(pick % last_calls.size), clock)
        last_calls[pick % last_calls.size] = minute
      }
      :come_back(hand) => desk.scan("A,H{hand}", clock)
      :wait(minutes) => {
        minute += minutes
        desk.wait_until("{minute}:00")
      }
      :turn_page(page) => _ = desk.press("{1 + page % 4}")
      :scroll => _ = desk.press(end)
    }

    var overdue = 0
    for party, called in last_calls {
      if minute - called >= 3 and not desk.muster().still_out(party).is_empty() { overdue += 1 }
    }

    under_banner = copy desk.screen().lines()[2]
    match overdue {
      0 => expect under_banner.starts_with("╭")
      1 => expect under_banner == "1 search party is OVERDUE"
      else => expect under_banner == "{overdue} search parties are OVERDUE"
    }
  }
}
