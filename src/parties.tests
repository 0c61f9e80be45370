// Search parties, from the files to the verdict.
import random
import ./board { Order }
import ./desk { Desk, all_clear, at, clock, platform }
import ./muster { Tally }
import ./plan { PlanFiles }
import ./search { Standing, standing }

// P5 and P3 are sent for P1 at +10:00.
fn with_party() -> Desk {
  var desk = Desk.new()
  desk.decide(:search("P1"), "10:00")
  desk
}

fn Desk.out(self) -> List<Text> {
  @muster().parties_out().flat_map(party => @muster().still_out(party))
}

fn Desk.standing(self) -> Standing { standing(@muster(), 0) }
fn Desk.call_due(self) -> Moment? { @muster().search_of(0)?.call_due }

test "searchers stay accounted for and keep their places, but aren't in and hold no duty" {
  var desk = with_party()
  expect desk.out() == ["P5", "P3"] and desk.holders() == "P2 P4"
  expect desk.tally()
    == Tally { aboard: 6, accounted: 5, missing: 1, disputed: 0, strays: 0, heads: 3 }
  expect desk.screen().contains("B Mid 1/2 in 2 free")
    and desk.screen().contains("C Aft 1/2 in 2 free")
  expect desk.whereabouts("P3") == "due at B Mid, searching for Ann (P1)"
  expect desk.told_since("10:00") == [
    "+10:00 Sent Ed (P5) and Cy (P3) to search for Ann (P1)",
    "+10:00 Di (P4) stands in for Fire: fire",
  ]
}

test "with no duties, those with the fewest skills go, in the crew list's order" {
  var desk = Desk.new(PlanFiles { ..platform(), duties: "team,skill,badge\n" })
  desk.decide(:search("P1"), "10:00")
  expect desk.out() == ["P5", "P2"]
}

test "if two can't be found nobody goes, and the timeline says why" {
  (absent, reason) = each(
    ("P1 P4", "it takes two, and only Ed (P5) can be spared"),
    ("P1 P4 P5", "no searcher can be spared without leaving a duty vacant"),
    ("P1 P2 P3 P5", "nobody at a station has the search skill"),
    ("P6", "they aren't missing or disputed"),
  )

  var desk = Desk.new(absent: absent.words().list())
  before = desk.app.drill.board
  desk.decide(:search("P1"), "10:00")
  expect desk.muster() == before.muster and desk.app.drill.board.roster == before.roster
  expect desk.told_since("10:00") == ["+10:00 Nobody was sent for Ann (P1): {reason}"]
}

test "there's only one party out for a person at a time, and another can follow it" {
  var desk = Desk.new(PlanFiles {
    ..platform(),
    crew: platform().crew + "P7,Gus,A,yes,search\nP8,Hal,C,yes,search\n",
  })

  for when in ["10:00", "10:10"] { desk.decide(:search("P1"), when) }
  expect desk.out() == ["P5", "P7"]
  expect desk.told_since("10:10")
    == ["+10:10 Nobody was sent for Ann (P1): a party is already out for them"]

  for badge in ["P5", "P7"] { desk.decide(:discount(badge), "10:20") }
  desk.decide(:search("P1"), "10:30")
  expect desk.out() == ["P8", "P3"]
}

test "there's no all clear until both searchers are back" {
  var desk = with_party()
  desk.scan("A,P1", "10:30")
  expect desk.tally().accounted == 6 and desk.verdict() == "NOT CLEAR: 1 search party is still out"
  desk.scan("B,P3", "10:50")
  expect desk.out() == ["P5"] and desk.holders() == "P2 P3"
  expect desk.verdict() == "NOT CLEAR: 1 search party is still out"
  desk.scan("C,P5", "11:00")
  expect desk.verdict() == all_clear
}

test "a check-in, a flight or a ruling ends a search, and the usual rules then apply" {
  var desk = with_party()
  desk.decide(:close(0), "10:10")
  ending = each(0..7)
  match ending {
    0 => desk.scan("C,P5", "11:00")
    1 => desk.scan("A,P5", "11:00")
    2 => desk.fly("arrived,P5", "11:00")
    3 => desk.fly("departed,P5", "11:00")
    4 => desk.decide(:confirm("P5", 2), "11:00")
    5 => desk.decide(:discount("P5"), "11:00")
    else => desk.decide(:injured("P5"), "11:00")
  }

  expect desk.out() == ["P3"]
  expect desk.status_of("P5").name
    == ["accounted", "missing", "missing", "ashore", "accounted", "missing", "accounted"][ending]
  expect desk.told_since("11:00").has("+11:00 Ed (P5) left the party for Ann (P1)")
}

test "lines from before the sending change nothing, and a closure changes only a searcher's place" {
  var desk = with_party()
  desk.scan("C,P5", "09:55", heard: "10:20")
  desk.fly("departed,P3", "09:00", heard: "10:20")
  expect desk.out() == ["P5", "P3"] and desk.tally().aboard == 6

  desk.decide(:close(1), "10:30")
  expect desk.out() == ["P5", "P3"] and desk.holders() == "P2 -"
  expect desk.told_since("10:30") == [
    "+10:30 Closed B Mid",
    "+10:30 Cy (P3) is accounted for: sent to A Fore, searching for Ann (P1)",
    "+10:30 Di (P4) is missing: sent to A Fore, seen at B +00:10",
    "+10:30 Fire now lacks fire",
  ]
}

test "a departure from before the sending still changes nothing once they're back" {
  var desk = with_party()
  desk.scan("B,P3", "10:50")
  desk.fly("departed,P3", "09:00", heard: "11:00")
  expect desk.person("P3").is_at_station()
}

test "searchers are missing from the moment that their call is due" {
  var desk = with_party()
  desk.poll("12:59")
  expect desk.call_due() == at("13:00") and desk.standing() is :searching
  desk.poll("13:00")
  expect desk.standing() is :overdue and desk.tally().missing == 3
}

test "a party falls overdue while the board is stopped, once, until it calls in" {
  var desk = with_party()
  desk.decide(:called_in(0), "12:00")
  desk.poll("14:59")
  expect desk.tally().accounted == 5

  for when in ["16:00", "16:05"] { desk.restart(when) }
  expect desk.standing() is :overdue and desk.tally().accounted == 3 and desk.tally().missing == 3
  desk.decide(:called_in(0), "16:10")
  expect desk.tally().accounted == 5 and desk.call_due() == at("19:10")
  expect desk.told_since("12:00") == [
    "+12:00 The party for Ann (P1) called in",
    "+15:00 The party for Ann (P1) is OVERDUE",
    "+15:00 Cy (P3) is missing: due at B Mid, searching for Ann (P1)",
    "+15:00 Ed (P5) is missing: due at C Aft, searching for Ann (P1)",
    "+16:10 The party for Ann (P1) called in",
    "+16:10 Cy (P3) is accounted for: due at B Mid, searching for Ann (P1)",
    "+16:10 Ed (P5) is accounted for: due at C Aft, searching for Ann (P1)",
  ]
}

test "a late call doesn't hide that the party was overdue, even if the board hadn't looked" {
  var desk = with_party()
  desk.decide(:called_in(0), "13:30")
  expect desk.told_since("13:00")[0] == "+13:00 The party for Ann (P1) is OVERDUE"
}

test "setting the board's clock back doesn't account for an overdue party" {
  var desk = with_party()
  desk.poll("13:00")
  desk.restart("11:00")
  desk.scan("A,P2", "11:00")
  expect desk.standing() is :overdue and desk.tally().missing == 3
}

test "one searcher's return isn't a call for their partner" {
  var desk = with_party()
  desk.scan("B,P3", "12:50")
  desk.poll("13:00")
  expect desk.person("P3").is_at_station() and desk.status_of("P5") is :missing
  desk.decide(:called_in(0), "13:10")
  expect desk.person("P3").is_at_station() and desk.out() == ["P5"]

  desk.scan("C,P5", "13:20")
  desk.decide(:called_in(0), "13:30")
  desk.poll("30:00")
  expect desk.standing() is :back and desk.tally().accounted == 5
  expect desk.told_since("13:20").has("+13:20 The party for Ann (P1) is no longer out")
}

test "a party is recalled while the person it's for is accounted for or has left, unless it's overdue" {
  var desk = with_party()
  match each(0..3) {
    0 => desk.scan("A,P1", "10:30")
    1 => desk.fly("departed,P1", "10:30")
    else => desk.decide(:injured("P1"), "10:30")
  }

  expect desk.standing() is :recall
  expect desk.told_since("10:30").has("+10:30 RECALL the party for Ann (P1)")
  desk.poll("13:00")
  expect desk.standing() is :overdue
  desk.decide(:called_in(0), "13:10")
  expect desk.standing() is :recall
  desk.fly("arrived,P1", "13:20")
  expect desk.standing() is :searching
}

test "a party finds a casualty, whose badge is later scanned, and who's then flown off" {
  var desk = with_party()
  desk.decide(:injured("P1"), "10:40")
  expect desk.status_of("P1") is :accounted and desk.standing() is :recall
  expect desk.screen().contains("A Fore 1/1 in 3 free")
  for line in ["B,P3", "C,P5"] { desk.scan(line, "11:00") }
  expect desk.screen().contains("{all_clear}, 1 casualty")

  desk.scan("A,P1", "12:00")
  expect desk.status_of("P1") is :disputed and desk.verdict().starts_with("NOT CLEAR")
  desk.fly("departed,P1", "12:50", heard: "13:00")
  expect desk.tally().aboard == 5 and desk.verdict() == all_clear
}

test "an injured searcher stays accounted for when their partner falls overdue" {
  var desk = with_party()
  desk.decide(:injured("P3"), "11:00")
  expect desk.out() == ["P5"] and desk.holders() == "P2 P4"
  desk.poll("13:00")
  expect desk.standing() is :overdue and desk.tally().missing == 2
  expect desk.status_of("P5") is :missing and desk.status_of("P3") is :accounted

  desk.decide(:search("P5"), "13:10")
  expect desk.out() == ["P5"] and desk.told_since("13:10")[0].contains("Nobody was sent for Ed")
}

test "the review says whom each party was for, when it was sent, who went and when each left" {
  var desk = with_party()
  desk.scan("A,P1", "10:30")
  desk.scan("B,P3", "10:50")
  desk.scan("C,P5", "11:00")
  desk.decide(:discount("P6"), "12:00")
  desk.decide(:search("P6"), "12:10")
  desk.restart("12:20")
  expect desk.review().contains("Cy (P3)   accounted for  due at B Mid, searching for Flo (P6)\n")
  expect desk.review().cut_text("\n\nSEARCHES\n").1 == """
    For Ann (P1), sent at +10:00
      Ed (P5) left it at +11:00
      Cy (P3) left it at +10:50
    For Flo (P6), sent at +12:10
      Ed (P5) is still out
      Cy (P3) is still out

    """
}

test "a searcher left when their line is dated, but no later than when it was heard" {
  var desk = with_party()
  desk.fly("departed,P5", "10:20", heard: "11:00")
  desk.scan("B,P3", each("11:10", "11:50"), heard: "11:10")
  expect desk.review().ends_with("Ed (P5) left it at +10:20\n  Cy (P3) left it at +11:10\n")
  expect desk.told_since("11:00").has("+11:00 Ed (P5) left the party for Ann (P1) (+10:20)")
}

test "the review has no SEARCHES if nobody went" {
  var desk = Desk.new(absent: ["P1", "P4"])
  desk.decide(:search("P1"), "10:00")
  expect not desk.review().contains("SEARCHES")
}

const codes: List<Text> = ["A", "B", "C"]

// It goes by the record of who went and who has left, as the review does.
fn Desk.expect_no_harm(self, called_at: [Int], now: Int) {
  var out = List<Text>()
  for index, party in @muster().parties {
    expect party.searchers[0] != party.searchers[1]
    for badge in party.searchers.filter(badge => @person(badge).left_party_at(index) is none) {
      expect not out.has(badge)
      out.push(badge)
      expect (@person(badge).status() is :accounted) == (now < called_at[index] + 180)
    }
  }

  expect out == @out()
  expect out.is_empty() or not @verdict().contains("ALL CLEAR")
  for holder in @app.drill.board.roster.holders.filter_map(holder => holder) {
    expect not out.has(holder) and not @person(holder).is_casualty()
  }
}

test "whatever happens, nobody is forgotten or does two jobs, and a restart changes nothing" (
  seed: Int,
) {
  crew = platform().crew + "P7,Gus,A,yes,search;fire;medic\nP8,Hal,C,yes,search;radio\n"
  given = PlanFiles {
    ..platform(),
    crew,
    duties: platform().duties + "Control,radio,\nFire,fire,\n".repeat(seed.floor_mod(2)),
  }

  var desk = Desk.new(given), rng = random.new(seed), now = 60, called_at = List<Int>()
  for _ in 0..40 {
    now += rng.below(70)
    (badge, late) = ("P{1 + rng.below(8)}", clock(now - rng.below(2) * rng.below(60)))
    desk.poll(clock(now))
    match rng.below(12) {
      0 => desk.scan("{codes[rng.below(3)]},{badge}", late, heard: clock(now))
      // Parties have to come back for others to go.
      1..=3 => {
        back = rng.choice(desk.out() + [badge]) else badge
        desk.scan("{codes[desk.person(back).place else 0]},{back}", late, heard: clock(now))
      }
      4 => desk.fly("{["arrived", "departed"][rng.below(2)]},{badge}", late, heard: clock(now))
      5 => desk.decide(
        [Order.injured(badge), :discount(badge), :confirm(badge, 1)][rng.below(3)],
        clock(now),
      )
      6 => desk.decide([Order.close(1), :reopen(1)][rng.below(2)], clock(now))
      7 if not called_at.is_empty() => {
        party = rng.below(called_at.size)
        desk.decide(:called_in(party), clock(now))
        called_at[party] = now
      }
      else => {
        filled = desk.app.drill.board.roster.holders.map(holder => holder is not none)
        lost = desk.muster().people.keys().filter(each => desk.muster().is_lost(each))
        desk.decide(:search(rng.choice(lost) else badge), clock(now))
        called_at.grow_to(desk.muster().parties.size, now)
        expect desk.app.drill.board.roster.holders.map(holder => holder is not none) == filled
      }
    }

    desk.expect_no_harm(called_at, now)
  }

  (review, muster) = (desk.review(), copy desk.muster())
  desk.restart(clock(now))
  expect desk.review() == review and desk.muster() == muster
}
