import ./desk { Desk, platform }
import ./plan { PlanFiles }

fn picked(desk: Desk) -> Pick {
  pick(desk.app.drill.board.roster, desk.app.drill.board.muster.people)
}

test "someone without a duty goes first, and the only medic is passed over" {
  expect picked(Desk.new()) == :pair("P5", "P3")
  expect picked(Desk.new(absent: ["P4"])) == :only("P5")
  expect picked(Desk.new(absent: ["P4", "P5"])) == :nobody
}

test "those with the fewest skills go first, and then the crew list's order decides" {
  expect picked(Desk.new(PlanFiles { ..platform(), duties: "team,skill,badge\n" }))
    == :pair("P5", "P2")
}

test "two who cover for each other don't both go" {
  crew = platform().crew.replace("P5,Ed,C,yes,search", "P5,Ed,C,yes,search;fire")
  expect picked(Desk.new(PlanFiles { ..platform(), crew }, absent: ["P4"])) == :only("P5")
}

test "someone can go if it takes a chain of stand-ins to cover for them" {
  crew = platform().crew.replace("search;fire", "fire;medic")
  expect picked(Desk.new(PlanFiles { ..platform(), crew })) == :pair("P5", "P2")
}

// Each member has some of these, and each duty needs one.
const skills: List<Text> = ["search", "fire", "medic", "radio"]
type Skill = Int where 0 <= it <= 3
type Needs = List<Skill> where it.size <= 5
type Hand { badge: Text, skills: List<Text> }

// Tries every way of giving out the duties.
fn can_fill(needs: [Text], free: [Hand]) -> Bool {
  skill = needs.first() else return true
  free.any(hand => {
    hand.skills.has(skill) and can_fill(needs[1..], free.filter(other => other.badge != hand.badge))
  })
}

test "the pick is the best that leaves every filled duty filled, and is made whenever there is one" (
  has_skill: [[Bool; 4]; 6],
  needs: Needs,
) {
  var given = PlanFiles {
    ..platform(),
    crew: "badge,name,station,aboard,skills\nP1,Ann,A,yes,search\n",
    duties: "team,skill,badge\n",
  }

  // The badges are in the opposite order to the crew list's.
  hands = List.filled_by(6, index => Hand {
    badge: "P{9 - index}",
    skills: [0, 1, 2, 3].filter(skill => has_skill[index][skill]).map(skill => skills[skill]),
  })

  for index, hand in hands {
    given.crew += "{hand.badge},Hand,{["A", "B", "C"][index % 3]},yes,{hand.skills.join(";")}\n"
  }

  for skill in needs { given.duties += "Team,{skills[skill]},\n" }
  var desk = Desk.new(given)
  holders = copy desk.app.drill.board.roster.holders
  var filled = List<Text>()
  for index, skill in needs {
    if holders[index] is not none { filled.push(skills[skill]) }
  }

  searchers = hands.filter(hand => hand.skills.has("search"))
  can_go = searchers.flat_map(a => searchers.map(b => (a.badge, b.badge))).filter(((a, b)) => {
    a != b and can_fill(filled, hands.filter(hand => hand.badge != a and hand.badge != b))
  })

  var going = List<Text>()
  for hand in searchers.sorted_by(hand => (holders.has(hand.badge), hand.skills.size)) {
    staying = hands.filter(other => other.badge != hand.badge and not going.has(other.badge))
    if going.size < 2 and can_fill(filled, staying) { going.push(hand.badge) }
  }

  expect (picked(desk) is :pair(..)) == not can_go.is_empty()
  expect picked(desk) == match going {
    [] => Pick.nobody
    [first] => :only(first)
    [first, second, ..] => :pair(first, second)
  }

  desk.decide(:search("P1"), "10:00")
  expect desk.muster().parties.size == if can_go.is_empty() { 0 } else { 1 }
  expect desk.app.drill.board.roster.holders.map(holder => holder is none)
    == holders.map(holder => holder is none)
}
