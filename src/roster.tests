import ./person { Sighting }
import ./plan { Member, PlanFiles, Position }
import ./samples { sample_files, sample_plan, second }

fn accounted(take member: Member) -> Person {
  var each = Person.new(member, second(0))
  each.confirm(
    Sighting {
      station: 0,
      position: Position { east: 0, north: 0 },
      at: second(1),
      heard_at: second(1),
      heard_until: second(1),
    },
    true,
  )
  each.admit()
  each
}

// Refills the roster with these of the sample crew present, and returns each duty's holder.
fn Roster.with_present(edit self, badges: [Str]) -> Text {
  var people = Map<Text, Person>()
  for badge, member in sample_plan().crew {
    people[badge] = if badges.has(badge) {
      accounted(member)
    } else {
      Person.new(member, second(0))
    }
  }

  @refill(people)
  @holders.map(holder => holder else "-").join("")
}

test "a stand-in covers a duty until its usual holder checks in" {
  var roster = Roster.new(sample_plan().duties)
  expect roster.with_present(["4"]) == "---"
  expect roster.with_present(["2", "4"]) == "2--"
  expect roster.with_present(["1", "2", "3", "4"]) == "13-"
  expect roster.with_present(["2", "3"]) == "23-"
}

test "one person with two skills fills only one duty" {
  var roster = Roster.new(sample_plan().duties)
  expect roster.with_present(["1"]) == "1--"
  expect roster.teams() == [
    Team { name: "Fire", duty_count: 1, lacks: [] },
    Team { name: "Medical", duty_count: 1, lacks: ["medic"] },
    Team { name: "Boat", duty_count: 1, lacks: ["coxswain"] },
  ]
}

test "the only medic leaves the fire team if someone can cover, and goes back when relieved" {
  var roster = Roster.new(sample_plan().duties)
  expect roster.with_present(["1"]) == "1--"
  expect roster.with_present(["1", "2"]) == "21-"
  expect roster.with_present(["1", "2", "3"]) == "13-"
}

test "a skill that's listed twice is one skill, when a stand-in is chosen" {
  read = plan.parse(PlanFiles {
    ..sample_files(),
    crew: "badge,name,station,aboard,skills\n1,Ann,A,yes,fire;medic\n2,Bo,A,yes,fire;Fire;FIRE\n",
    duties: "team,skill,badge\nFire,fire,\n",
  })

  var roster = Roster.new(read.duties)
  roster.refill(Map.of_pairs(read.crew.map((badge, member) => (badge, accounted(member)))))
  expect roster.holders[0] == "2"
}

type Skill = fire | medic | radio | coxswain
type Candidate = Int where 0 <= it < 6
type Skills = List<Skill> where it.size <= 3
type Needs = List<(Skill, Candidate?)> where it.size <= 6

// Tries every way of giving out the duties.
fn most_that_can_be_filled(needs: [(Skill, Candidate?)], free: [Skills]) -> Int {
  (skill, _) = needs.first() else return 0
  var most = most_that_can_be_filled(needs[1..], free)
  for index, skills in free {
    if not skills.has(skill) { continue }
    var others = copy free
    _ = others.remove(index)
    most = max(most, 1 + most_that_can_be_filled(needs[1..], others))
  }

  most
}

test "as people come and go, the most duties that can be filled are, and nobody is shuffled" (
  needs: Needs,
  crew: [Skills; 6],
  rounds: List<[Bool; 6]>,
) {
  duties = needs.map(((skill, usual)) => {
    Duty { team: "Team", skill: skill.name, usual_holder: usual.map(index => "{index}") }
  })

  var roster = Roster.new(duties)
  for is_present in rounds {
    var people = Map<Text, Person>(), present = List<Skills>()
    for index, skills in crew {
      if not is_present[index] { continue }
      names: List<Text> = skills.map(skill => "{skill.name}")
      people["{index}"] =
        accounted(Member { name: "", home: 0, skills: names, starts_aboard: true })
      present.push(skills)
    }

    roster.refill(people)
    expect roster.holders.count(holder => holder is not none)
      == most_that_can_be_filled(needs, present)
    settled = roster.holders
    roster.refill(people)
    expect roster.holders == settled
  }
}
