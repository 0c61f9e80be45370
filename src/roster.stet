// Who is doing each emergency duty.
part proofs/roster

import ./person { Person }
import ./plan { Duty }

pub type Roster {
  pub readonly duties: List<Duty>,
  // The badge of whoever is doing the duty with the same index.
  pub readonly holders: List<Text?>,
}
  claim @holders.size == @duties.size
  // Nobody has two duties.
  claim every first, holder in @holders {
    every second, other in @holders {
      if holder is not none and holder == other { first == second }
    }
  }

// `lacks` has a skill for each of its duties that's vacant.
pub data Team { name: Text, duty_count: Int, lacks: List<Text> }

pub fn Roster.new(duties: [Duty]) -> Roster {
  Roster { duties, holders: List<Text?>.filled(duties.size, none) }
}

pub fn can_do(people: Map<Text, Person>, badge: Str, duty: Duty) -> Bool {
  people.get(badge) is some(each) and each.is_at_station() and each.member.skills.has(duty.skill)
}

// Every duty that's held is held by someone who is accounted for at a station and has its skill.
pub spec fn Roster.is_sound(self, people: Map<Text, Person>) -> Bool {
  every index, holder in @holders {
    if holder is some(badge) {
      people.get(badge) is some(each)
        and each.status() is :accounted
        and each.role is :mustering
        and each.member.skills.has(@duties[index].skill)
    }
  }
}

// No other way of giving out the duties would fill more of them.
pub spec fn Roster.is_fullest(self, people: Map<Text, Person>) -> Bool {
  opaque
  every rival: List<Text?> {
    if is_allowed(rival, @duties, people) { filled(rival) <= filled(@holders) }
  }
}

// Each holder is present and qualified, and has one duty.
spec fn is_allowed(holders: [Text?], duties: [Duty], people: Map<Text, Person>) -> Bool {
  holders.size == duties.size and every index, holder in holders {
    if holder is some(badge) {
      is_able(people, badge, duties[index])
        and every other in 0..holders.size { other == index or holders[other] != badge }
    }
  }
}

spec fn is_able(people: Map<Text, Person>, badge: Str, duty: Duty) -> Bool {
  people.get(badge) is some(each)
    and each.status() is :accounted
    and each.role is :mustering
    and each.member.skills.has(duty.skill)
}

spec fn filled(holders: [Text?]) -> Int {
  range_list(0, holders.size).count(index => holders[index] is not none)
}

// The skills of the team's vacant duties, among the first `count` duties.
pub spec fn Roster.vacancies(self, team: Str, count: Int) -> [Text] {
  duty = @duties.get(count - 1) else return []
  earlier = @vacancies(team, count - 1)
  if duty.team == team and @holders[count - 1] is none { earlier + [duty.skill] } else { earlier }
}

pub fn Roster.duty_of(self, badge: Str) -> Size? { @holders.find_where(holder => holder == badge) }

pub fn Roster.teams(self) -> List<Team> {
  // Each team is listed once, and lacks the skill of each of its vacant duties and no other.
  claim every duty in @duties {
    any team in result { team.name == duty.team }
  }

  claim result.all_distinct(team => team.name)
  claim every team in result {
    team.duty_count == @duties.count(duty => duty.team == team.name)
      and team.lacks == @vacancies(team.name, @duties.size)
  }

  var teams = Map<Text, Team>()
  for index, duty in @duties {
    invariant every name, team in teams {
      team.name == name
        and team.duty_count == @duties[..index].count(each => each.team == name)
        and team.lacks == @vacancies(name, index)
    }

    invariant every name: Text {
      teams.has(name)
        or (@duties[..index].count(each => each.team == name) == 0
          and @vacancies(name, index).is_empty())
    }

    invariant every done in @duties[..index] { teams.has(done.team) }

    edit team = teams.get_or_insert(duty.team, Team { name: duty.team, duty_count: 0, lacks: [] })
    team.duty_count += 1
    if @holders[index] is none { team.lacks.push(duty.skill) }
  }

  teams.values()
}

// Fills as many duties as the people who are present can fill. A duty only changes hands to go back
// to its usual holder, or to free someone for a duty that would otherwise be vacant.
pub fn Roster.refill(edit self, people: Map<Text, Person>) {
  claim @is_sound(people) and @duties == old @duties
  claim @is_fullest(people)

  for index, duty in @duties {
    if @holders[index] is some(badge) and not can_do(people, badge, duty) { @holders[index] = none }
  }

  // Without these, the proof takes a far longer search.
  while @hand_one_back(people) {
    invariant @is_sound(people)
  }

  while @fill_one(people) {
    invariant @is_sound(people)
  }
}

// Those at a station who are free, or whose duty could be covered by moving stand-ins round.
pub fn Roster.spare(self, people: Map<Text, Person>) -> Set<Text> {
  Set.of(@release_costs(people).keys())
}

pub fn Roster.fills_all_that(self, earlier: Roster) -> Bool {
  for index, holder in earlier.holders {
    if holder is not none and @holders[index] is none { return false }
  }

  true
}

fn Roster.hand_one_back(edit self, people: Map<Text, Person>) -> Bool {
  for index, duty in @duties {
    if duty.usual_holder is some(badge)
        and can_do(people, badge, duty)
        and @duty_of(badge) is none {
      @assign(index, badge)
      return true
    }
  }

  false
}

// Fills the first vacant duty that can be filled. Its stand-in may leave another, which is then
// filled in turn, by a chain that has one move fewer.
fn Roster.fill_one(edit self, people: Map<Text, Person>) -> Bool {
  claim result or @is_fullest(people)

  costs = @release_costs(people)
  for index in 0..@duties.size {
    invariant identical(self, old self)
    invariant every done in 0..index {
      @holders[done] is not none or is_out_of_reach(@duties[done], people, costs)
    }

    if @holders[index] is not none or best_for(@duties[index], people, costs) is none { continue }
    var vacancy: Size? = index
    while vacancy is some(vacant) {
      badge = best_for(@duties[vacant], people, costs) else panic("a chain ends with someone free")
      vacancy = @duty_of(badge)
      @assign(vacant, badge)
    }

    return true
  }

  proof nothing_fills_more(self, people, costs)
  false
}

// For each person who can be spared, the number of others who'd have to move to cover for them.
fn Roster.release_costs(self, people: Map<Text, Person>) -> Map<Text, Int> {
  claim @lists_all_who_can_be_spared(people, result)

  var costs = Map<Text, Int>()
  for badge, each in people {
    if each.is_at_station() { costs[badge] = 0 }
  }

  for holder in @holders {
    // Only those who hold a duty are taken out.
    invariant @lists_the_free(people, costs)

    if holder is some(badge) { costs.swap_remove(badge) }
  }

  // This is a breadth-first search. `costs` keeps its order as it grows, so it's the queue too.
  var next = 0, covered = Set<Text>()
  while next < costs.size {
    // It has everyone who's free, and the holder of each duty whose skill is covered.
    invariant @lists_the_free(people, costs) and @lists_the_covered(covered, costs)
    invariant 0 <= next <= costs.size and has_skills_of(covered, people, costs.keys()[..next])

    spec queue = costs.keys()
    skills = people[costs.key_at(next)].member.skills
    for at, skill in skills {
      // The queue only grows, and a skill is covered together with all its duties' holders.
      invariant @lists_the_free(people, costs) and @lists_the_covered(covered, costs)
      invariant queue.is_prefix_of(costs.keys()) and has_skills_of(covered, people, queue[..next])
      invariant every done in skills[..at] { covered.has(done) }

      spec earlier = covered
      if not covered.add(skill) { continue }
      for index, duty in @duties {
        invariant @lists_the_free(people, costs) and @lists_the_covered(earlier, costs)

        // Holders join the back of the queue, so those before `next` stay where they are.
        invariant queue.is_prefix_of(costs.keys())
        invariant every done in 0..index {
          if @duties[done].skill == skill and @holders[done] is some(badge) { costs.has(badge) }
        }

        if duty.skill == skill and @holders[index] is some(badge) {
          costs[badge] = costs.value_at(next) + 1
        }
      }
    }

    next += 1
  }

  costs
}

// Moves as few people as it can, and then keeps back those with more skills.
fn best_for(duty: Duty, people: Map<Text, Person>, costs: Map<Text, Int>) -> Text? {
  claim if result is some(badge) { can_do(people, badge, duty) }
  claim if result is none { is_out_of_reach(duty, people, costs) }

  costs.keys()
    .filter(badge => can_do(people, badge, duty))
    .min_by(badge => (costs[badge], people[badge].member.skills.size, badge[..]))
}

fn Roster.assign(edit self, duty: Size, badge: Str) {
  if @duty_of(badge) is some(former) { @holders[former] = none }
  @holders[duty] = badge
}
