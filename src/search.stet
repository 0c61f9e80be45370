// Who goes out to search, and how a party stands.
import ./muster { Muster }
import ./person { Person }
import ./roster { Roster }

pub const search_skill = "search"

pub type Pick = pair(Text, Text) | only(Text) | nobody

pub table Standing | label: Str {
  searching        | "search party"
  overdue          | "party OVERDUE"
  recall           | "party RECALL"
  back             | "party back"
}

pub fn standing(muster: Muster, party: Size) -> Standing {
  search = muster.search_of(party) else return :back
  if search.is_overdue { return :overdue }
  if muster.is_lost(muster.parties[party].target) { :searching } else { :recall }
}

pub fn can_search(known: Person) -> Bool {
  known.is_at_station() and known.member.skills.has(search_skill)
}

// Those without a duty go first, then those with the fewest skills, and then the crew list's order
// decides. Anyone whose duty couldn't be covered is passed over.
pub fn pick(roster: Roster, people: Map<Text, Person>) -> Pick {
  claim if result is :pair(first, second) {
    first != second and is_fit_to_go(people, first) and is_fit_to_go(people, second)
  }

  ranked = people.keys()
    .filter(badge => can_search(people[badge]))
    .sorted_by(badge => (roster.duty_of(badge) is not none, people[badge].member.skills.size))
  spare = roster.spare(people)
  first = ranked.first_where(badge => spare.has(badge)) else return :nobody

  // The first may be the only cover for someone else, or may use that cover up.
  var staying = copy people, cover = copy roster
  staying.swap_remove(first)
  cover.refill(staying)
  still_spare = cover.spare(staying)
  second =
    ranked.first_where(badge => badge != first and still_spare.has(badge)) else return :only(first)
  :pair(first, second)
}

// They're accounted for at a station, so they aren't injured or already out, and have the skill.
pub spec fn is_fit_to_go(people: Map<Text, Person>, badge: Str) -> Bool {
  people.get(badge) is some(each)
    and each.status() is :accounted
    and each.role is :mustering
    and each.member.skills.has("search")
}
