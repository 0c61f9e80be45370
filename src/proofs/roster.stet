// Why no roster fills more duties. When the search stops, every vacant duty is out of reach of all
// who can be spared. Only those who already hold such duties could do them, so there's no gain.
part of roster

spec fn is_out_of_reach(duty: Duty, people: Map<Text, Person>, spare: Map<Text, Int>) -> Bool {
  every badge, _ in spare { not is_able(people, badge, duty) }
}

spec fn Roster.lists_the_free(self, people: Map<Text, Person>, spare: Map<Text, Int>) -> Bool {
  every badge, each in people {
    if each.is_at_station() { spare.has(badge) or @holders.has(badge) }
  }
}

spec fn Roster.lists_the_covered(self, covered: Set<Text>, spare: Map<Text, Int>) -> Bool {
  every index, duty in @duties {
    if covered.has(duty.skill) and @holders[index] is some(badge) { spare.has(badge) }
  }
}

spec fn has_skills_of(covered: Set<Text>, people: Map<Text, Person>, badges: [Text]) -> Bool {
  every badge in badges {
    if people.get(badge) is some(each) {
      every skill in each.member.skills { covered.has(skill) }
    }
  }
}

// Someone can be spared if they're free, or if someone who can be spared could take their duty.
spec fn Roster.lists_all_who_can_be_spared(
  self,
  people: Map<Text, Person>,
  spare: Map<Text, Int>,
) -> Bool {
  @lists_the_free(people, spare) and every index, duty in @duties {
    if @holders[index] is some(badge) { spare.has(badge) or is_out_of_reach(duty, people, spare) }
  }
}

proof fn nothing_fills_more(roster: Roster, people: Map<Text, Person>, spare: Map<Text, Int>) {
  require roster.lists_all_who_can_be_spared(people, spare)
  require every index, duty in roster.duties {
    roster.holders[index] is not none or is_out_of_reach(duty, people, spare)
  }

  claim roster.is_fullest(people)

  prove every rival: List<Text?> {
    if is_allowed(rival, roster.duties, people) { filled(rival) <= filled(roster.holders) }
  } by {
    fills_no_more(rival, roster, people, spare)
  }
}

proof fn fills_no_more(
  rival: [Text?],
  roster: Roster,
  people: Map<Text, Person>,
  spare: Map<Text, Int>,
) {
  require is_allowed(rival, roster.duties, people)
  require roster.lists_all_who_can_be_spared(people, spare)
  require every index, duty in roster.duties {
    roster.holders[index] is not none or is_out_of_reach(duty, people, spare)
  }

  claim filled(rival) <= filled(roster.holders)

  is_hard = roster.duties.map(duty => is_out_of_reach(duty, people, spare))

  // Whoever does a hard duty in the rival can't be spared, so does a hard one in ours too.
  prove every index, holder in rival {
    if is_hard[index] and holder is some(badge) {
      roster.holders.has(badge)
        and any ours, held in roster.holders { is_hard[ours] and held == holder }
    }
  }

  by_hard_duties(rival, roster.holders, is_hard)
}

proof fn by_hard_duties(rival: [Text?], holders: [Text?], is_hard: [Bool]) {
  require rival.size == holders.size == is_hard.size
  require every a in 0..rival.size {
    every b in 0..rival.size { a == b or rival[a] is none or rival[a] != rival[b] }
  }

  require every index, holder in holders { is_hard[index] or holder is not none }
  require every index, holder in rival {
    if is_hard[index] and holder is not none {
      any ours, held in holders { is_hard[ours] and held == holder }
    }
  }

  claim filled(rival) <= filled(holders)

  indexes = range_list(0, rival.size)
  theirs = indexes.filter(index => is_hard[index] and rival[index] is not none)
  ours = indexes.filter(index => is_hard[index] and holders[index] is not none)
  prove every index, held in holders {
    if is_hard[index] and held is not none {
      ours.has(index) and ours.map(each => holders[each]).has(held)
    }
  }

  pigeonhole(theirs, index => rival[index], ours.map(index => holders[index]))
  easy = indexes.count(index => not is_hard[index])
  prove filled(rival) <= theirs.size + easy
  prove filled(holders) == ours.size + easy
}
