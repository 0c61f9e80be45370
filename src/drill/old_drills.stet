// Opening a drill that an earlier release saved. Nothing here changes a drill that this one began.
//
// The old rules lacked two of today's. Old news could account for someone at a station that had
// turned them away, and a check-in that was heard too early counted once its line was respelled.
//
// An old drill is replayed by today's rules, so that it loses a false all clear. But those could
// change who was fit to search, and a party that really went out mustn't be forgotten. If they
// would change one, the old rules stand up to the last order for a party. The choice is made once,
// and kept in the journal as `steps_by_old_rules`.
part of drill

// Replays a journal for which that choice hasn't been made.
fn upgrade(journal: Journal) -> Drill {
  last_sending = journal.steps.find_last_where(
    step => step.events.any(event => event is :order(:search(_)))
  ) else return replay(journal, steps_by_old_rules: 0)
  as_sent = replay(journal, steps_by_old_rules: last_sending + 1)

  // This fails if a party called in that today's rules wouldn't have sent.
  by_todays_rules = replay(journal, steps_by_old_rules: 0) catch DamagedJournal(_) {
    return as_sent
  }

  has_same_parties = by_todays_rules.board.muster.parties == as_sent.board.muster.parties
  if has_same_parties { by_todays_rules } else { as_sent }
}

// Takes a step from the journal again.
fn Drill.retake_step(edit self, step: Step, is_by_old_rules: Bool) {
  if is_by_old_rules {
    @board.ignore_turning_away(true)
    @take_step(step)
    @board.ignore_turning_away(false)
  } else {
    // The journal keeps a respelled check-in, but the board doesn't hear it.
    events =
      step.events.filter(event => event is not :check_in(_) or not @listener.is_set_aside(event))
    @apply(events, step.at)
    @journal.steps.push(step)
  }
}
