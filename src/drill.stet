// A drill in progress. All that changes it is kept in a journal, from which it can be resumed.
part drill/old_drills

import json { Json }
import ./board { Board, CheckIn, Event, Flight, Order }
import ./feeds { Contents, Flaws, Listener }
import ./muster { Muster }
import ./plan { PlanFiles, crew_file, duties_file, stations_file }
import ./timeline { Entry }

// The events that were heard together.
pub data Step { at: Moment, events: List<Event> }

// It has its own copy of the plan, so that editing those files can't rewrite history.
pub data Journal {
  alarm: Moment,
  plan: PlanFiles,
  is_rehearsal: Bool = false,
  steps: List<Step> = [],
  // As they were at the last step, so that a restart neither repeats a query nor misses one.
  flaws: Flaws = Map(),
  // Those that feeds/set_aside.stet has set aside.
  planned_departures: Set<Flight> = Set(),
  // It's none until this release has opened the drill. See drill/old_drills.stet.
  steps_by_old_rules: Size? = none,
}

Journal is Json {
  is_saved = true
  steps_by_old_rules as "lenient_steps"
}

// It's the same drill, and has all that the other has.
pub fn Journal.continues(self, earlier: Journal) -> Bool {
  @alarm == earlier.alarm
    and @plan == earlier.plan
    and @steps.first_items(earlier.steps.size) == earlier.steps
}

// What the files hold just now.
pub data Files {
  stations: Contents,
  crew: Contents,
  duties: Contents,
  flights: Contents,
  check_ins: Contents,
}

pub type Unknown = station | badge | party
pub data DamagedJournal { unknown: Unknown }

pub type Drill {
  pub readonly journal: Journal,
  pub readonly board: Board,
  pub readonly timeline: List<Entry>,
  listener: Listener,
}

// To start a new drill, pass a journal with no steps.
pub fn Drill.resume(journal: Journal) -> Drill {
  if journal.steps_by_old_rules is some(count) { replay(journal, count) } else { upgrade(journal) }
}

fn replay(journal: Journal, steps_by_old_rules: Size) -> Drill {
  var drill = Drill {
    journal: Journal { ..journal, steps: [], steps_by_old_rules },
    board: Board.new(plan.parse(journal.plan), journal.alarm),
    timeline: [Entry { at: journal.alarm, tone: :decision, text: "The alarm sounded" }],
    listener: Listener.resume(journal),
  }

  for index, step in journal.steps {
    for event in step.events {
      if unknown_in(event, drill.board.muster) is some(unknown) { fail DamagedJournal { unknown } }
      drill.listener.recall(event, drill.board.muster.stations)
    }

    drill.retake_step(step, is_by_old_rules: index < steps_by_old_rules)
  }

  drill
}

pub fn Drill.hear(edit self, files: Files, now: Moment) {
  @catch_up(now)
  var events = @listener.news(files.flights, files.check_ins, @board.muster.stations, now)
  events += @notice_edit(stations_file, files.stations, @journal.plan.stations)
  events += @notice_edit(crew_file, files.crew, @journal.plan.crew)
  events += @notice_edit(duties_file, files.duties, @journal.plan.duties)

  outages = [
    feeds.outage(:flights, files.flights),
    feeds.outage(:check_ins, files.check_ins),
  ].filter_map(outage => outage)
  if outages != @board.outages { events.push(:outages(outages)) }

  // The first step gives everyone their place, even if there's no news.
  if not events.is_empty() or @listener.flaws != @journal.flaws or @journal.steps.is_empty() {
    @listener.write_to(edit @journal)
    @take_step(Step { at: now, events })
  }
}

// There's no all clear until it next hears the files.
pub fn Drill.lose_folder(edit self, now: Moment) {
  @catch_up(now)
  outages: List<Text> = ["The board hears no news, and can't save, until its own folder is back"]
  if outages != @board.outages { @take_step(Step { at: now, events: [:outages(outages)] }) }
}

pub fn Drill.decide(edit self, order: Order, now: Moment) {
  @catch_up(now)
  @take_step(Step { at: now, events: [:order(order)] })
}

// Each call that has fallen due is a step at its own time, even if the board was stopped then.
pub fn Drill.catch_up(edit self, now: Moment) {
  while @board.muster.next_call_due() is some(due) and due <= now {
    @take_step(Step { at: due, events: [] })
  }
}

pub fn Drill.flights_not_due(self) -> Int { @listener.flights_not_due }

// Each version of the file but the alarm's is a flaw of its own.
fn Drill.notice_edit(edit self, file: Str, contents: Contents, at_alarm: Str) -> List<Event> {
  flaws: List<Text> = match contents {
    :text(text) => if text == at_alarm { [] } else { [text] }
    :unreadable(reason) => [reason]
  }

  if @listener.notice(file, flaws).is_empty() { return [] }
  [:problem("{file} has changed, but the board still uses the one from the alarm")]
}

fn Drill.take_step(edit self, step: Step) {
  @apply(step.events, step.at)
  @journal.steps.push(step)
}

fn Drill.apply(edit self, events: [Event], now: Moment) {
  before = @board
  @board.apply(events, now)
  @timeline += timeline.narrate(before, events, @board, now, @journal.steps.is_empty())
}

// What the event names that has to exist already, and doesn't.
fn unknown_in(event: Event, muster: Muster) -> Unknown? {
  match event {
    :check_in(CheckIn { station, .. })
        | :order(
          :close(station) | :reopen(station) | :confirm(_, station) | :set_places(station, _)
        ) => {
      if station < muster.stations.size { none } else { :station }
    }
    :order(:search(target)) => if muster.people.has(target) { none } else { :badge }
    :order(:called_in(party)) => if party < muster.parties.size { none } else { :party }
    :order(:discount(_) | :dismiss(_) | :injured(_)) | :flight(_) | :problem(_) | :outages(_) =>
      none
  }
}
