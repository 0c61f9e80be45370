// A drill in progress. All that changes it is kept in a journal, from which it can be resumed.
import json { Json }
import ./board { Board, CheckIn, Event, Flight, Order }
import ./feeds { Contents, Flaws, Listener }
import ./muster { Muster }
import ./plan { PlanFiles, crew_file, duties_file, stations_file }
import ./timeline { Entry }

// The events that were heard together.
pub data Step { at: Moment, events: List<Event> }

// It has its own copy of the plan, so that editing those files can't rewrite history.
pub data Journal {
  alarm: Moment,
  plan: PlanFiles,
  is_rehearsal: Bool = false,
  steps: List<Step> = [],
  // As they were at the last step, so that a restart neither repeats a query nor misses one.
  flaws: Flaws = Map(),
  // These never count, even after their time has passed.
  planned_departures: Set<Flight> = Set(),
  // How many steps at the start are replayed as an earlier release took them, when a late or
  // respelled line could account for anyone. It's none until this release has opened the drill.
  lenient_steps: Size? = none,
}

Journal is Json { is_saved = true }

// It's the same drill, and has all that the other has.
pub fn Journal.continues(self, earlier: Journal) -> Bool {
  @alarm == earlier.alarm
    and @plan == earlier.plan
    and @steps.first_items(earlier.steps.size) == earlier.steps
}

// What the files hold just now.
pub data Files {
  stations: Contents,
  crew: Contents,
  duties: Contents,
  flights: Contents,
  check_ins: Contents,
}

pub type Unknown = station | badge | party
pub data DamagedJournal { unknown: Unknown }

pub type Drill {
  pub readonly journal: Journal,
  pub readonly board: Board,
  pub readonly timeline: List<Entry>,
  listener: Listener,
}

// To start a new drill, pass a journal with no steps.
pub fn Drill.resume(journal: Journal) -> Drill {
  if journal.lenient_steps is some(count) { return replay(journal, count) }

  // Today's rules could change who was fit to go, but a party that went mustn't be forgotten.
  last_sending = journal.steps.find_last_where(
    step => step.events.any(event => event is :order(:search(_)))
  ) else return replay(journal, 0)
  as_sent = replay(journal, last_sending + 1)
  strict = replay(journal, 0) catch DamagedJournal(_) { return as_sent }
  if strict.board.muster.parties == as_sent.board.muster.parties { strict } else { as_sent }
}

fn replay(journal: Journal, lenient_steps: Size) -> Drill {
  var drill = Drill {
    journal: Journal { ..journal, steps: [], lenient_steps },
    board: Board.new(plan.parse(journal.plan), journal.alarm),
    timeline: [Entry { at: journal.alarm, tone: :decision, text: "The alarm sounded" }],
    listener: Listener.new(journal.flaws, journal.planned_departures),
  }

  for index, step in journal.steps {
    for event in step.events {
      if unknown_in(event, drill.board.muster) is some(unknown) { fail DamagedJournal { unknown } }
      drill.listener.recall(event, drill.board.muster.stations)
    }

    drill.take_step(step, is_lenient: index < lenient_steps)
  }

  drill
}

pub fn Drill.hear(edit self, files: Files, now: Moment) {
  @catch_up(now)
  var events = @listener.news(files.flights, files.check_ins, @board.muster.stations, now)
  events += @notice_edit(stations_file, files.stations, @journal.plan.stations)
  events += @notice_edit(crew_file, files.crew, @journal.plan.crew)
  events += @notice_edit(duties_file, files.duties, @journal.plan.duties)

  outages = [
    feeds.outage(:flights, files.flights),
    feeds.outage(:check_ins, files.check_ins),
  ].filter_map(outage => outage)
  if outages != @board.outages { events.push(:outages(outages)) }

  // The first step gives everyone their place, even if there's no news.
  if not events.is_empty() or @listener.flaws != @journal.flaws or @journal.steps.is_empty() {
    @journal.flaws = @listener.flaws
    @journal.planned_departures = @listener.planned_departures
    @take_step(Step { at: now, events })
  }
}

// There's no all clear until it next hears the files.
pub fn Drill.lose_folder(edit self, now: Moment) {
  @catch_up(now)
  outages: List<Text> = ["The board hears no news, and can't save, until its own folder is back"]
  if outages != @board.outages { @take_step(Step { at: now, events: [:outages(outages)] }) }
}

pub fn Drill.decide(edit self, order: Order, now: Moment) {
  @catch_up(now)
  @take_step(Step { at: now, events: [:order(order)] })
}

// Each call that has fallen due is a step at its own time, even if the board was stopped then.
pub fn Drill.catch_up(edit self, now: Moment) {
  while @board.muster.next_call_due() is some(due) and due <= now {
    @take_step(Step { at: due, events: [] })
  }
}

pub fn Drill.flights_not_due(self) -> Int { @listener.flights_not_due }

// Each version of the file but the alarm's is a flaw of its own.
fn Drill.notice_edit(edit self, file: Str, contents: Contents, at_alarm: Str) -> List<Event> {
  flaws: List<Text> = match contents {
    :text(text) => if text == at_alarm { [] } else { [text] }
    :unreadable(reason) => [reason]
  }

  if @listener.notice(file, flaws).is_empty() { return [] }
  [:problem("{file} has changed, but the board still uses the one from the alarm")]
}

fn Drill.take_step(edit self, step: Step, is_lenient: Bool = false) {
  // An earlier release may have saved a check-in that it had already heard too early.
  events = step.events.filter(event => {
    is_lenient or not (event is :check_in(scan) and @listener.early_check_ins.has(scan))
  })

  before = @board
  @board.apply(events, step.at, is_lenient)
  @timeline += timeline.narrate(before, events, @board, step.at, @journal.steps.is_empty())
  @journal.steps.push(step)
}

// What the event names that has to exist already, and doesn't.
fn unknown_in(event: Event, muster: Muster) -> Unknown? {
  match event {
    :check_in(CheckIn { station, .. })
        | :order(
          :close(station) | :reopen(station) | :confirm(_, station) | :set_places(station, _)
        ) => {
      if station < muster.stations.size { none } else { :station }
    }
    :order(:search(target)) => if muster.people.has(target) { none } else { :badge }
    :order(:called_in(party)) => if party < muster.parties.size { none } else { :party }
    :order(:discount(_) | :dismiss(_) | :injured(_)) | :flight(_) | :problem(_) | :outages(_) =>
      none
  }
}
