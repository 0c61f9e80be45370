// A drill in progress. All that changes it is kept in a journal, from which it can be resumed.
import json { Json }
import ./board { Board, Event, Order }
import ./feeds { Contents, Listener }
import ./plan { PlanFiles }
import ./timeline { Entry }

// The events that were heard together.
pub data Step { at: Moment, events: List<Event> }

// It has its own copy of the plan, so that editing those files can't rewrite history.
pub data Journal {
  alarm: Moment,
  plan: PlanFiles,
  is_rehearsal: Bool = false,
  steps: List<Step> = [],
}

Journal is Json { is_saved = true }

// What the files hold just now. `plan` is none if one of its files can't be read.
pub data Files { flights: Contents, check_ins: Contents, plan: PlanFiles? }

pub data DamagedJournal {}

pub type Drill {
  pub readonly journal: Journal,
  pub readonly board: Board,
  pub readonly timeline: List<Entry>,
  listener: Listener,
}

// To start a new drill, pass a journal with no steps.
pub fn Drill.resume(journal: Journal) -> Drill {
  var drill = Drill {
    journal: Journal { ..journal, steps: [] },
    board: Board.new(plan.parse(journal.plan), journal.alarm),
    timeline: [Entry { at: journal.alarm, tone: :decision, text: "The alarm sounded" }],
    listener: Listener.new(),
  }

  for step in journal.steps {
    for event in step.events {
      if station_in(event) is some(station) and station >= drill.board.muster.stations.size {
        fail DamagedJournal {}
      }

      _ = drill.listener.remember(event)
    }

    drill.take_step(step)
  }

  drill
}

pub fn Drill.hear(edit self, files: Files, now: Moment) {
  var events = @listener.news(files.flights, files.check_ins, @board.muster.stations, now)
  if files.plan != @journal.plan {
    changed = Event.problem(
      "The crew list, stations or duties have changed, but the board still uses those from the alarm"
    )
    if @listener.remember(changed) { events.push(changed) }
  }

  outages = [
    feeds.outage(:flights, files.flights),
    feeds.outage(:check_ins, files.check_ins),
  ].filter_map(outage => outage)
  if outages != @board.outages { events.push(:outages(outages)) }

  // The first step gives everyone their place, even if there's no news.
  if not events.is_empty() or @journal.steps.is_empty() { @take_step(Step { at: now, events }) }
}

pub fn Drill.decide(edit self, order: Order, now: Moment) {
  @take_step(Step { at: now, events: [:order(order)] })
}

pub fn Drill.flights_not_due(self) -> Int { @listener.flights_not_due }

fn Drill.take_step(edit self, step: Step) {
  before = @board
  @board.apply(step.events, step.at)
  @timeline += timeline.narrate(before, step.events, @board, step.at, @journal.steps.is_empty())
  @journal.steps.push(step)
}

fn station_in(event: Event) -> Size? {
  match event {
    :check_in(scan) => scan.station
    :order(:close(station) | :reopen(station) | :confirm(_, station)) => station
    :order(:discount(_) | :dismiss(_)) | :flight(_) | :problem(_) | :outages(_) => none
  }
}
