// What the screen shows, and what each key does.
import unicode
import extra/term_ui as ui
import extra/tui { Run, Style, display_width }
import ./app { App, Item, Menu, Page, Typing, choices, everyone, outstanding }
import ./board { Board }
import ./muster { Muster }
import ./person { Status }
import ./roster { Roster, Team }
import ./search { Standing, standing }
import ./timeline { Entry, Tone }
import ./wording {
  counts, drill_time, duty_holder, duty_name, load, parties_are, party_report, party_whereabouts,
  person_report, station_name, verdict, whereabouts, who,
}

const good = Style { color: :green }
const warning = Style { color: :yellow }
const bad = Style { color: :red, bold: true }
const muted = Style { dim: true }

const latest_entries = 3
const rows_for_latest_entries = 18

// A badge with up to this many characters is shown whole.
const badge_characters = 20
const name_columns = 22
const duty_percent = 35

// What a panel's border and padding take up.
const frame_columns = 4
const frame_rows = 2

table status_style(status: Status) -> Style {
  :accounted          => good
  :missing            => warning
  :disputed or :stray => bad
  :ashore             => muted
}

table standing_style(standing: Standing) -> Style {
  :searching => warning
  :overdue   => bad
  :recall    => good
  :back      => muted
}

table tone_style(tone: Tone) -> Style {
  :routine   => Style {}
  :decision  => Style { color: :cyan }
  :trouble   => warning
  :good_news => good
}

// This runs again after every key or timer, so it only gives an order inside a handler.
pub fn show(edit app: App, now: Moment) {
  // A call may have fallen due since the last poll.
  app.drill.catch_up(now)
  heading(app, now)
  match app.page {
    :overview => overview_page(edit app)
    :everyone =>
      ui.panel("Everyone", padding: (1, 0), () => item_list(edit app, everyone(app.drill.board)))
    :duties => duties_page(app.drill.board)
    :timeline => timeline_page(app)
  }

  for page in Page.all {
    if ui.is_pressed(:char(page.key)) { app.turn_to(page) }
  }

  if ui.is_pressed(:char('c'), help: "close/reopen") { app.open_menu(:stations) }
  if ui.is_pressed(:char('p'), help: "places") { app.open_menu(:places) }
  if ui.is_pressed(:char('q'), help: "quit") { ui.quit() }
  footer(app.page)
  if app.menu is some(menu) { menu_dialog(edit app, menu, now) }
  if app.typing is some(typing) { places_dialog(edit app, typing, now) }
}

fn heading(app: App, now: Moment) {
  board = app.drill.board
  ui.row(gap: 2, () => {
    ui.label(drill_time(board.muster, now), style: Style { bold: true })
    ui.label(counts(board.muster.tally()), width: :fill)
    if app.drill.journal.is_rehearsal { ui.label("REHEARSAL", style: Style { color: :magenta }) }
  })

  banner = Style { color: if board.is_all_clear() { :green } else { :yellow }, reverse: true }
  ui.row(
    style: banner,
    () => ui.label(" {verdict(board)}", style: Style { ..banner, bold: true }, width: :fill),
  )
  overdue = board.muster.parties_out().count(party => standing(board.muster, party) is :overdue)
  if overdue > 0 { ui.label("{parties_are(overdue)} OVERDUE", style: bad) }

  for outage in board.outages { ui.label(outage, style: bad) }
  if app.save_failure is some(failure) { ui.label("Not saved: {failure}", style: bad) }
  if app.refusal is some(refusal) { ui.text(refusal, style: bad) }
  if app.drill.flights_not_due() > 0 {
    ui.label(
      "Not due yet: {app.drill.flights_not_due().with_noun("line", "lines")} of flights",
      style: muted,
    )
  }
}

fn footer(current: Page) {
  ui.row(gap: 2, () => {
    for page in Page.all {
      style = if page == current { Style { color: :cyan, bold: true } } else { muted }
      ui.label("{page.key} {page.title}", style: style)
    }
  })

  ui.key_help()
}

// On a short screen, the rest makes way for the list of who is missing.
fn overview_page(edit app: App) {
  ui.with_size((columns, rows) => {
    ui.row(height: :at_most(rows / 2), () => {
      station_panel(app.drill.board.muster)
      team_panel(app.drill.board.roster, columns / 2, rows / 2)
    })

    outstanding_panel(edit app)
    if rows >= rows_for_latest_entries { latest_lines(app) }
  })
}

fn latest_lines(app: App) {
  ui.column(height: :fixed(latest_entries), padding: (2, 0), () => {
    for entry in app.drill.timeline.last_items(latest_entries) {
      entry_row(app.drill.board.muster, entry, wraps: false)
    }
  })
}

fn duties_page(board: Board) {
  ui.panel("Duties", padding: (1, 0), () => ui.with_size((columns, _) => {
    ui.scroll_list("duties", board.roster.duties.size, index => {
      duty_rows(board, index, columns * duty_percent / 100)
    })
  }))
}

// A duty that's too long for its column goes above its holder.
fn duty_rows(board: Board, index: Size, duty_columns: Size) {
  duty = duty_name(board.roster.duties[index])
  is_beside = height([Run { text: duty }], duty_columns) == 1
  if not is_beside { ui.text(duty) }
  ui.row(gap: 1, () => {
    ui.text(if is_beside { duty } else { "" }, width: :fixed(duty_columns))
    style = if board.roster.holders[index] is none { bad } else { Style {} }
    ui.text(duty_holder(board, index), style: style, width: :fill)
  })
}

fn height(runs: [Run], columns: Int) -> Size { tui.wrap(runs, max(columns, 1)).size }

fn timeline_page(app: App) {
  ui.panel("Timeline", padding: (1, 0), () => {
    ui.scroll_list("timeline", app.drill.timeline.size, follows_end: true, index => {
      entry_row(app.drill.board.muster, app.drill.timeline[index], wraps: true)
    })
  })
}

fn entry_row(muster: Muster, entry: Entry, wraps: Bool) {
  ui.row(gap: 1, () => {
    ui.label(drill_time(muster, entry.at), style: muted)
    ui.styled_text(
      [Run { text: entry.text, style: tone_style(entry.tone) }],
      wraps: wraps,
      width: :fill,
    )
  })
}

fn station_panel(muster: Muster) {
  ui.panel("Stations", width: :fill, padding: (1, 0), () => {
    for index in 0..muster.stations.size { station_row(muster, index) }
  })
}

fn station_row(muster: Muster, index: Size) {
  present = muster.people.count((_, each) => each.place == index and each.is_at_station())
  given = muster.places_given(index)
  spare = muster.stations[index].capacity - muster.crowd(index)
  ui.row(gap: 1, () => {
    ui.label(station_name(muster, index), width: :fill)
    if muster.closed.has(index) { return ui.label("CLOSED", style: bad) }
    ui.label("{present}/{given} in", style: if present == given { good } else { warning })
    ui.label((if spare > 0 { "{spare} free" } else { Text("FULL") }).pad_start(7), style: muted)
  })
}

// A team is shown whole or not at all. Those that lack something come first, in case there isn't
// room for them all.
fn team_panel(roster: Roster, panel_columns: Size, most_rows: Size) {
  (columns, rows) = (panel_columns - frame_columns, most_rows - frame_rows)
  teams = roster.teams()
  short = teams.filter(team => not team.lacks.is_empty()).map(team => team_text(team, columns))
  ready = teams.filter(team => team.lacks.is_empty()).map(team => team_text(team, columns))
  ui.panel("Emergency teams", width: :fill, padding: (1, 0), () => {
    if short.sum(text => height(text, columns)) > rows {
      left_out = show_those_that_fit(short, columns, rows - 1)
      ui.label("{left_out} more with vacancies not shown", style: bad)
    } else if show_those_that_fit(short + ready, columns, rows) > 0 {
      ui.label("…")  // If there's no row for this, the panel's border has it.
    }
  })
}

// Returns how many are left out.
fn show_those_that_fit(texts: [List<Run>], columns: Int, rows: Int) -> Int {
  var room = rows, left_out = 0
  for text in texts {
    needed = height(text, columns)
    if needed <= room {
      // Without a fixed height, it would be cut short to make room for what follows.
      ui.column(height: :fixed(needed), () => ui.styled_text(text))
      room -= needed
    } else {
      left_out += 1
    }
  }

  left_out
}

// Its state begins a line, if that takes no more of them.
fn team_text(team: Team, columns: Int) -> List<Run> {
  filled = Run { text: "{team.name} {team.duty_count - team.lacks.size}/{team.duty_count}" }
  state = if team.lacks.is_empty() {
    Run { text: "ready", style: good }
  } else {
    Run { text: "lacks {Set.of(team.lacks).keys().join(", ")}", style: bad }
  }

  (run_on, broken) = ([filled, Run { text: " " }, state], [filled, Run { text: "\n" }, state])
  if height(broken, columns) <= height(run_on, columns) { broken } else { run_on }
}

fn outstanding_panel(edit app: App) {
  items = outstanding(app.drill.board)
  ui.panel("Outstanding: {items.size}", height: :fill, padding: (1, 0), () => {
    if items.is_empty() {
      ui.label("Nobody is missing.", style: good)
    } else {
      item_list(edit app, items)
    }
  })
}

fn item_list(edit app: App, items: [Item]) {
  ui.with_size((width, _) => {
    columns = people_columns(app.drill.board.muster, width)
    row = ui.table_list("items", columns, items.size, app.cursor(items), (index, column) => {
      item_cell(app.drill.board, items[index], column)
    })

    app.select(items, row)
    if ui.is_pressed(:enter, help: "settle") { app.open_ruling(items[row]) }
  })
}

// Names give way to what has to be read out, which is the badge and the code of their place.
fn people_columns(muster: Muster, width: Size) -> List<ui.TableColumn> {
  var badge = display_width("Badge"), place = display_width("NO ROOM…")
  for each, _ in muster.people { badge = max(badge, badge_width(each)) }
  for station in muster.stations { place = max(place, display_width("sent to {station.code}…")) }
  gaps_and_scrollbar = 4
  spare = width - display_width(Status.accounted.label) - badge - place - gaps_and_scrollbar
  [
    ui.TableColumn { title: "State", width: :fit },
    ui.TableColumn { title: "Badge", width: :at_most(badge) },
    ui.TableColumn { title: "Name", width: :at_most(spare.clamp(0, name_columns)) },
    ui.TableColumn { title: "Whereabouts" },
  ]
}

// A character may take two columns. A longer badge is cut, so that it can't crowd out the rest.
fn badge_width(badge: Str) -> Size {
  if unicode.grapheme_count(badge) <= badge_characters {
    display_width(badge)
  } else {
    badge_characters
  }
}

fn item_cell(board: Board, item: Item, column: Size) {
  match item {
    :problem(problem) => match column {
      0 => ui.label("query", style: bad)
      3 => ui.label(problem)
      else => ui.label("")
    }
    :party(party) => party_cell(board.muster, party, column)
    :person(badge) => {
      known = board.muster.people[badge]
      match column {
        0 => ui.label(known.status().label, style: status_style(known.status()))
        1 => ui.label(badge)
        2 => ui.label(known.member.name)
        else => ui.label(whereabouts(board.muster, badge))
      }
    }
  }
}

fn party_cell(muster: Muster, party: Size, column: Size) {
  target = muster.parties[party].target
  match column {
    0 => ui.label(standing(muster, party).label, style: standing_style(standing(muster, party)))
    1 => ui.label(target)
    2 => ui.label(muster.people[target].member.name)
    else => ui.label(party_whereabouts(muster, party))
  }
}

fn menu_dialog(edit app: App, menu: Menu, now: Moment) {
  muster = app.drill.board.muster
  (title, detail): (Text, Text) = match menu {
    :stations => ("Stations", "Closing a station sends its people to others that have room.")
    :places => ("Places", "Choose a station, and then type its new number of places.")
    :ruling(:problem(problem), _) => ("Query", problem)
    :ruling(:party(party), _) => ("Search party", party_report(muster, party))
    :ruling(:person(badge), _) => (who(muster, badge), person_report(muster, badge))
  }

  offered = choices(app.drill.board, menu)
  labels = [Text("Cancel")] + offered.map(choice => choice.label)
  ui.dialog("menu", title, width: :fixed(64), gap: 1, () => {
    ui.text(detail)
    app.menu_row = ui.list(
      "choices",
      labels.size,
      app.menu_row,
      height: :fixed(min(labels.size, 10)),
      row => ui.row(gap: 1, () => {
        ui.label("{if row <= 9 { "{row}" } else { " " }}  {labels[row]}", width: :fill)
        if row > 0 and offered[row - 1].figure is some(figure) { ui.label(figure) }
      }),
    )

    if ui.is_pressed(:enter, help: "choose") { app.choose(app.menu_row, now) }
    if ui.is_pressed(:escape, help: "cancel") { app.choose(0, now) }
    for row, digit in "0123456789".char_list().first_items(labels.size) {
      if ui.is_pressed(:char(digit)) { app.choose(row, now) }
    }

    ui.key_help()
  })
}

// It has no text input, since that would take letters, pastes and the keys that move its cursor.
fn places_dialog(edit app: App, typing: Typing, now: Moment) {
  muster = app.drill.board.muster
  title = station_name(muster, typing.station)
  detail = "{load(muster, typing.station)}. Anyone who no longer fits is sent elsewhere."
  ui.dialog("places", title, width: :fixed(64), gap: 1, () => {
    ui.text(detail)
    ui.label("New number of places: {typing.digits}_", style: Style { bold: true })
    for digit in "0123456789".chars {
      if ui.is_pressed(:char(digit)) { app.type_digit(digit) }
    }

    // Some terminals send Backspace as Ctrl-H.
    if ui.is_pressed(:backspace) or ui.is_pressed(:char('h'), mods: :ctrl) { app.erase_digit() }
    if ui.is_pressed(:enter, help: "change") { app.enter_places(now) }
    if ui.is_pressed(:escape, help: "cancel") { app.typing = none }
    ui.key_help()
  })
}
