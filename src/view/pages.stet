// What each of the four pages has, between the heading and the footer.
import extra/term_ui as ui
import extra/tui { Run }
import ../app { App, everyone, outstanding }
import ../muster { Muster }
import ../timeline { Entry }
import ../wording { drill_time, station_name }
import ./items { item_list }
import ./styles { bad, good, muted, tone_style, warning }
import ./teams { duties_page, team_panel }

const latest_entries = 3
const rows_for_latest_entries = 18

pub fn show(edit app: App) {
  match app.page {
    :overview => overview_page(edit app)
    :everyone =>
      ui.panel("Everyone", padding: (1, 0), () => item_list(edit app, everyone(app.drill.board)))
    :duties => duties_page(app.drill.board)
    :timeline => timeline_page(app)
  }
}

// On a short screen, the rest makes way for the list of who is missing.
fn overview_page(edit app: App) {
  ui.with_size((columns, rows) => {
    ui.row(height: :at_most(rows / 2), () => {
      station_panel(app.drill.board.muster)
      team_panel(app.drill.board.roster, columns / 2, rows / 2)
    })

    outstanding_panel(edit app)
    if rows >= rows_for_latest_entries { latest_lines(app) }
  })
}

fn station_panel(muster: Muster) {
  ui.panel("Stations", width: :fill, padding: (1, 0), () => {
    for index in 0..muster.stations.size { station_row(muster, index) }
  })
}

fn station_row(muster: Muster, index: Size) {
  present = muster.people.count((_, each) => each.place == index and each.is_at_station())
  given = muster.places_given(index)
  spare = muster.stations[index].capacity - muster.crowd(index)
  ui.row(gap: 1, () => {
    ui.label(station_name(muster, index), width: :fill)
    if muster.closed.has(index) { return ui.label("CLOSED", style: bad) }
    ui.label("{present}/{given} in", style: if present == given { good } else { warning })
    ui.label((if spare > 0 { "{spare} free" } else { Text("FULL") }).pad_start(7), style: muted)
  })
}

fn outstanding_panel(edit app: App) {
  items = outstanding(app.drill.board)
  ui.panel("Outstanding: {items.size}", height: :fill, padding: (1, 0), () => {
    if items.is_empty() {
      ui.label("Nobody is missing.", style: good)
    } else {
      item_list(edit app, items)
    }
  })
}

fn latest_lines(app: App) {
  ui.column(height: :fixed(latest_entries), padding: (2, 0), () => {
    for entry in app.drill.timeline.last_items(latest_entries) {
      entry_row(app.drill.board.muster, entry, wraps: false)
    }
  })
}

fn timeline_page(app: App) {
  ui.panel("Timeline", padding: (1, 0), () => {
    ui.scroll_list("timeline", app.drill.timeline.size, follows_end: true, index => {
      entry_row(app.drill.board.muster, app.drill.timeline[index], wraps: true)
    })
  })
}

fn entry_row(muster: Muster, entry: Entry, wraps: Bool) {
  ui.row(gap: 1, () => {
    ui.label(drill_time(muster, entry.at), style: muted)
    ui.styled_text(
      [Run { text: entry.text, style: tone_style(entry.tone) }],
      wraps: wraps,
      width: :fill,
    )
  })
}
