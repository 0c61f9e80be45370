// Puts the screen together, and says what the keys do on every page. The rest is in view/.
import extra/term_ui as ui
import extra/tui { Style }
import ./app { App, Page }
import ./search { standing }
import ./view/dialogs
import ./view/pages
import ./view/styles { bad, muted }
import ./wording { counts, drill_time, parties_are, verdict }

// This runs again after every key or timer, so it only gives an order inside a handler.
pub fn show(edit app: App, now: Moment) {
  // A call may have fallen due since the last poll.
  app.drill.catch_up(now)
  heading(app, now)
  pages.show(edit app)
  handle_keys(edit app)
  footer(app.page)
  if app.menu is some(menu) { dialogs.menu_dialog(edit app, menu, now) }
  if app.typing is some(typing) { dialogs.places_dialog(edit app, typing, now) }
}

fn handle_keys(edit app: App) {
  for page in Page.all {
    if ui.is_pressed(:char(page.key)) { app.turn_to(page) }
  }

  if ui.is_pressed(:char('c'), help: "close/reopen") { app.open_menu(:stations) }
  if ui.is_pressed(:char('p'), help: "places") { app.open_menu(:places) }
  if ui.is_pressed(:char('q'), help: "quit") { ui.quit() }
}

fn heading(app: App, now: Moment) {
  board = app.drill.board
  ui.row(gap: 2, () => {
    ui.label(drill_time(board.muster, now), style: Style { bold: true })
    ui.label(counts(board.muster.tally()), width: :fill)
    if app.drill.journal.is_rehearsal { ui.label("REHEARSAL", style: Style { color: :magenta }) }
  })

  banner = Style { color: if board.is_all_clear() { :green } else { :yellow }, reverse: true }
  ui.row(
    style: banner,
    () => ui.label(" {verdict(board)}", style: Style { ..banner, bold: true }, width: :fill),
  )
  overdue = board.muster.parties_out().count(party => standing(board.muster, party) is :overdue)
  if overdue > 0 { ui.label("{parties_are(overdue)} OVERDUE", style: bad) }

  for outage in board.outages { ui.label(outage, style: bad) }
  if app.save_failure is some(failure) { ui.label("Not saved: {failure}", style: bad) }
  if app.refusal is some(refusal) { ui.text(refusal, style: bad) }
  if app.drill.flights_not_due() > 0 {
    ui.label(
      "Not due yet: {app.drill.flights_not_due().with_noun("line", "lines")} of flights",
      style: muted,
    )
  }
}

fn footer(current: Page) {
  ui.row(gap: 2, () => {
    for page in Page.all {
      style = if page == current { Style { color: :cyan, bold: true } } else { muted }
      ui.label("{page.key} {page.title}", style: style)
    }
  })

  ui.key_help()
}
