// The menus, and the dialog for typing a number of places. While one is open it takes all the keys.
import extra/term_ui as ui
import extra/tui { Style }
import ../app { App, Menu, Typing, choices }
import ../wording { load, party_report, person_report, station_name, who }

pub fn menu_dialog(edit app: App, menu: Menu, now: Moment) {
  muster = app.drill.board.muster
  (title, detail): (Text, Text) = match menu {
    :stations => ("Stations", "Closing a station sends its people to others that have room.")
    :places => ("Places", "Choose a station, and then type its new number of places.")
    :ruling(:problem(problem), _) => ("Query", problem)
    :ruling(:party(party), _) => ("Search party", party_report(muster, party))
    :ruling(:person(badge), _) => (who(muster, badge), person_report(muster, badge))
  }

  offered = choices(app.drill.board, menu)
  labels = [Text("Cancel")] + offered.map(choice => choice.label)
  ui.dialog("menu", title, width: :fixed(64), gap: 1, () => {
    ui.text(detail)
    app.menu_row = ui.list(
      "choices",
      labels.size,
      app.menu_row,
      height: :fixed(min(labels.size, 10)),
      row => ui.row(gap: 1, () => {
        ui.label("{if row <= 9 { "{row}" } else { " " }}  {labels[row]}", width: :fill)
        if row > 0 and offered[row - 1].figure is some(figure) { ui.label(figure) }
      }),
    )

    if ui.is_pressed(:enter, help: "choose") { app.choose(app.menu_row, now) }
    if ui.is_pressed(:escape, help: "cancel") { app.choose(0, now) }
    for row, digit in "0123456789".char_list().first_items(labels.size) {
      if ui.is_pressed(:char(digit)) { app.choose(row, now) }
    }

    ui.key_help()
  })
}

// It has no text input, since that would take letters, pastes and the keys that move its cursor.
pub fn places_dialog(edit app: App, typing: Typing, now: Moment) {
  muster = app.drill.board.muster
  title = station_name(muster, typing.station)
  detail = "{load(muster, typing.station)}. Anyone who no longer fits is sent elsewhere."
  ui.dialog("places", title, width: :fixed(64), gap: 1, () => {
    ui.text(detail)
    ui.label("New number of places: {typing.digits}_", style: Style { bold: true })
    for digit in "0123456789".chars {
      if ui.is_pressed(:char(digit)) { app.type_digit(digit) }
    }

    // Some terminals send Backspace as Ctrl-H.
    if ui.is_pressed(:backspace) or ui.is_pressed(:char('h'), mods: :ctrl) { app.erase_digit() }
    if ui.is_pressed(:enter, help: "change") { app.enter_places(now) }
    if ui.is_pressed(:escape, help: "cancel") { app.typing = none }
    ui.key_help()
  })
}
