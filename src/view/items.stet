// The table of people, parties and queries that two pages have, and how its columns are fitted.
import unicode
import extra/term_ui as ui
import extra/tui { display_width }
import ../app { App, Item }
import ../board { Board }
import ../muster { Muster }
import ../person { Status }
import ../search { standing }
import ../wording { party_whereabouts, whereabouts }
import ./styles { bad, standing_style, status_style }

// A badge with up to this many characters is shown whole.
const badge_characters = 20
const name_columns = 22

pub fn item_list(edit app: App, items: [Item]) {
  ui.with_size((width, _) => {
    columns = people_columns(app.drill.board.muster, width)
    row = ui.table_list("items", columns, items.size, app.cursor(items), (index, column) => {
      item_cell(app.drill.board, items[index], column)
    })

    app.select(items, row)
    if ui.is_pressed(:enter, help: "settle") { app.open_ruling(items[row]) }
  })
}

// Names give way to what has to be read out, which is the badge and the code of their place.
fn people_columns(muster: Muster, width: Size) -> List<ui.TableColumn> {
  var badge = display_width("Badge"), place = display_width("NO ROOM…")
  for each, _ in muster.people { badge = max(badge, badge_width(each)) }
  for station in muster.stations { place = max(place, display_width("sent to {station.code}…")) }
  gaps_and_scrollbar = 4
  spare = width - display_width(Status.accounted.label) - badge - place - gaps_and_scrollbar
  [
    ui.TableColumn { title: "State", width: :fit },
    ui.TableColumn { title: "Badge", width: :at_most(badge) },
    ui.TableColumn { title: "Name", width: :at_most(spare.clamp(0, name_columns)) },
    ui.TableColumn { title: "Whereabouts" },
  ]
}

// A character may take two columns. A longer badge is cut, so that it can't crowd out the rest.
fn badge_width(badge: Str) -> Size {
  if unicode.grapheme_count(badge) <= badge_characters {
    display_width(badge)
  } else {
    badge_characters
  }
}

fn item_cell(board: Board, item: Item, column: Size) {
  match item {
    :problem(problem) => match column {
      0 => ui.label("query", style: bad)
      3 => ui.label(problem)
      else => ui.label("")
    }
    :party(party) => party_cell(board.muster, party, column)
    :person(badge) => {
      known = board.muster.people[badge]
      match column {
        0 => ui.label(known.status().label, style: status_style(known.status()))
        1 => ui.label(badge)
        2 => ui.label(known.member.name)
        else => ui.label(whereabouts(board.muster, badge))
      }
    }
  }
}

fn party_cell(muster: Muster, party: Size, column: Size) {
  target = muster.parties[party].target
  match column {
    0 => ui.label(standing(muster, party).label, style: standing_style(standing(muster, party)))
    1 => ui.label(target)
    2 => ui.label(muster.people[target].member.name)
    else => ui.label(party_whereabouts(muster, party))
  }
}
