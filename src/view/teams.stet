// The panel of teams and the Duties page, which are fitted so that no name or skill is cut short.
import extra/term_ui as ui
import extra/tui { Run, Style }
import ../board { Board }
import ../roster { Roster, Team }
import ../wording { duty_holder, duty_name }
import ./styles { bad, good }

const duty_percent = 35

// What a panel's border and padding take up.
const frame_columns = 4
const frame_rows = 2

// A team is shown whole or not at all. Those that lack something come first, in case there isn't
// room for them all.
pub fn team_panel(roster: Roster, panel_columns: Size, most_rows: Size) {
  (columns, rows) = (panel_columns - frame_columns, most_rows - frame_rows)
  teams = roster.teams()
  short = teams.filter(team => not team.lacks.is_empty()).map(team => team_text(team, columns))
  ready = teams.filter(team => team.lacks.is_empty()).map(team => team_text(team, columns))
  ui.panel("Emergency teams", width: :fill, padding: (1, 0), () => {
    if short.sum(text => height(text, columns)) > rows {
      left_out = show_those_that_fit(short, columns, rows - 1)
      ui.label("{left_out} more with vacancies not shown", style: bad)
    } else if show_those_that_fit(short + ready, columns, rows) > 0 {
      ui.label("…")  // If there's no row for this, the panel's border has it.
    }
  })
}

// Returns how many are left out.
fn show_those_that_fit(texts: [List<Run>], columns: Int, rows: Int) -> Int {
  var room = rows, left_out = 0
  for text in texts {
    needed = height(text, columns)
    if needed <= room {
      // Without a fixed height, it would be cut short to make room for what follows.
      ui.column(height: :fixed(needed), () => ui.styled_text(text))
      room -= needed
    } else {
      left_out += 1
    }
  }

  left_out
}

// Its state begins a line, if that takes no more of them.
fn team_text(team: Team, columns: Int) -> List<Run> {
  filled = Run { text: "{team.name} {team.duty_count - team.lacks.size}/{team.duty_count}" }
  state = if team.lacks.is_empty() {
    Run { text: "ready", style: good }
  } else {
    Run { text: "lacks {Set.of(team.lacks).keys().join(", ")}", style: bad }
  }

  (run_on, broken) = ([filled, Run { text: " " }, state], [filled, Run { text: "\n" }, state])
  if height(broken, columns) <= height(run_on, columns) { broken } else { run_on }
}

pub fn duties_page(board: Board) {
  ui.panel("Duties", padding: (1, 0), () => ui.with_size((columns, _) => {
    ui.scroll_list("duties", board.roster.duties.size, index => {
      duty_rows(board, index, columns * duty_percent / 100)
    })
  }))
}

// A duty that's too long for its column goes above its holder.
fn duty_rows(board: Board, index: Size, duty_columns: Size) {
  duty = duty_name(board.roster.duties[index])
  is_beside = height([Run { text: duty }], duty_columns) == 1
  if not is_beside { ui.text(duty) }
  ui.row(gap: 1, () => {
    ui.text(if is_beside { duty } else { "" }, width: :fixed(duty_columns))
    style = if board.roster.holders[index] is none { bad } else { Style {} }
    ui.text(duty_holder(board, index), style: style, width: :fill)
  })
}

fn height(runs: [Run], columns: Int) -> Size { tui.wrap(runs, max(columns, 1)).size }
