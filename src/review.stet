// The text that's saved for the review after a drill.
import printf
import time
import unicode
import ./board { Board }
import ./drill { Drill }
import ./muster { Muster }
import ./wording { counts, drill_time, duty_holder, duty_name, verdict, whereabouts, who }

pub fn text(drill: Drill) -> Text {
  board = drill.board
  entries = drill.timeline.map(entry => "{drill_time(board.muster, entry.at)}  {entry.text}")
  alarm = time.Timestamp.of(board.muster.alarm)
  summary = ["Alarm at {alarm}", verdict(board), counts(board.muster.tally())]
  var sections: List<Text> = [
    section(
      if drill.journal.is_rehearsal { "REHEARSAL, with invented check-ins" } else { "DRILL" },
      summary + board.outages + board.problems,
    ),
    section("TIMELINE (minutes and seconds from the alarm)", entries),
    section("ROLL CALL", roll_call(board)),
    section("DUTIES", duties(board)),
  ]

  if not board.muster.parties.is_empty() {
    sections.push(section("SEARCHES", searches(board.muster)))
  }

  sections.join("\n")
}

fn section(title: Str, lines: [Text]) -> Text {
  "{title}\n" + lines.map(line => "{printf.replace_control_chars(line)}\n").join("")
}

fn roll_call(board: Board) -> List<Text> {
  var rows = List<List<Text>>()
  for badge, known in board.muster.people {
    if known.status() is :ashore { continue }
    rows.push([who(board.muster, badge), known.status().label, whereabouts(board.muster, badge)])
  }

  aligned(rows)
}

fn duties(board: Board) -> List<Text> {
  var rows = List<List<Text>>()
  for index, duty in board.roster.duties { rows.push([duty_name(duty), duty_holder(board, index)]) }
  aligned(rows)
}

fn searches(muster: Muster) -> List<Text> {
  var lines = List<Text>()
  for index, party in muster.parties {
    lines.push("For {who(muster, party.target)}, sent at {drill_time(muster, party.sent_at)}")
    for badge in party.searchers {
      left = muster.people[badge].left_party_at(index)
      outcome = left.map(at => "left it at {drill_time(muster, at)}") else "is still out"
      lines.push("  {who(muster, badge)} {outcome}")
    }
  }

  lines
}

fn aligned(rows: [List<Text>]) -> List<Text> {
  unicode.format_table(rows, []).lines().map(line => copy line)
}
