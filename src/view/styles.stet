// The colors that the screen uses.
import extra/tui { Style }
import ../person { Status }
import ../search { Standing }
import ../timeline { Tone }

pub const good = Style { color: :green }
pub const warning = Style { color: :yellow }
pub const bad = Style { color: :red, bold: true }
pub const muted = Style { dim: true }

pub table status_style(status: Status) -> Style {
  :accounted          => good
  :missing            => warning
  :disputed or :stray => bad
  :ashore             => muted
}

pub table standing_style(standing: Standing) -> Style {
  :searching => warning
  :overdue   => bad
  :recall    => good
  :back      => muted
}

pub table tone_style(tone: Tone) -> Style {
  :routine   => Style {}
  :decision  => Style { color: :cyan }
  :trouble   => warning
  :good_news => good
}
