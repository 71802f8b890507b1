// The panel that shows a record: its curve, its verdict and its points.
import extra/term_ui as ui
import extra/tui { Style }
import ./curve
import ./record { Record }
import ./scoring { Level }
import ./verdict { Verdict }

const muted = Style { dim: true }
const figures_width = 32
const min_curve_width = 36

pub fn show(record: Record, session: Record) {
  // The verdict and the curve are of the whole record, and not just of this session.
  claim before verdict.of(judged) { judged.rounds == record.rounds }
  claim before curve.draw(_, drawn) { drawn.rounds == record.rounds }

  ui.panel("Calibration", height: :fill, padding: (1, 0), () => ui.with_size((columns, rows) => {
    if columns >= min_curve_width + 2 + figures_width and rows >= 12 {
      ui.row(height: :fill, gap: 2, () => {
        show_curve(record)
        ui.column(width: :fixed(figures_width), () => show_figures(record, session))
      })
    } else {
      show_verdict(record)
      show_curve(record)
      show_averages(record, session, columns)
    }
  }))
}

fn show_curve(record: Record) { ui.canvas((edit frame) => curve.draw(edit frame, record)) }

fn show_figures(record: Record, session: Record) {
  show_verdict(record)
  ui.text(explanation(record))
  ui.spacer()
  ui.label("said    hit   rounds", style: muted)
  for level in Level.all {
    tally = record.tally(level)
    hit = if tally.hit_rate() is some(rate) { "{(100.0 * rate).to_fixed(0)}%" } else { "-" }
    ui.label(" {level.percent}%" + hit.pad_start(7) + "{tally.rounds}".pad_start(9))
  }

  ui.spacer()
  show_averages(record, session, figures_width)
}

table headline(verdict: Verdict) -> Str {
  :overconfident  => "You're overconfident"
  :underconfident => "You're underconfident"
  :cannot_tell    => "Can't tell yet"
}

fn show_verdict(record: Record) {
  found = verdict.of(record)
  ui.label(headline(found), style: Style {
    color: if found is :cannot_tell { :usual } else { :magenta },
    bold: true,
  })
}

fn explanation(record: Record) -> Text {
  if record.round_count() == 0 { return "Your curve appears as you play." }
  hits = record.hits().with_noun("hit", "hits")
  counts = "{hits} against {record.expected_hits().to_fixed(1)} expected."

  // The verdict doesn't take these as a sign of underconfidence, however many there are.
  on_bound = record.hits() - record.clear_hits()
  match verdict.of(record) {
    :overconfident => "{counts} That's unlikely to be luck, so try wider ranges."
    :underconfident => "{counts} That's unlikely to be luck, so try narrower ranges."
    :cannot_tell if on_bound > 0 and F64(record.hits()) > record.expected_hits() =>
      "{counts} That could be luck, or the {on_bound.with_commas()} on a bound."
    :cannot_tell => "{counts} That could be luck."
  }
}

// A word is left out if there's no room for it, so that no digit is.
fn show_averages(record: Record, session: Record, columns: Int) {
  overall = record.average_points() else return
  lately = if session.average_points() is some(points) { ", session {points}" } else { "" }
  line = "Mean points {overall}{lately}"
  ui.label(if line.size <= columns { line } else { "Mean {overall}{lately}" })
}
