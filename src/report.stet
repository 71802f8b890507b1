// Lays out the calibration panel, which shows a record: its curve, its findings and its points.
import extra/term_ui as ui
import extra/tui { Run }
import ./aim { Aim }
import ./curve
import ./explanation
import ./findings { Findings }
import ./record { Record }
import ./scoring { Level, Round }
import ./styles { finding_style, muted, strong }
import ./verdict { Verdict }

pub const figures_width = 32
const min_curve_width = 36

// The borders, and a row each for the headline, the marks and the means, around the smallest curve.
const rows_with_marks = 5 + curve.min_rows

// The rounds that the panel covers. If the headline takes the title's place in the border, they're
// named by `mean_prefix` instead.
pub table Span | title: Str             | mean_prefix: Str {
  all_rounds   | "Calibration"          | ""
  last_50      | "Calibration: Last 50" | "Last 50: "
}

// This says which they are, apart from the code that picks them.
spec fn Span.of(self, rounds: [Round]) -> [Round] {
  if self is :last_50 and rounds.size > 50 { rounds[rounds.size - 50..] } else { rounds }
}

pub fn show(record: Record, session: Record, span: Span) {
  // The curve and the figures are of exactly the span's rounds.
  claim before curve.draw(_, drawn) { drawn.rounds == span.of(record.rounds) }
  claim before show_figures(listed, _, _) { listed.rounds == span.of(record.rounds) }
  claim before show_averages(averaged, played, _, _) {
    averaged.rounds == span.of(record.rounds) and played.rounds == session.rounds
  }

  // The findings and the aim are given the whole record, whatever the span.
  claim before Span.findings(chosen, judged) { chosen == span and judged.rounds == record.rounds }
  claim before Aim.of(judged) { judged.rounds == record.rounds }

  shown = if span is :last_50 { record.last_50() } else { record }
  found = span.findings(record)
  ui.with_size((_, panel_rows) => {
    // In the shortest windows, the headline moves into the border to leave its row to the marks.
    is_cramped = found.has_marks() and panel_rows < rows_with_marks
    title = if is_cramped { found.headline().words } else { span.title }
    ui.panel(title, height: :fill, padding: (1, 0), () => ui.with_size((columns, rows) => {
      if columns >= min_curve_width + 2 + figures_width and rows >= 12 {
        ui.row(height: :fill, gap: 2, () => {
          ui.column(width: :fill, () => {
            show_aim(Aim.of(record))
            show_curve(shown)
          })

          ui.column(width: :fixed(figures_width), () => show_figures(shown, found, session))
        })
      } else {
        if not is_cramped { show_headline(found) }
        if found.has_marks() { show_marks(found, columns) }
        show_curve(shown)
        show_averages(shown, session, columns, if is_cramped { span.mean_prefix } else { "" })
      }
    }))
  })
}

fn Span.findings(self, record: Record) -> Findings {
  claim result == if self is :last_50 { Findings.of_last_50(record) } else { Findings.of(record) }

  // Switching never calls me anything that the view of all my rounds doesn't.
  claim result.headline().says_no_more_than(Findings.of(record).headline())

  match self {
    :all_rounds => Findings.of(record)
    :last_50 => Findings.of_last_50(record)
  }
}

// This goes above the curve, since the longest advice leaves no row free beside it.
fn show_aim(found: Aim) {
  if found is not :cannot_tell { ui.label(found.words(), style: finding_style) }
}

fn show_curve(record: Record) { ui.canvas((edit frame) => curve.draw(edit frame, record)) }

fn show_figures(record: Record, found: Findings, session: Record) {
  show_headline(found)
  ui.text(explanation.of(record, found))
  ui.spacer()
  ui.label("said    hit   rounds", style: muted)
  for level in Level.all {
    summary = record.at(level)
    hit = if summary.hit_rate() is some(rate) { "{(100.0 * rate).to_fixed(0)}%" } else { "-" }
    figures = " {level.percent}%" + hit.pad_start(7) + "{summary.rounds}".pad_start(9)
    ui.styled_text(
      [Run { text: "{figures}  " }, Run { text: mark(found.at(level)), style: finding_style }],
      wraps: false,
    )
  }

  ui.spacer()
  show_averages(record, session, figures_width)
}

fn show_headline(found: Findings) {
  headline = found.headline()
  ui.label(headline.words, style: if headline is :cannot_tell { strong } else { finding_style })
}

table mark(found: Verdict) -> Str {
  :overconfident  => "over"
  :underconfident => "under"
  :cannot_tell    => ""
}

// Gives the table's marks in one row, such as "over 80% 90%, under 30%". Without the percent signs,
// all five fit in the narrowest window.
fn show_marks(found: Findings, columns: Int) {
  var groups = List<Text>()
  for way in [Verdict.overconfident, Verdict.underconfident] {
    percents = found.levels_found(way).map(level => "{level.percent}%")
    if not percents.is_empty() { groups.push("{mark(way)} {percents.join(" ")}") }
  }

  line = groups.join(", ")
  ui.label(if line.size <= columns { line } else { line.replace("%", "") }, style: finding_style)
}

// Where room is short, a word is left out, and then the session's mean, so that no number is cut.
fn show_averages(shown: Record, session: Record, columns: Int, prefix: Str = "") {
  span_mean = shown.total.average_points() else return
  session_part = if session.total.average_points() is some(mean) { ", session {mean}" } else { "" }
  with_session = ["Mean points", "Mean"].map(name => "{prefix}{name} {span_mean}{session_part}")
  fitting = with_session.first_where(line => line.size <= columns)
  ui.label(fitting else "{prefix}Mean points {span_mean}")
}
