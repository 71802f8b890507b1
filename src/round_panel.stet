// The panel that has the round's text: the welcome, the question, the answer, or why there's none.
import extra/term_ui as ui
import extra/tui { Run, Style }
import ./game { Game, Question }
import ./patterns
import ./ruler
import ./scoring { Round }
import ./styles { muted, strong }
import ./wording

const accent = Style { color: :cyan, bold: true }

// The question has room for the arrows' help beside the letters' from this width.
const wide_keys_columns = 48

pub fn show(game: Game, height: ui.Length) {
  padding = if game.window.columns > patterns.min_columns + 1 { 1 } else { 0 }
  ui.panel(title(game), height: height, padding: (padding, 0), () => match game.phase {
    :welcome => show_welcome()
    :guess(question) => ui.with_size((columns, rows) => show_question(question, columns, rows))
    :answer(round, _) => ui.with_size((_, rows) => show_answer(round, rows))
    :too_small => ui.text(
      "Too small for a cloud. Make the window at least {patterns.min_columns} by {patterns.min_rows}."
    )
    :resized => ui.text("The window was resized during the flash, so that round doesn't count.")
    :unconfirmed =>
      ui.text("The terminal didn't confirm the flash in time, so that round doesn't count.")
    :get_ready | :flash(_) => {}
  })
}

fn title(game: Game) -> Text {
  match game.phase {
    :guess(_) => "Round {game.record.total.rounds + 1}"
    :answer(_, _) => "Round {game.record.total.rounds}"
    else => "Dot Count Calibration"
  }
}

fn show_welcome() {
  heading = Run { text: "How often are you right when you're 90% sure?\n", style: accent }
  task = "A cloud of dots flashes by. Give a range for their number, just wide enough that you're as sure as you're asked to be."
  prices = "A round is worth {scoring.perfect_points} points, less a charge for your range's width and for how far you miss."
  honesty = "An honest range earns the most in the long run."
  wordings: List<Text> = [
    "{task}\n\n{prices} {honesty}",
    "{task} {prices} {honesty}",
    "{task} {honesty}",
    task,
    "Dots flash by. Give a range for their number, just wide enough to be as sure as you're asked.",
  ]
  wording.show_longest_styled(wordings.map(text => [heading, Run { text }]))
}

// Here and in the answer, the number line makes way if a warning has left too few rows.
fn show_question(question: Question, columns: Int, rows: Int) {
  range = question.range
  ui.styled_text([
    Run { text: "Be " },
    Run { text: "{question.level.percent}% sure", style: Style { color: :yellow, bold: true } },
    Run { text: ": " },
    Run { text: "{range.low} to {range.high}", style: accent },
    Run { text: " dots" },
  ])

  keys = key_rows(columns)
  if rows >= 1 + ruler.rows + keys.size {
    ui.canvas(height: :fixed(ruler.rows), (edit frame) => ruler.draw(edit frame, range, accent))
  }

  for row in keys { ui.styled_text(row, wraps: false) }

  if_hit = Round { level: question.level, range, truth: range.low }.points()
  wordings: List<Text> = [
    "A hit scores {if_hit}, and a miss {scoring.miss_price} less for each dot that it's out.",
    "A hit scores {if_hit}.",
    "",
  ]

  wording.show_longest(wordings, muted)
}

fn key_rows(columns: Int) -> List<List<Run>> {
  low = explain_keys("a s d f", "low  -10 -1 +1 +10")
  high = explain_keys("h j k l", "high -10 -1 +1 +10")
  slide = explain_keys("← →", "slide")
  widen = explain_keys("↑ ↓", "widen, narrow")
  if columns < wide_keys_columns { return [low, high, slide + [Run { text: "  " }] + widen] }
  gap = [Run { text: "     " }]
  [low + gap + slide, high + gap + widen]
}

fn explain_keys(keys: Str, help: Str) -> List<Run> {
  [Run { text: keys, style: strong }, Run { text: " {help}" }]
}

fn show_answer(round: Round, rows: Int) {
  range = round.range
  style = Style { color: if round.is_hit() { :green } else { :red }, bold: true }
  outcome = if round.is_hit() { "Hit!" } else { "Missed by {round.miss_distance()}." }
  ui.styled_text([
    Run { text: "{round.truth} dots. ", style: strong },
    Run { text: outcome, style },
  ])

  if rows >= ruler.rows + 3 {
    ui.canvas(height: :fixed(ruler.rows), (edit frame) => {
      ruler.draw(edit frame, range, style, round.truth)
    })
  }

  ui.label("{round.level.percent}% sure of {range.low} to {range.high}")
  miss = if round.is_hit() { "" } else { " - {round.miss_cost()} for the miss" }
  points = Run { text: "Points: {round.points()}", style: strong }
  working = Run {
    text: " = {scoring.perfect_points} - {round.width_cost()} for width{miss}",
    style: muted,
  }

  wording.show_longest_styled([[points, working], [points]])
}
