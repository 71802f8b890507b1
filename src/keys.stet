// What each key does, and the list of keys at the bottom of the screen.
//
// Space starts a round and Enter ends one, so holding down either can't play rounds unseen.
import extra/term_ui as ui
import extra/tui
import ./app { App }
import ./game { Game }

// The keys that move the bounds. Each hand has a bound, and its outer keys take the big steps.
data Nudge { key: tui.Key, low: i8 = 0, high: i8 = 0 }

const nudges = [
  Nudge { key: :char('a'), low: -10 },
  Nudge { key: :char('s'), low: -1 },
  Nudge { key: :char('d'), low: 1 },
  Nudge { key: :char('f'), low: 10 },
  Nudge { key: :char('h'), high: -10 },
  Nudge { key: :char('j'), high: -1 },
  Nudge { key: :char('k'), high: 1 },
  Nudge { key: :char('l'), high: 10 },
  Nudge { key: :left, low: -1, high: -1 },
  Nudge { key: :right, low: 1, high: 1 },
  Nudge { key: :up, low: -1, high: 1 },
  Nudge { key: :down, low: 1, high: -1 },
]

// Between rounds, the list of keys needs the first width to fit in one row, or the second if it
// has `v`, and it needs the third on top if it has `r`.
const keys_columns = 36
const answer_keys_columns = 49
const switch_key_columns = 10

// Otherwise it's wrapped at the first of these, or at the second if its first row ends in "r
// recent".
const keys_wrap = 28
const wrap_after_recent = 30

pub fn handle_between_rounds(edit app: App) {
  if ui.is_pressed(:char(' '), help: "flash") {
    app.page = :round
    app.game.start_round()
  }

  if ui.is_pressed(:char('c'), help: if app.page is :curve { "back" } else { "curve" }) {
    app.toggle(:curve)
  }

  other_span = if app.span is :last_50 { "all" } else { "recent" }
  if app.can_switch_span() and ui.is_pressed(:char('r'), help: other_span) { app.switch_span() }

  if ui.is_pressed(:char('m'), help: if app.page is :aim { "back" } else { "aim" }) {
    app.toggle(:aim)
  }

  if app.can_view_dots() and ui.is_pressed(:char('v'), help: "view dots") { app.toggle(:dots) }

  if ui.is_pressed(:escape) { app.page = :round }
}

pub fn handle_question(edit game: Game) {
  for nudge in nudges {
    if ui.is_pressed(nudge.key) { game.nudge(nudge.low, nudge.high) }
  }

  if ui.is_pressed(:enter, help: "lock in") { game.lock_in() }
}

pub fn handle_quit() {
  if ui.is_pressed(:char('q'), help: "quit") { ui.quit() }
}

pub fn show_list(app: App) { ui.column(width: keys_width(app), () => ui.key_help()) }

// The library would wrap the list of keys at any word, so this ends its first row after a phrase.
// It has as many rows for either span, so that switching doesn't resize the panel.
fn keys_width(app: App) -> ui.Length {
  var needed = if app.can_view_dots() { answer_keys_columns } else { keys_columns }
  if app.can_switch_span() { needed += switch_key_columns }
  if app.game.window.columns >= needed { return :auto }

  :fixed(
    if app.can_switch_span() and app.span is :all_rounds { wrap_after_recent } else { keys_wrap }
  )
}
