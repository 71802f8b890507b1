// What the screen shows, and what each key does.
import extra/term_ui as ui
import extra/tui
import ./aim_page
import ./cloud { Cloud, Window }
import ./game { Game }
import ./record { Record }
import ./report { Span }
import ./round_panel
import ./styles { muted, strong }
import ./warning { Warning }

const get_ready_time = 600ms
const flash_time = 800ms

// The more usual ● and • are two cells wide on East Asian terminals, which could push a dot off the
// edge. This is one cell wide everywhere.
const dot = "◉"

// The keys that move the bounds. Each hand has a bound, and its outer keys take the big steps.
data Nudge { key: tui.Key, low: i8 = 0, high: i8 = 0 }

const nudges = [
  Nudge { key: :char('a'), low: -10 },
  Nudge { key: :char('s'), low: -1 },
  Nudge { key: :char('d'), low: 1 },
  Nudge { key: :char('f'), low: 10 },
  Nudge { key: :char('h'), high: -10 },
  Nudge { key: :char('j'), high: -1 },
  Nudge { key: :char('k'), high: 1 },
  Nudge { key: :char('l'), high: 10 },
  Nudge { key: :left, low: -1, high: -1 },
  Nudge { key: :right, low: 1, high: 1 },
  Nudge { key: :up, low: -1, high: 1 },
  Nudge { key: :down, low: 1, high: -1 },
]

// The round's panel is this tall when the curve is below it, as it is in a window of `tall_rows`.
const round_rows = 9
const tall_rows = 20

// Between rounds, the list of keys needs the first width to fit in one row, or the second if it
// has `v`, and it needs the third on top if it has `r`.
const keys_columns = 36
const answer_keys_columns = 49
const switch_key_columns = 10

// Otherwise it's wrapped at the first of these, or at the second if its first row ends in "r
// recent".
const keys_wrap = 28
const wrap_after_recent = 30

// What the player has chosen to look at between rounds.
pub type Page = round | curve | aim | dots

pub data App { game: Game, page: Page = :round, span: Span = :all_rounds, warning: Warning? = none }

// This runs again after every key or timer, so it changes the state only inside a handler. The
// exceptions are telling the game the window's size and withdrawing a question, which do nothing
// the second time.
//
// `reported` is the size that the terminal gives at this moment. The library's own can be too
// large, since it may run a timer before it hears of a resize, and it assumes 80 by 24 if there's
// no size. `time_shown` is how long the latest cloud has been up on the terminal.
pub fn show(edit app: App, reported: Window, time_shown: Duration) {
  // No question is asked or scored on a cloud that hasn't been up for a whole flash.
  claim if time_shown < 800ms { Game.end_flash never called }
  claim if time_shown < 800ms { app.game.rounds == old app.game.rounds }

  // Nothing else gets me out of a question.
  claim if time_shown >= 800ms { Game.withdraw_question never called }

  // Game's claims are about its methods, so they'd all hold if a key started a new game.
  claim app.game.earlier == old app.game.earlier
  claim app.game.rounds.size >= old app.game.rounds.size
    and app.game.rounds[..old app.game.rounds.size] == old app.game.rounds

  ui.with_size((columns, rows) => {
    app.game.resize(Window {
      columns: min(columns, reported.columns),
      rows: min(rows, reported.rows),
    })

    handle_events(edit app, time_shown)
    match app.game.phase {
      :get_ready => show_get_ready()
      :flash(cloud) => show_cloud(cloud)
      :answer(_, cloud) if app.is_viewing_dots() => show_cloud(cloud)
      else => show_game(app)
    }
  })
}

// Space starts a round and Enter ends one, so holding down either can't play rounds unseen.
fn handle_events(edit app: App, time_shown: Duration) {
  // This comes first, since `time_shown` says nothing of a flash that starts below.
  time_flash(edit app.game, time_shown)
  if app.game.is_between_rounds() { handle_keys_between_rounds(edit app) }
  edit game = app.game
  if game.phase is :get_ready and ui.after("get ready", get_ready_time) { game.start_flash() }
  if game.phase is :guess(_) {
    for nudge in nudges {
      if ui.is_pressed(nudge.key) { game.nudge(nudge.low, nudge.high) }
    }

    if ui.is_pressed(:enter, help: "lock in") { game.lock_in() }
  }

  if ui.is_pressed(:char('q'), help: "quit") { ui.quit() }
}

fn time_flash(edit game: Game, time_shown: Duration) {
  time_left = flash_time - time_shown

  // The timer runs on while the cloud is down, so it only says when to look again.
  if game.phase is :flash(_) and ui.every("flash", time_left) and time_left <= 0s {
    game.end_flash()
  }

  // Time that was taken on trust can be taken back after the flash has ended.
  if game.phase is :guess(_) and time_left > 0s { game.withdraw_question() }
}

fn handle_keys_between_rounds(edit app: App) {
  if ui.is_pressed(:char(' '), help: "flash") {
    app.page = :round
    app.game.start_round()
  }

  if ui.is_pressed(:char('c'), help: if app.page is :curve { "back" } else { "curve" }) {
    app.toggle(:curve)
  }

  other_span = if app.span is :last_50 { "all" } else { "recent" }
  if app.can_switch_span() and ui.is_pressed(:char('r'), help: other_span) { app.switch_span() }

  if ui.is_pressed(:char('m'), help: if app.page is :aim { "back" } else { "aim" }) {
    app.toggle(:aim)
  }

  if app.can_view_dots() and ui.is_pressed(:char('v'), help: "view dots") { app.toggle(:dots) }

  if ui.is_pressed(:escape) { app.page = :round }
}

fn App.can_view_dots(self) -> Bool {
  @game.phase is :answer(_, cloud) and cloud.window == @game.window
}

fn App.is_viewing_dots(self) -> Bool { @page is :dots and @can_view_dots() }

// This is true between rounds, wherever the calibration panel is on the screen.
fn App.can_switch_span(self) -> Bool {
  @game.is_between_rounds() and match @page {
    :curve => true
    :aim => false
    :round | :dots => @game.window.rows >= tall_rows and not @is_viewing_dots()
  }
}

fn App.switch_span(edit self) {
  // Nothing else changes. There are two spans, so a second switch undoes the first.
  claim @span != old @span
  claim identical(self, App { ..old self, span: @span })

  @span = if @span is :last_50 { :all_rounds } else { :last_50 }
}

fn App.toggle(edit self, page: Page) {
  @page = if @page == page { :round } else { page }
}

fn show_get_ready() {
  ui.spacer()
  ui.label("Get ready", style: muted, align: :center)
  ui.spacer()
}

// The cloud has the whole window, so nothing can cover a dot.
fn show_cloud(shown: Cloud) {
  ui.canvas(
    (edit frame) => for spot in shown.dots {
      frame.put(spot.x * cloud.dot_width, spot.y, dot, strong)
    }
  )
}

fn show_game(app: App) {
  claim before report.show(whole, session, span) {
    whole.rounds == app.game.earlier + app.game.rounds
      and session.rounds == app.game.rounds
      and span == app.span
  }

  claim before aim_page.show(whole) { whole.rounds == app.game.earlier + app.game.rounds }

  game = app.game
  match app.page {
    :aim => aim_page.show(game.record)
    :curve => report.show(game.record, Record.of(game.rounds), app.span)
    :round | :dots if game.window.rows < tall_rows => round_panel.show(game, :fill)
    :round | :dots => {
      round_panel.show(game, :fixed(round_rows))
      report.show(game.record, Record.of(game.rounds), app.span)
    }
  }

  if app.warning is some(warning) { warning.show() }
  ui.column(width: keys_width(app), () => ui.key_help())
}

// The library would wrap the list of keys at any word, so this ends its first row after a phrase.
// It has as many rows for either span, so that switching doesn't resize the panel.
fn keys_width(app: App) -> ui.Length {
  var needed = if app.can_view_dots() { answer_keys_columns } else { keys_columns }
  if app.can_switch_span() { needed += switch_key_columns }
  if app.game.window.columns >= needed { return :auto }

  :fixed(
    if app.can_switch_span() and app.span is :all_rounds { wrap_after_recent } else { keys_wrap }
  )
}
