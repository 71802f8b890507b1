// Runs the timers and the keys, and then chooses what the screen shows.
import extra/term_ui as ui
import ./aim_page
import ./app { App }
import ./cloud { Cloud, Window }
import ./game { Game }
import ./keys
import ./record { Record }
import ./report
import ./round_panel
import ./styles { muted, strong }
import ./timers

// The more usual ● and • are two cells wide on East Asian terminals, which could push a dot off the
// edge. This is one cell wide everywhere.
const dot = "◉"

// The round's panel is this tall when the calibration panel is below it.
const round_rows = 9

// This runs again after every key or timer, so it changes the state only inside a handler. The
// exceptions are telling the game the window's size and withdrawing a question, which do nothing
// the second time.
//
// `reported` is the size that the terminal gives at this moment. The library's own can be too
// large, since it may run a timer before it hears of a resize, and it assumes 80 by 24 if there's
// no size. `time_shown` is how long the latest cloud has been up on the terminal.
pub fn show(edit app: App, reported: Window, time_shown: Duration) {
  // No question is asked or scored on a cloud that hasn't been up for a whole flash.
  claim if time_shown < 800ms { Game.end_flash never called }
  claim if time_shown < 800ms { app.game.rounds == old app.game.rounds }

  // Nothing else gets me out of a question.
  claim if time_shown >= 800ms { Game.withdraw_question never called }

  // Game's claims are about its methods, so they'd all hold if a key started a new game.
  claim app.game.from_history == old app.game.from_history
  claim app.game.rounds.size >= old app.game.rounds.size
    and app.game.rounds[..old app.game.rounds.size] == old app.game.rounds

  ui.with_size((columns, rows) => {
    app.game.resize(Window {
      columns: min(columns, reported.columns),
      rows: min(rows, reported.rows),
    })

    handle_events(edit app, time_shown)
    match app.game.phase {
      :get_ready => show_get_ready()
      :flash(cloud) => show_cloud(cloud)
      :answer(_, cloud) if app.is_viewing_dots() => show_cloud(cloud)
      else => show_game(app)
    }
  })
}

fn handle_events(edit app: App, time_shown: Duration) {
  // This comes first, since `time_shown` says nothing of a flash that starts below.
  timers.time_flash(edit app.game, time_shown)
  if app.game.is_between_rounds() { keys.handle_between_rounds(edit app) }
  timers.time_get_ready(edit app.game)
  if app.game.phase is :guess(_) { keys.handle_question(edit app.game) }
  keys.handle_quit(app)
}

fn show_get_ready() {
  ui.spacer()
  ui.label("Get ready", style: muted, align: :center)
  ui.spacer()
}

// The cloud has the whole window, so nothing can cover a dot.
fn show_cloud(shown: Cloud) {
  ui.canvas(
    (edit frame) => for spot in shown.dots {
      frame.put(spot.x * cloud.dot_width, spot.y, dot, strong)
    }
  )
}

fn show_game(app: App) {
  claim before report.show(whole, session, span) {
    whole.rounds == app.game.from_history + app.game.rounds
      and session.rounds == app.game.rounds
      and span == app.span
  }

  claim before aim_page.show(whole) { whole.rounds == app.game.from_history + app.game.rounds }

  game = app.game
  match app.page {
    :aim => aim_page.show(game.record)
    :curve => report.show(game.record, Record.of(game.rounds), app.span)
    :round | :dots if not app.is_tall() => round_panel.show(game, :fill)
    :round | :dots => {
      round_panel.show(game, :fixed(round_rows))
      report.show(game.record, Record.of(game.rounds), app.span)
    }
  }

  if app.warning is some(warning) { warning.show() }
  keys.show_list(app)
}
