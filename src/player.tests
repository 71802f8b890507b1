// A player for tests that run the view with no terminal.
import extra/term_ui as ui
import extra/tui
import ./app { App }
import ./cloud { Window }
import ./game { Game }
import ./record { Record }
import ./scoring { Round }
import ./sight { dot, expect_whole, visible_dots }
import ./view

// These are the times that README.md gives, and not the view's own constants.
pub const get_ready_time = 600ms
pub const flash_time = 800ms

// `window` is the size that the terminal reports. A cloud is up from the moment that it's drawn.
pub data Player { app: App, session: ui.Session, window: Window, time_shown: Duration = 0s }

pub fn Player.new(columns: Int, rows: Int, seed: u64 = 1, record: Record = Record.new()) -> Player {
  Player {
    app: App { game: Game.new(record, seed) },
    session: ui.Session.new((columns, rows)),
    window: Window { columns, rows },
  }
}

pub fn Player.frame(edit self) -> tui.Frame {
  edit app = @app
  (window, time_shown) = (@window, @time_shown)
  @session.render((edit provider) => with ui.View = edit provider {
    view.show(edit app, window, time_shown)
  })
}

pub fn Player.screen(edit self) -> Text { @frame().text() }

pub fn Player.dots_seen(edit self) -> Int { visible_dots(@frame()).size }

pub fn Player.press(edit self, keys: Str) -> Text {
  @session.send_keys(keys)
  @screen()
}

pub fn Player.wait(edit self, time: Duration) -> Text {
  @session.advance(time)
  if @app.game.phase is :get_ready { @time_shown = 0s }
  if @app.game.phase is :flash(_) { @time_shown += time }
  @screen()
}

pub fn Player.resize(edit self, columns: Int, rows: Int) -> Text {
  @session.resize((columns, rows))
  @window = Window { columns, rows }
  @screen()
}

// Watches a flash to its end, and returns the number of dots that could be seen.
pub fn Player.watch(edit self) -> Int {
  _ = @press(" ")
  drawn = @wait(get_ready_time).count(dot)
  seen = @dots_seen()
  expect seen == drawn
  _ = @wait(flash_time)
  seen
}

// This and the next two start a session in a window of 80 by 24.
pub fn first_screen(record: Record) -> Text {
  var player = Player.new(80, 24, record: record)
  player.screen()
}

pub fn aim_screen(rounds: [Round]) -> Text {
  var player = Player.new(80, 24, record: Record.of(rounds))
  player.press("m")
}

// Returns the screen for all rounds and the one for the last 50.
pub fn both_views(rounds: [Round]) -> (Text, Text) {
  var player = Player.new(80, 24, record: Record.of(rounds))
  whole = player.screen()
  recent = player.press("r")
  expect whole.contains("r recent") and not whole.contains("Last 50")
  expect_whole(recent, ["Last 50", "r all"])
  expect player.press("r") == whole
  (whole, recent)
}
