// Ends "Get ready" and the flash once they've had their time.
import extra/term_ui as ui
import ./game { Game }

const get_ready_time = 600ms
const flash_time = 800ms

pub fn time_get_ready(edit game: Game) {
  if game.phase is :get_ready and ui.after("get ready", get_ready_time) { game.start_flash() }
}

// `time_shown` is how long the latest cloud has been up on the terminal.
pub fn time_flash(edit game: Game, time_shown: Duration) {
  time_left = flash_time - time_shown

  // The timer runs on while the cloud is down, so it only says when to look again.
  if game.phase is :flash(_) and ui.every("flash", time_left) and time_left <= 0s {
    game.end_flash()
  }

  // Time that was taken on trust can be taken back after the flash has ended.
  if game.phase is :guess(_) and time_left > 0s { game.withdraw_question() }
}
