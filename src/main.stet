// dots [--history FILE]
//
// Flashes clouds of dots, asks for ranges, and shows how well calibrated they are.
import cli
import io
import json
import screen_io { ScreenIo }
import settings
import tasks
import terminal
import uuid
import extra/term_ui as ui
import ./app { App }
import ./cloud { Window }
import ./delivery { Delivery, TrackedScreen, Tracker }
import ./game { Game }
import ./history
import ./record { Record }
import ./view
import ./warning { Warning }

// Trains your sense of how sure you are, with briefly flashed clouds of dots.
data Options {
  history: cli.File?,  // keep the rounds here, and not in ~/.local/share/dots/history.json
}

Options is cli.Cli { history as "--history FILE" }

// How long the program has to finish after a signal such as SIGTERM.
const time_to_stop = 5s

type Failure { message: LogLine }

// Nothing else writes a file.
claim never uses files except [files.read, io.make_private_folders, history.save]

// `tried` and `saved` count this session's rounds.
type State { app: App, session: Text, tried: Size = 0, saved: Size = 0 }

fn history_path(options: Options) -> Path {
  if options.history is some(file) { return file.path() }
  folder = settings.path("XDG_DATA_HOME/dots")
    else settings.path("HOME/.local/share/dots")
    else fail settings.invalid("HOME", "it isn't set")
  io.make_private_folders(folder)
  "{folder}/history.json"
}

fn State.save(edit self, path: Path) {
  // All of this session's rounds are saved, under its own id.
  claim before history.save(file, session, played) {
    file == path and session == old @session and played == old @app.game.rounds
  }

  // Rounds count as saved only once that has succeeded.
  claim if succeeds { @saved == @app.game.rounds.size } else { @saved == old @saved }
  claim if @saved != old @saved { history.save returned _ }

  rounds = @app.game.rounds
  if @saved == rounds.size { return }
  history.save(path, @session, rounds)
  @saved = rounds.size
}

// This runs before the answer is drawn, so quitting at the sight of a miss can't undo it. After a
// failure the game goes on, and the next save includes what this one couldn't.
fn State.save_new_round(edit self, path: Path) {
  // A new round is saved, or else there's a warning, which stays until the next try.
  claim if old @tried == @app.game.rounds.size {
    @app.warning == old @app.warning
  } else {
    @saved == @app.game.rounds.size or @app.warning is not none
  }

  claim if @saved != old @saved { history.save returned _ }

  if @tried == @app.game.rounds.size { return }
  @tried = @app.game.rounds.size
  @app.warning = none
  @save(path) catch e {
    reason = match e {
      io.Error(error) => "{error.reason}"
      json.Error(error) => "{error.reason}"
    }

    @app.warning = Warning { problem: "{e}", reason }
  }
}

// A terminal that has stopped reporting its size isn't known to have room for any dot.
fn reported_window() -> Window {
  :ok(columns, rows) = Terminal.size(:output) else return Window { columns: 0, rows: 0 }
  Window { columns, rows }
}

// Takes over the terminal, runs the view until it ends, and then puts the terminal back.
fn run_on_screen(edit state: State, path: Path) -> ui.Ending {
  on_change = tasks.Notify.new()
  options = ui.Options { uses_mouse: false, redraw_on: on_change }
  (ending, received) = terminal.full_screen(time_to_stop, screen => with ScreenIo = screen.io() {
    with Delivery = Tracker.new(on_change), ScreenIo = TrackedScreen {} {
      ui.run(edit state, options, (edit draft, edit provider) => with ui.View = edit provider {
        time_shown = Delivery.follow_flash(draft.app.game.phase is :flash(_), Clock.monotonic())
        view.show(edit draft.app, reported_window(), time_shown)
        draft.save_new_round(path)
      })
    }
  })

  // If a signal stopped the program, it exits by that signal once main has returned.
  if received is some(signal) { Signals.exit_with_signal(signal) }
  ending
}

fn play(options: Options) -> ui.Ending {
  // The game starts from the rounds that were saved.
  claim before run_on_screen(starting, file) {
    last history.load(loaded_file) returned loaded
      and loaded_file == file
      and starting.app.game.from_history == loaded.rounds()
      and starting.app.game.rounds.is_empty()
  }

  // The library would assume 80 by 24, and a smaller window would then lose dots.
  if Terminal.size(:output) is :unknown {
    fail Failure { message: "can't use the terminal: there's none, or it doesn't report its size" }
  }

  path = history_path(options) catch e { fail Failure { message: "can't keep a history: {e}" } }
  past = history.load(path) catch e {
    fail Failure { message: "can't read the history in {path.display()}: {e}" }
  }

  game = Game.new(Record.of(past.rounds()), Random.bytes(8).load_le64(0))
  var state = State { app: App { game }, session: "{uuid.v4(Random.bytes(16))}" }
  ending = run_on_screen(edit state, path) catch e {
    fail Failure { message: "can't use the terminal: {e}" }
  }

  state.save(path) catch e {
    unsaved = state.app.game.rounds.size - state.saved
    fail Failure { message: "couldn't save the last {unsaved} of this session's rounds: {e}" }
  }

  ending
}

fn main() -> u8 {
  options = cli.read<Options>("dots") catch e { return cli.report(e) }
  ending = play(options) catch failure { return io.report(1, "dots: {failure.message}") }
  match ending {
    :quit => 0
    :interrupted => 130  // as a shell reports Ctrl-C
  }
}
