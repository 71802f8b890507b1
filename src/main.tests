// These tests run the real main on a simulated machine, where waiting takes no time. Those in
// saving.tests and stalls.tests do too, with the helpers here.
import sockets { FakeSignals }
import system { FakeDisk, FakeEnv, FakeLog, FakeStdin, FakeStdout, Stdout }
import unix { FakeTerminal }
import extra/tui
import server/scenarios {
  HostProcess, becomes_true, read_file, run_command, start_command, wait, write_file,
}
import ./connection { BlockableOutput }
import ./keystrokes { ctrl_c, enter, set_0_to_0 }
import ./sight { aim_column, expect_whole, prose, read_explanation }

pub const usual_file = "/home/ann/.local/share/dots/history.json"

pub fn with_machine(settings: [Str] = [], scene: fn()) {
  scenarios.run(main, autostart: false, settings: ["HOME=/home/ann"] + settings, scene)
}

// On this one, a Connection can make the program's writes wait.
pub fn with_blockable_machine(scene: fn()) {
  scenarios.run(() => with Stdout = BlockableOutput {} { main() }, autostart: false, scene)
}

pub fn frame(process: HostProcess) -> tui.Frame {
  var pane = tui.Pane.new(80, 24, 0)
  _ = pane.push(process.terminal_output().bytes)
  pane.frame(0)
}

pub fn screen(process: HostProcess) -> Text { frame(process).text() }

// Types the keys, and waits for the screen to show the text.
pub fn press(process: HostProcess, keys: Str, expected: Str) {
  process.type_text(keys)
  expect becomes_true(5s, () => screen(process).contains(expected))
}

pub fn start(arguments: Str = "") -> HostProcess {
  process = start_command(arguments, has_terminal: true)
  press(process, "", "space flash")
  process
}

pub fn play_round(process: HostProcess) {
  press(process, " ", "enter lock in")
  press(process, enter, "Points:")
}

pub fn quit(process: HostProcess) -> Int? {
  process.type_text("q")
  process.wait_for_exit(5s)
}

pub fn saved_rounds(path: Str = usual_file) -> Int { (read_file(path) else "").count(`"truth"`) }

// With the same clouds a player would learn the counts, and with the same id lose a session.
test "each session has clouds of its own, and a whole UUID" with scenarios {
  with_machine(() => {
    var clouds = Set<Text>()
    for process in [start(), start()] {
      press(process, " ", "◉")
      clouds.add(screen(process))
      press(process, "", "enter lock in")
      press(process, enter, "Points:")
    }

    ids = (read_file(usual_file) else "").split('"').filter(word => word.count("-") == 4)
    expect clouds.size == 2 and ids.map(id => id.size) == [36, 36]
  })
}

// A session's rounds as the history has them, each at 50% with the range 40 to 60.
fn saved_session(times: Size, counts: [Int]) -> Text {
  rounds =
    counts.map(count => `{"level":"fifty","range":{"low":40,"high":60},"truth":` + "{count}" + `}`)
  "[" + List.filled(times, rounds.join(",")).join(",") + "]"
}

test "my last 50 rounds are the last in a history of the earlier form" with scenarios {
  with_machine(() => {
    (lately, figures, words) = each(
      ([50, 50, 50, 65, 35], "50 30 25.0 10 10 60", "Can't tell your aim yet Last 50"),
      (
        [30, 30, 30, 30, 50],
        "50 10 25.0 0 40 -60",
        "You aim too high Lowering your last 50 ranges by 25% would have lifted your mean from -60 to 105.",
      ),
    )

    earlier = saved_session(40, [70, 70, 70, 50, 50])
    write_file(
      "old.json",
      `{"sessions":{"b":` + earlier + `,"a":` + saved_session(10, lately) + `}}`,
    )
    process = start("--history old.json")
    press(process, "m", "Earlier")
    page = screen(process)
    expect aim_column(page, 0) == figures and aim_column(page, 1) == "200 80 100.0 120 0 -20"
    expect prose(page).contains(words) and quit(process) == 0
  })
}

test "the view of my last 50 follows my play, and the next session starts on all rounds"
    with scenarios {
  with_machine(() => {
    earlier = saved_session(40, [70, 30, 70, 30, 50])
    lately = saved_session(10, [50, 50, 50, 65, 35])
    saved = `{"sessions":{"a":` + earlier + `,"b":` + lately + `}}`
    write_file("mended.json", saved)
    first = start("--history mended.json")
    press(first, "r", "Last 50")
    press(first, " ", "enter lock in")
    question = screen(first)
    first.type_text("r")
    wait(1s)
    expect screen(first) == question and read_file("mended.json") == saved

    press(first, set_0_to_0 + enter, "sure of 0 to 0")
    answer = screen(first)
    expect answer.contains("Last 50") and answer.contains(" 29 hits against ")
    below_heading = answer.cut_text("said    hit   rounds").1 else panic("there's no table")
    rounds = below_heading.lines()[1..6].filter_map(row => prose(row).words().last()?.to_int())
    expect rounds.size == 5 and rounds.sum() == 50

    press(first, "m", "Earlier")
    page = screen(first)
    first.type_text("r")
    wait(1s)
    expect aim_column(page, 0).starts_with("50 29 ") and screen(first) == page
    press(first, "m", "Points:")
    expect screen(first) == answer and quit(first) == 0 and saved_rounds("mended.json") == 251

    welcome = screen(start("--history mended.json"))
    expect not welcome.contains("Last 50") and welcome.contains(" 70 hits against 125.")
    expect not welcome.contains("125.0")
  })
}

test "the example in README.md shows what it says" with scenarios {
  with_machine(() => {
    write_file("example.json", concat([
      `{"stet_version": 2, "stretches": [{"session": "example", "rounds": [`,
      `{"level": "ninety", "range": {"low": 40, "high": 70}, "truth": 55},`,
      `{"level": "ninety", "range": {"low": 40, "high": 70}, "truth": 75},`,
      `{"level": "fifty", "range": {"low": 50, "high": 60}, "truth": 52}]}]}`,
    ]))

    shown = screen(start("--history example.json"))
    expect read_explanation(shown) == "2 hits against 2.3 expected. That could be luck."
    expect_whole(shown, [
      "Can't tell yet",
      " 50%   100%        1",
      " 90%    50%        2",
      "Mean points 130",
    ])
  })
}

test "it says so if there's no terminal" with scenarios {
  with_machine(() => {
    result = run_command("")
    expect result.exit_code == 1 and result.stderr.contains("can't use the terminal")
  })
}

test "the terminal is put back after q, Ctrl-C and SIGTERM"
    with Env = FakeEnv { vars: Map(), arguments: ["--history", "history.json"] },
      Fs, Disk, FileInfo, FileControl = FakeDisk.new(),
      Log = FakeLog.new(),
      Signals = FakeSignals.new(),
      Stdin = FakeStdin { input: [], stays_open: true },
      Stdout, Console = FakeStdout.new(),
      Terminal = FakeTerminal.new() {
  run_as_written()  // If the key or the signal were lost, the program would rightly keep running.
  Stdin.after(1s, " ")
  if each(true, false) {
    (key, exit_code) = each(("q", 0), (ctrl_c, 130))
    Stdin.after(3s, key)
    expect main() == exit_code
  } else {
    Signals.after(3s, :term)
    _ = main()
    expect Signals.exit_signal == :term
  }

  expect Terminal.mode is :normal and Stdout.out.contains("% sure")
}
