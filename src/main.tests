// These tests run the real main on a simulated machine, where waiting takes no time.
import random { Rng }
import sockets { FakeSignals }
import system { FakeDisk, FakeEnv, FakeLog, FakeStdin, FakeStdout, Stdout }
import unix { FakeTerminal }
import extra/tui
import server/scenarios {
  HostProcess, becomes_true, main_host, read_file, run_command, start_command, wait, write_file,
  power_loss, set_disk_fault,
}
import ./connection {
  BlockableOutput, Connection, Flow, Valve, Writes, clears_screen, leaves_screen, status_reply,
  status_request,
}
import ./keystrokes { ctrl_c, ctrl_l, ctrl_z, enter, set_0_to_0, set_200_to_200, set_30_to_71 }
import ./scoring { Level }
import ./sight { aim_column, prose, visible_dots }

with Writes = Valve {}

const usual_file = "/home/ann/.local/share/dots/history.json"

fn with_machine(scene: fn()) {
  scenarios.run(main, autostart: false, settings: ["HOME=/home/ann"], scene)
}

// On this one, a Connection can make the program's writes wait.
fn with_blockable_machine(scene: fn()) {
  scenarios.run(() => with Stdout = BlockableOutput {} { main() }, autostart: false, scene)
}

fn frame(process: HostProcess) -> tui.Frame {
  var pane = tui.Pane.new(80, 24, 0)
  _ = pane.push(process.terminal_output().bytes)
  pane.frame(0)
}

fn screen(process: HostProcess) -> Text { frame(process).text() }

// Types the keys, and waits for the screen to show the text.
fn press(process: HostProcess, keys: Str, expected: Str) {
  process.type_text(keys)
  expect becomes_true(5s, () => screen(process).contains(expected))
}

fn start(arguments: Str = "") -> HostProcess {
  process = start_command(arguments, has_terminal: true)
  press(process, "", "space flash")
  process
}

fn play_round(process: HostProcess) {
  press(process, " ", "enter lock in")
  press(process, enter, "Points:")
}

fn quit(process: HostProcess) -> Int? {
  process.type_text("q")
  process.wait_for_exit(5s)
}

fn saved_rounds(path: Str = usual_file) -> Int { (read_file(path) else "").count(`"truth"`) }

test "a round is kept however the program ends, and the next session goes on from it"
    with scenarios {
  with_machine(() => {
    first = start()
    play_round(first)
    match each(0..4) {
      0 => expect quit(first) == 0
      1 => {
        first.type_text(ctrl_c)
        expect first.wait_for_exit(5s) == 130
      }
      2 => first.signal(:term)
      else => first.signal(:kill)
    }

    expect first.wait_for_exit(5s) is not none and saved_rounds() == 1
    second = start()
    play_round(second)
    expect screen(second).contains("Round 2") and quit(second) == 0 and saved_rounds() == 2
  })
}

test "a round that's left unanswered isn't kept" with scenarios {
  with_machine(() => {
    process = start()
    press(process, " ", "enter lock in")
    expect quit(process) == 0 and read_file(usual_file) is none
  })
}

test "--history keeps a separate record" with scenarios {
  with_machine(() => {
    process = start("--history bob.json")
    play_round(process)
    expect quit(process) == 0 and saved_rounds("bob.json") == 1 and saved_rounds() == 0
  })
}

test "the history is under XDG_DATA_HOME if that's set" with scenarios {
  scenarios.run(main, autostart: false, settings: ["HOME=/home/ann", "XDG_DATA_HOME=/data"], () => {
    play_round(start())
    expect saved_rounds("/data/dots/history.json") == 1 and saved_rounds() == 0
  })
}

// With the same clouds a player would learn the counts, and with the same id lose a session.
test "each session has clouds of its own, and a whole UUID" with scenarios {
  with_machine(() => {
    var clouds = Set<Text>()
    for process in [start(), start()] {
      press(process, " ", "◉")
      clouds.add(screen(process))
      press(process, "", "enter lock in")
      press(process, enter, "Points:")
    }

    ids = (read_file(usual_file) else "").split('"').filter(word => word.count("-") == 4)
    expect clouds.size == 2 and ids.map(id => id.size) == [36, 36]
  })
}

test "a session that's stopped while it saves doesn't hang another, and neither loses a round"
    with scenarios {
  with_machine(() => {
    (stopped, other) = (start(), start())
    press(stopped, " ", "enter lock in")
    set_disk_fault(:slow(200ms))
    stopped.type_text(enter)
    wait(100ms)
    stopped.signal(:stop)
    set_disk_fault(:ok)

    play_round(other)
    expect screen(other).contains("Not saved")
    stopped.signal(:cont)
    expect quit(stopped) == 0 and quit(other) == 0 and saved_rounds() == 2
  })
}

test "sessions that lock in at the same moment keep all of their rounds" with scenarios {
  with_machine(() => {
    processes = [start(), start(), start()]
    for _ in 0..2 {
      for process in processes { press(process, " ", "enter lock in") }
      for process in processes { process.type_text(enter) }
      for process in processes { press(process, "", "Points:") }
    }

    for process in processes { expect quit(process) == 0 }
    expect saved_rounds() == 6
  })
}

// A session's rounds as the history has them, each at 50% with the range 40 to 60.
fn saved_session(times: Size, counts: [Int]) -> Text {
  rounds =
    counts.map(count => `{"level":"fifty","range":{"low":40,"high":60},"truth":` + "{count}" + `}`)
  "[" + List.filled(times, rounds.join(",")).join(",") + "]"
}

test "my last 50 rounds are the last in a history of the earlier form" with scenarios {
  with_machine(() => {
    (lately, figures, words) = each(
      ([50, 50, 50, 65, 35], "50 30 25.0 10 10 60", "Can't tell your aim yet Last 50"),
      (
        [30, 30, 30, 30, 50],
        "50 10 25.0 0 40 -60",
        "You aim too high Lowering your last 50 ranges by 25% would have lifted your mean from -60 to 105.",
      ),
    )

    earlier = saved_session(40, [70, 70, 70, 50, 50])
    write_file(
      "old.json",
      `{"sessions":{"b":` + earlier + `,"a":` + saved_session(10, lately) + `}}`,
    )
    process = start("--history old.json")
    press(process, "m", "Earlier")
    page = screen(process)
    expect aim_column(page, 0) == figures and aim_column(page, 1) == "200 80 100.0 120 0 -20"
    expect prose(page).contains(words) and quit(process) == 0
  })
}

test "the view of my last 50 follows my play, and the next session starts on all rounds"
    with scenarios {
  with_machine(() => {
    earlier = saved_session(40, [70, 30, 70, 30, 50])
    lately = saved_session(10, [50, 50, 50, 65, 35])
    saved = `{"sessions":{"a":` + earlier + `,"b":` + lately + `}}`
    write_file("mended.json", saved)
    first = start("--history mended.json")
    press(first, "r", "Last 50")
    press(first, " ", "enter lock in")
    question = screen(first)
    first.type_text("r")
    wait(1s)
    expect screen(first) == question and read_file("mended.json") == saved

    press(first, set_0_to_0 + enter, "sure of 0 to 0")
    answer = screen(first)
    expect answer.contains("Last 50") and answer.contains(" 29 hits against ")
    below_heading = answer.cut_text("said    hit   rounds").1 else panic("there's no table")
    rounds = below_heading.lines()[1..6].filter_map(row => prose(row).words().last()?.to_int())
    expect rounds.size == 5 and rounds.sum() == 50

    press(first, "m", "Earlier")
    page = screen(first)
    first.type_text("r")
    wait(1s)
    expect aim_column(page, 0).starts_with("50 29 ") and screen(first) == page
    press(first, "m", "Points:")
    expect screen(first) == answer and quit(first) == 0 and saved_rounds("mended.json") == 251

    welcome = screen(start("--history mended.json"))
    expect not welcome.contains("Last 50") and welcome.contains(" 70 hits against 125.")
    expect not welcome.contains("125.0")
  })
}

test "rounds go in the order that they were saved, even when sessions ran at the same time"
    with scenarios {
  set_time_limit(120s)
  with_machine(() => {
    (first, second) = (start(), start())
    turns = [(first, set_0_to_0, 1), (second, set_200_to_200, 1), (first, set_0_to_0, 50)]
    for (process, keys, times) in turns {
      // Watching the screen through so many rounds would be slow, so this just waits.
      for _ in 0..times {
        process.type_text(" ")
        wait(5s)
        process.type_text(keys + enter)
        wait(1s)
      }
    }

    expect quit(first) == 0 and quit(second) == 0
    third = start()
    press(third, "m", "Earlier")
    expect aim_column(screen(third), 0).words().list() is ["50", "0", _, "50", "0", _]
    expect aim_column(screen(third), 1).words().list() is ["2", "0", _, "1", "1", _]
  })
}

test "a full disk is reported, and the round is saved once there's room" with scenarios {
  with_machine(() => {
    process = start()
    main_host().edit_disk(disk => disk.free_bytes = 0)
    play_round(process)
    expect screen(process).contains("Not saved")

    main_host().edit_disk(disk => disk.free_bytes = 1_000_000)
    play_round(process)
    expect not screen(process).contains("Not saved") and saved_rounds() == 2
    expect quit(process) == 0
  })
}

test "the answer is shown only once its round would survive a power loss" with scenarios {
  with_machine(() => {
    process = start()
    press(process, " ", "enter lock in")
    set_disk_fault(:slow(200ms))
    process.type_text(enter)
    for _ in 0..1000 {
      if screen(process).contains("Points:") { break }
      wait(10ms)
    }

    expect screen(process).contains("Points:")
    power_loss()
    expect saved_rounds() == 1
  })
}

test "a round is kept if the key that ends the program comes right behind Enter" with scenarios {
  with_machine(() => {
    process = start()
    press(process, " ", "enter lock in")
    (keys, exit_code) = each((enter + "q", 0), (enter + ctrl_c, 130))
    process.type_text(keys)
    expect process.wait_for_exit(5s) == exit_code and saved_rounds() == 1
  })
}

test "the file holds the round as it was played" with scenarios {
  with_machine(() => {
    process = start()
    press(process, " ", "◉")
    seen = visible_dots(frame(process)).size
    press(process, "", "enter lock in")
    level = Level.all.first_where(level => screen(process).contains("Be {level.percent}% sure"))
      else panic("no level is named")
    press(process, set_30_to_71 + enter, "Points:")
    round = `[{"level":"` + level.name + `","range":{"low":30,"high":71},"truth":` + "{seen}" + `}]`
    expect (read_file(usual_file) else "").contains(round)
  })
}

test "a save that failed is tried again however the program ends" with scenarios {
  with_machine(() => {
    process = start()
    main_host().edit_disk(disk => disk.free_bytes = 0)
    play_round(process)
    expect screen(process).contains("Not saved") and saved_rounds() == 0

    main_host().edit_disk(disk => disk.free_bytes = 1_000_000)
    match each(0..4) {
      0 => process.type_text("q")
      1 => process.type_text(ctrl_c)
      2 => process.signal(:term)
      else => process.signal(:hup)
    }

    expect process.wait_for_exit(5s) is not none and saved_rounds() == 1
  })
}

test "a history that can't be read isn't taken for an empty one" with scenarios {
  with_machine(() => {
    write_file("old/rounds.json", `{"sessions":{}}`)
    process = start_command("--history old", has_terminal: true)
    expect process.wait_for_exit(5s) == 1
    expect process.terminal_output().contains("can't read the history")
  })
}

test "rounds that never get saved are reported at the end" with scenarios {
  with_machine(() => {
    process = start()
    play_round(process)
    main_host().edit_disk(disk => disk.free_bytes = 0)
    play_round(process)
    expect quit(process) == 1 and saved_rounds() == 1
    expect process.terminal_output().contains("couldn't save the last 1 of this session's rounds")
  })
}

test "a file that isn't a history is left alone" with scenarios {
  with_machine(() => {
    write_file("list.txt", "shopping list")
    process = start_command("--history list.txt", has_terminal: true)
    expect process.wait_for_exit(5s) == 1 and read_file("list.txt") == "shopping list"
    expect process.terminal_output().contains("can't read the history")
  })
}

test "a resize during the flash keeps nothing" with scenarios {
  with_machine(() => {
    process = start()
    press(process, " ", "◉")
    process.resize(80, 20)
    press(process, "", "doesn't count")
    expect quit(process) == 0 and saved_rounds() == 0
  })
}

// The simulated machine resumes from Ctrl-Z by itself, so test/suspend.py has the real thing.
test "Ctrl-Z at any moment of a round leaves its count as it was seen" with scenarios {
  with_machine(() => {
    process = start()
    process.type_text(" ")
    ticks_before = each(0, 5, 6, 7, 13, 14)
    var counts = List<Int>()
    for ticks in 0..40 {
      if ticks == ticks_before { process.type_text(ctrl_z) }
      wait(100ms)
      seen = visible_dots(frame(process)).size
      if seen > 0 { counts.push(seen) }
    }

    press(process, enter, "Points:")
    expect counts.size == 8 and counts.all(seen => screen(process).contains(" {seen} dots."))
  })
}

// The flash's timer and the resize are both waiting when it wakes.
test "a resize while the program is stopped in a flash keeps nothing" with scenarios {
  with_machine(() => {
    process = start()
    press(process, " ", "◉")
    process.signal(:stop)
    wait(3s)
    (columns, rows) = each((80, 23), (79, 24))
    process.resize(columns, rows)
    process.signal(:cont)
    press(process, enter, "doesn't count")
    expect quit(process) == 0 and saved_rounds() == 0
  })
}

test "a terminal that stops reporting its size gets no flash until it has one again"
    with scenarios {
  with_machine(() => {
    process = start()
    process.resize(each(0, 80), 0)
    press(process, " ", "Too small")
    expect not process.terminal_output().contains("◉")

    process.resize(80, 24)
    play_round(process)
    expect quit(process) == 0 and saved_rounds() == 1
  })
}

test "a stop before the flash doesn't use up its time" with scenarios {
  with_machine(() => {
    process = start()
    press(process, " ", "Get ready")
    process.signal(:stop)
    wait(3s)
    process.signal(:cont)
    expect becomes_true(5s, () => screen(process).contains("◉"))
    seen = visible_dots(frame(process)).size
    wait(300ms)
    expect visible_dots(frame(process)).size == seen
    press(process, "", "enter lock in")
    press(process, enter, " {seen} dots.")
  })
}

// The line flows for `after` tenths of a second, and then stalls for `lasting` tenths.
data Stall { after: Tenths, lasting: Tenths }

type Tenths = Int where 0 <= it <= 30
type Stalls = List<Stall> where it.size <= 4

// Nobody could notice output that's held back on the way to a terminal that never replies.
fn expect_whole_flashes(stalls: Stalls) {
  (stalled, does_reply) =
    each((Flow.writes_wait, true), (Flow.writes_wait, false), (Flow.held_back, true))
  with_blockable_machine(() => {
    var line = Connection.new(does_reply)
    line.play_by_sight(100ms, :free)
    for stall in stalls {
      line.play_by_sight(100ms * stall.after, :free)
      line.play_by_sight(100ms * stall.lasting, stalled)
    }

    // This is time for a whole round.
    line.play_by_sight(3s, :free)
    expect not line.scored.is_empty()
  })
}

test "wherever in a round the terminal stalls, the count is of dots that I saw for a whole flash"
    with scenarios {
  expect_whole_flashes([
    Stall { after: each(0, 1, 2, 5, 6, 7, 8, 14, 15, 16), lasting: each(3, 10, 25) },
  ])
}

test "however often the terminal stalls, each count is of dots that I saw for a whole flash" (
  stalls: Stalls,
) with scenarios {
  expect_whole_flashes(stalls)
}

// A Connection fails the test if the round is scored on less than a whole flash.
fn Connection.expect_scored_or_called_off(edit self) {
  @flow(2s)
  is_called_off = @shows("that round doesn't count")
  expect not @shows("resized")
  @lock_in()
  expect @scored.size == if is_called_off { 0 } else { 1 }
}

test "a stall from the very start doesn't get me scored on dots that I never saw" with scenarios {
  with_machine(() => {
    var line = Connection.new()
    line.stall(each(0s, 300ms))
    line.press(" ")
    line.stall(2.5s)
    line.expect_scored_or_called_off()
  })
}

test "a first confirmation leaves a round that I've locked in, and gives a flash its whole time"
    with scenarios {
  with_machine(() => {
    var line = Connection.new()
    line.press(" ")
    line.stall(2s)
    line.lock_in()
    line.press(" ")
    line.stall(1.2s)
    line.flow_until("enter lock in")
    line.lock_in()
    expect line.scored.size == 2
  })
}

test "Enter right behind the terminal's first confirmation is too late" with scenarios {
  with_machine(() => {
    process = start()
    press(process, " ", "enter lock in")
    press(process, status_reply + enter, "didn't confirm the flash in time")
    expect quit(process) == 0 and saved_rounds() == 0
  })
}

test "a round is called off even if the shell took the terminal's first confirmations"
    with scenarios {
  with_machine(() => {
    var line = Connection.new()
    line.press(" ")
    line.stall(2s)
    line.suspend_and_lose_replies()
    line.flow_until("didn't confirm the flash in time")
    line.lock_in()
    expect line.scored.is_empty()
  })
}

test "the reply for a round that was called off isn't taken for the next one's" with scenarios {
  with_machine(() => {
    var line = Connection.new()
    line.flow_until("space flash")
    line.press(" ")
    line.stall(1s)
    line.resize(90, 24)
    line.stall(300ms)
    line.press(" ")
    line.stall(1s)
    if each(true, false) {
      for _ in 0..2 { line.let_through("Get ready") }
      line.stall(2s)
    } else {
      line.flow(30s, bytes_a_second: 960)
    }

    line.expect_scored_or_called_off()
  })
}

test "a stall on returning from Ctrl-Z doesn't cost me the rest of the flash" with scenarios {
  with_machine(() => {
    var line = Connection.new()
    line.flow_until("space flash")
    line.press(" ")
    line.flow_until("◉")
    line.flow(150ms)
    line.press(ctrl_z)
    line.let_through(leaves_screen)
    line.stall(2s)
    line.expect_scored_or_called_off()
  })
}

test "with no stall, a flash takes 0.8 s, whether or not the terminal confirms it or I press Ctrl-Z"
    with scenarios {
  with_machine(() => {
    var line = Connection.new(does_reply: each(true, false))
    keys = each("", ctrl_z)
    for _ in 0..3 {
      line.flow_until("space flash")
      line.press(" ")
      line.flow_until("◉")
      line.flow(150ms)
      line.press(keys)
      line.flow_until("enter lock in")
      line.lock_in()
    }

    expect line.scored.size == 3 and line.scored.all(time_up => 800ms <= time_up <= 830ms)
  })
}

// A few ways that can matter for a stall to end partway through the output.
const stopping_points: List<Text> = [status_request, clears_screen, "◉", leaves_screen]

fn Connection.act_at_random(edit self, edit rng: Rng) {
  match rng.below(8) {
    0..=2 => @press(" ")
    3 => @press(ctrl_z)
    4 => @suspend_and_lose_replies()
    5 => @press(ctrl_l)
    6 => @resize(78 + rng.below(3), 24)
    else => {}
  }

  time = 100ms * rng.below(10)
  match rng.below(6) {
    0 => @flow(time)
    1 => @flow(time, bytes_a_second: 960 << rng.below(4))
    2 => @stall(time)
    else => {
      @let_through(stopping_points[rng.below(stopping_points.size)])
      @stall(time)
    }
  }

  if rng.below(3) == 0 { @lock_in() }
}

// The Connection checks each round that's saved. The keys are pressed blind.
test "however stalls, resizes and Ctrl-Z are mixed, I'm scored only on a cloud that was up for 0.8 s" (
  seed: u64,
) with scenarios {
  set_time_limit(120s)
  with_machine(() => {
    var line = Connection.new(), rng = random.new(seed)
    if rng.below(2) == 0 { line.flow_until("space flash") }
    for _ in 0..40 { line.act_at_random(edit rng) }

    // Once the line is well again, the game is too.
    line.stall_until_resumed()
    line.flow(2s)
    line.lock_in()
    line.flow_until("space flash")
    rounds_before = line.scored.size
    line.press(" ")
    line.flow_until("enter lock in")
    line.lock_in()
    expect line.scored.size == rounds_before + 1

    // Each reply that was lost may add a round trip.
    expect line.scored[rounds_before] <= 830ms + connection.tick * line.lost_replies
  })
}

fn requests_from(process: HostProcess) -> Int { process.terminal_output().count(status_request) }

test "a reply that the shell took is asked for again" with scenarios {
  with_machine(() => {
    process = start()
    expect requests_from(process) == 1
    process.type_text(status_reply)
    press(process, " ", "◉")
    expect requests_from(process) == 2
    wait(3s)
    expect screen(process).contains("◉")

    if each(true, false) {
      process.type_text(ctrl_z)
    } else {
      process.signal(:stop)
      wait(1s)
      process.signal(:cont)
    }

    expect becomes_true(5s, () => requests_from(process) == 3)
    process.type_text(status_reply)

    // That could have been the first reply, only late.
    expect becomes_true(5s, () => requests_from(process) == 4)
    press(process, status_reply, "enter lock in")
  })
}

test "I can quit while a lost confirmation keeps the dots up" with scenarios {
  with_machine(() => {
    process = start()
    process.type_text(status_reply)
    press(process, " ", "◉")
    wait(10s)
    expect screen(process).contains("◉") and quit(process) == 0 and saved_rounds() == 0
  })
}

test "it says so if there's no terminal" with scenarios {
  with_machine(() => {
    result = run_command("")
    expect result.exit_code == 1 and result.stderr.contains("can't use the terminal")
  })
}

test "the terminal is put back after q, Ctrl-C and SIGTERM"
    with Env = FakeEnv { vars: Map(), arguments: ["--history", "history.json"] },
      Fs, Disk, FileInfo, FileControl = FakeDisk.new(),
      Log = FakeLog.new(),
      Signals = FakeSignals.new(),
      Stdin = FakeStdin { input: [], stays_open: true },
      Stdout, Console = FakeStdout.new(),
      Terminal = FakeTerminal.new() {
  run_as_written()  // If the key or the signal were lost, the program would rightly keep running.
  Stdin.after(1s, " ")
  if each(true, false) {
    (key, exit_code) = each(("q", 0), (ctrl_c, 130))
    Stdin.after(3s, key)
    expect main() == exit_code
  } else {
    Signals.after(3s, :term)
    _ = main()
    expect Signals.exit_signal == :term
  }

  expect Terminal.mode is :normal and Stdout.out.contains("% sure")
}
