// A terminal at the far end of a line that can stall, for tests that run the real main.
//
// Keys and resizes get through a stall, but the program's output doesn't. This times each cloud by
// the screen alone, and checks every round that's scored against those times.
import system { Stdout }
import tasks
import extra/tui
import server/scenarios { HostProcess, read_file, start_command, wait }
import ./keystrokes { ctrl_z, enter }
import ./sight { prose, visible_dots }

pub const tick = 10ms
const time_between_looks = 100ms
const time_to_save = 200ms
const history = "history.json"

// The program asks for the terminal's status, and the reply confirms all that was sent before.
pub const status_request = "\x1b[5n"
pub const status_reply = "\x1b[0n"

pub const clears_screen = "\x1b[2J"
const enters_screen = "\x1b[?1049h"
pub const leaves_screen = "\x1b[?1049l"

// What becomes of the program's output.
pub type Flow =
  | free
  | held_back    // Its writes succeed, and then wait in order, as on a frozen connection.
  | writes_wait  // Its writes don't return, as under Scroll Lock. This needs a BlockableOutput.

// A test that plays by sight provides this, so that its Connection and the program share it.
pub data Valve { is_shut: Bool = false }

pub shared port Writes = Valve { is_blocked, block }

pub fn Valve.is_blocked(self) -> Bool { @is_shut }

pub fn Valve.block(edit self, is_shut: Bool) { @is_shut = is_shut }

// Stands between the program and its standard output.
pub data BlockableOutput {}

pub BlockableOutput is Stdout {
  forward write, flush

  fn write_unbuffered(self, data: [u8], more_ms: Int) -> Stdout.write_unbuffered {
    while Writes.is_blocked() {
      if tasks.sleep(tick) is not :woke { return :canceled }
    }

    Stdout.write_unbuffered(data, more_ms)
  }
}

pub type Dots = List<(Int, Int)>

pub type Connection {
  process: HostProcess,
  pub does_reply: Bool,
  has_replied: Bool = false,
  pane: tui.Pane = tui.Pane.new(80, 24, 0),
  bytes_taken: Size = 0,
  pub readonly dots: Dots = [],
  times_shown: Map<Dots, Duration> = Map(),  // for each cloud since the last round that was scored
  pub readonly lost_replies: Size = 0,
  pub readonly scored: List<Duration> = [],  // how long each scored round's cloud was up
}

// Starts the program. Nothing reaches the terminal until it's let through.
pub fn Connection.new(does_reply: Bool = true) -> Connection {
  Connection { process: start_command("--history {history}", has_terminal: true), does_reply }
}

fn Connection.text(self) -> Text { @pane.frame(0).text() }

pub fn Connection.shows(self, words: Str) -> Bool { prose(@text()).contains(words) }

// Each key takes a tick, in which nothing is let through.
pub fn Connection.press(edit self, keys: Str) {
  @process.type_text(keys)
  @stall(tick)
}

// The simulated machine resumes the program a second after each Ctrl-Z, and keys wait until then.
// One of those may be another Ctrl-Z, so this looks twice.
pub fn Connection.stall_until_resumed(edit self) {
  loop {
    was_running = @is_running()
    @stall(5 * tick)
    if was_running and @is_running() { return }
  }
}

fn Connection.is_running(self) -> Bool {
  output = @process.terminal_output()
  output.count(enters_screen) > output.count(leaves_screen)
}

// Presses Enter, and checks the round if one is saved.
pub fn Connection.lock_in(edit self) {
  @stall_until_resumed()
  @process.type_text(enter)
  @stall(time_to_save)
  if (read_file(history) else "").split_text(`"truth":`).get(@scored.size + 1) is some(saved) {
    @check_round(saved.cut('}').0.to_int() else panic("{saved} has no count"))
  }
}

// Looks at the screen ten times a second, and presses the key that it asks for.
pub fn Connection.play_by_sight(edit self, time: Duration, flow: Flow) {
  Writes.block(flow is :writes_wait)
  for _ in 0..time / time_between_looks {
    // What was written before the writes had to wait still arrives.
    if flow is :held_back { @stall(time_between_looks) } else { @flow(time_between_looks) }
    @look()
  }
}

// A question has to follow a whole flash, and its answer has to be the count of every frame of
// that.
fn Connection.look(edit self) {
  screen = @text()
  if screen.contains("lock in") {
    expect @times_shown.any((_, time) => time >= 800ms)
    @process.type_text(enter)
    return
  }

  if screen.contains("Points:") and @times_shown.keys().first() is some(first) {
    expect @times_shown.all((dots, _) => screen.contains(" {dots.size} dots."))
    @check_round(first.size)
  }

  if screen.contains("space flash") { @process.type_text(" ") }
}

// Once the terminal has confirmed anything, a count is of a cloud that was up for a whole flash.
fn Connection.check_round(edit self, count: Int) {
  times = @times_shown.filter_map((dots, time) => if dots.size == count { time } else { none })

  // An earlier cloud of the same count may have been called off.
  time_shown = times.last() else 0s
  if @has_replied { expect time_shown >= 800ms }
  @scored.push(time_shown)
  @times_shown.clear()
}

pub fn Connection.resize(edit self, columns: tui.Dimension, rows: tui.Dimension) {
  @process.resize(columns, rows)
  @pane.resize(columns, rows)
  @dots = visible_dots(@pane.frame(0)).keys()
}

pub fn Connection.stall(edit self, time: Duration) {
  wait(time)
  if not @dots.is_empty() { @times_shown.get_or_insert(@dots, 0s) += time }
}

pub fn Connection.flow(edit self, time: Duration, bytes_a_second: Size? = none) {
  for _ in 0..time / tick {
    held = @held_back()
    @reply(@show(held.first_items(bytes_a_second.map(rate => rate / (1s / tick)) else held.size)))
    @stall(tick)
  }
}

pub fn Connection.flow_until(edit self, words: Str) {
  for _ in 0..5s / tick {
    @reply(@show(@held_back()))
    if @shows(words) { return }
    @stall(tick)
  }

  panic("it didn't show {words}, but {@text()}")
}

// Lets the output through to the end of the next `text` in it, if there is one.
pub fn Connection.let_through(edit self, text: Str) { @reply(@show(@held_back_through(text))) }

// Presses Ctrl-Z, and lets the output through while the shell has the terminal and takes its
// replies.
pub fn Connection.suspend_and_lose_replies(edit self) {
  @press(ctrl_z)
  while @held_back().contains(leaves_screen) {
    @lost_replies += @show(@held_back_through(leaves_screen)).count(status_reply)
  }
}

fn Connection.held_back(self) -> List<u8> { copy @process.terminal_output().bytes[@bytes_taken..] }

fn Connection.held_back_through(self, text: Str) -> List<u8> {
  held = @held_back()
  at = held.find_bytes(text) else return []
  copy held[..at + text.size]
}

// Returns the terminal's replies.
fn Connection.show(edit self, output: [u8]) -> Text {
  if output.is_empty() { return "" }
  @bytes_taken += output.size
  replies = @pane.push(output)
  @dots = visible_dots(@pane.frame(0)).keys()
  replies
}

fn Connection.reply(edit self, replies: Str) {
  if replies.is_empty() or not @does_reply { return }
  @process.type_text(replies)
  @has_replied = true
}
