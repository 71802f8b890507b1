// Plays a round of the built program, PROGRAM, on terminals of several sizes. It counts the dots on
// an emulated screen, and checks that the program names the same count.
import exec
import net
import settings
import tasks
import extra/tui

const dot = "◉"

// A dot is only sure to be seen in the terminal's own colors, as src/sight.tests explains.
fn count_visible_dots(frame: tui.Frame) -> Int {
  frame.runs().sum(runs => runs.sum(run => {
    stands_out = run.style.color is :usual and run.style.background is :usual and not run.style.dim
    if stands_out { run.text.count(dot) } else { 0 }
  }))
}

// Plays the program's output on `screen`, which is a terminal emulator, until that shows `text`.
// Returns the most dots that could be seen on it at once.
fn wait_for(terminal: net.Conn, edit screen: tui.Pane, text: Str) -> Int {
  var most_dots = 0
  while not screen.frame(0).text().contains(text) {
    output = tasks.limit_waits(10s, () => terminal.next()) catch _ { none }
    _ = screen.push(output else panic("it didn't show {text}, but {screen.frame(0).text()}"))
    most_dots = max(most_dots, count_visible_dots(screen.frame(0)))
  }

  most_dots
}

fn play_round(number: Int, columns: tui.Dimension, rows: tui.Dimension) {
  program = settings.program("PROGRAM") else panic("PROGRAM isn't set")
  options = exec.Start {
    input: :terminal,
    output: :terminal,
    rows,
    columns,
    input_permit: exec.any_input(),
    settings: [exec.EnvVar { name: "XDG_DATA_HOME", value: "data" }],
  }

  :started(child) = exec.start(program, options) else panic("it didn't start")
  terminal = Exec.stream(child, :input) else panic("it has no terminal")
  var screen = tui.Pane.new(columns, rows, 0)
  _ = wait_for(terminal, edit screen, "space flash")
  terminal.add(" ".bytes)

  // The round's number shows that the earlier runs were saved.
  seen = wait_for(terminal, edit screen, "Round {number}")
  terminal.add("\r".bytes)
  _ = wait_for(terminal, edit screen, "Points:")
  if not screen.frame(0).text().replace("│", " ").contains(" {seen} dots.") {
    panic("{seen} dots were shown, but it says {screen.frame(0).text()}")
  }

  // Read to the end, since it can't end while the terminal's buffer is full.
  terminal.add("q".bytes)
  while tasks.limit_waits(10s, () => terminal.next()) is not none {}
  if not exec.wait_for_end(child) is :exited(0) { panic("it didn't end cleanly") }
}

fn main() {
  play_round(1, 80, 24)
  play_round(2, 30, 10)
  play_round(3, 31, 60)
  play_round(4, 401, 120)
}
