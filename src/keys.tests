import ./keystrokes { down, enter, left, right, up }
import ./player { Player, flash_time, get_ready_time }
import ./sight { dot, visible_dots }

test "each key moves its bound" {
  (keys, expected) = each(
    ("a", "30 to 70"),
    ("s", "39 to 70"),
    ("d", "41 to 70"),
    ("f", "50 to 70"),
    ("h", "40 to 60"),
    ("j", "40 to 69"),
    ("k", "40 to 71"),
    ("l", "40 to 80"),
    (left, "39 to 69"),
    (right, "41 to 71"),
    (up, "39 to 71"),
    (down, "41 to 69"),
  )

  var player = Player.new(30, 10)
  _ = player.watch()
  expect player.press(keys).contains("sure: {expected} dots")
}

test "Esc goes back to the answer from the curve, the aim and the dots" {
  var player = Player.new(80, 24)
  _ = player.watch()
  answer = player.press(enter)
  expect player.press(each("c", "m", "v")) != answer
  player.session.send_event(:key(:escape, :plain))
  expect player.screen() == answer
}

test "v shows the same dots again, but only after the answer and in the same window" {
  var player = Player.new(80, 24)
  _ = player.press(" ")
  flash = player.wait(get_ready_time)
  seen = visible_dots(player.frame())
  _ = player.wait(flash_time)
  expect player.press("v").count(dot) == 0
  expect player.press(enter + "v") == flash and visible_dots(player.frame()) == seen
  expect player.press("v").contains("Points")
  expect player.press("v") == flash and player.resize(60, 24).contains("Points")
}

test "a range of one count can't be narrowed, and a bound at the end of the scale stays there" {
  var player = Player.new(80, 24)
  _ = player.watch()
  for (keys, expected) in [
    ("f".repeat(4), "80 to 80"),
    (down, "80 to 80"),
    ("a".repeat(9), "0 to 80"),
    (left, "0 to 79"),
    ("l".repeat(13), "0 to 200"),
    (right, "1 to 200"),
  ] {
    expect player.press(keys).contains("sure: {expected} dots")
  }
}

// Returns the rows below the last panel.
fn key_rows(screen: Str) -> Text {
  (screen.cut_text("╯").1?.cut_text("╯").1 else panic("there aren't two panels in {screen}")).trim()
}

test "the list of keys breaks after the third, at the same width in either view" {
  (has_played, columns, rest) = each(
    (false, 46, "  m aim  q quit"),
    (false, 45, "\nm aim  q quit"),
    (true, 59, "  m aim  v view dots  q quit"),
    (true, 58, "\nm aim  v view dots  q quit"),
  )

  var player = Player.new(columns, 24)
  if has_played {
    _ = player.watch()
    _ = player.press(enter)
  }

  expect key_rows(player.screen()) == "space flash  c curve  r recent{rest}"
  expect key_rows(player.press("r")) == "space flash  c curve  r all{rest}"
}
