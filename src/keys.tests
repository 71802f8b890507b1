import ./keystrokes { down, enter, left, right, up }
import ./player { Player, flash_time, get_ready_time }
import ./sight { dot, visible_dots }

test "each key moves its bound" {
  (keys, expected) = each(
    ("a", "30 to 70"),
    ("s", "39 to 70"),
    ("d", "41 to 70"),
    ("f", "50 to 70"),
    ("h", "40 to 60"),
    ("j", "40 to 69"),
    ("k", "40 to 71"),
    ("l", "40 to 80"),
    (left, "39 to 69"),
    (right, "41 to 71"),
    (up, "39 to 71"),
    (down, "41 to 69"),
  )

  var player = Player.new(30, 10)
  _ = player.watch()
  expect player.press(keys).contains("sure: {expected} dots")
}

test "Esc goes back to the answer from the curve, the aim and the dots" {
  var player = Player.new(80, 24)
  _ = player.watch()
  answer = player.press(enter)
  expect player.press(each("c", "m", "v")) != answer
  player.session.send_event(:key(:escape, :plain))
  expect player.screen() == answer
}

test "v shows the same dots again, but only after the answer and in the same window" {
  var player = Player.new(80, 24)
  _ = player.press(" ")
  flash = player.wait(get_ready_time)
  seen = visible_dots(player.frame())
  _ = player.wait(flash_time)
  expect player.press("v").count(dot) == 0
  expect player.press(enter + "v") == flash and visible_dots(player.frame()) == seen
  expect player.press("v").contains("Points")
  expect player.press("v") == flash and player.resize(60, 24).contains("Points")
}
