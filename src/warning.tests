import ./keystrokes { enter }
import ./player { Player }
import ./samples { long_warning }

test "a failed save is shown with the answer and with the curve, in any window" (
  columns: u8,
  rows: u8,
) {
  var player = Player.new(Int(columns) + 30, rows / 4 + 10)
  _ = player.watch()
  reason = "the disk is full, and this goes on for longer than a row"
  player.app.warning = Warning { problem: reason, reason }
  expect player.press(enter).contains("Not saved") and player.press("c").contains("Not saved")
  expect player.frame().runs().any(row => row.any(run => {
    run.text.contains("Not saved") and run.style.color is :red and run.style.background is :usual
  }))
}

test "a warning keeps its reason where there's no room for the file" {
  (columns, expected) = each(
    (100, `Not saved: "/home/annabel/.local/share/dots/history.json": no space left on the disk`),
    (60, "Not saved: no space left on the disk"),
    (30, "Not saved"),
  )
  var player = Player.new(columns, 24)
  player.app.warning = long_warning
  expect player.screen().lines().has(expected)
}
