// Returns the tracker of a terminal that has replied to the first frame.
fn answering() -> Tracker {
  var tracker = Tracker.new(tasks.Notify.new())
  expect tracker.send_frame() == status_request
  tracker.hear(status_reply)
  tracker
}

fn Tracker.send_frame(edit self) -> Text {
  request = @start_frame()
  @finish_frame()
  request
}

test "a reply is heard among keys, wherever it's split" {
  var tracker = answering()
  expect not tracker.follow_flash(true) and tracker.send_frame() == status_request
  tracker.hear("\x1b[An0")
  cut = each(0..status_reply.size)
  tracker.hear("a" + status_reply[..cut])
  expect not tracker.follow_flash(true)

  tracker.hear(status_reply[cut..] + "k")
  expect tracker.follow_flash(true)
}

test "each flash needs a reply of its own, and a redraw doesn't start it again" {
  var tracker = answering()
  for _ in 0..2 {
    expect not tracker.follow_flash(false) and tracker.send_frame() == ""
    expect not tracker.follow_flash(true) and tracker.send_frame() == status_request
    tracker.hear("a")
    expect not tracker.follow_flash(true)

    tracker.hear(status_reply)
    expect tracker.send_frame() == "" and tracker.follow_flash(true)
  }
}

test "a frame or a reply from before the flash isn't taken for the cloud" {
  var tracker = Tracker.new(tasks.Notify.new())
  _ = tracker.start_frame()
  _ = tracker.follow_flash(true)
  tracker.finish_frame()
  if each(true, false) { tracker.hear(status_reply) }
  expect not tracker.follow_flash(true)
}
