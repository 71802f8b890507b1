import ./replies { status_reply }

fn at(time: Duration) -> MonotonicTime { MonotonicTime.distant_past() + time }

// Returns the tracker of a terminal that has replied to the first frame.
fn answering() -> Tracker {
  var tracker = Tracker.new(tasks.Notify.new())
  expect tracker.send_frame(0s) is :request
  tracker.receive(status_reply, 0s)
  tracker
}

fn Tracker.send_frame(edit self, time: Duration) -> FollowUp {
  follow_up = @start_frame(at(time))
  @finish_frame(at(time))
  follow_up
}

// This is for input that calls for no further request.
fn Tracker.receive(edit self, input: Str, time: Duration) {
  expect @hear(input, at(time)) is :nothing
}

// Returns how long the cloud has been up.
fn Tracker.flash(edit self, time: Duration) -> Duration { @follow_flash(true, at(time)) }

test "a reply is heard among keys, wherever it's split" {
  var tracker = answering()
  expect tracker.flash(0s) == 0s and tracker.send_frame(0s) is :request
  tracker.receive("\x1b[An0", 0s)
  cut = each(0..status_reply.size)
  tracker.receive("a" + status_reply[..cut], 0s)
  expect tracker.flash(1s) == 0s

  tracker.receive(status_reply[cut..] + "k", 1s)
  expect tracker.flash(2s) == 1s
}

test "each flash needs a reply of its own" {
  var tracker = answering()
  for start in [0s, 10s] {
    _ = tracker.follow_flash(false, at(start))
    expect tracker.send_frame(start) is :nothing
    expect tracker.flash(start) == 0s and tracker.send_frame(start) is :request
    tracker.receive("a", start)
    expect tracker.flash(start + 1s) == 0s

    tracker.receive(status_reply, start + 1s)
    expect tracker.flash(start + 2s) == 1s
  }
}

test "a redraw or Ctrl-Z stops a cloud's time until the next reply, and doesn't start it again" {
  var tracker = answering()
  expect tracker.flash(0s) == 0s and tracker.send_frame(0s) is :request
  tracker.receive(status_reply, 0s)
  if each(true, false) {
    tracker.take_down(at(150ms))
    expect tracker.send_frame(1s) is :request
  } else {
    expect tracker.send_frame(150ms) is :request
  }

  expect tracker.flash(2s) == 150ms
  tracker.receive(status_reply, 2s)
  expect tracker.flash(2.5s) == 650ms
}

test "a frame or a reply from before the flash isn't taken for the cloud" {
  var tracker = Tracker.new(tasks.Notify.new())
  _ = tracker.start_frame(at(0s))
  _ = tracker.flash(0s)
  tracker.finish_frame(at(0s))
  if each(true, false) { tracker.receive(status_reply, 0s) }
  expect tracker.flash(1s) == 0s
}

test "replies to earlier requests don't count for the cloud, and each is met with another request" {
  var tracker = answering()
  _ = tracker.flash(0s)
  for _ in 0..3 { expect tracker.send_frame(0s) is :request }
  if each(true, false) {
    expect tracker.hear(status_reply.repeat(2), at(0s)) is :request
  } else {
    for _ in 0..2 { expect tracker.hear(status_reply, at(0s)) is :request }
  }

  expect tracker.flash(1s) == 0s
  tracker.receive(status_reply, 1s)
  expect tracker.flash(2s) == 1s
}

test "a reply that wasn't asked for isn't kept for a later cloud" {
  var tracker = answering()
  tracker.receive(status_reply, 0s)
  _ = tracker.flash(0s)
  for _ in 0..2 { expect tracker.send_frame(0s) is :request }
  expect tracker.hear(status_reply, at(0s)) is :request and tracker.flash(1s) == 0s
}
