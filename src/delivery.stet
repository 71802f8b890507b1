// Finds out how long a cloud has been up on the terminal, so that its flash can be timed by that.
//
// The library's timers run on while a terminal takes no output, and it skips the frames that it
// can't send. Even a frame that was sent may be waiting on a frozen connection. So a request for
// the terminal's status is sent behind the cloud, and the reply shows that the cloud is there.
// It counts as up from then until the next frame or Ctrl-Z, since either may clear the screen just
// before a stall.
import screen_io { ScreenIo }
import tasks
import ./cloud_timer { CloudTimer }

const status_request = "\x1b[5n"
const status_reply = "\x1b[0n"

// The first frame has a request too. A terminal that has never replied isn't waited for, and a
// cloud is then taken to have arrived once it's sent. Its first reply shows that it could have
// confirmed that cloud and hadn't, so the time that was taken on trust no longer counts.
pub type Tracker {
  timer: CloudTimer = CloudTimer.new(),
  requests: Size = 0,
  replies: Size = 0,
  cloud_request: Size = 0,  // the number of the first request behind the cloud's latest frame
  has_asked: Bool = false,
  has_replied: Bool = false,
  recent_input: List<u8> = [],  // This may be the start of a reply.
  on_change: tasks.Notify,
}

pub shared port Delivery = Tracker {
  follow_flash,
  take_down,
  ask_again,
  start_frame,
  finish_frame,
  hear,
}

pub fn Tracker.new(on_change: tasks.Notify) -> Tracker { Tracker { on_change } }

// Call this with each run of the view. It returns how long the latest cloud has been up.
pub fn Tracker.follow_flash(edit self, is_flashing: Bool, now: MonotonicTime) -> Duration {
  if is_flashing { @timer.begin_flash() } else { @timer.end_flash(now) }
  @timer.time_shown(now)
}

fn Tracker.take_down(edit self, now: MonotonicTime) { @timer.take_down(now) }

// The shell gets any reply that comes while the program is stopped, and that may be the first.
fn Tracker.ask_again(edit self) {
  if not @has_replied { @has_asked = false }
}

// Returns what to send behind the frame.
fn Tracker.start_frame(edit self, now: MonotonicTime) -> Text {
  @timer.start_frame(now)
  if @timer.is_sending() { @cloud_request = @requests + 1 }
  if @timer.is_sending() or not @has_asked { @ask() } else { "" }
}

fn Tracker.ask(edit self) -> Text {
  @has_asked = true
  @requests += 1
  status_request
}

fn Tracker.finish_frame(edit self, now: MonotonicTime) {
  if not @timer.is_sending() { return }
  if @has_replied { @timer.mark_sent() } else { @arrive(now) }
}

// Returns what to send in answer. A reply may be read before the write that asked for it returns.
//
// Replies are all alike, so the cloud has arrived only once there are too many for the requests
// ahead of it. Some of those may have been lost to the shell, which can't be told from their being
// late. So until there are enough, each reply is met with another request.
fn Tracker.hear(edit self, input: [u8], now: MonotonicTime) -> Text {
  heard = @count_replies(input)
  if heard == 0 { return "" }
  if not replace(edit @has_replied, true) { @withdraw_trust() }

  // Any more than were asked for are left over from another program.
  @replies = min(@replies + heard, @requests)
  if not @timer.is_on_its_way() { return "" }
  if @replies < @cloud_request { return @ask() }
  @arrive(now)
  ""
}

fn Tracker.count_replies(edit self, input: [u8]) -> Size {
  var count = 0
  for byte in input {
    @recent_input.push(byte)
    if @recent_input.ends_with(status_reply) { count += 1 }
  }

  @recent_input = copy @recent_input.last_items(status_reply.size - 1)
  count
}

fn Tracker.withdraw_trust(edit self) {
  @timer.forget_time()
  @on_change.wake_all()
}

fn Tracker.arrive(edit self, now: MonotonicTime) {
  @timer.arrive(now)
  @on_change.wake_all()
}

// Passes everything on to the real screen, and tells Delivery of it. The library ignores a reply.
pub data TrackedScreen {}

pub TrackedScreen is ScreenIo {
  forward size, palette, is_full_screen, hold, release, write

  // This also returns after a stop that wasn't by Ctrl-Z.
  fn wait_for_resize(self) -> ScreenIo.wait_for_resize {
    outcome = ScreenIo.wait_for_resize()
    if outcome is :resized { Delivery.ask_again() }
    outcome
  }

  fn suspend(self) -> ScreenIo.suspend {
    Delivery.take_down(Clock.monotonic())
    Delivery.ask_again()
    ScreenIo.suspend()
  }

  fn draw(self, text: Str) -> ScreenIo.draw {
    outcome = ScreenIo.draw(text + Delivery.start_frame(Clock.monotonic()))
    if outcome is :done { Delivery.finish_frame(Clock.monotonic()) }
    outcome
  }

  fn read(self, max_bytes: Size) -> ScreenIo.read {
    outcome = ScreenIo.read(max_bytes)
    :bytes(input) = outcome else return outcome
    request = Delivery.hear(input, Clock.monotonic())

    // The library cancels a read whenever a timer is due.
    if not request.is_empty() { _ = tasks.uncanceled(forever, () => ScreenIo.draw(request)) }
    outcome
  }
}
