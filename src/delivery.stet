// Finds out how long a cloud has been up on the terminal, so that its flash can be timed by that.
//
// The library's timers run on while a terminal takes no output, and it skips the frames that it
// can't send. Even a frame that was sent may be waiting on a frozen connection. So a request for
// the terminal's status is sent behind the cloud, and the reply shows that the cloud is there.
// It counts as up from then until the next frame or Ctrl-Z, since either may clear the screen just
// before a stall.
import screen_io { ScreenIo }
import tasks
import ./cloud_timer { CloudTimer }
import ./replies { ReplyFinder, Requests, status_request }

// What has to be written to the terminal after a frame or a read.
pub table FollowUp | text: Str {
  request          | status_request
  nothing          | ""
}

// A terminal that has never replied isn't waited for: a cloud is taken on trust to have arrived
// once it's sent. To find out which kind of terminal this is, the first frame has a request too,
// called the probe.
pub type Tracker {
  finder: ReplyFinder = ReplyFinder.new(),
  requests: Requests = Requests.new(),
  timer: CloudTimer = CloudTimer.new(),
  has_replied: Bool = false,
  is_probe_due: Bool = true,
  on_change: tasks.Notify,  // This has the view run again.
}

pub shared port Delivery = Tracker {
  follow_flash,
  take_down,
  schedule_probe,
  start_frame,
  finish_frame,
  hear,
}

pub fn Tracker.new(on_change: tasks.Notify) -> Tracker { Tracker { on_change } }

// Call this with each run of the view. It returns how long the latest cloud has been up.
pub fn Tracker.follow_flash(edit self, is_flashing: Bool, now: MonotonicTime) -> Duration {
  if is_flashing { @timer.begin_flash() } else { @timer.end_flash(now) }
  @timer.time_shown(now)
}

fn Tracker.take_down(edit self, now: MonotonicTime) { @timer.take_down(now) }

// Has the next frame probe again, if the terminal has yet to reply. The shell gets any reply that
// comes while the program is stopped, and that may be the first.
fn Tracker.schedule_probe(edit self) {
  if not @has_replied { @is_probe_due = true }
}

fn Tracker.start_frame(edit self, now: MonotonicTime) -> FollowUp {
  @timer.start_frame(now)
  if @timer.is_sending() { @requests.await_next() }
  if @timer.is_sending() or @is_probe_due { @request() } else { :nothing }
}

// Any request will do as the probe.
fn Tracker.request(edit self) -> FollowUp {
  @is_probe_due = false
  @requests.count_request()
  :request
}

fn Tracker.finish_frame(edit self, now: MonotonicTime) {
  if not @timer.is_sending() { return }
  if @has_replied { @timer.mark_sent() } else { @arrive(now) }
}

// A reply may be read before the write that asked for it returns.
fn Tracker.hear(edit self, input: [u8], now: MonotonicTime) -> FollowUp {
  heard = @finder.count_in(input)
  if heard == 0 { return :nothing }
  if not @has_replied { @end_trust() }
  @requests.count_replies(heard)
  if not @timer.is_on_its_way() { return :nothing }

  // Replies that are missing may have been lost to the shell, which can't be told from their being
  // late. So until there are enough, each one is met with another request.
  if @requests.is_waiting() { return @request() }
  @arrive(now)
  :nothing
}

// The first reply shows that the terminal could have confirmed the latest cloud and hadn't, so the
// time that was taken on trust no longer counts.
fn Tracker.end_trust(edit self) {
  @has_replied = true
  @timer.forget_time()
  @on_change.wake_all()
}

fn Tracker.arrive(edit self, now: MonotonicTime) {
  @timer.arrive(now)
  @on_change.wake_all()
}

// Passes everything on to the real screen, and tells Delivery of it. The library ignores a reply.
pub data TrackedScreen {}

pub TrackedScreen is ScreenIo {
  forward size, palette, is_full_screen, hold, release, write

  // This also returns after a stop that wasn't by Ctrl-Z.
  fn wait_for_resize(self) -> ScreenIo.wait_for_resize {
    outcome = ScreenIo.wait_for_resize()
    if outcome is :resized { Delivery.schedule_probe() }
    outcome
  }

  fn suspend(self) -> ScreenIo.suspend {
    Delivery.take_down(Clock.monotonic())
    Delivery.schedule_probe()
    ScreenIo.suspend()
  }

  fn draw(self, text: Str) -> ScreenIo.draw {
    outcome = ScreenIo.draw(text + Delivery.start_frame(Clock.monotonic()).text)
    if outcome is :done { Delivery.finish_frame(Clock.monotonic()) }
    outcome
  }

  fn read(self, max_bytes: Size) -> ScreenIo.read {
    outcome = ScreenIo.read(max_bytes)
    :bytes(input) = outcome else return outcome
    follow_up = Delivery.hear(input, Clock.monotonic())

    // The library cancels a read whenever a timer is due.
    if follow_up is :request {
      _ = tasks.uncanceled(forever, () => ScreenIo.draw(follow_up.text))
    }

    outcome
  }
}
