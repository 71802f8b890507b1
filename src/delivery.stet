// Finds out when a cloud has reached the terminal, so that its flash can be timed from then.
//
// The library's timers run on while a terminal takes no output, and it skips the frames that it
// can't send. Even a frame that was sent may be waiting on a frozen connection. So a request for
// the terminal's status is sent behind the cloud, and the reply shows that the cloud is there.
import screen_io { ScreenIo }
import tasks

const status_request = "\x1b[5n"
const status_reply = "\x1b[0n"

// How far the cloud that's being flashed has got.
type Stage = no_cloud | unsent | sending | sent | arrived

// The first frame has a request too. A terminal that has never replied isn't waited for, and a
// cloud is then taken to have arrived once it's sent.
pub type Tracker {
  stage: Stage = :no_cloud,
  has_asked: Bool = false,
  has_replied: Bool = false,
  recent_input: List<u8> = [],  // This may be the start of a reply.
  on_arrival: tasks.Notify,
}

pub shared port Delivery = Tracker { follow_flash, start_frame, finish_frame, hear }

pub fn Tracker.new(on_arrival: tasks.Notify) -> Tracker { Tracker { on_arrival } }

// Call this with each run of the view. It returns whether the cloud of the flash has arrived.
pub fn Tracker.follow_flash(edit self, is_flashing: Bool) -> Bool {
  if not is_flashing { @stage = :no_cloud } else if @stage is :no_cloud { @stage = :unsent }
  @stage is :arrived
}

// Returns what to send behind the frame. A cloud that's drawn again is asked about again, since the
// shell gets any reply that comes while the program is stopped.
fn Tracker.start_frame(edit self) -> Text {
  if @stage is :unsent | :sent { @stage = :sending }
  is_first = not replace(edit @has_asked, true)
  if is_first or @stage is :sending { status_request } else { "" }
}

fn Tracker.finish_frame(edit self) {
  if @stage is not :sending { return }
  if @has_replied { @stage = :sent } else { @arrive() }
}

// A reply may be read before the write that asked for it has returned.
fn Tracker.hear(edit self, input: [u8]) {
  @recent_input.extend(input)
  if @recent_input.contains(status_reply) {
    @has_replied = true
    if @stage is :sending | :sent { @arrive() }
  }

  @recent_input = copy @recent_input.last_items(status_reply.size - 1)
}

fn Tracker.arrive(edit self) {
  @stage = :arrived
  @on_arrival.wake_all()
}

// Passes everything on to the real screen, and tells Delivery of it. The library ignores a reply.
pub data TrackedScreen {}

pub TrackedScreen is ScreenIo {
  forward size, palette, is_full_screen, hold, release, write, wait_for_resize, suspend

  fn draw(self, text: Str) -> ScreenIo.draw {
    outcome = ScreenIo.draw(text + Delivery.start_frame())
    if outcome is :done { Delivery.finish_frame() }
    outcome
  }

  fn read(self, max_bytes: Size) -> ScreenIo.read {
    outcome = ScreenIo.read(max_bytes)
    if outcome is :bytes(input) { Delivery.hear(input) }
    outcome
  }
}
