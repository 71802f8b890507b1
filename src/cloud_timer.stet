// Adds up how long the cloud that's being flashed has been on the terminal's screen.

// A cloud goes through these in order. Each redraw or Ctrl-Z takes it back to `unsent`.
type Stage =
  | no_cloud                  // There's no flash.
  | unsent                    // The cloud is waiting for the next frame.
  | sending                   // Its frame is being written.
  | sent                      // Its frame has been written, but may be held up on the way.
  | up(since: MonotonicTime)  // It has arrived. Its time runs only at this stage.

// `banked` is the time that the cloud was up before it last arrived.
pub type CloudTimer { stage: Stage = :no_cloud, banked: Duration = 0s }

pub fn CloudTimer.new() -> CloudTimer { CloudTimer {} }

// After a flash, this stays as it was until the next one begins.
pub fn CloudTimer.time_shown(self, now: MonotonicTime) -> Duration {
  if @stage is :up(since) { @banked + (now - since) } else { @banked }
}

pub fn CloudTimer.is_sending(self) -> Bool { @stage is :sending }

pub fn CloudTimer.is_on_its_way(self) -> Bool { @stage is :sending | :sent }

// Does nothing if the flash has already begun.
pub fn CloudTimer.begin_flash(edit self) {
  if @stage is not :no_cloud { return }
  @stage = :unsent
  @banked = 0s
}

pub fn CloudTimer.end_flash(edit self, now: MonotonicTime) {
  @take_down(now)
  @stage = :no_cloud
}

// Stops the cloud's time until it has been sent again, and has arrived.
pub fn CloudTimer.take_down(edit self, now: MonotonicTime) {
  @banked = @time_shown(now)
  if @stage is not :no_cloud { @stage = :unsent }
}

// Every frame of a flash has the cloud, and may clear the screen before it draws that.
pub fn CloudTimer.start_frame(edit self, now: MonotonicTime) {
  @take_down(now)
  if @stage is :unsent { @stage = :sending }
}

pub fn CloudTimer.mark_sent(edit self) { @stage = :sent }

pub fn CloudTimer.arrive(edit self, now: MonotonicTime) { @stage = :up(now) }

// Takes back all of the latest cloud's time, as it turns out not to have arrived.
pub fn CloudTimer.forget_time(edit self) {
  @banked = 0s
  if @stage is :up(_) { @stage = :sent }
}
