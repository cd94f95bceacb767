// The attempt that's on the desk.
import ./rules/attempt { Attempt }
import ./rules/flick { Flick }
import ./rules/sheets { Sheet }

pub var current = Attempt(Sheet.first.pins())

pub fn flick(tap: Flick) { _ = @current.flick(tap) }

task glide {
  run while not @current.is_resting()

  var last_frame = await Window.next_frame()
  loop {
    now = await Window.next_frame()

    // A hidden tab gets no frames, so a long gap counts as a short one.
    _ = @current.advance(min(now - last_frame, 100.0) / 1000.0)
    last_frame = now
  }
}
