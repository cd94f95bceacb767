// Measures the time from one frame to the next.

// A hidden tab gets no frames, so a longer gap counts as this many milliseconds.
const longest_gap = 100.0

// Waits for a frame. Returns its time, and the seconds since the frame at `last`.
pub fn next(last: F64) -> (F64, F64) {
  now = await Window.next_frame()
  (now, min(now - last, longest_gap) / 1000.0)
}
