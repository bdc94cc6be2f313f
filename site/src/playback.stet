// The clock that moves the plows in the pictures. No figure depends on it.

const storm_minutes_a_second = 2.0

// It starts part of the way in, so that the first picture has plows on the road.
pub var minute = 14.0
pub var is_playing = not Window.matches_media("(prefers-reduced-motion: reduce)")

pub fn toggle() { @is_playing = not @is_playing }

task advance {
  run while @is_playing

  var last_frame = await Window.next_frame()
  loop {
    now = await Window.next_frame()

    // A hidden tab gets no frames, so the step is limited.
    @minute += min(now - last_frame, 100.0) / 1000.0 * storm_minutes_a_second
    last_frame = now
  }
}
