// When the player could first see this month, or the parade. Times are in milliseconds, on the
// clock that stamps events.
import browser

// By the start of this many more frames, the screen has what the page drew.
const frames_to_show = 3

// This is none while the screen may still have what came before.
var since: F64? = some(0.0)

pub fn was_showing_at(time: F64) -> Bool { @since is some(first) and time >= first }

pub action wait_for_screen() {
  restart if running

  @since = none
  for _ in 0..frames_to_show { _ = await Window.next_frame() }
  @since = window.performance.now()
}

pub fn count_from(time: F64) {
  // The month before may still be on its way to the screen.
  wait_for_screen.stop()
  @since = time
}
