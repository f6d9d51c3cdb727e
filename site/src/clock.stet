// The clock that turns the calendar.
import ./game
import ./settings
import ./shown

// This gives time to find the button, and keeps a double click on Start from releasing a pair.
const lead_in = 1500ms

// A press that comes this soon after the last month was meant for that month.
const lead_out = 1s

// How much of this month has gone, from 0 to 1.
pub var month_gone = 0.0

// No time passes in a hidden tab.
var is_in_view = Window.is_visible()

pub live is_parade_beginning = game.phase == :parade and wait_for_late_presses.running

task follow_visibility {
  loop {
    await Window.wait_for(["visibilitychange"])
    @is_in_view = Window.is_visible()
  }
}

task get_ready {
  run while game.phase == :ready and @is_in_view

  await sleep(lead_in)
  @month_gone = 0.0
  game.begin_first_month()
  shown.wait_for_screen()
}

task turn_calendar {
  run while game.phase == :running and not game.is_paused and @is_in_view

  var last_frame = await Window.next_frame()
  loop {
    now = await Window.next_frame()

    // If the browser stalls, the long gap counts as a short one.
    @month_gone += min(now - last_frame, 250.0) / settings.pace.month_ms
    last_frame = now
    if @month_gone >= 1.0 {
      shown.wait_for_screen()
      end_month()
    }
  }
}

// The player knows which month comes next, and needn't wait to see it.
pub fn skip_month(asked_at: F64) {
  if game.phase != :running { return }
  shown.count_from(asked_at)
  end_month()
}

fn end_month() {
  @month_gone = 0.0
  game.end_month()
  if game.phase == :parade { wait_for_late_presses() }
}

action wait_for_late_presses() {
  restart if running

  await sleep(lead_out)
}
