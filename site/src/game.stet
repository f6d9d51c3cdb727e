// The game that's being played, and the clock that turns its calendar.
import ./fairs { Fair }
import ./judging { Verdict, judge }
import ./parade { Family }
import ./plan { presses }
import ./warren { Warren }

const month_ms = 3000.0

// This gives time to find the button, and keeps a double click on Start from releasing a pair.
const lead_in = 1500ms

pub type Phase = planning | ready | running | parade

pub var warren = Warren(Fair.green.order())
pub var phase = Phase.planning

// How much of this month has gone, from 0 to 1.
pub var month_gone = 0.0

// The founding month of the family that has been picked out in the parade.
pub var spotlit: Int? = none

pub live order = @warren.order
pub live press_count = presses(@warren.pressed)
pub live can_release = @phase == :running and not @warren.pressed[@warren.month]
pub live verdict: Verdict? = if @phase == :parade { judge(@warren) } else { none }
pub live families: List<Family> = if @phase == :parade { parade.families(@warren) } else { [] }

// Families are colored and named in the order that they were founded, from 0.
pub fn family_number(founded: Int) -> Int { presses(@warren.pressed[..founded]) }

pub fn start() {
  if @phase == :planning { @phase = :ready }
}

pub fn start_over() {
  @phase = :planning
  @warren = Warren(@order)
  @spotlit = none
  @month_gone = 0.0
}

pub fn release() {
  if @can_release { _ = @warren.release() }
}

pub fn end_month() {
  if @phase != :running { return }
  @month_gone = 0.0
  if @warren.is_last_month() { @phase = :parade } else { @warren.flip() }
}

pub fn toggle_spotlight(founded: Int) {
  @spotlit = if @spotlit == founded { none } else { some(founded) }
}

task get_ready {
  run while @phase == :ready

  await sleep(lead_in)
  @phase = :running
}

task turn_calendar {
  run while @phase == :running

  var last_frame = await Window.next_frame()
  loop {
    now = await Window.next_frame()

    // A hidden tab gets no frames, so a long gap counts as a short one, and no month is missed.
    @month_gone += min(now - last_frame, 250.0) / month_ms
    last_frame = now
    if @month_gone >= 1.0 { end_month() }
  }
}
