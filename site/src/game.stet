// The game that's being played, and the clock that turns its calendar.
import browser

import ./breed { Breed }
import ./fairs { Fair }
import ./judging { Verdict, judge }
import ./notice
import ./order { Order }
import ./parade { Family }
import ./plan { presses }
import ./ribbons
import ./settings
import ./sound
import ./visit
import ./warren { Warren }

// This gives time to find the button, and keeps a double click on Start from releasing a pair.
const lead_in = 1500ms

// A press that comes this soon after the last month was meant for that month.
const lead_out = 1s

// By the start of this many more frames, the screen has what the page drew.
const frames_to_show = 3

pub type Phase = planning | ready | running | parade

// This is none at the open market.
pub var fair: Fair? = visit.opening.fair
pub var warren = Warren(visit.opening.order)
pub var phase = Phase.planning

// Pausing stops the calendar, but the player can still press, and turn it by hand.
pub var is_paused = false

// How much of this month has gone, from 0 to 1.
pub var month_gone = 0.0

// When this month or the parade was first drawn, or skipped to, on the clock that stamps events.
// It's none while the screen may still have what came before.
var shown_at: F64? = some(0.0)

// No time passes in a hidden tab.
var is_in_view = Window.is_visible()

// The founding month of the family that has been picked out in the parade.
pub var spotlit: Int? = none

pub live order = @warren.order
pub live press_count = presses(@warren.pressed)
pub live is_under_way = @phase == :ready or @phase == :running
pub live is_parade_beginning = @phase == :parade and wait_for_late_presses.running
pub live can_release = @phase == :running and @warren.pressed[@warren.month] is none
pub live verdict: Verdict? = if @phase == :parade { judge(@warren) } else { none }
pub live families: List<Family> = if @phase == :parade { parade.families(@warren) } else { [] }

// Families are colored and named in the order that they were founded, from 0.
pub fn family_number(founded: Int) -> Int { presses(@warren.pressed[..founded]) }

pub fn start() {
  if @phase == :planning { @phase = :ready }
}

pub fn start_over() { set_out(@order, @fair) }

pub fn set_out(next: Order, place: Fair?) {
  @fair = place
  @phase = :planning
  @warren = Warren(next)
  @is_paused = false
  @spotlit = none
  @month_gone = 0.0
}

pub fn set_paused(pauses: Bool) { @is_paused = pauses and @is_under_way }

// A press that went down before this month was showing was meant for an earlier one, whether the
// screen was behind or a busy page heard it late. Returns whether this one did.
pub fn drop_if_turning(went_down: F64) -> ignorable Bool {
  if @shown_at is some(time) and went_down >= time { return false }
  if @warren.month > 0 { notice.tell_of_dropped_press() }
  true
}

// A press for no breed releases nothing, but may have been for one in the month before.
pub fn release(aimed_at: Breed?, went_down: F64) {
  if drop_if_turning(went_down) or @phase != :running { return }
  breed = aimed_at else return
  if @warren.release(breed) { sound.announce(family_number(@warren.month)) }
}

// The player knows which month comes next, and needn't wait to see it.
pub fn skip_month(asked_at: F64) {
  if @phase != :running { return }
  end_month()
  wait_until_shown.stop()
  @shown_at = asked_at
}

fn end_month() {
  @month_gone = 0.0
  wait_until_shown()
  if @warren.is_last_month() { return hold_parade() }
  @warren.flip()
  sound.tick()
}

action wait_until_shown() {
  restart if running

  @shown_at = none
  for _ in 0..frames_to_show { _ = await Window.next_frame() }
  @shown_at = window.performance.now()
}

fn hold_parade() {
  @phase = :parade
  wait_for_late_presses()
  decision = judge(@warren)
  if @fair is some(fair) and decision is :won(ribbon) { ribbons.award(fair, ribbon) }
  sound.fanfare(decision)
}

action wait_for_late_presses() {
  restart if running

  await sleep(lead_out)
}

pub fn toggle_spotlight(founded: Int) {
  @spotlit = if @spotlit == founded { none } else { some(founded) }
}

task follow_visibility {
  loop {
    await Window.wait_for(["visibilitychange"])
    @is_in_view = Window.is_visible()
  }
}

task get_ready {
  run while @phase == :ready and @is_in_view

  await sleep(lead_in)
  @phase = :running
  wait_until_shown()
}

task turn_calendar {
  run while @phase == :running and not @is_paused and @is_in_view

  var last_frame = await Window.next_frame()
  loop {
    now = await Window.next_frame()

    // If the browser stalls, the long gap counts as a short one.
    @month_gone += min(now - last_frame, 250.0) / settings.pace.month_ms
    last_frame = now
    if @month_gone >= 1.0 { end_month() }
  }
}
