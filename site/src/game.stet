// The game that's being played: its order, its rabbits and how far it has got.
import ./breed { Breed }
import ./fairs { Fair }
import ./judging { Verdict, judge }
import ./order { Order }
import ./parade { Family }
import ./plan { presses }
import ./ribbons
import ./sound
import ./visit
import ./warren { Warren }

pub type Phase = planning | ready | running | parade

// This is none at the open market.
pub var fair: Fair? = visit.opening.fair
pub var warren = Warren(visit.opening.order)
pub var phase = Phase.planning

// Pausing stops the calendar, but the player can still press, and turn it by hand.
pub var is_paused = false

// The founding month of the family that has been picked out in the parade.
pub var spotlit: Int? = none

pub live order = @warren.order
pub live press_count = presses(@warren.pressed)
pub live is_under_way = @phase == :ready or @phase == :running
pub live can_release = @phase == :running and @warren.pressed[@warren.month] is none
pub live verdict: Verdict? = if @phase == :parade { judge(@warren) } else { none }
pub live families: List<Family> = if @phase == :parade { parade.families(@warren) } else { [] }

// Families are colored and named in the order that they were founded, from 0.
pub fn family_number(founded: Int) -> Int { presses(@warren.pressed[..founded]) }

pub fn start() {
  if @phase == :planning { @phase = :ready }
}

pub fn begin_first_month() { @phase = :running }

pub fn start_over() { set_out(@order, @fair) }

pub fn set_out(next: Order, place: Fair?) {
  @fair = place
  @phase = :planning
  @warren = Warren(next)
  @is_paused = false
  @spotlit = none
}

pub fn set_paused(pauses: Bool) { @is_paused = pauses and @is_under_way }

pub fn release(breed: Breed) {
  if @phase == :running and @warren.release(breed) { sound.announce(family_number(@warren.month)) }
}

pub fn end_month() {
  if @warren.is_last_month() { return hold_parade() }
  @warren.flip()
  sound.tick()
}

fn hold_parade() {
  @phase = :parade
  decision = judge(@warren)
  if @fair is some(fair) and decision is :won(ribbon) { ribbons.award(fair, ribbon) }
  sound.fanfare(decision)
}

pub fn toggle_spotlight(founded: Int) {
  @spotlit = if @spotlit == founded { none } else { some(founded) }
}
