// Every way to press, and whether a press counts. One counts as it goes down, and only for a month
// that was showing by then.
import ./breed { Breed }
import ./clock
import ./game
import ./keys { Aim }
import ./notice
import ./pencil
import ./shown

fn release(breed: Breed, went_down: F64) {
  if was_for_earlier_month(went_down) { tell_of_drop() } else { game.release(breed) }
}

// A press that finds nothing to release may have been aimed at something in the month before.
fn miss(went_down: F64) {
  if was_for_earlier_month(went_down) { tell_of_drop() }
}

// It went down before this month was showing, whether the screen was behind or a busy page heard
// it late.
fn was_for_earlier_month(went_down: F64) -> Bool { not shown.was_showing_at(went_down) }

fn tell_of_drop() {
  // Until the first month has ended, there's no earlier one for the player to have missed.
  if game.warren.month > 0 { notice.tell_of_dropped_press() }
}

// With two breeds to choose from, Space follows the pencil.
pub live breed_for_space: Breed? = if game.order.is_double() {
  pencil.marks[game.warren.month]
} else {
  some(game.order.quotas[0].breed)
}

pub fn hear_key(event: KeyEvent, aim: Aim) {
  // A key that's held down mustn't release a pair in the next month too.
  if event.repeat { return }
  aimed_at = match aim {
    :usual => @breed_for_space
    :first => some(game.order.quotas[0].breed)
    :second => some(game.order.quotas[1].breed)
  }

  if aimed_at is some(breed) { release(breed, event.time_stamp) } else { miss(event.time_stamp) }
}

// The last turn takes the buttons and their keys away before the screen shows the parade. Any turn
// takes the focus from the old month's leaf. So these two hear a press that has found nothing
// there.
pub fn hear_stray_key(event: KeyEvent) {
  has_lost_button = event.key == "Enter" and (event.target_is_self or game.phase == :parade)
  if (has_lost_button or keys.is_release_key(event)) and not event.repeat { miss(event.time_stamp) }
}

pub fn hear_stray_pointer(event: PointerEvent) {
  if clock.is_parade_beginning and event.target_is_self and event.button == 0 {
    miss(event.time_stamp)
  }
}

// A pointer's click comes within this many milliseconds of its coming up.
const click_delay = 500.0

// What a pointer was doing when it went down, which doesn't change while it's held.
type Intent = choosing | pressing | nothing

// While `is_in_play`, a press releases a pair of the breed. Before the start, a click sends
// `on.choose`.
pub view PressButton(breed: Breed, is_in_play: Bool, on.choose, children: view(), ...button) {
  var intent = Intent.nothing
  var click_due_by = 0.0

  fn go_down(event: PointerEvent) {
    if event.button != 0 { return }
    @intent = if is_in_play {
      :pressing
    } else if game.phase == :planning {
      :choosing
    } else {
      :nothing
    }

    // A turn takes the old month's leaf out of play before the screen shows that.
    if is_in_play { release(breed, event.time_stamp) } else { miss(event.time_stamp) }
  }

  fn come_up(event: PointerEvent) {
    is_prevented = event.touch and @intent == :pressing
    if event.button == 0 and not is_prevented { @click_due_by = event.time_stamp + click_delay }
  }

  // A screen reader's click may have a count, as a pointer's does, but nothing came up before it.
  // A touch on the button's edge can't be prevented, so it clicks all the same.
  fn click(event: PointerEvent) {
    is_from_pointer = event.touch or (event.click_count > 0 and event.time_stamp < @click_due_by)
    @click_due_by = 0.0
    if is_from_pointer and (is_in_play or @intent != :choosing) { return }
    if is_in_play { release(breed, event.time_stamp) } else { on.choose() }
  }

  // A touch that's prevented can't click what the parade has put under the finger. Space is the
  // page's shortcut, and mustn't click the button too as it comes up.
  <button
    ...
    style.touch-action={if is_in_play { "none" } else { none }}
    on.pointerdown={go_down(event)}
    on.touchstart={if is_in_play { event.prevent_default() }}
    on.pointerup={come_up(event)}
    on.keyup={if is_in_play and event.key == " " { event.prevent_default() }}
    on.click={click(event)}
  >
    children()
  </button>
}
