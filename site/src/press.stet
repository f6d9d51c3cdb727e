// The buttons that release a pair. A mouse or a finger presses one as it goes down.
import ./breed { Breed }
import ./clock
import ./game
import ./pencil

// A pointer's click comes within this many milliseconds of its coming up.
const click_delay = 500.0

// With two breeds to choose from, Space follows the pencil.
pub live breed_for_space: Breed? = if game.order.is_double() {
  pencil.marks[game.warren.month]
} else {
  some(game.order.quotas[0].breed)
}

// What a pointer was doing when it went down, which doesn't change while it's held.
type Intent = choosing | pressing | nothing

// While `is_in_play`, a press releases a pair of the breed. Before the start, a click sends
// `on.choose`.
pub view PressButton(breed: Breed, is_in_play: Bool, on.choose, children: view(), ...button) {
  var intent = Intent.nothing
  var click_due_by = 0.0

  fn go_down(event: PointerEvent) {
    if event.button != 0 { return }
    @intent = if is_in_play {
      :pressing
    } else if game.phase == :planning {
      :choosing
    } else {
      :nothing
    }

    // A turn takes the old month's leaf out of play before the screen shows that.
    game.release(if is_in_play { breed } else { none }, event.time_stamp)
  }

  fn come_up(event: PointerEvent) {
    is_prevented = event.touch and @intent == :pressing
    if event.button == 0 and not is_prevented { @click_due_by = event.time_stamp + click_delay }
  }

  // A screen reader's click may have a count, as a pointer's does, but nothing came up before it.
  // A touch on the button's edge can't be prevented, so it clicks all the same.
  fn click(event: PointerEvent) {
    is_from_pointer = event.touch or (event.click_count > 0 and event.time_stamp < @click_due_by)
    @click_due_by = 0.0
    if is_from_pointer and (is_in_play or @intent != :choosing) { return }
    if is_in_play { game.release(breed, event.time_stamp) } else { on.choose() }
  }

  // A touch that's prevented can't click what the parade has put under the finger. Space is the
  // page's shortcut, and mustn't click the button too as it comes up.
  <button
    ...
    style.touch-action={if is_in_play { "none" } else { none }}
    on.pointerdown={go_down(event)}
    on.touchstart={if is_in_play { event.prevent_default() }}
    on.pointerup={come_up(event)}
    on.keyup={if is_in_play and event.key == " " { event.prevent_default() }}
    on.click={click(event)}
  >
    children()
  </button>
}

// The last turn takes the buttons and their keys away before the screen shows the parade. Any turn
// takes the focus from the old month's leaf. So these hear a press that has found nothing there.
pub fn hear_stray_key(event: KeyEvent) {
  is_press = match event.key {
    " " => true
    "1" | "2" => game.order.is_double()
    "Enter" => event.target_is_self or game.phase == :parade
    else => false
  }

  if is_press and not event.repeat { game.drop_if_turning(event.time_stamp) }
}

pub fn hear_stray_pointer(event: PointerEvent) {
  if clock.is_parade_beginning and event.target_is_self and event.button == 0 {
    game.drop_if_turning(event.time_stamp)
  }
}
