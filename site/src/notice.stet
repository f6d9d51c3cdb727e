// The notices that hang over the meadow.
import widgets/toasts

import ./order { Refusal }
import ./ribbons
import ./settings
import ./visit

pub fn tell_of_dropped_press() {
  toasts.show("The month was turning, so nothing was released.", kind: :warning, duration: 3s)
}

table words_for(reason: Refusal) -> Str {
  :miswritten  => "That link isn't an order that the market can take."
  :unfillable  => "No plan can fill that link's order."
  :uncontested => "That link's breeds don't compete. Try other counts."
}

task tell_of_refused_link {
  reason = visit.opening.refusal else return

  // In a tab that was opened behind another, the notice would be gone before it was seen.
  while not Window.is_visible() { await Window.wait_for(["visibilitychange"]) }
  toasts.show(words_for(reason), kind: :warning, duration: 10s)
}

// A toast that has a button goes when its task stops, so this one ends once a save works.
task tell_of_failed_save {
  run while ribbons.unsaved is not none or settings.unsaved is not none
  restart on ribbons.unsaved, settings.unsaved

  words = "Your changes couldn't be saved on this device."
  _ = await toasts.show_with_button(words, "Dismiss", kind: :warning, duration: 0s)
}
