// The notices that hang over the meadow.
import widgets/toasts

import ./game
import ./settings

pub fn tell_of_dropped_press() {
  toasts.show("The month was turning, so nothing was released.", kind: :warning, duration: 3s)
}

task tell_of_refused_link {
  if not game.has_refused_link { return }

  // In a tab that was opened behind another, the notice would be gone before it was seen.
  while not Window.is_visible() { await Window.wait_for(["visibilitychange"]) }
  toasts.show("That link isn't an order that the market can take.", kind: :warning, duration: 10s)
}

// A toast that has a button goes when its task stops, so this one ends once a save works.
task tell_of_failed_save {
  run while game.unsaved is not none or settings.unsaved is not none
  restart on game.unsaved, settings.unsaved

  words = "Your changes couldn't be saved on this device."
  _ = await toasts.show_with_button(words, "Dismiss", kind: :warning, duration: 0s)
}
