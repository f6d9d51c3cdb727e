// The player's choices, which are kept in the browser.
import json { Json }
import storage

pub table Pace | title: Str | month_ms: F64 {
  slow         | "Slow"     | 5000.0
  steady       | "Steady"   | 3000.0
  brisk        | "Brisk"    | 1500.0
}

pub Pace is Json

data Settings { pace: Pace = :steady, has_sound: Bool = true }
Settings is Json

live saved = storage.slot("settings", Settings {}, shows_notice: false)

pub live pace = @saved.value.pace
pub live has_sound = @saved.value.has_sound
pub live unsaved: (Pace, Bool)? = if @saved.has_failed { (@pace, @has_sound) } else { none }

pub fn toggle_sound() { @saved.change(it => it.has_sound = not it.has_sound) }

// One button goes round the paces. A select would keep Space for itself in the middle of a game.
pub fn change_pace() {
  @saved.change(it => it.pace = Pace.all[(Int(it.pace) + 1) % Pace.all.size])
}
