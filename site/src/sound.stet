// A few chimes.
import browser

import ./judging { Verdict }
import ./settings

// A browser allows sound only after a click or a key press, so this is made for the first note.
var audio: AudioContext? = none

pub fn tick() { play([-12], 0.06) }

// Each family is announced one step further up a pentatonic scale.
pub fn announce(family_number: Int) {
  note = [0, 2, 4, 7, 9][family_number % 5]
  play([note, note + 7], 0.25)
}

pub fn fanfare(verdict: Verdict) {
  match verdict {
    :won(:blue) => play([0, 4, 7, 12, 7, 12, 16], 0.6)
    :won(_) => play([0, 4, 7, 12], 0.5)
    else => play([-5, -8, -12], 0.5)
  }
}

// The notes are in semitones from a high C, and each rings for this many seconds.
fn play(notes: [Int], seconds: F64) {
  if not settings.has_sound { return }
  if @audio is none and window.supports("AudioContext") { @audio = AudioContext() }
  context = @audio else return
  for i, note in notes {
    start = context.current_time + 0.1 * F64(i)
    tone = OscillatorNode(context, frequency: 523.25 * 2.0.pow(F64(note) / 12.0), type: :triangle)
    volume = GainNode(context)
    volume.gain.set_value_at_time(0.15, start)
    volume.gain.exponential_ramp_to_value_at_time(0.001, start + seconds)
    tone.connect(volume)
    volume.connect(context.destination)
    tone.start(start)
    tone.stop(start + seconds)
  }
}
