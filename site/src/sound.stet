// Plays notes, unless the sound is turned off.
import browser
import storage
import ./notes { Note }

live saved_choice = storage.slot("sound", true)

pub live is_on = @saved_choice.value

// A browser allows sound only after a click or a key press, so this is made for the first note.
var audio: AudioContext? = none

pub fn toggle() { @saved_choice.set(not @is_on) }

pub fn play(note: Note) {
  // A resumed derby can play before any press. Its notes would wait, and then all ring at once.
  if not @is_on or not navigator.user_activation.has_been_active { return }
  if @audio is none and window.supports("AudioContext") { @audio = AudioContext() }
  context = @audio else return
  start = context.current_time + note.delay
  end = start + note.length

  tone = OscillatorNode(context)
  tone.frequency.set_value_at_time(note.from, start)
  tone.frequency.exponential_ramp_to_value_at_time(note.to, end)

  // Fading in for a moment avoids a click.
  volume = GainNode(context)
  volume.gain.set_value_at_time(0, start)
  volume.gain.linear_ramp_to_value_at_time(note.loudness, start + 0.006)
  volume.gain.exponential_ramp_to_value_at_time(0.001, end)

  tone.connect(volume)
  volume.connect(context.destination)
  tone.start(start)
  tone.stop(end)
}
