// Quiet sounds, for a house with a cat asleep in it.
import browser
import storage
import ./rules/turn { Turn }

live wanted = storage.slot("sound", true)
pub live is_on = @wanted.value

// A browser allows sound only after a click or a key press, so this is made for the first note.
var audio: AudioContext? = none

// A pentatonic scale, in hertz, so that any notes sound well together.
const scale = [392.0, 440.0, 523.3, 587.3, 659.3, 784.0, 880.0, 1046.5]

pub fn toggle() { @wanted.set(not @is_on) }

// Each letter of a selection is a note higher than the one before.
pub fn letter(count: Int) { chime(scale[min(count, scale.size) - 1], 0.25) }

// The notes run down the scale for a word that's read down or to the left, and otherwise up it.
pub fn word(last: Turn) {
  var tune: List<F64> = scale[..min(last.line.length, scale.size)]
  if last.line.direction is :down | :left { tune.reverse() }
  for i, note in tune { chime(note, 0.7, delay: 0.06 * F64(i)) }
}

pub fn landing() { chime(130.0 + F64(Random.below(40)), 0.12, volume: 0.2) }

// This is the opening of Brahms's lullaby.
pub fn lullaby() {
  for (step, delay) in [(4, 0.0), (4, 0.22), (5, 0.44), (4, 1.1), (5, 1.32), (7, 1.54)] {
    chime(scale[step], 1.4, delay: delay)
  }
}

fn chime(frequency: F64, seconds: F64, delay: F64 = 0.0, volume: F64 = 0.08) {
  if not @is_on { return }
  if @audio is none and window.supports("AudioContext") { @audio = AudioContext() }
  context = @audio else return
  if context.state == :suspended { wake(context) }
  start = context.current_time + delay
  tone = OscillatorNode(context, frequency: frequency, type: :triangle)
  fade = GainNode(context, gain: 0.0)
  fade.gain.set_value_at_time(0.001, start)
  fade.gain.exponential_ramp_to_value_at_time(volume, start + 0.008)
  fade.gain.exponential_ramp_to_value_at_time(0.001, start + seconds)
  tone.connect(fade)
  fade.connect(context.destination)
  tone.start(start)
  tone.stop(start + seconds)
}

// A finger doesn't count as a click until it lifts, so a context that a touch made starts asleep.
action wake(context: AudioContext) {
  restart if running

  await context.resume() catch _ { @audio = none }
}
