// A tick for each puff, and a chime for each sample.
import browser
import storage

live saved_choice = storage.slot("string-of-pearls.sound", true)
pub live is_on = @saved_choice.value

// A browser allows sound only after a click or a key press, so this is made for the first note.
var audio: AudioContext? = none

pub fn toggle() { @saved_choice.set(not @is_on) }

pub fn puff() { play(150.0, volume: 0.12, seconds: 0.12) }

// Each sample rings higher than the one before.
pub fn chime(samples: Int) {
  pitch = 392.0 * (F64(samples) / 6.0).exp2()
  for i, ratio in [1.0, 1.25, 1.5] {
    play(pitch * ratio, volume: 0.1, seconds: 1.2, delay: F64(i) * 0.11)
  }
}

fn play(frequency: F64, volume: F64 = 0.1, seconds: F64 = 1.0, delay: F64 = 0.0) {
  if not @is_on { return }
  if @audio is none and window.supports("AudioContext") { @audio = AudioContext() }
  context = @audio else return

  start = context.current_time + delay
  tone = OscillatorNode(context, frequency: frequency, type: :triangle)
  fade = GainNode(context)
  fade.gain.set_value_at_time(volume, start)
  fade.gain.exponential_ramp_to_value_at_time(0.001, start + seconds)
  tone.connect(fade)
  fade.connect(context.destination)
  tone.start(start)
  tone.stop(start + seconds)
}
