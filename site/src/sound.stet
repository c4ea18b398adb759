// The clack of a wooden block. A longer block has a lower note, so a sentence plays its digits.
import browser
import storage
import ./digits { Length }

// A pentatonic scale, in hertz, in which any run of notes sounds well together.
const pitches = [1319.0, 1175.0, 1047.0, 880.0, 784.0, 659.0, 587.0, 523.0, 440.0, 392.0]

// These times, in seconds, match the slide in board.css.
const time_to_impact = 0.21
pub const time_between_blocks = 0.16

live setting = storage.slot("sound", true)
pub live is_on = @setting.value

// A browser allows sound only after a click or a key press, so this is made for the first clack.
var audio: AudioContext? = none

pub fn toggle() { @setting.set(not @is_on) }

// `turn` is how many blocks slide in ahead of this one.
pub fn clack(length: Length, turn: Int) {
  if not @is_on { return }
  if @audio is none and window.supports("AudioContext") { @audio = AudioContext() }
  context = @audio else return
  start = context.current_time + time_to_impact + F64(turn) * time_between_blocks

  // A wooden bar's overtones are far apart, and the higher ones die away sooner.
  for overtone in [1.0, 2.76, 5.4] {
    ring(context, pitches[length - 1] * overtone, start, start + 0.14 / overtone)
  }
}

fn ring(context: AudioContext, frequency: F64, start: F64, end: F64) {
  tone = OscillatorNode(context, frequency: frequency)
  volume = GainNode(context)
  volume.gain.set_value_at_time(0.18, start)
  volume.gain.exponential_ramp_to_value_at_time(0.001, end)
  tone.connect(volume)
  volume.connect(context.destination)
  tone.start(start)
  tone.stop(end)
}
