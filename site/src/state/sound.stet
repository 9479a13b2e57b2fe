// The clatter of the run, so that a finale can be heard as well as seen.
import browser

pub var is_on = true

// A browser allows sound only after a click or a key press, so this is made for the first one.
var audio: AudioContext? = none

pub fn toggle() { @is_on = not @is_on }

// More dominoes at once are louder.
pub fn clack(dominoes: Int) {
  knock(0.0, 1500.0 + F64(Random.below(900)), min(0.03 + 0.012 * F64(dominoes), 0.1))
}

pub fn crash() {
  for i in 0..9 { knock(0.035 * F64(i), 350.0 + F64(Random.below(700)), 0.12) }
}

fn knock(delay: F64, frequency: F64, loudness: F64) {
  if not @is_on { return }
  if @audio is none and window.supports("AudioContext") { @audio = AudioContext() }
  context = @audio else return
  start = context.current_time + delay
  tone = OscillatorNode(context, frequency: frequency, type: :triangle)
  volume = GainNode(context)
  volume.gain.set_value_at_time(loudness, start)
  volume.gain.exponential_ramp_to_value_at_time(0.001, start + 0.04)
  tone.connect(volume)
  volume.connect(context.destination)
  tone.start(start)
  tone.stop(start + 0.04)
}
