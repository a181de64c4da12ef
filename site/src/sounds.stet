// The sponge's noises, which are all made of one rising or falling bloop.
import browser
import ./choices
import ./saying { Saying }

// A browser allows sound only after a click or a key press, so this is made for the first bloop.
var audio: AudioContext? = none

// The pitch rises as the sponge fills, as a bottle's does.
pub fn gulp(count: Int) { bloop(pitch(count), 1.8) }

pub fn wring(said: Saying) {
  count = said.words.size
  for i in 0..count {
    bloop(pitch(count - i), 1.8, delay: 0.7 * F64(i) / F64(count))
  }

  if said.outcome is :sense(_, _) {
    for i, note in [523.0, 659.0, 784.0, 1047.0] { bloop(note, 1.0, delay: 1.0 + 0.1 * F64(i)) }
  } else {
    for i, note in [260.0, 200.0] { bloop(note, 0.7, delay: 1.0 + 0.22 * F64(i)) }
  }
}

fn pitch(count: Int) -> F64 { 220.0 + 32.0 * F64(count) }

fn bloop(frequency: F64, bend: F64, delay: F64 = 0.0) {
  if not choices.has_sound { return }
  if @audio is none and window.supports("AudioContext") { @audio = AudioContext() }
  context = @audio else return
  start = context.current_time + delay
  end = start + 0.2

  tone = OscillatorNode(context, type: :sine)
  tone.frequency.set_value_at_time(frequency, start)
  tone.frequency.exponential_ramp_to_value_at_time(frequency * bend, end)
  volume = GainNode(context)
  volume.gain.set_value_at_time(0.18, start)
  volume.gain.exponential_ramp_to_value_at_time(0.001, end)
  tone.connect(volume)
  volume.connect(context.destination)
  tone.start(start)
  tone.stop(end)
}
