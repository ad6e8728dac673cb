// Plucked notes on a five-note scale, so that any two sound well together.
import browser
import storage

const semitones = [0, 2, 4, 7, 9, 12, 14, 16]
const lowest_frequency = 293.66

// Two degrees of the scale for each beat of the procession.
const march = [
  (3, 4), (5, 5), (4, 3), (4, 2), (3, 3), (2, 1), (2, 0),
  (2, 3), (4, 5), (6, 7), (6, 5), (4, 3), (4, 6), (5, 0),
]

live muted = storage.slot("muted", false)
pub live is_on = not @muted.value

// A browser allows sound only after a click or a key press, so this is made for the first note.
var audio: AudioContext? = none

pub fn toggle() { @muted.set(@is_on) }

// Each pair that's placed sounds a step higher than the last.
pub fn pair_placed(count: Int) { pluck(count % semitones.size, after: 0s) }

pub fn march_beat(beat: Int, length: Duration) {
  (first, second) = march[beat % march.size]
  pluck(first, after: 0s)
  pluck(second, after: length / 2)
}

fn pluck(degree: Int, after: Duration) {
  if not @is_on { return }
  if @audio is none and window.supports("AudioContext") { @audio = AudioContext() }
  context = @audio else return
  start = context.current_time + F64(after.ms()) / 1000.0
  frequency = lowest_frequency * 2.0.pow(F64(semitones[degree]) / 12.0)
  tone = OscillatorNode(context, frequency: frequency, type: :triangle)
  volume = GainNode(context)
  volume.gain.set_value_at_time(0.001, start)
  volume.gain.exponential_ramp_to_value_at_time(0.12, start + 0.008)
  volume.gain.exponential_ramp_to_value_at_time(0.001, start + 0.8)
  tone.connect(volume)
  volume.connect(context.destination)
  tone.start(start)
  tone.stop(start + 0.8)
}
