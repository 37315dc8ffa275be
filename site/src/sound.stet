// The rumble of the ball and the clatter of the pins, both cut from one second of noise.
import browser
import random
import ./memory
import ./playback { Noises }

const sample_rate = 44_100

data Speaker { context: AudioContext, noise: AudioBuffer }

var speaker: Speaker? = none

// A browser allows sound only after a click or a key press, so call this from one.
pub fn wake() {
  if @speaker is not none or memory.is_muted or not window.supports("AudioContext") { return }
  var rng = random.new(1)
  noise = AudioBuffer(length: sample_rate, sample_rate: sample_rate)
  noise.copy_to_channel(List.filled_by(sample_rate, _ => F32(rng.float() * 2.0 - 1.0)), 0)
  @speaker = Speaker { context: AudioContext(), noise }
}

pub fn play(noises: Noises) {
  if memory.is_muted { return }
  out = @speaker else return
  if noises.rumble > 0.0 {
    out.burst(pitch: 95.0, sharpness: 1.2, loudness: 1.6 * noises.rumble, rise: 0.12, fall: 0.7)
  }

  if noises.clatter > 0.0 {
    pitch = 700.0 + F64(Random.below(1100))
    out.burst(pitch: pitch, sharpness: 7.0, loudness: 2.2 * noises.clatter, rise: 0.002, fall: 0.22)
    out.burst(pitch: 240.0, sharpness: 3.0, loudness: 2.0 * noises.clatter, rise: 0.002, fall: 0.14)
  }
}

// Plays the noise around `pitch`, swelling for `rise` seconds and dying away for `fall`.
fn Speaker.burst(self, pitch: F64, sharpness: F64, loudness: F64, rise: F64, fall: F64) {
  now = @context.current_time
  source = AudioBufferSourceNode(@context, buffer: @noise, loop_value: true)
  filter = BiquadFilterNode(@context, type: :bandpass, frequency: pitch, q: sharpness)
  volume = GainNode(@context)
  volume.gain.set_value_at_time(0.0, now)
  volume.gain.linear_ramp_to_value_at_time(loudness, now + rise)
  volume.gain.exponential_ramp_to_value_at_time(0.001, now + rise + fall)
  source.connect(filter)
  filter.connect(volume)
  volume.connect(@context.destination)
  source.start(now, F64(Random.below(1000)) / 1000.0)
  source.stop(now + rise + fall)
}
