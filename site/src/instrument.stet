// How a note sounds, which is synthesized with Web Audio. speaker.stet decides when it's struck.
import browser
import random
import ./performance { Tone, Voice }

// A wave takes over a millisecond to make, so every tone shares these two.
pub type Instrument {
  pub readonly context: AudioContext,
  pub readonly input: GainNode,
  piano: PeriodicWave,
  music_box: PeriodicWave,
}

// The strength of each harmonic, from the zeroth.
const piano_harmonics: List<F32> = [0.0, 1.0, 0.55, 0.26, 0.18, 0.1, 0.06, 0.02, 0.02]
const music_box_harmonics: List<F32> = [0.0, 1.0, 0.03, 0.22, 0.0, 0.09]

// What goes into `input` is mixed with a little reverberation, and limited on its way to the
// speakers.
pub fn Instrument.new() -> Instrument {
  context = AudioContext()
  input = GainNode(context)
  reverberation = ConvolverNode(context, buffer: fading_noise(context))
  wetness = GainNode(context, gain: 0.3)
  limiter = WaveShaperNode(context, curve: limiter_curve)
  input.connect(limiter)
  input.connect(reverberation)
  reverberation.connect(wetness)
  wetness.connect(limiter)
  limiter.connect(context.destination)
  Instrument {
    context,
    input,
    piano: PeriodicWave(context, imag: piano_harmonics),
    music_box: PeriodicWave(context, imag: music_box_harmonics),
  }
}

table pan(voice: Voice) -> F64 {
  :solo   => 0.0
  :call   => -0.6
  :answer => 0.6
}

// A struck string: it starts at once, and grows softer and duller until it's damped.
pub fn Instrument.strike(self, output: GainNode, tone: Tone, start: F64) -> OscillatorNode {
  frequency = 440.0 * 2.0.pow(F64(tone.pitch - 69) / 12.0)
  attack = min(0.006, tone.seconds / 2.0)
  release = start + tone.seconds * 0.94

  // A short note is damped faster, or the tails of many would pile up past full scale.
  damping = min(0.06, tone.seconds / 8.0)

  oscillator = OscillatorNode(@context, frequency: frequency)
  oscillator.set_periodic_wave(if tone.voice == :answer { @music_box } else { @piano })
  filter = BiquadFilterNode(@context, type: :lowpass, frequency: min(frequency * 9.0, 12_000.0))
  filter.frequency.set_target_at_time(frequency * 2.0, start, 0.35)
  volume = GainNode(@context, gain: 0.0)
  volume.gain.set_value_at_time(0.0, start)
  volume.gain.linear_ramp_to_value_at_time(0.36, start + attack)
  volume.gain.set_target_at_time(0.04, start + attack, 0.45)
  volume.gain.set_target_at_time(0.0, release, damping)
  panner = StereoPannerNode(@context, pan: pan(tone.voice))

  oscillator.connect(filter)
  filter.connect(volume)
  volume.connect(panner)
  panner.connect(output)
  oscillator.start(start)
  oscillator.stop(release + 0.5)
  oscillator
}

// What each sample from -1 to 1 becomes. One that's further out becomes the nearer end of this.
const limiter_curve = List.filled_by(201, i => limited(F64(i - 100) / 100.0))

// A sample is untouched up to 0.9 of full scale, and from there levels off smoothly at 0.95.
fn limited(sample: F64) -> F64 {
  excess = sample - sample.clamp(-0.9, 0.9)
  sample - excess * excess.abs() / 0.2
}

// This is roughly how a hall answers a clap.
fn fading_noise(context: AudioContext) -> AudioBuffer {
  size = (context.sample_rate * 1.4).to_int_clamped(1, 1_000_000)
  buffer = context.create_buffer(2, size, context.sample_rate)
  var noise = random.new(1)
  for channel in 0..2 {
    samples =
      List.filled_by(size, i => F32((noise.float() - 0.5) * (1.0 - F64(i) / F64(size)).pow(4.0)))
    buffer.copy_to_channel(Float32Array(samples), channel)
  }

  buffer
}
