// The page's sound, which is synthesized with Web Audio.
import browser
import random
import ./performance { Tone, Voice }

// Tones are scheduled this far ahead, so that the first isn't clipped.
pub const lead_seconds = 0.08

pub port Speaker {
  // Plays these in place of whatever was playing.
  play(tones: [Tone])
  hush()
}

pub data Synthesizer {}

pub Synthesizer is Speaker {
  fn play(self, tones: [Tone]) { schedule(tones) }
  fn hush(self) { fade_out() }
}

// A wave takes over a millisecond to make, so every tone shares these two.
data Room { context: AudioContext, input: GainNode, piano: PeriodicWave, music_box: PeriodicWave }

// A browser allows sound only after a click or a key press, so this is made for the first tone.
var room: Room? = none

// What's being played, and the fader that it all goes through. A tone that's `waiting` has no
// oscillator yet, and its delay counts from `start` on the audio clock.
data Playing {
  fader: GainNode,
  start: F64,
  waiting: List<Tone>,
  oscillators: List<OscillatorNode> = [],
}

var playing: Playing? = none

// Scheduling a long tune is so much work that the sound would stall if a held key did it at each
// repeat. So it's done at most once in this time, and the opening, which is twice as long, goes
// first.
const settling = 400ms
const opening_seconds = 2.0 * F64(settling.ms()) / 1000.0

fn schedule(tones: [Tone]) {
  if @room is none and window.supports("AudioContext") { @room = build_room() }
  hall = @room else return
  context = hall.context
  fade_out()
  wake(context)
  fader = GainNode(context)
  fader.connect(hall.input)
  @playing = Playing { fader, start: context.current_time + lead_seconds, waiting: tones }
  strike_waiting(before_seconds: opening_seconds)
  schedule_the_rest(if schedule_the_rest.running { settling } else { 0ms })
}

// Once it's all on the audio clock, a busy or hidden page still keeps time.
action schedule_the_rest(delay: Duration) {
  restart if running

  // Even with no delay, this lets the caller note when the sound began before the long job.
  if Window.is_visible() { await sleep(delay) }
  strike_waiting()
  await sleep(settling)
}

// A hidden tab's timers may be very late.
task schedule_when_hidden {
  loop {
    await Window.wait_for(["visibilitychange"])
    strike_waiting()
  }
}

fn strike_waiting(before_seconds: F64 = F64.infinity()) {
  hall = @room else return
  edit current = @playing else return
  for tone in current.waiting.filter(tone => tone.delay_seconds < before_seconds) {
    current.oscillators.push(strike(hall, current.fader, tone, current.start + tone.delay_seconds))
  }

  current.waiting.retain(tone => tone.delay_seconds >= before_seconds)
}

// A phone suspends sound for a call, and doesn't always bring it back by itself.
action wake(context: AudioContext) {
  restart if running

  await context.resume()
}

// Cutting a tone off at once would click.
action fade_out() {
  overlap if running

  Playing { fader, oscillators, .. } = @playing.take() else return
  now = fader.context.current_time
  fader.gain.set_target_at_time(0.0, now, 0.03)
  for oscillator in oscillators { oscillator.stop(now + 0.2) }

  // The browser goes on working at silent tones for as long as they're connected.
  await sleep(250ms)
  fader.disconnect()
}

// The strength of each harmonic, from the zeroth.
const piano_harmonics: List<F32> = [0.0, 1.0, 0.55, 0.26, 0.18, 0.1, 0.06, 0.02, 0.02]
const music_box_harmonics: List<F32> = [0.0, 1.0, 0.03, 0.22, 0.0, 0.09]

table pan(voice: Voice) -> F64 {
  :solo   => 0.0
  :call   => -0.6
  :answer => 0.6
}

// A struck string: it starts at once, and grows softer and duller until it's damped.
fn strike(hall: Room, output: GainNode, tone: Tone, start: F64) -> OscillatorNode {
  context = hall.context
  frequency = 440.0 * 2.0.pow(F64(tone.pitch - 69) / 12.0)
  attack = min(0.006, tone.seconds / 2.0)
  release = start + tone.seconds * 0.94

  // A short note is damped faster, or the tails of many would pile up past full scale.
  damping = min(0.06, tone.seconds / 8.0)

  oscillator = OscillatorNode(context, frequency: frequency)
  oscillator.set_periodic_wave(if tone.voice == :answer { hall.music_box } else { hall.piano })
  filter = BiquadFilterNode(context, type: :lowpass, frequency: min(frequency * 9.0, 12_000.0))
  filter.frequency.set_target_at_time(frequency * 2.0, start, 0.35)
  volume = GainNode(context, gain: 0.0)
  volume.gain.set_value_at_time(0.0, start)
  volume.gain.linear_ramp_to_value_at_time(0.36, start + attack)
  volume.gain.set_target_at_time(0.04, start + attack, 0.45)
  volume.gain.set_target_at_time(0.0, release, damping)
  panner = StereoPannerNode(context, pan: pan(tone.voice))

  oscillator.connect(filter)
  filter.connect(volume)
  volume.connect(panner)
  panner.connect(output)
  oscillator.start(start)
  oscillator.stop(release + 0.5)
  oscillator
}

// Sound is mixed with a little reverberation, and limited on its way to the speakers.
fn build_room() -> Room {
  context = AudioContext()
  input = GainNode(context)
  reverberation = ConvolverNode(context, buffer: fading_noise(context))
  wetness = GainNode(context, gain: 0.3)
  limiter = WaveShaperNode(context, curve: limiter_curve)
  input.connect(limiter)
  input.connect(reverberation)
  reverberation.connect(wetness)
  wetness.connect(limiter)
  limiter.connect(context.destination)
  Room {
    context,
    input,
    piano: PeriodicWave(context, imag: piano_harmonics),
    music_box: PeriodicWave(context, imag: music_box_harmonics),
  }
}

// What each sample from -1 to 1 becomes. One that's further out becomes the nearer end of this.
const limiter_curve = List.filled_by(201, i => limited(F64(i - 100) / 100.0))

// A sample is untouched up to 0.9 of full scale, and from there levels off smoothly at 0.95.
fn limited(sample: F64) -> F64 {
  excess = sample - sample.clamp(-0.9, 0.9)
  sample - excess * excess.abs() / 0.2
}

// This is roughly how a hall answers a clap.
fn fading_noise(context: AudioContext) -> AudioBuffer {
  size = (context.sample_rate * 1.4).to_int_clamped(1, 1_000_000)
  buffer = context.create_buffer(2, size, context.sample_rate)
  var noise = random.new(1)
  for channel in 0..2 {
    samples =
      List.filled_by(size, i => F32((noise.float() - 0.5) * (1.0 - F64(i) / F64(size)).pow(4.0)))
    buffer.copy_to_channel(Float32Array(samples), channel)
  }

  buffer
}
