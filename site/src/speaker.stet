// When each tone is struck, and when it's hushed. instrument.stet has how it sounds.
import browser
import ./instrument { Instrument }
import ./performance { Tone }

// Tones are scheduled this far ahead, so that the first isn't clipped.
pub const lead_seconds = 0.08

pub port Speaker {
  // Plays these in place of whatever was playing.
  play(tones: [Tone])
  hush()
}

pub data Synthesizer {}

pub Synthesizer is Speaker {
  fn play(self, tones: [Tone]) { schedule(tones) }
  fn hush(self) { fade_out() }
}

// A browser allows sound only after a click or a key press, so this is made for the first tone.
var built_instrument: Instrument? = none

// What's being played, and the fader that it all goes through. A tone that's `waiting` has no
// oscillator yet, and its delay counts from `start` on the audio clock.
data Playing {
  fader: GainNode,
  start: F64,
  waiting: List<Tone>,
  oscillators: List<OscillatorNode> = [],
}

var playing: Playing? = none

// Scheduling a whole tune is so much work that the sound would stall if a held key did it at each
// repeat. So a start that closely follows another only schedules its opening at once. The rest
// waits until this long has passed with no newer start.
const settling = 400ms

// The opening outlasts that wait, with as long again to spare for a late timer.
const opening_seconds = 2.0 * F64(settling.ms()) / 1000.0

// This is true from each start until `settling` after the last of its tones was scheduled.
var has_started_lately = false

fn schedule(tones: [Tone]) {
  if @built_instrument is none and window.supports("AudioContext") {
    @built_instrument = Instrument()
  }

  Instrument { context, input, .. } = @built_instrument else return
  fade_out()
  wake(context)
  fader = GainNode(context)
  fader.connect(input)
  @playing = Playing { fader, start: context.current_time + lead_seconds, waiting: tones }
  strike_waiting(before_seconds: opening_seconds)
  schedule_the_rest()
}

// Once it's all on the audio clock, a busy or hidden page still keeps time.
action schedule_the_rest() {
  restart if running

  delay = if @has_started_lately { settling } else { 0ms }
  @has_started_lately = true

  // Even with no delay, this lets the caller note when the sound began before the long job.
  if Window.is_visible() { await sleep(delay) }
  strike_waiting()

  // A newer start restarts this action, so only the last of a burst gets past here.
  await sleep(settling)
  @has_started_lately = false
}

// A hidden tab's timers may be very late.
task schedule_when_hidden {
  loop {
    await Window.wait_for(["visibilitychange"])
    strike_waiting()
  }
}

fn strike_waiting(before_seconds: F64 = F64.infinity()) {
  built = @built_instrument else return
  edit current = @playing else return
  for tone in current.waiting.filter(tone => tone.delay_seconds < before_seconds) {
    current.oscillators.push(built.strike(current.fader, tone, current.start + tone.delay_seconds))
  }

  current.waiting.retain(tone => tone.delay_seconds >= before_seconds)
}

// A phone suspends sound for a call, and doesn't always bring it back by itself.
action wake(context: AudioContext) {
  restart if running

  await context.resume()
}

// Cutting a tone off at once would click.
action fade_out() {
  overlap if running

  Playing { fader, oscillators, .. } = @playing.take() else return
  now = fader.context.current_time
  fader.gain.set_target_at_time(0.0, now, 0.03)
  for oscillator in oscillators { oscillator.stop(now + 0.2) }

  // The browser goes on working at silent tones for as long as they're connected.
  await sleep(250ms)
  fader.disconnect()
}
