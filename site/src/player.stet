// What's playing, and how far it has got.
import ./choice
import ./library
import ./music/echo { Echo }
import ./music/note { Note }
import ./performance { Performance }
import ./speaker { Speaker }
import ./study

var playing: Performance? = none
var position = 0.0

// When the speaker was last started, from which position, and at how many ticks a second.
data Pace { began: MonotonicTime, from: F64, rate: F64 }
var pace: Pace? = none

// The tick from which the tune will go on.
pub var bookmark = 0.0

pub live is_playing_tune = @playing?.subject == :tune
pub live playheads: List<F64> = @playing?.playheads(@position) else []

pub fn toggle_tune() {
  if @is_playing_tune { return pause() }
  if study.tune.notes.is_empty() { return }
  choice.clear()
  perform(performance.whole(study.tune), @bookmark)
}

pub fn play_together(echo: Echo) {
  choice.choose(echo)
  interrupt_with(performance.together(study.tune.notes, echo))
}

pub fn play_in_turn(echo: Echo) { interrupt_with(performance.in_turn(study.tune.notes, echo)) }

pub fn play_passage(notes: [Note]) { interrupt_with(performance.passage(notes)) }

fn interrupt_with(excerpt: Performance) {
  pause()
  perform(excerpt, 0.0)
}

pub fn seek(tick: Int) {
  was_playing = @is_playing_tune
  pause()
  @bookmark = F64(tick)
  if was_playing { toggle_tune() }
}

// Before the first note is the start of the tune, which may be a rest.
pub fn step_back() {
  begun = notes_begun()
  seek(if begun < 2 { 0 } else { study.tune.notes[begun - 2].start })
}

pub fn step_forward() {
  if study.tune.notes.get(notes_begun()) is some(next) { seek(next.start) }
}

fn notes_begun() -> Int {
  tick = if @is_playing_tune { @position } else { @bookmark }
  study.tune.notes.count(note => F64(note.start) <= tick)
}

pub fn let_go() {
  choice.clear()
  pause()
}

fn pause() {
  if @playing is none { return }
  if @is_playing_tune { @bookmark = @position }
  perform.stop()
  Speaker.hush()
  @playing = none
}

action perform(piece: Performance, from: F64) {
  restart if running

  (@playing, @position) = (piece, from)
  rate = performance.ticks_per_second(library.sheet.tempo)
  Speaker.play(piece.tones(from, library.sheet.tempo))
  @pace = Pace { began: Clock.monotonic(), from, rate }
  while @position < F64(piece.length()) {
    _ = await Window.next_frame()
    @position = position_now()
  }

  if @is_playing_tune { @bookmark = 0.0 }
  @playing = none
}

// This goes by the clock, since the sound goes on in a hidden tab, which has no frames.
fn position_now() -> F64 {
  Pace { began, from, rate } = @pace else panic("nothing has been played")
  seconds = F64((Clock.monotonic() - began).ms()) / 1000.0 - speaker.lead_seconds
  from + max(seconds, 0.0) * rate
}

task stop_when_tune_changes {
  restart on study.tune.notes, study.tune.end

  pause()
  @bookmark = 0.0
}

task follow_tempo {
  restart on library.sheet.tempo

  // This waits for the slider to settle, since each new start strikes the held notes again.
  if @playing is none { return }
  await sleep(150ms)
  if @playing is some(piece) { perform(piece, position_now()) }
}

pub fn is_sounding(passage: [Note]) -> Bool {
  @playheads.any(tick => F64(passage[0].start) <= tick < F64(passage[passage.size - 1].end()))
}

// In the tune, an arch is lit for as long as its echo lasts.
pub fn is_lit(echo: Echo) -> Bool {
  match @playing?.subject {
    some(:tune) => is_sounding(echo.second_end(study.tune.notes))
    some(:arch(heard)) => heard == echo
    some(:passage) | none => false
  }
}
