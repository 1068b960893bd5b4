// The tune that's being studied, and what's been found in it.
import ./analysis { Analysis }
import ./examples
import ./music/scale { Scale }
import ./music/score
import ./sheet { Shortest, Tempo }

pub var sheet = examples.minuet

// Each of these is a value of its own, so that a new title or tempo doesn't start a new search.
live text = @sheet.text
live shortest = @sheet.shortest
pub live tune = score.read(@text)
pub live guessed_scale = scale.guess(@tune.notes)
live used_scale = @sheet.scale else @guessed_scale
pub live findings = Analysis(@tune, @used_scale, @shortest)

pub fn set_text(typed: Str) { @sheet.text = typed }
pub fn set_shortest(notes: Shortest) { @sheet.shortest = notes }
pub fn set_scale(chosen: Scale?) { @sheet.scale = chosen }
pub fn set_tempo(tempo: Tempo) { @sheet.tempo = tempo }
