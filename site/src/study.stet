// The tune that's being studied, and what's been found in it.
import ./analysis { Analysis }
import ./examples
import ./music/echo { Echo }
import ./music/scale { Scale }
import ./music/score
import ./sheet { Shortest, Tempo }
import ./words { Kind }

// More arches than this are only a blur.
pub const most_arches = 120

pub var sheet = examples.minuet

// Each of these is a value of its own, so that a new title or tempo doesn't start a new search.
live text = @sheet.text
live shortest = @sheet.shortest
pub live tune = score.read(@text)
pub live guessed_scale = scale.guess(@tune.notes)
live used_scale = @sheet.scale else @guessed_scale
pub live findings = Analysis(@tune, @used_scale, @shortest)

pub var hidden_kinds = Set<Kind>()

// These are longest first, which also draws the broad arches behind the slim ones.
pub live wanted_echoes = @findings.echoes
  .filter(echo => not @hidden_kinds.has(words.kind_of(echo.change)))
  .sorted_by(echo => -echo.size)

pub live shown_echoes: List<Echo> = @wanted_echoes[..min(@wanted_echoes.size, most_arches)]

// An arch can vanish with any key press, so these only count while it's shown.
var last_chosen: Echo? = none
var last_pointed: Echo? = none
pub live chosen = if_shown(@last_chosen)
pub live pointed = if_shown(@last_pointed)
pub live featured: Echo? = if @pointed is none { @chosen } else { @pointed }

fn if_shown(wanted: Echo?) -> Echo? { @shown_echoes.first_where(echo => echo == wanted) }

pub fn choose(echo: Echo?) { @last_chosen = echo }
pub fn point_at(echo: Echo?) { @last_pointed = echo }

pub fn toggle_kind(kind: Kind) {
  if @hidden_kinds.has(kind) { @hidden_kinds.swap_remove(kind) } else { @hidden_kinds.add(kind) }
}

pub fn set_text(typed: Str) { @sheet.text = typed }
pub fn set_shortest(notes: Shortest) { @sheet.shortest = notes }
pub fn set_scale(chosen: Scale?) { @sheet.scale = chosen }
pub fn set_tempo(tempo: Tempo) { @sheet.tempo = tempo }
