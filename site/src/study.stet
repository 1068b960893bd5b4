// The tune that's being studied, and what's been found in it.
import storage
import ./analysis { Analysis }
import ./choice
import ./examples
import ./music/scale { Scale }
import ./music/score
import ./sheet { Sheet, Shortest, Tempo }
import ./shelf { Shelf }
import ./sky
import ./words { Kind }

const most_notes_at_each_key = 150

// This goes up whenever a tune is opened or deleted, or another tab changes what's saved.
pub var sitting = 0

live saved =
  storage.slot("shelf", Shelf { open: examples.minuet }, on.outside_change: follow_other_tab())

// A new title or setting leaves it the same tune.
fn follow_other_tab() {
  @sitting += 1
  if @sheet.text != @text { @grain = :phrases }
}

pub live sheet = @saved.value.open
pub live other_sheets = @saved.value.others
pub live links_taken_in = @saved.value.links
pub live is_saved = not @saved.has_failed

// A long tune takes a moment to search, so its picture waits for a pause in the typing.
var text = @sheet.text

task follow_typing {
  restart on @sheet.text

  if @tune.notes.size > most_notes_at_each_key { await sleep(300ms) }
  @text = @sheet.text
}

// Each of these is a value of its own, so that a new title or tempo doesn't start a new search.
live shortest = @sheet.shortest
pub live tune = score.read(@text)
pub live guessed_scale = scale.guess(@tune.notes)
live used_scale = @sheet.scale else @guessed_scale
pub live findings = Analysis(@tune, @used_scale, @shortest)

// What the strip and the kit of a marked tune are cut into.
pub table Grain | label: Str {
  phrases       | "Phrases"
  figures       | "Figures"
}

pub var grain = Grain.phrases

pub fn set_grain(wanted: Grain) { @grain = wanted }

pub var hidden_kinds = Set<Kind>()

pub live wanted_echoes = sky.without_kinds(@findings.echoes, @hidden_kinds)
pub live shown_echoes = sky.longest(@wanted_echoes)

pub fn toggle_kind(kind: Kind) {
  if @hidden_kinds.has(kind) { @hidden_kinds.swap_remove(kind) } else { @hidden_kinds.add(kind) }
}

pub fn open(next: Sheet) {
  @saved.change(it => it.turn_to(next))
  @sitting += 1
  @text = next.text
  @grain = :phrases
  @hidden_kinds = Set()
  choice.clear()
}

// This only saves if it has to, since each save makes the other tabs start their fields afresh.
pub fn take_in(links: Map<Text, Sheet>) {
  if links.all((key, _) => @links_taken_in.has(key)) { return }
  @saved.change(it => it.take_in(links))
}

pub fn discard() {
  shown = @sheet
  @saved.change(it => it.discard(shown))
  @sitting += 1
  @grain = :phrases
}

pub fn set_title(title: Str) { @saved.change(it => it.open.title = title) }
pub fn set_text(typed: Str) { @saved.change(it => it.open.text = typed) }
pub fn set_shortest(notes: Shortest) { @saved.change(it => it.open.shortest = notes) }
pub fn set_scale(wanted: Scale?) { @saved.change(it => it.open.scale = wanted) }
pub fn set_tempo(tempo: Tempo) { @saved.change(it => it.open.tempo = tempo) }
