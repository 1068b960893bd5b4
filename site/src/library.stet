// The shelf of tunes as the browser keeps it, and edits to the one that's open.
import storage
import ./changeover
import ./examples
import ./music/scale { Scale }
import ./sheet { Shortest, Tempo }
import ./shelf { Shelf }

// Open or delete a tune through changeover.stet, which also resets what went with the last one.
pub live saved = storage.slot(
  "shelf",
  Shelf { open: examples.minuet },
  on.outside_change: changeover.follow_other_tab(),
)

pub live sheet = @saved.value.open
pub live other_sheets = @saved.value.others

pub fn set_title(title: Str) { @saved.change(it => it.open.title = title) }
pub fn set_text(typed: Str) { @saved.change(it => it.open.text = typed) }
pub fn set_shortest(notes: Shortest) { @saved.change(it => it.open.shortest = notes) }
pub fn set_scale(wanted: Scale?) { @saved.change(it => it.open.scale = wanted) }
pub fn set_tempo(tempo: Tempo) { @saved.change(it => it.open.tempo = tempo) }
