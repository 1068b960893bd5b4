// The switches above the picture, and the arches that they leave in it. None of them is saved.
import ./sky
import ./study
import ./words { Kind }

// What the strip and the kit of a marked tune are cut into.
pub table Grain | label: Str {
  phrases       | "Phrases"
  figures       | "Figures"
}

pub var grain = Grain.phrases

pub fn set_grain(wanted: Grain) { @grain = wanted }

// The colors that are switched off in the legend.
pub var hidden_kinds = Set<Kind>()

pub fn toggle_kind(kind: Kind) {
  if @hidden_kinds.has(kind) { @hidden_kinds.swap_remove(kind) } else { @hidden_kinds.add(kind) }
}

pub fn show_every_kind() { @hidden_kinds = Set() }

pub live wanted_echoes = sky.without_kinds(study.findings.echoes, @hidden_kinds)
pub live shown_echoes = sky.longest(@wanted_echoes)
