// The ways in which the open tune changes other than by typing, and what each one resets.
import ./choice
import ./library
import ./sheet { Sheet }
import ./study
import ./switches

// Opening a tune starts everything afresh. A deletion or another tab's new notes are taken as if
// they'd been typed, except that they may begin another tune, and each tune opens on Phrases. Any
// other save by another tab, such as a new title or tempo, leaves it the same tune.
table Changeover  | shows_phrases: Bool | resets_arches: Bool | is_drawn_at_once: Bool {
  opened          | true                | true                | true
  deleted         | true                | false               | false
  notes_elsewhere | true                | false               | false
  saved_elsewhere | false               | false               | false
}

// The editor gets new fields whenever this changes. That's at every changeover, or the browser's
// Undo would replay edits that were made to some other text.
pub var editor_key = 0

fn reset_after(changeover: Changeover) {
  @editor_key += 1
  if changeover.shows_phrases { switches.set_grain(:phrases) }
  if changeover.resets_arches {
    switches.show_every_kind()
    choice.clear()
  }

  if changeover.is_drawn_at_once { study.catch_up() }
}

pub fn open(next: Sheet) {
  library.saved.change(it => it.turn_to(next))
  reset_after(:opened)
}

pub fn discard() {
  shown = library.sheet
  library.saved.change(it => it.discard(shown))
  reset_after(:deleted)
}

pub fn follow_other_tab() {
  reset_after(if study.is_behind() { :notes_elsewhere } else { :saved_elsewhere })
}
