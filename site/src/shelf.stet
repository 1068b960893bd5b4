// The tune that's open, and the others that someone has typed.
import json { Json }
import ./examples
import ./sheet { Sheet }

pub data Shelf { open: Sheet, others: List<Sheet> = [] }
pub Shelf is Json

// Whether the notes are someone's own work, which they couldn't get back from the examples.
pub fn is_own(sheet: Sheet) -> Bool {
  // The claim on `turn_to` calls this too, and would hold if nothing were anyone's own.
  claim result
    or sheet.text.is_blank()
    or any example in examples.all { example.text == sheet.text }

  not sheet.text.is_blank() and not examples.all.any(example => example.text == sheet.text)
}

spec fn Shelf.holds(self, sheet: Sheet) -> Bool { @open == sheet or @others.has(sheet) }

pub fn Shelf.turn_to(edit self, next: Sheet) {
  claim @open == next

  // Opening a tune never loses one that someone has typed.
  claim every sheet: Sheet {
    if is_own(sheet) and (old self).holds(sheet) { @holds(sheet) }
  }

  if is_own(@open) { @others.push(@open) }
  @others.retain(other => other != next)
  @open = next
}
