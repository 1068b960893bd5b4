// The tune that's open, and the others that someone has typed.
import json { Json }
import ./examples
import ./sheet { Sheet }

// `links` has the keys of the links that it has lately taken in. A save that loses a link's tune
// loses its key too, which an edit or a deletion doesn't.
pub data Shelf { open: Sheet, others: List<Sheet> = [], links: List<Text> = [] }
pub Shelf is Json

const untouched = examples.all + examples.unmarked

// Whether it's someone's own work, which they couldn't get back from "New tune" or the examples.
pub fn is_own(sheet: Sheet) -> Bool {
  if sheet.title.is_blank() and sheet.text.is_blank() { return false }
  not untouched.any(example => example.title == sheet.title and example.text == sheet.text)
}

// Whether either field differs from what the page put there. This judges `is_own`.
spec fn has_typing(sheet: Sheet) -> Bool {
  not (sheet.title.is_blank() and sheet.text.is_blank())
    and every example in untouched { sheet.title != example.title or sheet.text != example.text }
}

spec fn Shelf.holds(self, sheet: Sheet) -> Bool { @open == sheet or @others.has(sheet) }

pub fn Shelf.turn_to(edit self, next: Sheet) {
  claim @open == next

  // Opening a tune never loses anything that someone has typed.
  claim every sheet: Sheet {
    if has_typing(sheet) and (old self).holds(sheet) { @holds(sheet) }
  }

  // Nor does it fill the menu with anything else.
  claim every sheet in @others {
    (old @others).has(sheet) or (sheet == old @open and has_typing(sheet))
  }

  if is_own(@open) { @others.push(@open) }
  @others.retain(other => other != next)
  @open = next
}

// Someone can type the same tune twice.
spec fn Shelf.copies(self, sheet: Sheet) -> Int {
  @others.count(other => other == sheet) + (if @open == sheet { 1 } else { 0 })
}

// `waiting` has all the links that were opened lately, each under its own key.
pub fn Shelf.take_in(edit self, waiting: Map<Text, Sheet>) {
  claim @open == old @open and @links == waiting.keys()

  // Each new link's tune is kept, once, and nothing else changes. So a tune that was deleted or
  // edited doesn't come back.
  claim every sheet: Sheet {
    is_new = any key, linked in waiting { linked == sheet and not (old @links).has(key) }
    @copies(sheet)
      == max((old self).copies(sheet), if is_new and has_typing(sheet) { 1 } else { 0 })
  }

  for key, sheet in waiting {
    is_held = @open == sheet or @others.has(sheet)
    if not @links.has(key) and is_own(sheet) and not is_held { @others.push(sheet) }
  }

  @links = waiting.keys()
}

// The tune may no longer be the open one, if this tab has missed another's change.
pub fn Shelf.discard(edit self, unwanted: Sheet) {
  // Deleting a tune leaves every other tune as it was.
  claim every sheet: Sheet {
    if has_typing(sheet) and sheet != unwanted { @copies(sheet) == (old self).copies(sheet) }
  }

  // The tune itself goes, but not its twin.
  claim if has_typing(unwanted) { @copies(unwanted) == max((old self).copies(unwanted) - 1, 0) }

  if @open == unwanted {
    @open = Sheet {}
  } else if @others.find(unwanted) is some(index) {
    _ = @others.remove(index)
  }
}
