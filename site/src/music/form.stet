// Names the marked phrases of a tune, by folding them into a kit that has a piece for each.
import ./change { Change }
import ./kit { Kit, Opening, Part }
import ./note { Note }
import ./scale { Scale }
import ./score { Score }

// A variant shares at least this many notes with its original, and a third of each one's.
const shortest_opening = 4

pub fn fold(score: Score, scale: Scale) -> Kit {
  claim kit.unfolded(result) == score.notes

  var form = Kit(), from = 0
  for index in 0..=score.marks.size {
    to = score.marks.get(index) else score.notes.size
    phrase = score.notes[from..to]
    form.add(phrase, scale, opening: opening_for(form.parts, phrase, scale))
    from = to
  }

  form
}

// The longest opening that would make the phrase a variant, from the earliest original that has it.
fn opening_for(parts: [Part], phrase: [Note], scale: Scale) -> Opening? {
  require not phrase.is_empty()

  var best: Opening? = none
  for original, part in parts {
    if part.opening is not none { continue }
    for candidate in change.candidates(scale, part.own[0], phrase[0]) {
      size = shared_size(part.own, phrase, candidate)
      is_enough = size >= shortest_opening and 3 * size >= max(part.own.size, phrase.size)
      if is_enough and size > (best?.size else 0) {
        best = Opening { original, size, change: candidate, start: phrase[0].start }
      }
    }
  }

  best
}

// How many of their first notes match under one change.
fn shared_size(original: [Note], phrase: [Note], under: Change) -> Size {
  most = min(original.size, phrase.size)
  for i in 0..most {
    if not under.turns(original[0], original[i], phrase[0], phrase[i]) { return i }
  }

  most
}
