// Names the marked phrases of a tune, by folding them into a kit that has a piece for each.
import ./change { Change }
import ./kit { Kit, Opening, Part }
import ./note { Note }
import ./scale { Scale }
import ./score { Score }

// A variant shares at least this many notes with its original, and a third of each one's.
const shortest_opening = 4

pub fn fold(score: Score, scale: Scale) -> Kit {
  claim kit.unfolded(result) == score.notes
  claim spells(result, score, score.marks.size + 1) and is_named(result, scale)

  var form = Kit(), from = 0
  for index in 0..=score.marks.size {
    // The phrases so far are in the kit, with their names.
    invariant from == edge(score, index) and kit.unfolded(form) == score.notes[..from]
    invariant spells(form, score, index) and is_named(form, scale)

    to = score.marks.get(index) else score.notes.size
    add_phrase(edit form, score.notes[from..to], scale)
    from = to
  }

  form
}

// There's a piece for each of the first `count` phrases, which plays just the notes between its
// marks.
pub spec fn spells(form: Kit, score: Score, count: Int) -> Bool {
  form.pieces.size == count and every index, piece in form.pieces {
    (from, to) = (edge(score, index), edge(score, index + 1))
    0 <= from < to <= score.notes.size and kit.played(form.parts, piece) == score.notes[from..to]
  }
}

spec fn edge(score: Score, index: Int) -> Int {
  if index <= 0 {
    0
  } else if index <= score.marks.size {
    score.marks[index - 1]
  } else {
    score.notes.size
  }
}

pub spec fn is_named(form: Kit, scale: Scale) -> Bool {
  has_parts_in_order(form) and returns_when_it_can(form, scale) and varies_when_it_can(form, scale)
}

// Each part is the first phrase that has its name, unchanged, and comes after the earlier phrases'.
spec fn has_parts_in_order(form: Kit) -> Bool {
  every part in 0..form.parts.size {
    any first, piece in form.pieces {
      piece.part == part
        and piece.change == Change {}
        and kit.played(form.parts, piece) == kit.whole(form.parts, part)
        and every earlier in 0..first { form.pieces[earlier].part < part }
    }
  }
}

// No phrase matches an earlier part than its own, so one that makes a new part matches none.
spec fn returns_when_it_can(form: Kit, scale: Scale) -> Bool {
  every piece in form.pieces {
    piece.change.is_in(scale)
      and kit.matches_none(form.parts, piece.part, kit.played(form.parts, piece), scale)
  }
}

spec fn varies_when_it_can(form: Kit, scale: Scale) -> Bool {
  every index, part in form.parts {
    is_best(part.opening, form.parts[..index], kit.whole(form.parts, index), scale)
  }
}

// It's the longest opening that makes the phrase a variant, and then the earliest original's. It's
// only none if there's no such opening.
spec fn is_best(chosen: Opening?, earlier: [Part], phrase: [Note], scale: Scale) -> Bool {
  opaque

  (if chosen is some(opening) { makes_a_variant(opening, earlier, phrase, scale) })
    and every other: Opening {
      if makes_a_variant(other, earlier, phrase, scale) {
        is_no_worse(chosen, other.size, other.original)
      }
    }
}

spec fn is_no_worse(chosen: Opening?, size: Int, original: Int) -> Bool {
  opening = chosen else return false
  opening.size > size or (opening.size == size and opening.original <= original)
}

spec fn makes_a_variant(opening: Opening, earlier: [Part], phrase: [Note], scale: Scale) -> Bool {
  kit.opens(earlier, opening, phrase)
    and opening.change.is_in(scale)
    and opening.size >= 4
    and 3 * opening.size >= phrase.size
    and 3 * opening.size >= earlier[opening.original].own.size
}

fn add_phrase(edit form: Kit, phrase: [Note], scale: Scale) {
  require not phrase.is_empty()
  proved require is_named(form, scale)
  claim has_parts_in_order(form)
  claim returns_when_it_can(form, scale)
  claim varies_when_it_can(form, scale)
  claim kit.unfolded(form) == kit.unfolded(old form) + phrase
  claim form.pieces.size == old form.pieces.size + 1
  claim every index, piece in old form.pieces {
    kit.played(form.parts, form.pieces[index]) == kit.played(old form.parts, piece)
  }

  claim kit.played(form.parts, form.pieces[old form.pieces.size]) == phrase

  spec before = form
  form.add(phrase, scale, opening: opening_for(form.parts, phrase, scale))
  prove every piece in before.pieces {
    kit.played(form.parts, piece) == kit.played(before.parts, piece)
  }
}

// The longest opening that would make the phrase a variant, from the earliest original that has it.
fn opening_for(parts: [Part], phrase: [Note], scale: Scale) -> Opening? {
  require not phrase.is_empty()
  claim is_best(result, parts, phrase, scale)
  claim if result is some(opening) { kit.opens(parts, opening, phrase) }

  var best: Opening? = none
  for original, part in parts {
    // No original so far has a better opening.
    invariant every other: Opening {
      if other.original < original and makes_a_variant(other, parts, phrase, scale) {
        is_no_worse(best, other.size, other.original)
      }
    }

    if part.opening is not none { continue }
    (size, under) = change.longest_match(part.own, phrase, scale)
    is_enough = size >= shortest_opening and 3 * size >= max(part.own.size, phrase.size)
    if is_enough and size > (best?.size else 0) {
      best = Opening { original, size, change: under, start: phrase[0].start }
    }
  }

  best
}
