// Finds the phrases of a tune that return.
import ./change { Change }
import ./note { Note }
import ./scale { Scale }

// The `size` notes from index `first` return at index `second`, under `change`.
pub data Echo { first: Size, second: Size, size: Size, change: Change }

pub fn Echo.first_end(self, notes: [Note]) -> [Note] { notes[@first..@first + @size] }
pub fn Echo.second_end(self, notes: [Note]) -> [Note] { notes[@second..@second + @size] }

// The two passages are in the tune, the first is over before the second begins, and they match note
// for note.
pub spec fn is_exact(notes: [Note], echo: Echo) -> Bool {
  echo.first + echo.size <= echo.second
    and echo.second + echo.size <= notes.size
    and every i in 0..echo.size {
      echo.change.turns(
        notes[echo.first],
        notes[echo.first + i],
        notes[echo.second],
        notes[echo.second + i],
      )
    }
}

// Any match at all that's long enough, whether or not `find` came across it.
pub spec fn is_match(notes: [Note], scale: Scale, shortest: Int, echo: Echo) -> Bool {
  is_exact(notes, echo)
    and echo.size >= shortest
    and (echo.change.ruler == :semitones or echo.change.ruler == :scale_steps(scale))
}

// Whether each end of `inner` lies within the same end of this one, whatever their changes are.
pub fn Echo.covers(self, inner: Echo) -> Bool {
  // The claims about hiding call this too, so here it's told another way, note by note.
  claim if inner.size >= 1 {
    result == every i in 0..inner.size {
      @first <= inner.first + i < @first + @size and @second <= inner.second + i < @second + @size
    }
  }

  @first <= inner.first
    and inner.first + inner.size <= @first + @size
    and @second <= inner.second
    and inner.second + inner.size <= @second + @size
}

pub fn find(notes: [Note], scale: Scale, shortest: Int) -> List<Echo> {
  require shortest >= 1

  // Every echo is exact.
  claim every echo in result { is_match(notes, scale, shortest, echo) }

  // None lies inside a longer match at both ends.
  claim every echo in result {
    every outer: Echo {
      if is_match(notes, scale, shortest, outer) and outer.covers(echo) { outer.size == echo.size }
    }
  }

  // No match is missed, unless it lies inside one that was found.
  claim every wanted: Echo {
    if is_match(notes, scale, shortest, wanted) { is_covered(result, wanted) }
  }

  var found = List<Echo>()
  for first in 0..notes.size {
    for second in first + 1..notes.size {
      // What's been found is exact and has no nesting, and it covers every match that's been
      // passed.
      invariant every echo in found { is_match(notes, scale, shortest, echo) }
      invariant has_no_nesting(found)
      invariant every wanted: Echo {
        if is_match(notes, scale, shortest, wanted)
            and (wanted.first, wanted.second) < (first, second) {
          is_covered(found, wanted)
        }
      }

      echo = longest_at(notes, scale, first, second)
      if echo.size >= shortest { keep_outermost(edit found, echo) }
    }
  }

  found
}

pub spec fn is_covered(echoes: [Echo], inner: Echo) -> Bool {
  any echo in echoes { echo.covers(inner) }
}

spec fn has_no_nesting(echoes: [Echo]) -> Bool {
  every outer in echoes {
    every inner in echoes {
      if outer.covers(inner) { outer == inner }
    }
  }
}

fn keep_outermost(edit found: List<Echo>, echo: Echo) {
  proved require has_no_nesting(found)
  claim has_no_nesting(found)
  claim every kept in found { kept == echo or (old found).has(kept) }
  claim every inner: Echo {
    if echo.covers(inner) or is_covered(old found, inner) { is_covered(found, inner) }
  }

  // An echo that covers this one was most likely found a moment ago, so look from the end.
  if found.find_last_where(other => other.covers(echo)) is not none { return }
  found.retain(other => not echo.covers(other))
  found.push(echo)
}

// The longest match whose two ends begin at these notes.
pub fn longest_at(notes: [Note], scale: Scale, first: Size, second: Size) -> Echo {
  require first < second < notes.size
  claim result.first == first and result.second == second and is_match(notes, scale, 0, result)
  claim every other: Echo {
    if other.first == first and other.second == second and is_match(notes, scale, 1, other) {
      other.size <= result.size
    }
  }

  // The first end stops short of the second, so that they can't overlap.
  (size, under) = change.longest_match(notes[first..second], notes[second..], scale)
  Echo { first, second, size, change: under }
}
