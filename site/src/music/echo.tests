import ./musician
import ./samples { Phrasing, Variations, tune_of }
import ./score

// Each echo's first note, second note and size, in C major.
fn spans(text: Str, shortest: Int = 3) -> List<(Size, Size, Size)> {
  find(score.read(text).notes, :c, shortest).map(echo => (echo.first, echo.second, echo.size))
}

test "a tune that doesn't repeat has no echoes" {
  expect spans(each("", "C", "C E D G/2 B/8 A C/4")) == []
}

test "a phrase is found whole, and its pieces aren't listed" {
  expect spans("C E D G/2 B/8 C/4 E D G/2") == [(0, 5, 4)]
  expect spans("C E D G/2 B/8 C/4 E D G/2", shortest: 5) == []
}

test "a phrase is found higher, slower and upside down all at once" {
  [echo] = find(score.read("C/8 E D G/4 B5/4 G A E/2").notes, :c, 4) else panic("one echo")
  expect echo.change
    == Change { is_mirrored: true, shift: 23, stretch: change.Stretch { from: 48, to: 96 } }
}

test "a match inside a longer one at both ends is hidden, even under another change" {
  // Each half has a figure and then the same figure higher. The figures also match across the
  // halves, but those matches lie inside the long one. Within a half, only one end does.
  half = "C/8 E D/4 G/8 B A/4 "
  expect spans("{half} F#/1 {half}") == [(0, 3, 3), (0, 7, 6), (7, 10, 3)]
}

test "an echo never overlaps its own first end" {
  expect spans("C D E F G A") == [(0, 3, 3)]
  expect spans("C D E F G") == []
}

test "a plain repeat is named as one, though it would also match upside down" {
  echo = find(score.read("C C C C C C").notes, :c, 3)[0]
  expect not echo.change.is_mirrored and echo.change.ruler == :semitones
}

test "the search agrees with trying every pair of passages" (phrasing: Phrasing) {
  notes = tune_of(phrasing)
  expect find(notes, :c, 3) == musician.outermost_matches(notes, :c, 3)
}

type FewNotes = Int where 3 <= it <= 5

test "it agrees on black keys too, in any scale" (variations: Variations, shortest: FewNotes) {
  (notes, scale) = (variations.notes(), variations.scale)
  expect find(notes, scale, shortest) == musician.outermost_matches(notes, scale, shortest)
}
