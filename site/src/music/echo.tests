import ./samples { Phrasing, tune_of }
import ./score

// Each echo's first note, second note and size, in C major.
fn spans(text: Str, shortest: Int = 3) -> List<(Size, Size, Size)> {
  find(score.read(text).notes, :c, shortest).map(echo => (echo.first, echo.second, echo.size))
}

test "a tune that doesn't repeat has no echoes" {
  expect spans(each("", "C", "C E D G/2 B/8 A C/4")) == []
}

test "a phrase is found whole, and its pieces aren't listed" {
  expect spans("C E D G/2 B/8 C/4 E D G/2") == [(0, 5, 4)]
  expect spans("C E D G/2 B/8 C/4 E D G/2", shortest: 5) == []
}

test "a phrase is found higher, slower and upside down all at once" {
  [echo] = find(score.read("C/8 E D G/4 B5/4 G A E/2").notes, :c, 4) else panic("one echo")
  expect echo.change
    == Change { is_mirrored: true, shift: 23, stretch: change.Stretch { from: 48, to: 96 } }
}

test "a match inside a longer one at both ends is hidden, even under another change" {
  // Each half has a figure and then the same figure higher. The figures also match across the
  // halves, but those matches lie inside the long one. Within a half, only one end does.
  half = "C/8 E D/4 G/8 B A/4 "
  expect spans("{half} F#/1 {half}") == [(0, 3, 3), (0, 7, 6), (7, 10, 3)]
}

test "an echo never overlaps its own first end" {
  expect spans("C D E F G A") == [(0, 3, 3)]
  expect spans("C D E F G") == []
}

test "a plain repeat is named as one, though it would also match upside down" {
  echo = find(score.read("C C C C C C").notes, :c, 3)[0]
  expect not echo.change.is_mirrored and echo.change.ruler == :semitones
}

// This model works from the steps between neighbors, as a musician would, and shares no code with
// the search. It knows only the white keys.
fn white_key(pitch: Int) -> Int {
  7 * (pitch / 12) + ([0, 2, 4, 5, 7, 9, 11].find(pitch % 12) else panic("a black key"))
}

fn steps(heights: [Int], sign: Int) -> List<Int> {
  List.filled_by(heights.size - 1, i => sign * (heights[i + 1] - heights[i]))
}

fn has_same_shape(a: [Int], b: [Int]) -> Bool {
  steps(a, 1) == steps(b, 1) or steps(a, -1) == steps(b, 1)
}

fn rhythm(phrase: [Note], times: Int) -> List<Int> {
  phrase.map(note => note.length * times) + steps(phrase.map(note => Int(note.start)), times)
}

fn sound_alike(a: [Note], b: [Note]) -> Bool {
  if rhythm(a, b[0].length) != rhythm(b, a[0].length) { return false }
  has_same_shape(a.map(note => Int(note.pitch)), b.map(note => Int(note.pitch)))
    or has_same_shape(a.map(note => white_key(note.pitch)), b.map(note => white_key(note.pitch)))
}

fn every_match(notes: [Note]) -> List<(Size, Size, Size)> {
  var all = List<(Size, Size, Size)>()
  for a in 0..notes.size {
    for b in a..notes.size {
      for size in 3..=min(b - a, notes.size - b) {
        if sound_alike(notes[a..a + size], notes[b..b + size]) { all.push((a, b, size)) }
      }
    }
  }

  all
}

test "the search agrees with trying every pair of passages" (phrasing: Phrasing) {
  notes = tune_of(phrasing)
  all = every_match(notes)
  outermost = all.filter(((a, b, size)) => {
    not all.any(
      ((x, y, n)) => n > size and x <= a and a + size <= x + n and y <= b and b + size <= y + n
    )
  })

  expect find(notes, :c, 3).map(echo => (echo.first, echo.second, echo.size)) == outermost
}
