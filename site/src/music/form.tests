import ./musician
import ./samples { Song, Variations, Winding }

// Each phrase's name in C major, with an apostrophe for a prime.
fn names(text: Str) -> Text {
  form = fold(score.read(text), :c)
  form.pieces
    .map(piece => form.name_of(piece.part))
    .map(name => "abcdefgh"[name.letter..name.letter + 1] + "'".repeat(name.primes))
    .join(" ")
}

test "a variant shares four notes or more" {
  expect names("C E D G F ; C E D G A") == "a a'"
  expect names("C E D G F ; C E D A F") == "a b"
  expect names("C E D ; D F E") == "a a"
}

test "a variant shares a third of its original's notes, and of its own" {
  (twelve, five) = ("C4/4 E D G F A G B C5 A4 F C", "C4/4 E D G E/2")
  expect names("{twelve} ; {five}") == "a a'"
  expect names("{twelve} D ; {five}") == "a b"
  expect names("{five} ; {twelve}") == "a a'"
  expect names("{five} ; {twelve} D") == "a b"
}

test "phrases that only end alike, or whose upbeats differ, get different letters" {
  expect names("C E D G F A ; B E D G F A ; G C E D G F A") == "a b c"
}

test "a variant can return, and the kit keeps only its own notes" {
  text = "C4/4 E D G F C ; C E D G A/2 ; C5/8 A4 B F ; D4/2 F E A B/1"
  expect names(text) == "a a' a'' a'"
  expect fold(score.read(text), :c).parts.map(part => part.own.size) == [6, 1, 0]
}

test "a phrase that begins like a variant is a variant of the original" {
  form = fold(score.read("C E D G F ; C E D G A B C ; C E D G A B D"), :c)
  expect form.parts.map(part => (part.opening?.original, part.own.size))
    == [(none, 5), (0, 3), (0, 3)]
}

test "the longest opening that's enough wins, and then the earliest original" {
  // These two share five notes, which is less than a third of sixteen.
  (short, long) = ("C4 E D G F C C", "C4 E D G F A B A G G F F E E D D")
  expect names("{short} ; {long} ; C E D G F A C") == "a b b'"
  expect names("{short} ; {long} ; C E D G F B C") == "a b a'"
  expect names("{long} ; {short} ; C E D G F B C") == "a b b'"
  expect names("C4 E D G F C C ; C E D G F C{" A".repeat(12)} B ; C E D G F C B") == "a b a'"
  expect names("C E D G ; C E D G{" A".repeat(9)} ; C E D G B") == "a b a'"
}

test "a phrase that matches two parts is a return of the earlier" {
  // G A B is D E F# by semitones, and D E F along the scale.
  expect names("D E F# ; D E F ; G A B") == "a b a"
  expect names("D E F ; D E F# ; G A B") == "a b a"
}

fn check_against_musician(tune: Score, phrases: [List<Note>], scale: Scale) {
  form = fold(tune, scale)
  expect form.pieces.map(piece => form.notes_of(piece)) == phrases
  expect form.unfold() == tune.notes

  verdicts = musician.verdicts(phrases, scale)
  for index, verdict in verdicts {
    piece = form.pieces[index]
    (part, like) = (form.parts[piece.part], form.pieces[verdict.like].part)
    expect form.name_of(piece.part) == kit.Name { letter: verdict.letter, primes: verdict.primes }
    match verdict.role {
      :original => expect part == Part { own: phrases[index] } and piece.change == Change {}
      :returning => expect (piece.part, piece.change) == (like, verdict.change)
      :variant => {
        opening = Opening {
          original: like,
          size: verdict.size,
          change: verdict.change,
          start: piece.start,
        }

        expect part == Part { opening, own: phrases[index][verdict.size..] }
        expect piece.change == Change {}
      }
    }
  }

  expect form.parts.size == verdicts.count(verdict => verdict.role != :returning)
}

test "phrases get the names that a musician would give them" (song: Song) {
  for scale in [Scale.c, :d] {
    check_against_musician(song.score(), song.phrase_notes(), scale)
  }
}

test "that goes for marks anywhere, in any scale" (variations: Variations, places: List<u8>) {
  notes = variations.notes()
  marks = samples.marks_at(places[..min(places.size, 5)], notes.size)
  tune = Score { notes, marks }
  check_against_musician(tune, samples.phrases_of(tune), variations.scale)
}

test "and for phrases that wind round a raised seventh" (winding: Winding) {
  tune = winding.score()
  check_against_musician(tune, samples.phrases_of(tune), :a_harmonic)
}
