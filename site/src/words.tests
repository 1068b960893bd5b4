import ./music/echo
import ./music/score

// The change that's found between two phrases of three notes, in C major.
fn change_between(phrase: Str, answer: Str) -> Change {
  echo.find(score.read("{phrase} {answer}").notes, :c, 3)[0].change
}

test "a change's name says all that it does" {
  (answer, name, kind) = each(
    ("C D E", "the same", Kind.same),
    ("C# D# F", "1 semitone higher", Kind.moved),
    ("G3 A B", "5 semitones lower", Kind.moved),
    ("G A B", "7 semitones higher", Kind.moved),
    ("C6 D E", "2 octaves higher", Kind.moved),
    ("E F G", "2 scale steps higher", Kind.moved),
    ("C/2 D E", "twice as slow", Kind.stretched),
    ("C/16 D E", "4 times as fast", Kind.stretched),
    ("D/4. E F", "1 scale step higher, 3/2 times as slow", Kind.stretched),
    ("C Bb3 Ab", "upside down", Kind.mirrored),
    (
      "C5/8 B4 A",
      "upside down in the scale, starting 1 octave higher, twice as fast",
      Kind.mirrored,
    ),
  )

  expect change_name(change_between("C D E", answer)) == name
  expect kind_of(change_between("C D E", answer)) == kind
}

test "a passage is placed by its bars, or else by its notes" {
  expect place(score.read("C D | E F | G"), 2, 2) == "bar 2"
  expect place(score.read("C D | E F | G"), 1, 4) == "bars 1–3"
  expect place(score.read("C D E F G"), 1, 3) == "notes 2–4"
}

test "parts don't run out of names" {
  expect [part_name(0), part_name(25), part_name(26), part_name(53)] == ["a", "z", "aa", "bbb"]
}
