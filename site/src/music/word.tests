// The keys of one octave, with a space for each black one.
const keyboard = "C D EF G A B"

test "every name is read as its key, in either case and with any octave" {
  (accidental, sign, raised) =
    each(("", "", 0), ("♮", "", 0), ("#", "♯", 1), ("♯", "♯", 1), ("b", "♭", -1), ("♭", "♭", -1))

  for key in [0, 2, 4, 5, 7, 9, 11] {
    letter = keyboard[key..key + 1]
    for typed in ["{letter}{accidental}", "{letter.lower_ascii()}{accidental}"] {
      expect read(typed)
        == Word { sound: :note("{letter}{sign}", key + raised, none), length: none, is_tied: false }
      for octave in 0..=9 {
        expect read("{typed}{octave}/8~").sound == :note("{letter}{sign}", key + raised, octave)
      }
    }
  }
}

fn length_of(typed: Str) -> Int { read(typed).length else panic("no length") }

test "every length is an exact share of a whole note" {
  for name in ["Bb3", "R"] {
    for share in [1, 2, 4, 8, 16, 32] {
      plain = length_of("{name}/{share}")
      expect share * plain == whole_note

      // A dot adds a half, a second dot adds a quarter, and three triplets last as long as two.
      expect 2 * (length_of("{name}/{share}.") - plain) == plain
      expect 4 * (length_of("{name}/{share}..") - length_of("{name}/{share}.")) == plain
      expect 3 * length_of("{name}/{share}t") == 2 * plain
    }
  }
}
