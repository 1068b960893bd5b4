test "only someone's own tunes are kept, and each just once" {
  mine = Sheet { text: "C D E" }
  var shelf = Shelf { open: examples.minuet }
  for next in [Sheet {}, mine, mine, examples.minuet, mine, Sheet {}] { shelf.turn_to(next) }
  expect shelf == Shelf { open: Sheet {}, others: [mine] }
}

// These are written out, since they have to stay just as they were saved.
const old_minuet = """
  D5/4 G4/8 A4 B4 C5 | D5/4 G4 G4 | E5 C5/8 D5 E5 F#5 | G5/4 G4 G4 |
  C5 D5/8 C5 B4 A4 | B4/4 C5/8 B4 A4 G4 | F#4/4 G4/8 A4 B4 G4 | A4/2. |
  D5/4 G4/8 A4 B4 C5 | D5/4 G4 G4 | E5 C5/8 D5 E5 F#5 | G5/4 G4 G4 |
  C5 D5/8 C5 B4 A4 | B4/4 C5/8 B4 A4 G4 | A4/4 B4/8 A4 G4 F#4 | G4/2. |
  B5/4 G5/8 A5 B5 G5 | A5/4 D5/8 E5 F#5 D5 | G5/4 E5/8 F#5 G5 D5 |
  C#5/4 B4/8 C#5 A4/4 | A4/8 B4 C#5 D5 E5 F#5 | G5/4 F#5 E5 |
  F#5 A4 C#5 | D5/2. | D5/4 G4/8 F#4 G4/4 | E5 G4/8 F#4 G4/4 |
  D5 C5 B4 | A4/8 G4 F#4 G4 A4/4 | D4/8 E4 F#4 G4 A4 B4 |
  C5/4 B4 A4 | B4/8 D5 G4/4 F#4 | G4/2. |
  """

pub const old_ode = """
  E4/4 E F G | G F E D | C C D E | E/4. D/8 D/2 |
  E4/4 E F G | G F E D | C C D E | D/4. C/8 C/2 |
  D4/4 D E C | D E/8 F E/4 C | D E/8 F E/4 D | C D G3/2 |
  E4/4 E F G | G F E D | C C D E | D/4. C/8 C/2 |
  """

const old_round = """
  F4/4 G A F | F G A F | A Bb C5/2 | A4/4 Bb C5/2 |
  C5/8 D C Bb4 A/4 F | C5/8 D C Bb4 A/4 F | F C F/2 | F/4 C F/2 |
  """

test "an example is untouched with its marks, or with the text that it had before them" {
  for example in examples.all { expect not is_own(example) }
  (title, text) =
    each(("Minuet in G", old_minuet), ("Ode to Joy", old_ode), ("Frère Jacques", old_round))
  expect not is_own(Sheet { title, text })
  expect is_own(Sheet { title: "Mine", text })
  expect is_own(Sheet { title, text: text.replace("|", "; |") + ";" })
}
