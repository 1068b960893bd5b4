import ./score

fn guess_for(text: Str) -> Scale { guess(score.read(text).notes) }

test "a scale climbs two rungs at a time, with other notes in between" {
  notes = score.read("G4 A B C5 C# D E F F# G").notes
  expect notes.map(note => Scale.g.rung(note.pitch) - 70) == [0, 2, 4, 6, 7, 8, 10, 11, 12, 14]
}

test "a harmonic minor's sixth and seventh are a step apart, and it leaps over the keys between" {
  notes = score.read("A4 Bb B C5 C# D D# E F F# G G# A").notes
  expect notes.map(note => Scale.a_harmonic.rung(note.pitch) - 70)
    == [0, 1, 2, 4, 5, 6, 7, 8, 10, 11, 11, 12, 14]
  expect notes.map(note => Int(note.pitch)).filter(key => Scale.a_harmonic.leaps_over(key))
    == [78, 79]
}

test "the harmonic minors follow the other scales, in the same order of minor keys" {
  expect Scale.all.size == 24
  for index, natural in Scale.all[..12] {
    (_, some(minor)) = natural.label.cut_text(" / ") else panic("it has no minor key")
    expect Scale.all[12 + index].label == minor.replace("minor", "harmonic minor")
  }
}

test "each scale's tonic is the note that its label names" {
  for scale in Scale.all {
    expect score.read(scale.label.cut(' ').0).notes[0].pitch % 12 == scale.tonic
  }
}

test "the guess goes by the notes, and then by the last note" {
  expect guess_for("") == :c
  expect guess_for("G A B C D E F# C") == :g
  expect guess_for("D E F G A Bb C D") == :f
  expect guess_for("B A G") == :g
  expect guess_for("E D C") == :c
  expect guess_for("G A B") == :d
}

test "a harmonic minor is only guessed if it holds more notes than every other kind of scale" {
  expect guess_for("A4/8 B C5 A4/4 | G#4/8 A B G#/4 |") == :a_harmonic
  expect guess_for("G4/4 A Bb D5 G4/2 F# Eb C") == :g_harmonic
  expect guess_for("E4/4 D# E G# | D C# D F") == :a

  // G major and A harmonic minor each hold ten of these, and only the minor ends at home.
  expect guess_for("F# F# G G C C B E D G# G# G# F A") == :g
}

test "a tie between harmonic minors goes by the keynote, and then by the menu" {
  expect guess_for("F4/4 G# B C5") == :c_harmonic
  expect guess_for("C4/4 F G# B") == :a_harmonic

  // A and C harmonic minor tie, and this ends on neither keynote.
  expect guess_for("F F G# G# B B C C D D F#") == :a_harmonic

  // F♯ and C harmonic minor tie. To end on A is at home in C major, but not in C minor.
  expect guess_for("D D F F G# G# B B G G C# A") == :f_sharp_harmonic
}
