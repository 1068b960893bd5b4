import ./score

fn guess_for(text: Str) -> Scale { guess(score.read(text).notes) }

test "a scale climbs two rungs at a time, with other notes in between" {
  notes = score.read("G4 A B C5 C# D E F F# G").notes
  expect notes.map(note => Scale.g.rung(note.pitch) - 70) == [0, 2, 4, 6, 7, 8, 10, 11, 12, 14]
}

test "a harmonic minor's sixth and seventh are a step apart, and both keys between are halfway" {
  notes = score.read("A4 Bb B C5 C# D D# E F F# G G# A").notes
  expect notes.map(note => Scale.a_harmonic.rung(note.pitch) - 70)
    == [0, 1, 2, 4, 5, 6, 7, 8, 10, 11, 11, 12, 14]
}

test "the harmonic minors follow the other scales, in the same order of minor keys" {
  expect Scale.all.size == 24
  for index, natural in Scale.all[..12] {
    (_, some(minor)) = natural.label.cut_text(" / ") else panic("it has no minor key")
    expect Scale.all[12 + index].label == minor.replace("minor", "harmonic minor")
  }
}

test "each scale's tonic is the note that its label names" {
  for scale in Scale.all {
    expect score.read(scale.label.cut(' ').0).notes[0].pitch % 12 == scale.tonic
  }
}

test "the guess goes by the notes, and then by the last note" {
  expect guess_for("") == :c
  expect guess_for("G A B C D E F# C") == :g
  expect guess_for("D E F G A Bb C D") == :f
  expect guess_for("B A G") == :g
  expect guess_for("E D C") == :c
  expect guess_for("G A B") == :d
}
