import ./score

// The changes that turn one phrase into the other, in C major.
fn changes(phrase: Str, echo: Str) -> List<Change> {
  (from, to) = (score.read(phrase).notes, score.read(echo).notes)
  candidates(:c, from[0], to[0]).filter(change => {
    every i in 0..from.size { change.turns(from[0], from[i], to[0], to[i]) }
  })
}

const same_speed = Stretch { from: 96, to: 96 }

test "a phrase can move by semitones, or along the scale" {
  expect changes("C D E", "D E F#") == [Change { shift: 2, stretch: same_speed }]
  expect changes("C D E", "A3 B C4")
    == [Change { ruler: :scale_steps(:c), shift: -2, stretch: same_speed }]
}

test "a phrase can be turned upside down, by either ruler" {
  expect changes("C D E", "G F Eb") == [Change { is_mirrored: true, shift: 7, stretch: same_speed }]
  expect changes("C D E", "G F E")
    == [Change { ruler: :scale_steps(:c), is_mirrored: true, shift: 4, stretch: same_speed }]
}

test "a slower phrase has slower rests too" {
  expect changes("C/8 R D/4", "C/4 R D/2")[0].stretch == Stretch { from: 48, to: 96 }
  expect changes("C/8 R D/4", "C/4 R/8 D/2") == []
}

test "one wrong pitch or length spoils a match" {
  expect changes("C D E", each("C D F", "C D Eb", "C D E5", "C D E/2", "C D R E")) == []
}

test "half a step of the scale isn't a move along it" {
  expect changes("D F", "F# G#") == []
  expect changes("C# F#", "F B") == []
}
