import ./form
import ./score

test "a variant's own notes are turned back into its original's key and speed" {
  // The second phrase is upside down in the scale, so its C♯ lands between E and F.
  folded = form.fold(score.read("C4/4 E D G F C ; F5/8 D E B4 A/4 C#5/8"), :c)
  expect spots(folded, 1)[4..] == [
    Spot { pitch: 69.0, delay: 384.0, length: 192.0 },
    Spot { pitch: 64.5, delay: 576.0, length: 96.0 },
  ]
}

test "a variant's own note that's turned back to between F and G♯ lies halfway" {
  folded = form.fold(score.read("G# A G# B ; E F E G# D#"), :a_harmonic)
  expect spots(folded, 1).map(spot => spot.pitch) == [68.0, 69.0, 68.0, 71.0, 66.5]
}

test "a variant's own F♯ and G are both on its stack, a third of a step apart" {
  // The step from F to G♯ is turned back to C and D, or upside down to G♯ and F.
  (text, thirds) = each(
    ("A4 B C5 D ; D4 E F G# F# G", [3 * 72 + 2, 3 * 72 + 4]),
    ("A4 B C5 D ; E4 D C B3 F#4 G", [3 * 67, 3 * 66]),
  )

  own = spots(form.fold(score.read(text), :a_harmonic), 1)[4..]
  expect own.map(spot => (3.0 * spot.pitch).round()) == thirds.map(third => F64(third))
}
