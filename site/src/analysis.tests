// What the tests of arches share, and whole analyses of generated tunes against the musician's.
import ./music/musician
import ./music/samples { Variations, Winding }
import ./words

// The label of each arch, in the scale that's guessed.
pub fn describe(text: Str, shortest: Shortest) -> List<Text> {
  read = score.read(text)
  Analysis(read, scale.guess(read.notes), shortest).echoes.map(found => {
    (from, to) =
      (words.place(read, found.first, found.size), words.place(read, found.second, found.size))
    "{from} to {to}: {words.change_name(found.change)}"
  })
}

// Each arch whose ends touch, by its first note and its size.
pub fn touching(found: Analysis) -> List<Text> {
  found.echoes
    .filter(arch => arch.second == arch.first + arch.size)
    .map(arch => "{arch.first}+{arch.size}")
}

test "a varied motif gets the musician's arches, in any scale" (variations: Variations) {
  (notes, key) = (variations.notes(), variations.scale)
  expect Analysis(Score { notes }, key, 3).echoes == musician.arches(notes, key, 3)
}

test "so does a tune that winds round the raised seventh, and its kits unfold" (winding: Winding) {
  tune = winding.score()
  found = Analysis(tune, :a_harmonic, 3)
  expect found.echoes == musician.arches(tune.notes, :a_harmonic, 3, marks: tune.marks)
  expect found.kit.unfold() == tune.notes and found.form?.unfold() == tune.notes
}
