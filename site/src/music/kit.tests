import ./change { Stretch }
import ./samples { Phrasing, tune_of }
import ./score

test "phrases that match share a part, and each piece says how it differs" {
  notes = score.read("C D E  B/1  E/4 F G  R  A/2 G F").notes
  kit = fold(notes, :c, Set.of([3, 4, 7]))
  expect kit.parts.map(part => part.size) == [3, 1]
  expect kit.pieces.map(piece => piece.part) == [0, 1, 0, 0]
  expect kit.pieces.map(piece => piece.start) == [0, 288, 672, 1056]
  expect kit.pieces[3].change
    == Change { is_mirrored: true, shift: 9, stretch: Stretch { from: 96, to: 192 } }
  expect kit.unfold() == notes
}

test "an empty tune folds into an empty kit" { expect fold([], :c, Set.of([0, 5])) == Kit {} }

test "unfolding restores the tune, wherever it was cut" (
  phrasing: Phrasing,
  scale: Scale,
  cuts: List<u8>,
) {
  notes = tune_of(phrasing)
  expect fold(notes, scale, Set.of(cuts.map(cut => Int(cut)))).unfold() == notes
}
