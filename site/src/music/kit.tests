import ./change { Stretch }
import ./musician
import ./samples { Phrasing, Variations, tune_of }
import ./score

test "phrases that match share a part, and each piece says how it differs" {
  notes = score.read("C D E  B/1  E/4 F G  R  A/2 G F").notes
  kit = fold(notes, :c, Set.of([3, 4, 7]))
  expect kit.parts.map(part => part.own.size) == [3, 1]
  expect kit.pieces.map(piece => piece.part) == [0, 1, 0, 0]
  expect kit.pieces.map(piece => piece.start) == [0, 288, 672, 1056]
  expect kit.pieces[3].change
    == Change { is_mirrored: true, shift: 9, stretch: Stretch { from: 96, to: 192 } }
  expect kit.unfold() == notes
}

test "phrases whose rhythms only match when they're rounded don't share a part" {
  // Two thirds of a triplet eighth is 21⅓ ticks, and a thirty-second with two dots is 21.
  notes = score.read(each("A/4. B/8t  A/4 B/32..", "A/4. R/8t B/4.  A/4 R/32.. B/4")).notes
  expect fold(notes, :c, Set.of([2])).parts.size == 2
}

test "an empty tune folds into an empty kit" { expect fold([], :c, Set.of([0, 5])) == Kit {} }

test "unfolding restores the tune, wherever it was cut" (
  phrasing: Phrasing,
  scale: Scale,
  cuts: List<u8>,
) {
  notes = tune_of(phrasing)
  expect fold(notes, scale, Set.of(cuts.map(cut => Int(cut)))).unfold() == notes
}

type FewNotes = Int where 1 <= it <= 5

test "each piece matches its part, and no two parts match" (
  variations: Variations,
  size: FewNotes,
) {
  (notes, scale) = (variations.notes(), variations.scale)
  kit = fold(notes, scale, Set.of(List.filled_by(notes.size, index => index * size)))
  for piece in kit.pieces {
    (part, phrase) = (kit.notes_in(piece.part), kit.notes_of(piece))
    if phrase != part {
      expect musician.plainest_change(scale, part, phrase) == piece.change
    }
  }

  parts = kit.parts.map(part => part.own)
  for index, part in parts {
    for earlier in parts[..index].filter(other => other.size == part.size) {
      expect musician.plainest_change(scale, earlier, part) is none
    }
  }
}
