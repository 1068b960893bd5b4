import ./music/form
import ./music/samples { Phrasing, Song, Winding, tune_of }

fn holds(outer: Rect, inner: Rect) -> Bool {
  outer.x <= inner.x <= inner.x + inner.width <= outer.x + outer.width
    and outer.y <= inner.y <= inner.y + inner.height <= outer.y + outer.height
}

test "cards stay in the picture, and never overlap" {
  for width in [420.0, 1240.0] {
    for count in 1..=200 {
      for index in 0..count {
        card = cell(index, count, width)
        expect holds(Rect { x: 0.0, y: 0.0, width, height: layout.roll_bottom }, card)
        if index == 0 { continue }
        before = cell(index - 1, count, width)
        expect before.x + before.width < card.x or before.y + before.height < card.y
      }
    }
  }
}

test "every note of the tune lands on its part's card" (phrasing: Phrasing, cuts: List<u8>) {
  notes = tune_of(phrasing)
  folded = kit.fold(notes, :c, Set.of(cuts.map(cut => Int(cut))))
  laid_out = cards(folded, 420.0)
  for use in usage.uses(folded) {
    expect use.notes == notes[use.first..use.first + use.notes.size]
    card = laid_out[use.piece.part]
    for index in 0..use.notes.size { expect holds(card.frame, card.place(use, index)) }
  }
}

test "a variant's shared notes lie on its original's, and its own follow them on the card" (
  song: Song,
) {
  folded = form.fold(song.score(), :c)
  laid_out = cards(folded, 420.0)
  expect laid_out.size == folded.parts.count(part => part.opening is none)
  for use in usage.uses(folded) {
    card = laid_out[use.name.letter]
    (shape, shared) = (card.shapes[use.name.primes], use.opening?.size else 0)
    expect use.layer < card.layers and shape.size == use.notes.size
    expect shape[..shared] == card.shapes[0][..shared]
    for index in 1..shape.size { expect shape[index - 1].x < shape[index].x }
    for index in 0..shape.size { expect holds(card.frame, card.place(use, index)) }
  }
}

test "a shared note lies on its original's, whichever key that has between F and G♯" (
  winding: Winding,
) {
  folded = form.fold(winding.score(), :a_harmonic)
  laid_out = cards(folded, 420.0)
  for use in usage.uses(folded) {
    (card, shared) = (laid_out[use.name.letter], use.opening?.size else 0)
    expect card.shapes[use.name.primes][..shared] == card.shapes[0][..shared]
  }
}
