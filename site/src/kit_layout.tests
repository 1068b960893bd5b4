import ./music/samples { Phrasing, tune_of }

fn holds(outer: Rect, inner: Rect) -> Bool {
  outer.x <= inner.x <= inner.x + inner.width <= outer.x + outer.width
    and outer.y <= inner.y <= inner.y + inner.height <= outer.y + outer.height
}

test "cards stay in the picture, and never overlap" {
  for width in [420.0, 1240.0] {
    for count in 1..=200 {
      for index in 0..count {
        card = cell(index, count, width)
        expect holds(Rect { x: 0.0, y: 0.0, width, height: layout.roll_bottom }, card)
        if index == 0 { continue }
        before = cell(index - 1, count, width)
        expect before.x + before.width < card.x or before.y + before.height < card.y
      }
    }
  }
}

test "every note of the tune lands on its part's card" (phrasing: Phrasing, cuts: List<u8>) {
  notes = tune_of(phrasing)
  folded = kit.fold(notes, :c, Set.of(cuts.map(cut => Int(cut))))
  laid_out = cards(folded, 420.0)
  for use in uses(folded) {
    expect use.notes == notes[use.first..use.first + use.notes.size]
    card = laid_out[use.piece.part]
    for index in 0..use.notes.size { expect holds(card.frame, card.place(index, use.layer)) }
  }
}
