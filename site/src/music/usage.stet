// Each use that a tune makes of its kit's parts, with all that's needed to name, draw and play it.
import ./change { Change }
import ./kit { Kit, Name, Opening, Piece, unfolded }
import ./note { Note }

// A piece with its notes. `first` is its first note's index in the tune, and `layer` counts the
// earlier pieces that have the same letter. `name` and `opening` are its part's.
pub data Use {
  piece: Piece,
  notes: List<Note>,
  first: Int,
  layer: Int,
  name: Name,
  opening: Opening?,
  is_return: Bool,
}

// Whether this is one of the notes in which a variant parts from its original.
pub fn Use.has_as_own(self, index: Int) -> Bool {
  @opening is some(opening) and index >= opening.size
}

// The change that its label names.
pub fn Use.change(self) -> Change {
  if not @is_return and @opening is some(opening) { opening.change } else { @piece.change }
}

pub fn uses(kit: Kit) -> List<Use> {
  // The roll and the strip are drawn from these, so they have to spell the whole tune.
  claim result.flat_map(use => use.notes) == unfolded(kit)
  claim result.map(use => use.piece) == kit.pieces

  // Each one knows its place in the tune.
  claim every index, use in result {
    use.first == result[..index].sum(earlier => earlier.notes.size)
  }

  var found = List<Use>(), first = 0
  for piece in kit.pieces {
    invariant first == found.sum(earlier => earlier.notes.size)

    name = kit.name_of(piece.part)
    found.push(Use {
      piece,
      notes: kit.notes_of(piece),
      first,
      layer: found.count(earlier => earlier.name.letter == name.letter),
      name,
      opening: kit.parts[piece.part].opening,
      is_return: found.any(earlier => earlier.piece.part == piece.part),
    })

    first += kit.parts[piece.part].size()
  }

  found
}
