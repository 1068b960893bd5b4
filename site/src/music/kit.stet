// A tune folded up: its original parts, and the pieces that say how to put it back together.
import ./change { Change }
import ./note { Note, Tick }
import ./scale { Scale }

// One use of a part, which is played under `change` at the time `start`.
pub data Piece { part: Size, change: Change, start: Tick }

pub type Kit { pub readonly parts: List<List<Note>> = [], pub readonly pieces: List<Piece> = [] }
  claim every piece in @pieces { piece.part < @parts.size }
  claim every part in @parts { not part.is_empty() }
  // A piece is named by its change, so it has to match its part as exactly as an arch's ends do.
  claim every piece in @pieces {
    piece.part < @parts.size and piece.change.turns_all(@parts[piece.part], played(@parts, piece))
  }

pub fn Kit.notes_of(self, piece: Piece) -> List<Note> {
  require piece.part < @parts.size
  claim result == played(@parts, piece)

  piece.change.apply(@parts[piece.part], piece.start)
}

pub fn Kit.unfold(self) -> List<Note> {
  claim result == unfolded(self)

  @pieces.flat_map(piece => @notes_of(piece))
}

spec fn played(parts: [List<Note>], piece: Piece) -> [Note] {
  if piece.part < parts.size { piece.change.applied(parts[piece.part], piece.start) } else { [] }
}

pub spec fn unfolded(kit: Kit) -> [Note] { kit.pieces.flat_map(piece => played(kit.parts, piece)) }

// Cuts the tune before each note whose index is in `cuts`, and folds the phrases that match onto
// one another. Poor cuts make a large kit, but never a wrong one.
pub fn fold(notes: [Note], scale: Scale, cuts: Set<Int>) -> Kit {
  claim unfolded(result) == notes

  var kit = Kit {}, from = 0
  for to in 1..=notes.size {
    invariant unfolded(kit) == notes[..from]

    if to < notes.size and not cuts.has(to) { continue }
    kit.add(notes[from..to], scale)
    from = to
  }

  kit
}

fn Kit.add(edit self, phrase: [Note], scale: Scale) {
  require not phrase.is_empty()
  claim unfolded(self) == unfolded(old self) + phrase

  piece = @piece_for(phrase, scale) else @add_part(phrase)
  @pieces.push(piece)
}

// Returns the piece that plays the new part as it is.
fn Kit.add_part(edit self, phrase: [Note]) -> Piece {
  require not phrase.is_empty()
  claim result.part < @parts.size and played(@parts, result) == phrase
  claim unfolded(self) == unfolded(old self)

  spec earlier = @parts
  @parts.push(phrase)
  proof flat_map_same(
    @pieces,
    piece => played(earlier, piece),
    @pieces,
    piece => played(@parts, piece),
  )
  Piece { part: @parts.size - 1, change: Change {}, start: phrase[0].start }
}

// A way to make the phrase from a part that's already in the kit.
fn Kit.piece_for(self, phrase: [Note], scale: Scale) -> Piece? {
  require not phrase.is_empty()
  claim if result is some(piece) { piece.part < @parts.size and played(@parts, piece) == phrase }
  claim if result is some(piece) { piece.change.turns_all(@parts[piece.part], phrase) }

  for part, original in @parts {
    if original.size != phrase.size { continue }
    for candidate in change.candidates(scale, original[0], phrase[0]) {
      if candidate.turns_all(original, phrase) {
        proof change.applies_exactly(candidate, original, phrase)
        return Piece { part, change: candidate, start: phrase[0].start }
      }
    }
  }

  none
}
