// A tune folded up: its parts, and the pieces that say how to put it back together.
import ./change { Change }
import ./note { Note, Tick }
import ./scale { Scale }

// One use of a part, which is played under `change` at the time `start`.
pub data Piece { part: Size, change: Change, start: Tick }

// How a variant begins: with the first `size` notes of the part `original`, which are played under
// `change` at the time `start`.
pub data Opening { original: Size, size: Size, change: Change, start: Tick }

// An original has no opening, so all of its notes are its own.
pub data Part { opening: Opening? = none, own: List<Note> }

pub fn Part.shared_size(self) -> Size { @opening?.size else 0 }
pub fn Part.size(self) -> Int { @shared_size() + @own.size }

pub type Kit { pub readonly parts: List<Part> = [], pub readonly pieces: List<Piece> = [] }
  claim every piece in @pieces { piece.part < @parts.size }
  claim every part in @parts { part.shared_size() > 0 or not part.own.is_empty() }
  // A piece is named by its change, so it has to match its part as exactly as an arch's ends do.
  claim every piece in @pieces {
    piece.part < @parts.size
      and piece.change.turns_all(whole(@parts, @parts[piece.part]), played(@parts, piece))
  }
  // So does a variant's opening, and what it matches is an earlier original.
  claim every index, part in @parts {
    if part.opening is some(opening) {
      opening.original < index and opens(@parts, opening, whole(@parts, part))
    }
  }

pub fn Kit.new() -> Kit { Kit {} }

// Whether the phrase begins as `opening` says.
pub spec fn opens(parts: [Part], opening: Opening, phrase: [Note]) -> Bool {
  original = parts.get(opening.original) else return false
  original.opening is none
    and 1 <= opening.size <= min(original.own.size, phrase.size)
    and opening.start == phrase[0].start
    and opening.change.turns_all(original.own[..opening.size], phrase[..opening.size])
}

// A part's notes as they were first played, with those that it shares.
pub fn Kit.notes_in(self, part: Size) -> List<Note> {
  require part < @parts.size
  claim result == whole(@parts, @parts[part])

  opening = @parts[part].opening else return @parts[part].own
  shared = @parts[opening.original].own[..opening.size]
  opening.change.apply(shared, opening.start) + @parts[part].own
}

pub spec fn whole(parts: [Part], part: Part) -> [Note] {
  opening = part.opening else return part.own
  original = parts.get(opening.original) else return []
  if opening.size > original.own.size { return [] }
  opening.change.applied(original.own[..opening.size], opening.start) + part.own
}

pub fn Kit.notes_of(self, piece: Piece) -> List<Note> {
  require piece.part < @parts.size
  claim result == played(@parts, piece)

  piece.change.apply(@notes_in(piece.part), piece.start)
}

pub fn Kit.kept_size(self) -> Int { @parts.sum(part => part.own.size) }

pub fn Kit.unfold(self) -> List<Note> {
  claim result == unfolded(self)

  @pieces.flat_map(piece => @notes_of(piece))
}

pub spec fn played(parts: [Part], piece: Piece) -> [Note] {
  part = parts.get(piece.part) else return []
  piece.change.applied(whole(parts, part), piece.start)
}

pub spec fn unfolded(kit: Kit) -> [Note] { kit.pieces.flat_map(piece => played(kit.parts, piece)) }

// Letters count the originals from 0, and primes count each one's variants from 1.
pub data Name { letter: Size, primes: Size }

pub fn Kit.name_of(self, part: Size) -> Name {
  original = @parts[part].opening?.original else part
  Name {
    letter: @parts[..original].count(earlier => earlier.opening is none),
    primes: @parts[..part + 1].count(variant => variant.opening?.original == original),
  }
}

// Cuts the tune before each note whose index is in `cuts`, and folds the phrases that match onto
// one another. Poor cuts make a large kit, but never a wrong one.
pub fn fold(notes: [Note], scale: Scale, cuts: Set<Int>) -> Kit {
  claim unfolded(result) == notes

  var kit = Kit {}, from = 0
  for to in 1..=notes.size {
    invariant unfolded(kit) == notes[..from]

    if to < notes.size and not cuts.has(to) { continue }
    kit.add(notes[from..to], scale)
    from = to
  }

  kit
}

// A phrase that matches no part becomes one. It's a variant if it's given an opening.
pub fn Kit.add(edit self, phrase: [Note], scale: Scale, opening: Opening? = none) {
  require not phrase.is_empty()
  proved require if opening is some(shared) { opens(@parts, shared, phrase) }
  claim unfolded(self) == unfolded(old self) + phrase

  piece = @piece_for(phrase, scale) else @add_part(phrase, opening)
  @pieces.push(piece)
}

// Returns the piece that plays the new part as it is.
fn Kit.add_part(edit self, phrase: [Note], opening: Opening?) -> Piece {
  require not phrase.is_empty()
  proved require if opening is some(shared) { opens(@parts, shared, phrase) }
  claim result.part < @parts.size and played(@parts, result) == phrase
  claim unfolded(self) == unfolded(old self)

  spec earlier = @parts
  @parts.push(Part { opening, own: phrase[(opening?.size else 0)..] })
  proof flat_map_same(
    @pieces,
    piece => played(earlier, piece),
    @pieces,
    piece => played(@parts, piece),
  )
  Piece { part: @parts.size - 1, change: Change {}, start: phrase[0].start }
}

// A way to make the phrase from a part that's already in the kit.
fn Kit.piece_for(self, phrase: [Note], scale: Scale) -> Piece? {
  require not phrase.is_empty()
  claim if result is some(piece) { piece.part < @parts.size and played(@parts, piece) == phrase }
  claim if result is some(piece) {
    piece.change.turns_all(whole(@parts, @parts[piece.part]), phrase)
  }

  for part in 0..@parts.size {
    if @parts[part].size() != phrase.size { continue }
    original = @notes_in(part)
    for candidate in change.candidates(scale, original[0], phrase[0]) {
      if candidate.turns_all(original, phrase) {
        proof change.applies_exactly(candidate, original, phrase)
        return Piece { part, change: candidate, start: phrase[0].start }
      }
    }
  }

  none
}
