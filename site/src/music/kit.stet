// A tune folded up: its parts, and the pieces that say how to put it back together.
import ./change { Change }
import ./note { Note, Tick }
import ./scale { Scale }

// One use of a part, which is played under `change` at the time `start`.
pub data Piece { part: Size, change: Change, start: Tick }

// How a variant begins: with the first `size` notes of the part `original`, which are played under
// `change` at the time `start`.
pub data Opening { original: Size, size: Size, change: Change, start: Tick }

// An original has no opening, so all of its notes are its own.
pub data Part { opening: Opening? = none, own: List<Note> }

pub fn Part.shared_size(self) -> Size { @opening?.size else 0 }
pub fn Part.size(self) -> Int { @shared_size() + @own.size }

pub type Kit { pub readonly parts: List<Part> = [], pub readonly pieces: List<Piece> = [] }
  claim every piece in @pieces { piece.part < @parts.size }
  claim every part in @parts { part.size() > 0 }
  // A part's own notes are just those that it doesn't share.
  claim every index, part in @parts { whole(@parts, index).size == part.size() }
  // A piece is named by its change, so it has to match its part as exactly as an arch's ends do.
  claim every piece in @pieces {
    piece.change.turns_whole(whole(@parts, piece.part), played(@parts, piece))
  }
  // So does a variant's opening, and what it matches is an earlier original.
  claim every index, part in @parts {
    if part.opening is some(opening) {
      opening.original < index and opens(@parts, opening, whole(@parts, index))
    }
  }

pub fn Kit.new() -> Kit { Kit {} }

// Whether the phrase begins as `opening` says.
pub spec fn opens(parts: [Part], opening: Opening, phrase: [Note]) -> Bool {
  original = parts.get(opening.original) else return false
  original.opening is none
    and opening.size >= 1
    and opening.change.turns_first(opening.size, original.own, phrase)
    and opening.start == phrase[0].start
}

// A part's notes as they were first played, with those that it shares.
pub fn Kit.notes_in(self, part: Size) -> List<Note> {
  require part < @parts.size
  claim result == whole(@parts, part) and result.size == @parts[part].size()

  opening = @parts[part].opening else return @parts[part].own
  shared = @parts[opening.original].own[..opening.size]
  opening.change.apply(shared, opening.start) + @parts[part].own
}

pub spec fn whole(parts: [Part], index: Int) -> [Note] {
  part = parts.get(index) else return []
  opening = part.opening else return part.own
  original = parts.get(opening.original) else return []
  if opening.size > original.own.size { return [] }
  opening.change.applied(original.own[..opening.size], opening.start) + part.own
}

pub fn Kit.notes_of(self, piece: Piece) -> List<Note> {
  require piece.part < @parts.size
  claim result == played(@parts, piece)

  piece.change.apply(@notes_in(piece.part), piece.start)
}

pub fn Kit.kept_size(self) -> Int { @parts.sum(part => part.own.size) }

pub fn Kit.unfold(self) -> List<Note> {
  claim result == unfolded(self)

  @pieces.flat_map(piece => @notes_of(piece))
}

pub spec fn played(parts: [Part], piece: Piece) -> [Note] {
  piece.change.applied(whole(parts, piece.part), piece.start)
}

pub spec fn unfolded(kit: Kit) -> [Note] { kit.pieces.flat_map(piece => played(kit.parts, piece)) }

// Letters count the originals from 0, and primes count each one's variants from 1.
pub data Name { letter: Size, primes: Size }

pub fn Kit.name_of(self, part: Size) -> Name {
  original = @parts[part].opening?.original else part
  Name {
    letter: @parts[..original].count(earlier => earlier.opening is none),
    primes: @parts[..part + 1].count(variant => variant.opening?.original == original),
  }
}

// Phrases that have the same name are the same part.
pub proof fn names_differ(kit: Kit, first: Size, second: Size) {
  require first < second < kit.parts.size
  claim kit.name_of(first) != kit.name_of(second)

  (one, other) =
    (kit.parts[first].opening?.original else first, kit.parts[second].opening?.original else second)

  // With one letter, the later part has the earlier's primes, and at least one more.
  if one == other {
    prove kit.parts[..second + 1]
      == kit.parts[..first + 1] + kit.parts[first + 1..second] + [kit.parts[second]]
  }
}

// Cuts the tune before each note whose index is in `cuts`, and folds the phrases that match onto
// one another. Poor cuts make a large kit, but never a wrong one.
pub fn fold(notes: [Note], scale: Scale, cuts: Set<Int>) -> Kit {
  claim unfolded(result) == notes

  var kit = Kit {}, from = 0
  for to in 1..=notes.size {
    invariant unfolded(kit) == notes[..from]

    if to < notes.size and not cuts.has(to) { continue }
    kit.add(notes[from..to], scale)
    from = to
  }

  kit
}

// A phrase that matches no part becomes one. It's a variant if it's given an opening.
pub fn Kit.add(edit self, phrase: [Note], scale: Scale, opening: Opening? = none) {
  require not phrase.is_empty()
  proved require if opening is some(shared) { opens(@parts, shared, phrase) }
  claim unfolded(self) == unfolded(old self) + phrase

  claim keeps_parts(old @parts, @parts)
  claim @pieces.last() is some(newest)
    and @pieces == old @pieces + [newest]
    and played(@parts, newest) == phrase
    and newest.change.is_in(scale)
    and matches_none(@parts, newest.part, phrase, scale)

  claim if @pieces.last() is some(newest) and newest.part >= old @parts.size {
    @parts.size == old @parts.size + 1
      and @parts[newest.part].opening == opening
      and whole(@parts, newest.part) == phrase
      and newest.change == Change {}
  } else {
    @parts.size == old @parts.size
  }

  piece = @piece_for(phrase, scale) else @add_part(phrase, opening)
  @pieces.push(piece)
}

pub spec fn keeps_parts(before: [Part], after: [Part]) -> Bool {
  before.size <= after.size and every index in 0..before.size {
    after[index] == before[index] and whole(after, index) == whole(before, index)
  }
}

// Whether no change at all turns one of the first `count` parts into the phrase.
pub spec fn matches_none(parts: [Part], count: Int, phrase: [Note], scale: Scale) -> Bool {
  every index in 0..count { not is_return_of(whole(parts, index), phrase, scale) }
}

pub spec fn is_return_of(part: [Note], phrase: [Note], scale: Scale) -> Bool {
  opaque

  any change: Change { change.is_in(scale) and change.turns_whole(part, phrase) }
}

// Returns the piece that plays the new part as it is.
fn Kit.add_part(edit self, phrase: [Note], opening: Opening?) -> Piece {
  require not phrase.is_empty()
  proved require if opening is some(shared) { opens(@parts, shared, phrase) }
  claim result == Piece { part: old @parts.size, change: Change {}, start: phrase[0].start }
  claim @parts.size == old @parts.size + 1 and keeps_parts(old @parts, @parts)
  claim @parts[result.part].opening == opening and whole(@parts, result.part) == phrase
  claim played(@parts, result) == phrase and result.change.turns_whole(phrase, phrase)
  claim @pieces == old @pieces and unfolded(self) == unfolded(old self)

  spec earlier = @parts
  @parts.push(Part { opening, own: phrase[(opening?.size else 0)..] })
  proof holds_the_phrase(earlier, @parts, phrase)
  proof flat_map_same(
    @pieces,
    piece => played(earlier, piece),
    @pieces,
    piece => played(@parts, piece),
  )
  Piece { part: @parts.size - 1, change: Change {}, start: phrase[0].start }
}

// A new part's opening gives back the notes that it doesn't keep.
proof fn holds_the_phrase(earlier: [Part], parts: [Part], phrase: [Note]) {
  require parts.size == earlier.size + 1 and parts[..earlier.size] == earlier
  require phrase.size <= Size.max_items()
  require if parts[earlier.size].opening is some(shared) { opens(earlier, shared, phrase) }
  require parts[earlier.size].own == phrase[parts[earlier.size].shared_size()..]
  claim whole(parts, earlier.size) == phrase

  if parts[earlier.size].opening is some(shared) {
    borrowed = parts[shared.original].own[..shared.size]
    change.applies_exactly(shared.change, borrowed, phrase[..shared.size])
  }
}

// A way to make the phrase from the earliest part that it matches.
fn Kit.piece_for(self, phrase: [Note], scale: Scale) -> Piece? {
  require not phrase.is_empty()
  claim if result is some(piece) { piece.part < @parts.size and played(@parts, piece) == phrase }
  claim if result is some(piece) {
    piece.change.is_in(scale) and piece.change.turns_whole(whole(@parts, piece.part), phrase)
  }

  claim matches_none(@parts, result?.part else @parts.size, phrase, scale)

  for part in 0..@parts.size {
    if @parts[part].size() != phrase.size { continue }
    if change_into(@notes_in(part), phrase, scale) is some(found) {
      return Piece { part, change: found, start: phrase[0].start }
    }
  }

  none
}

fn change_into(part: [Note], phrase: [Note], scale: Scale) -> Change? {
  require not phrase.is_empty() and part.size == phrase.size
  claim if result is some(found) {
    found.is_in(scale)
      and found.turns_whole(part, phrase)
      and found.applied(part, phrase[0].start) == phrase
  } else {
    not is_return_of(part, phrase, scale)
  }

  candidates = change.candidates(scale, part[0], phrase[0])
  prove every other: Change {
    if other.is_in(scale) and other.turns_whole(part, phrase) {
      any candidate in candidates { candidate.turns_all(part, phrase) }
    }
  } by {
    change.has_a_candidate(scale, other, part.size, part, phrase)
  }

  found = try candidates.first_where(candidate => candidate.turns_all(part, phrase))
  proof change.applies_exactly(found, part, phrase)
  found
}
