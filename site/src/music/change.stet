// The ways in which a phrase can be changed when it returns, and what it means to match exactly.
import ./note { Length, Note, Pitch, Tick }
import ./scale { Scale }

// What the steps between notes are counted in.
pub type Ruler = semitones | scale_steps(Scale)

// How many units of height make one step.
pub fn Ruler.step(self) -> Int {
  if self is :semitones { 1 } else { 2 }
}

pub fn Ruler.height(self, pitch: Pitch) -> Int {
  match self {
    :semitones => pitch
    :scale_steps(scale) => scale.rung(pitch)
  }
}

// A passage only matches under a ruler that has a place for each of its keys.
fn Ruler.has_place_for(self, pitch: Pitch) -> Bool {
  not (self is :scale_steps(scale) and scale.leaps_over(pitch))
}

fn Ruler.pitch_at(self, height: Int) -> Pitch? {
  claim every pitch: Pitch {
    if @has_place_for(pitch) and @height(pitch) == height { result == pitch }
  }

  match self {
    :semitones => Pitch.of(height)
    :scale_steps(scale) => Pitch.of(try scale.pitch_on(height))
  }
}

// What lasted `from` ticks now lasts `to`.
pub data Stretch { from: Length = 1, to: Length = 1 }

fn Stretch.apply(self, ticks: Int) -> Int { ticks * @to / @from }

// The first note moves up by `shift` steps of the ruler. If the phrase is mirrored, each step up
// from there becomes the same step down.
pub data Change {
  ruler: Ruler = :semitones,
  is_mirrored: Bool = false,
  shift: i16 = 0,
  stretch: Stretch = Stretch {},
}

// Whether `echo` is just what this change makes of `note`, in pitch, in length and in when it
// comes. `head` and `echo_head` are the first notes of their two phrases.
pub fn Change.turns(self, head: Note, note: Note, echo_head: Note, echo: Note) -> Bool {
  @ruler.height(echo.pitch) == @height_of(head, note)
    and echo.length * @stretch.from == note.length * @stretch.to
    and (echo.start - echo_head.start) * @stretch.from == (note.start - head.start) * @stretch.to
    and @ruler.has_place_for(note.pitch)
    and @ruler.has_place_for(echo.pitch)
}

// However steps are counted, a phrase that's said to stay where it was has the very same keys.
pub proof fn unmoved_keeps_its_keys(change: Change, size: Int, phrase: [Note], echo: [Note]) {
  require change.turns_first(size, phrase, echo) and change.shift == 0 and not change.is_mirrored
  claim every i in 0..size { echo[i].pitch == phrase[i].pitch }
}

// A change and one phrase give every key of the other, whichever of the two is given.
pub proof fn leaves_no_choice(
  change: Change,
  size: Int,
  given: [Note],
  one: [Note],
  other: [Note],
) {
  claim if change.turns_first(size, given, one) and change.turns_first(size, given, other) {
    every i in 0..size { one[i].pitch == other[i].pitch }
  }

  claim if change.turns_first(size, one, given) and change.turns_first(size, other, given) {
    every i in 0..size { one[i].pitch == other[i].pitch }
  }
}

pub fn Change.turns_all(self, phrase: [Note], echo: [Note]) -> Bool {
  phrase.size == echo.size
    and every i in 0..phrase.size { @turns(phrase[0], phrase[i], echo[0], echo[i]) }
}

// Whether their first `size` notes match. Unlike code, it takes lists that a proof has put
// together.
pub spec fn Change.turns_first(self, size: Int, phrase: [Note], echo: [Note]) -> Bool {
  size <= min(phrase.size, echo.size)
    and every i in 0..size { @turns(phrase[0], phrase[i], echo[0], echo[i]) }
}

pub spec fn Change.turns_whole(self, phrase: [Note], echo: [Note]) -> Bool {
  phrase.size == echo.size and @turns_first(phrase.size, phrase, echo)
}

pub spec fn Change.is_in(self, scale: Scale) -> Bool {
  @ruler == :semitones or @ruler == :scale_steps(scale)
}

fn Change.height_of(self, head: Note, note: Note) -> Int {
  rise = @ruler.height(note.pitch) - @ruler.height(head.pitch)
  @ruler.height(head.pitch) + @shift * @ruler.step() + (if @is_mirrored { -rise } else { rise })
}

// The changed phrase, beginning at `start`. A note that would fall off the piano is left out.
pub fn Change.apply(self, phrase: [Note], start: Tick) -> List<Note> {
  claim result == @applied(phrase, start)

  phrase.filter_map(note => @apply_to(phrase[0], note, start))
}

// The same for proofs, which can't suppose that code returns if it builds a list.
pub spec fn Change.applied(self, phrase: [Note], start: Tick) -> [Note] {
  phrase.filter_map(note => @apply_to(phrase[0], note, start))
}

pub proof fn applies_exactly(change: Change, phrase: [Note], echo: [Note]) {
  require not echo.is_empty() and change.turns_all(phrase, echo)
  claim change.applied(phrase, echo[0].start) == echo

  prove every i in 0..phrase.size {
    change.apply_to(phrase[0], phrase[i], echo[0].start) == echo[i]
  }
}

fn Change.apply_to(self, head: Note, note: Note, start: Tick) -> Note? {
  claim every echo_head: Note {
    every echo: Note {
      if echo_head.start == start and @turns(head, note, echo_head, echo) { result == echo }
    }
  }

  Note {
    pitch: try @ruler.pitch_at(@height_of(head, note)),
    start: try Tick.of(start + @stretch.apply(note.start - head.start)),
    length: try Length.of(@stretch.apply(note.length)),
  }
}

// Every change that could turn a phrase that begins with `head` into one that begins with
// `echo_head`. The plainest come first, since a match takes the name of the first that fits.
pub fn candidates(scale: Scale, head: Note, echo_head: Note) -> [Change; 4] {
  [
    between(:semitones, false, head, echo_head),
    between(:scale_steps(scale), false, head, echo_head),
    between(:semitones, true, head, echo_head),
    between(:scale_steps(scale), true, head, echo_head),
  ]
}

// If two phrases begin alike under any change at all, they do under a candidate.
pub proof fn has_a_candidate(
  scale: Scale,
  change: Change,
  size: Int,
  phrase: [Note],
  echo: [Note],
) {
  require size >= 1 and change.is_in(scale) and change.turns_first(size, phrase, echo)
  claim any candidate in candidates(scale, phrase[0], echo[0]) {
    candidate.turns_first(size, phrase, echo)
  }

  tried = between(change.ruler, change.is_mirrored, phrase[0], echo[0])
  prove every i in 0..size { tried.turns(phrase[0], phrase[i], echo[0], echo[i]) }
}

// The change that takes one first note to the other.
pub fn between(ruler: Ruler, is_mirrored: Bool, head: Note, echo_head: Note) -> Change {
  shift = i16((ruler.height(echo_head.pitch) - ruler.height(head.pitch)) / ruler.step())
  Change { ruler, is_mirrored, shift, stretch: Stretch { from: head.length, to: echo_head.length } }
}

// How many of two phrases' first notes match, and the plainest change under which that many do.
pub fn longest_match(phrase: [Note], echo: [Note], scale: Scale) -> (Size, Change) {
  require not phrase.is_empty() and not echo.is_empty()
  claim result.1.is_in(scale) and result.1.turns_first(result.0, phrase, echo)
  claim every other: Change {
    every size: Size {
      if other.is_in(scale) and other.turns_first(size, phrase, echo) { size <= result.0 }
    }
  }

  changes = candidates(scale, phrase[0], echo[0])
  prove every other: Change {
    every size: Size {
      if size >= 1 and other.is_in(scale) and other.turns_first(size, phrase, echo) {
        any candidate in changes { size <= candidate.match_size(phrase, echo) }
      }
    }
  } by {
    has_a_candidate(scale, other, size, phrase, echo)
  }

  var longest: Size = 0, best = Change {}
  for tried, candidate in changes {
    invariant every earlier in changes[..tried] { earlier.match_size(phrase, echo) <= longest }

    if longest == min(phrase.size, echo.size) { break }
    size = candidate.match_size(phrase, echo)
    if size > longest { (longest, best) = (size, candidate) }
  }

  (longest, best)
}

// How many of their first notes match under this change.
fn Change.match_size(self, phrase: [Note], echo: [Note]) -> Size {
  claim every size: Size { @turns_first(size, phrase, echo) == (size <= result) }

  most = min(phrase.size, echo.size)
  for i in 0..most {
    if not @turns(phrase[0], phrase[i], echo[0], echo[i]) { return i }
  }

  most
}
