// Generated tunes.
import ./change { Ruler }
import ./musician
import ./note { Length, Note }
import ./scale { Scale }
import ./score { Score }

// These have few pitches and lengths, so that phrases often return by chance.
pub table Figure | text: Str {
  c              | "C/4"
  d              | "D/4"
  e              | "E/4"
  f              | "F/8"
  rest           | "R/4"
  rising         | "C/8 D F"
  falling        | "F/4 E C"
  slow           | "D/2 E G"
}

pub type Phrasing = List<Figure> where it.size <= 14

pub fn tune_of(phrasing: Phrasing) -> List<Note> {
  score.read(phrasing.map(figure => figure.text).join(" ")).notes
}

pub type Places = List<u8> where 1 <= it.size <= 8

// Any numbers will do as the places of marks.
pub fn marks_at(places: [u8], note_count: Int) -> List<Size> {
  List
    .filled_by(note_count, index => Size(index))
    .filter(index => index > 0 and places.any(place => place % note_count == index))
}

pub fn phrases_of(tune: Score) -> List<List<Note>> {
  edges = [0] + tune.marks + [tune.notes.size]
  List.filled_by(edges.size - 1, i => tune.notes[edges[i]..edges[i + 1]].map(note => note))
}

// These have a motif on any keys, which returns under every kind of change, and sometimes just
// misses.
type Key = Int where 60 <= it < 72
type Sixteenths = Int where 1 <= it <= 3
type Shift = Int where -8 <= it <= 8
type Slowness = Int where 1 <= it <= 4
data Beat { key: Key, length: Sixteenths, has_rest: Bool }
type Motif = List<Beat> where 3 <= it.size <= 5
type Flaw = sharp(u8) | long(u8) | late(u8)

data Variation {
  is_in_scale: Bool,
  is_mirrored: Bool,
  shift: Shift,
  slowness: Slowness,
  takes_upper_keys: Bool,
  flaw: Flaw?,
}

type Several = List<Variation> where 2 <= it.size <= 5
pub type Variations { pub readonly scale: Scale, motif: Motif, variations: Several }

pub fn Variations.notes(self) -> List<Note> {
  var notes = List<Note>(), start = 0
  for variation in @variations {
    ruler = if variation.is_in_scale { Ruler.scale_steps(@scale) } else { :semitones }
    sixteenth = 12 * variation.slowness
    for index, beat in @motif {
      rise = musician.interval(ruler, @motif[0].key, beat.key)
      halves = 2 * variation.shift + (if variation.is_mirrored { -rise } else { rise })
      keys = musician.keys_above(ruler, @motif[0].key, halves)
      var pitch = (if variation.takes_upper_keys { keys.last() } else { keys.first() })
        else (musician.key_above(ruler, @motif[0].key, halves + 1) else panic("no key is near"))
      var length = beat.length * sixteenth
      match variation.flaw {
        some(:sharp(at)) if at % @motif.size == index => pitch += 1
        some(:long(at)) if at % @motif.size == index => length += 1
        some(:late(at)) if at % @motif.size == index => start += 1
        else => {}
      }

      notes.push(Note { pitch, start, length })
      start += length + (if beat.has_rest { sixteenth } else { 0 })
    }
  }

  notes
}

// These are marked tunes in A harmonic minor. Their one figure often falls between F and G♯, where
// there are two keys to choose from.
type Halves = Int where -3 <= it <= 3

table Middle   | key: Int {
  d_sharp      | 63
  f            | 65
  f_sharp      | 66
  g_sharp      | 68
  high_f_sharp | 78
}

data Turn { middle: Middle, is_mirrored: Bool, is_cut_short: Bool, uppers: [Bool; 5] }
type Turns = List<Turn> where 2 <= it.size <= 6
pub type Winding { shape: [Halves; 5], turns: Turns }

pub fn Winding.score(self) -> Score {
  ruler = Ruler.scale_steps(:a_harmonic)
  var tune = Score {}
  for turn in @turns {
    if not tune.notes.is_empty() { tune.marks.push(tune.notes.size) }
    for index, rise in @shape[..if turn.is_cut_short { 4 } else { 5 }] {
      keys =
        musician.keys_above(ruler, turn.middle.key, if turn.is_mirrored { -rise } else { rise })
      pitch = (if turn.uppers[index] { keys.last() } else { keys.first() }) else turn.middle.key
      tune.notes.push(Note { pitch, start: 48 * tune.notes.size, length: 48 })
    }
  }

  tune
}

// These are marked tunes. Each phrase plays the start of a theme, in one of a few ways, and may end
// differently. So many return or begin alike, and some openings are just too short.
type Theme = Int where 0 <= it <= 2
type Taken = Int where 1 <= it <= 13
type Ending = Int where 0 <= it <= 2
type Way = as_it_is | step_higher | tone_higher | mirrored | slower
data Phrase { theme: Theme, taken: Taken, way: Way, ending: Ending }
type Phrases = List<Phrase> where 2 <= it.size <= 12
pub type Song { phrases: Phrases }

// In steps of C major. The themes share their first few notes, to make ties between them.
const themes = [
  [0, 2, 1, 4, 3, 5, 4, 6, 7, 5, 3, 0, 1],
  [0, 2, 1, 4, 3, 0, 0, 1, 2, 3, 2, 1, 0],
  [0, 2, 1, 2, 4, 4, 3, 1, 2, 0, 5, 4, 0],
]

fn Phrase.notes(self, start: Int) -> List<Note> {
  ending = List.filled_by(@ending * @ending, i => 8 - i)
  length = if @way == :slower { 144 } else { 48 }
  var notes = List<Note>()
  for index, step in themes[@theme][..@taken] + ending {
    (steps, semitones) = match @way {
      :as_it_is | :slower => (step, 0)
      :step_higher => (step + 1, 0)
      :tone_higher => (step, 2)
      :mirrored => (2 - step, 0)
    }

    pitch = semitones + (musician.key_above(:scale_steps(:c), 60, 2 * steps) else panic("no key"))
    rest = if index >= 2 { length } else { 0 }
    notes.push(Note { pitch, start: start + index * length + rest, length })
  }

  notes
}

pub fn Song.phrase_notes(self) -> List<List<Note>> {
  var played = List<List<Note>>()
  for phrase in @phrases {
    played.push(phrase.notes(played.last()?.last()?.end() else 0))
  }

  played
}

pub fn Song.score(self) -> Score {
  var tune = Score {}
  for phrase in @phrase_notes() {
    if not tune.notes.is_empty() { tune.marks.push(tune.notes.size) }
    tune.notes.extend(phrase)
  }

  tune
}

// Generated runs are built a playing at a time, so the tests know where each one starts. A figure
// has just one long note, which keeps it from holding a run of some other figure by chance.
pub type Step = Int where -2 <= it <= 2
pub type Few = Int where 0 <= it <= 5
pub type Times = Int where 2 <= it <= 12
type Steps = List<Step> where 3 <= it.size <= 6
pub data RunFigure { steps: Steps, long_note: Few }
pub data Playing { shift: Step, is_mirrored: Bool }
pub type Playings = List<Playing> where 2 <= it.size <= 9

// `step` counts white keys from middle C.
fn add_note(edit notes: List<Note>, step: Int, length: Length) {
  pitch = 60 + 12 * step.floor_div(7) + [0, 2, 4, 5, 7, 9, 11][step.floor_mod(7)]
  notes.push(Note { pitch, start: notes.sum(note => note.length), length })
}

pub fn add_playing(
  edit notes: List<Note>,
  figure: RunFigure,
  shift: Int,
  is_mirrored: Bool = false,
) {
  for index, step in figure.steps {
    length = if index == figure.long_note % figure.steps.size { 96 } else { 48 }
    add_note(edit notes, shift + (if is_mirrored { -step } else { step }), length)
  }
}

// Each of these has a length of its own, so they match nothing.
pub fn add_strays(edit notes: List<Note>, count: Int) {
  for _ in 0..count { add_note(edit notes, 0, 100 + notes.size) }
}

// These runs begin in the middle of one another. Each takes the last few notes so far as its
// figure, and goes on from there in sequence, for some notes that needn't end a playing.
type NoteCount = Int where 1 <= it <= 12
type Onset = mirrored | leaps(Step)
type FigureSize = as_opening | doubled | one_more
data Overlap { size: FigureSize, onset: Onset, notes: NoteCount }
type Overlaps = List<Overlap> where 1 <= it.size <= 3
pub type Overlapping { opening: Steps, extra: Few, overlaps: Overlaps }

pub fn Overlapping.notes(self) -> List<Note> { walk(overlapping_runs(@opening, @extra, @overlaps)) }

// These are the steps from each note to the next.
fn overlapping_runs(opening: Steps, extra: Few, overlaps: Overlaps) -> List<Int> {
  var steps = List.filled_by(2 * opening.size + extra, index => Int(opening[index % opening.size]))
  for overlap in overlaps {
    size = match overlap.size {
      :as_opening => opening.size
      :doubled => 2 * opening.size
      :one_more => opening.size + 1
    }

    for index in 0..overlap.notes {
      step = steps[steps.size - size]
      steps.push(match overlap.onset {
        :mirrored if 0 < index < size => -step
        :leaps(leap) if index == 0 => leap
        else => step
      })
    }
  }

  steps
}

// A tune that would run off the piano comes round again at its other end.
fn walk(steps: [Int]) -> List<Note> {
  var notes = List<Note>(), height = 0
  for step in steps {
    height += step
    add_note(edit notes, (height + 21).floor_mod(49) - 21, 48)
  }

  notes
}
