// A student who has only the words of a name to go by, and works out the echo from its phrase.
import ./music/change { Change, Ruler, Stretch }
import ./music/musician
import ./music/note { Note }
import ./music/scale { Scale }

fn number(text: Str) -> Int { text.parse_digits(10) else panic("not a number: {text}") }

// Such as "twice", "3 times" or "3/2 times".
fn fraction(text: Str) -> (Int, Int) {
  if text == "twice" { return (2, 1) }
  (over, under) = (text.strip_suffix(" times") else panic("not a ratio: {text}")).cut('/')
  (number(over), number(under else "1"))
}

// `rise` moves the first note along `ruler`, and `mirror` is what the phrase is turned over in.
pub data Directions {
  ruler: Ruler = :semitones,
  rise: Int = 0,
  mirror: Ruler? = none,
  longer: Int = 1,
  shorter: Int = 1,
}

// Such as "2 scale steps lower".
fn Directions.read_move(edit self, clause: Str, scale: Scale) {
  (count, some(rest)) = clause.cut(' ') else panic("not a move: {clause}")
  (unit, some(way)) = rest.cut_last(' ') else panic("not a move: {clause}")
  steps = match way {
    "higher" => number(count)
    "lower" => -number(count)
    else => panic("not a direction: {way}")
  }

  (@ruler, @rise) = match unit {
    "semitone" | "semitones" => (Ruler.semitones, steps)
    "octave" | "octaves" => (Ruler.semitones, 12 * steps)
    "scale step" | "scale steps" => (Ruler.scale_steps(scale), steps)
    else => panic("not a unit: {unit}")
  }
}

pub fn read(name: Str, scale: Scale) -> Directions {
  var said = Directions {}
  if name == "the same" { return said }
  for clause in name.split_text(", ") {
    if clause == "upside down" {
      said.mirror = :semitones
    } else if clause == "upside down in the scale" {
      said.mirror = :scale_steps(scale)
    } else if clause.strip_suffix(" as slow") is some(times) {
      (said.longer, said.shorter) = fraction(times)
    } else if clause.strip_suffix(" as fast") is some(times) {
      (said.shorter, said.longer) = fraction(times)
    } else {
      said.read_move(clause.strip_prefix("starting ") else clause, scale)
    }
  }

  said
}

// A student never rounds.
fn Directions.stretch(self, ticks: Int) -> Int? {
  if ticks * @longer % @shorter == 0 { ticks * @longer / @shorter } else { none }
}

// Plays the phrase as its name says, from the time `start`. It's none if that can't be done.
pub fn work_out(phrase: [Note], name: Str, scale: Scale, start: Int) -> List<Note>? {
  said = read(name, scale)
  ruler = said.mirror else said.ruler
  var pitches: List<Int> = [try musician.key_above(said.ruler, phrase[0].pitch, 2 * said.rise)]
  for index, step in musician.steps(ruler, phrase) {
    turned = if said.mirror is none { step } else { -step }
    pitches.push(try musician.key_above(ruler, pitches[index], turned))
  }

  var played = List<Note>()
  for index, note in phrase {
    delay = try said.stretch(note.start - phrase[0].start)
    played.push(Note {
      pitch: pitches[index],
      start: start + delay,
      length: try said.stretch(note.length),
    })
  }

  played
}

// The passage that a place such as "notes 5–8" names.
fn passage(notes: [Note], place: Str) -> List<Note> {
  if place.strip_prefix("note ") is some(lone) { return [notes[number(lone) - 1]] }
  range = place.strip_prefix("notes ") else panic("not a place: {place}")
  (from, some(to)) = range.cut_text("–") else panic("not a place: {place}")
  notes[number(from) - 1..number(to)]
}

// Checks an arch's whole label, such as "Notes 1–4 to notes 5–8: the same".
pub fn is_true(label: Str, notes: [Note], scale: Scale) -> Bool {
  lowered = label.lower_ascii()
  (places, some(name)) = lowered.cut_text(": ") else panic("not a label: {label}")
  (from, some(to)) = places.cut_text(" to ") else panic("not a label: {label}")
  echo = passage(notes, to)
  work_out(passage(notes, from), name, scale, echo[0].start) == echo
}

// Plays each phrase from its label, such as "Notes 5–8: part a, the same". Of the tune, the student
// is only shown when each phrase starts, and the notes that are called original or its own.
pub fn follow_form(labels: [Text], notes: [Note], scale: Scale) -> List<List<Note>> {
  var parts = Map<Text, List<Note>>(), phrases = List<List<Note>>()
  for label in labels {
    lowered = label.lower_ascii()
    (place, some(said)) = lowered.cut_text(": part ") else panic("not a label: {label}")
    (name, some(how)) = said.cut_text(", ") else panic("not a label: {label}")
    shown = passage(notes, place)
    if parts.get(name) is some(part) {
      phrases.push(work_out(part, how, scale, shown[0].start) else panic("can't play {label}"))
      continue
    }

    phrase = if how == "the original" { shown } else { variant(parts, name, how, shown, scale) }
    expect phrase.size == shown.size
    parts[name] = phrase
    phrases.push(phrase)
  }

  phrases
}

// Such as "the first 4 notes of a, the same, then 1 of its own".
fn variant(
  parts: Map<Text, List<Note>>,
  name: Str,
  how: Str,
  shown: [Note],
  scale: Scale,
) -> List<Note> {
  (borrowed, ending) = how.cut_text(", then ")
  (opening, some(change)) = borrowed.cut_text(", ") else panic("not a variant: {how}")
  ["the", "first", size, "notes", "of", letter] =
    opening.split(' ').list() else panic("not an opening: {how}")
  expect name.replace("′", "") == letter

  original = parts.get(letter) else panic("no part {letter}")
  own = number(ending?.strip_suffix(" of its own") else "0")
  shared =
    work_out(original[..number(size)], change, scale, shown[0].start) else panic("can't play {how}")
  shared + shown[shown.size - own..]
}
