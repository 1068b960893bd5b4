// What the page calls things.
import ./music/change { Change, Ruler, Stretch }
import ./music/echo { Echo }
import ./music/kit { Kit, Name }
import ./music/score { Score }
import ./music/usage { Use }
import ./wording

// An arch's color goes by the most surprising thing that its change does.
pub table Kind | label: Str {
  same         | "The same"
  moved        | "Higher or lower"
  stretched    | "Slower or faster"
  mirrored     | "Upside down"
}

pub fn kind_of(change: Change) -> Kind {
  if change.is_mirrored { return :mirrored }
  if change.stretch.from != change.stretch.to { return :stretched }
  if change.shift != 0 { :moved } else { :same }
}

// The name says all that the change does, so it's enough to work out the echo from its phrase.
pub fn change_name(change: Change) -> Text {
  claim wording.tells(result, change)

  clauses = [pitch_clause(change), speed_clause(change.stretch)].filter_map(clause => clause)
  if clauses.is_empty() { "the same" } else { clauses.join(", ") }
}

fn pitch_clause(change: Change) -> Text? {
  claim (result is none) == (not change.is_mirrored and change.shift == 0)
  claim if result is some(text) {
    wording.tells_pitch(text, change) and not wording.ends_in_speed(text)
  }

  if not change.is_mirrored { return shift_clause(change) }
  mirrored = if change.ruler is :semitones { "upside down" } else { "upside down in the scale" }
  if shift_clause(change) is some(shift) { "{mirrored}, starting {shift}" } else { mirrored }
}

fn shift_clause(change: Change) -> Text? {
  claim (result is none) == (change.shift == 0)
  claim if result is some(text) { wording.tells_move(text, change) and text[0].is_digit() }

  if change.shift == 0 { return none }
  direction = if change.shift > 0 { "higher" } else { "lower" }
  "{distance(Int(change.shift).abs(), change.ruler)} {direction}"
}

fn distance(steps: Size, ruler: Ruler) -> Text {
  claim wording.steps_in(result, ruler) == steps and result[0].is_digit()

  (unit, octave) = if ruler is :semitones { ("semitone", 12) } else { ("scale step", 7) }

  // Either count reads back once its commas are gone.
  proof decimal_without_commas(steps)
  proof decimal_without_commas(steps / octave)
  if steps % octave == 0 {
    (steps / octave).with_noun("octave", "octaves")
  } else {
    steps.with_noun(unit, "{unit}s")
  }
}

fn speed_clause(stretch: Stretch) -> Text? {
  claim (result is none) == (stretch.from == stretch.to)
  claim if result is some(text) { wording.tells_speed(text, stretch) and not text.has(',') }

  if stretch.to > stretch.from { return "{times(stretch.to, stretch.from)} as slow" }
  if stretch.to < stretch.from { return "{times(stretch.from, stretch.to)} as fast" }
  none
}

fn times(larger: Int, smaller: Int) -> Text {
  require larger > smaller >= 1
  claim wording.tells_ratio(result, larger, smaller) and not result.has(',')

  if larger == 2 * smaller { return "twice" }
  if larger % smaller == 0 { return "{larger / smaller} times" }
  common = larger.gcd(smaller)
  "{larger / common}/{smaller / common} times"
}

// Where a passage is: by its bars if the tune has bar lines, and otherwise by counting notes.
pub fn place(score: Score, first: Int, size: Int) -> Text {
  last = first + size - 1
  if score.bar_lines.is_empty() { return span("note", first + 1, last + 1) }
  span("bar", score.bar_of(first), score.last_bar_of(last))
}

fn span(noun: Str, from: Int, to: Int) -> Text {
  if from == to { "{noun} {from}" } else { "{noun}s {from}–{to}" }
}

pub fn echo_name(score: Score, echo: Echo) -> Text {
  (from, to) = (place(score, echo.first, echo.size), place(score, echo.second, echo.size))
  "{capitalized(from)} to {to}: {change_name(echo.change)}"
}

// From a to z, and then from aa. Capitals would look like the names of notes.
fn letter_name(letter: Size) -> Text {
  "abcdefghijklmnopqrstuvwxyz"[letter % 26..letter % 26 + 1].repeat(letter / 26 + 1)
}

pub fn part_name(name: Name) -> Text { letter_name(name.letter) + "′".repeat(name.primes) }

pub fn form_name(form: Kit) -> Text {
  form.pieces.map(piece => part_name(form.name_of(piece.part))).join(" ")
}

// `uses` are all those that have one letter, so the first is the original.
pub fn stack_summary(uses: [Use]) -> Text {
  varied = uses.filter(use => use.opening is not none)
  size = uses[0].notes.size.with_noun("note", "notes")
  original = "Part {part_name(uses[0].name)}: {size}, {used(uses.size - varied.size)}"
  if varied.is_empty() { return original }
  variants = varied.count(use => not use.is_return).with_noun("variant", "variants")
  "{original}, and {variants}, {used(varied.size)}"
}

fn used(count: Int) -> Text { "used {count.with_noun("time", "times")}" }

pub fn use_name(score: Score, use: Use) -> Text {
  "{capitalized(place(score, use.first, use.notes.size))}: part {part_name(use.name)}, {origin(use)}"
}

fn origin(use: Use) -> Text {
  if use.is_return { return change_name(use.piece.change) }
  opening = use.opening else return "the original"
  shared = "the first {opening.size} notes of {letter_name(use.name.letter)}"
  own = use.notes.size - opening.size
  "{shared}, {change_name(opening.change)}{if own > 0 { ", then {own} of its own" } else { "" }}"
}

const most_names_listed = 9

pub fn note_names(score: Score, first: Int, size: Int) -> Text {
  listed = score.names[first..first + min(size, most_names_listed)].join(" ")
  if size > most_names_listed { "{listed} …" } else { listed }
}

pub fn capitalized(text: Str) -> Text { text[..1].upper_ascii() + text[1..] }
