// Reads one word of a typed tune, such as "F#5/8." or "R/4".
import ./note { Length, whole_note }

pub table Mistake | advice: Str {
  unknown_name    | "Begin with a note from A to G, or R for a rest."
  unknown_octave  | "Write the name, its octave and then its length, as in F#4/8."
  unknown_length  | "A length is /1, /2, /4, /8, /16 or /32, and may end in a dot or a t."
  off_the_piano   | "A piano goes from A0 to C8."
  loose_tie       | "A tie has to lead to a note of the same pitch."
  too_long        | "The tune is too long, so it stops before this."
}

// What a word leaves out is none. `semitone` counts up from C, so it's -1 for C flat.
pub type Sound = rest | note(name: Text, semitone: Int, octave: Int?)

pub data Word { sound: Sound, length: Length?, is_tied: Bool }
  where not (sound is :rest and is_tied)

pub fn read(text: Str) -> Word {
  untied = text.strip_suffix("~")
  (name, length) = (untied else text).cut('/')
  sound = read_sound(name)
  if sound is :rest and untied is not none { fail Mistake.loose_tie }
  Word { sound, length: length.map(typed => read_length(typed)), is_tied: untied is not none }
}

table semitone_of(letter: Str) -> Int? {
  "C"  => 0
  "D"  => 2
  "E"  => 4
  "F"  => 5
  "G"  => 7
  "A"  => 9
  "B"  => 11
  else => none
}

table Accidental | typed: Str | sign: Str | semitones: Int {
  sharp          | "#"        | "♯"       | 1
  flat           | "b"        | "♭"       | -1
  natural        | "♮"        | ""        | 0
}

fn read_sound(text: Str) -> Sound {
  if text is "R" | "r" { return :rest }
  letter = text.first_bytes(1).upper_ascii()
  semitone = semitone_of(letter) else fail Mistake.unknown_name
  (accidental, octave) = cut_accidental(text[1..])
  :note("{letter}{accidental.sign}", semitone + accidental.semitones, read_octave(octave))
}

fn cut_accidental(text: Str) -> (Accidental, Str) {
  for accidental in Accidental.all {
    if text.strip_prefix(accidental.typed) is some(rest) { return (accidental, rest) }
    if text.strip_prefix(accidental.sign) is some(rest) { return (accidental, rest) }
  }

  (:natural, text)
}

fn read_octave(text: Str) -> Int? {
  if text.is_empty() { return none }
  if text.size > 1 { fail Mistake.unknown_octave }
  some(text.parse_digits(10) else fail Mistake.unknown_octave)
}

fn read_length(text: Str) -> Length {
  if text.strip_suffix("..") is some(value) { return plain_length(value) * 7 / 4 }
  if text.strip_suffix(".") is some(value) { return plain_length(value) * 3 / 2 }
  if text.strip_suffix("t") is some(value) { return plain_length(value) * 2 / 3 }
  plain_length(text)
}

fn plain_length(text: Str) -> Length {
  fraction = text.parse_digits(10) else fail Mistake.unknown_length
  if fraction is not 1 | 2 | 4 | 8 | 16 | 32 { fail Mistake.unknown_length }
  whole_note / fraction
}
