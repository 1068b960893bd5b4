// Counts pitches along a scale, where every step is the same size. That's how a phrase can return
// "one note higher" though its tones and semitones fall in new places.
import json { Json }
import ./note { Note }

// The simplest key signatures come first, so that they win when a guess is a tie. Where a label
// names two keys, the tonic is the major one's.
pub table Scale    | tonic: Int | is_harmonic: Bool | label: Str {
  c                | 0          | false             | "C major / A minor"
  g                | 7          | false             | "G major / E minor"
  f                | 5          | false             | "F major / D minor"
  d                | 2          | false             | "D major / B minor"
  b_flat           | 10         | false             | "B♭ major / G minor"
  a                | 9          | false             | "A major / F♯ minor"
  e_flat           | 3          | false             | "E♭ major / C minor"
  e                | 4          | false             | "E major / C♯ minor"
  a_flat           | 8          | false             | "A♭ major / F minor"
  b                | 11         | false             | "B major / G♯ minor"
  d_flat           | 1          | false             | "D♭ major / B♭ minor"
  f_sharp          | 6          | false             | "F♯ major / D♯ minor"
  a_harmonic       | 9          | true              | "A harmonic minor"
  e_harmonic       | 4          | true              | "E harmonic minor"
  d_harmonic       | 2          | true              | "D harmonic minor"
  b_harmonic       | 11         | true              | "B harmonic minor"
  g_harmonic       | 7          | true              | "G harmonic minor"
  f_sharp_harmonic | 6          | true              | "F♯ harmonic minor"
  c_harmonic       | 0          | true              | "C harmonic minor"
  c_sharp_harmonic | 1          | true              | "C♯ harmonic minor"
  f_harmonic       | 5          | true              | "F harmonic minor"
  g_sharp_harmonic | 8          | true              | "G♯ harmonic minor"
  b_flat_harmonic  | 10         | true              | "B♭ harmonic minor"
  d_sharp_harmonic | 3          | true              | "D♯ harmonic minor"
}

pub Scale is Json

// The rung of each key, going up an octave from the tonic.
const major_rungs = [0, 1, 2, 3, 4, 6, 7, 8, 9, 10, 11, 12]
const harmonic_rungs = [0, 1, 2, 4, 5, 6, 7, 8, 10, 11, 11, 12]

// A pitch's place on a ladder that has two rungs for each step of the scale. The scale's own notes
// are on the even rungs, and any other note is on the odd rung between its neighbors. The two keys
// that a harmonic minor leaps over share a rung, so no steps can be counted to them or from them.
pub fn Scale.rung(self, pitch: Int) -> Int {
  above_tonic = pitch - @tonic
  semitone = above_tonic.floor_mod(12)
  in_octave = if @is_harmonic { harmonic_rungs[semitone] } else { major_rungs[semitone] }
  14 * above_tonic.floor_div(12) + in_octave
}

// Whether it's between a harmonic minor's sixth and seventh, as F♯ and G are in A.
pub fn Scale.leaps_over(self, pitch: Int) -> Bool {
  @is_harmonic and (pitch - @tonic).floor_mod(12) is 9 | 10
}

// The lowest key on a rung. It's none where the scale moves by a semitone, since there's no key
// between those two notes.
pub fn Scale.pitch_on(self, rung: Int) -> Int? {
  place = rung.floor_mod(14)
  semitone = if @is_harmonic { harmonic_rungs.find(place) } else { major_rungs.find(place) }
  @tonic + 12 * rung.floor_div(14) + (try semitone)
}

pub fn Scale.has(self, pitch: Int) -> Bool {
  spec semitone = (pitch - @tonic).floor_mod(12)
  claim result
    == if @is_harmonic {
      semitone is 0 | 2 | 3 | 5 | 7 | 8 | 11
    } else {
      semitone is 0 | 2 | 4 | 5 | 7 | 9 | 11
    }

  @rung(pitch).floor_mod(2) == 0
}

// The scale that holds the most notes. A harmonic minor loses a tie with any other kind, and then a
// tie goes to one in which the tune ends at home.
pub fn guess(notes: [Note]) -> Scale {
  claim every other: Scale { left_out(result, notes) <= left_out(other, notes) }
  claim every other: Scale {
    if result.is_harmonic and not other.is_harmonic {
      left_out(result, notes) < left_out(other, notes)
    }
  }

  // Of the harmonic minors that tie, it's the one whose keynote ends the tune, or else the first.
  claim every other: Scale {
    if result.is_harmonic
        and other.is_harmonic
        and left_out(other, notes) == left_out(result, notes) {
      ends_on_tonic(result, notes)
        or (not ends_on_tonic(other, notes) and Int(result) <= Int(other))
    }
  }

  last = notes.last() else return :c
  Scale.all.min_by(scale => {
    strangers = notes.count(note => not scale.has(note.pitch))
    above_tonic = (last.pitch - scale.tonic).floor_mod(12)
    ends_at_home = above_tonic == 0 or (above_tonic == 9 and not scale.is_harmonic)
    (strangers, scale.is_harmonic, not ends_at_home)
  }) else panic("there's always a scale")
}

spec fn left_out(scale: Scale, notes: [Note]) -> Int {
  notes.count(note => not scale.has(note.pitch))
}

spec fn ends_on_tonic(scale: Scale, notes: [Note]) -> Bool {
  notes.last() is some(last) and last.pitch % 12 == scale.tonic
}
