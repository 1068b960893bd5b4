// Counts pitches along a scale, where every step is the same size. That's how a phrase can return
// "one note higher" though its tones and semitones fall in new places.
import json { Json }
import ./note { Note }

// The simplest key signatures come first, so that they win when a guess is a tie.
pub table Scale | tonic: Int | label: Str {
  c             | 0          | "C major / A minor"
  g             | 7          | "G major / E minor"
  f             | 5          | "F major / D minor"
  d             | 2          | "D major / B minor"
  b_flat        | 10         | "B♭ major / G minor"
  a             | 9          | "A major / F♯ minor"
  e_flat        | 3          | "E♭ major / C minor"
  e             | 4          | "E major / C♯ minor"
  a_flat        | 8          | "A♭ major / F minor"
  b             | 11         | "B major / G♯ minor"
  d_flat        | 1          | "D♭ major / B♭ minor"
  f_sharp       | 6          | "F♯ major / D♯ minor"
}

pub Scale is Json

// A pitch's place on a ladder that has two rungs for each step of the scale. The scale's own notes
// are on the even rungs, and any other note is on the odd rung between its neighbors.
pub fn Scale.rung(self, pitch: Int) -> Int {
  above_tonic = pitch - @tonic
  semitone = above_tonic.floor_mod(12)
  14 * above_tonic.floor_div(12) + (if semitone <= 4 { semitone } else { semitone + 1 })
}

// It's none where the scale moves by a semitone, since there's no key between those two notes.
pub fn Scale.pitch_on(self, rung: Int) -> Int? {
  place = rung.floor_mod(14)
  if place is 5 | 13 { return none }
  @tonic + 12 * rung.floor_div(14) + (if place <= 4 { place } else { place - 1 })
}

pub fn Scale.has(self, pitch: Int) -> Bool {
  claim result == ((pitch - @tonic).floor_mod(12) is 0 | 2 | 4 | 5 | 7 | 9 | 11)

  @rung(pitch).floor_mod(2) == 0
}

// The scale that holds the most notes. A tie goes to one in which the tune ends at home.
pub fn guess(notes: [Note]) -> Scale {
  last = notes.last() else return :c
  Scale.all.min_by(scale => {
    strangers = notes.count(note => not scale.has(note.pitch))
    ends_at_home = (last.pitch - scale.tonic).floor_mod(12) is 0 | 9
    (strangers, not ends_at_home)
  }) else panic("there are twelve scales")
}
