// A slow model of the search. It works from the steps between neighbors, as a musician would, and
// shares no code with the page.
import ./change { Change, Ruler, Stretch }
import ./echo { Echo }
import ./note { Note }
import ./scale { Scale }

// A scale's keys from the bottom up. Between each two of them are the keys that it skips, if any.
fn climb(scale: Scale) -> List<List<Int>> {
  name = scale.label.cut(' ').0
  letter = "C D EF G A B".find(name[0]) else panic("an unknown tonic")
  var key = letter + (if name.ends_with("♯") { 1 } else if name.ends_with("♭") { -1 } else { 0 })
  is_harmonic = scale.label.ends_with("harmonic minor")
  var keys = List<List<Int>>()
  while key < 120 {
    for semitones in if is_harmonic { [2, 1, 2, 2, 1, 3, 1] } else { [2, 2, 1, 2, 2, 2, 1] } {
      keys.push([key])
      keys.push(List.filled_by(semitones - 1, skipped => key + 1 + skipped))
      key += semitones
    }
  }

  keys
}

const ladders: List<List<List<Int>>> = Scale.all.map(climb)

const places: List<List<Int?>> = ladders.map(ladder => {
  List.filled_by(120, key => ladder.find_where(keys => keys.has(key)).map(place => Int(place)))
})

// This counts in halves of the ruler's step.
pub fn interval(ruler: Ruler, from: Int, to: Int) -> Int {
  :scale_steps(scale) = ruler else return 2 * (to - from)
  (some(low), some(high)) = (places[Int(scale)][from], places[Int(scale)][to]) else panic("no key")
  high - low
}

// There's no key inside a scale's semitone, and there are two inside a harmonic minor's widest
// step.
pub fn keys_above(ruler: Ruler, from: Int, halves: Int) -> List<Int> {
  :scale_steps(scale) = ruler else return [from + halves / 2]
  place = places[Int(scale)][from] else return []
  ladders[Int(scale)].get(place + halves) else []
}

// It's none unless the steps lead to just one key.
pub fn key_above(ruler: Ruler, from: Int, halves: Int) -> Int? {
  [key] = keys_above(ruler, from, halves) else return none
  key
}

pub fn steps(ruler: Ruler, phrase: [Note]) -> List<Int> {
  List.filled_by(phrase.size - 1, i => interval(ruler, phrase[i].pitch, phrase[i + 1].pitch))
}

// The lengths of the notes, and then of the rests between them.
pub fn rhythm(phrase: [Note], times: Int) -> List<Int> {
  rests =
    List.filled_by(phrase.size - 1, i => phrase[i + 1].start - phrase[i].start - phrase[i].length)
  phrase.map(note => note.length * times) + rests.map(rest => rest * times)
}

// Of the changes that fit, this prefers one that's the right way up, and then one in semitones.
pub fn plainest_change(scale: Scale, a: [Note], b: [Note]) -> Change? {
  if rhythm(a, b[0].length) != rhythm(b, a[0].length) { return none }
  stretch = Stretch { from: a[0].length, to: b[0].length }
  for sign in [1, -1] {
    for ruler in [Ruler.semitones, :scale_steps(scale)] {
      halves = interval(ruler, a[0].pitch, b[0].pitch)

      // A passage that has either of two keys in one step only matches in semitones.
      if (a + b).any(note => keys_above(ruler, note.pitch, 0).size > 1) { continue }

      if halves % 2 == 0 and steps(ruler, a).map(step => sign * step) == steps(ruler, b) {
        return Change { ruler, is_mirrored: sign < 0, shift: i16(halves / 2), stretch }
      }
    }
  }

  none
}

fn every_match(notes: [Note], scale: Scale, shortest: Int) -> List<Echo> {
  var all = List<Echo>()
  for a in 0..notes.size {
    for b in a..notes.size {
      for size in shortest..=min(b - a, notes.size - b) {
        change = plainest_change(scale, notes[a..a + size], notes[b..b + size]) else continue
        all.push(Echo { first: a, second: b, size, change })
      }
    }
  }

  all
}

fn hides(outer: Echo, inner: Echo) -> Bool {
  spare = outer.size - inner.size
  spare > 0
    and 0 <= inner.first - outer.first <= spare
    and 0 <= inner.second - outer.second <= spare
}

pub fn outermost_matches(notes: [Note], scale: Scale, shortest: Int) -> List<Echo> {
  all = every_match(notes, scale, shortest)
  all.filter(inner => not all.any(outer => hides(outer, inner)))
}

// The notes from `first` up to `end` are whole playings of `size` notes.
data Run { first: Int, end: Int, size: Int }

// The first notes of phrases, from which a figure of this size is counted whatever else repeats.
fn settled_starts(repeats: [(Int, Int)], marks: [Size], size: Int) -> List<Int> {
  var settled = List<Int>()
  for start in [0] + marks {
    is_clear = settled.all(earlier => earlier + size <= start)
    if is_clear and repeats.has((start, size)) { settled.push(start) }
  }

  settled
}

// Follows each run to its end before looking for the next, and takes shorter figures first.
fn runs(notes: [Note], scale: Scale, marks: [Size]) -> List<Run> {
  repeats = every_match(notes, scale, 3)
    .filter(found => found.second == found.first + found.size)
    .map(found => (Int(found.first), Int(found.size)))

  var found = List<Run>()
  for size in 3..=notes.size / 2 {
    settled = settled_starts(repeats, marks, size)
    allowed = repeats.filter(((first, _)) => not settled.any(start => 0 < start - first < size))
    var at = 0
    while at < notes.size {
      is_off_the_count = found.any(run => {
        run.first < at
          and at + 2 * size <= run.end
          and size % run.size == 0
          and (at - run.first) % run.size != 0
      })

      if settled.has(at) or (allowed.has((at, size)) and not is_off_the_count) {
        first = at
        while allowed.has((at, size)) { at += size }
        found.push(Run { first, end: at + size, size })
      }

      at += 1
    }
  }

  found
}

pub fn arches(notes: [Note], scale: Scale, shortest: Int, marks: [Size] = []) -> List<Echo> {
  counted = runs(notes, scale, marks)
  outermost_matches(notes, scale, shortest).filter(found => {
    found.second > found.first + found.size or counted.any(run => {
      run.size == found.size
        and run.first <= found.first
        and found.second < run.end
        and (found.first - run.first) % run.size == 0
    })
  })
}

// What a teacher says of a phrase. Its first `size` notes are those of the earlier phrase `like`,
// under `change`. An original is like nothing but itself.
pub type Role = original | variant | returning
pub data Verdict { role: Role, letter: Int, primes: Int, like: Int, size: Int, change: Change }

fn as_return(earlier: [Verdict], phrases: [List<Note>], scale: Scale) -> Verdict? {
  phrase = phrases[earlier.size]
  for like, part in earlier {
    if part.role == :returning or phrases[like].size != phrase.size { continue }
    change = plainest_change(scale, phrases[like], phrase) else continue
    return Verdict { ..part, role: :returning, like, size: phrase.size, change }
  }

  none
}

fn as_variant(earlier: [Verdict], phrases: [List<Note>], scale: Scale) -> Verdict? {
  phrase = phrases[earlier.size]
  for size in reverse max(4, phrase.size.ceil_div(3))..=phrase.size {
    for like, part in earlier {
      if part.role != :original
          or not phrases[like].size.ceil_div(3) <= size <= phrases[like].size {
        continue
      }

      change = plainest_change(scale, phrases[like][..size], phrase[..size]) else continue
      primes = 1 + earlier.count(other => other.role == :variant and other.like == like)
      return Verdict { role: :variant, letter: part.letter, primes, like, size, change }
    }
  }

  none
}

pub fn verdicts(phrases: [List<Note>], scale: Scale) -> List<Verdict> {
  var said = List<Verdict>()
  for index, phrase in phrases {
    letter = said.count(earlier => earlier.role == :original)
    original = Verdict {
      role: :original,
      letter,
      primes: 0,
      like: index,
      size: phrase.size,
      change: Change {},
    }

    said.push(as_return(said, phrases, scale) else (as_variant(said, phrases, scale) else original))
  }

  said
}
