// What a musician means by a match, told in the steps and rests between neighboring notes. This is
// what judges `Change.turns` and `Scale.rung`, so its definitions must never call the code.
import ./change { Change, Ruler, Stretch }
import ./echo { Echo }
import ./note { Note, Pitch }
import ./scale { Scale }

// A flat counts as minus one.
spec fn sharps(scale: Scale) -> Int {
  match scale {
    :d_flat | :b_flat_harmonic => -5
    :a_flat | :f_harmonic => -4
    :e_flat | :c_harmonic => -3
    :b_flat | :g_harmonic => -2
    :f | :d_harmonic => -1
    :c | :a_harmonic => 0
    :g | :e_harmonic => 1
    :d | :b_harmonic => 2
    :a | :f_sharp_harmonic => 3
    :e | :c_sharp_harmonic => 4
    :b | :g_sharp_harmonic => 5
    :f_sharp | :d_sharp_harmonic => 6
  }
}

// The white keys are seven fifths in a row, from F to B. Each sharp moves that row along by one.
// A harmonic minor sharpens the third in the row, which moves it seven fifths on.
spec fn is_in_scale(scale: Scale, pitch: Int) -> Bool {
  fifths_above_f = 7 * pitch + 1
  place = (fifths_above_f - sharps(scale)).floor_mod(12)
  if scale.is_harmonic { (place < 7 and place != 2) or place == 2 + 7 } else { place < 7 }
}

// A key outside the scale is halfway, but only if the keys on both sides of it are in the scale.
// Any other can only be counted in semitones.
spec fn is_counted(ruler: Ruler, pitch: Int) -> Bool {
  :scale_steps(scale) = ruler else return true
  is_in_scale(scale, pitch) or (is_in_scale(scale, pitch - 1) and is_in_scale(scale, pitch + 1))
}

// It's half a step to leave a note of the scale, and half a step to reach one.
spec fn halves_into(scale: Scale, pitch: Int) -> Int {
  (if is_in_scale(scale, pitch - 1) { 1 } else { 0 })
    + (if is_in_scale(scale, pitch) { 1 } else { 0 })
}

// Walks up the keyboard, counting halves of a scale step.
spec fn halves_up(scale: Scale, low: Int, high: Int) -> Int {
  decreases max(high - low, 0)

  if high <= low { return 0 }
  halves_up(scale, low, high - 1) + halves_into(scale, high)
}

// How far the tune moves, in halves of the ruler's step. A fall is negative.
spec fn rise(ruler: Ruler, from: Pitch, to: Pitch) -> Int {
  match ruler {
    :semitones => 2 * (to - from)
    :scale_steps(scale) => halves_up(scale, from, to) - halves_up(scale, to, from)
  }
}

spec fn step_into(notes: [Note], index: Int, ruler: Ruler) -> Int {
  require 1 <= index < notes.size

  rise(ruler, notes[index - 1].pitch, notes[index].pitch)
}

spec fn rest_before(notes: [Note], index: Int) -> Int {
  require 1 <= index < notes.size

  notes[index].start - (notes[index - 1].start + notes[index - 1].length)
}

// The echo takes the same step as its phrase, or just the opposite one if it's mirrored, and its
// rest and its length are in the change's ratio.
spec fn goes_on_alike(notes: [Note], index: Int, echo_index: Int, change: Change) -> Bool {
  require 1 <= index < notes.size and 1 <= echo_index < notes.size

  step = step_into(notes, index, change.ruler)
  step_into(notes, echo_index, change.ruler) == (if change.is_mirrored { -step } else { step })
    and is_in_ratio(rest_before(notes, index), rest_before(notes, echo_index), change.stretch)
    and is_in_ratio(notes[index].length, notes[echo_index].length, change.stretch)
    and is_counted(change.ruler, notes[index].pitch)
    and is_counted(change.ruler, notes[echo_index].pitch)
    and (change.is_mirrored or has_true_octaves(notes[index], notes[echo_index], change))
}

// A move along the scale by whole octaves, or by nothing, is twelve keys for each octave.
spec fn has_true_octaves(note: Note, echo: Note, change: Change) -> Bool {
  if change.ruler is :scale_steps(_) and change.shift % 7 == 0 {
    echo.pitch - note.pitch == 12 * (change.shift / 7)
  }
}

spec fn is_in_ratio(ticks: Int, echo_ticks: Int, stretch: Stretch) -> Bool {
  echo_ticks * stretch.from == ticks * stretch.to
}

// The second end's first note is as high and as long as the change says, and the two go on alike.
pub spec fn is_true_echo(notes: [Note], found: Echo) -> Bool {
  Echo { first, second, size, change } = found
  if size < 1 or first + size > second or second + size > notes.size { return false }
  rise(change.ruler, notes[first].pitch, notes[second].pitch) == 2 * change.shift
    and is_counted(change.ruler, notes[first].pitch)
    and is_counted(change.ruler, notes[second].pitch)
    and has_true_octaves(notes[first], notes[second], change)
    and is_in_ratio(notes[first].length, notes[second].length, change.stretch)
    and every i in 1..size { goes_on_alike(notes, first + i, second + i, change) }
}

// So every claim that speaks of a match is about just these, with none added and none left out.
pub proof fn is_what_the_search_means(notes: [Note], found: Echo) {
  require found.size >= 1
  claim echo.is_exact(notes, found) == is_true_echo(notes, found)
  decreases found.size

  Echo { first, second, size, change } = found
  if first + size > second or second + size > notes.size { return }
  if size == 1 {
    heights_measure_rise(change.ruler, notes[first].pitch, notes[second].pitch)
    return
  }

  // If all the notes before it match, the last one does just when its step, length and rest do.
  shorter = Echo { ..found, size: size - 1 }
  (last, echo_last) = (first + size - 1, second + size - 1)
  is_what_the_search_means(notes, shorter)
  if echo.is_exact(notes, shorter) { next_note(notes, first, second, last, echo_last, change) }
}

proof fn next_note(
  notes: [Note],
  first: Int,
  second: Int,
  index: Int,
  echo_index: Int,
  change: Change,
) {
  require 0 <= first < index < notes.size and 0 <= second < echo_index < notes.size
  require change.turns(notes[first], notes[index - 1], notes[second], notes[echo_index - 1])
  claim change.turns(notes[first], notes[index], notes[second], notes[echo_index])
    == goes_on_alike(notes, index, echo_index, change)

  // At each end, the step is the difference between two heights.
  heights_measure_rise(change.ruler, notes[index - 1].pitch, notes[index].pitch)
  heights_measure_rise(change.ruler, notes[echo_index - 1].pitch, notes[echo_index].pitch)
}

proof fn heights_measure_rise(ruler: Ruler, from: Pitch, to: Pitch) {
  claim rise(ruler, from, to) * ruler.step() == 2 * (ruler.height(to) - ruler.height(from))

  if ruler is :scale_steps(scale) { rungs_are_halves(scale, min(from, to), max(from, to)) }
}

proof fn rungs_are_halves(scale: Scale, low: Pitch, high: Pitch) {
  require low <= high
  claim halves_up(scale, low, high) == scale.rung(high) - scale.rung(low)

  if low < high {
    rungs_are_halves(scale, low, high - 1)
    next_rung(scale, high)
  }
}

proof fn next_rung(scale: Scale, pitch: Pitch) {
  claim scale.rung(pitch) - scale.rung(pitch - 1) == halves_into(scale, pitch)
}
