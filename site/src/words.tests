import ./analysis { Analysis }
import ./examples
import ./music/change { Ruler }
import ./music/echo
import ./music/samples { Song, Variations, Winding }
import ./music/scale { Scale }
import ./music/score
import ./student

// The change that's found between two phrases of three notes, in C major.
fn change_between(phrase: Str, answer: Str) -> Change {
  echo.find(score.read("{phrase} {answer}").notes, :c, 3)[0].change
}

test "a change's name says all that it does" {
  (answer, name, kind) = each(
    ("C D E", "the same", Kind.same),
    ("C# D# F", "1 semitone higher", Kind.moved),
    ("G3 A B", "5 semitones lower", Kind.moved),
    ("G A B", "7 semitones higher", Kind.moved),
    ("C6 D E", "2 octaves higher", Kind.moved),
    ("E F G", "2 scale steps higher", Kind.moved),
    ("C/2 D E", "twice as slow", Kind.stretched),
    ("C/16 D E", "4 times as fast", Kind.stretched),
    ("D/4. E F", "1 scale step higher, 3/2 times as slow", Kind.stretched),
    ("C Bb3 Ab", "upside down", Kind.mirrored),
    (
      "C5/8 B4 A",
      "upside down in the scale, starting 1 octave higher, twice as fast",
      Kind.mirrored,
    ),
  )

  expect change_name(change_between("C D E", answer)) == name
  expect kind_of(change_between("C D E", answer)) == kind
}

fn check_labels(tune: Score, scale: Scale) {
  for found in echo.find(tune.notes, scale, 3) {
    expect student.is_true(echo_name(tune, found), tune.notes, scale)
  }
}

test "an arch's label is enough to work out its second end" (variations: Variations) {
  check_labels(Score { notes: variations.notes() }, variations.scale)
}

test "that goes for the examples too, whichever scale is chosen" {
  notes = score.read(examples.all[each(0..examples.all.size)].text).notes
  for scale in Scale.all { check_labels(Score { notes }, scale) }
}

test "a piece's label is enough to work it out from its part" (variations: Variations) {
  (tune, scale) = (Score { notes: variations.notes() }, variations.scale)
  kit = Analysis(tune, scale, 3).kit
  rebuilt = usage.uses(kit).flat_map(use => {
    label = use_name(tune, use)
    (_, some(how)) = label.cut_text(": part {part_name(use.name)}, ") else panic("no part")
    part = kit.notes_in(use.piece.part)
    if how == "the original" { return part }
    student.work_out(part, how, scale, use.piece.start) else panic("can't play {label}")
  })

  expect rebuilt == tune.notes
}

fn phrase_labels(tune: Score, scale: Scale = :c) -> List<Text> {
  form = Analysis(tune, scale, 4).form else panic("it isn't marked")
  usage.uses(form).map(use => use_name(tune, use))
}

test "a variant's label says what it shares, and how many notes are its own" {
  tune = score.read("C4/4 E D G F C ; C E D G A/2 ; C5/8 A4 B F ; D4/2 F E A B/1")
  expect phrase_labels(tune) == [
    "Notes 1–6: part a, the original",
    "Notes 7–11: part a′, the first 4 notes of a, the same, then 1 of its own",
    "Notes 12–15: part a′′, the first 4 notes of a, upside down in the scale, starting 1 octave higher, twice as fast",
    "Notes 16–20: part a′, 1 scale step higher, twice as slow",
  ]
}

test "a note that's tied over a mark ends the phrase before it" {
  expect phrase_labels(score.read("; C4/4 E D G~;G;; R C5 E D G/2 ;"))
    == ["Notes 1–4: part a, the original", "Notes 5–8: part a, 1 octave higher"]
}

test "the phrases' labels take each note once, and are true of it" (song: Song) {
  for scale in [Scale.c, :d] {
    labels = phrase_labels(song.score(), scale: scale)
    expect student.follow_form(labels, song.score().notes, scale) == song.phrase_notes()
  }
}

test "labels are true of a tune that winds round a raised seventh" (winding: Winding) {
  tune = winding.score()
  check_labels(tune, :a_harmonic)
  expect student.follow_form(phrase_labels(tune, scale: :a_harmonic), tune.notes, :a_harmonic)
    == samples.phrases_of(tune)
}

test "every move that fits on a piano reads back from its name" {
  (ruler, steps_in_octave) = each((Ruler.semitones, 12), (Ruler.scale_steps(:d), 7))
  is_mirrored = each(false, true)
  (longer, shorter) = each((1, 1), (2, 3))
  for shift in -87..=87 {
    stretch = Stretch { from: shorter, to: longer }
    said = student.read(change_name(Change { ruler, is_mirrored, shift: i16(shift), stretch }), :d)
    expect said.mirror == if is_mirrored { some(ruler) } else { none }
    expect (said.longer, said.shorter) == (longer, shorter)

    // An octave is the same by either ruler.
    expect (said.ruler, said.rise)
      == if shift % steps_in_octave == 0 {
        (Ruler.semitones, shift / steps_in_octave * 12)
      } else {
        (ruler, shift)
      }
  }
}

test "a ratio reads back from its name, in its lowest terms" (stretch: Stretch) {
  said = student.read(change_name(Change { stretch }), :c)
  expect stretch.from * said.longer == stretch.to * said.shorter
  expect said.longer.gcd(said.shorter) == 1
}

test "a passage is placed by its bars, or else by its notes" {
  expect place(score.read("C D | E F | G"), 2, 2) == "bar 2"
  expect place(score.read("C D | E F | G"), 1, 4) == "bars 1–3"
  expect place(score.read("C D E F G"), 1, 3) == "notes 2–4"
}

test "a passage includes the bar that its last note is tied into" {
  tune = score.read("C/8 E D/4 G/2~ | G/1 | ".repeat(2))
  expect echo_name(tune, echo.find(tune.notes, :c, 4)[0]) == "Bars 1–2 to bars 3–4: the same"
}

// These tunes are typed a bar at a time, so the test knows the bars in which each note sounds.
type Beat = struck | held | silent
type Bar = List<Beat> where 1 <= it.size <= 3
type Bars = List<Bar> where 1 <= it.size <= 6

test "a place names the bars from a passage's first sound to its last" (
  bars: Bars,
  is_closed: Bool,
) {
  var text = "|", sounds_in = List<List<Int>>(), is_tied = false
  var beats_to_come = bars.flat_map(bar => bar)
  has_upbeat = bars.size > 1 and bars[0].size < bars[1].size
  for index, bar in bars {
    for beat in bar {
      _ = beats_to_come.remove(0)
      if beat == :silent {
        text.add(" R")
        continue
      }

      if not is_tied { sounds_in.push([]) }
      sounds_in[sounds_in.size - 1].push(if has_upbeat { index } else { index + 1 })
      is_tied = beats_to_come.first() == :held
      text.add(if is_tied { " C~" } else { " C" })
    }

    // The last bar line can be left off, but a tune with none at all is placed by its notes.
    if is_closed or index == 0 or index < bars.size - 1 { text.add(" |") }
  }

  tune = score.read(text)
  for first in 0..sounds_in.size {
    for size in 1..=sounds_in.size - first {
      heard = sounds_in[first..first + size].flat_map(numbers => numbers)
      (from, to) = (heard[0], heard[heard.size - 1])
      expect place(tune, first, size) == if from == to { "bar {from}" } else { "bars {from}–{to}" }
    }
  }
}

test "parts don't run out of names" {
  expect [letter_name(0), letter_name(25), letter_name(26), letter_name(53)]
    == ["a", "z", "aa", "bbb"]
  expect part_name(Name { letter: 27, primes: 3 }) == "bb′′′"
}
