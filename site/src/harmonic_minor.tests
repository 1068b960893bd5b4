// The harmonic minor scales, on the page and in the analysis.
import test_tabs { BrowserTab, css, wait }
import ./analysis { Analysis }
import ./fixtures {
  SilentSpeaker, arches, attributes, caption, fold, last_played, last_tones, numbers, open_tune,
}
import ./music/score
import ./speaker { Speaker }
import ./words

with test_tabs, Speaker = SilentSpeaker {}

const sequence = "A4/8 B C5 A4/4 | G#4/8 A B G#/4 |"
const step_lower = "Bar 1 to bar 2: 1 scale step lower"

fn guessed(tab: BrowserTab) -> Text { tab.texts(css("option"))[0] }

test "the menu ends with the twelve harmonic minors" {
  keys = ["A", "E", "D", "B", "G", "F♯", "C", "C♯", "F", "G♯", "B♭", "D♯"]
  expect open_tune("").texts(css("option"))[13..] == keys.map(key => "{key} harmonic minor")
}

test "a sequence through the raised seventh has its arch and folds, but not in the natural minor" {
  tab = open_tune(sequence)
  expect guessed(tab) == "A harmonic minor (guessed)" and arches(tab) == [step_lower]
  fold(tab)
  expect caption(tab) == "8 notes folded down to 4, in 1 part"
  tab.click("Unfold")
  tab.type("Scale", "C major / A minor")
  expect arches(tab) == [] and caption(tab) == "8 notes, 0 echoes"
}

test "it sounds the same in either scale" {
  tab = open_tune(sequence)
  tab.click("Play")
  harmonic = last_tones()
  expect harmonic.map(tone => Int(tone.pitch)) == [69, 71, 72, 69, 68, 69, 71, 68]
  wait(3s)
  tab.type("Scale", "C major / A minor")
  tab.click("Play")
  expect Speaker.play.calls.size == 2 and last_tones() == harmonic
}

test "Hava Nagila opens with one phrase, played three times" {
  tab = open_tune("E4/4 E/4. G#/8 F E ; | G#/4 G#/4. B/8 A G# ; | A/4 A/4. C5/8 B4 A |")
  expect guessed(tab) == "A harmonic minor (guessed)"
  expect caption(tab) == "15 notes, 3 echoes. Form: a a a"
  expect arches(tab).sorted() == [
    "Bar 1 to bar 2: 2 scale steps higher",
    "Bar 1 to bar 3: 3 scale steps higher",
    "Bar 2 to bar 3: 1 scale step higher",
  ]

  expect attributes(tab, ".piece", "aria-label")[2] == "Bar 3: part a, 3 scale steps higher"
  fold(tab)
  expect caption(tab) == "15 notes folded down to 5, in 1 part"

  // Each layer is lifted by 5.
  (xs, ys) = (numbers(tab, ".note", "x"), numbers(tab, ".note", "y"))
  expect xs[5..10] == xs[..5] and xs[10..] == xs[..5]
  expect ys[5..10] == ys[..5].map(y => y - 5.0) and ys[10..] == ys[..5].map(y => y - 10.0)
}

test "a phrase can be upside down in a harmonic minor" {
  tab = open_tune("G4/4 A Bb D5 G4/2 F# Eb C")
  expect guessed(tab) == "G harmonic minor (guessed)"
  expect arches(tab) == ["Notes 1–4 to notes 5–8: upside down in the scale, twice as slow"]
}

test "a scale that's chosen finds an arch that the guess doesn't" {
  tab = open_tune("E4/4 D# E G# | D C# D F")
  expect guessed(tab) == "A major / F♯ minor (guessed)" and arches(tab) == []
  tab.type("Scale", "A harmonic minor")
  expect arches(tab) == [step_lower]
}

test "phrases that differ by F♯ and G are each played and drawn on their own keys" {
  tab = open_tune("E4/4 D# E G# ; | G# F# G# B ; | G# G G# B")
  drawn = numbers(tab, ".note", "y")
  tab.type("Scale", "A harmonic minor")
  expect arches(tab) == []
  expect numbers(tab, ".note", "y") == drawn and drawn[9] < drawn[5]
  for (phrase, key) in [("Bar 2: part b", 66), ("Bar 3: part c", 67)] {
    tab.click("{phrase}, the original")
    expect last_played().map(tone => tone.0) == [68, key, 68, 71]
  }
}

fn open_in_a_harmonic(text: Str) -> BrowserTab {
  tab = open_tune(text)
  tab.type("Scale", "A harmonic minor")
  tab
}

test "a repeated note doesn't pass for a rising one" {
  tab = open_in_a_harmonic("C#5/4 C# D E ; | F#4 G G# A |")
  expect arches(tab) == [] and caption(tab) == "8 notes, 0 echoes. Form: a b"
}

test "phrases that differ between F and G♯ are different parts, and the kit counts all their notes" {
  tab = open_tune("E4/4 D# E G# ; | G# F# G# B ; | G# G G# B ; | C5 F F C | A4/1")
  expect guessed(tab) == "A harmonic minor (guessed)" and arches(tab) == []
  expect caption(tab) == "17 notes, 0 echoes. Form: a b c d"
  fold(tab)
  expect caption(tab) == "17 notes folded down to 17, in 4 parts"
}

test "a match in scale steps stops short of F♯, which is then a variant's own note" {
  tab = open_in_a_harmonic("A4/4 B C5 D C# D ; | D4 E F G# F# G# |")
  expect tab.texts(css("tbody tr:has(.hear)")) == ["4 scale steps lower bar 1 bar 2 4 notes"]
  expect arches(tab) == ["Bar 1 to bar 2: 4 scale steps lower"]
  expect attributes(tab, ".piece", "aria-label")[1]
    == "Bar 2: part a′, the first 4 notes of a, 4 scale steps lower, then 2 of its own"
  fold(tab)
  expect caption(tab) == "12 notes folded down to 8, in 2 parts"
  expect tab.count(css(".note")) == 12 and tab.count(css(".note.own")) == 2
}

test "only a harmonic minor has a raised seventh" {
  expect Analysis(score.read("A4/8 B C5/4 | G4/8 A B/4"), :c, 3).echoes.size == 1
  expect Analysis(score.read("A4/8 B C5/4 | G#4/8 A B/4"), :c, 3).echoes.size == 0
  expect Analysis(score.read("A4/8 B C5/4 | G#4/8 A B/4"), :a_harmonic, 3).echoes.size == 1
}

// The names of the arches in A harmonic minor, which leaps over F♯ and G.
fn harmonic_names(text: Str) -> List<Text> {
  Analysis(score.read(text), :a_harmonic, 4).echoes.map(found => words.change_name(found.change))
}

test "neither key between a harmonic minor's sixth and seventh is a step along it" {
  key = each("F#", "G")
  expect harmonic_names("E D# E G# | G# {key} G# B") == []
  expect harmonic_names("G# {key} G# B | E D# E G#") == []
  expect harmonic_names("A G E C | E {key} A C5") == []
}

test "a passage with F♯ or G doesn't match in scale steps" {
  expect harmonic_names(
    each("C#4/4 C# C# C# | F# G F# G", "F#4/4 F# F# F# | F# G F# G", "C5/4 A4 F# E | C5 A4 G E")
  ) == []
}

test "it still matches in semitones, and other notes outside the scale are still halfway" {
  expect harmonic_names("E4/4 F# G# A | B C#5 D# E") == ["7 semitones higher"]
  expect harmonic_names("E4/4 F# G# A | E5 F# G# A") == ["1 octave higher"]
  expect harmonic_names("E4/4 D# E G# | D C# D F") == ["1 scale step lower"]
}

test "neither of them is called the same as the other, or octaves from it" {
  expect harmonic_names(
    each(
      "G# F# G# B | G# G G# B",
      "G# G G# B | G#/2 F# G# B",
      "G# F# G# B | G#5 G G# B",
      "G G# A C5 | F#2 G# A C3",
      "F# G# A C5 | G4 F E C",
      "F# G# A C5 | G5 F E C",
      "F# G# A C5 | F#5 F E C",
    )
  ) == []
}

test "both kits keep and count whichever of them a phrase has" {
  tune = score.read("E D# E G# ; G# F# G# B ; G# G G# B ; G# G G# B C ; G# F# G# B D")
  found = Analysis(tune, :a_harmonic, 4)
  phrases = found.form else panic("it isn't marked")
  expect words.form_name(phrases) == "a b c c′ b′" and phrases.kept_size() == 14
  expect phrases.unfold() == tune.notes
  expect found.kit.kept_size() == 13 and found.kit.unfold() == tune.notes
}
