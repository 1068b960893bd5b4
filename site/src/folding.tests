import test_tabs { BrowserTab, css, wait }
import ./fixtures {
  SilentSpeaker, attributes, caption, caption_detail, higher, last_played, numbers, open_folded,
  open_tune, tune_with_ending,
}
import ./speaker { Speaker }

with test_tabs, Speaker = SilentSpeaker {}

fn drawn_notes(tab: BrowserTab) -> List<List<F64>> {
  ["x", "y", "width"].map(name => numbers(tab, ".note", name))
}

test "folding stacks each echo on its original, in the same shape" {
  tab = open_folded()
  expect attributes(tab, ".part", "aria-label")
    == ["Part a: 4 notes, used 3 times", "Part b: 2 notes, used 1 time"]
  expect tab.texts(css(".part text")) == ["a", "×3", "b", "×1"]
  expect caption(tab) == "14 notes folded down to 6, in 2 parts"
  expect tab.count(css(".arch")) == 0

  (xs, ys) = (numbers(tab, ".note", "x"), numbers(tab, ".note", "y"))
  expect xs[..4] == xs[4..8] and xs[..4] == xs[8..12]
  expect ys[..4].map(y => y - 10.0) == ys[8..12]
  expect ys[3] < ys[1] < ys[2] < ys[0]
}

test "unfolding puts every note back, even after a change of mind halfway" {
  tab = open_tune(tune_with_ending)
  before = drawn_notes(tab)
  tab.click("Fold")
  wait(each(700ms, 2s))
  expect numbers(tab, ".note", "x") != before[0]
  tab.click("Unfold")
  wait(2s)
  expect drawn_notes(tab) == before
  expect tab.count(css(".arch")) == 3 and tab.count(css(".part")) == 0
}

test "the strip spells the tune, and plays each piece as it's changed" {
  tab = open_tune(tune_with_ending)
  expect attributes(tab, ".piece", "aria-label") == [
    "Bar 1: part a, the original",
    "Bar 2: part a, 2 semitones higher",
    "Bar 4: part a, upside down, starting 1 octave higher, twice as slow",
    "Bar 5: part b, the original",
  ]

  tab.click("Bar 2: part a, 2 semitones higher")
  wait(100ms)
  expect last_played() == [(62, 0.0), (66, 0.25), (64, 0.5), (69, 0.75)]
  expect caption(tab) == "Bar 2: part a, 2 semitones higher"
  expect caption_detail(tab) == "D4 F♯4 E4 A4"
}

test "a part plays its original, and shows where it's used" {
  tab = open_folded()
  tab.click("Part a: 4 notes, used 3 times")
  wait(100ms)
  expect last_played().map(tone => tone.0) == [60, 64, 62, 67]
  expect tab.texts(css(".piece.pointed")) == ["a", "a", "a"]
  tab.press_in("Part b: 2 notes, used 1 time", "enter")
  wait(100ms)
  expect last_played() == [(64, 0.0), (60, 1.0)]
}

test "the folded tune still plays, and follows what's typed" {
  tab = open_folded()
  tab.click("Play")
  wait(1.5s)
  expect tab.texts(css(".part.lit .letter")) == ["a"]
  tab.type("Notes", "C D")
  expect attributes(tab, ".part", "aria-label") == ["Part a: 2 notes, used 1 time"]
  tab.type("Notes", "")
  tab.click("Unfold")
  expect tab.is_disabled("Fold")
}

test "choosing an arch from the table opens the tune" {
  tab = open_folded()
  tab.click("Hear {higher}")
  expect attributes(tab, ".arch.lit", "aria-label") == [higher]
  tab.click("Fold")
  expect tab.count(css(".part")) == 2
}
