import test_tabs { css }
import ../fixtures { arches, attributes, caption, numbers, open_tune }

with test_tabs

test "Happy Birthday's bars are numbered as they're printed, all over the page" {
  tab = open_tune("G4/8. G/16 | A/4 G C5 | B4/2 G/8. G/16 | A/4 G D5 | C/2")
  arch = "Bars 0–1 to bars 2–3: the same"
  expect arches(tab) == [arch]
  expect tab.texts(css(".bar-number")) == ["1", "2", "3", "4"]
  expect numbers(tab, ".bar-number", "x")[0] == numbers(tab, ".note", "x")[2] + 4.0
  expect tab.count(css(".bar-line")) == 5
  expect tab.texts(css("tbody tr:has(.hear)")) == ["The same bars 0–1 bars 2–3 4 notes"]
  tab.hover("Hear {arch}")
  expect caption(tab) == arch

  pieces = attributes(tab, ".piece", "aria-label")
  expect pieces.map(label => label.cut(':').0) == ["Bars 0–1", "Bars 1–2", "Bars 2–3", "Bars 3–4"]
  tab.hover(pieces[0])
  expect caption(tab) == "Bars 0–1: part a, the original"
}

test "a first bar that's filled with a rest isn't an upbeat" {
  text = "G3/4 | C4/8 E D/4 G/2 | C/8 E D/4 G/2 |"
  tab = open_tune(text)
  expect arches(tab) == ["Bar 1 to bar 2: the same"]
  expect attributes(tab, ".piece", "aria-label")[0] == "Bar 0: part a, the original"
  tab.type("Notes", "R/2. {text}")
  expect arches(tab) == ["Bar 2 to bar 3: the same"]
}

test "a first bar becomes an upbeat as soon as the second is longer" {
  tab = open_tune("G3/4 | C4/8 E")
  expect tab.texts(css(".bar-number")) == ["1", "2"]
  tab.type("Notes", "G3/4 | C4/8 E D")
  expect tab.texts(css(".bar-number")) == ["1"]
  expect numbers(tab, ".bar-number", "x") == [numbers(tab, ".note", "x")[1] + 4.0]
}

test "the numbers under the notes agree with the labels, even where only some of them fit" {
  set_time_limit(120s)
  tab = open_tune("")
  for (opening, first_number) in [("G/8", 0), ("R/8 G", 0), ("R/4. G/8", 1), ("G/1", 1)] {
    for (bars, step) in [(3, 1), (44, 2)] {
      // Each bar has one note, which ends it.
      tab.type("Notes", "")
      tab.paste("Notes", "{opening} | C/2{" | C".repeat(bars - 1)}")
      note_xs = numbers(tab, ".note", "x")
      shown = tab.texts(css(".bar-number"))
      expect shown
        == List.filled_by((first_number + bars).ceil_div(step), index => "{1 + index * step}")
      for index, x in numbers(tab, ".bar-number", "x") {
        expect shown[index] == "{first_number + note_xs.count(note_x => note_x < x - 4.0)}"
      }

      for index, label in attributes(tab, ".piece", "aria-label") {
        x = numbers(tab, ":nth-child({index + 1} of .piece) > rect", "x")[0]
        first_bar = label.cut(':').0.cut_text("–").0.cut(' ').1
        expect first_bar == "{first_number + note_xs.count(note_x => note_x < x)}"
      }
    }
  }
}
