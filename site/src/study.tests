import test_tabs { css, wait }
import ./examples
import ./fixtures {
  SilentSpeaker, arches, attributes, caption, caption_detail, click_at, higher, last_played,
  numbers, open_tune, study_tune, upside_down,
}
import ./speaker { Speaker }

with test_tabs, Speaker = SilentSpeaker {}

test "clicking an arch plays both ends together, and then they can be heard in turn" {
  tab = open_tune(study_tune)
  click_at(tab, 620.0, 20.0)
  wait(700ms)
  expect last_played()
    == [(60, 0.0), (64, 0.25), (62, 0.5), (67, 0.75), (72, 0.0), (68, 0.5), (70, 1.0), (65, 1.5)]
  expect numbers(tab, ".note.sounding", "x") == [140, 860]
  expect attributes(tab, ".arch.lit", "aria-label") == [upside_down]
  tab.click("In turn")
  wait(50ms)
  expect last_played()[3..5] == [(67, 0.75), (72, 1.5)]
  tab.click("Together")
  expect last_played()[3..5] == [(67, 0.75), (72, 0.0)]
  tab.click("Let go of this arch")
  expect tab.count(css(".passage, .playhead")) == 0 and not tab.is_visible("In turn")
}

test "a sequence has its arches on its bars, and the last plays the last two" {
  tab = open_tune("E5/4 F/8 E D C | D/4 E/8 D C B4 | C5/4 D/8 C B4 A | B/4 C5/8 B4 A G |")
  expect arches(tab) == [
    "Bars 1–2 to bars 3–4: 2 scale steps lower",
    "Bar 1 to bar 2: 1 scale step lower",
    "Bar 3 to bar 4: 1 scale step lower",
  ]

  click_at(tab, 1100.0, 230.0)
  wait(50ms)
  expect caption(tab) == "Bar 3 to bar 4: 1 scale step lower"
  expect caption_detail(tab) == "C5 D5 C5 B4 A4 → B4 C5 B4 A4 G4"
  expect last_played()[..5] == [(72, 0.0), (74, 0.5), (72, 0.75), (71, 1.0), (69, 1.25)]
  expect last_played()[5..] == [(71, 0.0), (72, 0.5), (71, 0.75), (69, 1.0), (67, 1.25)]
}

test "an arch interrupts the tune, which keeps its place" {
  tab = open_tune(study_tune)
  tab.click("Play")
  wait(1.2s)
  expect caption(tab) == higher
  click_at(tab, 620.0, 20.0)
  wait(200ms)
  tab.click("Play")
  wait(50ms)
  expect last_played().map(tone => tone.0) == [62, 66, 64, 69, 72, 68, 70, 65]
}

test "the legend counts each kind, and hides it" {
  tab = open_tune(study_tune)
  expect tab.texts(css(".legend button"))
    == ["The same 0", "Higher or lower 1", "Slower or faster 0", "Upside down 2"]
  tab.click("Upside down 2")
  expect arches(tab) == [higher]
  tab.click("Higher or lower 1")
  expect caption_detail(tab) == "They’re all hidden. Press a color above to show them."
  tab.click("Upside down 2")
  expect tab.count(css(".arch")) == 2
}

test "the page says when it leaves out the shorter arches" {
  tab = test_tabs.open_tab("/")
  tab.type("Shortest echo", "3")
  expect tab.count(css(".arch")) == 120
  expect tab.attribute(css(".arch:first-child"), "aria-label") == "Bars 1–6 to bars 9–14: the same"
  expect caption_detail(tab)
    == "Only the longest 120 are shown. Raise the shortest echo to thin them out."
}

test "the table lists each arch, and plays it from the keyboard" {
  tab = open_tune(study_tune)
  expect tab.texts(css("tbody tr:has(.hear)")) == [
    "2 semitones higher bar 1 bar 2 4 notes",
    "Upside down, starting 1 octave higher, twice as slow bar 1 bar 4 4 notes",
    "Upside down, starting 10 semitones higher, twice as slow bar 2 bar 4 4 notes",
  ]

  tab.press_in("Hear {higher}", "enter")
  wait(50ms)
  expect last_played().filter(tone => tone.1 == 0.0) == [(60, 0.0), (62, 0.0)]
  tab.hover("Hear {upside_down}")
  expect attributes(tab, ".arch.featured", "aria-label") == [upside_down]
  tab.type("Notes", "C")
  expect tab.is_visible("There are no arches to list.")
}

test "the table shows the whole of a place that's past the hundredth note" {
  set_time_limit(120s)
  tab = test_tabs.open_tab("/")
  tab.click("New tune")
  tab.paste("Notes", examples.minuet.text.replace("|", " "))
  expect not tab.overflows_horizontally(css("td", text: "notes 113–121"))
}

test "nothing in the table is cut off, even with the widest numbers, in any window" {
  set_time_limit(120s)
  tab = test_tabs.open_tab("/")
  tab.click("New tune")
  tab.paste("Notes", each("C E D G ", "C | E | D | G | ").repeat(50))
  for width in [360, 700, 1000, 1280] {
    tab.resize(width, 800)
    expect not tab.overflows_horizontally(css("td"))
    expect tab.bounding_box(css("table")).width <= tab.bounding_box(css(":has(> table)")).width
  }
}
