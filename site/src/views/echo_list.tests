import test_tabs { css, open_tab, wait }
import ../examples
import ../fixtures {
  SilentSpeaker, attributes, higher, last_played, open_tune, study_tune, upside_down,
}
import ../speaker { Speaker }

with test_tabs, Speaker = SilentSpeaker {}

test "the table lists each arch, and plays it from the keyboard" {
  tab = open_tune(study_tune)
  expect tab.texts(css("tbody tr:has(.hear)")) == [
    "2 semitones higher bar 1 bar 2 4 notes",
    "Upside down, starting 1 octave higher, twice as slow bar 1 bar 4 4 notes",
    "Upside down, starting 10 semitones higher, twice as slow bar 2 bar 4 4 notes",
  ]

  tab.press_in("Hear {higher}", "enter")
  wait(50ms)
  expect last_played().filter(tone => tone.1 == 0.0) == [(60, 0.0), (62, 0.0)]
  tab.hover("Hear {upside_down}")
  expect attributes(tab, ".arch.featured", "aria-label") == [upside_down]
  tab.type("Notes", "C")
  expect tab.is_visible("There are no arches to list.")
}

test "the table shows the whole of a place that's past the hundredth note" {
  set_time_limit(120s)
  tab = open_tab("/")
  tab.click("New tune")
  tab.paste("Notes", examples.minuet.text.replace("|", " "))
  expect not tab.overflows_horizontally(css("td", text: "notes 113–121"))
}

test "nothing in the table is cut off, even with the widest numbers, in any window" {
  set_time_limit(120s)
  tab = open_tab("/")
  tab.click("New tune")
  tab.paste("Notes", each("C E D G ", "C | E | D | G | ").repeat(50))
  for width in [360, 700, 1000, 1280] {
    tab.resize(width, 800)
    expect not tab.overflows_horizontally(css("td"))
    expect tab.bounding_box(css("table")).width <= tab.bounding_box(css(":has(> table)")).width
  }
}
