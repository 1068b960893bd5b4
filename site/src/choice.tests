import test_tabs { css, wait }
import ./fixtures {
  SilentSpeaker, arches, attributes, caption, caption_detail, click_at, higher, last_played,
  numbers, open_tune, study_tune, upside_down,
}
import ./speaker { Speaker }

with test_tabs, Speaker = SilentSpeaker {}

test "clicking an arch plays both ends together, and then they can be heard in turn" {
  tab = open_tune(study_tune)
  click_at(tab, 620.0, 20.0)
  wait(700ms)
  expect last_played()
    == [(60, 0.0), (64, 0.25), (62, 0.5), (67, 0.75), (72, 0.0), (68, 0.5), (70, 1.0), (65, 1.5)]
  expect numbers(tab, ".note.sounding", "x") == [140, 860]
  expect attributes(tab, ".arch.lit", "aria-label") == [upside_down]
  tab.click("In turn")
  wait(50ms)
  expect last_played()[3..5] == [(67, 0.75), (72, 1.5)]
  tab.click("Together")
  expect last_played()[3..5] == [(67, 0.75), (72, 0.0)]
  tab.click("Let go of this arch")
  expect tab.count(css(".passage, .playhead")) == 0 and not tab.is_visible("In turn")
}

test "a sequence has its arches on its bars, and the last plays the last two" {
  tab = open_tune("E5/4 F/8 E D C | D/4 E/8 D C B4 | C5/4 D/8 C B4 A | B/4 C5/8 B4 A G |")
  expect arches(tab) == [
    "Bars 1–2 to bars 3–4: 2 scale steps lower",
    "Bar 1 to bar 2: 1 scale step lower",
    "Bar 3 to bar 4: 1 scale step lower",
  ]

  click_at(tab, 1100.0, 230.0)
  wait(50ms)
  expect caption(tab) == "Bar 3 to bar 4: 1 scale step lower"
  expect caption_detail(tab) == "C5 D5 C5 B4 A4 → B4 C5 B4 A4 G4"
  expect last_played()[..5] == [(72, 0.0), (74, 0.5), (72, 0.75), (71, 1.0), (69, 1.25)]
  expect last_played()[5..] == [(71, 0.0), (72, 0.5), (71, 0.75), (69, 1.0), (67, 1.25)]
}

test "an arch interrupts the tune, which keeps its place" {
  tab = open_tune(study_tune)
  tab.click("Play")
  wait(1.2s)
  expect caption(tab) == higher
  click_at(tab, 620.0, 20.0)
  wait(200ms)
  tab.click("Play")
  wait(50ms)
  expect last_played().map(tone => tone.0) == [62, 66, 64, 69, 72, 68, 70, 65]
}
