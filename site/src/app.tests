import test_tabs { css, open_tab, wait }
import ./examples
import ./fixtures {
  SilentSpeaker, arches, attributes, caption, click_at, fold, higher, last_echo, last_played,
  numbers, open_tune, study_tune, upside_down,
}
import ./music/musician
import ./music/scale { Scale }
import ./music/score
import ./speaker { Speaker }
import ./student

with test_tabs

test "the page opens on the minuet, under its arches" {
  tab = open_tab("/")
  expect tab.count(css(".note")) == 126
  expect tab.is_visible("Bars 1–6 to bars 9–14: the same")
  expect tab.is_visible("Bar 5 to bar 6: 1 scale step lower")
}

const twinkle = """
  C4/4 C G G | A A G/2 ; | F/4 F E E | D D C/2 ; |
  G/4 G F F | E E D/2 ; | G/4 G F F | E E D/2 ; |
  C/4 C G G | A A G/2 ; | F/4 F E E | D D C/2 |
  """

test "a newcomer can follow README.md through Twinkle, Twinkle" with Speaker = SilentSpeaker {} {
  (longest, third) = ("Bars 1–4 to bars 9–12: the same", "Bars 5–6: part b, 1 scale step higher")
  tab = open_tab("/")
  tab.click("New tune")
  tab.paste("Notes", twinkle)
  expect caption(tab) == "42 notes, 20 echoes. Form: a b b b a b" and arches(tab)[0] == longest
  click_at(tab, 620.0, 30.0)
  expect caption(tab) == longest and last_played().size == 28 and tab.is_visible("In turn")
  tab.hover(css(".piece:nth-child(3)"))
  expect caption(tab) == third
  fold(tab)
  expect caption(tab) == "42 notes folded down to 14, in 2 parts"
  tab.click("Figures")
  expect caption(tab) == "42 notes folded down to 10, in 4 parts"
}

test "notes are drawn by their times and pitches" {
  tab = open_tune(study_tune)
  expect numbers(tab, ".note", "x") == [20, 80, 140, 200, 260, 320, 380, 440, 740, 860, 980, 1100]
  expect numbers(tab, ".note", "width")[7..9] == [59, 119]
  expect numbers(tab, ".note", "y")[..4] == [395, 356, 375, 327]
  expect numbers(tab, ".bar-line", "x1") == [20, 260, 500, 740]
  expect tab.texts(css(".bar-number")) == ["1", "2", "3", "4"]
}

test "each arch is named, and stands on its two passages" {
  tab = open_tune(study_tune)
  expect attributes(tab, ".arch.kind-moved", "aria-label") == [higher]
  expect attributes(tab, ".arch.kind-mirrored", "aria-label") == [upside_down, last_echo]
  expect tab.attribute(upside_down, "d")
    == "M 20.0 270 A 600.0 260.0 0 0 1 1220.0 270 H 740.0 A 240.0 150.0 0 0 0 260.0 270 Z"
  expect tab.attribute(higher, "d")
    == "M 20.0 270 A 240.0 150.0 0 0 1 500.0 270 H 288.8 A 28.8 42.0 0 0 0 231.2 270 Z"
}

test "a mistake is explained, and the rest of the tune is still drawn" {
  tab = open_tune("C D\nE/3 F")
  expect tab.texts(css("#problems li"))
    == ["Line 2, E/3: A length is /1, /2, /4, /8, /16 or /32, and may end in a dot or a t."]
  expect tab.count(css(".note")) == 3
  tab.type("Notes", "v w x y z")
  expect tab.texts(css("#problems li"))[3..] == ["And 2 more."]
  tab.type("Notes", "")
  expect tab.count(css("#problems li, .note, .arch")) == 0
}

test "every label on the page is true of the typed notes, in the scale that's chosen" {
  set_time_limit(120s)

  // With no bar lines, a label says just which notes it means.
  text = examples.all[2].text.replace("|", " ")
  (tab, notes) = (open_tune(text), score.read(text).notes)
  for chosen in [Scale.c, :d] {
    tab.type("Scale", chosen.label)
    labels = arches(tab)
    expect labels.size == musician.arches(notes, chosen, 4).size
    for label in labels { expect student.is_true(label, notes, chosen) }
  }
}

test "keys play and fold, except where they have another job" with Speaker = SilentSpeaker {} {
  tab = open_tab("/")
  tab.press("p")
  tab.press("f")
  expect tab.is_visible("Pause") and tab.is_visible("Unfold")
  tab.press("escape")
  tab.press_in("Notes", "p")
  tab.press_in("Notes", "f")
  expect tab.is_visible("Play") and tab.is_visible("Unfold")
  tab.press_in("Bars 1–4: part a, the original", "space")
  expect tab.is_visible("Play")
  tab.press_in("Unfold", "space")
  expect tab.is_visible("Play") and tab.is_visible("Fold")
}

test "the page fits a phone" {
  tab = open_tab("/")
  tab.resize(360, 740)
  expect not tab.overflows_horizontally(css("html"))
}

test "the real synthesizer plays, and stands up to random use" {
  set_time_limit(3m)
  tab = open_tune(study_tune)
  tab.set_frame_rate(4)
  tab.click("Play")
  tab.click("Hear {higher}")
  wait(500ms)
  expect tab.count(css(".playhead")) == 2
  tab.run_random_steps(60)
}
