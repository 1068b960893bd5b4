import test_tabs { css, open_tab, wait }
import ./fixtures { arches, open_tune, study_tune }

with test_tabs

test "phrases that are shorter than the setting get no arch" {
  tab = open_tune(study_tune)
  expect tab.count(css(".arch")) == 3
  tab.type("Shortest echo", "5")
  expect tab.count(css(".arch")) == 0
}

test "the scale is guessed, and can be chosen" {
  tab = open_tune("D/8 E F# G/4 | E/8 F# G A/4")
  expect tab.texts(css("option"))[0] == "G major / E minor (guessed)"
  expect arches(tab) == ["Bar 1 to bar 2: 1 scale step higher"]
  tab.type("Scale", "C major / A minor")
  expect tab.count(css(".arch")) == 0
}

test "the longest tune is drawn, and follows the typing after a pause" {
  tab = open_tab("/")
  tab.click("New tune")
  tab.paste("Notes", "C ".repeat(401))
  expect tab.count(css(".note")) == 400
  expect tab.texts(css("#problems li"))
    == ["Line 1, C: The tune is too long, so it stops before this."]
  tab.type("Notes", "C D")
  wait(300ms)
  expect tab.count(css(".note")) == 2
}
