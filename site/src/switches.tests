import test_tabs { BrowserTab, css, open_tab, wait }
import ./fixtures {
  SilentSpeaker, arches, attributes, caption, caption_detail, fold, higher, open_tune, study_tune,
  varied_tune,
}
import ./speaker { Speaker }

with test_tabs, Speaker = SilentSpeaker {}

test "the legend counts each kind, and hides it" {
  tab = open_tune(study_tune)
  expect tab.texts(css(".legend button"))
    == ["The same 0", "Higher or lower 1", "Slower or faster 0", "Upside down 2"]
  tab.click("Upside down 2")
  expect arches(tab) == [higher]
  tab.click("Higher or lower 1")
  expect caption_detail(tab) == "They’re all hidden. Press a color above to show them."
  tab.click("Upside down 2")
  expect tab.count(css(".arch")) == 2
}

test "the page says when it leaves out the shorter arches" {
  tab = open_tab("/")
  tab.type("Shortest echo", "3")
  expect tab.count(css(".arch")) == 120
  expect tab.attribute(css(".arch:first-child"), "aria-label") == "Bars 1–6 to bars 9–14: the same"
  expect caption_detail(tab)
    == "Only the longest 120 are shown. Raise the shortest echo to thin them out."
}

pub fn chosen_grain(tab: BrowserTab) -> List<Text> { tab.texts(css(".grain [aria-pressed=true]")) }

fn strip_and_kit(tab: BrowserTab) -> List<Text> {
  attributes(tab, ".piece", "aria-label") + attributes(tab, ".part", "aria-label") + [caption(tab)]
}

test "Figures brings back the strip and the kit of the unmarked tune" {
  tab = open_tune(varied_tune.replace(";", ""))
  fold(tab)
  unmarked = strip_and_kit(tab)
  tab.type("Notes", varied_tune)
  marked = strip_and_kit(tab)
  expect chosen_grain(tab) == ["Phrases"] and marked != unmarked
  tab.click("Figures")
  expect chosen_grain(tab) == ["Figures"] and strip_and_kit(tab) == unmarked
  tab.click("Phrases")
  expect strip_and_kit(tab) == marked
}

test "the switch leaves the headline, the arches and the sound alone" {
  tab = open_tune(varied_tune)
  before = (caption(tab), arches(tab))
  tab.click("Figures")
  expect (caption(tab), arches(tab)) == before
  tab.click("Play")
  tab.click("Phrases")
  wait(200ms)
  expect tab.is_visible("Pause") and Speaker.play.calls.size == 1
}
